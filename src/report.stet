// Writes results as CSV.
import csv
import ./logger { Row }
import ./plants { Plant }

pub const hourly_header =
  "hour,plant,variety,grams_per_hour,cm_per_hour,method,readings,zero_night,faults\n"

// Noise on a still night would otherwise print as -0.0.
fn rounded(value: F64, places: u8) -> Text {
  text = value.to_fixed(places)
  if text.to_float() == 0.0 { text.trim_prefix("-") } else { text }
}

// An hour with no reading has empty cells, so that nobody takes it for an hour with no flow.
pub fn hourly(rows: [Row], plants: [Plant]) -> Text {
  var out = csv.Writer.for_programs(',', line_ending: :lf)
  for row in rows {
    plant = plants[row.plant]
    out.write_cell(row.hour)
    out.write_cell(plant.name)
    out.write_cell(plant.variety)
    if row.flow is some(flow) {
      out.write_cell(rounded(plant.grams_per_hour(flow.cm_per_hour), 1))
      out.write_cell(rounded(flow.cm_per_hour, 2))
      out.write_cell(flow.methods.label)
    } else {
      for _ in 0..3 { out.write_cell("") }
    }

    out.write_cell("{row.flow?.readings else 0}")
    out.write_cell(if row.zero_night is some(date) { "{date}" } else { "" })
    out.write_cell(row.faults.map(fault => fault.name).join(" "))
    out.end_row()
  }

  out.take_text()
}
