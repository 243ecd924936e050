// Writes results as CSV.
import csv
import time
import ./daily { Total, Water }
import ./fault { Fault }
import ./logbook { PlantHour, Row }
import ./plants { Plant }
import ./tally { Methods }
import ./varieties { Summary }

pub const hourly_header =
  "hour,plant,variety,grams_per_hour,cm_per_hour,method,readings,zero_night,faults\n"

pub const daily_header =
  "day,plant,variety,litres,method,hours_read,hours_filled,zero_night,faults\n"

pub const variety_header =
  "day,variety,mean_litres,standard_error,method,plants,unzeroed,left_out\n"

// Noise on a still night would otherwise print as -0.0.
fn rounded(value: F64, places: u8) -> Text {
  text = value.to_fixed(places)
  if text.to_float() == 0.0 { text.trim_prefix("-") } else { text }
}

fn date_cell(date: time.Date?) -> Text {
  if date is some(known) { "{known}" } else { "" }
}

fn faults_cell(faults: [Fault]) -> Text { faults.map(fault => fault.name).join(" ") }

// The words that README.md gives, which are spelled out here so as to check the labels.
spec fn names_methods(cell: [u8], methods: Methods) -> Bool {
  match methods {
    :ratio => cell == "ratio"
    :peak => cell == "peak"
    :both => cell == "ratio+peak"
  }
}

// Whether a line's cells are about this row's hour and plant, and name the methods of its flow. An
// hour with no reading has empty cells, so that nobody takes it for an hour with no flow.
spec fn shows_row(cells: [Text], row: Row, plants: [Plant]) -> Bool {
  cells.size == 9
    and cells[0] == row.hour
    and row.plant < plants.size
    and cells[1] == plants[row.plant].name
    and if row.flow is some(flow) {
      names_methods(cells[5], flow.methods)
    } else {
      cells[3] == "" and cells[4] == "" and cells[5] == ""
    }
}

fn row_cells(row: Row, plants: [Plant]) -> [Text; 9] {
  claim shows_row(result, row, plants)
  claim if row.flow is some(flow) {
    result[3] == rounded(plants[row.plant].grams_per_hour(flow.cm_per_hour), 1)
      and result[4] == rounded(flow.cm_per_hour, 2)
  }

  plant = plants[row.plant]
  [
    row.hour,
    plant.name,
    plant.variety,
    row.flow.map(flow => rounded(plant.grams_per_hour(flow.cm_per_hour), 1)) else "",
    row.flow.map(flow => rounded(flow.cm_per_hour, 2)) else "",
    row.flow?.methods.label else "",
    "{row.flow?.readings else 0}",
    date_cell(row.zero_night),
    faults_cell(row.faults),
  ]
}

fn as_csv<T, n>(items: [T], cells_for: fn(T) -> [Text; n]) -> Text {
  require n > 0

  // Whatever is in the cells, a CSV reader finds them again, on a line for each item.
  claim csv.rows(result, ',') returns lines
    and lines.size == items.size
    and every at in 0..items.size { lines[at] == cells_for(items[at]) }

  var out = csv.Writer.for_programs(',', line_ending: :lf)
  spec var written = List<List<Text>>()
  for at, item in items {
    invariant written.size == at and every k in 0..at { written[k] == cells_for(items[k]) }

    // The text so far is the CSV of those rows.
    invariant csv.is_written_table(out.pending_text(), written, ',', false)

    cells = cells_for(item)
    spec before = out.pending_text()
    out.write_row(cells)
    spec written = written + [cells]
    proof csv.written_table_grows(out.pending_text(), before, written, at, out)
  }

  proof csv.written_table_reads_back(out.pending_text(), written, ',', false)
  out.take_text()
}

pub fn hourly(logged: [PlantHour], plants: [Plant]) -> Text {
  // Whatever the plants are called, a CSV reader finds a line for each row, which names its method.
  claim csv.rows(result, ',') returns lines
    and lines.size == logged.size
    and every at in 0..logged.size { shows_row(lines[at], logged[at].row, plants) }

  as_csv(logged, own => row_cells(own.row, plants))
}

// Whether the two cells are these litres and their methods, or are both empty if there are none.
spec fn shows_water(litres: [u8], method: [u8], water: Water?) -> Bool {
  if water is some(known) {
    litres == rounded(known.litres, 3) and names_methods(method, known.methods)
  } else {
    litres == "" and method == ""
  }
}

spec fn shows_total(cells: [Text], total: Total, plants: [Plant]) -> Bool {
  cells.size == 9
    and total.plant < plants.size
    and cells[1] == plants[total.plant].name
    and shows_water(cells[3], cells[4], total.water)
}

fn total_cells(date: time.Date, total: Total, plants: [Plant]) -> [Text; 9] {
  claim shows_total(result, total, plants)

  plant = plants[total.plant]
  [
    "{date}",
    plant.name,
    plant.variety,
    total.water.map(water => rounded(water.litres, 3)) else "",
    total.water?.methods.label else "",
    "{total.hours_read}",
    "{total.hours_filled}",
    date_cell(total.zero_night),
    faults_cell(total.faults),
  ]
}

pub fn by_day(date: time.Date, totals: [Total], plants: [Plant]) -> Text {
  claim csv.rows(result, ',') returns lines
    and lines.size == totals.size
    and every at in 0..totals.size { shows_total(lines[at], totals[at], plants) }

  as_csv(totals, total => total_cells(date, total, plants))
}

fn summary_cells(date: time.Date, summary: Summary) -> [Text; 8] {
  [
    "{date}",
    summary.variety,
    summary.mean.map(mean => rounded(mean.litres, 3)) else "",
    summary.standard_error.map(error => rounded(error, 3)) else "",
    summary.mean?.methods.label else "",
    "{summary.plants}",
    "{summary.unzeroed}",
    "{summary.left_out}",
  ]
}

pub fn by_variety(date: time.Date, summaries: [Summary]) -> Text {
  claim csv.rows(result, ',') returns lines
    and lines.size == summaries.size
    and every at, line in lines {
      line.size == 8
        and line[1] == summaries[at].variety
        and shows_water(line[2], line[4], summaries[at].mean)
    }

  as_csv(summaries, summary => summary_cells(date, summary))
}
