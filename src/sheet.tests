import ./helpers { plants_columns, weather_columns }
import ./plants
import ./stems
import ./weather

// What someone might type in a cell, and what it stands for, unless it has to be refused.
table Cell      | typed: Str    | value: Str? {
  word          | "tall"        | "tall"
  empty         | ""            | ""
  quoted_comma  | `"tall, old"` | "tall, old"
  doubled_quote | `"6"" pot"`   | `6" pot`
  ditto         | `"`           | none
  quoted_lf     | "\"a\nb\""    | none
  quoted_crlf   | "\"a\r\nb\""  | none
  quoted_cr     | "\"a\rb\""    | none
}

// A file's rows each have a label and a note. No column for the notes is ever read.
data TypedRow { label: Cell, note: Cell }
type TypedRows = List<TypedRow> where 1 <= it.size <= 4
data Layout { notes_heading: Cell, has_crlf: Bool, has_blank_lines: Bool, has_last_ending: Bool }

fn Layout.file(self, header: Str, lines: [Text]) -> Text {
  ending = if @has_crlf { "\r\n" } else { "\n" }
  between = ending.repeat(if @has_blank_lines { 2 } else { 1 })
  "{header},{@notes_heading.typed}{between}{lines.join(between)}"
    + if @has_last_ending { ending } else { "" }
}

fn is_good(rows: [TypedRow], layout: Layout) -> Bool {
  layout.notes_heading.value is not none
    and rows.all(row => row.label.value is not none and row.note.value is not none)
}

fn expect_plants(rows: [TypedRow], layout: Layout) {
  text = layout.file(plants_columns, List.filled_by(rows.size, at => {
    "p{at},{rows[at].label.typed},9,15,12,{at},6,6,,,{rows[at].note.typed}"
  }))

  if not is_good(rows, layout) {
    expect plants.parse(text) fails
    expect stems.parse(text) fails
    return
  }

  (plot, simulated) = (plants.parse(text), stems.parse(text))
  expect plot.size == rows.size and simulated.size == rows.size
  for at, row in rows {
    expect plot[at].name == "p{at}" and row.label.value == plot[at].variety[..]
    expect simulated[at].noon_cm_per_hour == F64(at)
  }
}

fn expect_days(rows: [TypedRow], layout: Layout) {
  text = layout.file("site,{weather_columns}", List.filled_by(rows.size, at => {
    "{rows[at].label.typed},2027-01-{10 + at},{at},yes,no,{rows[at].note.typed}"
  }))

  if is_good(rows, layout) {
    expect weather.parse(text).map(day => Int(day.sun_percent))
      == List.filled_by(rows.size, at => at)
  } else {
    expect weather.parse(text) fails
  }
}

test "every row that was typed is used, or the file is refused" (rows: TypedRows, layout: Layout) {
  expect_plants(rows, layout)
  expect_days(rows, layout)
}

// Few drawn files are both long and good.
test "quoted commas and doubled quotes lose no row" (layout: Layout) {
  good = Cell.all.filter(cell => cell.value is not none)
  rows = good.flat_map(label => good.map(note => TypedRow { label, note }))
  expect_plants(rows, Layout { ..layout, notes_heading: :quoted_comma })
  expect_days(rows, Layout { ..layout, notes_heading: :doubled_quote })
}

test "a line break is reported by the line on which its cell starts" {
  (cell, ending) = (each(Cell.all.filter(cell => cell.value is none)), each("\n", "\r\n"))
  expect weather.parse("{weather_columns},{cell.typed}{ending}") fails LineBreak { line: 1 }
  expect weather.parse(
    "{weather_columns},notes{ending}{ending}2027-01-08,9,no,no,{cell.typed}{ending}"
  ) fails LineBreak { line: 3 }
}
