// Reads the CSV files that people type, in which each line is one row.
//
// CSV lets a quoted cell run over several lines. So a ditto mark in one row, and another further
// down, would make one row of all that's between them.
import csv

pub type LineBreak { line: Int }

pub LineBreak is Shown {
  fn text(self) -> LogLine {
    "a cell has a line break or an unclosed quote, on line {@line} (write out the values in place of any ditto marks)"
  }
}

// Whether a cell on this line runs past its end, or has a CR. Any other mistake is left to
// `decode`.
fn has_line_break(line: Str) -> Bool {
  _ = csv.rows(line, ',') catch e { return e.kind is :unclosed_quote }
  line.has('\r')
}

pub fn decode<T: csv.Csv + Owned>(text: Str) -> List<T> {
  if text.lines().find_where(has_line_break) is some(at) { fail LineBreak { line: at + 1 } }
  csv.decode<T>(text, ',', csv.RecordOptions { trim_cells: true })
}
