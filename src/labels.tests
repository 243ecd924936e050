// Which labels are the same is written out here by hand, so as to check `label_key`.
import ./helpers { logger_columns, plant, total_with }
import ./plants { Plant }
import ./varieties

// Each row is one label, stored in two ways. No two rows are the same label.
table Word     | one_way: Str       | other_way: Str {
  accented     | "Catua\u{ed}"      | "Catuai\u{301}"
  unaccented   | "Catuai"           | "Catuai"
  lower_case   | "catua\u{ed}"      | "catuai\u{341}"
  two_accents  | "Vi\u{1ec7}t"      | "Vie\u{302}\u{323}t"
  hangul       | "\u{cee4}\u{d53c}" | "\u{110f}\u{1165}\u{1111}\u{1175}"
  digit        | "\u{c5}2"          | "\u{212b}2"
  raised_digit | "\u{c5}\u{b2}"     | "A\u{30a}\u{b2}"
  spaced       | "SL 28"            | "SL 28"
  tied         | "SL\u{a0}28"       | "SL\u{a0}28"
}

table Padding | text: Str {
  nothing     | ""
  ascii       | " \t"
  no_break    | "\u{a0}"
  mixed       | "\u{3000} \u{202f}\u{2003}"
}

data Label { word: Word, is_stored_other_way: Bool, before: Padding, after: Padding }
type Labels = List<Label> where 1 <= it.size <= 12

fn Label.typed(self) -> Text {
  letters = if @is_stored_other_way { @word.other_way } else { @word.one_way }
  "{@before.text}{letters}{@after.text}"
}

test "names are refused just if two are the same, and otherwise keep their spelling" (
  labels: Labels,
) {
  text = "{logger_columns}\n" + labels.map(label => "{label.typed()},v,9,15,12\n").join("")
  if Set.of(labels.map(label => label.word)).size < labels.size {
    expect plants.parse(text) fails :named_twice(_)
  } else {
    for at, parsed in plants.parse(text) { expect parsed.name == labels[at].typed().trim() }
  }
}

test "each variety has one row, which is spelled as its first plant has it" (labels: Labels) {
  plot = labels.map(label => Plant { ..plant("p"), variety: label.typed() })
  totals = List.filled_by(plot.size, at => total_with(none, plant: at))
  expect varieties.summaries(totals, plot).map(row => "{row.variety}={row.left_out}")
    == labels.group_by(label => label.word).map((_, own) => "{own[0].typed()}={own.size}")
}
