import ./helpers { weather_columns }

const header = weather_columns + "\n"

test "a night is still only if it has both marks" {
  days = parse(
    "{header}2027-02-27,9,yes,yes\n2027-02-28,9,yes,no\n2027-03-01,9,no,yes\n2027-03-02,9,no,no\n"
  )

  expect days.map(day => day.has_still_night()) == [true, false, false, false]
}

test "a mark has to be yes or no" {
  mark = each("", "maybe", "1")
  expect parse("{header}2027-01-08,9,yes,{mark}\n") fails csv.RecordError { line: 2, .. }
}

test "the days have to follow each other" {
  expect parse(header) fails :no_days
  expect parse("{header}9999-12-31,9,no,no\n") fails :too_late(_)

  second = each("2027-01-07", "2027-01-08", "2027-01-10")
  expect parse("{header}2027-01-08,9,no,no\n{second},9,no,no\n") fails :out_of_order(_)
}
