import ./helpers { hours_from }

fn estimates(words: Str) -> List<Estimate?> {
  hours = hours_from(words)
  List.filled_by(hours.size, at => estimate(hours, at))
}

fn filled(words: Str) -> Text {
  estimates(words).map(found => found.map(flow => flow.cm_per_hour.to_fixed(0)) else "_").join(" ")
}

test "a gap of one or two hours lies evenly on a line between its neighbors" {
  expect filled("100 _ _ 400") == "100 200 300 400"
  expect filled("10 _ -30 _ _ 0") == "10 -10 -30 -20 -10 0"
}

test "at the run's start or end, a gap copies its one neighbor" {
  expect filled("_ _ 5 9 _") == "5 5 5 9 9"
  expect filled("_ 5 9 _ _") == "5 5 9 9 9"
  expect filled("_ _") == "_ _"
}

test "no part of a longer gap is filled" {
  expect filled("1 _ _ _ 5 _ 7") == "1 _ _ _ 5 6 7"
  expect filled("_ _ _ 5 _ _ _ _") == "_ _ _ 5 _ _ _ _"
}

test "no part of a gap with a fault is filled" {
  expect filled(each("1 _! _ 4", "1 _ _! 4")) == "1 _ _ 4"
  expect filled("_! 2 _ _!") == "_ 2 _ _"
}

test "an hour with both a reading and a fault counts as read" {
  expect filled("1! _ 3! _") == "1 2 3 3"
}

test "a filled hour names the methods of the hours that it's filled from" {
  labels = estimates("_ 1 _ 1 _ _ 50p _ 50p _").map(found => found?.methods.label else "_")
  expect labels.join(" ") == "ratio ratio ratio ratio ratio+peak ratio+peak peak peak peak peak"
}
