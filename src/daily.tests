import ./helpers { hours_from, is_near, plant }

// In this plant's stem, 1 cm/h is 1,000 grams an hour.
fn total_from(words: Str, day_number: DayNumber = 0) -> Total {
  stout = Plant { ..plant("a"), sapwood_cm2: 1000.0 * 4.18 / 2.8 }
  total_of(hours_from(words), day_number, [stout], 0)
}

fn Total.is_near_litres(self, litres: F64) -> Bool {
  @water is some(water) and is_near(water.litres, litres, 1e-9)
}

test "a day adds up its read and filled hours, and downward flow subtracts" {
  total = total_from("100 _ _ 400 -30" + " 0".repeat(19))
  expect total.is_near_litres(970.0) and total.hours_read == 22 and total.hours_filled == 2
}

test "one hour that's neither read nor filled leaves the litres empty, and the rest given" {
  total = total_from("1 _ 1 _!" + " 1".repeat(20))
  expect total.water is none and total.hours_read == 22 and total.hours_filled == 1
  expect total.faults == [Fault.upper_wire]
}

test "a gap that crosses days brings each the other's method" {
  words = "0 ".repeat(23) + "_ _" + " 60p".repeat(23)
  (first, second) = (total_from(words, 0), total_from(words, 1))
  expect first.is_near_litres(20.0) and second.is_near_litres(40.0 + 23.0 * 60.0)
  expect first.water?.methods == :both and second.water?.methods == :both

  apart = "0 ".repeat(24) + "60p ".repeat(24)
  expect total_from(apart, 0).water?.methods == :ratio
    and total_from(apart, 1).water?.methods == :peak
}

test "a gap's length and faults are counted across days" {
  words = "1 ".repeat(23) + each("_ _ _", "_ _! 1") + " 1".repeat(22)
  total = total_from(words, 0)
  expect total.water is none and total.hours_filled == 0 and total.faults.is_empty()
}

test "a day's faults are listed once each, alphabetically" {
  var hours = hours_from("1! ".repeat(24))
  hours[7].faults = [:undercharged, :lower_wire, :both_faint, :lower_faint]
  total = total_of(hours, 0, [plant("a")], 0)
  expect total.faults == [Fault.both_faint, :lower_faint, :lower_wire, :undercharged, :upper_wire]
  expect total.water is not none and total.hours_read == 24
}
