import time
import ./helpers { is_near, plant, total_with }
import ./tally { Methods }

fn total(litres: F64?, methods: Methods = :ratio, is_zeroed: Bool = true) -> Total {
  Total {
    ..total_with(litres.map(known => Water { litres: known, methods })),
    zero_night: if is_zeroed { time.Date.of(2027, 1, 1) } else { none },
  }
}

// By hand: the squares around the mean of 3 add up to 14, and √(14 / 2 / 3) is 1.5275.
test "the mean and its error cover just the plants that have litres" {
  totals = [total(1.0), total(none, is_zeroed: false), total(2.0, is_zeroed: false), total(6.0)]
  summary = summary_of("Typica", totals)
  expect summary.mean == Water { litres: 3.0, methods: :ratio }
  expect summary.standard_error is some(error) and is_near(error, 1.5275, 0.0001)
  expect (summary.plants, summary.unzeroed, summary.left_out) == (3, 1, 1)
}

test "one plant has no error, and none has no mean" {
  one = summary_of("Typica", [total(none), total(2.0, :peak)])
  expect one.mean == Water { litres: 2.0, methods: :peak } and one.standard_error is none

  empty = summary_of("Typica", [total(none), total(none)])
  expect empty.mean is none and empty.standard_error is none and empty.left_out == 2
}

test "plants that drank alike have an error of nothing, and name all their methods" {
  summary = summary_of("Typica", [total(1e6 + 0.1), total(1e6 + 0.1, :peak), total(1e6 + 0.1)])
  expect summary.standard_error is some(error) and is_near(error, 0.0, 1e-9)
  expect summary.mean?.methods == :both
}

test "case tells varieties apart, and they come in the order in which they first appear" {
  plants = ["b", "", "B", "a", "b", ""].map(variety => Plant { ..plant("p"), variety })
  totals = List.filled_by(6, at => Total { ..total(1.0), plant: at })
  found = summaries(totals, plants).map(summary => "{summary.variety}={summary.plants}")
  expect found.join(" ") == "b=2 =2 B=1 a=1"
}
