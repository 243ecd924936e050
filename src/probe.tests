import ./helpers { is_near, line_source, sunny_days }

// What needles at these distances see in still wood.
fn still_warmth(upper: F64, lower: F64) -> Warmth {
  Warmth {
    upper_rise: line_source(upper, 0.0, 77.0),
    lower_rise: line_source(-lower, 0.0, 77.0),
    peak: velocity.Peak { seconds: upper * upper, rise: 1000.0 },
  }
}

fn half_past(day: Day, hour: Int) -> Taken {
  Taken { day, pulsed: hour * 3600 + 1800, finished: hour * 3600 + 1899 }
}

fn Probe.pass_day(edit self, day: Day, warmth: Warmth) {
  for hour in 0..24 {
    @observe(warmth, half_past(day, hour))
    @end_hour(day, hour)
  }
}

fn Probe.is_at(self, upper: F64, lower: F64) -> Bool {
  zero = @zero else return false
  is_near(zero.spacing.upper, upper, 1e-9) and is_near(zero.spacing.lower, lower, 1e-9)
}

test "each still night places both needles afresh, and no other night does" {
  days = sunny_days(["yes,yes", each("yes,no", "no,yes", "no,no"), "yes,yes"])
  var probe = Probe()
  probe.pass_day(days[0], still_warmth(6.8, 5.5))
  expect probe.is_at(6.8, 5.5) and probe.zero?.night == days[0]
  expect is_near(probe.read(still_warmth(6.8, 5.5)).cm_per_hour, 0.0, 1e-9)

  probe.pass_day(days[1], still_warmth(5.0, 7.0))
  expect probe.is_at(6.8, 5.5) and probe.zero?.night == days[0]

  probe.pass_day(days[2], still_warmth(6.1, 6.2))
  expect probe.is_at(6.1, 6.2) and probe.zero?.night == days[2]
}

test "only the hours from 22:00 to 05:00 count" {
  days = sunny_days(["yes,yes", "yes,yes"])
  measured = each(0..24)
  var probe = Probe()
  for at, day in days {
    for hour in 0..24 {
      if at == 0 and hour == measured {
        probe.observe(still_warmth(6.8, 5.5), half_past(day, hour))
      }

      probe.end_hour(day, hour)
    }
  }

  clock = (6 + measured) % 24
  expect probe.is_at(6.8, 5.5) == (clock >= 22 or clock < 5)
}

test "a measurement that runs over either end of the night doesn't count" {
  day = sunny_days(["yes,yes"])[0]
  (pulsed, counts) = each((57_599, false), (57_600, true), (82_700, true), (82_701, false))
  var probe = Probe()
  probe.observe(still_warmth(6.8, 5.5), Taken { day, pulsed, finished: pulsed + 99 })
  probe.end_hour(day, 22)
  expect probe.is_at(6.8, 5.5) == counts
}

test "a probe that's too crooked keeps its zero, and gives no flow until a better night" {
  days = sunny_days(["yes,yes", "yes,yes", "yes,yes"])
  bad = each(
    still_warmth(8.1, 6.0),
    still_warmth(6.0, 3.9),
    Warmth { ..still_warmth(6.0, 6.0), peak: none },
    Warmth { ..still_warmth(6.0, 6.0), upper_rise: 40.0 },
  )

  var probe = Probe()
  probe.pass_day(days[0], still_warmth(6.8, 5.5))
  probe.pass_day(days[1], bad)
  expect probe.is_at(6.8, 5.5)
  expect probe.read(still_warmth(6.0, 6.0)) fails :too_crooked

  probe.pass_day(days[2], still_warmth(6.0, 6.0))
  expect probe.read(still_warmth(6.0, 6.0)).method == :ratio
}
