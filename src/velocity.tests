import ./helpers { is_near, line_source }

// The warmth that a perfect instrument would see, with the peak found by trying every 10 ms.
fn ideal_warmth(speed: F64, spacing: Spacing) -> Warmth {
  var peak = Peak { seconds: 0.0, rise: 0.0 }
  for step in 1..10_000 {
    seconds = F64(step) / 100.0
    rise = line_source(spacing.upper, speed, seconds)
    if rise > peak.rise { peak = Peak { seconds, rise } }
  }

  Warmth {
    upper_rise: line_source(spacing.upper, speed, 77.0),
    lower_rise: line_source(-spacing.lower, speed, 77.0),
    peak,
  }
}

const crooked = Spacing { upper: 6.8, lower: 5.5 }

test "slow flow, even downward, is read by the ratio" {
  speed = each(-10.0, 0.0, 1.0, 15.0, 39.0)
  spacing = each(straight, crooked)
  reading = read(ideal_warmth(speed, spacing), spacing)
  expect reading.method == :ratio
  expect is_near(reading.cm_per_hour, speed, 0.001)
}

test "fast flow is read by the peak" {
  speed = each(41.0, 60.0, 120.0, 300.0)
  spacing = each(straight, crooked)
  reading = read(ideal_warmth(speed, spacing), spacing)
  expect reading.method == :peak
  expect is_near(reading.cm_per_hour, speed, speed / 500.0)
}

test "a cold lower needle in slow sap isn't taken for fast flow" {
  warmth = Warmth { ..ideal_warmth(each(0.0, 20.0), straight), lower_rise: each(-2.0, 0.0, 29.0) }
  expect read(warmth, straight) fails :lower_faint
}

test "the way that the upper needle cools tells fast sap from slow, wherever the needle is" {
  upper = each(3.0, 4.0, 5.0, 5.9)
  speed = each(0.0, 24.5, 25.5, 300.0)
  warmth = ideal_warmth(speed, Spacing { ..straight, upper })
  expect (by_peak(warmth, straight) is none) == (speed < 25.0)
}

test "a cold upper needle gives no flow, even if its noise has a peak" {
  warmth = Warmth { upper_rise: 1.0, lower_rise: 900.0, peak: Peak { seconds: 9.0, rise: 4.0 } }
  expect read(warmth, straight) fails :upper_faint
}

// With the converter's noise, such peaks were timed up to a quarter wrong.
test "a weak pulse's peak isn't trusted" {
  warmth = Warmth { upper_rise: 210.0, lower_rise: 9.0, peak: Peak { seconds: 30.0, rise: 260.0 } }
  expect read(warmth, straight) fails :lower_faint
}

// And such ratios were 2 cm/h out.
test "nor is its ratio" {
  warmth = Warmth { upper_rise: 45.0, lower_rise: 40.0, peak: Peak { seconds: 36.0, rise: 55.0 } }
  expect read(warmth, straight) fails :both_faint
}
