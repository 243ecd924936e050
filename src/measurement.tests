import random
import ./helpers { is_near, line_source }

fn measure(upper: fn(Int) -> u16, lower: fn(Int) -> u16) -> Warmth {
  var measurement = Measurement.new()
  for second in -60..100 {
    if second != 0 { measurement.add(second, upper(second), lower(second)) }
  }

  measurement.warmth()
}

// A noiseless needle, whose stem warms by `drift` millikelvins a second.
fn sample(mm: F64, speed: F64, drift: F64, second: Int) -> u16 {
  rise = if second > 0 { line_source(mm, speed, F64(second)) } else { 0.0 }
  u16((30_000.0 + drift * F64(second) + rise).round().to_int() else panic("it's in range"))
}

type Speed = Int where -15 <= it <= 300  // In cm/h.
type Drift = Int where -50 <= it <= 50   // In tenths of a millikelvin a second.

test "the speed is recovered, however fast the day warms or cools" (speed: Speed, drift: Drift) {
  warmth = measure(
    second => sample(6.0, F64(speed), F64(drift) / 10.0, second),
    second => sample(-6.0, F64(speed), F64(drift) / 10.0, second),
  )

  reading = velocity.read(warmth, velocity.straight)
  expect is_near(reading.cm_per_hour, F64(speed), 0.05 + F64(speed.abs()) * 0.03)
}

// The plain version keeps every sample, and fits its line by the textbook formula.
fn plain_rise(samples: [F64]) -> F64 {
  seconds = List.filled_by(60, i => F64(i - 60))
  mean_second = seconds.sum() / 60.0
  mean = samples[..60].sum() / 60.0
  slope = List.filled_by(60, i => (seconds[i] - mean_second) * (samples[i] - mean)).sum()
    / seconds.sum(second => (second - mean_second).powi(2))
  List.filled_by(40, i => samples[120 + i] - mean - slope * (F64(60 + i) - mean_second)).sum()
    / 40.0
}

test "the sums give the same rises as keeping every sample" (seed: Int) {
  var rng = random.new(seed)
  upper = List.filled_by(160, _ => u16(rng.between(1, 65_534)))
  lower = List.filled_by(160, _ => u16(rng.between(1, 65_534)))
  warmth = measure(second => upper[second + 60], second => lower[second + 60])
  expect is_near(warmth.upper_rise, plain_rise(upper.map(count => F64(count))), 1e-6)
  expect is_near(warmth.lower_rise, plain_rise(lower.map(count => F64(count))), 1e-6)
}

test "one sample off the scale spoils the measurement" {
  at = each(-60, -1, 1, 30, 99)
  rail: u16 = each(0, 65_535)
  expect measure(second => if second == at { rail } else { 900 }, _ => 900) fails :upper_wire
  expect measure(_ => 900, second => if second == at { rail } else { 900 }) fails :lower_wire
}

test "there's no peak if the needle stays level, is still warming or is already cooling" {
  expect measure(_ => 900, _ => 900).peak is none
  expect measure(second => sample(12.0, 0.0, 0.0, second), _ => 900).peak is none
  expect measure(second => sample(1.2, 0.0, 0.0, second), _ => 900).peak is none
}
