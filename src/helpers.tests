// What the tests of several modules share.

pub fn is_near(actual: F64, expected: F64, tolerance: F64) -> Bool {
  (actual - expected).abs() <= tolerance
}

// The textbook rise in millikelvins, `mm` above the heater, after a pulse of about 18 J.
pub fn line_source(mm: F64, cm_per_hour: F64, seconds: F64) -> F64 {
  distance = mm - cm_per_hour * 10.0 / 3600.0 * seconds
  100_000.0 / seconds * (-distance * distance / (4.0 * 0.25 * seconds)).exp()
}
