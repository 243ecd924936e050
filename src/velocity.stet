// Turns the warmth that followed one pulse into the speed at which the sap carried it.
//
// The heater is a line in moving sap (Marshall, 1958). After t seconds, a needle x mm downstream
// has warmed in proportion to exp(-(x - vt)² / 4Dt) / t, where D is the wood's diffusivity. Both
// methods follow from that.
import ./fault { Fault }

pub const diffusivity = 0.25     // Of fresh sapwood, in mm²/s.
const one_mm_per_second = 360.0  // In cm/h.

// The rises are averaged from 60 to 99 seconds after the pulse, and their ratio is the one at about
// this time.
pub const ratio_seconds = 77.0

// A smaller rise, in millikelvins, is mostly noise.
const least_rise = 30.0

// A ratio also needs this much at one needle or the other, or the noise would swamp a slow flow.
const least_warmer_rise = 200.0

// A peak is flat on top, so it takes more warmth than that to time a single one.
const least_peak_rise = 500.0

// Above this many cm/h, little warmth reaches the lower needle, and the peak is the better guide.
const fastest_ratio = 40.0

// Below this many cm/h, the time of the peak hardly depends on the flow.
const slowest_peak = 25.0

// How far each needle is from the heater, in mm. Sap rises, so the upper one is downstream.
pub data Spacing { upper: F64, lower: F64 }

pub const straight = Spacing { upper: 6.0, lower: 6.0 }

// What one pulse did. Rises are in millikelvins above the day's trend.
pub data Warmth {
  upper_rise: F64,
  lower_rise: F64,
  peak: Peak?,  // None if the upper needle was warmest at the very start or end.
}

pub data Peak { seconds: F64, rise: F64 }

pub type Method = ratio | peak

pub data Reading { cm_per_hour: F64, method: Method }

fn Warmth.are_both_faint(self) -> Bool { max(@upper_rise, @lower_rise) < least_warmer_rise }

// Returns none if the needles are too faint.
pub fn Warmth.log_ratio(self) -> F64? {
  if @are_both_faint() or min(@upper_rise, @lower_rise) < least_rise { return none }
  (@upper_rise / @lower_rise).ln()
}

// The heat ratio method (Burgess and others, 2001), for needles that may be unevenly spaced.
pub fn by_ratio(warmth: Warmth, spacing: Spacing) -> F64? {
  carried = 2.0 * diffusivity * (try warmth.log_ratio()) / (spacing.upper + spacing.lower)
  (carried + (spacing.upper - spacing.lower) / (2.0 * ratio_seconds)) * one_mm_per_second
}

// The rise that's left at `ratio_seconds`, if sap of this speed carries the warmth away. Given the
// time of the peak, that's the same wherever the needle is.
fn Peak.rise_left(self, speed: F64) -> F64 {
  share = @seconds / ratio_seconds
  carried = speed / one_mm_per_second * (ratio_seconds - @seconds)
  @rise * share * (1.0 - share - carried * carried / (4.0 * diffusivity * ratio_seconds)).exp()
}

// The T-max method (Cohen and others, 1981). Returns none unless the peak shows a fast flow.
pub fn by_peak(warmth: Warmth, spacing: Spacing) -> F64? {
  peak = try warmth.peak
  carried_squared = spacing.upper * spacing.upper - 4.0 * diffusivity * peak.seconds
  if peak.rise < least_peak_rise or carried_squared < 0.0 { return none }

  // A needle that's nearer than it's thought to be also peaks early, but in slow sap it stays warm.
  if warmth.upper_rise > peak.rise_left(slowest_peak) { return none }

  speed = carried_squared.sqrt() / peak.seconds * one_mm_per_second
  if speed < slowest_peak { none } else { speed }
}

// Uses the ratio for slow flow and the peak for fast flow, or whichever of them has an answer.
pub fn read(warmth: Warmth, spacing: Spacing) -> Reading {
  // A reading names the method that gave its number.
  claim if succeeds {
    match result.method {
      :ratio => identical(by_ratio(warmth, spacing), some(result.cm_per_hour))
      :peak => identical(by_peak(warmth, spacing), some(result.cm_per_hour))
    }
  }

  claim fails == (by_ratio(warmth, spacing) is none and by_peak(warmth, spacing) is none)

  match (by_ratio(warmth, spacing), by_peak(warmth, spacing)) {
    (some(slow), some(fast)) if slow > fastest_ratio => Reading { cm_per_hour: fast, method: :peak }
    (some(slow), _) => Reading { cm_per_hour: slow, method: :ratio }
    (none, some(fast)) => Reading { cm_per_hour: fast, method: :peak }
    (none, none) if warmth.are_both_faint() => fail Fault.both_faint
    (none, none) if warmth.upper_rise < least_rise => fail Fault.upper_faint
    (none, none) => fail Fault.lower_faint
  }
}
