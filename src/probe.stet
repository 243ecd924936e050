// Works out where a probe's needles really are, from nights when the sap stands still.
//
// In still wood, a needle x mm from the heater is warmest after x² / 4D seconds, which places the
// upper one. The ratio of the two rises then places the lower one. That corrects both methods,
// where subtracting the night's apparent flow would only correct the ratio's.
import ./calendar { DayHour, last_night_hour }
import ./fault { Fault }
import ./velocity { Reading, Spacing, Warmth, diffusivity, ratio_seconds }
import ./weather { Day }

// A needle that's further than this from its place needs a new hole.
const most_crooked_mm = 2.0

pub data Zero { spacing: Spacing, night: Day }

// When a measurement's pulse was fired and its last sample taken, in seconds from the day's dawn.
pub data Taken { day: Day, pulsed: Int, finished: Int }

// Tonight's running sums. `heard` also counts the pulses that were too faint or had no peak.
type NightSums { heard: Int = 0, usable: Int = 0, peak_seconds: F64 = 0.0, log_ratios: F64 = 0.0 }

// Returns none unless both needles are near where they should be.
fn NightSums.spacing(self) -> Spacing? {
  if @usable == 0 { return none }
  upper_squared = 4.0 * diffusivity * @peak_seconds / F64(@usable)
  lower_squared = upper_squared + 4.0 * diffusivity * ratio_seconds * @log_ratios / F64(@usable)
  if lower_squared < 0.0 { return none }

  spacing = Spacing { upper: upper_squared.sqrt(), lower: lower_squared.sqrt() }
  if (spacing.upper - velocity.straight.upper).abs() > most_crooked_mm { return none }
  if (spacing.lower - velocity.straight.lower).abs() > most_crooked_mm { return none }
  spacing
}

spec fn is_humid_and_windless(day: Day) -> Bool {
  day.night_humid is :yes and day.night_windless is :yes
}

// Dawn is at 06:00, and the marks cover 22:00 to 05:00. These three spell that out, so as to check
// the calendar.
spec fn is_night_hour(day_hour: Int) -> Bool { 22 <= 6 + day_hour < 24 + 5 }
spec fn ends_night(day_hour: Int) -> Bool { 6 + day_hour + 1 == 24 + 5 }

spec fn Taken.is_in_still_night(self) -> Bool {
  is_humid_and_windless(@day)
    and 6 * 3600 + @pulsed >= 22 * 3600
    and 6 * 3600 + @finished < 29 * 3600
}

// Where a still night found a probe's needles. It has no spacing if they were too crooked.
pub type Finding { pub readonly night: Day, spacing: Spacing? }
  claim is_humid_and_windless(@night)

pub type Probe {
  pub readonly zero: Zero? = none,
  is_too_crooked: Bool = false,
  tonight: NightSums = NightSums {},
}
  claim if @zero is some(zero) { is_humid_and_windless(zero.night) }

pub fn Probe.new() -> Probe { Probe {} }

pub spec fn Probe.has_noted_nothing(self) -> Bool { identical(@tonight, NightSums {}) }

// Whether all that it has noted toward a new zero can be from this day's night, in this hour of the
// day. At any other time, it has to have noted nothing.
pub spec fn Probe.holds_only_tonight(self, day: Day, day_hour: Int) -> Bool {
  @has_noted_nothing()
    or (@tonight.heard > 0 and is_humid_and_windless(day) and is_night_hour(day_hour))
}

// Whether its zero is as it was, unless this hour ends a still night, at 05:00. A new
// zero has to bear that night.
pub spec fn Probe.has_zero_from(self, before: Probe, day: Day, day_hour: Int) -> Bool {
  identical(@zero, before.zero)
    or (is_humid_and_windless(day) and ends_night(day_hour) and @zero?.night == day)
}

// Until its first still night, a probe is taken to be straight.
pub fn Probe.read(self, warmth: Warmth) -> Reading {
  claim if @is_too_crooked { fails }
  claim if not @is_too_crooked
      and velocity.read(warmth, @zero?.spacing else velocity.straight) returns reading {
    succeeds and identical(result, reading)
  }

  claim if velocity.read(warmth, @zero?.spacing else velocity.straight) fails { fails }

  reading = velocity.read(warmth, @zero?.spacing else velocity.straight)
  if @is_too_crooked { fail Fault.too_crooked }
  reading
}

// Notes a measurement, if all of it from the pulse on was in a still night.
pub fn Probe.observe(edit self, warmth: Warmth, taken: Taken) {
  claim identical(@zero, old @zero)

  // What's measured by day, or on any other night, leaves no trace.
  claim if taken.is_in_still_night() {
    @tonight.heard == old @tonight.heard + 1
  } else {
    identical(self, old self)
  }

  // One that's too faint to give a flow is only counted as heard.
  claim if velocity.read(warmth, (old @zero)?.spacing else velocity.straight) fails {
    identical(@tonight, NightSums { ..old @tonight, heard: @tonight.heard })
  }

  if not taken.day.has_still_night() { return }
  if not calendar.is_in_night(taken.pulsed, taken.finished) { return }
  @tonight.heard += 1
  (some(peak), some(log_ratio)) = (warmth.peak, warmth.log_ratio()) else return
  @tonight.usable += 1
  @tonight.peak_seconds += peak.seconds
  @tonight.log_ratios += log_ratio
}

pub fn Probe.apply(edit self, finding: Finding) {
  @is_too_crooked = finding.spacing is none
  if finding.spacing is some(spacing) { @zero = Zero { spacing, night: finding.night } }
}

// Sets the zero as a still night's last hour ends, and returns what that night found.
pub fn Probe.end_hour(edit self, day: Day, day_hour: DayHour) -> ignorable Finding? {
  claim if not is_humid_and_windless(day) { identical(self, old self) }
  claim if (old self).has_noted_nothing() { identical(self, old self) and result is none }
  claim @has_zero_from(old self, day, day_hour)

  claim if result is some(finding) { finding.night == day and ends_night(day_hour) }

  // Nothing is carried over to the next night.
  claim if (old self).holds_only_tonight(day, day_hour) { @holds_only_tonight(day, day_hour + 1) }

  // Faint measurements alone give no zero, and nor do needles that are far out of place.
  claim identical(@zero, old @zero) or (old @tonight.usable != 0 and not @is_too_crooked)

  if not day.has_still_night() or day_hour != last_night_hour or @tonight.heard == 0 { return none }
  finding = Finding { night: day, spacing: replace(edit @tonight, NightSums {}).spacing() }
  @apply(finding)
  finding
}
