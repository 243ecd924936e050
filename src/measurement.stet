// Reduces the samples around one pulse to a few running sums, as they arrive.
//
// Both needles are sampled once a second, and time counts from the pulse. The minute before it
// gives each needle's trend, which is subtracted from all that follows.
import ./fault { Fault }
import ./velocity { Peak, Warmth }

pub const seconds_before = 60
pub const seconds_after = 100
const ratio_from = 60  // The rises for the ratio are averaged from here to the end.

// There's no sample at 0, when the converter is busy with the capacitor.
pub type Second = Int where -seconds_before <= it < seconds_after

// To find the peak, samples are summed in windows that start at these seconds. Each is about a
// fifth longer than the last, because a late peak is broader than an early one.
const window_starts = [2, 3, 4, 5, 6, 7, 8, 10, 12, 15, 18, 22, 27, 33, 40, 49, 60, 73, 89]
const window_count = window_starts.size - 1

// One needle's sums, in the converter's counts, which are millikelvins.
type Needle {
  before: Int = 0,
  before_by_time: Int = 0,  // Each sample times its second, which gives the slope.
  late: Int = 0,
  is_off_scale: Bool = false,
}

fn Needle.add(edit self, second: Second, count: u16) {
  if count == 0 or count == u16.max_value() { @is_off_scale = true }

  if second < 0 {
    @before += count
    @before_by_time += second * count
  } else if second >= ratio_from {
    @late += count
  }
}

// The mean of the whole seconds from `from` up to but not including `to`.
fn middle(from: Int, to: Int) -> F64 { F64(from + to - 1) / 2.0 }

// What the needle would have read with no pulse, by a least-squares line through the baseline.
fn Needle.trend(self, second: F64) -> F64 {
  count = F64(seconds_before)
  center = middle(-seconds_before, 0)
  spread = count * (count * count - 1.0) / 12.0
  slope = (F64(@before_by_time) - center * F64(@before)) / spread
  F64(@before) / count + slope * (second - center)
}

// The mean rise above the trend, of the samples in `from..to` that add up to `sum`.
fn Needle.rise(self, sum: Int, from: Int, to: Int) -> F64 {
  F64(sum) / F64(to - from) - @trend(middle(from, to))
}

// Remembers the warmest window so far, and its two neighbors.
type PeakFinder {
  window: Size = 0,  // The one that's being summed.
  sum: Int = 0,
  previous_rise: F64 = 0.0,
  warmest: Size = 0,
  rises: [F64; 3] = [0.0; 3],  // Before the warmest window, in it and after it.
}

fn PeakFinder.add(edit self, second: Second, count: u16, needle: Needle) {
  if @window == window_count or second < window_starts[0] { return }
  @sum += count
  end = window_starts[@window + 1]
  if second + 1 < end { return }

  rise = needle.rise(@sum, window_starts[@window], end)
  if rise > @rises[1] {
    @warmest = @window
    @rises = [@previous_rise, rise, 0.0]
  } else if @window == @warmest + 1 {
    @rises[2] = rise
  }

  @previous_rise = rise
  @sum = 0
  @window += 1
}

fn log_time(window: Size) -> F64 {
  middle(window_starts[window], window_starts[window + 1]).ln()
}

// The top of a parabola through the three windows. It's fitted to the logarithms of both time and
// rise, in which the curve is nearly symmetric.
fn PeakFinder.peak(self) -> Peak? {
  if not 0 < @warmest < window_count - 1 or @rises.any(rise => rise <= 0.0) { return none }

  (early, top, late) = (log_time(@warmest - 1), log_time(@warmest), log_time(@warmest + 1))
  climb = (@rises[1] / @rises[0]).ln() / (top - early)
  fall = (@rises[1] / @rises[2]).ln() / (late - top)
  level = (early + top + (late - early) * climb / (climb + fall)) / 2.0
  Peak { seconds: level.exp(), rise: @rises[1] }
}

pub type Measurement { upper: Needle, lower: Needle, finder: PeakFinder }

pub fn Measurement.new() -> Measurement {
  Measurement { upper: Needle {}, lower: Needle {}, finder: PeakFinder {} }
}

// What a needle reads if it's shorted or cut.
pub spec fn is_off_scale(count: u16) -> Bool { count is 0 | 65_535 }

pub spec fn Measurement.has_bad_upper(self) -> Bool { @upper.is_off_scale }
pub spec fn Measurement.has_bad_lower(self) -> Bool { @lower.is_off_scale }

// Call this for each second but 0, in order.
pub fn Measurement.add(edit self, second: Second, upper: u16, lower: u16) {
  claim never allocates

  @upper.add(second, upper)
  @lower.add(second, lower)
  @finder.add(second, upper, @upper)
}

// Fails if a needle has been off the scale at any sample so far.
pub fn Measurement.check_wires(self) {
  if @upper.is_off_scale { fail Fault.upper_wire }
  if @lower.is_off_scale { fail Fault.lower_wire }
}

// Call this after the last sample.
pub fn Measurement.warmth(self) -> Warmth {
  @check_wires()
  Warmth {
    upper_rise: @upper.rise(@upper.late, ratio_from, seconds_after),
    lower_rise: @lower.rise(@lower.late, ratio_from, seconds_after),
    peak: @finder.peak(),
  }
}

// Only the proof below uses this.
fn Measurement.with_samples(self, from: Second, counts: [u16; 3]) -> Measurement {
  require from + 2 < seconds_after

  var next = self
  next.add(from, counts[0], counts[0])
  next.add(from + 1, counts[1], counts[1])
  next.add(from + 2, counts[2], counts[2])
  next
}

// Whether this second's sample and the next two all go into the same sums.
spec fn Measurement.sums_together(self, from: Second) -> Bool {
  @finder.window < window_count
    and from + 2 < window_starts[@finder.window + 1]
    and (from + 2 < 0 or (window_starts[0] <= from and from + 2 < ratio_from) or ratio_from <= from)
}

// A measurement keeps sums and not samples. Any three in a row that have the same total and the
// same slope leave it exactly the same, so there's no getting them back.
pub proof fn samples_are_forgotten(start: Measurement, from: Second, a: [u16; 3], b: [u16; 3]) {
  require start.sums_together(from)
  require every i in 0..3 { not is_off_scale(a[i]) and not is_off_scale(b[i]) }
  require a[0] + a[1] + a[2] == b[0] + b[1] + b[2] and a[2] - a[0] == b[2] - b[0]

  claim if start.with_samples(from, a) returns one and start.with_samples(from, b) returns other {
    identical(one, other)
  }
}
