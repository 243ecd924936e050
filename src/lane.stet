// Takes one measurement of one plant, a second at a time. It's the only source of the warmth that
// becomes a flow or a zero, and it gives none unless the heater and both needles worked throughout.
import ./fault { Fault, is_from_rig }
import ./heaters { Heaters, is_within_cap, start_charging }
import ./measurement { Measurement, Second, is_off_scale, seconds_after, seconds_before }
import ./plants { Plant }
import ./rig { Rig }
import ./velocity { Warmth }

const charging_starts = -rig.charging_time.seconds()

pub type Lane {
  pub readonly plant: Size,
  pub readonly pulse_due: Int,  // In seconds of the run.
  pub readonly second: Second,  // The next one to be done.
  measurement: Measurement,
}

pub fn Lane.new(plant: Size, pulse_due: Int) -> Lane {
  claim result.plant == plant and result.pulse_due == pulse_due and result.second == -seconds_before
  claim not result.measurement.has_bad_upper() and not result.measurement.has_bad_lower()

  Lane { plant, pulse_due, second: -seconds_before, measurement: Measurement() }
}

// Does the work of one slot, and returns the warmth once the measurement is complete.
pub fn Lane.step(edit self, edit heaters: Heaters, plants: [Plant]) -> Warmth? {
  // It touches no other plant, and doesn't mix up the needles.
  claim @plant == old @plant and @pulse_due == old @pulse_due
  claim before Rig.fire(at) { at == old @plant and old @second == 0 }
  claim before Measurement.add(_, second, upper, lower) {
    second == old @second
      and (any Rig.convert(channel) returned count {
        channel == :upper(old @plant) and count == upper
      })
      and (any Rig.convert(channel) returned count {
        channel == :lower(old @plant) and count == lower
      })
  }

  // Its one pulse is within the cap and into a cool stem, by readings that were just taken.
  claim before Rig.fire(at) {
    Rig.fire never called
      and last Rig.convert(channel) returned millivolts
      and channel is :capacitor
      and is_within_cap(millivolts, plants[at])
      and last Rig.now returned time_now
      and (old heaters).has_cooled(plants, at, time_now)
  }

  // It gets to the end a second at a time, and only by way of a pulse that had no fault.
  claim if succeeds and result is none {
    @second == old @second + 1
  } else {
    @second == old @second
  }

  claim if succeeds { (result is not none) == (old @second == seconds_after - 1) }
  claim if succeeds and old @second == 0 { Heaters.pulse returned _ }
  claim if succeeds and old @second != 0 { Measurement.add called }

  // One sample off the scale is never forgotten, and then there's no warmth.
  claim @measurement.has_bad_upper()
    == ((old @measurement).has_bad_upper()
      or any Rig.convert(channel) returned count { channel is :upper(_) and is_off_scale(count) })
  claim @measurement.has_bad_lower()
    == ((old @measurement).has_bad_lower()
      or any Rig.convert(channel) returned count { channel is :lower(_) and is_off_scale(count) })
  claim if succeeds and (result is not none or old @second == charging_starts) {
    not @measurement.has_bad_upper() and not @measurement.has_bad_lower()
  }

  // A sound probe has no fault, and a broken one has the right one.
  claim if fails Fault(fault) { is_from_rig(fault) }
  claim every Heaters.pulse failed fault { fails Fault(own) and own == fault }
  claim if fails and Heaters.pulse never failed {
    (fails :upper_wire and @measurement.has_bad_upper())
      or (fails :lower_wire and @measurement.has_bad_lower())
  }

  if @second == 0 {
    heaters.pulse(plants, @plant)
  } else {
    upper = Rig.convert(:upper(@plant))
    lower = Rig.convert(:lower(@plant))
    @measurement.add(@second, upper, lower)
  }

  if @second == charging_starts {
    @measurement.check_wires()  // There's no point in heating a stem that can't be read.
    start_charging(plants[@plant])
  }

  if @second == seconds_after - 1 { return @measurement.warmth() }
  @second += 1
  none
}
