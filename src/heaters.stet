// The only code that fires a pulse. Whatever the schedule asks for, it looks at the capacitor and
// the clock first.
import ./fault { Fault }
import ./plants { Plant }
import ./rig { Rig, full_scale, millivolt_error, most_millifarads, most_millivolts }

// E = CV²/2, in nanojoules, with the largest capacitor and voltage that this reading allows. A
// reading that's off the scale allows any voltage.
pub spec fn is_within_cap(millivolts: Int, plant: Plant) -> Bool {
  highest = millivolts + millivolt_error
  millivolts < full_scale
    and most_millifarads * highest * highest <= 2 * plant.cap_joules.units * 1_000_000
}

// The highest voltage, in millivolts, at which no capacitor could exceed the plant's cap.
fn safe_millivolts(plant: Plant) -> Int {
  (plant.cap_joules.units * 2_000_000 / most_millifarads).isqrt()
}

// This is the check that keeps the cap.
fn is_overcharged(millivolts: Int, plant: Plant) -> Bool {
  require 0 <= millivolts <= full_scale
  claim result or is_within_cap(millivolts, plant)

  millivolts + millivolt_error > safe_millivolts(plant) or millivolts == full_scale
}

// Leaves room for the reading to be high, and then to be doubted.
fn target_millivolts(plant: Plant) -> Int {
  min(safe_millivolts(plant) - 2 * millivolt_error, most_millivolts)
}

// Call this `rig.charging_time` before the pulse.
pub fn start_charging(plant: Plant) { Rig.charge(u16(target_millivolts(plant))) }

pub type Heaters { pub readonly last_pulses: List<Duration?> }

pub fn Heaters.new(count: Size) -> Heaters { Heaters { last_pulses: List.filled(count, none) } }

// No pulse so far has ended after the time that's recorded for its plant.
pub spec fn Heaters.remembers_every_pulse(self) -> Bool {
  every Rig.fire(at) returned ended {
    at < @last_pulses.size and @last_pulses[at] is some(last) and ended <= last
  }
}

// No plant's recorded time has been dropped or put back.
pub spec fn Heaters.has_kept(self, before: Heaters) -> Bool {
  @last_pulses.size == before.last_pulses.size and every at, recorded in before.last_pulses {
    if recorded is some(earlier) { @last_pulses[at] is some(last) and earlier <= last }
  }
}

pub fn Heaters.has_cooled(self, plants: [Plant], at: Size, time: Duration) -> Bool {
  last = @last_pulses[at] else return true
  time - last >= plants[at].cooling_time()
}

// Takes two conversions, and leaves the capacitor bleeding. A charge that stayed in it could be too
// much for the next plant.
pub fn Heaters.pulse(edit self, plants: [Plant], at: Size) {
  // The charger is off from before the capacitor is read until after the one pulse.
  claim before Rig.convert(_) { Rig.hold called }
  claim Rig.charge never called and Rig.fire.calls.size <= 1

  // A pulse is never dropped without a fault, and no charge is left for the next plant.
  claim if succeeds { Rig.fire(at) called }
  claim after Rig.convert(_) returned _ { Rig.bleed called }

  // A heater passes only if the pulse took at least half the voltage, and is blamed only if it
  // didn't.
  claim if succeeds {
    after Rig.fire(_) returned _ { Rig.convert called }
      and last Rig.convert(channel) returned left
      and channel is :capacitor
      and any Rig.convert(_) returned charged { charged > 0 and 2 * left <= charged }
  }

  claim (fails :heater_wire) == (fails and Rig.fire called)
  claim if fails :heater_wire {
    last Rig.convert returned left and every Rig.convert(_) returned charged { 2 * left > charged }
  }

  // A charger that reached its voltage always gets its pulse.
  claim Rig.fire called
    or (last Rig.convert(channel) returned millivolts
      and channel is :capacitor
      and (millivolts - target_millivolts(plants[at])).abs() > millivolt_error)

  Rig.hold()
  charged = Int(Rig.convert(:capacitor))
  if is_overcharged(charged, plants[at]) { give_up(:overcharged) }
  if charged < target_millivolts(plants[at]) / 2 { give_up(:undercharged) }

  if not @has_cooled(plants, at, Rig.now()) { stop_early_pulse() }

  // This counts as a pulse even if the heater turns out to be broken, since some heat may get in.
  ended = Rig.fire(at)
  @last_pulses[at] = max(ended, @last_pulses[at] else ended)

  if Rig.convert(:capacitor) > charged / 2 { give_up(:heater_wire) }
  Rig.bleed()
}

fn stop_early_pulse() -> never {
  panic("the schedule asked to heat a stem that hasn't cooled")
}

fn give_up(fault: Fault) {
  Rig.bleed()
  fail fault
}
