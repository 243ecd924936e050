// A rig that's wired to simulated stems. Its clock moves only when the logger waits or converts.
// It panics if the logger misuses it or harms a plant, so every run checks those rules afresh.
import random
import ./plants { Plant }
import ./rig { Channel, Rig }
import ./stems { Pulse, Stem }
import ./weather { Day }

const farads = 0.26  // A little above its rating, as a real one may be.
const charging_amps = 2.0
const bleeding_seconds = 0.05

type Switch = holding | charging(F64) | bleeding

type Capacitor { volts: F64 = 0.0, switch: Switch = :holding, since: Duration = 0s }

fn Capacitor.volts_at(self, time: Duration) -> F64 {
  seconds = (time - @since).float_seconds()
  match @switch {
    :holding => @volts
    :charging(target) => max(@volts, min(target, @volts + charging_amps / farads * seconds))
    :bleeding => @volts * (-seconds / bleeding_seconds).exp()
  }
}

fn Capacitor.set(edit self, switch: Switch, time: Duration) {
  self = Capacitor { volts: @volts_at(time), switch, since: time }
}

pub type Simulation {
  plants: List<Plant>,
  stems: List<Stem>,
  days: List<Day>,
  rng: random.Rng,
  pulses: List<Pulse?>,  // The latest in each stem. The ones before it have faded.
  time: Duration = 0s,
  capacitor: Capacitor = Capacitor {},
  pub charger_gain: F64 = 1.0,  // A faulty charger reaches this many times the voltage it's set to.
  pub noise_millikelvins: F64 = 2.0,
}
  // With the claims on `now` and `wait_until`, this says that it never wakes early.
  claim every method { @time >= old @time }

pub fn Simulation.new(plants: [Plant], stems: [Stem], days: [Day], seed: Int) -> Simulation {
  require plants.size == stems.size

  Simulation { plants, stems, days, rng: random.new(seed), pulses: List.filled(stems.size, none) }
}

// The converter saturates at both ends of its scale.
fn digitize(value: F64) -> u16 { u16((value + 0.5).to_int_clamped(0, 65_535)) }

fn Simulation.needle(edit self, plant: Size, is_upper: Bool) -> u16 {
  stem = @stems[plant]
  if stem.is_broken(if is_upper { :upper } else { :lower }, @time) { return u16.max_value() }

  var celsius = stems.unheated_celsius(is_upper, @time)
  if @pulses[plant] is some(pulse) {
    celsius += pulse.rise(if is_upper { stem.upper_mm } else { -stem.lower_mm }, @time)
  }

  digitize((celsius + 10.0) * 1000.0 + @noise_millikelvins * @rng.normal())
}

pub Simulation is Rig {
  fn now(self) -> Duration {
    claim result == @time

    @time
  }

  fn wait_until(edit self, time: Duration) {
    claim @time == time

    if time < @time { panic("the logger missed its turn at the converter") }
    @time = time
  }

  fn convert(edit self, channel: Channel) -> u16 {
    count = match channel {
      :upper(plant) => @needle(plant, is_upper: true)
      :lower(plant) => @needle(plant, is_upper: false)
      :capacitor => digitize(@capacitor.volts_at(@time) * 1000.0 + F64(@rng.between(-4, 4)))
    }

    @time += rig.conversion_time
    count
  }

  fn charge(edit self, millivolts: u16) {
    if millivolts > rig.most_millivolts { panic("the charger was set too high") }
    @capacitor.set(:charging(F64(millivolts) / 1000.0 * @charger_gain), @time)
  }

  fn bleed(edit self) { @capacitor.set(:bleeding, @time) }

  fn hold(edit self) { @capacitor.set(:holding, @time) }

  fn fire(edit self, plant: Size) -> Duration {
    if @capacitor.switch is not :holding { panic("a heater was fired with the charger connected") }
    if @stems[plant].is_broken(:heater, @time) { return @time }

    joules = farads * @capacitor.volts * @capacitor.volts / 2.0
    if joules * 1000.0 > F64(@plants[plant].cap_joules.units) { panic("a pulse exceeded its cap") }
    if @pulses[plant] is some(last) and (@time - last.time) / 1m < @plants[plant].cooling_minutes {
      panic("a stem was heated before it had cooled")
    }

    cm_per_hour = @stems[plant].cm_per_hour(@days, @time)
    @pulses[plant] = Pulse { time: @time, joules, cm_per_hour }
    @capacitor.volts = 0.0
    @time
  }
}
