import runtime
import sim
import tasks
import ./helpers { Trial, plant, straight_stem, sunny_trial }
import ./plants { Joules }
import ./stems { Stem }

fn charge_and_pulse(edit heaters: Heaters, plants: [Plant], at: Size, time: Duration) {
  Rig.wait_until(time - rig.charging_time)
  start_charging(plants[at])
  Rig.wait_until(time)
  heaters.pulse(plants, at)
}

// The simulation panics if a pulse is over its cap.
test "any cap gets a pulse from a sound charger" (cap_joules: Joules) {
  plants = [Plant { ..plant("a"), cap_joules }]
  var heaters = Heaters(1)
  with Rig = sunny_trial(plants, [straight_stem(0.0)]).simulation() {
    charge_and_pulse(edit heaters, plants, 0, 1m)
  }

  expect heaters.last_pulses[0] == 1m + 10ms
}

test "a charger that overshoots or falls short fires nothing" {
  (gain, expected) = each((1.01, Fault.overcharged), (9.0, :overcharged), (0.4, :undercharged))
  plants = [Plant { ..plant("a"), cap_joules: 10 }]
  trial = Trial { ..sunny_trial(plants, [straight_stem(0.0)]), charger_gain: gain }
  var heaters = Heaters(1), found: Fault? = none
  with Rig = trial.simulation() {
    charge_and_pulse(edit heaters, plants, 0, 1m) catch fault { found = fault }
  }

  expect found == expected and heaters.last_pulses[0] is none
}

// It reads 65.5 V, which 1,000 J would allow, but it holds 108 V and 1,516 J.
test "a capacitor that reads off the scale is overcharged, however high the cap" {
  plants = [Plant { ..plant("a"), cap_joules: 1000 }]
  trial = Trial { ..sunny_trial(plants, [straight_stem(0.0)]), charger_gain: 9.0 }
  var heaters = Heaters(1)
  with Rig = trial.simulation() {
    start_charging(plants[0])
    Rig.wait_until(1m)
    expect heaters.pulse(plants, 0) fails :overcharged
  }
}

test "what a broken heater left in the capacitor doesn't reach the next plant" {
  plants = [plant("sturdy"), Plant { ..plant("seedling"), cap_joules: 2 }]
  stems = [Stem { ..straight_stem(0.0), breaks: :heater }, straight_stem(0.0)]
  var heaters = Heaters(2)
  with Rig = sunny_trial(plants, stems).simulation() {
    expect charge_and_pulse(edit heaters, plants, 0, 60s) fails :heater_wire
    charge_and_pulse(edit heaters, plants, 1, 63020ms)
  }

  expect heaters.last_pulses[1] is not none
}

// Returns why the second of two pulses panicked, if it did.
fn pulse_twice(gap: Duration) -> Text? {
  tasks.isolated(() => {
    plants = [plant("a")]
    var heaters = Heaters(1)
    with Rig = sunny_trial(plants, [straight_stem(0.0)]).simulation() {
      charge_and_pulse(edit heaters, plants, 0, 1m)
      charge_and_pulse(edit heaters, plants, 0, 1m + gap)
    }
  }) catch _ {
    return runtime.last_stop()?.message
  }

  none
}

test "a schedule that's a moment early is stopped before it fires" {
  expect pulse_twice(15m) is none

  sim.allow_panics(1)
  expect pulse_twice(15m - 1us) is some(reason) and reason.contains("hasn't cooled")
}
