import runtime
import sim
import tasks
import ./helpers { is_near, plant, straight_stem, sunny_days, sunny_trial }

fn one_stem(stem: Stem) -> Simulation {
  sunny_trial([plant("a")], [stem], ["yes,yes"]).simulation()
}

fn pulse_at(time: Duration) {
  Rig.wait_until(time - 2s)
  Rig.charge(12_000)
  Rig.wait_until(time)
  Rig.hold()
  _ = Rig.fire(0)
}

test "the capacitor charges, holds and bleeds" with Rig = one_stem(straight_stem(0.0)) {
  Rig.charge(12_000)
  Rig.wait_until(rig.charging_time)
  Rig.charge(5_000)
  Rig.wait_until(5s)
  expect is_near(F64(Rig.convert(:capacitor)), 12_000.0, 5.0)
  expect Rig.now() == 5010ms

  Rig.bleed()
  Rig.wait_until(6010ms)
  expect Rig.convert(:capacitor) <= 5
}

// By hand: 18.72 J over 20 mm gives 0.936 / (π × 36 × 0.0028 × e) = 1.087 K at 36 seconds.
test "a pulse warms still wood as the textbook says" with Rig = one_stem(straight_stem(0.0)) {
  pulse_at(9h)  // The upper needle is level at its warmest, 27 °C.
  Rig.wait_until(9h + 36s)
  expect is_near(F64(Rig.convert(:upper(0))), 37_000.0 + 1087.0, 8.0)
}

test "a broken heater leaves the charge where it was"
    with Rig = one_stem(Stem { ..straight_stem(0.0), breaks: :heater }) {
  pulse_at(1h)
  expect Rig.convert(:capacitor) > 11_990
}

test "a wire breaks at its time"
    with Rig = one_stem(Stem { ..straight_stem(0.0), breaks: :lower, breaks_after_hours: 1.5 }) {
  Rig.wait_until(89m)
  expect Rig.convert(:lower(0)) < 40_000
  Rig.wait_until(90m)
  expect Rig.convert(:lower(0)) == 65_535 and Rig.convert(:upper(0)) < 40_000
}

test "sap stops only on a humid, windless night" {
  days = sunny_days(["yes,yes", "yes,no", "no,yes"])
  stem = straight_stem(100.0)
  expect stem.cm_per_hour(days, 6h) == 100.0
  expect stem.cm_per_hour(days, 18h) == 0.0
  expect stem.cm_per_hour(days, 42h) == 3.0 and stem.cm_per_hour(days, 66h) == 5.0
}

table Misuse      | complaint: Str {
  late_turn       | "missed its turn"
  high_voltage    | "set too high"
  charger_left_on | "with the charger connected"
  over_cap        | "exceeded its cap"
  too_soon        | "before it had cooled"
}

fn commit(misuse: Misuse) {
  pulse_at(1m)
  match misuse {
    :late_turn => Rig.wait_until(1m - 1us)
    :high_voltage => Rig.charge(12_001)
    :charger_left_on => {
      Rig.charge(12_000)
      _ = Rig.fire(0)
    }
    :over_cap => {}
    :too_soon => pulse_at(16m - 1us)
  }
}

// The other modules' tests count on these panics to catch a logger that breaks a rule.
test "it stops a logger that misuses it or harms a plant" {
  misuse = each(Misuse.all)
  sim.allow_panics(1)
  var complaint = ""
  tasks.isolated(() => {
    // A full capacitor holds 18.72 J.
    plants = [Plant { ..plant("a"), cap_joules: if misuse is :over_cap { 18.719 } else { 18.721 } }]
    with Rig = sunny_trial(plants, [straight_stem(0.0)]).simulation() { commit(misuse) }
  }) catch _ {
    complaint = runtime.last_stop()?.message else ""
  }

  expect complaint.contains(misuse.complaint)
}
