import ./helpers { plant, straight_stem, sunny_trial }
import ./stems { Part, Stem }

// Takes a measurement whose pulse is a minute into the run.
fn measure(edit heaters: Heaters, stem: Stem) -> Warmth {
  plants = [plant("a")]
  var lane = Lane(0, pulse_due: 60)
  with Rig = sunny_trial(plants, [stem]).simulation() {
    loop {
      Rig.wait_until(1m + lane.second * 1s)
      if lane.step(edit heaters, plants) is some(warmth) { return warmth }
    }
  }
}

fn breaking(part: Part, second: Int) -> Stem {
  Stem { ..straight_stem(9.0), breaks: part, breaks_after_hours: (F64(second) + 59.5) / 3600.0 }
}

test "a needle that breaks at any point gives its fault, and early on spares the stem its pulse" {
  (part, fault) = each((Part.upper, Fault.upper_wire), (:lower, :lower_wire))
  second = each(-59, -2, -1, 0, 1, 99)
  var heaters = Heaters(1)
  expect measure(edit heaters, breaking(part, second)) fails Fault(found) and found == fault
  expect (heaters.last_pulses[0] is none) == (second <= -2)
}

test "a heater only has to last until its pulse" {
  var heaters = Heaters(1)
  expect measure(edit heaters, breaking(:heater, 0)) fails :heater_wire
  heaters = Heaters(1)
  expect measure(edit heaters, breaking(:heater, 1)).upper_rise > 500.0
}
