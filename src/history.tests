import bytes
import random
import ./helpers { hour_with, is_near, plant, rows_in, speed_of, straight_stem, sunny_trial }
import ./logbook { PlantHour }
import ./plants { Plant }
import ./stems { Part, Stem }

fn correct(logged: [PlantHour]) -> List<Hour> {
  var history = History()
  for own in logged { history.add(own.raw, own.row.faults) }
  history.corrected()
}

fn as_logged(logged: [PlantHour]) -> List<Hour> {
  rows_in(logged)
    .map(row => Hour { flow: row.flow, faults: row.faults, zero_night: row.zero_night })
}

const crooked = Stem { noon_cm_per_hour: 45.0, upper_mm: 6.9, lower_mm: 5.4 }

test "the first still night corrects the numbers and methods before it" {
  logged = sunny_trial([plant("a")], [crooked], ["no,no", "yes,yes"]).run()
  (rows, hours) = (rows_in(logged), correct(logged))
  expect rows[5].flow?.methods == :ratio and speed_of(rows[5].flow) < 42.0
  expect hours[5].flow?.methods == :peak and is_near(speed_of(hours[5].flow), 44.5, 1.0)
  expect is_near(speed_of(hours[20].flow), 3.6, 0.1) and is_near(speed_of(hours[44].flow), 0.0, 0.1)
  expect hours.size == 48 and hours.all(hour => hour.zero_night == time.Date.of(2027, 1, 2))
}

test "later still nights apply only from 05:00, as in the hourly log" {
  logged = sunny_trial([plant("a")], [crooked], ["yes,yes", "yes,yes", "yes,yes"]).run()
  hours = correct(logged)
  expect hours[..47].all(hour => hour.zero_night == time.Date.of(2027, 1, 1))
  expect hours[23..] == as_logged(logged[23..])
}

test "without a still night, every hour stays as it was logged, even an empty one" {
  plants = [Plant { ..plant("a"), cooling_minutes: each(15, 200) }]
  stem = each(crooked, Stem { ..crooked, lower_mm: 30.0 })
  logged = sunny_trial(plants, [stem], ["yes,no", "no,yes"]).run()
  expect correct(logged) == as_logged(logged)
}

test "a probe that's found too crooked loses its earlier flows" {
  stem = Stem { ..straight_stem(20.0), lower_mm: 9.0 }
  logged = sunny_trial([plant("a")], [stem], ["no,no", "yes,yes"]).run()
  expect logged[..47].all(own => own.row.flow is not none)
  expect correct(logged)
    .all(hour => hour == Hour { flow: none, faults: [:too_crooked], zero_night: none })
}

// In fast sap, little warmth reaches this lower needle, and the peak can come too late for an upper
// needle that's thought to be 6 mm away.
test "a measurement that was too faint to read can become a reading" {
  stem = Stem { ..straight_stem(70.0), upper_mm: 7.8, lower_mm: 7.8 }
  logged = sunny_trial([plant("a")], [stem], ["yes,yes"]).run()
  expect logged.any(own => own.row.faults == [Fault.lower_faint])
  expect correct(logged).all(hour => hour.flow is not none and hour.faults.is_empty())
}

test "a correction leaves a broken wire or heater as a fault" {
  stem = Stem { ..crooked, breaks: each(Part.all), breaks_after_hours: 19.5 }
  logged = sunny_trial([plant("a")], [stem], ["yes,yes"]).run()
  hours = correct(logged)
  expect hours[0].zero_night is not none
  expect hours.map(hour => hour.faults) == logged.map(own => own.row.faults)
  expect hours[20..].all(hour => hour.flow is none and hour.faults.size == 1)
}

// A simulated wire never mends. On the big plot, even plants that cool quickly miss hours.
test "once a wire is found broken, every hour has that fault, as logged and as corrected" {
  set_time_limit(120s)
  count = each(60, 1300)
  var rng = random.new(count), plants = List<Plant>(), stems = List<Stem>()
  for at in 0..count {
    plants.push(Plant { ..plant("a"), cooling_minutes: rng.between(0, [59, 400][rng.below(2)]) })
    stems.push(Stem { ..crooked, breaks: Part.all[at % 3], breaks_after_hours: 16.0 * rng.float() })
  }

  logged = sunny_trial(plants, stems, ["yes,yes"]).run()
  for at, stem in stems {
    (own, fault) =
      (List.filled_by(24, hour => logged[hour * count + at]), "{Part.all[at % 3]}_wire")
    rows = rows_in(own)
    found = rows.find_where(row => not row.faults.is_empty()) else panic("the break was missed")
    expect F64(found + 1) > (stem.breaks_after_hours else 0.0)
    expect rows[found..].all(row => row.faults.map(shown => shown.name) == [fault])
    expect correct(own).map(hour => hour.faults) == rows.map(row => row.faults)
  }
}

// Each sample is two bytes, so one needle's alone would take 318.
test "a measurement is kept as a few numbers" {
  warmth = sunny_trial([plant("a")], [crooked]).run()[0].raw.warmths[0]
  expect bytes.memory_size(Entry { run_hour: 0, event: :measured(warmth) }) is some(..=64)
}

test "each hour gets back just the rig's faults that it had" (hours: List<List<Fault>>) {
  logged = hours.map(faults => hour_with(faults: faults))
  expect correct(logged).map(hour => Set.of(hour.faults))
    == hours.map(faults => Set.of(faults.filter(fault => is_rig_fault(fault))))
}

test "a fault that's repeated takes no more room" {
  var history = History()
  for _ in 0..1000 { history.add(RawHour {}, [:heater_wire]) }
  expect history.entries.size + history.outages.size == 1
}
