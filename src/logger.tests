// The simulation panics at a pulse that's too soon or too strong, or a slot that overruns, so each
// of these tests checks those too.
import bytes
import math { pi }
import random
import time
import ./fault { Fault }
import ./helpers {
  Trial, is_near, log, plant, rows_in, rows_of, speed_of, straight_stem, sunny_days, sunny_trial,
}
import ./logbook { RawHour }
import ./measurement { Measurement }
import ./plants { Thousandths }
import ./stems { Part, Stem }

// How far the warmth travels on a sunny day, which is the area under half a sine wave.
fn sunny_day_cm(noon_cm_per_hour: F64) -> F64 { noon_cm_per_hour * 24.0 / pi }

test "a day's flow is close to what the stem carried, from a trickle to a torrent" {
  speeds = [0.0, 5.0, 30.0, 60.0, 150.0, 300.0]
  plants = speeds.map(speed => plant("{speed}"))
  rows = log(plants, speeds.map(speed => straight_stem(speed)), ["yes,yes"])
  expect rows.size == 24 * speeds.size and rows.all(row => row.faults.is_empty())
  for at, speed in speeds {
    own = rows_of(rows, at)
    carried = sunny_day_cm(speed)
    expect is_near(own.sum(row => speed_of(row.flow)), carried, 0.5 + carried * 0.02)
    expect is_near(speed_of(own[5].flow), speed * 0.989, 0.1 + speed * 0.03)  // From 11:00 to noon.
    expect own[13..].all(row => is_near(speed_of(row.flow), 0.0, 0.1))
  }
}

test "the method follows the flow through the day" {
  rows = log([plant("a")], [straight_stem(65.0)], ["no,no"])
  labels = rows[..13].map(row => row.flow?.methods.label else "none")
  expect labels.join(" ")
    == "ratio ratio ratio+peak peak peak peak peak peak peak ratio+peak ratio ratio ratio"
}

test "a broken probe gives its fault and no flow, and its neighbor carries on" {
  sound = straight_stem(12.0)
  cases: List<(Stem, Fault)> = [
    (Stem { ..sound, breaks: :upper }, :upper_wire),
    (Stem { ..sound, breaks: :lower }, :lower_wire),
    (Stem { ..sound, breaks: :heater }, :heater_wire),
    (Stem { ..sound, upper_mm: 30.0 }, :upper_faint),
    (Stem { ..sound, lower_mm: 30.0 }, :lower_faint),
  ]

  plants = List.filled(cases.size, plant("broken")) + [Plant { ..plant("sound"), cap_joules: 8 }]
  rows = log(plants, cases.map(((stem, _)) => stem) + [sound], ["yes,yes"])
  for at, (_, fault) in cases {
    expect rows_of(rows, at).all(row => row.flow is none and row.faults == [fault])
  }

  neighbor = rows_of(rows, cases.size)
  expect neighbor.all(row => row.faults.is_empty())
  expect is_near(neighbor.sum(row => speed_of(row.flow)), sunny_day_cm(12.0), 2.0)
}

// An upper needle that's too near is warmest early, just as it would be in fast sap.
test "still sap isn't logged as a fast flow when the lower needle is out of reach" {
  stem = Stem { ..straight_stem(0.0), upper_mm: each(5.5, 5.0, 3.0), lower_mm: 30.0 }
  rows = log([plant("a")], [stem], ["no,no"])
  expect rows.all(row => row.flow is none and row.faults == [Fault.lower_faint])
}

// There are 41 plants, so the last lane hands the capacitor back to the first, with the least time
// to spare. A broken heater leaves a charge in it that's ten times the next plant's cap.
test "breaking every other probe changes nothing at all for the rest" {
  set_time_limit(120s)
  part = each(Part.all)
  plants = List.filled_by(41, at => {
    Plant { ..plant("a"), cap_joules: if at % 2 == 0 { 1.9 } else { 20 }, cooling_minutes: 60 }
  })

  sound = List.filled_by(41, at => straight_stem(F64(at)))
  damaged = List.filled_by(41, at => {
    hours = F64(at - 1) * 0.55  // From the very start until late in the still night.
    if at % 2 == 0 {
      sound[at]
    } else {
      Stem { ..sound[at], breaks: part, breaks_after_hours: hours }
    }
  })

  // Without noise, a plant's rows depend on nothing but its own stem and its turns at the rig.
  quiet = Trial { ..sunny_trial(plants, sound, ["yes,yes"]), has_noise: false }
  (expected, actual) = (quiet.run(), Trial { ..quiet, stems: damaged }.run())
  for at, own in actual {
    if own.row.plant % 2 == 0 { expect own == expected[at] }
  }

  for row in rows_in(actual).last_items(41).filter(row => row.plant % 2 == 1) {
    expect row.flow is none and row.faults.map(fault => fault.name) == ["{part}_wire"]

    // Only those that lasted into the night have a zero.
    expect (row.zero_night is none) == (row.plant <= 29)
  }
}

test "a runaway charger costs the readings, and not the plant" {
  trial = Trial { ..sunny_trial([plant("a")], [straight_stem(20.0)]), charger_gain: 1.5 }
  rows = rows_in(trial.run())
  expect rows.all(row => row.flow is none and row.faults == [Fault.overcharged])
}

test "each plant is pulsed as often as its own cooling time allows, and no more" {
  plants = [0, 10, 59, 239, 2000].map(cooling_minutes => Plant { ..plant("a"), cooling_minutes })
  rows = log(plants, List.filled(5, straight_stem(20.0)), ["no,no"])
  counts = List.filled_by(5, at => rows_of(rows, at).sum(row => row.flow?.readings else 0))
  expect counts == [131, 131, 24, 6, 1]
}

test "900 plants, which fill every lane, each get their own flow every hour" {
  set_time_limit(120s)
  stems = List.filled_by(900, at => straight_stem(F64(at % 7) * 10.0))
  rows = log(List.filled(900, plant("a")), stems, ["no,no"])
  expect rows.all(row => row.faults.is_empty())

  // The last 39 are still being measured as the first hour ends.
  expect rows[..900].count(row => row.flow is none) == 39
  expect rows[900..].all(row => row.flow?.readings == 1)
  for row in rows[20 * 900..21 * 900] {
    expect is_near(speed_of(row.flow), F64(row.plant % 7) * 0.8, 0.25)
  }
}

test "a variety that cools slowly doesn't lose its hours to one that cools fast" {
  set_time_limit(120s)
  plants =
    List.filled(400, plant("a")) + List.filled(400, Plant { ..plant("b"), cooling_minutes: 45 })
  rows = log(plants, List.filled(800, straight_stem(28.0)), ["no,no"])
  expect rows[800..].count(row => row.flow is none) == 0
}

test "cooling times under an hour never decide which plants are left unread" {
  set_time_limit(120s)
  count = each(300, 700, 900, 1300)
  var rng = random.new(count)
  plants = List.filled_by(count, _ => Plant { ..plant("a"), cooling_minutes: rng.between(0, 59) })
  rows = log(plants, List.filled(count, straight_stem(20.0)), ["no,no"])

  var hours_read = List.filled(count, 0)
  for row in rows[count..] {
    if row.flow is not none { hours_read[row.plant] += 1 }
  }

  // The rig has 900 pulses an hour. If that isn't one for each plant, they're shared evenly.
  share = 23 * min(count, 900)
  expect hours_read.all(hours => share / count <= hours <= share.ceil_div(count))
}

test "a crooked probe is wrong until a still night, and right by both methods after it" {
  stem = Stem { ..straight_stem(80.0), upper_mm: 6.9, lower_mm: 5.4 }
  rows = log([plant("a")], [stem], ["yes,no", "no,yes", "yes,yes", "no,no", "no,no"])
  expect rows[..71].all(row => row.zero_night is none)
  expect rows[71..].all(row => row.zero_night == time.Date.of(2027, 1, 3))

  expect speed_of(rows[5].flow) < 65.0 and speed_of(rows[70].flow) < -3.0
  for day_number in 3..5 {
    expect is_near(speed_of(rows[day_number * 24 + 5].flow), 79.1, 1.0)

    // The night's own flow isn't zeroed.
    expect is_near(speed_of(rows[day_number * 24 + 20].flow), 6.4, 0.1)
  }
}

test "an hour has the warmth of each measurement, and what a still night found as it ended" {
  sound = straight_stem(20.0)
  stems = [sound, Stem { ..sound, lower_mm: 30.0 }, Stem { ..sound, breaks: :heater }]
  logged = sunny_trial(List.filled(3, plant("a")), stems, ["yes,no", "yes,yes"]).run()
  for own in logged {
    match own.row.plant {
      0 => { expect own.raw.warmths.size == own.row.flow?.readings }
      1 => {
        expect own.row.flow is none and own.raw.warmths.size is 3 | 4
      }
      else => { expect own.raw.warmths.is_empty() }
    }
  }

  findings = logged.filter(own => own.raw.finding is not none)
  expect findings.map(own => "{own.row.hour} {own.row.plant}")
    == ["2027-01-03T04:00 0", "2027-01-03T04:00 1"]
  expect findings.all(own => own.raw.finding?.night.date == time.Date.of(2027, 1, 2))
}

// Whatever the probe and however weak the pulse, a number that's printed can be trusted. And a
// probe within 1 mm of straight, with 8 J or more, is never refused.
test "once a still night has passed, a flow is either close or withheld with a fault" {
  set_time_limit(120s)
  var rng = random.new(each(1, 2)), plants = List<Plant>(), stems = List<Stem>()
  for _ in 0..200 {
    millijoules = rng.between(1, 20_000) / rng.between(1, 4)
    plants.push(Plant { ..plant("a"), cap_joules: Thousandths.units(max(millijoules, 1)) })
    stems.push(Stem {
      noon_cm_per_hour: 300.0 * rng.float().powi(2),
      upper_mm: 3.0 + 7.0 * rng.float(),
      lower_mm: 3.0 + 7.0 * rng.float(),
    })
  }

  rows = log(plants, stems, ["yes,yes", "no,no"])
  var measured = 0
  for hour in [5, 6, 14, 20] {  // The hours around noon, and at night, when flow is steady.
    for row in rows[(24 + hour) * 200..(25 + hour) * 200] {
      stem = stems[row.plant]
      is_well_placed = is_near(stem.upper_mm, 6.0, 1.0) and is_near(stem.lower_mm, 6.0, 1.0)
      if is_well_placed and plants[row.plant].cap_joules >= 8 { expect row.faults.is_empty() }

      truth = stem.noon_cm_per_hour * (if hour < 12 { 0.989 } else { 0.08 })
      if row.flow is none {
        expect not row.faults.is_empty()
      } else {
        measured += 1
        expect (speed_of(row.flow) - truth).abs() <= 1.0 + truth * 0.05
      }
    }
  }

  expect measured > 100  // Most of these probes are too crooked or too weak to be read.
}

// Until a still night, nothing is known of where the needles are. Slow sap can then be misread, but
// it can't pass for fast sap, or be read at all without both needles.
test "slow sap is only ever read from both needles, wherever they are" {
  var rng = random.new(each(1, 2)), plants = List<Plant>(), stems = List<Stem>()
  for _ in 0..400 {
    plants.push(Plant { ..plant("a"), cap_joules: Thousandths.units(rng.between(1, 20_000)) })
    stems.push(Stem {
      noon_cm_per_hour: 20.0 * rng.float(),
      upper_mm: 3.0 + 27.0 * rng.float().powi(3),
      lower_mm: 3.0 + 27.0 * rng.float(),
    })
  }

  rows = log(plants, stems, ["no,no"])
  for row in rows {
    stem = stems[row.plant]
    if row.flow is some(flow) {
      expect flow.methods == :ratio and max(stem.upper_mm, stem.lower_mm) < 25.0
    } else {
      expect not row.faults.is_empty()
    }
  }

  expect rows.count(row => row.flow is not none) > 1000
}

// A Plain value owns no other memory, so it's never any larger than this.
fn fixed_size<T: Plain>(value: T) -> Int { bytes.memory_size(value) else panic("it's plain") }

// Each sample is two bytes, so one needle's alone would take 318.
test "a measurement, with all that its lane holds, has no room for its samples" {
  expect fixed_size(Measurement()) <= 128
  expect fixed_size(Lane(0, pulse_due: 60)) <= 160
  expect fixed_size(Probe()) <= 128
}

// A rig that's held up once, just before its first pulse, and then hurries to catch up.
type Stalling { delay: Duration }

Stalling is Rig {
  forward now, convert, charge, bleed, hold, fire

  fn wait_until(self, time: Duration) {
    Rig.wait_until(max(if time == 1m { time + @delay } else { time }, Rig.now()))
  }
}

test "a pulse that comes late puts off the next one, and the log goes on" {
  delay = each(59s, 61s, 10m, 40m)
  trial = sunny_trial([plant("a")], [straight_stem(20.0)])
  rows = with Rig = trial.simulation() {
    with Rig = Stalling { delay } { rows_in(trial.run_on_rig()) }
  }

  expect rows.size == 24
  expect rows[1..].all(row => row.flow?.readings is some(3 | 4) and row.faults.is_empty())
}

// The marks say nothing of the evening, when the sap may still be moving. These plants are measured
// at dawn and then once more, 4 seconds apart. The first is pulsed at 21:58, and the last at 22:00.
test "a pulse before 22:00 gives no zero, even if its measurement ends after that" {
  days = sunny_days(["yes,yes"])
  plants = List.filled(31, Plant { ..plant("a"), cooling_minutes: 956 })
  rows = log(plants, List.filled(31, straight_stem(20.0)), ["yes,yes"])
  expect rows[16 * 31..17 * 31].count(row => row.flow is not none) == 25
  for row in rows.last_items(31) {
    expect row.zero_night == if row.plant == 30 { some(days[0].date) } else { none }
  }
}

const three_still_nights: [Str; 3] = ["yes,yes", "yes,yes", "yes,yes"]

test "what the chosen night finds holds from 05:00 on, and no other night finds anything" {
  number = each(0..3)
  chosen_night = time.Date.of(2027, 1, 1 + number)
  sound = straight_stem(20.0)
  stems = [Stem { ..sound, upper_mm: 6.9, lower_mm: 5.4 }, Stem { ..sound, lower_mm: 9.0 }]
  trial = sunny_trial(List.filled(2, plant("a")), stems, three_still_nights)
  logged = Trial { ..trial, chosen_night }.run()
  rows = rows_in(logged)
  (bent, far, from) = (rows_of(rows, 0), rows_of(rows, 1), number * 24 + 23)
  for at, own in logged { expect (own.raw.finding is not none) == (at / 2 == from - 1) }

  // Until then, they're read as straight.
  expect rows[..2 * from].all(row => row.zero_night is none and row.faults.is_empty())
  expect speed_of(bent[from - 1].flow) < -3.0 and is_near(speed_of(bent[from].flow), 0.0, 0.1)
  expect bent[from..].all(row => row.zero_night == chosen_night)
  expect far[from..].all(row => row.flow is none and row.faults == [Fault.too_crooked])
}

test "the chosen night finds just what it would have found anyway" {
  chosen_night = time.Date.of(2027, 1, 2)
  stem = Stem { ..straight_stem(20.0), upper_mm: 6.9 }
  trial = sunny_trial([plant("a")], [stem], three_still_nights)
  (usual, chosen) = (trial.run(), Trial { ..trial, chosen_night }.run())
  expect chosen[46].raw.finding is not none and chosen[46].raw.finding == usual[46].raw.finding

  // The hours are then the same until the next night would have ended with a new zero.
  expect chosen[47..70] == usual[47..70] and chosen[70].row == usual[70].row
  expect chosen[70].raw == RawHour { ..usual[70].raw, finding: none }
}

// It's measured at 06:00, 22:00 and 14:00, and then again, so it misses every second night.
test "no other night stands in for a probe that wasn't measured in the chosen one" {
  plants = [Plant { ..plant("a"), cooling_minutes: 960 }]
  trial = sunny_trial(plants, [straight_stem(20.0)], three_still_nights)
  expect trial.run().count(own => own.raw.finding is not none) == 2

  logged = Trial { ..trial, chosen_night: time.Date.of(2027, 1, 2) }.run()
  for own in logged {
    expect own.row.zero_night is none and own.raw.finding is none and own.row.faults.is_empty()
  }
}

test "choosing a night doesn't make it still" {
  nights = ["yes,yes", each("yes,no", "no,yes", "no,no"), "yes,yes"]
  trial = sunny_trial([plant("a")], [straight_stem(20.0)], nights)
  logged = Trial { ..trial, chosen_night: time.Date.of(2027, 1, 2) }.run()
  expect logged.all(own => own.row.zero_night is none and own.raw.finding is none)
}

// A rig that notes each charge and each pulse, with its time.
type Recording { notes: List<Text> = [] }

Recording is Rig {
  forward now, wait_until, convert, bleed, hold

  fn charge(edit self, millivolts: u16) {
    @notes.push("{Rig.now().micros()}: charge to {millivolts}")
    Rig.charge(millivolts)
  }

  fn fire(edit self, at: Size) -> Duration {
    @notes.push("{Rig.now().micros()}: fire {at}")
    Rig.fire(at)
  }
}

fn pulses_of(trial: Trial) -> List<Text> {
  var recording = Recording {}
  with Rig = trial.simulation() {
    with Rig = edit recording { _ = trial.run_on_rig() }
  }

  recording.notes
}

// There are more plants than lanes. Many are too crooked, too faint or broken, so that which of
// their measurements are refused depends on the night.
test "the choice of night never changes a pulse" {
  set_time_limit(120s)
  var rng = random.new(1), plants = List<Plant>(), stems = List<Stem>()
  for at in 0..60 {
    cap_joules = Thousandths.units(rng.between(1000, 20_000))
    plants.push(Plant { ..plant("a"), cooling_minutes: rng.between(0, 200), cap_joules })
    stem = Stem { ..straight_stem(80.0 * rng.float()), lower_mm: 3.0 + 7.0 * rng.float() }
    breaking = Stem { ..stem, breaks: Part.all[at % 3], breaks_after_hours: F64(at) }
    stems.push(if at % 4 == 0 { breaking } else { stem })
  }

  trial = sunny_trial(plants, stems, three_still_nights)
  usual = pulses_of(trial)
  expect usual.size > 4000
  for day in trial.days {
    expect pulses_of(Trial { ..trial, chosen_night: day.date }) == usual
  }
}
