// The reports by day and by variety, worked out slowly from the logged hours by the rules in
// README.md and NOTES.md. The model shares only the logger and the probe with the real code.
import random
import time
import server/scenarios { run_command, write_file }
import ./helpers { sunny_trial }
import ./logbook { PlantHour, RawHour }
import ./main { days_header, plants_header, with_tool }
import ./plants { Plant }
import ./probe { Probe }
import ./report
import ./stems
import ./weather { Day }

// An hour's grams or a day's litres, and the names of the methods behind them.
type Amount { value: F64, methods: List<Text> }

type ModelHour { grams: Amount?, faults: List<Text>, zero_night: Text, is_filled: Bool = false }
type ModelDay { litres: Amount?, is_unzeroed: Bool, line: Text }

// `logged` is one plant's. The finding that applies is the last before the hour, or else the first.
fn corrected_hour(logged: [PlantHour], at: Size, plant: Plant) -> ModelHour {
  var probe = Probe()
  if logged.filter_map(own => own.raw.finding).first() is some(first) { probe.apply(first.value) }
  for finding in logged[..at].filter_map(own => own.raw.finding) { probe.apply(finding.value) }

  var faults: List<Text> = logged[at].row.faults.map(fault => "{fault}")
  faults.retain(name => name.ends_with("_wire") or name.ends_with("charged"))
  var speeds = List<F64>(), methods = List<Text>()
  for warmth in logged[at].raw.warmths {
    reading = probe.read(warmth) catch fault {
      faults.push(fault.name)
      continue
    }

    speeds.push(reading.cm_per_hour)
    methods.push(reading.method.name)
  }

  value = speeds.sum() / F64(speeds.size) * plant.sapwood_cm2 * 2.8 / 4.18
  ModelHour {
    grams: if speeds.is_empty() { none } else { Amount { value, methods } },
    faults,
    zero_night: probe.zero.map(zero => "{zero.night.date}") else "",
  }
}

fn with_gaps_filled(hours: [ModelHour]) -> List<ModelHour> {
  var filled = copy hours, from = 0
  for stretch in hours.chunks_by(hour => hour.grams is none) {
    to = from + stretch.size
    if stretch[0].grams is none
        and stretch.size <= 2
        and stretch.all(hour => hour.faults.is_empty()) {
      earlier = hours[if from == 0 { to } else { from - 1 }].grams else panic("it was read")
      later = hours[if to == hours.size { from - 1 } else { to }].grams else panic("it was read")
      for at in from..to {
        weighted = earlier.value * F64(to - at) + later.value * F64(at - from + 1)
        filled[at].grams = Amount {
          value: weighted / F64(stretch.size + 1),
          methods: earlier.methods + later.methods,
        }

        filled[at].is_filled = true
      }
    }

    from = to
  }

  filled
}

fn divided_sum(amounts: [Amount], divisor: Int) -> Amount {
  Amount {
    value: amounts.sum(amount => amount.value) / F64(divisor),
    methods: amounts.flat_map(amount => amount.methods),
  }
}

fn number_cell(value: F64?) -> Text {
  text = value.map(known => known.to_fixed(3)) else ""
  if text == "-0.000" { "0.000" } else { text }
}

fn method_cell(amount: Amount?) -> Text {
  known = amount else return ""
  ["ratio", "peak"].filter(name => known.methods.has(name)).join("+")
}

fn model_day(hours: [ModelHour], day: Day, plant: Plant) -> ModelDay {
  grams = hours.filter_map(hour => hour.grams)
  litres: Amount? = if grams.size == 24 { divided_sum(grams, 1000) } else { none }
  filled = hours.count(hour => hour.is_filled)
  faults = Set.of(hours.flat_map(hour => hour.faults)).keys().sorted().join(" ")
  line =
    "{day.date},{plant.name},{plant.variety},{number_cell(litres?.value)},{method_cell(litres)},"
      + "{grams.size - filled},{filled},{hours[0].zero_night},{faults}\n"
  ModelDay { litres, is_unzeroed: hours[0].zero_night == "", line }
}

fn variety_line(day: Day, variety: Str, own: [ModelDay]) -> Text {
  counted = own.filter_map(total => total.litres)
  n = F64(counted.size)
  mean: Amount? = if counted.is_empty() { none } else { divided_sum(counted, counted.size) }

  // The variance is also half the mean squared difference between two different plants.
  differences = counted.sum(a => counted.sum(b => (a.value - b.value).powi(2)))
  error: F64? = if n < 2.0 { none } else { (differences / (2.0 * n * (n - 1.0)) / n).sqrt() }
  unzeroed = own.count(total => total.litres is not none and total.is_unzeroed)
  "{day.date},{variety},{number_cell(mean?.value)},{number_cell(error)},{method_cell(mean)},"
    + "{counted.size},{unzeroed},{own.size - counted.size}\n"
}

// Takes the hours of a run with no night chosen, and forgets what all the other nights found.
fn with_only_night(logged: [PlantHour], date: time.Date) -> List<PlantHour> {
  logged.map(own => {
    if own.raw.finding?.night.date == date { return own }
    PlantHour { ..own, raw: RawHour { ..own.raw, finding: none } }
  })
}

// The two reports, without their headers. No name or variety may need quotes.
fn reports(logged: [PlantHour], plants: [Plant], days: [Day]) -> (Text, Text) {
  hours = List.filled_by(plants.size, plant => {
    own = logged.filter(hour => hour.row.plant == plant)
    with_gaps_filled(List.filled_by(own.size, at => corrected_hour(own, at, plants[plant])))
  })

  var by_day = "", by_variety = ""
  for number, day in days {
    var groups = Map<Text, List<ModelDay>>()
    for at, plant in plants {
      total = model_day(hours[at][number * 24..(number + 1) * 24], day, plant)
      by_day.add(total.line)
      groups.get_or_insert(plant.variety, []).push(total)
    }

    for variety, own in groups { by_variety.add(variety_line(day, variety, own)) }
  }

  (by_day, by_variety)
}

// Many of these are weak, too crooked, slow to cool or bound to break.
fn random_plant_rows(seed: Int) -> Text {
  var rng = random.new(seed), text = ""
  for at in 0..60 {
    variety = ["Typica", "typica", "Geisha", "", "rare{at}"][rng.below(5)]
    cooling = [15, rng.between(55, 200), rng.between(55, 200), rng.between(200, 1500)][rng.below(4)]
    cap = [rng.between(3, 8), 12, 20][rng.below(3)]
    speed = 300.0 * rng.float().powi(3)
    (upper, lower) = (3.8 + 4.4 * rng.float(), 3.8 + 4.4 * rng.float())
    part = ["upper", "lower", "heater"][rng.below(3)]
    breaks = if rng.below(4) == 0 { "{part},{96.0 * rng.float()}" } else { "," }
    text.add(
      "p{at},{variety},{rng.between(1, 30)},{cooling},{cap},{speed},{upper},{lower},{breaks}\n"
    )
  }

  text
}

// The model starts from a run of its own, with no night chosen. So if the choice of report or of
// night changed a pulse, the two would differ.
test "the reports by day and by variety agree with a plain model" with scenarios {
  set_time_limit(120s)
  (seed, nights, chosen_night) = each(
    (1, ["no,no", "yes,yes", "yes,yes", "no,no"], none),
    (2, ["yes,yes", "yes,yes", "no,yes", "yes,yes"], none),
    (3, ["yes,no", "no,yes", "no,no", "yes,yes"], none),
    (4, ["yes,no", "no,yes", "no,no", "no,no"], none),
    (5, ["yes,yes", "no,yes", "yes,yes", "yes,yes"], time.Date.of(2027, 1, 1)),
    (6, ["yes,yes", "no,yes", "yes,yes", "yes,yes"], time.Date.of(2027, 1, 3)),
    (7, ["yes,yes", "no,yes", "yes,yes", "yes,yes"], time.Date.of(2027, 1, 4)),
  )

  text = plants_header + random_plant_rows(seed)
  trial = sunny_trial(plants.parse(text), stems.parse(text), nights)
  var logged = trial.run(), command = "plants days"
  if chosen_night is some(date) {
    logged = with_only_night(logged, date)
    command.add(" --zero-night {date}")
  }

  (by_day, by_variety) = reports(logged, trial.plants, trial.days)
  day_rows = List.filled_by(nights.size, at => "{trial.days[at].date},100,{nights[at]}\n")
  with_tool(() => {
    write_file("plants", text)
    write_file("days", days_header + day_rows.join(""))
    expect run_command("{command} --by day").stdout == report.daily_header + by_day
    expect run_command("{command} --by variety").stdout == report.variety_header + by_variety
  })
}
