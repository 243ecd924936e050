// Checks days' litres against what the simulated plants drank, and the limit that README.md gives.
import math { pi }
import random
import ./daily { Total }
import ./helpers { Trial, days_with, is_near, plant }
import ./history { History }
import ./plants { Plant, Thousandths }
import ./stems { Stem }
import ./weather { Day }

const readme: Str = embed "../README.md"

// The rows of its table, and the cooling times for which every day has litres.
table Band | label: Str                                | least_minutes: Int | most_minutes: Int {
  quick    | "Up to 15 minutes, with up to 200 plants" | 0                  | 15
  hourly   | "Up to 59 minutes"                        | 16                 | 59
  slow     | "60 to 90 minutes"                        | 60                 | 90
  slower   | "91 to 119 minutes"                       | 91                 | 119
  slowest  | "120 minutes or more"                     | 120                | 179
}

// How many litres off a day may be, by the last cell of the band's row.
fn Band.limit(self, litres: F64, sapwood_cm2: F64) -> F64 {
  row = readme.lines().first_where(line => line.starts_with("| {@label} |")) else panic("no row")
  [.., percent, "+", per_cm2, "litres", "per", "cm²", "|"] =
    row.words().list() else panic("no limit")
  (some(share), some(noise)) = (percent.trim_suffix("%").to_float(), per_cm2.to_float()) else {
    panic("the limit isn't in numbers")
  }

  litres * share / 100.0 + noise * sapwood_cm2
}

fn totals_of(trial: Trial) -> List<List<Total>> {
  var histories = List.filled(trial.plants.size, History())
  for own in trial.run() { histories[own.row.plant].add(own.raw, own.row.faults) }
  daily.totals(histories, trial.plants, trial.days.size)
}

// Half a sine wave by day, and a steady trickle on a night that's dry or windy.
fn true_litres(plant: Plant, stem: Stem, day: Day) -> F64 {
  night_percent = 5 * Int(day.night_humid is :no) + 3 * Int(day.night_windless is :no)
  noon_hours = (F64(day.sun_percent) * 24.0 / pi + F64(night_percent) * 12.0) / 100.0
  stem.noon_cm_per_hour * noon_hours * plant.sapwood_cm2 * 2.8 / 4.18 / 1000.0
}

test "a slow plant's litres are within the limit, though they're 25% off" {
  slow = Plant { ..plant("A1"), sapwood_cm2: 11.5, cooling_minutes: 175, cap_joules: 8 }
  stem = Stem { noon_cm_per_hour: 10.0, upper_mm: 6.7, lower_mm: 5.6 }
  days = days_with(["100,yes,yes", "40,yes,yes", "100,yes,yes"])
  totals = totals_of(Trial { plants: [slow], stems: [stem], days, seed: 76 })
  water = totals[1][0].water else panic("the day has no litres")
  truth = true_litres(slow, stem, days[1])
  expect water.litres.to_fixed(3) == "0.294" and truth.to_fixed(3) == "0.235"
  expect is_near(water.litres, truth, Band.slowest.limit(truth, slow.sapwood_cm2))
}

// Half are as hard to read as the limit allows, with the least cap and both needles far out.
fn drawn_plant(edit rng: random.Rng, band: Band) -> (Plant, Stem) {
  is_hard = rng.below(2) == 0
  drawn = Plant {
    ..plant("a"),
    sapwood_cm2: F64(rng.between(1, 200)),
    cooling_minutes: rng.between(band.least_minutes, band.most_minutes),
    cap_joules: Thousandths.units(if is_hard { 8000 } else { rng.between(8000, 20_000) }),
  }

  stem = Stem {
    noon_cm_per_hour: [0.0, 5.0, 25.0, 300.0][rng.below(4)] * rng.float(),
    upper_mm: if is_hard { 6.8 } else { 5.2 + 1.6 * rng.float() },
    lower_mm: if is_hard { [5.2, 6.8][rng.below(2)] } else { 5.2 + 1.6 * rng.float() },
  }

  (drawn, stem)
}

test "drawn plants' litres are within the limit, down to no flow" {
  set_time_limit(120s)
  count = each(200, 900)
  var rng = random.new(count)
  (hazy, dull) = ("{rng.between(40, 100)},yes,yes", "{rng.between(0, 10)},no,no")
  days = days_with(["100,no,no", "40,yes,yes", "100,yes,no", hazy, "100,no,yes", dull])
  bands = List.filled_by(count, at => Band.all[at % Band.all.size])
  drawn = bands.map(band => drawn_plant(edit rng, band))
  (plot, stems) = (drawn.map(pair => pair.0), drawn.map(pair => pair.1))
  for number, totals in totals_of(Trial { plants: plot, stems, days, seed: count }) {
    for at, total in totals {
      water = total.water else panic("a day has no litres")
      truth = true_litres(plot[at], stems[at], days[number])
      around = days[max(number - 1, 0)..min(number + 2, days.size)]
      thirstiest = around.map(day => true_litres(plot[at], stems[at], day)).max() else truth
      litres = if around.any(day => day.sun_percent < 40) { thirstiest } else { truth }
      band = if count > 200 and bands[at] is :quick { Band.hourly } else { bands[at] }
      expect is_near(water.litres, truth, band.limit(litres, plot[at].sapwood_cm2))
    }
  }
}
