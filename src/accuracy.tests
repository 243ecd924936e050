// Checks days' litres against what the simulated plants drank, and the limit that README.md gives.
import math { pi }
import ./daily { Total }
import ./helpers { is_near, plant, sunny_days }
import ./history { History }
import ./logger
import ./plants { Plant }
import ./rig { Rig }
import ./simulation { Simulation }
import ./stems { Stem }
import ./weather { Day }

fn totals_of(plot: [Plant], stems: [Stem], days: [Day], seed: Int) -> List<List<Total>> {
  var histories = List.filled(plot.size, History())
  with Rig = Simulation(plot, stems, days, seed) {
    logger.run(plot, days, none, rows => for row in rows { histories[row.plant].add(row) })
  }

  daily.totals(histories, plot, days.size)
}

// Half a sine wave by day, and a steady trickle on a night that's dry or windy.
fn true_litres(plant: Plant, stem: Stem, day: Day) -> F64 {
  night_percent = 5 * Int(day.night_humid is :no) + 3 * Int(day.night_windless is :no)
  noon_hours = (F64(day.sun_percent) * 24.0 / pi + F64(night_percent) * 12.0) / 100.0
  stem.noon_cm_per_hour * noon_hours * plant.sapwood_cm2 * 2.8 / 4.18 / 1000.0
}

test "a slow plant's litres are within the limit, though they're 25% off" {
  slow = Plant { ..plant("A1"), sapwood_cm2: 11.5, cooling_minutes: 175, cap_joules: 8 }
  stem = Stem { noon_cm_per_hour: 10.0, upper_mm: 6.7, lower_mm: 5.6 }
  var days = sunny_days(["yes,yes", "yes,yes", "yes,yes"])
  days[1].sun_percent = 40
  water = totals_of([slow], [stem], days, seed: 76)[1][0].water else panic("the day has no litres")
  truth = true_litres(slow, stem, days[1])
  expect water.litres.to_fixed(3) == "0.294" and truth.to_fixed(3) == "0.235"
  expect is_near(water.litres, truth, truth * 0.16)
}
