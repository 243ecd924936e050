// Adds up each plant's hours into days.
import time
import ./calendar { DayNumber, first_hour_of, hours_per_day }
import ./fault { Fault }
import ./gaps { Estimate, estimate }
import ./history { History, Hour }
import ./plants { Plant }
import ./tally { Methods }
import ./velocity { Method }

// There's no way to have the number without its methods.
pub data Water { litres: F64, methods: Methods }

// One plant's day.
pub data Total {
  plant: Size,
  water: Water?,
  hours_read: Int,
  hours_filled: Int,
  zero_night: time.Date?,
  faults: List<Fault>,
}

// The flow that was read or filled in each of a day's hours. `hours` is the plant's whole run,
// since a gap may cross days.
fn flows_of(hours: [Hour], day_number: DayNumber) -> List<Estimate?> {
  claim result.size == 24 and every day_hour, flow in result {
    identical(flow, estimate(hours, first_hour_of(day_number) + day_hour))
  }

  first = first_hour_of(day_number)
  List.filled_by(hours_per_day, day_hour => estimate(hours, first + day_hour))
}

spec fn comes_from(flow: Estimate?, method: Method) -> Bool {
  flow is some(known) and known.methods.has(method)
}

// Returns none unless every hour of the day has a flow.
fn water_of(flows: [Estimate?], plant: Plant) -> Water? {
  require flows.size == hours_per_day
  claim (result is not none) == every flow in flows { flow is not none }

  // It names the methods behind each of its hours, and no others.
  claim if result is some(water) {
    every method: Method {
      water.methods.has(method) == any flow in flows { comes_from(flow, method) }
    }
  }

  var grams = 0.0, methods = (try flows[0]).methods
  for flow in flows {
    known = try flow
    grams += plant.grams_per_hour(known.cm_per_hour)
    methods = methods.union(known.methods)
  }

  Water { litres: grams / 1000.0, methods }
}

fn hours_of(hours: [Hour], day_number: DayNumber) -> [Hour] {
  claim result.size == 24
  claim every day_hour, hour in result { identical(hour, hours[day_number * 24 + day_hour]) }

  hours[first_hour_of(day_number)..first_hour_of(day_number + 1)]
}

fn total_of(hours: [Hour], day_number: DayNumber, plants: [Plant], plant: Size) -> Total {
  claim result.plant == plant
  claim identical(result.water, water_of(flows_of(hours, day_number), plants[plant]))

  // Litres cover all 24 hours, and never one that has only a fault.
  claim (result.water is not none) == (result.hours_read + result.hours_filled == 24)
  claim every hour in hours_of(hours, day_number) {
    result.water is none or hour.flow is not none or hour.faults.is_empty()
  }

  (own, flows) = (hours_of(hours, day_number), flows_of(hours, day_number))
  hours_read = own.count(hour => hour.flow is not none)

  var faults = List<Fault>()
  for hour in own {
    for fault in hour.faults { faults.push_unique(fault) }
  }

  faults.sort_by(fault => fault.name)
  Total {
    plant,
    water: water_of(flows, plants[plant]),
    hours_read,
    hours_filled: flows.count(flow => flow is not none) - hours_read,
    zero_night: own[0].zero_night,
    faults,
  }
}

// For each day of the run, gives each plant's total.
pub fn totals(histories: [History], plants: [Plant], day_count: Size) -> List<List<Total>> {
  claim result.size == day_count and every day_number, own in result {
    own.size == histories.size and every plant, total in own {
      identical(total, total_of(histories[plant].corrected(), day_number, plants, plant))
    }
  }

  var by_day = List.filled(day_count, List<Total>())
  for plant, history in histories {
    hours = history.corrected()
    for day_number in 0..day_count {
      by_day[day_number].push(total_of(hours, day_number, plants, plant))
    }
  }

  by_day
}
