// Adds up each plant's hours into days.
import time
import ./fault { Fault }
import ./gaps { estimate }
import ./history { History, Hour }
import ./plants { Plant }
import ./tally { Methods }
import ./velocity { Method }

// There's no way to have the number without its methods.
pub data Water { litres: F64, methods: Methods }

// One plant's day.
pub data Total {
  plant: Size,
  water: Water?,
  hours_read: Int,
  hours_filled: Int,
  zero_night: time.Date?,
  faults: List<Fault>,
}

spec fn comes_from(hours: [Hour], at: Size, method: Method) -> Bool {
  estimate(hours, at) is some(flow) and flow.methods.has(method)
}

// Returns none unless every hour of the day is read or filled.
fn water_of(hours: [Hour], day: Size, plant: Plant) -> Water? {
  require day * 24 + 24 <= hours.size
  claim (result is not none)
    == every at in day * 24..day * 24 + 24 { estimate(hours, at) is not none }

  // It names the methods behind each of its hours, and no others.
  claim if result is some(water) {
    every method: Method {
      water.methods.has(method)
        == any at in day * 24..day * 24 + 24 { comes_from(hours, at, method) }
    }
  }

  var grams = 0.0, methods: Methods? = none
  for at in day * 24..day * 24 + 24 {
    invariant (methods is none) == (at == day * 24)
    invariant if methods is some(so_far) {
      every method: Method {
        so_far.has(method) == any done in day * 24..at { comes_from(hours, done, method) }
      }
    }

    flow = try estimate(hours, at)
    grams += plant.grams_per_hour(flow.cm_per_hour)
    methods = flow.methods.union(methods else flow.methods)
  }

  Water { litres: grams / 1000.0, methods: try methods }
}

// `hours` is the plant's whole run, since a gap may cross days.
fn total_of(hours: [Hour], day: Size, plants: [Plant], plant: Size) -> Total {
  claim result.plant == plant and identical(result.water, water_of(hours, day, plants[plant]))

  // Litres cover all 24 hours, and never one that has only a fault.
  claim (result.water is not none) == (result.hours_read + result.hours_filled == 24)
  claim every at in day * 24..day * 24 + 24 {
    result.water is none or hours[at].flow is not none or hours[at].faults.is_empty()
  }

  var hours_read = 0, hours_filled = 0, faults = List<Fault>()
  for at in day * 24..day * 24 + 24 {
    invariant hours_read + hours_filled <= at - day * 24
    invariant (hours_read + hours_filled == at - day * 24)
      == every done in day * 24..at { estimate(hours, done) is not none }

    if hours[at].flow is not none {
      hours_read += 1
    } else if estimate(hours, at) is not none {
      hours_filled += 1
    }

    for fault in hours[at].faults { faults.push_unique(fault) }
  }

  faults.sort_by(fault => fault.name)
  Total {
    plant,
    water: water_of(hours, day, plants[plant]),
    hours_read,
    hours_filled,
    zero_night: hours[day * 24].zero_night,
    faults,
  }
}

// For each day of the run, gives each plant's total.
pub fn totals(histories: [History], plants: [Plant], day_count: Size) -> List<List<Total>> {
  claim result.size == day_count and every day, own in result {
    own.size == histories.size and every plant, total in own {
      identical(total, total_of(histories[plant].corrected(), day, plants, plant))
    }
  }

  var by_day = List.filled(day_count, List<Total>())
  for plant, history in histories {
    hours = history.corrected()
    for day in 0..day_count { by_day[day].push(total_of(hours, day, plants, plant)) }
  }

  by_day
}
