// Sums up a day's totals by variety.
import ./daily { Total, Water }
import ./plants { Plant, label_key }
import ./velocity { Method }

// One variety's day. Only the plants that have litres are counted.
pub data Summary {
  variety: Text,
  mean: Water?,
  standard_error: F64?,
  plants: Size,
  unzeroed: Size,
  left_out: Size,
}

fn mean_of(counted: [Water]) -> Water? {
  claim if result is some(mean) {
    every method: Method {
      mean.methods.has(method) == any water in counted { water.methods.has(method) }
    }
  }

  var methods = (try counted.first()).methods
  for water in counted { methods = methods.union(water.methods) }
  Water { litres: counted.sum(water => water.litres) / F64(counted.size), methods }
}

fn standard_error_of(counted: [Water]) -> F64? {
  if counted.size < 2 { return none }
  mean = try mean_of(counted)
  squares = counted.sum(water => (water.litres - mean.litres).powi(2))
  (squares / F64(counted.size - 1)).sqrt() / F64(counted.size).sqrt()
}

fn summary_of(variety: Str, totals: [Total]) -> Summary {
  claim result.variety == variety
  claim result.plants == totals.count(total => total.water is not none)
  claim result.plants + result.left_out == totals.size and result.unzeroed <= result.plants
  claim (result.mean is none) == (result.plants == 0)
  claim (result.standard_error is none) == (result.plants < 2)

  // The mean names the methods of the plants that are counted, and no others.
  claim if result.mean is some(mean) {
    every method: Method {
      mean.methods.has(method)
        == any total in totals { total.water is some(water) and water.methods.has(method) }
    }
  }

  counted = totals.filter_map(total => total.water)
  Summary {
    variety,
    mean: mean_of(counted),
    standard_error: standard_error_of(counted),
    plants: counted.size,
    unzeroed: totals.count(total => total.water is not none and total.zero_night is none),
    left_out: totals.size - counted.size,
  }
}

// The varieties are in the order in which they first appear, and spelled as they are there.
pub fn summaries(totals: [Total], plants: [Plant]) -> List<Summary> {
  // No variety has two rows, and every plant's has one.
  claim result.all_distinct(summary => label_key(summary.variety))
  claim every total in totals {
    any summary in result {
      label_key(summary.variety) == label_key(plants[total.plant].variety)
    }
  }

  totals
    .group_by(total => label_key(plants[total.plant].variety))
    .map((_, own) => summary_of(plants[own[0].plant].variety, own))
}
