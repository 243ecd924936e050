// Fills short gaps in a plant's hours, from the hours on either side.
import ./history { Hour }
import ./tally { Methods }
import ./velocity { Method }

const longest_filled_gap = 2

// An hour's flow, with the methods of all the readings that it comes from.
pub data Estimate { cm_per_hour: F64, methods: Methods }

// Whether from..to is a whole stretch of hours with no reading.
spec fn is_gap(hours: [Hour], from: Int, to: Int) -> Bool {
  0 <= from < to <= hours.size
    and (every at in from..to { hours[at].flow is none })
    and (from == 0 or hours[from - 1].flow is not none)
    and (to == hours.size or hours[to].flow is not none)
}

spec fn has_flow_by(hours: [Hour], at: Int, method: Method) -> Bool {
  0 <= at < hours.size and hours[at].flow is some(flow) and flow.methods.has(method)
}

// The flow that was read in this hour, or else the one that fills it, if there is one.
pub fn estimate(hours: [Hour], at: Size) -> Estimate? {
  require at < hours.size
  claim never panics

  // A reading is used as it is, and an hour with a fault is never filled.
  claim if hours[at].flow is some(flow) {
    identical(result, Estimate { cm_per_hour: flow.cm_per_hour, methods: flow.methods })
  } else {
    result is none or hours[at].faults.is_empty()
  }

  // A gap is filled just if it's short, has no fault and has a neighbor. It names their methods.
  claim every start in 0..=at {
    every end in at + 1..=hours.size {
      if is_gap(hours, start, end) {
        (result is not none)
            == (end - start <= 2
              and end - start < hours.size
              and every hour in start..end { hours[hour].faults.is_empty() })
          and if result is some(filled) {
            every method: Method {
              filled.methods.has(method)
                == (has_flow_by(hours, start - 1, method) or has_flow_by(hours, end, method))
            }
          }
      }
    }
  }

  if hours[at].flow is some(flow) {
    return Estimate { cm_per_hour: flow.cm_per_hour, methods: flow.methods }
  }

  // The gap is from..to. There's no need to find the ends of one that's already too long.
  var from = at, to = at + 1
  while to - from <= longest_filled_gap and from > 0 and hours[from - 1].flow is none { from -= 1 }
  while to - from <= longest_filled_gap and to < hours.size and hours[to].flow is none { to += 1 }
  if to - from > longest_filled_gap { return none }
  if hours[from..to].any(hour => not hour.faults.is_empty()) { return none }

  // At the run's start or end, the one neighbor stands for both.
  (earlier, later) = (hours.get(from - 1)?.flow, hours.get(to)?.flow)
  (first, last) = (try (earlier else later), try (later else earlier))
  share = F64(at - from + 1) / F64(to - from + 1)
  Estimate {
    cm_per_hour: first.cm_per_hour + (last.cm_per_hour - first.cm_per_hour) * share,
    methods: first.methods.union(last.methods),
  }
}
