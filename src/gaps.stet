// Fills short gaps in a plant's hours, from the hours on either side.
import ./history { Hour }
import ./tally { Methods }

const longest_filled_gap = 2

// An hour's flow, with the methods of all the readings that it comes from.
pub data Estimate { cm_per_hour: F64, methods: Methods }

// The flow that was read in this hour, or else the one that fills it, if there is one.
pub fn estimate(hours: [Hour], at: Size) -> Estimate? {
  if hours[at].flow is some(flow) {
    return Estimate { cm_per_hour: flow.cm_per_hour, methods: flow.methods }
  }

  // The gap is from..to. There's no need to find the ends of one that's already too long.
  var from = at, to = at + 1
  while to - from <= longest_filled_gap and from > 0 and hours[from - 1].flow is none { from -= 1 }
  while to - from <= longest_filled_gap and to < hours.size and hours[to].flow is none { to += 1 }
  if to - from > longest_filled_gap { return none }
  if hours[from..to].any(hour => not hour.faults.is_empty()) { return none }

  // At the run's start or end, the one neighbor stands for both.
  (earlier, later) = (hours.get(from - 1)?.flow, hours.get(to)?.flow)
  (first, last) = (try (earlier else later), try (later else earlier))
  share = F64(at - from + 1) / F64(to - from + 1)
  Estimate {
    cm_per_hour: first.cm_per_hour + (last.cm_per_hour - first.cm_per_hour) * share,
    methods: first.methods.union(last.methods),
  }
}
