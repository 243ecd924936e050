// Keeps the outcome of each of a plant's measurements, so that they can be read again once its
// probe's first still night is known.
import time
import ./fault { Fault, depends_on_zero }
import ./logbook { Row }
import ./probe { Finding, Probe }
import ./tally { Flow, Tally }
import ./velocity { Warmth }

// One plant's hour, after correction.
pub data Hour { flow: Flow?, faults: List<Fault>, zero_night: time.Date? }

type Event = measured(Warmth) | failed(Fault) | found(Box<Finding>)
type Entry { hour: Size, event: Event }

// An hour in which nothing happened has no entry, so on a crowded rig, memory goes by the pulses.
pub type History { entries: List<Entry> = [], hours: Size = 0 }

pub fn History.new() -> History { History {} }

// Call this with the plant's row for each hour of the run, in order.
pub fn History.add(edit self, row: Row) {
  hour = @hours
  for warmth in row.warmths { @entries.push(Entry { hour, event: :measured(warmth) }) }
  for fault in row.faults {
    if not depends_on_zero(fault) { @entries.push(Entry { hour, event: :failed(fault) }) }
  }

  if row.finding is some(finding) { @entries.push(Entry { hour, event: :found(finding) }) }
  @hours += 1
}

// The probe as its first still night left it, or a straight one if it had no such night.
fn History.first_probe(self) -> Probe {
  var probe = Probe()
  for entry in @entries {
    if entry.event is :found(finding) {
      probe.apply(finding.value)
      break
    }
  }

  probe
}

// Reads one hour's entries, and leaves the probe ready for the next hour's.
fn read_hour(entries: [Entry], edit probe: Probe) -> Hour {
  zero_night = probe.zero?.night.date
  var tally = Tally()
  for entry in entries {
    match entry.event {
      :measured(warmth) => tally.add(probe.read(warmth)) catch fault { tally.add_fault(fault) }
      :failed(fault) => tally.add_fault(fault)
      :found(finding) => probe.apply(finding.value)
    }
  }

  Hour { flow: tally.flow(), faults: tally.faults, zero_night }
}

// Gives every hour of the run, as if the first still night's finding had been there from the start.
pub fn History.corrected(self) -> List<Hour> {
  var probe = @first_probe(), hours = List<Hour>(), rest = @entries[..]
  for hour in 0..@hours {
    count = rest.find_where(entry => entry.hour != hour) else rest.size
    hours.push(read_hour(rest[..count], edit probe))
    rest = rest[count..]
  }

  hours
}
