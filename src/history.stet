// Keeps the outcome of each of a plant's measurements, so that they can be read again once its
// probe's first still night is known.
import time
import ./fault { Fault, is_from_rig, is_rig_fault }
import ./logbook { RawHour }
import ./probe { Finding, Probe }
import ./tally { Flow, Tally }
import ./velocity { Method, Warmth }

// One plant's hour, after correction.
pub data Hour { flow: Flow?, faults: List<Fault>, zero_night: time.Date? }

type Event = measured(Warmth) | found(Box<Finding>)
type Entry { run_hour: Size, event: Event }

// The hours from..to all have this fault of a wire, the heater or the charger.
type Outage { fault: Fault, from: Size, to: Size } where from < to

// An hour in which no measurement ended takes no room, even if it repeats a fault. So on a crowded
// rig, memory goes by the pulses.
pub type History { entries: List<Entry> = [], outages: List<Outage> = [], hours: Size = 0 }
  claim every outage in @outages { outage.to <= @hours }
  claim every entry in @entries { entry.run_hour < @hours }
  claim every later in 0..@entries.size {
    every earlier in 0..later { @entries[earlier].run_hour <= @entries[later].run_hour }
  }

pub fn History.new() -> History { History {} }

spec fn covers(outages: [Outage], run_hour: Int, fault: Fault) -> Bool {
  any outage in outages {
    outage.fault == fault and outage.from <= run_hour < outage.to
  }
}

spec fn keeps_all(outages: [Outage], before: [Outage]) -> Bool {
  before.size <= outages.size and every at, earlier in before {
    outages[at].fault == earlier.fault
      and outages[at].from == earlier.from
      and outages[at].to >= earlier.to
  }
}

fn add_outage(edit outages: List<Outage>, run_hour: Size, fault: Fault) {
  if edit outages.last() is some(last) and last.fault == fault and last.to == run_hour {
    last.to += 1
  } else {
    outages.push(Outage { fault, from: run_hour, to: run_hour + 1 })
  }
}

// Call this for each of the plant's hours, in order, with the faults that were logged in it. Only
// the rig's are kept, since reading the warmths again finds the others.
pub fn History.add(edit self, raw: RawHour, faults: [Fault]) {
  claim @hours == old @hours + 1 and identical(@entries[..old @entries.size], old @entries)

  // The rig's own faults are kept, and no earlier one is lost.
  claim every fault in faults {
    if is_from_rig(fault) { covers(@outages, old @hours, fault) }
  }

  claim keeps_all(@outages, old @outages)

  // It keeps no finding but this hour's.
  claim every entry in @entries[old @entries.size..] {
    if entry.event is :found(finding) { identical(raw.finding, some(finding)) }
  }

  run_hour = @hours
  for warmth in raw.warmths { @entries.push(Entry { run_hour, event: :measured(warmth) }) }
  for fault in faults {
    if is_rig_fault(fault) { add_outage(edit @outages, run_hour, fault) }
  }

  if raw.finding is some(finding) { @entries.push(Entry { run_hour, event: :found(finding) }) }
  @hours += 1
}

// The probe as its first still night left it, or a straight one if it had no such night.
fn History.first_probe(self) -> Probe {
  claim identical(result, Probe()) or any entry in @entries { entry.event is :found(_) }

  var probe = Probe()
  for entry in @entries {
    if entry.event is :found(finding) {
      probe.apply(finding.value)
      break
    }
  }

  probe
}

// Reads one hour's entries, and leaves the probe ready for the next hour's.
fn read_hour(entries: [Entry], edit probe: Probe) -> Hour {
  // It names the methods of its readings and no others, and has all of its faults.
  claim every method: Method {
    (result.flow is some(flow) and flow.methods.has(method))
      == any Probe.read returned reading { reading.method == method }
  }

  claim every Probe.read failed fault { result.faults.has(fault) }

  zero_night = probe.zero?.night.date
  var tally = Tally()
  for entry in entries {
    match entry.event {
      :measured(warmth) => tally.add(probe.read(warmth)) catch fault { tally.add_fault(fault) }
      :found(finding) => probe.apply(finding.value)
    }
  }

  Hour { flow: tally.flow(), faults: tally.faults, zero_night }
}

// Gives every hour of the run, as if the first still night's finding had been there from the start.
pub fn History.corrected(self) -> List<Hour> {
  // Without a finding, which only a still night can give, every measurement is read as straight.
  claim before Probe.read(probe, _) {
    identical(probe, Probe()) or any entry in @entries { entry.event is :found(_) }
  }

  // Only this plant's own findings correct it.
  claim before Probe.apply(_, finding) {
    any entry in @entries { entry.event is :found(own) and identical(own.value, finding) }
  }

  // A correction never hides a broken wire or heater, which would let its hour be filled.
  claim result.size == @hours and every outage in @outages {
    every run_hour in outage.from..outage.to { result[run_hour].faults.has(outage.fault) }
  }

  var probe = @first_probe(), hours = List<Hour>(), from = 0
  for run_hour in 0..@hours {
    var to = from
    while to < @entries.size and @entries[to].run_hour == run_hour { to += 1 }
    hours.push(read_hour(@entries[from..to], edit probe))
    from = to
  }

  for outage in @outages {
    for run_hour in outage.from..outage.to { hours[run_hour].faults.push_unique(outage.fault) }
  }

  hours
}
