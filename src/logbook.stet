// What's known about each plant: its probe's zero, and this hour's readings and faults.
import time
import ./fault { Fault }
import ./probe { Probe }
import ./tally { Flow, Tally }
import ./velocity { Reading, Warmth }
import ./weather { Day }

// One plant's hour.
pub data Row {
  hour: Text,
  plant: Size,
  flow: Flow?,
  zero_night: time.Date?,  // The night whose zero the hour's readings used.
  faults: List<Fault>,
}

// An hour of the run, counted from its day's dawn.
pub data Hour { day: Day, since_dawn: Int }

pub type Logbook { pub readonly probes: List<Probe>, pub readonly tallies: List<Tally> }
  claim @probes.size == @tallies.size

pub fn Logbook.new(count: Size) -> Logbook {
  Logbook { probes: List.filled(count, Probe()), tallies: List.filled(count, Tally()) }
}

pub spec fn Logbook.differs_only_at(self, before: Logbook, plant: Size) -> Bool {
  @probes.size == before.probes.size and every other in 0..@probes.size {
    other == plant
      or (identical(@probes[other], before.probes[other])
        and identical(@tallies[other], before.tallies[other]))
  }
}

// Adds a finished measurement to its plant's hour, unless it's too faint or the probe too crooked.
pub fn Logbook.record(edit self, plant: Size, warmth: Warmth, hour: Hour) -> ignorable Reading {
  claim @differs_only_at(old self, plant)
  claim if fails { identical(@tallies, old @tallies) }

  @probes[plant].observe(warmth, hour.day, hour.since_dawn)
  reading = @probes[plant].read(warmth)
  @tallies[plant].add(reading)
  reading
}

pub fn Logbook.record_fault(edit self, plant: Size, fault: Fault) {
  claim @differs_only_at(old self, plant) and identical(@probes, old @probes)
  claim @tallies[plant].faults.has(fault) and @tallies[plant].has_readings_of((old @tallies)[plant])

  @tallies[plant].add_fault(fault)
}

pub fn Logbook.end_hour(edit self, hour: Hour) -> List<Row> {
  name = hour.day.hour_name(hour.since_dawn)
  List.filled_by(@tallies.size, plant => {
    tally = replace(edit @tallies[plant], Tally())
    zero_night = @probes[plant].zero?.night.date
    @probes[plant].end_hour(hour.day, hour.since_dawn)
    Row { hour: name, plant, flow: tally.flow(), zero_night, faults: tally.faults }
  })
}
