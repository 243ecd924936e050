// What's known about each plant: its probe's zero, how its latest measurement ended, and this
// hour's warmths, readings and faults.
import time
import ./calendar { DayHour, hour_name }
import ./fault { Fault, depends_on_zero, is_from_rig }
import ./probe { Finding, Probe, Taken }
import ./tally { Flow, Tally }
import ./velocity { Method, Reading, Warmth }
import ./weather { Day }

// One plant's hour.
pub data Row {
  hour: Text,
  plant: Size,
  flow: Flow?,
  zero_night: time.Date?,  // The night whose zero the hour's readings used.
  faults: List<Fault>,
  warmths: List<Warmth> = [],     // Of each finished measurement, whether or not it gave a reading.
  finding: Box<Finding>? = none,  // Of a still night that ended with this hour.
}

pub spec fn Row.names(self, method: Method) -> Bool {
  @flow is some(flow) and flow.methods.has(method)
}

// Whether any finding that it has is from the chosen night, if there is one.
pub spec fn Row.finds_only(self, chosen_night: time.Date?) -> Bool {
  if @finding is some(finding) and chosen_night is some(date) { finding.value.night.date == date }
}

pub type Logbook {
  pub readonly probes: List<Probe>,
  pub readonly tallies: List<Tally>,
  pub readonly warmths: List<List<Warmth>>,
  pub readonly last_faults: List<Fault?>,  // What ended the latest measurement, in any hour.
  pub readonly chosen_night: time.Date?,   // If there is one, no other night gives a zero.
}
  claim @probes.size == @tallies.size and @warmths.size == @tallies.size
  claim @last_faults.size == @tallies.size

pub fn Logbook.new(count: Size, chosen_night: time.Date?) -> Logbook {
  Logbook {
    probes: List.filled(count, Probe()),
    tallies: List.filled(count, Tally()),
    warmths: List.filled(count, []),
    last_faults: List.filled(count, none),
    chosen_night,
  }
}

pub spec fn Logbook.differs_only_at(self, before: Logbook, plant: Size) -> Bool {
  @probes.size == before.probes.size and every other in 0..@probes.size {
    other == plant
      or (identical(@probes[other], before.probes[other])
        and identical(@tallies[other], before.tallies[other])
        and identical(@warmths[other], before.warmths[other])
        and @last_faults[other] == before.last_faults[other])
  }
}

// Whether a wire, the heater or the charger ended the plant's latest measurement.
pub spec fn Logbook.is_broken(self, plant: Int) -> Bool {
  0 <= plant < @last_faults.size and @last_faults[plant] is some(fault) and is_from_rig(fault)
}

pub spec fn Logbook.is_blank(self) -> Bool {
  (every tally in @tallies { identical(tally, Tally()) })
    and every own in @warmths { own.is_empty() }
}

pub spec fn Logbook.has_zeros_of(self, before: Logbook) -> Bool {
  @probes.size == before.probes.size
    and every plant, probe in @probes { identical(probe.zero, before.probes[plant].zero) }
}

// Whether a night has been chosen, and it isn't this day's.
pub spec fn Logbook.ignores(self, day: Day) -> Bool {
  @chosen_night is some(date) and date != day.date
}

// Whether the choice of night stands, and if it isn't this day's, no probe has changed at all.
pub spec fn Logbook.keeps_choice_of(self, before: Logbook, day: Day) -> Bool {
  @chosen_night == before.chosen_night and if @ignores(day) { identical(@probes, before.probes) }
}

pub spec fn Logbook.holds_only_tonight(self, day: Day, day_hour: Int) -> Bool {
  every probe in @probes {
    probe.holds_only_tonight(day, day_hour) and if @ignores(day) { probe.has_noted_nothing() }
  }
}

// Adds a finished measurement to its plant's hour, unless it's too faint or the probe too crooked.
pub fn Logbook.record(edit self, plant: Size, warmth: Warmth, taken: Taken) -> ignorable Reading {
  claim @differs_only_at(old self, plant)
  claim if fails { identical(@tallies, old @tallies) }
  claim @last_faults[plant] is none
  claim identical(@warmths[plant], (old @warmths)[plant] + [warmth])

  // The probe is told of it unless another night was chosen.
  claim @keeps_choice_of(old self, taken.day)
  claim @ignores(taken.day) or Probe.observe called

  // The reading is the one that this plant's own probe gives.
  claim if (old @probes)[plant].read(warmth) returns reading {
    succeeds and identical(result, reading)
  }

  claim if (old @probes)[plant].read(warmth) fails { fails }

  @warmths[plant].push(warmth)
  @last_faults[plant] = none
  if @chosen_night is none or @chosen_night == taken.day.date {
    @probes[plant].observe(warmth, taken)
  }

  reading = @probes[plant].read(warmth)
  @tallies[plant].add(reading)
  reading
}

pub fn Logbook.record_fault(edit self, plant: Size, fault: Fault) {
  claim @differs_only_at(old self, plant) and identical(@probes, old @probes)
  claim @tallies[plant].faults.has(fault) and @tallies[plant].has_readings_of((old @tallies)[plant])
  claim @last_faults[plant] == fault

  @tallies[plant].add_fault(fault)
  @last_faults[plant] = fault
}

// This hour's faults. If none of the plant's measurements has ended in it, a wire, heater or
// charger that stopped the latest one is taken to be broken still.
pub fn Logbook.faults_of(self, plant: Size) -> List<Fault> {
  // A repeat never takes the place of the hour's own faults, and is never a faint one.
  claim result == @tallies[plant].faults
    or (@tallies[plant].faults.is_empty() and @is_broken(plant))

  if @tallies[plant].faults.is_empty()
      and @last_faults[plant] is some(fault)
      and not depends_on_zero(fault) {
    return [fault]
  }

  @tallies[plant].faults
}

spec fn Row.is_from(self, book: Logbook, plant: Int) -> Bool {
  0 <= plant < book.tallies.size
    and @plant == plant
    and identical(@flow, book.tallies[plant].flow())
    and @faults == book.faults_of(plant)
    and identical(@warmths, book.warmths[plant])
    and @zero_night == book.probes[plant].zero?.night.date
}

// Gives each plant's row for this hour.
pub fn Logbook.end_hour(edit self, day: Day, day_hour: DayHour) -> List<Row> {
  claim if (old self).holds_only_tonight(day, day_hour) { @holds_only_tonight(day, day_hour + 1) }
  claim every plant, probe in @probes { probe.has_zero_from((old @probes)[plant], day, day_hour) }
  claim @is_blank() and @tallies.size == old @tallies.size and result.size == @tallies.size
  claim every plant, row in result {
    row.is_from(old self, plant) and row.hour == hour_name(day.date, day_hour)
  }

  // A broken probe's hour has a fault, and a new hour doesn't mend it.
  claim @last_faults == old @last_faults
  claim every plant, row in result {
    if @is_broken(plant) { not row.faults.is_empty() }
  }

  // If another night was chosen, this one finds nothing.
  claim if (old self).holds_only_tonight(day, day_hour) {
    @keeps_choice_of(old self, day) and every row in result { row.finds_only(@chosen_night) }
  }

  name = hour_name(day.date, day_hour)
  var rows = List<Row>()
  rows.reserve(@tallies.size)
  for plant in 0..@tallies.size {
    faults = @faults_of(plant)
    tally = replace(edit @tallies[plant], Tally())
    zero_night = @probes[plant].zero?.night.date
    finding = @probes[plant].end_hour(day, day_hour)
    rows.push(Row {
      hour: name,
      plant,
      flow: tally.flow(),
      zero_night,
      faults,
      warmths: replace(edit @warmths[plant], []),
      finding: finding.map(found => Box.of(found)),
    })
  }

  rows
}
