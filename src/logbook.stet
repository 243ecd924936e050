// Keeps a page for each plant, with what's known about it, and turns the pages into each hour's
// rows.
import time
import ./calendar { DayHour, hour_name }
import ./fault { Fault, is_from_rig }
import ./probe { Finding, Probe, Taken }
import ./tally { Flow, Tally }
import ./velocity { Method, Reading, Warmth }
import ./weather { Day }

// What the hourly log prints of one plant's hour.
pub data Row {
  hour: Text,
  plant: Size,
  flow: Flow?,
  zero_night: time.Date?,  // The night whose zero the hour's readings used.
  faults: List<Fault>,
}

// What the probe gave in that hour, from which the hour can be read again with another zero.
pub data RawHour {
  warmths: List<Warmth> = [],     // Of each finished measurement, whether or not it gave a reading.
  finding: Box<Finding>? = none,  // Of a still night that ended with this hour.
}

pub data PlantHour { row: Row, raw: RawHour }

pub spec fn Row.names(self, method: Method) -> Bool {
  @flow is some(flow) and flow.methods.has(method)
}

// Whether any finding that it has is from the chosen night, if there is one.
pub spec fn RawHour.finds_only(self, chosen_night: time.Date?) -> Bool {
  if @finding is some(finding) and chosen_night is some(date) { finding.value.night.date == date }
}

// What's known about one plant. The tally and the warmths are this hour's.
pub type Page {
  pub readonly probe: Probe = Probe(),
  pub readonly tally: Tally = Tally(),
  pub readonly warmths: List<Warmth> = [],
  pub readonly rig_fault: Fault? = none,  // If one stopped its latest measurement, in any hour.
}
  claim if @rig_fault is some(fault) { is_from_rig(fault) }

// Whether the two differ in nothing but their faults.
pub spec fn Page.has_measurements_of(self, before: Page) -> Bool {
  identical(@probe, before.probe)
    and @tally.has_readings_of(before.tally)
    and identical(@warmths, before.warmths)
}

// This hour's faults. If none of the plant's measurements has ended in it, a wire, heater or
// charger that stopped the latest one is taken to be broken still.
fn Page.faults(self) -> List<Fault> {
  // A repeat never takes the place of the hour's own faults, and is never a faint one.
  claim result == @tally.faults
    or (@tally.faults.is_empty() and @rig_fault is some(fault) and result == [fault])

  if @tally.faults.is_empty() and @rig_fault is some(fault) { return [fault] }
  @tally.faults
}

pub type Logbook {
  pub readonly pages: List<Page>,
  pub readonly chosen_night: time.Date?,  // If there is one, no other night gives a zero.
}

pub fn Logbook.new(count: Size, chosen_night: time.Date?) -> Logbook {
  Logbook { pages: List.filled(count, Page {}), chosen_night }
}

pub spec fn Logbook.differs_only_at(self, before: Logbook, plant: Size) -> Bool {
  @pages.size == before.pages.size
    and every other, page in @pages { other == plant or identical(page, before.pages[other]) }
}

// Whether a wire, the heater or the charger stopped the plant's latest measurement.
pub spec fn Logbook.is_broken(self, plant: Int) -> Bool {
  0 <= plant < @pages.size and @pages[plant].rig_fault is not none
}

// Whether this hour has had that fault for the plant.
pub spec fn Logbook.lists(self, plant: Int, fault: Fault) -> Bool {
  0 <= plant < @pages.size and @pages[plant].tally.faults.has(fault)
}

pub spec fn Logbook.is_blank(self) -> Bool {
  every page in @pages { identical(page.tally, Tally()) and page.warmths.is_empty() }
}

pub spec fn Logbook.has_zeros_of(self, before: Logbook) -> Bool {
  @pages.size == before.pages.size
    and every plant, page in @pages { identical(page.probe.zero, before.pages[plant].probe.zero) }
}

pub spec fn Logbook.holds_only_tonight(self, day: Day, day_hour: Int) -> Bool {
  every page in @pages { page.probe.holds_only_tonight(day, day_hour) }
}

// Whether the choice of night lets this day's give a zero. The probes are told of nothing that's
// measured on any other day, so no other night finds anything.
fn Logbook.heeds(self, day: Day) -> Bool { @chosen_night is none or @chosen_night == day.date }

// Whether a night has been chosen, and it isn't this day's. This is spelled out to check `heeds`.
spec fn Logbook.ignores(self, day: Day) -> Bool { @chosen_night is some(date) and date != day.date }

// Whether nothing has been noted toward a zero, if another night than this day's was chosen.
pub spec fn Logbook.holds_no_unchosen_night(self, day: Day) -> Bool {
  if @ignores(day) {
    every page in @pages { page.probe.has_noted_nothing() }
  }
}

// Whether the choice of night stands, and if it isn't this day's, no probe has changed at all.
pub spec fn Logbook.keeps_choice_of(self, before: Logbook, day: Day) -> Bool {
  @chosen_night == before.chosen_night
    and @pages.size == before.pages.size
    and if @ignores(day) {
      every plant, page in @pages { identical(page.probe, before.pages[plant].probe) }
    }
}

// Adds a finished measurement to its plant's hour, and returns its reading. If it's too faint or
// the probe too crooked, the hour gets that fault instead.
pub fn Logbook.record(edit self, plant: Size, warmth: Warmth, taken: Taken) -> ignorable Reading? {
  claim @differs_only_at(old self, plant) and not @is_broken(plant)
  claim identical(@pages[plant].warmths, (old @pages)[plant].warmths + [warmth])

  // The probe is told of it unless another night was chosen.
  claim @keeps_choice_of(old self, taken.day)
  claim @ignores(taken.day) or Probe.observe called

  // The reading or the fault is the one that this plant's own probe gives.
  claim if (old @pages)[plant].probe.read(warmth) returns reading {
    identical(result, some(reading))
  }

  claim if (old @pages)[plant].probe.read(warmth) fails Fault(fault) {
    result is none
      and @lists(plant, fault)
      and @pages[plant].tally.has_readings_of((old @pages)[plant].tally)
  }

  if @heeds(taken.day) { @pages[plant].probe.observe(warmth, taken) }

  edit page = @pages[plant]
  page.warmths.push(warmth)
  page.rig_fault = none
  reading = page.probe.read(warmth) catch fault {
    page.tally.add_fault(fault)
    return none
  }

  page.tally.add(reading)
  reading
}

// Notes that a wire, the heater or the charger stopped a measurement.
pub fn Logbook.record_rig_fault(edit self, plant: Size, fault: Fault) {
  proved require is_from_rig(fault)
  claim @differs_only_at(old self, plant) and @pages[plant].has_measurements_of((old @pages)[plant])
  claim @lists(plant, fault) and @pages[plant].rig_fault == fault

  @pages[plant].tally.add_fault(fault)
  @pages[plant].rig_fault = fault
}

spec fn PlantHour.is_from(self, page: Page) -> Bool {
  identical(@row.flow, page.tally.flow())
    and @row.faults == page.faults()
    and @row.zero_night == page.probe.zero?.night.date
    and identical(@raw.warmths, page.warmths)
}

// Gives each plant's hour as it ends, and leaves the pages blank for the next.
pub fn Logbook.end_hour(edit self, day: Day, day_hour: DayHour) -> List<PlantHour> {
  claim @is_blank() and @pages.size == old @pages.size and result.size == @pages.size
  claim every plant, own in result {
    own.row.plant == plant
      and own.row.hour == hour_name(day.date, day_hour)
      and own.is_from((old @pages)[plant])
  }

  // Only the end of a still night changes a zero, and nothing is carried over to the next one.
  claim every plant, page in @pages {
    page.probe.has_zero_from((old @pages)[plant].probe, day, day_hour)
  }

  claim if (old self).holds_only_tonight(day, day_hour) { @holds_only_tonight(day, day_hour + 1) }

  // A broken probe's hour has a fault, and a new hour doesn't mend it.
  claim every plant, page in @pages { page.rig_fault == (old @pages)[plant].rig_fault }
  claim every plant, own in result {
    if @is_broken(plant) { not own.row.faults.is_empty() }
  }

  // If another night was chosen, this one finds nothing.
  claim if (old self).holds_no_unchosen_night(day) {
    @keeps_choice_of(old self, day) and every own in result { own.raw.finds_only(@chosen_night) }
  }

  name = hour_name(day.date, day_hour)
  var ended = List<PlantHour>()
  ended.reserve(@pages.size)
  for plant, edit page in @pages {
    zero_night = page.probe.zero?.night.date
    row = Row { hour: name, plant, flow: page.tally.flow(), zero_night, faults: page.faults() }
    page.tally = Tally()
    finding = page.probe.end_hour(day, day_hour).map(found => Box.of(found))
    raw = RawHour { warmths: replace(edit page.warmths, []), finding }
    ended.push(PlantHour { row, raw })
  }

  ended
}
