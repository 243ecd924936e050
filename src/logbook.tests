import ./helpers { sunny_days }

// How a measurement ends. Only the rig's own faults end one early.
table Ending   | fault: Fault? | is_repeated: Bool {
  read         | none          | false
  faint        | :both_faint   | false
  upper_wire   | :upper_wire   | true
  lower_wire   | :lower_wire   | true
  heater_wire  | :heater_wire  | true
  overcharged  | :overcharged  | true
  undercharged | :undercharged | true
}

type TwoPlants = Int where 0 <= it <= 1
type Endings = List<(TwoPlants, Ending)> where it.size <= 4
type Hours = List<Endings> where it.size <= 8

fn Logbook.end_measurement(edit self, plant: Size, ending: Ending, day: Day) {
  if ending.is_repeated and ending.fault is some(fault) { return @record_rig_fault(plant, fault) }

  rise = if ending is :faint { 1.0 } else { 900.0 }
  warmth = Warmth { upper_rise: rise, lower_rise: rise, peak: none }
  @record(plant, warmth, Taken { day, pulsed: 0, finished: 99 })
}

// Unlike a simulated wire, these faults come and go, in any order within an hour.
test "an hour has its own faults, or with no measurement, the rig's latest one" (hours: Hours) {
  day = sunny_days(["no,no"])[0]
  var book = Logbook(2, none), so_far = List<(TwoPlants, Ending)>(), hour = 0
  for busy in hours {
    for endings in [busy, [], []] {
      for (plant, ending) in endings { book.end_measurement(plant, ending, day) }
      so_far.extend(endings)
      for plant, own in book.end_hour(day, hour) {
        var shown = endings.filter(((at, _)) => at == plant).map(((_, ending)) => ending)
        if shown.is_empty() and so_far.last_where(((at, _)) => at == plant) is some((_, latest)) {
          if latest.is_repeated { shown.push(latest) }
        }

        expect own.row.faults == Set.of(shown.filter_map(ending => ending.fault)).keys()
        expect (own.row.flow?.readings else 0) == shown.count(ending => ending is :read)
      }

      hour += 1
    }
  }
}
