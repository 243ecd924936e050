// Interleaves many plants' measurements on one converter and one capacitor.
//
// Each second is cut into 40 slots of 25 ms, and a measurement has the same slot, its lane, in each
// of its 160 seconds. That's time for two conversions, so its samples fall whole seconds from its
// pulse. The lanes start 4 seconds apart, which gives each the capacitor to itself.
import time
import ./fault { Fault }
import ./heaters { Heaters, is_within_cap }
import ./lane { Lane }
import ./measurement { seconds_after, seconds_before }
import ./plants { Plant }
import ./probe { Probe }
import ./rig { Rig }
import ./tally { Flow, Tally }
import ./weather { Day }

const seconds_per_turn = 4
const lane_count = (seconds_before + seconds_after) / seconds_per_turn
const slot_time = 1s / lane_count

// Before this, the last pulse's warmth would bend the baseline, however short the cooling time is.
const least_rest = 10m

// One plant's hour.
pub data Row {
  hour: Text,
  plant: Size,
  flow: Flow?,
  zero_night: time.Date?,  // The night whose zero the hour's readings used.
  faults: List<Fault>,
}

// An hour of the run, counted from its day's dawn.
type Hour { day: Day, since_dawn: Int }

// A plant, and the second of the run from which it may be measured.
type Waiting { ready: Int, plant: Size }

fn is_sooner(a: Waiting, b: Waiting) -> Bool { (a.ready, a.plant) < (b.ready, b.plant) }

type Logger {
  heaters: Heaters,
  queue: Heap<Waiting>,
  lanes: [Lane?; lane_count],
  probes: List<Probe>,
  tallies: List<Tally>,
}

fn Logger.new(count: Size) -> Logger {
  Logger {
    heaters: Heaters(count),
    queue: Heap.of(List.filled_by(count, plant => Waiting { ready: 0, plant }), is_sooner),
    lanes: [none; lane_count],
    probes: List.filled(count, Probe()),
    tallies: List.filled(count, Tally()),
  }
}

// Gives the lane that has just come free to the plant that has been ready for longest.
fn Logger.start_turn(edit self, plants: [Plant], now: Int) {
  Waiting { ready, plant } = @queue.peek() else return
  if ready > now { return }

  rest = max(plants[plant].cooling_time(), least_rest)
  @queue.replace_first(Waiting { ready: now + seconds_before + rest.seconds(), plant }, is_sooner)
  @lanes[now / seconds_per_turn % lane_count] = Lane(plant)
}

fn Logger.serve(edit self, plants: [Plant], hour: Hour, now: Int, slot: Size) {
  edit lane = @lanes[slot] else return
  plant = lane.plant
  Rig.wait_until(now * 1s + slot * slot_time)
  {
    warmth = lane.step(edit @heaters, plants) else return
    @probes[plant].observe(warmth, hour.day, hour.since_dawn)
    @tallies[plant].add(@probes[plant].read(warmth))
  } catch fault {
    @tallies[plant].add_fault(fault)
  }

  @lanes[slot] = none
}

fn Logger.end_hour(edit self, hour: Hour) -> List<Row> {
  name = hour.day.hour_name(hour.since_dawn)
  List.filled_by(@tallies.size, plant => {
    tally = replace(edit @tallies[plant], Tally())
    zero_night = @probes[plant].zero?.night.date
    @probes[plant].end_hour(hour.day, hour.since_dawn)
    Row { hour: name, plant, flow: tally.flow(), zero_night, faults: tally.faults }
  })
}

// Logs from the first day's dawn to the end of the last one's night, and reports each hour as it
// ends. A measurement belongs to the hour in which it's finished.
pub fn run<E>(plants: [Plant], days: [Day], report: fn([Row]) fails E) {
  // A stem is never heated again before its cooling time has passed, by the rig's own clock.
  claim before Rig.fire(at) {
    every Rig.fire(earlier) returned ended {
      earlier != at
        or (last Rig.now returned time_now
          and time_now.micros() - ended.micros() >= plants[at].cooling_minutes * 60_000_000)
    }
  }

  // No pulse exceeds its energy cap, by the reading of the capacitor that was just taken.
  claim before Rig.fire(at) {
    last Rig.convert(channel) returned millivolts
      and channel is :capacitor
      and is_within_cap(millivolts, plants[at])
  }

  claim never uses Rig.fire except [Heaters.pulse]

  end = days.size * 86_400
  var logger = Logger(plants.size)
  for now in 0..end {
    invariant logger.heaters.remembers_every_pulse()

    hour = Hour { day: days[now / 86_400], since_dawn: now / 3600 % 24 }
    if now % seconds_per_turn == 0 and now + seconds_before + seconds_after <= end {
      logger.start_turn(plants, now)
    }

    for slot in 0..lane_count { logger.serve(plants, hour, now, slot) }

    if now % 3600 == 3599 { report(logger.end_hour(hour)) }
  }
}
