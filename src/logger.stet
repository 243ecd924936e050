// Interleaves many plants' measurements on one converter and one capacitor.
//
// Each second is cut into 40 slots of 25 ms, and a measurement has the same slot, its lane, in each
// of its 160 seconds. That's time for two conversions, so its samples fall whole seconds from its
// pulse. The lanes start 4 seconds apart, which gives each the capacitor to itself.
import ./heaters { Heaters, is_within_cap }
import ./lane { Lane }
import ./logbook { Hour, Logbook, Row }
import ./measurement { seconds_after, seconds_before }
import ./plants { Plant }
import ./probe { Probe }
import ./rig { Rig }
import ./tally { Tally }
import ./weather { Day }

const seconds_per_turn = 4
const lane_count = (seconds_before + seconds_after) / seconds_per_turn
const slot_time = 1s / lane_count

// Before this, the last pulse's warmth would bend the baseline, however short the cooling time is.
const least_rest = 10m

// A plant, and the second of the run from which it may be measured.
type Waiting { ready: Int, plant: Size }

fn is_sooner(a: Waiting, b: Waiting) -> Bool { (a.ready, a.plant) < (b.ready, b.plant) }

type Logger { heaters: Heaters, queue: Heap<Waiting>, lanes: [Lane?; lane_count], book: Logbook }

fn Logger.new(count: Size) -> Logger {
  Logger {
    heaters: Heaters(count),
    queue: Heap.of(List.filled_by(count, plant => Waiting { ready: 0, plant }), is_sooner),
    lanes: [none; lane_count],
    book: Logbook(count),
  }
}

// Gives the lane that has just come free to the plant that has been ready for longest.
fn Logger.start_turn(edit self, plants: [Plant], now: Int) {
  Waiting { ready, plant } = @queue.peek() else return
  if ready > now { return }

  rest = max(plants[plant].cooling_time(), least_rest)
  @queue.replace_first(Waiting { ready: now + seconds_before + rest.seconds(), plant }, is_sooner)
  @lanes[now / seconds_per_turn % lane_count] = Lane(plant)
}

fn Logger.serve(edit self, plants: [Plant], hour: Hour, now: Int, slot: Size) {
  // All that reaches a flow or a zero is what a lane gave for that plant, with no fault.
  claim before Logbook.record(_, plant, warmth) {
    any Lane.step(lane) returned some(given) { lane.plant == plant and identical(given, warmth) }
  }

  // A fault is listed under its own plant, and ends the measurement. It changes no flow or zero.
  claim every Lane.step(lane) failed fault {
    @book.tallies[lane.plant].faults.has(fault)
      and @lanes[slot] is none
      and @book.tallies[lane.plant].has_readings_of((old @book).tallies[lane.plant])
      and identical(@book.probes, old @book.probes)
  }

  // Whatever happens, other plants' results and measurements are left alone.
  claim if (old @lanes)[slot] is some(lane) {
    @book.differs_only_at(old @book, lane.plant)
  } else {
    identical(self, old self)
  }

  claim every other in 0..lane_count {
    other == slot or identical(@lanes[other], (old @lanes)[other])
  }

  claim identical(@queue.items(), (old @queue).items())

  edit lane = @lanes[slot] else return
  plant = lane.plant
  Rig.wait_until(now * 1s + slot * slot_time)
  {
    warmth = lane.step(edit @heaters, plants) else return
    @book.record(plant, warmth, hour)
  } catch fault {
    @book.record_fault(plant, fault)
  }

  @lanes[slot] = none
}

// Logs from the first day's dawn to the end of the last one's night, and reports each hour as it
// ends. A measurement belongs to the hour in which it's finished.
pub fn run<E>(plants: [Plant], days: [Day], report: fn([Row]) fails E) {
  // A stem is never heated again before its cooling time has passed, by the rig's own clock.
  claim before Rig.fire(at) {
    every Rig.fire(earlier) returned ended {
      earlier != at
        or (last Rig.now returned time_now
          and time_now.micros() - ended.micros() >= plants[at].cooling_minutes * 60_000_000)
    }
  }

  // No pulse exceeds its energy cap, by the reading of the capacitor that was just taken.
  claim before Rig.fire(at) {
    last Rig.convert(channel) returned millivolts
      and channel is :capacitor
      and is_within_cap(millivolts, plants[at])
  }

  claim never uses Rig.fire except [Heaters.pulse]
  claim never uses Logbook.record except [Logger.serve]
  claim never uses Probe.observe except [Logbook.record]
  claim never uses Tally.add except [Logbook.record]

  end = days.size * 86_400
  var logger = Logger(plants.size)
  for now in 0..end {
    invariant logger.heaters.remembers_every_pulse()

    hour = Hour { day: days[now / 86_400], since_dawn: now / 3600 % 24 }
    if now % seconds_per_turn == 0 and now + seconds_before + seconds_after <= end {
      logger.start_turn(plants, now)
    }

    for slot in 0..lane_count { logger.serve(plants, hour, now, slot) }

    if now % 3600 == 3599 { report(logger.book.end_hour(hour)) }
  }
}
