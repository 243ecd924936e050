// Interleaves many plants' measurements on one converter and one capacitor.
//
// Each second is cut into 40 slots of 25 ms, and a measurement has the same slot, its lane, in each
// of its 160 seconds. That's time for two conversions, so its samples fall whole seconds from its
// pulse. The lanes start 4 seconds apart, which gives each the capacitor to itself.
//
// `run` claims the rules that users rely on, `log_hour` what an hour does to keep them, and `serve`
// what a slot does. The last two group their claims by rule: the schedule, cooling, the zero, the
// choice of night, the method and faults.
import time
import ./calendar {
  RunHour, day_hour_at, day_hour_of, day_number_of, first_hour_of, first_second_of,
  seconds_per_hour,
}
import ./heaters { Heaters, is_within_cap }
import ./lane { Lane }
import ./logbook { Logbook, PlantHour }
import ./measurement { seconds_after, seconds_before }
import ./plants { Plant }
import ./probe { Probe, Taken }
import ./rig { Rig }
import ./tally { Tally }
import ./velocity { Method }
import ./weather { Day }

const seconds_per_turn = 4
const lane_seconds = seconds_before + seconds_after
const lane_count = lane_seconds / seconds_per_turn
const slot_time = 1s / lane_count
pub const pulses_per_hour = seconds_per_hour / seconds_per_turn

// Before this, the last pulse's warmth would bend the baseline, however short the cooling time is.
const least_rest = 10m

// A plant, and the second of the run from which it may be measured.
type Waiting { ready: Int, plant: Size }

type Logger {
  heaters: Heaters,
  queue: List<Waiting>,  // Every plant, in the order of their last turns.
  lanes: [Lane?; lane_count],
  book: Logbook,
}

fn Logger.new(count: Size, chosen_night: time.Date?) -> Logger {
  claim result.queue.all_distinct(waiting => waiting.plant)

  Logger {
    heaters: Heaters(count),
    queue: List.filled_by(count, plant => Waiting { ready: 0, plant }),
    lanes: [none; lane_count],
    book: Logbook(count, chosen_night),
  }
}

// What's true of the lanes in this second of the run, once the first `served` have had their slots.
spec fn Logger.is_on_schedule(self, plants: [Plant], now: Int, served: Int) -> Bool {
  @queue.all_distinct(waiting => waiting.plant) and every slot in 0..lane_count {
    if @lanes[slot] is some(lane) {
      // It started in its own turn, and has kept step with the run.
      (lane.pulse_due - seconds_before) % lane_seconds == slot * seconds_per_turn
        and lane.pulse_due + lane.second == now + Int(slot < served)
        and (slot >= served or lane.second > -seconds_before)
        // Its stem will be cool when its pulse is due.
        and lane.plant < plants.size
        and lane.plant < @heaters.last_pulses.size
        and (lane.second > 0 or @heaters.has_cooled(plants, lane.plant, lane.pulse_due * 1s))
        // No other lane has its plant, or can get it before this one is done.
        and every other in 0..lane_count { other == slot or @lanes[other]?.plant != lane.plant }
        and every waiting in @queue {
          waiting.plant != lane.plant or waiting.ready >= lane.pulse_due + seconds_after
        }
    }
  }
}

// Every lane that's in use has had its first slot.
spec fn Logger.is_between_turns(self) -> Bool {
  every slot in 0..lane_count { @lanes[slot]?.second != -seconds_before }
}

// Whether the rig's clock has just read earlier than the time that the logger had waited until.
spec fn has_woken_early() -> Bool {
  last Rig.wait_until(due) returned _ and last Rig.now returned time_now and time_now < due
}

// Gives the lane that has just come free to the ready plant that has gone longest without a turn.
// A plant keeps its place while it rests, so a longer cooling time doesn't mean a longer wait.
fn Logger.start_turn(edit self, plants: [Plant], now: Int) {
  // The schedule holds, with the new lane in it.
  proved require @is_on_schedule(plants, now, served: 0) and @is_between_turns()
  proved require now >= 0 and now % seconds_per_turn == 0
  claim @is_on_schedule(plants, now, served: 0)

  // No measurement is lost by giving its lane away.
  claim every slot in 0..lane_count {
    (old @lanes)[slot] is none or identical(@lanes[slot], (old @lanes)[slot])
  }

  // `ready` goes by when the last pulse was due. If it came late, the plant has to wait longer.
  pulse_due = now + seconds_before
  at = @queue.find_where(waiting => {
    waiting.ready <= now and @heaters.has_cooled(plants, waiting.plant, pulse_due * 1s)
  }) else return

  plant = @queue.remove(at).plant
  rest = max(plants[plant].cooling_time(), least_rest)
  @queue.push(Waiting { ready: pulse_due + rest.seconds(), plant })
  @lanes[now / seconds_per_turn % lane_count] = Lane(plant, pulse_due)
}

// Whether any measurement of this plant so far has been read by this method.
spec fn has_recorded_reading_by(plant: Int, method: Method) -> Bool {
  any Logbook.record(_, at) returned some(reading) { at == plant and reading.method == method }
}

// Whether every fault that has stopped a lane so far is listed under that lane's plant.
spec fn lists_every_break(book: Logbook) -> Bool {
  every Lane.step(lane) failed fault { book.lists(lane.plant, fault) }
}

// Whether each plant that was broken before, or has been found so since, is still taken to be,
// unless a later measurement of it got through.
spec fn remembers_breaks(book: Logbook, before: Logbook) -> Bool {
  (every plant in 0..before.pages.size {
    not before.is_broken(plant) or book.is_broken(plant) or Logbook.record(_, plant) called
  })
    and after Lane.step(lane) failed _ {
      book.is_broken(lane.plant) or Logbook.record(_, lane.plant) called
    }
}

// Gives the lane in this slot its 25 ms, and records its measurement if that ends.
fn Logger.serve(edit self, plants: [Plant], day: Day, now: Int, slot: Size) {
  // The schedule: this lane moves on by a second, and the queue and the other lanes stay as they
  // are.
  proved require @is_on_schedule(plants, now, served: slot)
  claim @is_on_schedule(plants, now, served: slot + 1)
  claim identical(@queue, old @queue)
  claim every other in 0..lane_count {
    other == slot or identical(@lanes[other], (old @lanes)[other])
  }

  // The schedule: a measurement goes on until it has a fault or is recorded. A finished one frees
  // its lane, whatever the probe makes of it.
  claim if (old @lanes)[slot] is not none and @lanes[slot] is none {
    Lane.step failed _ or Logbook.record called
  }

  claim every Lane.step returned warmth { (@lanes[slot] is none) == (warmth is not none) }

  // Cooling: no pulse is forgotten, or asked for too soon unless the rig wakes early.
  claim @heaters.remembers_every_pulse() and @heaters.has_kept(old @heaters)
  claim before heaters.stop_early_pulse() { has_woken_early() }

  // The zero: none changes, and what's noted toward the next is tonight's.
  claim @book.has_zeros_of(old @book)
  claim if now >= 0 and (old @book).holds_only_tonight(day, day_hour_at(now)) {
    @book.holds_only_tonight(day, day_hour_at(now))
  }

  // The choice of night: if another was chosen, no probe changes at all.
  claim @book.keeps_choice_of(old @book, day)

  // The method: a plant's tally gains that of its own reading, and no other.
  claim every plant, page in @book.pages {
    every method: Method {
      page.tally.has_reading_by(method)
        == ((old @book).pages[plant].tally.has_reading_by(method)
          or has_recorded_reading_by(plant, method))
    }
  }

  // Faults: all that reaches a flow or a zero is what a lane gave for that plant, with no fault.
  claim before Logbook.record(_, plant, warmth) {
    any Lane.step(lane) returned some(given) { lane.plant == plant and identical(given, warmth) }
  }

  // Faults: one of the rig is listed under its own plant, ends the measurement and is remembered.
  // It changes no flow or zero.
  claim lists_every_break(@book) and remembers_breaks(@book, old @book)
  claim every Lane.step(lane) failed _ {
    @lanes[slot] is none
      and @book.pages[lane.plant].has_measurements_of((old @book).pages[lane.plant])
  }

  // Faults: if the probe refuses a finished measurement, the reason is listed too.
  claim every Probe.read failed fault {
    (old @lanes)[slot] is some(lane) and @book.lists(lane.plant, fault)
  }

  // Faults: whatever happens, other plants' results are left alone.
  claim if (old @lanes)[slot] is some(lane) {
    @book.differs_only_at(old @book, lane.plant)
  } else {
    identical(self, old self)
  }

  edit lane = @lanes[slot] else return
  plant = lane.plant
  Rig.wait_until(now * 1s + slot * slot_time)
  {
    warmth = lane.step(edit @heaters, plants) else return
    dawn = calendar.dawn_before(now)
    @book.record(plant, warmth, Taken { day, pulsed: lane.pulse_due - dawn, finished: now - dawn })
  } catch fault {
    @book.record_rig_fault(plant, fault)
  }

  @lanes[slot] = none
}

// Whether each plant's tally has the methods of its readings so far, and no others.
spec fn tallies_every_method(book: Logbook) -> Bool {
  every plant, page in book.pages {
    every method: Method {
      page.tally.has_reading_by(method) == has_recorded_reading_by(plant, method)
    }
  }
}

// What's true between any two slots of an hour, of a logger that was `before` as the hour began.
spec fn Logger.has_kept_rules_since(self, before: Logger, day: Day, day_hour: Int) -> Bool {
  // Cooling.
  @heaters.remembers_every_pulse()
    and @heaters.has_kept(before.heaters)
    // The zero.
    and @book.has_zeros_of(before.book)
    and @book.holds_only_tonight(day, day_hour)
    // The choice of night.
    and @book.keeps_choice_of(before.book, day)
    // The method.
    and tallies_every_method(@book)
    // Faults.
    and lists_every_break(@book)
    and remembers_breaks(@book, before.book)
}

// Logs this hour of the run, and gives each plant's part of it. No measurement is started that
// wouldn't be finished by `run_end`, which is in seconds.
fn Logger.log_hour(
  edit self,
  plants: [Plant],
  day: Day,
  run_hour: RunHour,
  run_end: Int,
) -> List<PlantHour> {
  // The schedule: each hour takes up where the last left off.
  proved require day_number_of(run_hour) < calendar.most_days
  proved require @is_on_schedule(plants, first_second_of(run_hour), served: 0)
  proved require @is_between_turns()
  claim @is_on_schedule(plants, first_second_of(run_hour + 1), served: 0) and @is_between_turns()

  // Cooling: no pulse is forgotten.
  claim @heaters.remembers_every_pulse() and @heaters.has_kept(old @heaters)

  // The zero: only the end of a humid, windless night changes one.
  claim every plant, page in @book.pages {
    page.probe.has_zero_from((old @book).pages[plant].probe, day, day_hour_of(run_hour))
  }

  // The zero: each is made from its own night's measurements, and none that's left from another.
  proved require @book.holds_only_tonight(day, day_hour_of(run_hour))
  claim @book.holds_only_tonight(day, day_hour_of(run_hour) + 1)

  // The choice of night: no other changes a probe, or finds anything that could correct a total.
  proved require @book.holds_no_unchosen_night(day)
  claim @book.keeps_choice_of(old @book, day)
  claim every own in result { own.raw.finds_only(@book.chosen_night) }

  // The method: each plant has its row, which names just the methods of this hour's readings of it.
  proved require @book.is_blank() and @book.pages.size == plants.size
  claim @book.is_blank() and @book.pages.size == plants.size and result.size == plants.size
  claim every plant, own in result {
    own.row.plant == plant
      and own.row.hour == calendar.hour_name(day.date, day_hour_of(run_hour))
      and every method: Method {
        own.row.names(method) == has_recorded_reading_by(plant, method)
      }
  }

  // Faults: no broken wire or heater that it finds is left out. From then on, no hour is without a
  // fault until a later measurement gets through.
  claim every Lane.step(lane) failed fault { result[lane.plant].row.faults.has(fault) }
  claim remembers_breaks(@book, old @book)
  claim every plant, own in result {
    if @book.is_broken(plant) { not own.row.faults.is_empty() }
  }

  day_hour = day_hour_of(run_hour)
  for now in first_second_of(run_hour)..first_second_of(run_hour + 1) {
    invariant @is_on_schedule(plants, now, served: 0) and @is_between_turns()
    invariant @has_kept_rules_since(old self, day, day_hour)

    if now % seconds_per_turn == 0 and now + lane_seconds <= run_end { @start_turn(plants, now) }

    for slot in 0..lane_count {
      invariant @is_on_schedule(plants, now, served: slot)
      invariant @has_kept_rules_since(old self, day, day_hour)

      @serve(plants, day, now, slot)
    }
  }

  @book.end_hour(day, day_hour)
}

// Logs from the first day's dawn to the end of the last one's night, and reports each hour as it
// ends. A measurement belongs to the hour in which it's finished. If a night is chosen, the probes
// take their zeros from that one alone, and only if it's still.
pub fn run<E>(
  plants: [Plant],
  days: [Day],
  chosen_night: time.Date?,
  report: fn([PlantHour]) fails E,
) {
  require days.size <= calendar.most_days

  // No pulse exceeds its energy cap, by the reading of the capacitor that was just taken. This
  // comes first because the prover gets lost in the next claim if it has already met that.
  claim before Rig.fire(at) {
    last Rig.convert(channel) returned millivolts
      and channel is :capacitor
      and is_within_cap(millivolts, plants[at])
  }

  // A stem is never heated again before its cooling time has passed, by the rig's own clock.
  claim before Rig.fire(at) {
    every Rig.fire(earlier) returned ended {
      earlier != at
        or (last Rig.now returned time_now
          and time_now.micros() - ended.micros() >= plants[at].cooling_minutes * 60_000_000)
    }
  }

  // The schedule never asks for a pulse too soon, however late the rig runs, unless it wakes early.
  claim before heaters.stop_early_pulse() { has_woken_early() }

  // Each pulse and each sample is taken on waiting for its own second of the run.
  claim before Lane.step(lane) {
    last Rig.wait_until(due) returned _ and due.seconds() == lane.pulse_due + lane.second
  }

  // A probe is told the day on which its measurement was really taken, and the right times. The
  // numbers are spelled out, so as to check the calendar.
  claim before Probe.observe(_, _, taken) {
    last Rig.wait_until(due) returned _
      and 0 <= due.seconds() / 86_400 < days.size
      and taken.day == days[due.seconds() / 86_400]
      and taken.finished == due.seconds() % 86_400
      and taken.pulsed == taken.finished - 99
  }

  // Each hour is logged once, in order, and with its own day's weather.
  claim before Logger.log_hour(day: day, run_hour: logged) {
    logged == Logger.log_hour.calls.size and logged / 24 < days.size and day == days[logged / 24]
  }

  claim if succeeds { Logger.log_hour.calls.size == days.size * 24 }

  // Every hour goes by the night that was chosen.
  claim before Logger.log_hour(state) { state.book.chosen_night == chosen_night }

  // Between the hours, nothing drops a zero or sets one.
  claim Logbook.new.calls.size <= 1
  claim never uses Logbook.end_hour except [Logger.log_hour]

  // A pulse, a reading or a fault has no way around the claims of these functions.
  claim never uses Rig.fire except [Heaters.pulse]
  claim never uses Logbook.record except [Logger.serve]
  claim never uses Logbook.record_rig_fault except [Logger.serve]
  claim never uses Probe.observe except [Logbook.record]
  claim never uses Tally.add except [Logbook.record]

  var logger = Logger(plants.size, chosen_night)
  hour_count = first_hour_of(days.size)
  for run_hour in 0..hour_count {
    // Each hour leaves the logger as the next one requires.
    invariant logger.heaters.remembers_every_pulse()
    invariant logger.is_on_schedule(plants, first_second_of(run_hour), served: 0)
    invariant logger.is_between_turns()
    invariant if run_hour < hour_count {
      day = days[day_number_of(run_hour)]
      logger.book.holds_only_tonight(day, day_hour_of(run_hour))
        and logger.book.holds_no_unchosen_night(day)
    }

    invariant logger.book.is_blank() and logger.book.pages.size == plants.size
    invariant logger.book.chosen_night == chosen_night
    invariant Logger.log_hour.calls.size == run_hour

    day = days[day_number_of(run_hour)]
    report(logger.log_hour(plants, day, run_hour, run_end: first_second_of(hour_count)))
  }
}
