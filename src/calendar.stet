// The run's calendar. A run starts at dawn, and each of its days lasts until the next dawn, so that
// no night is split between two of them.
//
// These are the names for its counts, each of which starts at 0:
// - A `day_number` is a day's position in the run. A `day` is always its row of the weather file.
// - A `run_hour` or a `run_second` counts from the run's start. The logger's `now` is a second.
// - A `day_hour` or a `day_second` counts from the day's dawn.
//
// Claims that check this module spell out their own numbers, here and elsewhere.
import time

pub const hours_per_day = 24
pub const seconds_per_hour = 3600
pub const seconds_per_day = hours_per_day * seconds_per_hour
const day_length = seconds_per_day * 1s

// These are by the clock. A night's marks cover 22:00 to 05:00.
const dawn = 6
const night_starts = 22
const night_ends = 5

// There are no more dates than this, and a Duration holds three times as long.
pub const most_days = 4_000_000

// The first two can also stand for the run's end.
pub type DayNumber = Int where 0 <= it <= most_days
pub type RunHour = Int where 0 <= it <= most_days * hours_per_day
pub type DayHour = Int where 0 <= it < hours_per_day

const first_night_hour: DayHour = night_starts - dawn
pub const last_night_hour: DayHour = hours_per_day + night_ends - dawn - 1

pub fn day_number_of(run_hour: RunHour) -> DayNumber {
  claim result == run_hour / 24

  run_hour / hours_per_day
}

pub fn day_hour_of(run_hour: RunHour) -> DayHour {
  claim result == run_hour % 24

  run_hour % hours_per_day
}

pub spec fn day_hour_at(run_second: Int) -> Int { run_second / 3600 % 24 }

// The run's hour at which this day starts, and the one before it ends.
pub fn first_hour_of(day_number: DayNumber) -> RunHour {
  claim result == day_number * 24

  day_number * hours_per_day
}

// The run's second at which this hour starts, and the one before it ends.
pub fn first_second_of(run_hour: RunHour) -> Int {
  claim result == run_hour * 3600

  run_hour * seconds_per_hour
}

// The run's second at which this one's day started.
pub fn dawn_before(run_second: Int) -> Int { run_second - run_second % seconds_per_day }

// Whether the night's marks cover both of these seconds from dawn, and all that's between them.
pub fn is_in_night(first: Int, last: Int) -> Bool {
  first / seconds_per_hour >= first_night_hour and last / seconds_per_hour <= last_night_hour
}

// The day's number and the hours since its dawn, at this time after the run's start.
pub fn day_and_hours_at(time: Duration) -> (Int, F64) {
  since_dawn = time - time.round_down(day_length)
  (time / day_length, since_dawn.float_seconds() / F64(seconds_per_hour))
}

// Names an hour of the day that starts on this date, as in 2027-01-08T06:00.
pub fn hour_name(date: time.Date, day_hour: DayHour) -> Text {
  clock = dawn + day_hour
  own_date = date.plus_days(clock / hours_per_day) else panic("weather.parse refuses the last date")
  "{own_date}T{(clock % hours_per_day).zero_pad(2)}:00"
}

test "a day runs from dawn to dawn" {
  date = time.Date.of(2027, 12, 31) else panic("it is a date")
  expect hour_name(date, 0) == "2027-12-31T06:00" and hour_name(date, 17) == "2027-12-31T23:00"
  expect hour_name(date, 18) == "2028-01-01T00:00" and hour_name(date, 23) == "2028-01-01T05:00"
}
