// The weather file, which has a row for each day and the night after it.
import csv
import time
import ./sheet

type Percent = Int where 0 <= it <= 100
pub type Mark = yes | no

pub data Day { date: time.Date, sun_percent: Percent, night_humid: Mark, night_windless: Mark }

pub Day is csv.Csv

// On such a night the leaves lose no water, so the sap stands still.
pub fn Day.has_still_night(self) -> Bool { @night_humid is :yes and @night_windless is :yes }

pub type Problem =
  | no_days
  | out_of_order(time.Date)
  | too_late(time.Date)
  | no_row(time.Date)
  | not_still(time.Date)

pub Problem is Shown {
  fn text(self) -> LogLine {
    match self {
      :no_days => "there are no days"
      :out_of_order(date) => "the date {date} isn't the day after the row above it"
      :too_late(date) => "the night of {date} ends after the calendar does"
      :no_row(date) => "the weather file has no row for {date}"
      :not_still(date) => "the night of {date} isn't marked both humid and windless"
    }
  }
}

pub fn parse(text: Str) -> List<Day> {
  days = sheet.decode<Day>(text)
  last = days.last() else fail Problem.no_days
  for at in 1..days.size {
    date = days[at].date
    if time.days_between(days[at - 1].date, date) != 1 { fail Problem.out_of_order(date) }
  }

  if last.date.plus_days(1) is none { fail Problem.too_late(last.date) }
  days
}

// Fails unless the night that starts on this date can give a zero.
pub fn check_still_night(days: [Day], date: time.Date) {
  day = days.first_where(row => row.date == date) else fail Problem.no_row(date)
  if not day.has_still_night() { fail Problem.not_still(date) }
}
