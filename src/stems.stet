// The simulated stems: how their sap moves, and how warm their needles are. The logger sees none of
// this, except through the rig.
import csv
import math { pi, tau }
import ./calendar { seconds_per_day, seconds_per_hour }
import ./plants { wood_heat_capacity }
import ./sheet
import ./velocity { diffusivity }
import ./weather { Day }

type Speed = F64 where 0.0 <= it <= 300.0, "has to be from 0 to 300"
type Distance = F64 where 3.0 <= it <= 100.0, "has to be from 3 to 100"
type Hours = F64 where 0.0 <= it <= 100_000_000.0, "has to be from 0 to 100000000"

pub type Part = upper | lower | heater

// The other columns of the plants file.
pub data Stem {
  noon_cm_per_hour: Speed,  // In full sun.
  upper_mm: Distance,       // Where the needles really are.
  lower_mm: Distance,
  breaks: Part? = none,
  breaks_after_hours: Hours? = none,  // Without this, it's broken from the start.
} where breaks is not none or breaks_after_hours is none, "breaks_after_hours needs breaks"

pub Stem is csv.Csv

pub fn parse(text: Str) -> List<Stem> { sheet.decode<Stem>(text) }

pub fn Stem.is_broken(self, part: Part, time: Duration) -> Bool {
  @breaks == part and time.float_seconds() >= (@breaks_after_hours else 0.0) * F64(seconds_per_hour)
}

// Sap follows the sun for twelve hours. After dark, dry air and wind each keep a little moving.
pub fn Stem.cm_per_hour(self, days: [Day], time: Duration) -> F64 {
  (day_number, hours) = calendar.day_and_hours_at(time)
  day = days[day_number]
  if hours < 12.0 {
    return @noon_cm_per_hour * F64(day.sun_percent) / 100.0 * (pi * hours / 12.0).sin()
  }

  dryness = if day.night_humid is :yes { 0.0 } else { 0.05 }
  wind = if day.night_windless is :yes { 0.0 } else { 0.03 }
  @noon_cm_per_hour * (dryness + wind)
}

// In °C, from 15 at 03:00 to 27 at 15:00. The lower needle is shaded, so it follows an hour later.
pub fn unheated_celsius(is_upper: Bool, time: Duration) -> F64 {
  lag = if is_upper { 3h } else { 4h }
  21.0 + 6.0 * (tau * (time - lag).float_seconds() / F64(seconds_per_day)).sin()
}

const heater_mm = 20.0

// For two minutes, a pulse spreads as it would in endless wood. Then the air carries it off.
const confined_seconds = 120.0
const fading_seconds = 180.0

// The sap's speed is taken to stay the same while a pulse lasts.
pub data Pulse { time: Duration, joules: F64, cm_per_hour: F64 }

// How many kelvins the pulse adds, `mm` above the heater.
pub fn Pulse.rise(self, mm: F64, time: Duration) -> F64 {
  seconds = (time - @time).float_seconds()
  if seconds <= 0.0 { return 0.0 }

  spread = 4.0 * diffusivity * seconds
  distance = mm - @cm_per_hour / 360.0 * seconds
  faded = max(seconds - confined_seconds, 0.0) / fading_seconds
  center = @joules / heater_mm / (pi * spread * wood_heat_capacity / 1000.0)
  center * (-distance * distance / spread - faded * faded).exp()
}
