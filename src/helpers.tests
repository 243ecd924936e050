// What the tests of several modules share.
import time
import ./daily { Total, Water }
import ./fault { Fault }
import ./history { Hour }
import ./logbook { PlantHour, RawHour, Row }
import ./logger
import ./plants { Plant }
import ./rig { Rig }
import ./simulation { Simulation }
import ./stems { Stem }
import ./tally { Flow }
import ./weather { Day }

// The input files' headings. The logger reads only the first five of the plants file's.
pub const logger_columns = "name,variety,sapwood_cm2,cooling_minutes,cap_joules"

pub const plants_columns =
  logger_columns + ",noon_cm_per_hour,upper_mm,lower_mm,breaks,breaks_after_hours"

pub const weather_columns = "date,sun_percent,night_humid,night_windless"

pub fn is_near(actual: F64, expected: F64, tolerance: F64) -> Bool {
  (actual - expected).abs() <= tolerance
}

// The textbook rise in millikelvins, `mm` above the heater, after a pulse of about 18 J.
pub fn line_source(mm: F64, cm_per_hour: F64, seconds: F64) -> F64 {
  distance = mm - cm_per_hour * 10.0 / 3600.0 * seconds
  100_000.0 / seconds * (-distance * distance / (4.0 * 0.25 * seconds)).exp()
}

// A plant that may be pulsed every 15 minutes, with all that the capacitor holds.
pub fn plant(name: Str) -> Plant {
  Plant { name, variety: "Typica", sapwood_cm2: 10.0, cooling_minutes: 15, cap_joules: 20 }
}

pub fn straight_stem(noon_cm_per_hour: F64) -> Stem {
  Stem { noon_cm_per_hour, upper_mm: 6.0, lower_mm: 6.0 }
}

// Days from 2027-01-01, with each one's sun and its night's marks for humid and windless, as in
// "40,yes,no".
pub fn days_with(rows: [Str]) -> List<Day> {
  var text = "{weather_columns}\n"
  for at, row in rows { text.add("2027-01-{(at + 1).zero_pad(2)},{row}\n") }
  weather.parse(text) catch e { panic("{e}") }
}

// The same in full sun, so only the marks are given, as in "yes,no".
pub fn sunny_days(nights: [Str]) -> List<Day> {
  rows = nights.map(marks => "100,{marks}")
  days_with(rows.map(row => row[..]))
}

// All that decides a simulated run.
pub data Trial {
  plants: List<Plant>,
  stems: List<Stem>,
  days: List<Day>,
  chosen_night: time.Date? = none,
  seed: Int = 1,
  charger_gain: F64 = 1.0,
  has_noise: Bool = true,
}

pub fn sunny_trial(plants: [Plant], stems: [Stem], nights: [Str] = ["no,no"]) -> Trial {
  Trial { plants, stems, days: sunny_days(nights) }
}

pub fn Trial.simulation(self) -> Simulation {
  var simulation = Simulation(@plants, @stems, @days, @seed)
  simulation.charger_gain = @charger_gain
  if not @has_noise { simulation.noise_millikelvins = 0.0 }
  simulation
}

// Runs the logger on the caller's rig, which may wrap the simulation.
pub fn Trial.run_on_rig(self) -> List<PlantHour> {
  var logged = List<PlantHour>()
  logger.run(@plants, @days, @chosen_night, hour => logged.extend(hour))
  logged
}

pub fn Trial.run(self) -> List<PlantHour> {
  with Rig = @simulation() { @run_on_rig() }
}

pub fn rows_in(logged: [PlantHour]) -> List<Row> { logged.map(own => own.row) }

// The hourly log of a sunny trial.
pub fn log(plants: [Plant], stems: [Stem], nights: [Str]) -> List<Row> {
  rows_in(sunny_trial(plants, stems, nights).run())
}

pub fn rows_of(rows: [Row], plant: Size) -> List<Row> { rows.filter(row => row.plant == plant) }

pub fn speed_of(flow: Flow?) -> F64 { flow?.cm_per_hour else panic("there's no flow") }

// A stand-in for the first plant's first hour.
pub fn hour_with(flow: Flow? = none, faults: [Fault] = []) -> PlantHour {
  row = Row { hour: "2027-01-01T06:00", plant: 0, flow, zero_night: none, faults }
  PlantHour { row, raw: RawHour {} }
}

// A stand-in for a plant's day, with no zero and no fault.
pub fn total_with(water: Water?, plant: Size = 0) -> Total {
  Total { plant, water, hours_read: 23, hours_filled: 1, zero_night: none, faults: [] }
}

// A word for each hour. A number is a flow, by the peak if a p follows it and otherwise by the
// ratio, and _ is an hour with no reading. A ! at the end adds a fault.
pub fn hours_from(words: Str) -> List<Hour> {
  words.words().map(word => {
    reading = word.trim_suffix("!")
    Hour {
      flow: reading.trim_suffix("p").to_float().map(cm_per_hour => {
        Flow {
          cm_per_hour,
          methods: if reading.ends_with("p") { :peak } else { :ratio },
          readings: 1,
        }
      }),
      faults: if word.ends_with("!") { [:upper_wire] } else { [] },
      zero_night: none,
    }
  })
}
