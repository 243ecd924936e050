// The plants file, which has a row for each plant.
import csv
import unicode
import ./sheet

type Name = Text where not it.is_blank(), "can't be blank"
type Area = F64 where 0.0 < it <= 10_000.0, "has to be above 0, and at most 10000"
type Minutes = Int where 0 <= it <= 1_000_000
pub type Thousandths = Decimal(3)
pub type Joules = Thousandths where 0 < it <= 1_000_000, "has to be above 0, and at most 1000000"

// What the logger is told about a plant.
pub data Plant {
  name: Name,
  variety: Text,
  sapwood_cm2: Area,
  cooling_minutes: Minutes,
  cap_joules: Joules,
}

pub Plant is csv.Csv

// Two names, or two varieties, are the same if their keys are. White space around a label doesn't
// count, and nor does how its letters are stored. Case and accents do.
pub fn label_key(label: Str) -> Text { unicode.nfc(unicode.trim(label)) }

pub fn Plant.cooling_time(self) -> Duration { @cooling_minutes * 1m }

// Sap holds more heat than the wood around it, so it moves more slowly than the warmth does.
pub const wood_heat_capacity = 2.8  // In joules per cm³ and kelvin.
const sap_heat_capacity = 4.18      // In joules per gram and kelvin.

pub fn Plant.grams_per_hour(self, cm_per_hour: F64) -> F64 {
  cm_per_hour * @sapwood_cm2 * wood_heat_capacity / sap_heat_capacity
}

pub type Problem = no_plants | named_twice(Text)

pub Problem is Shown {
  fn text(self) -> LogLine {
    match self {
      :no_plants => "there are no plants"
      :named_twice(name) => "two plants are named {name}"
    }
  }
}

pub fn parse(text: Str) -> List<Plant> {
  // One plant in two rows would be heated twice as often as it may be.
  claim if succeeds { result.all_distinct(plant => label_key(plant.name)) }

  plants = sheet.decode<Plant>(text)
  if plants.is_empty() { fail Problem.no_plants }

  var keys = Set<Text>()
  for plant in plants {
    key = label_key(plant.name)
    if keys.has(key) { fail Problem.named_twice(plant.name) }
    keys.add(key)
  }

  plants
}
