import ./helpers { logger_columns }

const header = logger_columns + "\n"

test "a row gives a plant" {
  plants = parse("{header}A1, Geisha, 4.18, 15, 12.5\n")
  expect plants.size == 1 and plants[0].name == "A1" and plants[0].variety == "Geisha"
  expect plants[0].cooling_time() == 900s and plants[0].cap_joules == 12.5
  expect plants[0].grams_per_hour(10.0).to_fixed(6) == "28.000000"
}

test "a value that's missing or out of range is refused" {
  row = each(
    " ,v,9,15,12",
    "a,v,0,15,12",
    "a,v,NaN,15,12",
    "a,v,9,-1,12",
    "a,v,9,,12",
    "a,v,9,15,0",
    "a,v,9,15,",
    "a,v,9,15,1.0005",
  )

  expect parse("{header}{row}\n") fails csv.RecordError { line: 2, .. }
}

test "there has to be a plant, and each is listed once" {
  expect parse(header) fails :no_plants
  expect parse("{header}a,v,9,15,12\nb,v,9,15,12\na ,w,8,10,12\n") fails :named_twice("a")
}
