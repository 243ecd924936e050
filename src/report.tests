import ./helpers { hour_with, plant, total_with }
import ./tally { Flow }

const new_year = time.Date.of(2027, 1, 1) else panic("it is a date")

test "a flow is printed with its method" {
  (methods, label) = each((tally.Methods.ratio, "ratio"), (:peak, "peak"), (:both, "ratio+peak"))
  expect hourly([hour_with(Flow { cm_per_hour: -4.18, methods, readings: 3 })], [plant("a")])
    == "2027-01-01T06:00,a,Typica,-28.0,-4.18,{label},3,,\n"
}

test "a flow that rounds to nothing has no sign" {
  expect rounded(-0.004, 2) == "0.00" and rounded(-0.006, 2) == "-0.01"
}

test "an hour with no reading has its faults and no number" {
  broken = hour_with(faults: [:heater_wire, :upper_wire])
  expect hourly([broken], [plant("a")])
    == "2027-01-01T06:00,a,Typica,,,,0,,heater_wire upper_wire\n"
}

test "a name can't break the table" {
  expect hourly([hour_with()], [plant("a,b")]) == "2027-01-01T06:00,\"a,b\",Typica,,,,0,,\n"
}

test "litres have three decimals, and no sign if they round to nothing" {
  (litres, cell) = each((-0.0004, "0.000"), (-0.0006, "-0.001"), (12.0, "12.000"))
  total = total_with(Water { litres, methods: :peak })
  expect by_day(new_year, [total], [plant("a")]) == "2027-01-01,a,Typica,{cell},peak,23,1,,\n"
}
