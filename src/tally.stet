// Adds up one plant's readings and faults for one hour.
import ./fault { Fault }
import ./velocity { Method, Reading }

pub table Methods | label: Str {
  ratio           | "ratio"
  peak            | "peak"
  both            | "ratio+peak"
}

pub spec fn Methods.has(self, method: Method) -> Bool {
  match method {
    :ratio => self is :ratio | :both
    :peak => self is :peak | :both
  }
}

pub fn Methods.union(self, other: Methods) -> Methods {
  if self == other { self } else { :both }
}

// The mean of an hour's readings. There's no way to have the number without its methods.
pub data Flow { cm_per_hour: F64, methods: Methods, readings: Int }

pub type Tally {
  cm_per_hour_sum: F64 = 0.0,
  pub readonly by_ratio: Size = 0,
  pub readonly by_peak: Size = 0,
  pub readonly faults: List<Fault> = [],
}

pub fn Tally.new() -> Tally { Tally {} }

pub spec fn Tally.has_reading_by(self, method: Method) -> Bool {
  match method {
    :ratio => @by_ratio > 0
    :peak => @by_peak > 0
  }
}

pub fn Tally.add(edit self, reading: Reading) {
  claim @by_ratio == old @by_ratio + Int(reading.method is :ratio)
  claim @by_peak == old @by_peak + Int(reading.method is :peak)

  @cm_per_hour_sum += reading.cm_per_hour
  match reading.method {
    :ratio => @by_ratio += 1
    :peak => @by_peak += 1
  }
}

// Whether the two differ in nothing but their faults.
pub spec fn Tally.has_readings_of(self, other: Tally) -> Bool {
  identical(self, Tally { ..other, faults: @faults })
}

pub fn Tally.add_fault(edit self, fault: Fault) {
  claim @faults.has(fault) and @has_readings_of(old self)

  @faults.push_unique(fault)
}

pub fn Tally.flow(self) -> Flow? {
  claim (result is none) == (@by_ratio == 0 and @by_peak == 0)

  // It names each method that gave a reading, and no other.
  claim if result is some(flow) {
    every method: Method { flow.methods.has(method) == @has_reading_by(method) }
  }

  readings = @by_ratio + @by_peak
  if readings == 0 { return none }

  methods: Methods = if @by_peak == 0 { :ratio } else if @by_ratio == 0 { :peak } else { :both }
  Flow { cm_per_hour: @cm_per_hour_sum / F64(readings), methods, readings }
}

test "an hour's flow is the mean of its readings, by either method" {
  var tally = Tally()
  tally.add_fault(:heater_wire)
  tally.add_fault(:heater_wire)
  expect tally.flow() is none and tally.faults == [Fault.heater_wire]

  tally.add(Reading { cm_per_hour: 30.0, method: :ratio })
  expect tally.flow() == Flow { cm_per_hour: 30.0, methods: :ratio, readings: 1 }
  tally.add(Reading { cm_per_hour: 50.0, method: :peak })
  expect tally.flow() == Flow { cm_per_hour: 40.0, methods: :both, readings: 2 }
}
