// The hardware: one capacitor and one converter, which are switched among all the plants' probes.
// A plant is known by its position in the plants file.

pub const conversion_time = 10ms

// The capacitor is rated at 250 mF, within 10%.
pub const most_millifarads = 275

// The charger goes no higher than this, and takes less than `charging_time` to get there.
pub const most_millivolts = 12_000
pub const charging_time = 2s

// The converter reads this for anything at or above the top of its scale.
pub const full_scale = 65_535

// Below that, a reading of the capacitor is never further off than this.
pub const millivolt_error = 5

pub type Channel =
  | upper(Size)  // A needle reads in millikelvins above -10 °C. If it's cut, it reads 65,535.
  | lower(Size)
  | capacitor  // This reads in millivolts.

pub port Rig {
  // The time since the run began.
  now() -> Duration
  wait_until(time: Duration)

  // Samples the channel at once, and returns after `conversion_time`.
  convert(channel: Channel) -> u16

  // These return at once, and each ends the others. The charger can only raise the voltage, and a
  // second of bleeding empties the capacitor.
  charge(millivolts: u16)
  bleed()
  hold()

  // Empties the capacitor into the plant's heater, and returns when the pulse ended.
  fire(plant: Size) -> Duration
}
