// What can be wrong with a probe. The cases' names are printed.

pub type Fault =
  | upper_wire    // The upper needle read off the converter's scale, so it's cut or shorted.
  | lower_wire    // The same, of the lower one.
  | upper_faint   // Too little warmth reached the upper needle.
  | lower_faint   // Too little reached the lower one, and the flow is too slow to explain that.
  | both_faint    // Too little reached either. The cap may be too low.
  | too_crooked   // The last still night couldn't find both needles near their places.
  | heater_wire   // The capacitor didn't empty into the heater.
  | overcharged   // The capacitor held more than the plant's cap, so it wasn't fired.
  | undercharged  // It held too little to be worth firing.

// Whether it comes from reading a finished measurement, so that another zero could change it.
pub table depends_on_zero(fault: Fault) -> Bool {
  :upper_faint or :lower_faint or :both_faint or :too_crooked                 => true
  :upper_wire or :lower_wire or :heater_wire or :overcharged or :undercharged => false
}

// The faults of a wire, the heater or the charger are spelled out here, so as to check that table.
pub spec fn is_from_rig(fault: Fault) -> Bool {
  fault is :upper_wire | :lower_wire | :heater_wire | :overcharged | :undercharged
}
