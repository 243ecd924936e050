// What can be wrong with a probe. The cases' names are printed.

pub type Fault =
  | upper_wire    // The upper needle read off the converter's scale, so it's cut or shorted.
  | lower_wire    // The same, of the lower one.
  | upper_faint   // Too little warmth reached the upper needle.
  | lower_faint   // Too little reached the lower one, and the flow is too slow to explain that.
  | both_faint    // Too little reached either. The cap may be too low.
  | too_crooked   // The last still night couldn't find both needles near their places.
  | heater_wire   // The capacitor didn't empty into the heater.
  | overcharged   // The capacitor held more than the plant's cap, so it wasn't fired.
  | undercharged  // It held too little to be worth firing.

// Whether a wire, the heater or the charger stopped the measurement. The other faults come from
// reading a finished one, so another zero could change them.
pub table is_rig_fault(fault: Fault) -> Bool {
  :upper_wire or :lower_wire or :heater_wire or :overcharged or :undercharged => true
  :upper_faint or :lower_faint or :both_faint or :too_crooked                 => false
}

// The rig's faults are spelled out again here, so as to check that table.
pub spec fn is_from_rig(fault: Fault) -> Bool {
  fault is :upper_wire | :lower_wire | :heater_wire | :overcharged | :undercharged
}
