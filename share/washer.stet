// The washer's shape.

pub const compartment_count = 12

// Loads go in at compartment 1.
pub type Compartment = Int
  where 1 <= it <= compartment_count, "Choose one of the tunnel's compartments."

pub table Zone | label: Str {
  pre_wash     | "Pre-wash"
  main_wash    | "Main wash"
  rinse        | "Rinse"
  finish       | "Finish"
}

pub table zone_of(compartment: Compartment) -> Zone {
  1..=2  => :pre_wash
  3..=7  => :main_wash
  8..=10 => :rinse
  else   => :finish
}
