// How a load stands, and what the lead's decision about it depends on.
import ./fault { FaultKind }
import ./linen { Linen }
import ./status { Status }
import ./washer { Compartment }

// A fault that touched a load. If the fault turns out to have been somewhere else, or of another
// kind, that's another cause, and an earlier release doesn't cover it.
pub data Cause { key fault: Int, compartment: Compartment, kind: FaultKind }

// A load as every screen shows it. Build one only with `Survey.load`, which is proved to be right.
pub data Load {
  key number: Int,
  at: Moment,
  linen: Linen?,  // none for an empty pocket
  rewash_of: Int?,
  compartment: Compartment?,  // none once it's out
  away_on: Int?,              // the delivery's number
  status: Status,
  causes: List<Cause>,  // the faults that touched it
  holds: List<Cause>,   // those that it hasn't been cleared of
  decisions: Int,       // how many the lead has made about it
}

// The faults that the lead has to read before deciding on these loads, each listed once.
pub fn faults_holding(loads: [Load]) -> List<Int> {
  Map.of(loads.flat_map(load => load.holds), cause => (cause.fault, ())).keys()
}

// What a decision about a load depends on. The page sends this back as the lead saw it, so nobody
// releases a load from a fault that they haven't seen.
pub data Case { number: Int, linen: Linen?, holds: List<Cause>, decisions: Int }

pub fn Case.of(load: Load) -> Case {
  Case { number: load.number, linen: load.linen, holds: load.holds, decisions: load.decisions }
}
