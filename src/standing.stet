// The rule that says when a load is held.
import ../share/fault { FaultKind }
import ../share/status { Status }
import ../share/washer { Compartment }

// A fault that touched a load.
pub data Cause { key fault: Int, compartment: Compartment, kind: FaultKind }

// All that decides how a load of linen stands.
pub data Standing { causes: List<Cause>, is_out: Bool }

pub fn Standing.status(self) -> Status {
  claim (result == :held) == (@causes.size > 0)

  if not @causes.is_empty() { return :held }
  if @is_out { :washed } else { :washing }
}
