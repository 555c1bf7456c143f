// The rule that says when a load is held.
import ../share/fault { Fault, FaultKind }
import ../share/linen { Linen }
import ../share/load { Cause }
import ../share/status { Status }
import ../share/washer { Compartment }

// A fault, and the linen of a load that it holds.
pub data Facts { report: Fault, linen: Linen }

// A load's release from one fault, with the facts that the lead was shown. One that an earlier
// build saved has none, and lasts as long as its cause does.
pub data Clearance { fault: Int, compartment: Compartment, kind: FaultKind, shown: Facts? = none }

pub fn Clearance.of(fault: Int, shown: Facts) -> Clearance {
  Clearance { fault, compartment: shown.report.compartment, kind: shown.report.kind, shown }
}

pub fn Clearance.cause(self) -> Cause {
  Cause { fault: @fault, compartment: @compartment, kind: @kind }
}

pub fn Clearance.covers(self, report: Fault, linen: Linen) -> Bool {
  shown = @shown else return true
  shown.report.covers(report) and shown.linen.is_like(linen)
}

// What the lead decided about a load. `undo` takes back the decision before it.
pub type Verdict = release(List<Clearance>) | rewash | undo

pub spec fn grants(verdict: Verdict?, clearance: Clearance) -> Bool {
  verdict is some(:release(granted)) and granted.has(clearance)
}

// Releases a load from the faults that hold it. Only the latest verdict counts, so this one takes
// over what the one before said of any other fault.
pub fn release(added: [Clearance], earlier: Verdict?) -> Verdict {
  claim result is :release(_)
  claim every clearance: Clearance {
    grants(result, clearance)
      == if added.any(other => other.fault == clearance.fault) {
        added.has(clearance)
      } else {
        grants(earlier, clearance)
      }
  }

  some(:release(granted)) = earlier else return :release(added)
  :release(granted.filter(kept => added.all(other => other.fault != kept.fault)) + added)
}

// All that decides how a load of linen stands.
pub data Standing {
  causes: List<Cause>,
  released_from: List<Cause>,  // by a release that still covers the facts
  must_rewash: Bool,
  is_out: Bool,
  went_in_again: Bool,
}

spec fn Standing.is_cleared(self, cause: Cause) -> Bool {
  @must_rewash or @released_from.has(cause)
}

// The faults that still hold the load.
pub fn Standing.holds(self) -> List<Cause> {
  claim every cause in @causes { @is_cleared(cause) or result.has(cause) }
  claim every cause in result { @causes.has(cause) and not @is_cleared(cause) }

  if @must_rewash { [] } else { @causes.filter(cause => not @released_from.has(cause)) }
}

pub fn Standing.status(self) -> Status {
  // A load is held exactly when a fault touched it that it hasn't been cleared of.
  claim (result == :held) == any cause in @causes { not @is_cleared(cause) }

  // Linen that a fault touched never counts as washed, unless the lead released it from that fault.
  claim if result is :washed | :released {
    every cause in @causes { @released_from.has(cause) }
  }

  // An order to rewash stands until the linen has gone back in.
  claim (result == :to_rewash) == (@must_rewash and not @went_in_again)
  claim (result == :rewashed) == (@must_rewash and @went_in_again)

  // Any other load is washing until it's out of the tunnel, and only then is it washed.
  spec is_in_the_clear = not @must_rewash and every cause in @causes { @is_cleared(cause) }
  claim (result == :washing) == (is_in_the_clear and not @is_out)
  claim (result == :washed) == (is_in_the_clear and @is_out and @causes.is_empty())
  claim (result == :released) == (is_in_the_clear and @is_out and not @causes.is_empty())

  if not @holds().is_empty() { return :held }
  if @must_rewash {
    return if @went_in_again { :rewashed } else { :to_rewash }
  }

  if not @is_out { return :washing }
  if @causes.is_empty() { :washed } else { :released }
}
