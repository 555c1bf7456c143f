// The rule that says when a load is held.
import ../share/fault { FaultKind }
import ../share/status { Status }
import ../share/washer { Compartment }

// A fault that touched a load. If the fault turns out to have been somewhere else, or of another
// kind, that's another cause, and an earlier release doesn't cover it.
pub data Cause { key fault: Int, compartment: Compartment, kind: FaultKind }

// What the lead decided about a load. `undo` takes back the decision before it.
pub type Verdict = release(List<Cause>) | rewash | undo

// All that decides how a load of linen stands. `verdict` is the lead's latest.
pub data Standing { causes: List<Cause>, verdict: Verdict?, is_out: Bool, went_in_again: Bool }

pub spec fn is_cleared(verdict: Verdict?, cause: Cause) -> Bool {
  verdict is some(:rewash) or (verdict is some(:release(released)) and released.has(cause))
}

// Releases a load from the faults that have touched it. Only the latest verdict counts, so this one
// takes over any other fault from the one before, in case a correction brings that fault back.
pub fn release(causes: [Cause], earlier: Verdict?) -> Verdict {
  claim result is :release(_)
  claim every cause: Cause {
    is_cleared(result, cause)
      == if causes.any(other => other.fault == cause.fault) {
        causes.has(cause)
      } else {
        earlier is some(:release(_)) and is_cleared(earlier, cause)
      }
  }

  some(:release(released)) = earlier else return :release(causes)
  :release(released.filter(cause => causes.all(other => other.fault != cause.fault)) + causes)
}

// The faults that still hold the load.
pub fn Standing.holds(self) -> List<Cause> {
  claim every cause in @causes { is_cleared(@verdict, cause) or result.has(cause) }
  claim every cause in result { @causes.has(cause) and not is_cleared(@verdict, cause) }

  match @verdict {
    some(:rewash) => []
    some(:release(released)) => @causes.filter(cause => not released.has(cause))
    some(:undo) | none => @causes
  }
}

pub fn Standing.status(self) -> Status {
  // A load is held exactly when a fault touched it that it hasn't been cleared of.
  claim (result == :held) == any cause in @causes { not is_cleared(@verdict, cause) }

  // Linen that a fault touched never counts as washed, unless the lead released it from that fault.
  claim if result is :washed | :released {
    every cause in @causes { @verdict is some(:release(released)) and released.has(cause) }
  }

  // An order to rewash stands until the linen has gone back in.
  spec is_ordered = @verdict is some(:rewash)
  claim (result == :to_rewash) == (is_ordered and not @went_in_again)
  claim (result == :rewashed) == (is_ordered and @went_in_again)

  // Any other load is washing until it's out of the tunnel, and only then is it washed.
  spec is_fit = not is_ordered and every cause in @causes { is_cleared(@verdict, cause) }
  claim (result == :washing) == (is_fit and not @is_out)
  claim (result == :washed) == (is_fit and @is_out and @causes.is_empty())
  claim (result == :released) == (is_fit and @is_out and not @causes.is_empty())

  if not @holds().is_empty() { return :held }
  if @verdict is some(:rewash) {
    return if @went_in_again { :rewashed } else { :to_rewash }
  }

  if not @is_out { return :washing }
  if @causes.is_empty() { :washed } else { :released }
}
