// How anything is written in the log. As on paper, a mistake is crossed through and never erased.
import calls
import ../share/fault { Remark }

// Who wrote something, by their account's id, and when.
pub data Stamp { by: Text, at: Moment }

pub data Correction<T> { was: T, reason: Remark, stamp: Stamp }
pub data Strike { reason: Remark, stamp: Stamp }

// `facts` are as they stand now, and the oldest correction comes first.
pub data Record<T> {
  facts: T,
  recorded: Stamp,
  corrections: List<Correction<T>> = [],
  strike: Strike? = none,
}

pub fn Record.correct<T: Equal + Copy + Owned>(edit self, facts: T, reason: Remark, stamp: Stamp) {
  @check_not_struck()
  if facts == @facts { return }
  @corrections.push(Correction { was: @facts, reason, stamp })
  @facts = facts
}

pub fn Record.strike_out(edit self, reason: Remark, stamp: Stamp) {
  @check_not_struck()
  @strike = Strike { reason, stamp }
}

fn Record.check_not_struck(self) {
  if @strike is not none {
    fail calls.invalid("That has been struck out, so it can't be changed.")
  }
}

// Whether this still shows all that `earlier` did, and anything that's been added is in `writer`'s
// name.
pub fn Record.follows<T: Equal>(self, earlier: Record<T>, writer: Str) -> Bool {
  kept = earlier.corrections.size
  if earlier.strike is not none or @corrections.size < kept { return false }
  added = @corrections[kept..]
  shows_earlier_facts = if added.is_empty() {
    @facts == earlier.facts
  } else {
    added[0].was == earlier.facts
  }

  shows_earlier_facts
    and @recorded == earlier.recorded
    and @corrections[..kept] == earlier.corrections
    and added.all(correction => correction.stamp.by == writer)
    and (@strike is none or @strike?.stamp.by == writer)
}

pub fn Record.is_all_by(self, writer: Str) -> Bool {
  @recorded.by == writer
    and @corrections.all(correction => correction.stamp.by == writer)
    and (@strike is none or @strike?.stamp.by == writer)
}
