// A record as the page shows it, with people's names in place of their ids.
import ./account
import ./records { Record, Stamp }
import ./state { State }

pub data Signature { name: Text, at: Moment }
pub data Change<T> { was: T, became: T, reason: Text, signed: Signature }
pub data Striking { reason: Text, signed: Signature }

// `facts` are as they stand now, and the oldest change comes first.
pub data History<T> { facts: T, recorded: Signature, changes: List<Change<T>>, struck: Striking? }

pub fn Signature.of(db: State, stamp: Stamp) -> Signature {
  Signature { name: account.name_of(db, stamp.by), at: stamp.at }
}

pub fn of<T, U: Owned + Copy>(db: State, record: Record<T>, show: fn(T) -> U) -> History<U> {
  var changes = List<Change<U>>()
  for i, correction in record.corrections {
    became = if record.corrections.get(i + 1) is some(next) {
      show(next.was)
    } else {
      show(record.facts)
    }

    signed = Signature.of(db, correction.stamp)
    changes.push(Change { was: show(correction.was), became, reason: correction.reason, signed })
  }

  struck = record.strike.map(strike => Striking {
    reason: strike.reason,
    signed: Signature.of(db, strike.stamp),
  })

  History {
    facts: show(record.facts),
    recorded: Signature.of(db, record.recorded),
    changes,
    struck,
  }
}
