// What the spec's words mean, in terms of the saved rows. Only claims use these. They read the
// whole log, with no index, and share no code with the queries that they judge.
part proofs/order

import server/store
import ../share/span { Span }
import ../share/washer { Compartment }
import ./records { Record }
import ./state { Entry, LoadIndexes }
import ./tunnel { Push }

pub type Loads = store.Table<Int, Record<Entry>, store.InMemory, LoadIndexes>

// ## The tunnel

// Each entry is a push, unless it's struck out.
pub spec fn is_logged(loads: Loads, push: Push) -> Bool {
  loads.row(push.load) is some(load) and load.strike is none and load.facts.at == push.at
}

pub spec fn comes_before(push: Push, other: Push) -> Bool {
  push.at < other.at or (push.at == other.at and push.load < other.load)
}

pub spec fn is_in_order(pushes: [Push]) -> Bool {
  every j in 0..pushes.size {
    every i in 0..j { comes_before(pushes[i], pushes[j]) }
  }
}

// Every push that there has ever been, once each, by time and then by number.
pub spec fn all_pushes(loads: Loads) -> [Push] {
  opaque

  claim every push in result { is_logged(loads, push) }
  claim every push: Push {
    if is_logged(loads, push) { result.has(push) }
  }

  claim is_in_order(result)

  logged = loads.entries().filter(row => row.1.strike is none)
  put_in_order(logged.map(row => Push { at: row.1.facts.at, load: row.0 }))
}

// Whether there's a moment in a span when just `done` pushes had been made. At the instant of a
// push, it counts both as made and as still to come.
pub spec fn stood_after(pushes: [Push], done: Int, during: Span) -> Bool {
  1 <= done <= pushes.size and any at: Moment {
    during.has(at) and pushes[done - 1].at <= at and (done == pushes.size or at <= pushes[done].at)
  }
}

// A load's own push puts it in compartment 1, and each later one moves it along.
pub spec fn sat_in(loads: Loads, load: Int, compartment: Compartment, during: Span) -> Bool {
  opaque
  pushes = all_pushes(loads)
  any i, push in pushes {
    push.load == load and stood_after(pushes, i + compartment, during)
  }
}
