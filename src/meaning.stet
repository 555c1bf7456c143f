// What the spec's words mean, in terms of the saved rows. Only claims use these. They read the
// whole log, with no index, and share only `customer_key` with the queries that they judge.
part proofs/deliveries
part proofs/holds
part proofs/order
part proofs/rewashes

import server/store
import ../share/fault { Fault }
import ../share/linen { Linen, customer_key }
import ../share/load { Cause }
import ../share/span { Span }
import ../share/washer { Compartment }
import ./records { Record, Stamp }
import ./standing { Clearance, Facts, Verdict, grants }
import ./state { Decision, Entry, LoadIndexes, Sending, SendingIndexes, State }
import ./tunnel { Push }

pub type Loads = store.Table<Int, Record<Entry>, store.InMemory, LoadIndexes>
pub type Faults = store.Table<Int, Record<Fault>>
pub type Decisions = store.Table<(Int, Int), Decision>
pub type Sendings = store.Table<(Int, Int), Sending, store.InMemory, SendingIndexes>

// ## The tunnel

// Each entry is a push, unless it's struck out.
pub spec fn is_logged(loads: Loads, push: Push) -> Bool {
  loads.row(push.load) is some(load) and load.strike is none and load.facts.at == push.at
}

pub spec fn comes_before(push: Push, other: Push) -> Bool {
  push.at < other.at or (push.at == other.at and push.load < other.load)
}

pub spec fn is_in_order(pushes: [Push]) -> Bool {
  every j in 0..pushes.size {
    every i in 0..j { comes_before(pushes[i], pushes[j]) }
  }
}

// Every push that there has ever been, once each, by time and then by number.
pub spec fn all_pushes(loads: Loads) -> [Push] {
  opaque

  claim every push in result { is_logged(loads, push) }
  claim every push: Push {
    if is_logged(loads, push) { result.has(push) }
  }

  claim is_in_order(result)

  logged = loads.entries().filter(row => row.1.strike is none)
  put_in_order(logged.map(row => Push { at: row.1.facts.at, load: row.0 }))
}

// Whether there's a moment in a span when just `done` pushes had been made. At the instant of a
// push, it counts both as made and as still to come.
pub spec fn stood_after(pushes: [Push], done: Int, during: Span) -> Bool {
  1 <= done <= pushes.size and any at: Moment {
    during.has(at) and pushes[done - 1].at <= at and (done == pushes.size or at <= pushes[done].at)
  }
}

// A load's own push puts it in compartment 1, and each later one moves it along.
pub spec fn sat_in(loads: Loads, load: Int, compartment: Compartment, during: Span) -> Bool {
  opaque
  pushes = all_pushes(loads)
  any i, push in pushes {
    push.load == load and stood_after(pushes, i + compartment, during)
  }
}

// Whether a load is in a compartment now.
pub spec fn is_in(loads: Loads, load: Int, compartment: Compartment) -> Bool {
  pushes = all_pushes(loads)
  compartment <= pushes.size and pushes[pushes.size - compartment].load == load
}

pub spec fn is_out(loads: Loads, load: Int) -> Bool {
  every compartment: Compartment { not is_in(loads, load, compartment) }
}

// A tunnelful of pushes came between the two loads' own.
pub spec fn was_out_before(loads: Loads, load: Int, other: Int) -> Bool {
  opaque
  pushes = all_pushes(loads)
  any j, second in pushes {
    second.load == other
      and any i, first in pushes { first.load == load and i + washer.compartment_count < j }
  }
}

// ## Holds

pub spec fn has_linen(loads: Loads, number: Int) -> Bool {
  loads.row(number) is some(load) and load.strike is none and load.facts.contents is not :empty
}

// A rewash has the linen of the load that it repeats.
pub spec fn linen_of(loads: Loads, number: Int) -> Linen? {
  decreases max(0, number)

  match loads.row(number)?.facts.contents {
    some(:linen(own)) => own
    some(:rewash(earlier)) if 0 < earlier < number => linen_of(loads, earlier)
    else => none
  }
}

// The cause is a fault as it now stands, and the load sat in its compartment during it.
pub spec fn was_touched(loads: Loads, faults: Faults, load: Int, cause: Cause) -> Bool {
  faults.row(cause.fault) is some(report)
    and report.strike is none
    and report.facts.compartment == cause.compartment
    and report.facts.kind == cause.kind
    and sat_in(loads, load, report.facts.compartment, report.facts.during)
}

pub spec fn latest_verdict(decisions: Decisions, load: Int) -> Verdict? {
  count = decisions.count_in(:under(load))
  if count > Int.max_value() { none } else { decisions.row((load, count - 1))?.verdict }
}

// `returns` lets a proof use this without showing that every name has a key.
pub spec fn is_same_customer(a: Linen, b: Linen) -> Bool {
  if customer_key(a.customer) returns one {
    if customer_key(b.customer) returns other { one == other }
  }
}

// The fault is within the times that the lead was shown, and is described alike.
pub spec fn is_no_worse(report: Fault, was: Fault) -> Bool {
  (report.compartment, report.kind, report.description)
      == (was.compartment, was.kind, was.description)
    and report.during.start >= was.during.start
    and (if was.during.end is some(then) { report.during.end is some(end) and end <= then })
}

// The load also has the same customer and kind of linen.
pub spec fn is_as_shown(shown: Facts, report: Fault, linen: Linen) -> Bool {
  is_no_worse(report, shown.report)
    and is_same_customer(linen, shown.linen)
    and linen.kind == shown.linen.kind
}

// A release that an earlier build saved doesn't say what the lead was shown, apart from the cause.
pub spec fn still_stands(loads: Loads, faults: Faults, load: Int, clearance: Clearance) -> Bool {
  opaque
  faults.row(clearance.fault) is some(report)
    and linen_of(loads, load) is some(linen)
    and (if clearance.shown is some(shown) { is_as_shown(shown, report.facts, linen) })
}

pub spec fn releases_from(
  verdict: Verdict?,
  loads: Loads,
  faults: Faults,
  load: Int,
  cause: Cause,
) -> Bool {
  opaque
  any clearance: Clearance {
    grants(verdict, clearance)
      and (clearance.fault, clearance.compartment, clearance.kind)
        == (cause.fault, cause.compartment, cause.kind)
      and still_stands(loads, faults, load, clearance)
  }
}

pub spec fn is_released_from(db: State, load: Int, cause: Cause) -> Bool {
  releases_from(latest_verdict(db.decisions, load), db.loads, db.faults, load, cause)
}

pub spec fn is_held_by(db: State, load: Int, cause: Cause) -> Bool {
  has_linen(db.loads, load)
    and was_touched(db.loads, db.faults, load, cause)
    and latest_verdict(db.decisions, load) is not some(:rewash)
    and not is_released_from(db, load, cause)
}

// A load is held exactly when it overlaps a fault and hasn't been cleared.
pub spec fn is_held(db: State, load: Int) -> Bool {
  opaque
  any cause: Cause { is_held_by(db, load, cause) }
}

// A fault's hold goes on through a correction to its compartment or kind, if it still holds the
// load.
pub spec fn fault_holds(db: State, fault: Int, load: Int) -> Bool {
  opaque
  any cause: Cause { cause.fault == fault and is_held_by(db, load, cause) }
}

pub spec fn no_hold_ends(before: State, after: State) -> Bool {
  opaque
  every fault: Int {
    every load: Int {
      if fault_holds(before, fault, load) { fault_holds(after, fault, load) }
    }
  }
}

// `shown` has the faults that the lead read, by their numbers.
pub spec fn was_shown(faults: Faults, fault: Int, shown: Map<Int, Fault>) -> Bool {
  faults.row(fault) is some(report)
    and shown.get(fault) is some(was)
    and is_no_worse(report.facts, was)
}

pub spec fn ends_only_shown_holds(before: State, after: State, shown: Map<Int, Fault>) -> Bool {
  every load: Int {
    every cause: Cause {
      if is_held_by(before, load, cause) and not is_held_by(after, load, cause) {
        was_shown(before.faults, cause.fault, shown)
      }
    }
  }
}

// ## Rewashes

pub spec fn repeats(loads: Loads, again: Int, earlier: Int) -> Bool {
  loads.row(again) is some(load) and load.strike is none and load.facts.contents == :rewash(earlier)
}

pub spec fn went_in_again(loads: Loads, load: Int) -> Bool {
  any again: Int { repeats(loads, again, load) }
}

// A rewash that went in before its load was out.
pub spec fn is_early(loads: Loads, again: Int) -> Bool {
  any earlier: Int {
    repeats(loads, again, earlier) and not was_out_before(loads, earlier, again)
  }
}

pub spec fn no_rewash_gets_early(before: Loads, after: Loads) -> Bool {
  opaque
  every again: Int {
    if is_early(after, again) { is_early(before, again) }
  }
}

pub spec fn is_ordered_rewashed(db: State, load: Int) -> Bool {
  has_linen(db.loads, load) and latest_verdict(db.decisions, load) is some(:rewash)
}

pub spec fn is_waiting(db: State, load: Int) -> Bool {
  is_ordered_rewashed(db, load) and not went_in_again(db.loads, load)
}

// Whether a load has gained this order to rewash, and no other decision has been made or changed.
pub spec fn adds_order(
  before: Decisions,
  after: Decisions,
  load: Int,
  reason: Str,
  stamp: Stamp,
) -> Bool {
  count = before.count_in(:under(load))
  count <= Int.max_value()
    and after.row((load, count)) is some(made)
    and made.verdict is :rewash
    and made.note == reason
    and made.stamp == stamp
    and every key: (Int, Int) { key == (load, count) or after.row(key) == before.row(key) }
}

pub spec fn keeps_its_linen(before: Loads, after: Loads, load: Int) -> Bool {
  opaque
  if linen_of(before, load) is some(was) {
    linen_of(after, load) is some(now)
      and is_same_customer(now, was)
      and (now.kind, now.weight) == (was.kind, was.weight)
  }
}

// Linen is kept back while it's held or waiting for a rewash, on whichever trip.
pub spec fn kept_back_linen_stays(before: State, after: State) -> Bool {
  opaque
  every load: Int {
    if is_held(before, load) or is_waiting(before, load) {
      keeps_its_linen(before.loads, after.loads, load)
    }
  }
}

// Each rewash repeats an earlier load that the lead has ordered rewashed, and no other repeats
// that.
pub spec fn rewashes_follow_orders(db: State) -> Bool {
  every again: Int {
    every earlier: Int {
      if repeats(db.loads, again, earlier) {
        earlier < again and is_ordered_rewashed(db, earlier) and every other: Int {
          if repeats(db.loads, other, earlier) { other == again }
        }
      }
    }
  }
}

// No order to rewash is for an empty pocket, or for a load that's struck out.
pub spec fn orders_have_linen(db: State) -> Bool {
  every load: Int {
    if latest_verdict(db.decisions, load) is some(:rewash) { has_linen(db.loads, load) }
  }
}

pub spec fn are_numbered_in_turn(loads: Loads) -> Bool {
  every number: Int {
    (loads.row(number) is not none) == (1 <= number <= loads.count_in(:all))
  }
}

// A new log is sound, and rules.stet proves that every change leaves it so.
pub spec fn is_sound(db: State) -> Bool {
  rewashes_follow_orders(db) and orders_have_linen(db) and are_numbered_in_turn(db.loads)
}

pub proof fn a_new_log_is_sound() { claim is_sound(State {}) }

// ## Deliveries

pub spec fn is_away_on(sendings: Sendings, load: Int, delivery: Int) -> Bool {
  sendings.row((load, delivery)) is some(sent) and sent.return_made is none
}

pub spec fn is_away(sendings: Sendings, load: Int) -> Bool {
  any delivery: Int { is_away_on(sendings, load, delivery) }
}

// Two loads are trips of the same linen just if they have the same first wash.
pub spec fn first_wash(loads: Loads, number: Int) -> Int {
  decreases max(0, number)
  claim min(number, 1) <= result <= number

  match loads.row(number)?.facts.contents {
    some(:rewash(earlier)) if 0 < earlier < number => first_wash(loads, earlier)
    else => number
  }
}

pub spec fn is_latest_trip(loads: Loads, load: Int) -> Bool {
  has_linen(loads, load) and not went_in_again(loads, load)
}

// Whether a load's linen is in the tunnel, on whichever trip.
pub spec fn is_linen_inside(loads: Loads, load: Int) -> Bool {
  opaque
  any trip: Int {
    first_wash(loads, trip) == first_wash(loads, load) and not is_out(loads, trip)
  }
}

pub spec fn is_ready(db: State, load: Int) -> Bool {
  opaque
  has_linen(db.loads, load)
    and is_out(db.loads, load)
    and not is_linen_inside(db.loads, load)
    and not is_held(db, load)
    and not is_ordered_rewashed(db, load)
    and not is_away(db.sendings, load)
}

// Linen that's waiting to be washed again is never ready to send, under any of its numbers.
pub proof fn waiting_linen_is_never_ready(db: State, load: Int, trip: Int) {
  require is_sound(db) and is_waiting(db, load)
  require first_wash(db.loads, load) == first_wash(db.loads, trip)
  claim not is_ready(db, trip)

  linen_has_one_latest_trip(db, load, trip)
}

pub spec fn sends_only_ready_loads(before: State, after: State) -> Bool {
  every key: (Int, Int) {
    if after.sendings.row(key) is not none and before.sendings.row(key) is none {
      is_ready(before, key.0)
    }
  }
}

pub spec fn is_to_recall(db: State, load: Int) -> Bool {
  opaque
  is_away(db.sendings, load) and (is_held(db, load) or is_waiting(db, load))
}

pub spec fn no_away_linen_is_inside(db: State) -> Bool {
  every load: Int {
    if is_away(db.sendings, load) { not is_linen_inside(db.loads, load) }
  }
}

pub spec fn away_linen_stays(before: State, after: State) -> Bool {
  opaque
  every load: Int {
    if is_away(before.sendings, load) { keeps_its_linen(before.loads, after.loads, load) }
  }
}

// An away load is on one delivery, isn't struck out, and hasn't gone in again. That's so of a new
// log, and rules.stet proves that every change leaves it so.
pub spec fn has_sound_deliveries(db: State) -> Bool {
  every load: Int {
    every delivery: Int {
      if is_away_on(db.sendings, load, delivery) {
        is_latest_trip(db.loads, load) and every other: Int {
          if is_away_on(db.sendings, load, other) { other == delivery }
        }
      }
    }
  }
}

pub proof fn a_new_log_has_sound_deliveries() { claim has_sound_deliveries(State {}) }

// Linen is never away on two deliveries at once, even under two numbers.
pub proof fn linen_is_away_once(db: State, load: Int, delivery: Int, trip: Int, other: Int) {
  require is_sound(db) and has_sound_deliveries(db)
  require is_away_on(db.sendings, load, delivery) and is_away_on(db.sendings, trip, other)
  require first_wash(db.loads, load) == first_wash(db.loads, trip)
  claim load == trip and delivery == other

  linen_has_one_latest_trip(db, load, trip)
}
