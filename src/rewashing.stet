// Washing linen again: the waiting list, the orders for a stain, and feeding a load back in.
import calls
import server/backend { Tx }
import ../share/fault { Fault, Remark }
import ../share/load { Cause, Load }
import ../share/roles
import ./access
import ./holds { report_as_shown }
import ./meaning { is_waiting }
import ./records { Stamp }
import ./state { Decision, Entry, State }
import ./survey { Survey }
import ./timeline
import ./tunnel

// The loads that have been ordered rewashed, and haven't gone back in.
export query waiting(db: State) -> List<Load> {
  claim if succeeds and meaning.is_sound(db) {
    every number: Int {
      result.any(load => load.number == number) == is_waiting(db, number)
    }
  }

  known = Survey(db)
  waiting_numbers(db).map(number => known.load(db, number))
}

pub fn waiting_numbers(db: State) -> List<Int> {
  claim if meaning.orders_have_linen(db) {
    every number: Int { result.has(number) == is_waiting(db, number) }
  }

  decided = Set.of(db.decisions.all().keys().map(key => key.0))
  prove every number: Int {
    if meaning.latest_verdict(db.decisions, number) is not none { decided.has(number) }
  }

  var numbers = List<Int>()
  for number in decided {
    if db.verdict_on(number) is some(:rewash) and db.rewashed_as(number) is none {
      numbers.push(number)
    }
  }

  numbers
}

// For a stain, which needs no fault. A held load is for `holds.decide`, where the lead reads what
// holds it.
export mutation order(edit db: State, edit tx: Tx, number: Int, reason: Remark) {
  // The lead can give this order just when the load is Washed or Released.
  claim succeeds
    == (roles.with_rank(tx.role) == :lead
      and meaning.has_linen(old db.loads, number)
      and meaning.is_out(old db.loads, number)
      and not meaning.is_held(old db, number)
      and not meaning.is_ordered_rewashed(old db, number))

  claim if succeeds {
    meaning.adds_order(old db.decisions, db.decisions, number, reason, Stamp {
      by: tx.user_id,
      at: tx.now,
    })
  }

  // The lead is shown no fault here, so no hold ends.
  claim meaning.ends_only_shown_holds(old db, db, Map())

  // The load is then waiting, and has to come back if it has gone out.
  claim if succeeds and meaning.is_sound(old db) {
    is_waiting(db, number)
      and meaning.is_to_recall(db, number) == meaning.is_away(old db.sendings, number)
  }

  stamp = access.permit(tx, :decide)
  if not Survey(db).finds_washed(db, number) {
    fail calls.invalid("Load {number} is no longer Washed or Released, so nothing was saved.")
  }

  db.add_decision(number, Decision { verdict: :rewash, note: reason, stamp })
}

// For an away load whose return is ticked "Wash it again". This ends its holds, so it's refused
// unless `shown` has each of their faults. A load that's already waiting needs no second order.
pub fn order_on_return(edit db: State, tx: Tx, load: Int, reason: Remark, shown: Map<Int, Fault>) {
  claim identical(db, State { ..old db, decisions: db.decisions })
  claim if fails or is_waiting(old db, load) { identical(db.decisions, old db.decisions) }
  claim if succeeds and meaning.is_sound(old db) { is_waiting(db, load) }
  claim if succeeds and not is_waiting(old db, load) {
    meaning.adds_order(old db.decisions, db.decisions, load, reason, Stamp {
      by: tx.user_id,
      at: tx.now,
    })
  }

  holds = holds_to_replace(db, load) else return
  stamp = access.permit(tx, :decide)
  for cause in holds {
    if report_as_shown(db, cause.fault, shown) is none {
      fail calls.invalid(
        "Load {load} is held by fault {cause.fault}, which is new or has changed since you opened this, so nothing was saved. Cancel, and look again."
      )
    }
  }

  db.add_decision(load, Decision { verdict: :rewash, note: reason, stamp })
}

// The holds that an order to rewash an away load would end, or none if it already has that order.
fn holds_to_replace(db: State, load: Int) -> List<Cause>? {
  claim if succeeds {
    meaning.has_linen(db.loads, load) and (result is none) == meaning.is_waiting(db, load)
  }

  claim if succeeds and result is some(holds) {
    every cause: Cause { holds.has(cause) == meaning.is_held_by(db, load, cause) }
  }

  found = Survey(db).load(db, load)
  match found.status {
    :washed | :released | :held => found.holds
    :to_rewash => none
    :washing | :rewashed | :empty | :struck => panic("that isn't how any away load stands")
  }
}

// Records that a load has gone in again, and returns the number that it has this time.
export mutation feed(edit db: State, edit tx: Tx, number: Int) -> Int {
  // A load can go back in just when it's waiting to, is out of the tunnel, and isn't away.
  claim if meaning.is_sound(old db) and roles.with_rank(tx.role) is :operator | :lead {
    succeeds
      == (is_waiting(old db, number)
        and meaning.is_out(old db.loads, number)
        and not meaning.is_away(old db.sendings, number))
  }

  claim if succeeds { meaning.repeats(db.loads, result, number) }

  stamp = access.permit(tx, :log_loads)
  check_may_go_back_in(db, number)
  db.add_load(Entry { at: timeline.next_time(db, tx.now), contents: :rewash(number) }, stamp)
}

fn check_may_go_back_in(db: State, number: Int) {
  if db.rewashed_as(number) is some(again) {
    fail calls.invalid("Load {number} has already gone back in, as load {again}.")
  }

  if db.verdict_on(number) is not some(:rewash) {
    fail calls.invalid("The shift lead hasn't ordered a rewash of load {number}.")
  }

  if tunnel.compartment_of(timeline.inside(db), number) is some(compartment) {
    fail calls.invalid("Load {number} is still in compartment {compartment}.")
  }

  if db.away_on(number) is some(delivery) {
    fail calls.invalid(
      "Load {number} is away on delivery {delivery}, so it can't go back in until it's returned."
    )
  }
}

// A rewash that a change leaves going in before its load was out, and that load. One that was
// already early doesn't count, so that such a log can still be corrected.
pub fn made_early(before: State, after: State) -> (Int, Int)? {
  claim (result is none) == meaning.no_rewash_gets_early(before.loads, after.loads)
  claim if result is some((again, earlier)) {
    meaning.repeats(after.loads, again, earlier)
      and meaning.is_early(after.loads, again)
      and not meaning.is_early(before.loads, again)
  }

  rewashes = after.loads.all_by(it => it.rewash_of).keys()
  again =
    try rewashes.first_where(number => is_early(after, number) and not is_early(before, number))
  (again, repeated_by(after, again) else panic("an early rewash repeats a load"))
}

fn is_early(db: State, again: Int) -> Bool {
  claim result == meaning.is_early(db.loads, again)

  repeated_by(db, again) is some(earlier) and not timeline.was_out_before(db, earlier, again)
}

fn repeated_by(db: State, again: Int) -> Int? {
  claim every earlier: Int {
    (result == earlier) == meaning.repeats(db.loads, again, earlier)
  }

  try db.loads.read(again, load => if load.strike is none {
    load.facts.contents.rewash_of()
  } else {
    none
  })
}
