// The loads that are held, and the lead's decisions about them.
import calls { Seen }
import server/backend { Tx }
import ../share/linen { Linen }
import ./access
import ./meaning { is_held, is_held_by }
import ./standing { Cause, Verdict }
import ./state { Decision, Note, State }
import ./survey { Load, Survey }

// What a decision about a load depends on. The page sends this back as the lead saw it, so nobody
// releases a load from a fault that they haven't seen.
pub data Case { number: Int, linen: Linen?, holds: List<Cause>, decisions: Int }

pub type Choice = release | rewash

// Every held load, from any shift, in the order that they went in.
export query held(db: State) -> List<Load> {
  claim if succeeds {
    every number: Int {
      result.any(load => load.number == number) == is_held(db, number)
    }
  }

  claim if succeeds {
    every load in result { load.has_true_holds(db) }
  }

  known = Survey(db)
  known.held(db).map(number => known.load(db, number)).sorted_by(load => (load.at, load.number))
}

fn check_unchanged(seen: Case, load: Load) {
  current = Case {
    number: load.number,
    linen: load.linen,
    holds: load.holds,
    decisions: load.decisions,
  }

  message = "Load {load.number} has changed since you chose it, so nothing was saved. Look again."
  Seen.of(seen).check_unchanged(current, message: message)
}

// Decides on all of these loads, or on none of them.
export mutation decide(
  edit db: State,
  edit tx: Tx,
  seen: Seen<List<Case>>,
  choice: Choice,
  note: Note,
) {
  claim if succeeds {
    every case in seen.value { not is_held(db, case.number) }
  }

  // No hold ends that the lead wasn't shown.
  claim every load: Int {
    every cause: Cause {
      if is_held_by(old db, load, cause) and not is_held_by(db, load, cause) {
        any case in seen.value { case.number == load and case.holds.has(cause) }
      }
    }
  }

  stamp = access.permit(tx, :decide)
  known = Survey(db)
  for done, case in seen.value {
    invariant every i in 0..done {
      every cause: Cause { not is_held_by(db, seen.value[i].number, cause) }
    }

    load = known.load(db, case.number)
    check_unchanged(case, load)
    if load.status != :held { fail calls.invalid("Load {load.number} isn't held.") }
    verdict: Verdict = match choice {
      :release => standing.release(load.causes, db.verdict_on(load.number))
      :rewash => :rewash
    }

    db.add_decision(load.number, Decision { verdict, note, stamp })
  }
}

// Takes back the latest decision about a load, so that the faults which touched it hold it again.
export mutation take_back(edit db: State, edit tx: Tx, seen: Seen<Case>) {
  stamp = access.permit(tx, :decide)
  load = Survey(db).load(db, seen.value.number)
  check_unchanged(seen.value, load)
  if db.verdict_on(load.number) is none | some(:undo) {
    fail calls.invalid("There's no decision to take back.")
  }

  if db.rewashed_as(load.number) is some(again) {
    fail calls.invalid("Load {load.number} has already gone back in, as load {again}.")
  }

  db.add_decision(load.number, Decision { verdict: :undo, note: "", stamp })
}
