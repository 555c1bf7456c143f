// The loads that are held, and the lead's decisions about them.
import calls { Seen }
import server/backend { Tx }
import ../share/fault { Fault }
import ../share/load { Case, Cause, Load, faults_holding }
import ./access
import ./meaning { is_held, is_held_by, latest_verdict }
import ./standing { Clearance, Facts, Verdict, grants }
import ./state { Decision, Note, State }
import ./survey { Survey, has_true_holds }

// All that the lead was shown for a decision. Many loads can share a fault, so each is here once.
pub data Review { cases: List<Case>, faults: Map<Int, Fault> }

pub type Choice = release | rewash

// Every held load, from any shift, in the order that they went in.
export query held(db: State) -> List<Load> {
  claim if succeeds {
    every number: Int {
      result.any(load => load.number == number) == is_held(db, number)
    }
  }

  claim if succeeds {
    every load in result { has_true_holds(db, load) }
  }

  known = Survey(db)
  known.held(db).map(number => known.load(db, number)).sorted_by(load => (load.at, load.number))
}

// These faults as they stand, by their numbers, for the lead to read before a decision.
export query reports(db: State, faults: List<Int>) -> Map<Int, Fault> {
  Map.of(faults, number => (number, db.fault(number).facts))
}

// The same for the faults that hold one load.
export query reports_holding(db: State, load: Int) -> Map<Int, Fault> {
  reports(db, faults_holding([Survey(db).load(db, load)]))
}

// The fault as the lead read it. That's none if they weren't shown it, or if it has changed since,
// unless it has only got shorter. No decision may end that fault's hold then.
pub fn report_as_shown(db: State, fault: Int, shown: Map<Int, Fault>) -> Fault? {
  claim (succeeds and result is not none) == meaning.was_shown(db.faults, fault, shown)
  claim if succeeds and result is not none { result == shown.get(fault) }

  report = try shown.get(fault)
  if report.covers(db.fault(fault).facts) { report } else { none }
}

fn has_changed(load: Int) -> Text {
  "Load {load} has changed since you chose it, so nothing was saved. Look again."
}

fn check_unchanged(seen: Case, load: Load) {
  Seen.of(seen).check_unchanged(Case.of(load), message: has_changed(load.number))
}

// Whether a clearance has the fault and the linen just as the lead was shown them.
spec fn is_as_reviewed(clearance: Clearance, case: Case, shown: Map<Int, Fault>) -> Bool {
  clearance.shown is some(facts)
    and shown.get(clearance.fault) == facts.report
    and case.linen == facts.linen
}

// Fails if the fault has changed since the lead was shown it, unless it has only got shorter.
fn clearance_for(db: State, case: Case, fault: Int, shown: Map<Int, Fault>) -> Clearance {
  claim if succeeds {
    result.fault == fault and is_as_reviewed(result, case, shown)
  }

  claim if succeeds {
    db.faults.row(fault) is some(saved)
      and (result.compartment, result.kind) == (saved.facts.compartment, saved.facts.kind)
  }

  claim if succeeds { meaning.was_shown(db.faults, fault, shown) }
  claim if succeeds and case.linen == meaning.linen_of(db.loads, case.number) {
    meaning.still_stands(db.loads, db.faults, case.number, result)
  }

  if report_as_shown(db, fault, shown) is some(report) and case.linen is some(linen) {
    return Clearance.of(fault, Facts { report, linen })
  }

  fail calls.invalid(has_changed(case.number))
}

// Fails unless the load is held, and all is as the lead was shown.
fn verdict_for(
  db: State,
  known: Survey,
  case: Case,
  shown: Map<Int, Fault>,
  choice: Choice,
) -> Verdict {
  proved require known.is_of(db.loads, db.faults)
  claim if succeeds {
    every cause: Cause { case.holds.has(cause) == is_held_by(db, case.number, cause) }
  }

  claim if succeeds {
    every cause in case.holds { meaning.was_shown(db.faults, cause.fault, shown) }
  }

  claim if succeeds and result is not :rewash {
    every cause: Cause {
      if meaning.was_touched(db.loads, db.faults, case.number, cause) {
        meaning.releases_from(result, db.loads, db.faults, case.number, cause)
      }
    }
  }

  claim if succeeds {
    every added: Clearance {
      if grants(result, added) and not grants(latest_verdict(db.decisions, case.number), added) {
        is_as_reviewed(added, case, shown)
      }
    }
  }

  load = known.load(db, case.number)
  check_unchanged(case, load)
  if load.status != :held { fail calls.invalid("Load {load.number} isn't held.") }
  clearances = load.holds.map(cause => clearance_for(db, case, cause.fault, shown))
  if choice == :rewash { return :rewash }
  released = standing.release(clearances, db.verdict_on(load.number))
  prove every i, cause in load.holds {
    grants(released, clearances[i])
      and meaning.releases_from(released, db.loads, db.faults, case.number, cause)
  }

  prove every cause: Cause {
    if meaning.was_touched(db.loads, db.faults, case.number, cause) and not load.holds.has(cause) {
      meaning.is_released_from(db, case.number, cause)
        and clearances.all(added => added.fault != cause.fault)
    }
  }

  released
}

// Decides on all of these loads, or on none of them.
export mutation decide(
  edit db: State,
  edit tx: Tx,
  seen: Seen<Review>,
  choice: Choice,
  note: Note,
) {
  claim if succeeds {
    every case in seen.value.cases { not is_held(db, case.number) }
  }

  // No hold ends that the lead wasn't shown.
  claim meaning.ends_only_shown_holds(old db, db, seen.value.faults)
  claim every load: Int {
    every cause: Cause {
      if is_held_by(old db, load, cause) and not is_held_by(db, load, cause) {
        any case in seen.value.cases { case.number == load and case.holds.has(cause) }
      }
    }
  }

  // Whatever a release adds has the fault and the linen just as the lead was shown them.
  claim every load: Int {
    every added: Clearance {
      if grants(latest_verdict(db.decisions, load), added)
          and not grants(latest_verdict(old db.decisions, load), added) {
        any case in seen.value.cases {
          case.number == load and is_as_reviewed(added, case, seen.value.faults)
        }
      }
    }
  }

  stamp = access.permit(tx, :decide)
  known = Survey(db)
  for done, case in seen.value.cases {
    invariant every i in 0..done {
      every cause: Cause { not is_held_by(db, seen.value.cases[i].number, cause) }
    }

    verdict = verdict_for(db, known, case, seen.value.faults, choice)
    db.add_decision(case.number, Decision { verdict, note, stamp })
  }
}

// Takes back the latest decision about a load, so that the faults which touched it hold it again.
export mutation take_back(edit db: State, edit tx: Tx, seen: Seen<Case>) {
  claim meaning.ends_only_shown_holds(old db, db, Map())

  stamp = access.permit(tx, :decide)
  load = Survey(db).load(db, seen.value.number)
  check_unchanged(seen.value, load)
  if db.verdict_on(load.number) is none | some(:undo) {
    fail calls.invalid("There's no decision to take back.")
  }

  if db.rewashed_as(load.number) is some(again) {
    fail calls.invalid("Load {load.number} has already gone back in, as load {again}.")
  }

  db.add_decision(load.number, Decision { verdict: :undo, note: "", stamp })
}
