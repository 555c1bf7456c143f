// Whose linen each fault touched.
import server/backend { Now }
import ../share/fault { Fault }
import ../share/linen { distinct_customers }
import ../share/load { Cause, Load }
import ../share/span { Span }
import ../share/tally { Tally }
import ../share/washer { Compartment }
import ./faults { through_last_minute }
import ./history { History }
import ./meaning
import ./recalls { Recall }
import ./records { Record }
import ./state { State }
import ./survey { Survey, has_true_recall }
import ./totals

// How much linen a fault touched, and whose.
pub data Reach { loads: Int, held: Int, away: Int, customers: List<Text> }

pub data TracedFault { key number: Int, report: Fault, is_struck: Bool, reach: Reach }

// `next` is what to pass as `before` for the following page, if there is one.
pub data FaultPage { faults: List<TracedFault>, next: Text? }

const page_size = 50

fn Reach.of(loads: [Load]) -> Reach {
  names = loads.filter_map(load => load.linen?.customer)
  customers = distinct_customers(names).values().map(name => Text(name))
  Reach {
    loads: loads.size,
    held: loads.count(load => load.status == :held),
    away: loads.count(load => load.away_on is not none),
    customers,
  }
}

fn loads_touched(db: State, known: Survey, saved: Record<Fault>) -> List<Load> {
  proved require known.is_of(db.loads, db.faults)
  claim if succeeds {
    every load in result { has_true_recall(db, load) }
  }

  if saved.strike is not none { return [] }
  known.linen_in(db, saved.facts.compartment, saved.facts.during)
}

fn traced(db: State, known: Survey, number: Int) -> TracedFault {
  proved require known.is_of(db.loads, db.faults)

  saved = db.fault(number)
  reach = Reach.of(loads_touched(db, known, saved))
  TracedFault { number, report: saved.facts, is_struck: saved.strike is not none, reach }
}

// The faults that are still going on.
export query ongoing(db: State) -> List<TracedFault> {
  known = Survey(db)
  var found = List<TracedFault>()
  for row in db.faults.all() {
    if row.read(saved => saved.strike is none and saved.facts.during.end is none) {
      found.push(traced(db, known, row.key()))
    }
  }

  found
}

// The most recently recorded come first.
export query faults(db: State, before: Text?) -> FaultPage {
  known = Survey(db)
  page = db.faults.all().reversed().page(before else "", page_size, (number, _) => number)
  FaultPage { faults: page.items.map(number => traced(db, known, number)), next: page.next }
}

// All that's known about one fault.
pub data FaultFile {
  history: History<Fault>,
  loads: List<Load>,
  tallies: List<Tally>,
  recalls: List<Recall>,
}

export query fault_file(db: State, number: Int) -> FaultFile {
  // It has every load of linen that the fault touched, and no other.
  claim if succeeds and meaning.is_sound(db) and db.faults.row(number) is some(report) {
    cause = Cause { fault: number, compartment: report.facts.compartment, kind: report.facts.kind }
    every load: Int {
      result.loads.any(shown => shown.number == load)
        == (meaning.has_linen(db.loads, load)
          and meaning.was_touched(db.loads, db.faults, load, cause))
    }
  }

  // Its recalls are just those among them.
  claim if succeeds {
    every load: Int {
      result.recalls.any(recall => recall.load.number == load)
        == (result.loads.any(shown => shown.number == load) and meaning.is_to_recall(db, load))
    }
  }

  (saved, known) = (db.fault(number), Survey(db))
  loads = loads_touched(db, known, saved)

  // A long fault can touch the same linen twice.
  first_washes = Map.of(loads, load => (db.first_wash_of(load.number), ())).keys()
  FaultFile {
    history: history.of(db, saved, report => report),
    loads,
    tallies: totals.of(db, known, first_washes),
    recalls: recalls.among(db, loads),
  }
}

// What a fault would touch, for an engineer who is still filling it in. `is_until_given` is false
// for a correction that leaves Until alone.
export query preview(
  db: State,
  now: Now,
  compartment: Compartment,
  during: Span,
  is_until_given: Bool = true,
) -> Reach {
  covered = if is_until_given { through_last_minute(during, now) } else { during }
  Reach.of(Survey(db).linen_in(db, compartment, covered))
}
