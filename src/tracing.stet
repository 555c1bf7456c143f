// Whose linen each fault touched.
import ../share/fault { Fault }
import ../share/span { Span }
import ../share/washer { Compartment }
import ./state { State }
import ./survey { Load, Survey }

// How much linen a fault touched, and whose.
pub data Reach { loads: Int, held: Int, customers: List<Text> }

pub data TracedFault { key number: Int, report: Fault, reach: Reach }

// `next` is what to pass as `before` for the following page, if there is one.
pub data FaultPage { faults: List<TracedFault>, next: Text? }

const page_size = 50

fn Reach.of(loads: [Load]) -> Reach {
  var customers = List<Text>()
  for load in loads {
    if load.linen is some(linen) and not customers.has(linen.customer) {
      customers.push(linen.customer)
    }
  }

  Reach { loads: loads.size, held: loads.count(load => load.status == :held), customers }
}

fn traced(db: State, known: Survey, number: Int) -> TracedFault {
  report = db.fault(number).facts
  reach = Reach.of(known.linen_in(db, report.compartment, report.during))
  TracedFault { number, report, reach }
}

// The most recently recorded come first.
export query faults(db: State, before: Text?) -> FaultPage {
  known = Survey(db)
  page = db.faults.all()
    .reversed()
    .page(before else "", page_size, (number, _) => traced(db, known, number))
  FaultPage { faults: page.items, next: page.next }
}

// All that's known about one fault.
pub data FaultFile { report: Fault, loads: List<Load> }

export query fault_file(db: State, number: Int) -> FaultFile {
  report = db.fault(number).facts
  FaultFile { report, loads: Survey(db).linen_in(db, report.compartment, report.during) }
}

// What a fault would touch, for an engineer who is still filling it in.
export query preview(db: State, compartment: Compartment, during: Span) -> Reach {
  Reach.of(Survey(db).linen_in(db, compartment, during))
}
