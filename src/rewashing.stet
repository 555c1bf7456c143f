// Sending linen round again, once the lead has ordered it.
import calls
import server/backend { Tx }
import ./access
import ./state { Entry, State }
import ./survey { Load, Survey }
import ./timeline
import ./tunnel

// The loads that have been ordered rewashed, and haven't gone back in.
export query waiting(db: State) -> List<Load> {
  known = Survey(db)
  var loads = List<Load>()
  for number in Set.of(db.decisions.all().map(row => row.key().0)) {
    if db.verdict_on(number) is some(:rewash) and db.rewashed_as(number) is none {
      loads.push(known.load(db, number))
    }
  }

  loads
}

// Records that a load has gone in again, and returns the number that it has this time.
export mutation feed(edit db: State, edit tx: Tx, number: Int) -> Int {
  stamp = access.permit(tx, :log_loads)
  check_is_ready(db, number)
  db.add_load(Entry { at: timeline.next_time(db, tx.now), contents: :rewash(number) }, stamp)
}

fn check_is_ready(db: State, number: Int) {
  if db.rewashed_as(number) is some(again) {
    fail calls.invalid("Load {number} has already gone back in, as load {again}.")
  }

  if db.verdict_on(number) is not some(:rewash) {
    fail calls.invalid("The shift lead hasn't ordered a rewash of load {number}.")
  }

  if tunnel.compartment_of(timeline.inside(db), number) is some(compartment) {
    fail calls.invalid("Load {number} is still in compartment {compartment}.")
  }
}
