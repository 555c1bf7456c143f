// What everyone watches: the tunnel as it is now.
import server/backend { Now }
import ../share/load { Load }
import ../share/washer { compartment_count }
import ./meaning
import ./state { State }
import ./survey { Survey, has_true_holds }
import ./tunnel

// What's in each compartment, from the first to the last.
export query compartments(db: State) -> List<Load?> {
  spec pushes = meaning.all_pushes(db.loads)
  claim if succeeds { result.size == compartment_count }
  claim if succeeds {
    every i, shown in result {
      if i < pushes.size {
        shown is some(load)
          and load.number == pushes[pushes.size - 1 - i].load
          and has_true_holds(db, load)
      } else {
        shown is none
      }
    }
  }

  known = Survey(db)
  var loads = List<Load?>()
  for compartment in 1..=compartment_count {
    loads.push(tunnel.occupant(known.inside, compartment).map(number => known.load(db, number)))
  }

  loads
}

// The loads whose times are over a minute away, in the order that they went in. A fault can miss
// those.
export query future_loads(db: State, now: Now) -> List<Int> {
  claim succeeds and every number: Int {
    result.has(number)
      == (db.loads.row(number) is some(load) and load.strike is none and load.facts.at > now + 1m)
  }

  db.loads.all_by(it => it.order).after(now + 1m).keys()
}

// The shifts whose starts are over a minute away, the earliest first. New loads miss those.
export query future_shifts(db: State, now: Now) -> List<Int> {
  claim succeeds and every number: Int {
    result.has(number) == (db.shifts.row(number) is some(shift) and shift.start() > now + 1m)
  }

  db.shifts.all().keys().filter(number => db.start_of_shift(number) is some(at) and at > now + 1m)
}
