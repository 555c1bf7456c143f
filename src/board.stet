// What everyone watches: the tunnel as it is now.
import ../share/washer { compartment_count }
import ./meaning
import ./state { State }
import ./survey { Load, Survey }
import ./tunnel

// What's in each compartment, from the first to the last.
export query compartments(db: State) -> List<Load?> {
  spec pushes = meaning.all_pushes(db.loads)
  claim if succeeds { result.size == compartment_count }
  claim if succeeds {
    every i, shown in result {
      if i < pushes.size {
        shown is some(load)
          and load.number == pushes[pushes.size - 1 - i].load
          and load.has_true_holds(db)
      } else {
        shown is none
      }
    }
  }

  known = Survey(db)
  var loads = List<Load?>()
  for compartment in 1..=compartment_count {
    loads.push(tunnel.occupant(known.inside, compartment).map(number => known.load(db, number)))
  }

  loads
}
