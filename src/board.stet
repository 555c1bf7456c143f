// What everyone watches: the tunnel as it is now.
import ../share/washer { compartment_count }
import ./state { State }
import ./survey { Load, Survey }
import ./tunnel

// What's in each compartment, from the first to the last.
export query compartments(db: State) -> List<Load?> {
  known = Survey(db)
  var loads = List<Load?>()
  for compartment in 1..=compartment_count {
    loads.push(tunnel.occupant(known.inside, compartment).map(number => known.load(db, number)))
  }

  loads
}
