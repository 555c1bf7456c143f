// Which linen is in the tunnel now, on whichever of its trips.
import ./meaning { Loads }
import ./state { State }
import ./timeline

// Whether these are the latest trips of just the linen that's in the tunnel.
pub spec fn lists_linen_inside(inside: [Int], loads: Loads) -> Bool {
  opaque
  every load: Int {
    if meaning.is_latest_trip(loads, load) {
      inside.has(load) == meaning.is_linen_inside(loads, load)
    }
  }
}

// The latest trip of all the linen that's in the tunnel. Those are the loads inside, unless an
// earlier build let a rewash go in before its load was out.
pub fn linen_inside(db: State) -> List<Int> {
  claim if meaning.is_sound(db) { lists_linen_inside(result, db.loads) }

  pushes = timeline.inside(db)
  latest = pushes.map(push => db.latest_trip_of(push.load))
  prove every trip: Int {
    pushes.any(push => push.load == trip) == not meaning.is_out(db.loads, trip)
  }

  prove every push in pushes { meaning.is_logged(db.loads, push) }
  prove every other in latest {
    db.loads.row(other) is some(row)
      and row.strike is none
      and not meaning.went_in_again(db.loads, other)
  }

  prove every load: Int {
    every other in latest {
      if meaning.is_sound(db)
          and meaning.is_latest_trip(db.loads, load)
          and meaning.first_wash(db.loads, load) == meaning.first_wash(db.loads, other) {
        load == other
      }
    }
  } by {
    meaning.a_first_wash_has_its_own_linen(db, load)
    meaning.linen_has_one_latest_trip(db, load, other)
  }

  latest
}

// A load that's away, though this log has its linen in the tunnel.
pub fn away_inside(db: State) -> Int? {
  claim if meaning.is_sound(db) and meaning.has_sound_deliveries(db) {
    if result is some(load) {
      meaning.is_away(db.sendings, load) and meaning.is_linen_inside(db.loads, load)
    } else {
      meaning.no_away_linen_is_inside(db)
    }
  }

  linen_inside(db).first_where(number => db.away_on(number) is not none)
}
