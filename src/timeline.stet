// Reads stretches of the log as pushes, so that no question needs the whole history.
import ../share/span { Span }
import ../share/washer { compartment_count }
import ./state { State }
import ./tunnel { Push }

fn push_of(place: (Moment, Int)) -> Push { Push { at: place.0, load: place.1 } }

// The pushes of the loads that are in the tunnel now.
pub fn inside(db: State) -> List<Push> {
  newest = db.loads.all_by(it => it.order).reversed().limit(compartment_count)
  newest.map(row => push_of(row.walk_key())).reversed()
}

// When a load that's recorded now goes in. It's behind all the others, even if the server's clock
// has been set back.
pub fn next_time(db: State, now: Moment) -> Moment {
  if inside(db).last() is some(newest) and newest.at > now { newest.at } else { now }
}

// The pushes of every load that was in the tunnel at some time in a span.
pub fn around(db: State, during: Span) -> List<Push> {
  earlier = db.loads.all_by(it => it.order).before(during.start).reversed().limit(compartment_count)
  var pushes = earlier.map(row => push_of(row.walk_key())).reversed()
  for row in db.loads.all_by(it => it.order).from(during.start) {
    push = push_of(row.walk_key())
    if during.ends_before(push.at) { break }
    pushes.push(push)
  }

  pushes
}

// The push that took a load in, and those that have moved it since, up to the one that took it out.
pub fn starting_with(db: State, first: Push) -> List<Push> {
  following = db.loads.all_by(it => it.order).from((first.at, first.load))
  following.limit(compartment_count + 1).map(row => push_of(row.walk_key()))
}
