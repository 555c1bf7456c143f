// The trips of some linen make one chain, so only one of them is its latest.
part of meaning

pub proof fn linen_has_one_latest_trip(db: State, load: Int, other: Int) {
  claim if is_sound(db)
      and is_latest_trip(db.loads, load)
      and is_latest_trip(db.loads, other)
      and first_wash(db.loads, load) == first_wash(db.loads, other) {
    load == other
  }

  an_earlier_trip_went_in_again(db, min(load, other), max(load, other))
}

proof fn an_earlier_trip_went_in_again(db: State, trip: Int, later: Int) {
  spec are_trips = is_sound(db)
    and has_linen(db.loads, trip)
    and has_linen(db.loads, later)
    and first_wash(db.loads, trip) == first_wash(db.loads, later)
  claim if are_trips and trip < later {
    any again: Int { again <= later and repeats(db.loads, again, trip) }
  }

  decreases max(0, later)

  if are_trips and trip < later and db.loads.row(later)?.facts.contents is some(:rewash(earlier)) {
    prove repeats(db.loads, later, earlier)
    an_earlier_trip_went_in_again(db, min(trip, earlier), max(trip, earlier))
  }
}

// No correction makes or unmakes a rewash.
pub spec fn keeps_rewashes(before: Loads, after: Loads) -> Bool {
  every number: Int {
    if before.row(number) is some(was) {
      after.row(number) is some(now)
        and now.facts.contents.rewash_of() == was.facts.contents.rewash_of()
    }
  }
}

// So a load has the linen of the same first wash, before a change and after it.
pub proof fn linen_follows_its_first_wash(before: State, after: State, load: Int) {
  require is_sound(before) and has_linen(before.loads, load)
  require keeps_rewashes(before.loads, after.loads)

  spec first = first_wash(before.loads, load)
  claim linen_of(before.loads, load) == linen_of(before.loads, first)
  claim linen_of(after.loads, load) == linen_of(after.loads, first)

  decreases max(0, load)

  if before.loads.row(load)?.facts.contents is some(:rewash(earlier)) {
    prove repeats(before.loads, load, earlier)
    linen_follows_its_first_wash(before, after, earlier)
  }
}

pub proof fn a_first_wash_has_its_own_linen(db: State, load: Int) {
  spec first = first_wash(db.loads, load)
  claim if is_sound(db) and has_linen(db.loads, load) {
    has_linen(db.loads, first) and db.loads.row(first)?.facts.contents is some(:linen(_))
  }

  decreases max(0, load)

  if is_sound(db)
      and has_linen(db.loads, load)
      and db.loads.row(load)?.facts.contents is some(:rewash(earlier)) {
    prove repeats(db.loads, load, earlier)
    a_first_wash_has_its_own_linen(db, earlier)
  }
}
