// Only a lead changes the customer, kind or weight of linen that's held, waiting for a rewash or
// away.
part of state

// It takes two guards, so that the refusal can say why. Linen that's both held and away is refused
// as held.
fn only_leads_relabel(before: State, after: State, edit tx: saved_state.Tx) {
  if is_lead(tx) { return }

  same_contents = after.loads.all_changes(before.loads, (_, was, now) => {
    was is none or was?.facts.contents == now?.facts.contents
  })

  kept_back_stays = same_contents or keeps_linen_back(before, after)
  tx.guard_rule(
    "only a lead changes linen that's held or waiting for a rewash",
    kept_back_stays,
    message: "This linen is held or waiting for a rewash, so only the shift lead can change its customer, kind or weight. Ask them to make this change.",
  )

  away_stays = keeps_away_linen(before, after)
  tx.guard_rule(
    "only a lead changes linen that's away",
    away_stays,
    message: "This linen is away on a delivery, so only the shift lead can change its customer, kind or weight. Ask them to make this change.",
  )

  proof meaning.the_same_contents_keep_linen_back(before, after)
  proved require if not tx.skips_proof and kept_back_stays and meaning.is_sound(before) {
    meaning.kept_back_linen_stays(before, after)
  }

  proved require if not tx.skips_proof and away_stays and is_all_sound(before) {
    meaning.away_linen_stays(before, after)
  }
}

fn has_same_linen(before: State, after: State, load: Int) -> Bool {
  claim result == meaning.keeps_its_linen(before.loads, after.loads, load)

  was = before.linen_of(load) else return true
  after.linen_of(load) is some(now) and now.is_same_as(was)
}

// ## Linen that's held or waiting

fn keeps_linen_back(before: State, after: State) -> Bool {
  claim if meaning.is_sound(before) { result == meaning.kept_back_linen_stays(before, after) }

  kept_back = Survey(before).held(before) + rewashing.waiting_numbers(before)
  kept_back.all(load => has_same_linen(before, after, load))
}

// ## Linen that's away

fn keeps_away_linen(before: State, after: State) -> Bool {
  spec is_fair = meaning.is_sound(before)
    and meaning.has_sound_deliveries(before)
    and meaning.keeps_rewashes(before.loads, after.loads)
    and after.loads.has_same_origin(before.loads)
  claim if is_fair and result { meaning.away_linen_stays(before, after) }

  all_stay = changed_loads(before, after).all(number => is_same_if_away(before, after, number))
  prove every number: Int {
    if is_fair and all_stay and before.loads.row(number) != after.loads.row(number) {
      stays_if_away(before, after, number)
    }
  }

  prove every load: Int {
    if is_fair and all_stay and meaning.is_away(before.sendings, load) {
      meaning.keeps_its_linen(before.loads, after.loads, load)
    }
  } by {
    if is_fair and all_stay and meaning.is_away(before.sendings, load) {
      first = meaning.first_wash(before.loads, load)
      meaning.a_first_wash_has_its_own_linen(before, load)
      meaning.linen_follows_its_first_wash(before, after, load)
      prove meaning.first_wash(before.loads, first) == first
      prove meaning.keeps_its_linen(before.loads, after.loads, first)
    }
  }

  all_stay
}

fn changed_loads(before: State, after: State) -> Set<Int> {
  claim if after.loads.has_same_origin(before.loads) {
    every number: Int {
      result.has(number) or before.loads.row(number) == after.loads.row(number)
    }
  }

  var numbers = Set<Int>()
  _ = after.loads.all_changes(before.loads, (number, _, _) => {
    _ = numbers.add(number)
    true
  })

  // A proof doesn't know which rows a closure is called on, so this checks that.
  if not after.loads.all_changes(before.loads, (number, _, _) => numbers.has(number)) {
    panic("a changed load was left out")
  }

  numbers
}

// A load keeps its linen if that's away, on whichever trip.
spec fn stays_if_away(before: State, after: State, number: Int) -> Bool {
  opaque
  if meaning.is_sound(before)
      and meaning.has_sound_deliveries(before)
      and meaning.has_linen(before.loads, number) {
    every trip: Int {
      if meaning.is_away(before.sendings, trip)
          and meaning.first_wash(before.loads, trip) == meaning.first_wash(before.loads, number) {
        meaning.keeps_its_linen(before.loads, after.loads, number)
      }
    }
  }
}

fn is_same_if_away(before: State, after: State, number: Int) -> Bool {
  claim if result { stays_if_away(before, after, number) }

  latest = before.latest_trip_of(number)
  prove every trip: Int {
    if meaning.is_sound(before)
        and meaning.has_linen(before.loads, number)
        and meaning.is_latest_trip(before.loads, trip)
        and meaning.first_wash(before.loads, trip) == meaning.first_wash(before.loads, number) {
      trip == latest
    }
  } by {
    meaning.linen_has_one_latest_trip(before, trip, latest)
  }

  before.away_on(latest) is none or has_same_linen(before, after, number)
}
