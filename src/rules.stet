// The rules that every change has to pass, whichever mutation made it. If one is broken, nothing is
// saved. state.tests breaks each one on purpose.
part of state

pub State is saved_state.Stored {
  keeps_members = true
  keeps_jobs = true
  staff_role = Role.lead.rank  // The lowest rank for an export that takes `Staff`.

  fn rules(before: State, after: State, edit tx: saved_state.Tx) {
    State { names, inviters, loads, faults, decisions, shifts, deliveries, sendings } = after
    role = roles.with_rank(tx.role)
    is_lead = role == :lead

    // ## Proved for every mutation

    same_loads = loads.all_changes(before.loads, (_, _, _) => false)
    loads_by_operators = tx.keeps_rule(
      "only operators and leads log loads",
      same_loads or is_lead or role == :operator,
    )
    proved require loads_by_operators

    same_faults = faults.all_changes(before.faults, (_, _, _) => false)
    faults_by_engineers = tx.keeps_rule(
      "only engineers and leads log faults",
      same_faults or is_lead or role == :engineer,
    )
    proved require faults_by_engineers

    same_decisions = decisions.all_changes(before.decisions, (_, _, _) => false)
    decisions_by_leads =
      tx.keeps_rule("only a lead releases a load or orders a rewash", same_decisions or is_lead)
    proved require decisions_by_leads

    same_deliveries = deliveries.all_changes(before.deliveries, (_, _, _) => false)
      and sendings.all_changes(before.sendings, (_, _, _) => false)
    deliveries_by_operators = tx.keeps_rule(
      "only operators and leads send loads or mark them returned",
      same_deliveries or is_lead or role == :operator,
    )
    proved require deliveries_by_operators

    same_shifts = shifts.all_changes(before.shifts, (_, _, _) => false)
    may_start_shift = is_lead or before.is_shift_due(tx.now)
    handovers_by_leads =
      tx.keeps_rule("only a lead ends a shift early", same_shifts or may_start_shift)
    proved require handovers_by_leads

    same_starts = shifts.all_old_rows(before.shifts, _ => false)
    starts_by_leads = tx.keeps_rule("only a lead corrects a shift's start", same_starts or is_lead)
    proved require starts_by_leads

    is_all_kept = loads.all_changes(before.loads, (_, was, now) => is_kept(was, now, tx.user_id))
      and faults.all_changes(before.faults, (_, was, now) => is_kept(was, now, tx.user_id))
      and decisions.all_old_rows(before.decisions, _ => false)
      and shifts.all_changes(before.shifts, (_, was, now) => is_shift_kept(was, now, tx.user_id))
    nothing_erased =
      tx.keeps_rule("nothing is erased, and a correction keeps the original", is_all_kept)
    proved require nothing_erased

    // The rule above covers what's added to an entry that was already there.
    in_own_name =
      tx.keeps_rule("nobody writes in someone else's name", is_all_by(before, after, tx.user_id))
    proved require in_own_name

    are_as_sent = deliveries.all_old_rows(before.deliveries, _ => false)
      and sendings.all_changes(before.sendings, (key, was, now) => {
        is_as_sent(was, now, is_new_delivery(before, after, key.1), tx.user_id)
      })

    deliveries_stay = tx.keeps_rule("no delivery or return is changed or erased", are_as_sent)
    proved require deliveries_stay

    // Otherwise a correction could give a rewash a weight of its own, which would count twice.
    has_same_rewashes = loads.all_changes(before.loads, (_, was, now) => {
      was is none or was?.facts.contents.rewash_of() == now?.facts.contents.rewash_of()
    })

    rewashes_stay = tx.keeps_rule("no correction makes or unmakes a rewash", has_same_rewashes)
    proved require rewashes_stay

    // Linen goes round again only on the lead's order, and once for each. It's checked below too.
    proved require if not tx.skips_proof and meaning.is_sound(before) { meaning.is_sound(after) }

    // An away load is on one delivery, isn't struck out, and doesn't go in again. That's checked
    // too.
    spec was_sound = meaning.is_sound(before) and meaning.has_sound_deliveries(before)
    proved require if not tx.skips_proof and was_sound { meaning.has_sound_deliveries(after) }

    // ## Checked at every change

    same_names = names.all_changes(before.names, (_, _, _) => false)
    tx.guard_rule("only a lead names people", same_names or is_lead)
    tx.guard_rule(
      "no invitation outlasts its sender's time as a lead",
      inviters.all().to_list().all(((id, sender)) => {
        tx.members.get(id)?.invited != true or is_acting_lead(tx.members.get(sender))
      }),
    )

    // Otherwise a load could be in two shifts.
    are_shifts_in_order = shifts.all_changes(before.shifts, (number, _, _) => {
      follows_previous_shift(after, number) and follows_previous_shift(after, number + 1)
    })

    tx.guard_rule("no shift starts before the one before it", are_shifts_in_order)
    tx.guard_rule(
      "linen goes round again only on the lead's order",
      rewashes_are_ordered(before, after),
    )

    // A correction looks first, since its message names the loads. Recording an ordinary load skips
    // the search, unless the log was empty, as it is for the sample.
    moves_nothing = before.loads.size() > 0
      and loads.all_changes(before.loads, (_, was, now) => is_no_move_or_rewash(was, now))
    are_in_order = moves_nothing or rewashing.made_early(before, after) is none
    tx.guard_rule("no change puts a rewash in the tunnel before its load is out", are_in_order)
    proof meaning.more_pushes_make_no_rewash_early(before.loads, after.loads)
    proved require if not tx.skips_proof and are_in_order {
      meaning.no_rewash_gets_early(before.loads, after.loads)
    }

    follows_orders = loads.all_changes(before.loads, (_, was, now) => {
      not is_moved_before_its_order(before, was?.facts, now?.facts)
    })

    tx.guard_rule(
      "only a lead moves a rewash to before it was ordered",
      is_lead or follows_orders,
      message: "Only the shift lead can move a rewash to before it was ordered. Ask them to make this change.",
    )

    may_be_saved = is_lead or (same_loads and same_faults) or keeps_holds(before, after)
    tx.guard_rule(
      "no hold ends except by a lead's hand",
      may_be_saved,
      message: "That would lift a hold, which only the shift lead can do. Ask them to make this change.",
    )

    // That check is proved to be enough, by a meaning of "held" that shares only `customer_key`.
    proof meaning.the_same_log_keeps_its_holds(before, after)
    proved require if not tx.skips_proof and may_be_saved and not is_lead {
      meaning.no_hold_ends(before, after)
    }

    same_contents = loads.all_changes(before.loads, (_, was, now) => {
      was is none or was?.facts.contents == now?.facts.contents
    })

    may_relabel = is_lead or same_contents or keeps_linen_back(before, after)
    tx.guard_rule(
      "only a lead changes linen that's held or waiting for a rewash",
      may_relabel,
      message: "This linen is held or waiting for a rewash, so only the shift lead can change its customer, kind or weight. Ask them to make this change.",
    )

    proof meaning.the_same_contents_keep_linen_back(before, after)
    proved require if not tx.skips_proof
        and may_relabel
        and not is_lead
        and meaning.is_sound(before) {
      meaning.kept_back_linen_stays(before, after)
    }

    // The sample is a whole shift in one change, with a fault that's found after a delivery.
    sends_nothing = sendings.all_changes(before.sendings, (_, was, _) => was is not none)
    sends_only_ready = before.loads.size() == 0 or sends_nothing or sends_ready_loads(before, after)
    tx.guard_rule("only a load that's ready is sent", sends_only_ready)
    proved require if not tx.skips_proof
        and sends_only_ready
        and before.loads.size() > 0
        and meaning.is_sound(before) {
      meaning.sends_only_ready_loads(before, after)
    }

    // A correction and a rewash look first, since their messages name the load.
    is_outside = whereabouts.away_inside(after) is none
    tx.guard_rule("no linen is both away and in the tunnel", is_outside)
    proved require if not tx.skips_proof and is_outside and was_sound {
      meaning.no_away_linen_is_inside(after)
    }

    tx.guard_rule(
      "an away load isn't struck out, and doesn't go in again",
      leaves_away_loads(before, after),
    )

    may_relabel_away = is_lead or keeps_away_linen(before, after)
    tx.guard_rule(
      "only a lead changes linen that's away",
      may_relabel_away,
      message: "This linen is away on a delivery, so only the shift lead can change its customer, kind or weight. Ask them to make this change.",
    )

    proved require if not tx.skips_proof and may_relabel_away and not is_lead and was_sound {
      meaning.away_linen_stays(before, after)
    }
  }
}

fn is_acting_lead(member: members.Member?) -> Bool {
  member is some(found) and roles.with_rank(found.role) == :lead and not found.disabled
}

fn is_kept<T: Equal>(was: Record<T>?, now: Record<T>?, writer: Str) -> Bool {
  earlier = was else return true
  now is some(record) and record.follows(earlier, writer)
}

// All that can be added to a shift is corrections to its start, and a new one has none.
fn is_shift_kept(was: Shift?, now: Shift?, writer: Str) -> Bool {
  shift = now else return false
  earlier = was else return shift.corrections.is_empty()
  shift.handover == earlier.handover
    and shift.start_record().follows(earlier.start_record(), writer)
}

fn follows_previous_shift(db: State, number: Int) -> Bool {
  previous = db.start_of_shift(number - 1) else return true
  start = db.start_of_shift(number) else return true
  previous <= start
}

fn is_all_by(before: State, after: State, writer: Str) -> Bool {
  after.loads.all_changes(before.loads, (_, was, now) => is_old_or_by(was, now, writer))
    and after.faults.all_changes(before.faults, (_, was, now) => is_old_or_by(was, now, writer))
    and after.decisions.all_new_values(before.decisions, made => made.stamp.by, id => id == writer)
    and after.shifts.all_new_values(before.shifts, shift => shift.started.by, id => id == writer)
    and after.deliveries.all_new_values(
      before.deliveries,
      sent => sent.stamp.by,
      id => id == writer,
    )
}

fn is_new_delivery(before: State, after: State, number: Int) -> Bool {
  after.deliveries.has(number) and not before.deliveries.has(number)
}

// A load joins a delivery only as that's made. All that can then be added is one return, in
// `writer`'s name.
fn is_as_sent(was: Sending?, now: Sending?, is_new: Bool, writer: Str) -> Bool {
  sent = now else return false
  is_own = sent.return_made is none or sent.return_made?.stamp.by == writer
  earlier = was else return is_new and is_own
  earlier.return_made is none and sent.linen == earlier.linen and is_own
}

fn is_old_or_by<T>(was: Record<T>?, now: Record<T>?, writer: Str) -> Bool {
  was is not none or (now is some(record) and record.is_all_by(writer))
}

// This could be broken by a change to a rewash, to the load that it repeats, or to that load's
// decisions.
fn rewashes_are_ordered(before: State, after: State) -> Bool {
  loads_agree = after.loads.all_changes(before.loads, (number, _, load) => {
    if load?.facts.contents is some(:rewash(earlier)) {
      if earlier >= number or is_rewashed_unordered(after, earlier) { return false }
    }

    not is_rewashed_unordered(after, number)
  })

  loads_agree
    and after.decisions.all_changes(
      before.decisions,
      (key, _, _) => not is_rewashed_unordered(after, key.0),
    )
}

fn is_rewashed_unordered(db: State, number: Int) -> Bool {
  is_ordered = db.loads.get(number) is some(load)
    and load.strike is none
    and db.verdict_on(number) is some(:rewash)
  db.loads.count_by(it => it.rewash_of, number) > 0 and not is_ordered
}

fn is_no_move_or_rewash(was: Record<Entry>?, now: Record<Entry>?) -> Bool {
  load = now else return false
  earlier = was else return load.facts.contents is not :rewash(_)
  load.facts.at == earlier.facts.at
    and (load.strike is none) == (earlier.strike is none)
    and load.facts.contents.rewash_of() == earlier.facts.contents.rewash_of()
}

// An order can't be taken back once its rewash has gone in, so it's that load's last decision.
fn is_moved_before_its_order(db: State, was: Entry?, now: Entry?) -> Bool {
  was is some(entry)
    and entry.contents is :rewash(earlier)
    and now?.at is some(at)
    and at != entry.at
    and db.decisions_on(earlier).last() is some(order)
    and at < order.stamp.at
}

// Each fault's hold on a load counts by itself, whatever else holds that load.
fn keeps_holds(before: State, after: State) -> Bool {
  claim result == meaning.no_hold_ends(before, after)

  still_held = Set.of(Survey(after).holds(after))
  Survey(before).holds(before).all(hold => still_held.has(hold))
}

fn keeps_linen_back(before: State, after: State) -> Bool {
  claim if meaning.is_sound(before) { result == meaning.kept_back_linen_stays(before, after) }

  kept_back = Survey(before).held(before) + rewashing.waiting_numbers(before)
  kept_back.all(load => has_same_linen(before, after, load))
}

fn has_same_linen(before: State, after: State, load: Int) -> Bool {
  claim result == meaning.keeps_its_linen(before.loads, after.loads, load)

  was = before.linen_of(load) else return true
  after.linen_of(load) is some(now) and now.is_same_as(was)
}

fn sends_ready_loads(before: State, after: State) -> Bool {
  claim if result and meaning.is_sound(before) and after.sendings.has_same_origin(before.sendings) {
    meaning.sends_only_ready_loads(before, after)
  }

  sent = after.sendings.all_by(it => it.delivery).after(before.deliveries.size()).keys()
  were_ready = Set.of(ready.among(before, sent.map(key => key.0)))
  after.sendings.all_changes(before.sendings, (key, was, _) => {
    was is not none or were_ready.has(key.0)
  })
}

fn leaves_away_loads(before: State, after: State) -> Bool {
  after.loads.all_changes(before.loads, (number, _, now) => {
    load = now else return false
    if load.strike is not none { return after.away_on(number) is none }
    earlier = load.facts.contents.rewash_of() else return true
    after.away_on(earlier) is none
  })
}

fn keeps_away_linen(before: State, after: State) -> Bool {
  spec is_fair = meaning.is_sound(before)
    and meaning.has_sound_deliveries(before)
    and meaning.keeps_rewashes(before.loads, after.loads)
    and after.loads.has_same_origin(before.loads)
  claim if is_fair and result { meaning.away_linen_stays(before, after) }

  is_kept = changed_loads(before, after).all(number => is_same_if_away(before, after, number))
  prove every number: Int {
    if is_fair and is_kept and before.loads.row(number) != after.loads.row(number) {
      stays_if_away(before, after, number)
    }
  }

  prove every load: Int {
    if is_fair and is_kept and meaning.is_away(before.sendings, load) {
      meaning.keeps_its_linen(before.loads, after.loads, load)
    }
  } by {
    if is_fair and is_kept and meaning.is_away(before.sendings, load) {
      first = meaning.first_wash(before.loads, load)
      meaning.a_first_wash_has_its_own_linen(before, load)
      meaning.linen_follows_its_first_wash(before, after, load)
      prove meaning.first_wash(before.loads, first) == first
      prove meaning.keeps_its_linen(before.loads, after.loads, first)
    }
  }

  is_kept
}

fn changed_loads(before: State, after: State) -> Set<Int> {
  claim if after.loads.has_same_origin(before.loads) {
    every number: Int {
      result.has(number) or before.loads.row(number) == after.loads.row(number)
    }
  }

  var numbers = Set<Int>()
  _ = after.loads.all_changes(before.loads, (number, _, _) => {
    _ = numbers.add(number)
    true
  })

  // A proof doesn't know which rows a closure is called on, so this checks that.
  if not after.loads.all_changes(before.loads, (number, _, _) => numbers.has(number)) {
    panic("a changed load was left out")
  }

  numbers
}

// A load keeps its linen if that's away, on whichever trip.
spec fn stays_if_away(before: State, after: State, number: Int) -> Bool {
  opaque
  if meaning.is_sound(before)
      and meaning.has_sound_deliveries(before)
      and meaning.has_linen(before.loads, number) {
    every trip: Int {
      if meaning.is_away(before.sendings, trip)
          and meaning.first_wash(before.loads, trip) == meaning.first_wash(before.loads, number) {
        meaning.keeps_its_linen(before.loads, after.loads, number)
      }
    }
  }
}

fn is_same_if_away(before: State, after: State, number: Int) -> Bool {
  claim if result { stays_if_away(before, after, number) }

  latest = before.latest_trip_of(number)
  prove every trip: Int {
    if meaning.is_sound(before)
        and meaning.has_linen(before.loads, number)
        and meaning.is_latest_trip(before.loads, trip)
        and meaning.first_wash(before.loads, trip) == meaning.first_wash(before.loads, number) {
      trip == latest
    }
  } by {
    meaning.linen_has_one_latest_trip(before, trip, latest)
  }

  before.away_on(latest) is none or has_same_linen(before, after, number)
}
