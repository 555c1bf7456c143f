// The rules about washing linen again. All are checked at every change.
part of state

// rules.stet also proves this, as part of `meaning.is_sound`. That proof takes the log to be sound
// already, which nothing shows of rows that an earlier build saved, so this checks it too.
fn rewashes_need_orders(before: State, after: State, edit tx: saved_state.Tx) {
  tx.guard_rule(
    "linen goes round again only on the lead's order",
    rewashes_are_ordered(before, after),
  )
}

// This could be broken by a change to a rewash, to the load that it repeats, or to that load's
// decisions.
fn rewashes_are_ordered(before: State, after: State) -> Bool {
  loads_agree = after.loads.all_changes(before.loads, (number, _, load) => {
    if load?.facts.contents is some(:rewash(earlier)) {
      if earlier >= number or is_rewashed_unordered(after, earlier) { return false }
    }

    not is_rewashed_unordered(after, number)
  })

  loads_agree
    and after.decisions.all_changes(
      before.decisions,
      (key, _, _) => not is_rewashed_unordered(after, key.0),
    )
}

fn is_rewashed_unordered(db: State, number: Int) -> Bool {
  is_ordered = db.loads.get(number) is some(load)
    and load.strike is none
    and db.verdict_on(number) is some(:rewash)
  db.loads.count_by(it => it.rewash_of, number) > 0 and not is_ordered
}

// A correction looks first, since its message names the loads.
fn no_rewash_gets_early(before: State, after: State, edit tx: saved_state.Tx) {
  // Recording an ordinary load skips the search, unless the log was empty, as it is for the sample.
  moves_nothing = before.loads.size() > 0
    and after.loads.all_changes(before.loads, (_, was, now) => is_no_move_or_rewash(was, now))
  are_in_order = moves_nothing or rewashing.made_early(before, after) is none
  tx.guard_rule("no change puts a rewash in the tunnel before its load is out", are_in_order)

  proof meaning.more_pushes_make_no_rewash_early(before.loads, after.loads)
  proved require if not tx.skips_proof and are_in_order {
    meaning.no_rewash_gets_early(before.loads, after.loads)
  }
}

fn is_no_move_or_rewash(was: Record<Entry>?, now: Record<Entry>?) -> Bool {
  load = now else return false
  earlier = was else return load.facts.contents is not :rewash(_)
  load.facts.at == earlier.facts.at
    and (load.strike is none) == (earlier.strike is none)
    and load.facts.contents.rewash_of() == earlier.facts.contents.rewash_of()
}

// A lead may, since an order is sometimes spoken first and logged later.
fn only_leads_backdate_rewashes(before: State, after: State, edit tx: saved_state.Tx) {
  follows_orders = after.loads.all_changes(before.loads, (_, was, now) => {
    not is_moved_before_its_order(before, was?.facts, now?.facts)
  })

  tx.guard_rule(
    "only a lead moves a rewash to before it was ordered",
    is_lead(tx) or follows_orders,
    message: "Only the shift lead can move a rewash to before it was ordered. Ask them to make this change.",
  )
}

// An order can't be taken back once its rewash has gone in, so it's that load's last decision.
fn is_moved_before_its_order(db: State, was: Entry?, now: Entry?) -> Bool {
  was is some(entry)
    and entry.contents is :rewash(earlier)
    and now?.at is some(at)
    and at != entry.at
    and db.decisions_on(earlier).last() is some(order)
    and at < order.stamp.at
}
