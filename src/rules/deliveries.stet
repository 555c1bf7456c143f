// The rules about what's sent, and the linen that's away. All are checked at every change.
part of state

fn only_ready_loads_are_sent(before: State, after: State, edit tx: saved_state.Tx) {
  // The sample is a whole shift in one change, with a fault that's found after a delivery.
  sends_nothing = after.sendings.all_changes(before.sendings, (_, was, _) => was is not none)
  sends_only_ready = before.loads.size() == 0 or sends_nothing or sends_ready_loads(before, after)
  tx.guard_rule("only a load that's ready is sent", sends_only_ready)
  proved require if not tx.skips_proof
      and sends_only_ready
      and before.loads.size() > 0
      and meaning.is_sound(before) {
    meaning.sends_only_ready_loads(before, after)
  }
}

fn sends_ready_loads(before: State, after: State) -> Bool {
  claim if result and meaning.is_sound(before) and after.sendings.has_same_origin(before.sendings) {
    meaning.sends_only_ready_loads(before, after)
  }

  sent = after.sendings.all_by(it => it.delivery).after(before.deliveries.size()).keys()
  were_ready = Set.of(ready.among(before, sent.map(key => key.0)))
  after.sendings.all_changes(before.sendings, (key, was, _) => {
    was is not none or were_ready.has(key.0)
  })
}

// rules.stet also proves this, as part of `meaning.has_sound_deliveries`. That proof takes the log
// to be sound already, which nothing shows of rows that an earlier build saved. This check takes
// nothing for granted, so it guards such a log too.
fn away_loads_stay_put(before: State, after: State, edit tx: saved_state.Tx) {
  tx.guard_rule(
    "an away load isn't struck out, and doesn't go in again",
    leaves_away_loads(before, after),
  )
}

fn leaves_away_loads(before: State, after: State) -> Bool {
  after.loads.all_changes(before.loads, (number, _, now) => {
    load = now else return false
    if load.strike is not none { return after.away_on(number) is none }
    earlier = load.facts.contents.rewash_of() else return true
    after.away_on(earlier) is none
  })
}

// A correction and a rewash look first, since their messages name the load.
fn away_linen_stays_out(before: State, after: State, edit tx: saved_state.Tx) {
  is_outside = whereabouts.away_inside(after) is none
  tx.guard_rule("no linen is both away and in the tunnel", is_outside)

  proved require if not tx.skips_proof and is_outside and is_all_sound(before) {
    meaning.no_away_linen_is_inside(after)
  }
}
