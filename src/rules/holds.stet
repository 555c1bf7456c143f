// No hold ends except by a lead's hand.
part of state

fn only_leads_end_holds(before: State, after: State, edit tx: saved_state.Tx) {
  same_log = has_same_loads(before, after) and has_same_faults(before, after)
  is_allowed = is_lead(tx) or same_log or keeps_holds(before, after)
  tx.guard_rule(
    "no hold ends except by a lead's hand",
    is_allowed,
    message: "That would lift a hold, which only the shift lead can do. Ask them to make this change.",
  )

  // That check is proved to be enough, by a meaning of "held" that shares only `customer_key`.
  proof meaning.the_same_log_keeps_its_holds(before, after)
  proved require if not tx.skips_proof and is_allowed and not is_lead(tx) {
    meaning.no_hold_ends(before, after)
  }
}

// Each fault's hold on a load counts by itself, whatever else holds that load.
fn keeps_holds(before: State, after: State) -> Bool {
  claim result == meaning.no_hold_ends(before, after)

  still_held = Set.of(Survey(after).holds(after))
  Survey(before).holds(before).all(hold => still_held.has(hold))
}
