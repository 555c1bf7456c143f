// The rules that every change has to pass, whichever mutation made it. If one is broken, nothing is
// saved. Each is a function in rules/, with its helpers below it, and state.tests breaks each one
// on purpose.
//
// `keeps_rule` is for a rule that no mutation can break, which is proved. `guard_rule` is for one
// that's checked at every change, and a `proved require` after it shows that the check is enough.
part of state

pub State is saved_state.Stored {
  keeps_members = true
  keeps_jobs = true
  staff_role = Role.lead.rank  // The lowest rank for an export that takes `Staff`.

  // If a change breaks several, the first one's message is shown.
  fn rules(before: State, after: State, edit tx: saved_state.Tx) {
    // A new table won't compile until it's listed here, as a reminder to give it rules.
    State {
      names: _,
      inviters: _,
      loads: _,
      faults: _,
      decisions: _,
      shifts: _,
      deliveries: _,
      sendings: _,
    } = after

    // rules/roles.stet
    only_operators_log_loads(before, after, edit tx)
    only_engineers_log_faults(before, after, edit tx)
    only_leads_decide(before, after, edit tx)
    only_operators_deliver(before, after, edit tx)

    // rules/people.stet
    only_leads_name_people(before, after, edit tx)
    invitations_are_from_leads(after, edit tx)

    // rules/shifts.stet
    only_leads_end_shifts_early(before, after, edit tx)
    only_leads_correct_starts(before, after, edit tx)
    shifts_stay_in_order(before, after, edit tx)

    // rules/writing.stet
    nothing_is_erased(before, after, edit tx)
    nobody_writes_as_another(before, after, edit tx)
    deliveries_stay_as_sent(before, after, edit tx)
    no_correction_makes_a_rewash(before, after, edit tx)

    // Every mutation leaves a sound log sound, which the other proofs rest on. Keep these two lines
    // here, since the prover hands the rules' own lines on to the mutations only if this has some.
    proved require if not tx.skips_proof and meaning.is_sound(before) { meaning.is_sound(after) }
    proved require if not tx.skips_proof and is_all_sound(before) {
      meaning.has_sound_deliveries(after)
    }

    // rules/rewashes.stet
    rewashes_need_orders(before, after, edit tx)
    no_rewash_gets_early(before, after, edit tx)
    only_leads_backdate_rewashes(before, after, edit tx)

    // rules/holds.stet
    only_leads_end_holds(before, after, edit tx)

    // rules/relabeling.stet
    only_leads_relabel(before, after, edit tx)

    // rules/deliveries.stet
    only_ready_loads_are_sent(before, after, edit tx)
    away_loads_stay_put(before, after, edit tx)
    away_linen_stays_out(before, after, edit tx)
  }
}

spec fn is_all_sound(db: State) -> Bool {
  meaning.is_sound(db) and meaning.has_sound_deliveries(db)
}
