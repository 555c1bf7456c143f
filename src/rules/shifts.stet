// The rules about shifts.
part of state

fn only_leads_end_shifts_early(before: State, after: State, edit tx: saved_state.Tx) {
  same_shifts = after.shifts.all_changes(before.shifts, (_, _, _) => false)
  may_start_shift = is_lead(tx) or before.is_shift_due(tx.now)
  is_obeyed = tx.keeps_rule("only a lead ends a shift early", same_shifts or may_start_shift)
  proved require is_obeyed
}

fn only_leads_correct_starts(before: State, after: State, edit tx: saved_state.Tx) {
  same_starts = after.shifts.all_old_rows(before.shifts, _ => false)
  is_obeyed = tx.keeps_rule("only a lead corrects a shift's start", same_starts or is_lead(tx))
  proved require is_obeyed
}

// Otherwise a load could be in two shifts.
fn shifts_stay_in_order(before: State, after: State, edit tx: saved_state.Tx) {
  are_in_order = after.shifts.all_changes(before.shifts, (number, _, _) => {
    follows_previous_shift(after, number) and follows_previous_shift(after, number + 1)
  })

  tx.guard_rule("no shift starts before the one before it", are_in_order)
}

fn follows_previous_shift(db: State, number: Int) -> Bool {
  previous = db.start_of_shift(number - 1) else return true
  start = db.start_of_shift(number) else return true
  previous <= start
}
