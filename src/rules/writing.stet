// Whatever is written stays, in the name of whoever wrote it. These are proved for every mutation.
part of state

fn nothing_is_erased(before: State, after: State, edit tx: saved_state.Tx) {
  is_all_kept = after.loads.all_changes(
    before.loads,
    (_, was, now) => is_record_kept(was, now, tx.user_id),
  )
    and after.faults.all_changes(
      before.faults,
      (_, was, now) => is_record_kept(was, now, tx.user_id),
    )
    and after.decisions.all_old_rows(before.decisions, _ => false)
    and after.shifts.all_changes(
      before.shifts,
      (_, was, now) => is_shift_kept(was, now, tx.user_id),
    )
  is_obeyed = tx.keeps_rule("nothing is erased, and a correction keeps the original", is_all_kept)
  proved require is_obeyed
}

fn is_record_kept<T: Equal>(was: Record<T>?, now: Record<T>?, writer: Str) -> Bool {
  earlier = was else return true
  now is some(record) and record.follows(earlier, writer)
}

// All that can be added to a shift is corrections to its start, and a new one has none.
fn is_shift_kept(was: Shift?, now: Shift?, writer: Str) -> Bool {
  shift = now else return false
  earlier = was else return shift.corrections.is_empty()
  shift.handover == earlier.handover
    and shift.start_record().follows(earlier.start_record(), writer)
}

// This is about new entries. `nothing_is_erased` covers what's added to one that was already there.
fn nobody_writes_as_another(before: State, after: State, edit tx: saved_state.Tx) {
  is_obeyed =
    tx.keeps_rule("nobody writes in someone else's name", is_all_by(before, after, tx.user_id))
  proved require is_obeyed
}

fn is_all_by(before: State, after: State, writer: Str) -> Bool {
  after.loads.all_changes(before.loads, (_, was, now) => is_old_or_by(was, now, writer))
    and after.faults.all_changes(before.faults, (_, was, now) => is_old_or_by(was, now, writer))
    and after.decisions.all_new_values(before.decisions, made => made.stamp.by, id => id == writer)
    and after.shifts.all_new_values(before.shifts, shift => shift.started.by, id => id == writer)
    and after.deliveries.all_new_values(
      before.deliveries,
      sent => sent.stamp.by,
      id => id == writer,
    )
}

fn is_old_or_by<T>(was: Record<T>?, now: Record<T>?, writer: Str) -> Bool {
  was is not none or (now is some(record) and record.is_all_by(writer))
}

fn deliveries_stay_as_sent(before: State, after: State, edit tx: saved_state.Tx) {
  are_as_sent = after.deliveries.all_old_rows(before.deliveries, _ => false)
    and after.sendings.all_changes(before.sendings, (key, was, now) => {
      is_as_sent(was, now, is_new_delivery(before, after, key.1), tx.user_id)
    })

  is_obeyed = tx.keeps_rule("no delivery or return is changed or erased", are_as_sent)
  proved require is_obeyed
}

fn is_new_delivery(before: State, after: State, number: Int) -> Bool {
  after.deliveries.has(number) and not before.deliveries.has(number)
}

// A load joins a delivery only as that's made. All that can then be added is one return, in
// `writer`'s name.
fn is_as_sent(was: Sending?, now: Sending?, is_new: Bool, writer: Str) -> Bool {
  sent = now else return false
  is_own = sent.return_made is none or sent.return_made?.stamp.by == writer
  earlier = was else return is_new and is_own
  earlier.return_made is none and sent.linen == earlier.linen and is_own
}

// Otherwise a correction could give a rewash a weight of its own, which would count twice.
fn no_correction_makes_a_rewash(before: State, after: State, edit tx: saved_state.Tx) {
  has_same_rewashes = after.loads.all_changes(before.loads, (_, was, now) => {
    was is none or was?.facts.contents.rewash_of() == now?.facts.contents.rewash_of()
  })

  is_obeyed = tx.keeps_rule("no correction makes or unmakes a rewash", has_same_rewashes)
  proved require is_obeyed
}
