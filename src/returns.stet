// Marking linen returned. It's a part of sending.stet, since the page calls it by that name.
part of sending

// It names the delivery, so that a page that was left open can't end a later one. `shown` has
// the faults that the lead read before ticking `wash_again`.
export mutation mark_returned(
  edit db: State,
  edit tx: Tx,
  load: Int,
  delivery: Int,
  reason: Remark,
  wash_again: Bool = false,
  shown: Map<Int, Fault> = Map(),
) {
  // A return and the rewash that's ticked with it are both saved, or neither is.
  spec signed = Stamp { by: (old tx).user_id, at: (old tx).now }
  claim if fails { identical(db, old db) }
  claim if succeeds {
    db.sendings.row((load, delivery))?.return_made == Return { reason, stamp: signed }
  }

  claim if succeeds and wash_again and not meaning.is_waiting(old db, load) {
    meaning.adds_order(old db.decisions, db.decisions, load, reason, signed)
  }

  // No hold ends that the lead wasn't shown.
  claim meaning.ends_only_shown_holds(old db, db, shown)

  // Any other return decides nothing.
  claim if not wash_again or meaning.is_waiting(old db, load) {
    identical(db.decisions, old db.decisions)
  }

  // Linen that came back stained can't go out on the next van.
  claim if succeeds and wash_again and meaning.is_sound(old db) {
    meaning.is_waiting(db, load) and not meaning.is_ready(db, load)
  }

  stamp = access.permit(tx, :deliver)
  var sent = db.sendings.get((load, delivery))
    else fail calls.not_found("Load {load} wasn't on delivery {delivery}.")
  if sent.return_made is not none {
    fail calls.invalid("Load {load} has already been returned from delivery {delivery}.")
  }

  if wash_again { rewashing.order_on_return(edit db, tx, load, reason, shown) }
  sent.return_made = Return { reason, stamp }
  db.sendings.put((load, delivery), sent)
}
