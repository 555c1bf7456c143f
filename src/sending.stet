// Sending linen to its customer. returns.stet takes it back.
part returns

import calls
import server/backend { Tx }
import ../share/fault { Fault, Remark }
import ../share/linen { Linen, customer_key }
import ./access
import ./meaning
import ./ready { is_ready, why_not_ready }
import ./records { Stamp }
import ./rewashing
import ./state { Delivery, Note, Return, Sending, State }
import ./survey { Survey }
import ./whereabouts { linen_inside }

// A load as the sender saw it when they ticked it.
pub data Tick { key number: Int, linen: Linen }

// Sends all of these loads, or none of them. Returns the delivery's number.
export mutation send(edit db: State, edit tx: Tx, ticks: List<Tick>, note: Note) -> Int {
  add_delivery(edit db, ticks, note, access.permit(tx, :deliver))
}

// Nothing has changed, but for new deliveries in `sender`'s name.
pub spec fn only_adds_deliveries(before: State, after: State, sender: Str) -> Bool {
  identical(after, State { ..before, deliveries: after.deliveries, sendings: after.sendings })
    and (every number: Int {
      after.deliveries.row(number) == before.deliveries.row(number)
        or (before.deliveries.row(number) is none
          and after.deliveries.row(number)?.stamp.by == sender)
    })
    and every key: (Int, Int) {
      after.sendings.row(key) == before.sendings.row(key)
        or (before.sendings.row(key) is none
          and after.sendings.row(key)?.return_made is none
          and before.deliveries.row(key.1) is none
          and after.deliveries.row(key.1) is not none)
    }
}

pub fn add_delivery(edit db: State, ticks: [Tick], note: Note, stamp: Stamp) -> Int {
  claim if succeeds and meaning.is_sound(old db) { meaning.sends_only_ready_loads(old db, db) }
  claim if succeeds and meaning.is_sound(old db) and meaning.has_sound_deliveries(old db) {
    meaning.has_sound_deliveries(db)
  }

  // The delivery has each load that was ticked, with its linen as it stands and as it was ticked.
  claim if succeeds {
    every tick in ticks {
      db.sendings.row((tick.number, result)) is some(sent)
        and sent.return_made is none
        and sent.linen == meaning.linen_of(db.loads, tick.number)
        and meaning.is_same_customer(sent.linen, tick.linen)
        and (sent.linen.kind, sent.linen.weight) == (tick.linen.kind, tick.linen.weight)
    }
  }

  claim if succeeds { only_adds_deliveries(old db, db, stamp.by) }

  // It sends no other load.
  claim every key: (Int, Int) {
    ticks.any(tick => tick.number == key.0) or db.sendings.row(key) == (old db.sendings).row(key)
  }

  check_ticks(db, ticks)
  delivery = db.deliveries.size() + 1
  customer = sent_linen(db, ticks[0]).customer
  db.deliveries.insert(delivery, Delivery { customer, note, stamp })
  for tick in ticks {
    if db.away_on(tick.number) is not none { fail refusal(tick.number, "is ticked twice") }
    db.sendings.insert((tick.number, delivery), Sending { linen: sent_linen(db, tick) })
  }

  delivery
}

fn check_ticks(db: State, ticks: [Tick]) {
  claim if succeeds { ticks.size > 0 }
  claim if succeeds and meaning.is_sound(db) {
    every tick in ticks { meaning.is_ready(db, tick.number) }
  }

  first = ticks.first() else fail calls.invalid("Tick at least one load.")
  (known, inside) = (Survey(db), linen_inside(db))
  for tick in ticks {
    if not is_ready(db, known, inside, tick.number) {
      fail refusal(tick.number, why_not_ready(db, tick.number))
    }

    if customer_key(tick.linen.customer) != customer_key(first.linen.customer) {
      fail refusal(tick.number, "is for another customer than load {first.number}")
    }
  }
}

// Fails if the load has changed since it was ticked, unless its customer was only respelled.
fn sent_linen(db: State, tick: Tick) -> Linen {
  if db.linen_of(tick.number) is some(linen) and linen.is_same_as(tick.linen) { return linen }
  fail refusal(tick.number, "has changed since you ticked it")
}

fn refusal(load: Int, reason: Str) -> calls.CallError {
  calls.invalid("Load {load} {reason}, so nothing was sent.")
}
