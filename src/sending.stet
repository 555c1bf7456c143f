// Sending linen to its customer, and marking it returned.
import calls
import server/backend { Tx }
import ../share/fault { Remark }
import ../share/linen { Linen, customer_key }
import ./access
import ./records { Stamp }
import ./state { Delivery, Note, Return, Sending, State }
import ./survey { Survey }
import ./timeline

// A load as the sender saw it when they ticked it.
pub data Tick { key number: Int, linen: Linen }

// The latest trip of all the linen that's in the tunnel. Those are the loads inside, unless an
// earlier build let a rewash go in before its load was out.
fn linen_inside(db: State) -> List<Int> {
  timeline.inside(db).map(push => db.latest_trip_of(push.load))
}

// A load that's away, though this log has its linen in the tunnel.
pub fn away_inside(db: State) -> Int? {
  linen_inside(db).first_where(number => db.away_on(number) is not none)
}

// Those of these loads that are ready to be sent, in the same order.
pub fn ready_among(db: State, numbers: [Int]) -> List<Int> {
  (known, inside) = (Survey(db), linen_inside(db))
  numbers.filter(number => {
    db.away_on(number) is none and known.finds_fit(db, number) and not inside.has(number)
  })
}

// Sends all of these loads, or none of them. Returns the delivery's number.
export mutation send(edit db: State, edit tx: Tx, ticks: List<Tick>, note: Note) -> Int {
  add_delivery(edit db, ticks, note, access.permit(tx, :deliver))
}

pub fn add_delivery(edit db: State, ticks: [Tick], note: Note, stamp: Stamp) -> Int {
  check_ticks(db, ticks)
  delivery = db.deliveries.size() + 1
  customer = sent_linen(db, ticks[0]).customer
  db.deliveries.insert(delivery, Delivery { customer, note, stamp })
  for tick in ticks {
    if db.away_on(tick.number) is not none { fail refusal(tick.number, "is ticked twice") }
    db.sendings.insert((tick.number, delivery), Sending { linen: sent_linen(db, tick) })
  }

  delivery
}

fn check_ticks(db: State, ticks: [Tick]) {
  first = ticks.first() else fail calls.invalid("Tick at least one load.")
  ready = Set.of(ready_among(db, ticks.map(tick => tick.number)))
  for tick in ticks {
    if not ready.has(tick.number) { fail refusal(tick.number, why_not_ready(db, tick.number)) }
    if customer_key(tick.linen.customer) != customer_key(first.linen.customer) {
      fail refusal(tick.number, "is for another customer than load {first.number}")
    }
  }
}

// Fails if the load has changed since it was ticked, unless its customer was only respelled.
fn sent_linen(db: State, tick: Tick) -> Linen {
  if db.linen_of(tick.number) is some(linen) and linen.is_same_as(tick.linen) { return linen }
  fail refusal(tick.number, "has changed since you ticked it")
}

fn why_not_ready(db: State, number: Int) -> Text {
  load = Survey(db).load(db, number)
  if load.away_on is some(delivery) { return "is already away on delivery {delivery}" }
  match load.status {
    :washing => "is still in the tunnel"
    :washed | :released => "is in the tunnel under an earlier number"
    :held => "is held"
    :to_rewash => "is waiting for a rewash"
    :rewashed => "has gone back in, as load {db.latest_trip_of(number)}"
    :empty => "is an empty pocket"
    :struck => "has been struck out"
  }
}

fn refusal(load: Int, reason: Str) -> calls.CallError {
  calls.invalid("Load {load} {reason}, so nothing was sent.")
}

// It names the delivery, so that a page that was left open can't end a later one.
export mutation mark_returned(
  edit db: State,
  edit tx: Tx,
  load: Int,
  delivery: Int,
  reason: Remark,
) {
  stamp = access.permit(tx, :deliver)
  var sent = db.sendings.get((load, delivery))
    else fail calls.not_found("Load {load} wasn't on delivery {delivery}.")
  if sent.return_made is not none {
    fail calls.invalid("Load {load} has already been returned from delivery {delivery}.")
  }

  sent.return_made = Return { reason, stamp }
  db.sendings.put((load, delivery), sent)
}
