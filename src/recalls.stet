// The linen that has to come back: each away load that's held or waiting for a rewash.
import ../share/linen { Amount, Linen, customer_key }
import ./rewashing
import ./state { State }
import ./survey { Load, Survey }

// `customer` and `sent` are as they were on the delivery, and `load` is how it stands now.
pub data Recall { delivery: Int, at: Moment, customer: Text, sent: Linen, load: Load }

// By the customer that they were delivered to, from A to Z, and then by delivery.
export query all(db: State) -> List<Recall> {
  known = Survey(db)
  among(db, numbers(db, known).map(number => known.load(db, number)))
}

// Their count, and their weight as it was sent.
export query amount(db: State) -> Amount { Amount.of(all(db).map(recall => recall.sent)) }

fn numbers(db: State, known: Survey) -> List<Int> {
  proved require known.is_of(db.loads, db.faults)

  (known.held(db) + rewashing.waiting_numbers(db)).filter(number => db.away_on(number) is not none)
}

// Those of these loads that are to recall, in the order of the whole list.
pub fn among(db: State, loads: [Load]) -> List<Recall> {
  loads
    .filter_map(load => recall_of(db, load))
    .sorted_by(recall => (customer_key(recall.customer), recall.delivery, recall.load.number))
}

fn recall_of(db: State, load: Load) -> Recall? {
  if load.status is not :held | :to_rewash { return none }
  delivery = try load.away_on
  saved = db.deliveries.get(delivery) else panic("a load is only sent on a delivery")
  sent = db.sendings.get((load.number, delivery)) else panic("an away load was sent")
  Recall { delivery, at: saved.stamp.at, customer: saved.customer, sent: sent.linen, load }
}
