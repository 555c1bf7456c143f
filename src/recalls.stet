// The linen that has to come back: each away load that's held or waiting for a rewash.
import ../share/linen { Amount, Linen, customer_key }
import ../share/load { Load }
import ./meaning { is_to_recall }
import ./rewashing
import ./state { State }
import ./survey { Survey, has_true_recall }

// `customer` and `sent` are as they were on the delivery, and `load` is how it stands now.
pub data Recall { delivery: Int, at: Moment, customer: Text, sent: Linen, load: Load }

pub spec fn Recall.is_as_sent(self, db: State) -> Bool {
  opaque
  meaning.is_away_on(db.sendings, @load.number, @delivery)
    and db.sendings.row((@load.number, @delivery))?.linen == @sent
    and db.deliveries.row(@delivery) is some(saved)
    and (saved.customer, saved.stamp.at) == (@customer, @at)
}

// By the customer that they were delivered to, from A to Z, and then by delivery.
export query all(db: State) -> List<Recall> {
  claim if succeeds and meaning.is_sound(db) {
    every number: Int {
      result.any(recall => recall.load.number == number) == is_to_recall(db, number)
    }
  }

  claim if succeeds {
    every recall in result { recall.is_as_sent(db) }
  }

  known = Survey(db)
  among(db, numbers(db, known).map(number => known.load(db, number)))
}

// Their count, and their weight as it was sent.
export query amount(db: State) -> Amount { Amount.of(all(db).map(recall => recall.sent)) }

fn numbers(db: State, known: Survey) -> List<Int> {
  proved require known.is_of(db.loads, db.faults)
  claim if meaning.is_sound(db) {
    every load: Int { result.has(load) == is_to_recall(db, load) }
  }

  (known.held(db) + rewashing.waiting_numbers(db)).filter(number => db.away_on(number) is not none)
}

// Those of these loads that are to recall, in the order of the whole list.
pub fn among(db: State, loads: [Load]) -> List<Recall> {
  proved require every load in loads { has_true_recall(db, load) }
  claim every recall in result { recall.is_as_sent(db) }
  claim every number: Int {
    result.any(recall => recall.load.number == number)
      == (loads.any(load => load.number == number) and is_to_recall(db, number))
  }

  loads
    .filter_map(load => recall_of(db, load))
    .sorted_by(recall => (customer_key(recall.customer), recall.delivery, recall.load.number))
}

fn recall_of(db: State, load: Load) -> Recall? {
  proved require has_true_recall(db, load)
  claim (result is not none) == is_to_recall(db, load.number)
  claim if result is some(recall) { recall.load.number == load.number and recall.is_as_sent(db) }

  if load.status is not :held | :to_rewash { return none }
  delivery = try load.away_on
  saved = db.deliveries.get(delivery) else panic("a load is only sent on a delivery")
  sent = db.sendings.get((load.number, delivery)) else panic("an away load was sent")
  Recall { delivery, at: saved.stamp.at, customer: saved.customer, sent: sent.linen, load }
}
