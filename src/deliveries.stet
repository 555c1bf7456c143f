// The deliveries that have been sent, as they were sent.
import calls
import ../share/linen { Amount, Linen }
import ../share/load { Load }
import ./history { Signature }
import ./state { Sending, State }
import ./survey { Survey }

pub data Docket { key number: Int, customer: Text, amount: Amount, note: Text, signed: Signature }

pub data SignedReturn { reason: Text, signed: Signature }

// `load` is how it stands now.
pub data SentLoad { sent: Linen, return_made: SignedReturn?, load: Load }

pub data DeliveryFile { docket: Docket, loads: List<SentLoad> }

// `next` is what to pass as `before` for the following page, if there is one.
pub data DeliveryPage { dockets: List<Docket>, next: Text? }

const page_size = 25

fn Docket.of(db: State, number: Int) -> Docket {
  saved = db.deliveries.get(number) else fail calls.not_found("There's no delivery {number}.")
  sent = db.sendings.all_with_key(it => it.delivery, number).values()
  Docket {
    number,
    customer: saved.customer,
    amount: Amount.of(sent.map(it => it.linen)),
    note: saved.note,
    signed: Signature.of(db, saved.stamp),
  }
}

// The newest come first.
export query list(db: State, before: Text?) -> DeliveryPage {
  page = db.deliveries.all().reversed().page(before else "", page_size, (number, _) => number)
  DeliveryPage { dockets: page.items.map(number => Docket.of(db, number)), next: page.next }
}

export query open(db: State, number: Int) -> DeliveryFile {
  (docket, known) = (Docket.of(db, number), Survey(db))
  rows = db.sendings.all_with_key(it => it.delivery, number).to_list()
  loads = rows.map(((key, sent)) => SentLoad {
    sent: sent.linen,
    return_made: signed_return(db, sent),
    load: known.load(db, key.0),
  })

  DeliveryFile { docket, loads }
}

fn signed_return(db: State, sent: Sending) -> SignedReturn? {
  made = try sent.return_made
  SignedReturn { reason: made.reason, signed: Signature.of(db, made.stamp) }
}

// One of the times that a load was sent.
pub data Outing { key delivery: Int, customer: Text, signed: Signature, return_made: SignedReturn? }

// The oldest comes first.
pub fn outings_of(db: State, load: Int) -> List<Outing> {
  db.sendings.all().under(load).to_list().map(((key, sent)) => {
    saved = db.deliveries.get(key.1) else panic("a load is only sent on a delivery")
    Outing {
      delivery: key.1,
      customer: saved.customer,
      signed: Signature.of(db, saved.stamp),
      return_made: signed_return(db, sent),
    }
  })
}
