// Recording what goes into the tunnel.
import server/backend { Tx }
import ../share/linen { Customer, Linen, customer_key, distinct_customers }
import ./access
import ./state { Entry, State }
import ./timeline

// How far back to look for customers to suggest. That's about two days' work.
const recent_loads = 1000

// The customers of recent loads, the latest first.
export query customers(db: State) -> List<Text> {
  recent_customers(db).values().map(name => Text(name))
}

// Each customer's latest spelling, by the key that all of its spellings share.
fn recent_customers(db: State) -> Map<Text, Customer> {
  recent = db.loads.all_by(it => it.order).reversed().limit(recent_loads).values()
  distinct_customers(recent.filter_map(load => load.facts.contents.own_linen()?.customer))
}

pub fn with_usual_spelling(db: State, load: Linen) -> Linen {
  usual = recent_customers(db)
  Linen { ..load, customer: usual.get(customer_key(load.customer)) else load.customer }
}

// Returns the load's number.
export mutation record(edit db: State, edit tx: Tx, load: Linen) -> Int {
  stamp = access.permit(tx, :log_loads)
  at = timeline.next_time(db, tx.now)
  db.add_load(Entry { at, contents: :linen(with_usual_spelling(db, load)) }, stamp)
}

// An empty pocket moves the others along too. That's how the last loads of a day get out.
export mutation record_empty(edit db: State, edit tx: Tx) -> Int {
  stamp = access.permit(tx, :log_loads)
  db.add_load(Entry { at: timeline.next_time(db, tx.now), contents: :empty }, stamp)
}
