// Putting the log of loads right: a wrong detail, a load that was missed, or one entered twice.
// Unless it's the lead's, `State.rules` refuses any of these that would lift a hold, change
// linen that's held, waiting for a rewash or away, or move a rewash to before it was ordered.
import calls { Edit, Seen }
import server/backend { Tx }
import ../share/fault { Remark }
import ../share/linen { Linen }
import ./access
import ./loads
import ./records { Record }
import ./rewashing
import ./state { Entry, State }
import ./typed_times
import ./whereabouts

// What can be corrected. A rewash or an empty pocket has no linen of its own.
pub data Details { at: Moment, linen: Linen? }

pub fn Details.of(entry: Entry) -> Details {
  Details { at: entry.at, linen: entry.contents.own_linen() }
}

export mutation correct(
  edit db: State,
  edit tx: Tx,
  number: Int,
  change: Edit<Details>,
  reason: Remark,
) -> Details {
  stamp = access.permit(tx, :log_loads)
  var load = db.load(number)
  details = change.over(Details.of(load.facts))
  is_moved = details.at != load.facts.at
  if is_moved { typed_times.check_past(details.at, tx.now, field: "at") }
  load.correct(with_details(load.facts, details), reason, stamp)
  if is_moved { check_new_order(db, number, load) }
  db.loads.put(number, load)
  details
}

fn with_details(entry: Entry, details: Details) -> Entry {
  match (entry.contents, details.linen) {
    (:linen(_), some(corrected)) => Entry { at: details.at, contents: :linen(corrected) }
    (:rewash(_) | :empty, none) => Entry { ..entry, at: details.at }
    else =>
      fail calls.invalid("That's another kind of load. Strike this one out, and add the right one.")
  }
}

// Refuses a load's new record if saving it would make a rewash early, or put an away load back in
// the tunnel.
fn check_new_order(db: State, number: Int, load: Record<Entry>) {
  after = with_load(copy db, number, load)
  if rewashing.made_early(db, after) is some((again, earlier)) {
    fail calls.invalid(
      "Load {again} is a rewash of load {earlier}, and would go in before that was out. Add any missed loads first."
    )
  }

  if whereabouts.away_inside(after) is some(away) {
    fail calls.invalid(
      "Load {away} is away, and that would put it back in the tunnel. Add any missed loads first."
    )
  }
}

fn with_load(take db: State, number: Int, take load: Record<Entry>) -> State {
  db.loads.put(number, load)
  db
}

// For an entry that never happened. It stays in the log, but no longer pushes the others along.
export mutation strike_out(
  edit db: State,
  edit tx: Tx,
  number: Int,
  seen: Seen<Details>,
  reason: Remark,
) {
  stamp = access.permit(tx, :log_loads)
  var load = db.load(number)
  seen.check_unchanged(Details.of(load.facts))
  if db.verdict_on(number) is some(:rewash) {
    fail calls.invalid("The shift lead has ordered this load rewashed, so it can't be struck out.")
  }

  if db.away_on(number) is some(delivery) {
    fail calls.invalid("Load {number} is away on delivery {delivery}, so it can't be struck out.")
  }

  load.strike_out(reason, stamp)
  check_new_order(db, number, load)
  db.loads.put(number, load)
}

// A load that nobody logged at the time gets the next number, but its place in the tunnel comes
// from its time. With no linen, it's an empty pocket.
export mutation add_missed(edit db: State, edit tx: Tx, details: Details) -> Int {
  stamp = access.permit(tx, :log_loads)
  typed_times.check_past(details.at, tx.now, field: "at")
  var entry = Entry { at: details.at, contents: :empty }
  if details.linen is some(missed) {
    entry.contents = :linen(loads.with_usual_spelling(db, missed))
  }

  db.add_load(entry, stamp)
}
