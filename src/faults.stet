// Recording faults, and putting them right. `State.rules` refuses a correction that would lift a
// hold, unless it's the lead's.
import calls { Edit, Seen }
import server/backend { Now, Tx }
import ../share/fault { Fault, Remark }
import ../share/span { Span }
import ./access
import ./state { State }
import ./typed_times

// Returns the fault's number. Its holds follow from the log, so there's nothing more to save.
export mutation record(edit db: State, edit tx: Tx, report: Fault) -> Int {
  stamp = access.permit(tx, :log_faults)
  check_times(report, tx.now)
  db.add_fault(Fault { ..report, during: through_last_minute(report.during, tx.now) }, stamp)
}

// An Until that's left alone keeps its exact end. One that's given again can equal the saved one,
// so only the form can tell those two apart, by `is_until_given`.
export mutation correct(
  edit db: State,
  edit tx: Tx,
  number: Int,
  change: Edit<Fault>,
  reason: Remark,
  is_until_given: Bool = false,
) -> Fault {
  stamp = access.permit(tx, :log_faults)
  var saved = db.fault(number)
  var report = change.over(saved.facts)
  if report.during != saved.facts.during { check_times(report, tx.now) }
  if is_until_given or report.during.end != saved.facts.during.end {
    report.during = through_last_minute(report.during, tx.now)
  }

  saved.correct(report, reason, stamp)
  db.faults.put(number, saved)
  report
}

export mutation mark_fixed(edit db: State, edit tx: Tx, number: Int, seen: Seen<Fault>) {
  stamp = access.permit(tx, :log_faults)
  var saved = db.fault(number)
  if saved.facts.during.end is not none { fail calls.invalid("That fault has already ended.") }
  seen.check_unchanged(saved.facts)
  start = saved.facts.during.start
  fixed = Fault { ..saved.facts, during: Span { start, end: max(start, tx.now) } }
  saved.correct(fixed, "Marked as fixed", stamp)
  db.faults.put(number, saved)
}

// For a fault that never happened. It stays in the log, but holds nothing.
export mutation strike_out(
  edit db: State,
  edit tx: Tx,
  number: Int,
  seen: Seen<Fault>,
  reason: Remark,
) {
  stamp = access.permit(tx, :log_faults)
  var saved = db.fault(number)
  seen.check_unchanged(saved.facts)
  saved.strike_out(reason, stamp)
  db.faults.put(number, saved)
}

// What a span covers if its Until was given on the form: all of that minute, as far as it has gone.
// An Until that hasn't come yet stays as it is.
pub fn through_last_minute(given: Span, now: Now) -> Span {
  spec minute = given.end?.round_down(1m)
  claim every at: Moment {
    result.has(at) == (given.has(at) or (given.start <= at <= now and at.round_down(1m) == minute))
  }

  // It still shows as the minute that was given.
  claim result.end?.round_down(1m) == minute

  end = given.end else return given
  last_instant = (end + 1us).round_up(1m) - 1us
  Span { ..given, end: max(end, min(last_instant, now)) }
}

fn check_times(report: Fault, now: Moment) {
  typed_times.check_past(report.during.start, now, field: "during.start")
  if report.during.end is some(end) { typed_times.check_past(end, now, field: "during.end") }
}
