// The log, a shift at a time. Shifts only divide it up: the tunnel and its holds carry on across
// them.
import calls { Edit, Seen }
import server/backend { Tx }
import ../share/fault { Fault, Remark }
import ../share/load { Load }
import ../share/span { Span }
import ../share/tally { Tally }
import ./access
import ./board
import ./history { History, Signature }
import ./load_corrections { Details }
import ./state { NewStart, Note, Shift, State }
import ./survey { Survey }
import ./totals
import ./typed_times

// `handover` is none if the shift began by itself.
pub data Heading { key number: Int, during: Span, started_by: Text, handover: Text? }

// What can be corrected.
pub data Start { at: Moment }

pub data LoggedLoad { load: Load, history: History<Details> }
pub data LoggedFault { number: Int, history: History<Fault> }

pub data ShiftLog {
  heading: Heading,
  start: History<Start>,
  loads: List<LoggedLoad>,
  faults: List<LoggedFault>,
  tallies: List<Tally>,
}

// `next` is what to pass as `before` for the following page, if there is one.
pub data ShiftPage { shifts: List<Heading>, next: Text? }

const page_size = 60

fn Heading.of(db: State, number: Int) -> Heading {
  shift = db.shift(number)
  Heading {
    number,
    during: Span { start: shift.start(), end: db.start_of_shift(number + 1) },
    started_by: Signature.of(db, shift.started).name,
    handover: shift.handover,
  }
}

// The newest come first.
export query list(db: State, before: Text?) -> ShiftPage {
  page = db.shifts.all()
    .reversed()
    .page(before else "", page_size, (number, _) => Heading.of(db, number))
  ShiftPage { shifts: page.items, next: page.next }
}

// This is none until something has been logged.
export query current(db: State) -> ShiftLog? {
  if db.shifts.size() == 0 { none } else { log_of(db, db.shifts.size()) }
}

export query one(db: State, number: Int) -> ShiftLog { log_of(db, number) }

fn log_of(db: State, number: Int) -> ShiftLog {
  (heading, known) = (Heading.of(db, number), Survey(db))
  numbers = loads_in(db, heading)
  loads = numbers.map(load => LoggedLoad {
    load: known.load(db, load),
    history: history.of(db, db.load(load), Details.of),
  })

  ShiftLog {
    heading,
    start: history.of(db, db.shift(number).start_record(), at => Start { at }),
    loads,
    faults: faults_in(db, heading),
    tallies: totals.of(db, known, numbers),
  }
}

// Each load is in just one shift. The first also has any that were backdated to before it began.
fn loads_in(db: State, shift: Heading) -> List<Int> {
  until_its_end = db.loads.all_by(it => it.time).before(shift.during.end)
  if shift.number == 1 {
    until_its_end.keys()
  } else {
    until_its_end.from(shift.during.start).keys()
  }
}

// A fault shows in each shift that it overlaps, and in the one that recorded it. Nobody can end one
// that's struck out, so it stops showing after that shift. The first also has any that were
// recorded before it began.
fn faults_in(db: State, shift: Heading) -> List<LoggedFault> {
  var found = List<LoggedFault>()
  for row in db.faults.all() {
    saved = row.value()
    recorded = Span { start: saved.recorded.at, end: saved.recorded.at }
    is_early = shift.number == 1 and recorded.ends_before(shift.during.start)
    was_struck = saved.strike is some(strike) and strike.stamp.at < shift.during.start
    is_in_span = shift.during.overlaps(saved.facts.during) or shift.during.overlaps(recorded)
    if is_early or (is_in_span and not was_struck) {
      found.push(LoggedFault {
        number: row.key(),
        history: history.of(db, saved, report => report),
      })
    }
  }

  found
}

// Ends the shift that the lead is looking at, and starts the next.
export mutation hand_over(edit db: State, edit tx: Tx, ending: Seen<Int>, note: Note) {
  // The lead is never left with a shift that new loads don't go into.
  claim if succeeds {
    db.shifts.row(db.shifts.size()) is some(next) and next.start() <= tx.now + 1m
  }

  started = access.permit(tx, :hand_over)
  ending.check_unchanged(db.shifts.size(), message: "That shift has already been handed over.")
  if board.future_shifts(db, tx.now).first() is some(number) {
    fail calls.invalid(
      "Shift {number} starts in the future. Correct its start before you hand over."
    )
  }

  db.start_shift(Shift { started, handover: note })
}

export mutation correct_start(
  edit db: State,
  edit tx: Tx,
  number: Int,
  change: Edit<Start>,
  reason: Remark,
) -> Start {
  // The shift then starts at that time, which has come, and is between its neighbors' starts.
  claim if succeeds {
    db.shifts.row(number)?.start() == result.at and result.at <= tx.now and every other: Int {
      if db.shifts.row(other) is some(shift) {
        (if other == number - 1 { shift.start() <= result.at })
          and (if other == number + 1 { result.at <= shift.start() })
      }
    }
  }

  // Nothing else changes, so no hold does.
  claim identical(db, State { ..old db, shifts: db.shifts })
  claim every other: Int {
    other == number or db.shifts.row(other) == (old db.shifts).row(other)
  }

  stamp = access.permit(tx, :correct_shift)
  var shift = db.shift(number)
  start = change.over(Start { at: shift.start() })
  typed_times.check_past(start.at, tx.now, field: "at")
  if db.start_of_shift(number - 1) is some(previous) and start.at < previous {
    fail calls.invalid("Shift {number} can't start before shift {number - 1} does.", field: "at")
  }

  if db.start_of_shift(number + 1) is some(next) and start.at > next {
    fail calls.invalid("Shift {number} can't start after shift {number + 1} does.", field: "at")
  }

  if start.at != shift.start() {
    shift.corrections.push(NewStart { at: start.at, reason, stamp })
    db.shifts.put(number, shift)
  }

  start
}
