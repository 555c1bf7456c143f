// The log, a shift at a time. Shifts only divide it up: the tunnel and its holds carry on across
// them.
import calls { Seen }
import server/backend { Tx }
import ../share/fault { Fault }
import ../share/span { Span }
import ../share/tally { Tally }
import ./access
import ./board
import ./history { History, Signature }
import ./load_corrections { Details }
import ./state { Note, Shift, State }
import ./survey { Load, Survey }
import ./totals

// `handover` is none if the shift began by itself.
pub data Heading { key number: Int, during: Span, started_by: Text, handover: Text? }

pub data LoggedLoad { load: Load, history: History<Details> }
pub data LoggedFault { number: Int, history: History<Fault> }

pub data ShiftLog {
  heading: Heading,
  loads: List<LoggedLoad>,
  faults: List<LoggedFault>,
  tallies: List<Tally>,
}

// `next` is what to pass as `before` for the following page, if there is one.
pub data ShiftPage { shifts: List<Heading>, next: Text? }

const page_size = 60

fn Heading.of(db: State, number: Int) -> Heading {
  shift = db.shifts.get(number) else fail calls.not_found("There's no shift {number}.")
  Heading {
    number,
    during: Span { start: shift.started.at, end: db.shifts.get(number + 1)?.started.at },
    started_by: Signature.of(db, shift.started).name,
    handover: shift.handover,
  }
}

// The newest come first.
export query list(db: State, before: Text?) -> ShiftPage {
  page = db.shifts.all()
    .reversed()
    .page(before else "", page_size, (number, _) => Heading.of(db, number))
  ShiftPage { shifts: page.items, next: page.next }
}

// This is none until something has been logged.
export query current(db: State) -> ShiftLog? {
  if db.shifts.size() == 0 { none } else { log_of(db, db.shifts.size()) }
}

export query one(db: State, number: Int) -> ShiftLog { log_of(db, number) }

fn log_of(db: State, number: Int) -> ShiftLog {
  (heading, known) = (Heading.of(db, number), Survey(db))
  numbers = loads_in(db, heading)
  loads = numbers.map(load => LoggedLoad {
    load: known.load(db, load),
    history: history.of(db, db.load(load), Details.of),
  })

  ShiftLog {
    heading,
    loads,
    faults: faults_in(db, heading.during),
    tallies: totals.of(db, known, numbers),
  }
}

// Each load is in just one shift. The first also has any that were backdated to before it began.
fn loads_in(db: State, shift: Heading) -> List<Int> {
  until_its_end = db.loads.all_by(it => it.time).before(shift.during.end)
  if shift.number == 1 {
    until_its_end.keys()
  } else {
    until_its_end.from(shift.during.start).keys()
  }
}

// A fault shows in each shift that it overlaps, and in the one that recorded it. Nobody can end one
// that's struck out, so it stops showing after that shift.
fn faults_in(db: State, shift: Span) -> List<LoggedFault> {
  var found = List<LoggedFault>()
  for row in db.faults.all() {
    saved = row.value()
    if saved.strike is some(strike) and strike.stamp.at < shift.start { continue }
    recorded = Span { start: saved.recorded.at, end: saved.recorded.at }
    if shift.overlaps(saved.facts.during) or shift.overlaps(recorded) {
      found.push(LoggedFault {
        number: row.key(),
        history: history.of(db, saved, report => report),
      })
    }
  }

  found
}

// Ends the shift that the lead is looking at, and starts the next.
export mutation hand_over(edit db: State, edit tx: Tx, ending: Seen<Int>, note: Note) {
  // The lead is never left with a shift that new loads don't go into.
  claim if succeeds {
    db.shifts.row(db.shifts.size()) is some(next) and next.started.at <= tx.now + 1m
  }

  started = access.permit(tx, :hand_over)
  ending.check_unchanged(db.shifts.size(), message: "That shift has already been handed over.")
  if board.future_shifts(db, tx.now).first() is some(number) {
    fail calls.invalid(
      "Shift {number} starts in the future. Correct its start before you hand over."
    )
  }

  db.start_shift(Shift { started, handover: note })
}
