// A made-up shift that ends just now, for trying the app. A drop in temperature has been dealt
// with, and a dry dosing pump has left most of its loads waiting for the lead. Two of those had
// already been sent, and are to recall.
import calls
import server/backend { Tx }
import ../share/fault { Fault }
import ../share/linen { Customer, Kilos, Linen, LinenKind }
import ../share/span { Span }
import ./access
import ./meaning { Loads, has_linen, has_sound_deliveries, is_sound, latest_verdict }
import ./records { Stamp }
import ./sending { Tick }
import ./standing { Clearance, Facts }
import ./state { Contents, Decision, Entry, Note, State }

const load_count = 54
const length = 162m

// Each customer's linen comes in a run of two loads.
const runs: List<(Customer, LinenKind, LinenKind)> = [
  ("Harbor Hotel", :sheets, :towels),
  ("St. Anne's Hospital", :sheets, :scrubs),
  ("Brasserie Lune", :table_linen, :workwear),
  ("Oakfield Care Home", :duvet_covers, :blankets),
  ("St. Anne's Hospital", :pillowcases, :towels),
  ("Riverside Spa", :towels, :mixed),
  ("Harbor Hotel", :duvet_covers, :pillowcases),
]

// It's all written in the lead's name, since nobody may write in another's.
export mutation load(edit db: State, edit tx: Tx) {
  stamp = access.permit(tx, :load_sample)
  if db.shifts.size() > 0 or db.loads.size() > 0 {
    fail calls.invalid("The sample can only go into an empty log.")
  }

  start = Stamp { ..stamp, at: stamp.at.round_down(1m) - length }
  add_loads(edit db, start)
  add_slips(edit db, start)
  add_cold_wash(edit db, start)
  add_deliveries(edit db, start)
  add_dry_pump(edit db, start)
}

fn later(start: Stamp, by: Duration) -> Stamp { Stamp { ..start, at: start.at + by } }

// Of its first `count` loads, only 8 and 9 go in again, and each that's ordered to has linen.
spec fn suits_the_orders(loads: Loads, count: Int) -> Bool {
  meaning.are_numbered_in_turn(loads) and loads.count_in(:all) == count and every number: Int {
    if loads.row(number) is some(row) {
      suits_its_number(number, row.facts.contents) and (number > load_count or row.strike is none)
    }
  }
}

spec fn suits_its_number(number: Int, contents: Contents) -> Bool {
  match contents {
    :rewash(earlier) => (number, earlier) is (23, 8) | (24, 9)
    :empty => number is not 8 | 9 | 38
    :linen(_) => true
  }
}

// Every load and every shift is in `writer`'s name.
spec fn is_log_of(db: State, writer: Str) -> Bool {
  (every number: Int {
    if db.loads.row(number) is some(load) { load.is_all_by(writer) }
  })
    and every number: Int {
      if db.shifts.row(number) is some(shift) {
        shift.started.by == writer and shift.corrections.is_empty()
      }
    }
}

// Any fault or decision that has changed is new, and is in `writer`'s name.
spec fn only_adds_as(before: State, after: State, writer: Str) -> Bool {
  (every number: Int {
    after.faults.row(number) == before.faults.row(number)
      or (before.faults.row(number) is none
        and after.faults.row(number) is some(report)
        and report.is_all_by(writer))
  })
    and every key: (Int, Int) {
      after.decisions.row(key) == before.decisions.row(key)
        or (before.decisions.row(key) is none and after.decisions.row(key)?.stamp.by == writer)
    }
}

// A load goes in about every three minutes.
fn add_loads(edit db: State, start: Stamp) {
  proved require db.loads.size() == 0
  claim suits_the_orders(db.loads, load_count)
  claim if is_log_of(old db, start.by) { is_log_of(db, start.by) }

  for number in 1..load_count + 1 {
    invariant suits_the_orders(db.loads, number - 1)
    invariant if is_log_of(old db, start.by) { is_log_of(db, start.by) }

    stamp = later(start, 3m * (number - 1) + 1s * (5 + number * 17 % 40))
    _ = db.add_load(Entry { at: stamp.at, contents: contents_of(number) }, stamp)
  }
}

fn contents_of(number: Int) -> Contents {
  claim suits_its_number(number, result)

  match number {
    23 => :rewash(8)
    24 => :rewash(9)
    30 | 48 => :empty
    else => {
      (customer, first, second) = runs[(number - 1) / 2 % runs.size]
      kind = if number % 2 == 1 { first } else { second }
      :linen(Linen { customer, kind, weight: Kilos.units(440 + number * 7 % 23 * 5) })
    }
  }
}

// One weight was misread, and one load was entered twice.
fn add_slips(edit db: State, start: Stamp) {
  proved require suits_the_orders(db.loads, load_count)
  claim if succeeds { suits_the_orders(db.loads, load_count + 1) }
  claim if succeeds and is_log_of(old db, start.by) { is_log_of(db, start.by) }

  var misread = db.load(51)
  if misread.facts.contents.own_linen() is some(was) {
    entry = Entry { ..misread.facts, contents: :linen(Linen { ..was, weight: 46.5 }) }
    misread.correct(entry, "Misread the scale", later(start, 153m))
    db.loads.put(51, misread)
  }

  number = db.add_load(db.load(load_count).facts, db.load(load_count).recorded)
  var twice = db.load(number)
  twice.strike_out("Entered twice", later(start, 160m))
  db.loads.put(number, twice)
}

// This touches loads 7 to 9.
fn add_cold_wash(edit db: State, start: Stamp) {
  claim if is_log_of(old db, start.by) { is_log_of(db, start.by) }
  claim only_adds_as(old db, db, start.by)
  claim every number: Int {
    (latest_verdict(db.decisions, number) is some(:rewash))
      == (number is 8 | 9
        or (number != 7 and latest_verdict(old db.decisions, number) is some(:rewash)))
  }

  during = Span { start: start.at + 32m, end: start.at + 38m }
  description = "Steam valve stuck, down to 58 °C"
  report = Fault { compartment: 5, kind: :temperature, description, during }
  fault = db.add_fault(report, later(start, 44m))

  stamp = later(start, 52m)
  linen = contents_of(7).own_linen() else panic("load 7 has linen")
  db.add_decision(7, Decision {
    verdict: :release([Clearance.of(fault, Facts { report, linen })]),
    note: "Still at 71 °C when it left",
    stamp,
  })

  for number in [8, 9] {
    invariant only_adds_as(old db, db, start.by)

    db.add_decision(number, Decision { verdict: :rewash, note: "Not disinfected", stamp })
  }
}

// The last one leaves a minute before the dry pump is found.
fn add_deliveries(edit db: State, start: Stamp) {
  claim if succeeds { sending.only_adds_deliveries(old db, db, start.by) }
  claim if succeeds and is_sound(old db) and has_sound_deliveries(old db) {
    has_sound_deliveries(db)
  }

  send(edit db, [1, 2, 13, 14, 15, 16], "Morning van", later(start, 90m))
  send(edit db, [3, 4, 10, 17, 18, 24], "", later(start, 110m))
  send(edit db, [11, 12, 25, 26, 39, 40], "Collected by the spa", later(start, 154m))
}

fn send(edit db: State, numbers: [Int], note: Note, stamp: Stamp) {
  ticks =
    numbers.map(number => Tick { number, linen: db.linen_of(number) else panic("it has linen") })
  _ = sending.add_delivery(edit db, ticks, note, stamp)
}

// This touches loads 38 to 45, of which the last three are still in the tunnel.
fn add_dry_pump(edit db: State, start: Stamp) {
  claim if is_log_of(old db, start.by) { is_log_of(db, start.by) }
  claim only_adds_as(old db, db, start.by)

  during = Span { start: start.at + 119m, end: start.at + 140m }
  report = Fault { compartment: 3, kind: :dosing, description: "Detergent pump ran dry", during }
  _ = db.add_fault(report, later(start, 155m))
  db.add_decision(38, Decision {
    verdict: :rewash,
    note: "Came out stained",
    stamp: later(start, 158m),
  })
}
