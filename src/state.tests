// These tests break each rule in `State.rules` on purpose. The mutations never do, so nothing else
// would notice if a rule were weakened or removed.
import ../share/span { Span }
import ../share/washer { Compartment }

// Returns whether the rules let `user_id` make this edit, starting from a State in which Ann has
// recorded one load, and Ed a fault that it hasn't reached.
fn is_allowed(user_id: Str, role: Role, make_edit: fn(edit State)) -> Bool {
  is_allowed_from(short_log(), user_id, role, make_edit)
}

fn short_log() -> State {
  var db = State {}
  db.loads.insert(1, load_by("ann"))
  db.faults.insert(1, fault_by("ed", compartment: 2))
  db.start_shift(shift_by("ann"))
  db
}

fn is_allowed_from(before: State, user_id: Str, role: Role, make_edit: fn(edit State)) -> Bool {
  var after = copy before, tx = saved_state.fake_tx(user_id, Moment.epoch(), role.rank)
  make_edit(edit after)
  saved_state.run_rules(before, after, edit tx)
  tx.broken_rule is none  // It's an Error, whose text() is the rule's message, or else its name.
}

test "only a lead names people" {
  role = each(Role.operator, Role.engineer, Role.lead)
  expect is_allowed("ann", role, db => db.names.put("ann", "Ann")) == (role == :lead)
}

test "no invitation outlasts its sender's time as a lead" {
  var tx = saved_state.fake_tx("lena", Moment.epoch(), Role.lead.rank), db = State {}
  (role, is_disabled) = (each(Role.engineer, Role.lead), each(false, true))
  anyone = members.allowed_by_app()
  sender = members.add_account(edit tx, "bo@example.com", members.no_password(), database)
  guest = members.add_account(edit tx, "al@example.com", members.no_password(), database)
  db.inviters.put(guest.id, sender.id)
  members.set_role(edit tx, sender.id, role.rank, anyone, database)
  if is_disabled { members.disable(edit tx, sender.id, anyone, database) }
  saved_state.run_rules(db, db, edit tx)
  expect (tx.broken_rule is none) == (role == :lead and not is_disabled)
}

test "only operators and leads log loads" {
  role = each(Role.operator, Role.engineer, Role.lead)
  expect is_allowed("bo", role, db => db.loads.put(2, load_by("bo"))) == (role != :engineer)
}

test "only engineers and leads log faults" {
  role = each(Role.operator, Role.engineer, Role.lead)
  expect is_allowed("bo", role, db => db.faults.put(2, fault_by("bo"))) == (role != :operator)
}

test "only a lead releases a load or orders a rewash" {
  role = each(Role.operator, Role.engineer, Role.lead)
  expect is_allowed("bo", role, db => db.add_decision(1, rewash_by("bo"))) == (role == :lead)
}

test "only a lead ends a shift early" {
  role = each(Role.operator, Role.engineer, Role.lead)
  expect is_allowed("bo", role, db => db.start_shift(shift_by("bo"))) == (role == :lead)
}

// Moves a shift's start to so many minutes after the epoch.
fn correct_shift(edit db: State, number: Int, minutes: Int, user_id: Str) {
  stamp = Stamp { by: user_id, at: Moment.epoch() }
  correction = NewStart { at: Moment.epoch() + 1m * minutes, reason: "Late", stamp }
  _ = db.shifts.update(number, shift => shift.corrections.push(correction))
}

// The shift has run for over a day, so anyone may start the next.
test "only a lead corrects a shift's start, in their own name" {
  (role, name) = (each(Role.operator, Role.engineer, Role.lead), each("ann", "bo"))
  var before = short_log()
  correct_shift(edit before, 1, -25 * 60, "lena")
  expect is_allowed_from(before, "bo", role, db => correct_shift(edit db, 1, 0, name))
    == (role == :lead and name == "bo")
}

test "a shift's correction keeps its first start, its note and each earlier correction" {
  var before = short_log()
  correct_shift(edit before, 1, -5, "bo")
  forgery = each(1..=5)
  expect not is_allowed_from(before, "bo", :lead, db => {
    correct_shift(edit db, 1, -6, "bo")
    _ = db.shifts.update(1, shift => match forgery {
      1 => shift.started.at = Moment.epoch() - 6m
      2 => shift.handover = "All well"
      3 => shift.corrections[0].reason = "Early"
      4 => shift.corrections[0].at = Moment.epoch() - 4m
      else => shift.corrections.clear()
    })
  })
}

test "no shift starts before the one before it" {
  var before = short_log()
  for number in [2, 3] { before.shifts.insert(number, shift_by("bo")) }
  correct_shift(edit before, 3, 10, "bo")
  minutes = each(-1, 0, 10, 11)
  expect is_allowed_from(before, "bo", :lead, db => correct_shift(edit db, 2, minutes, "bo"))
    == (0 <= minutes <= 10)
}

// It takes 13 loads for the first to come out.
fn log_of(count: Int) -> State {
  var db = short_log()
  for number in 2..=count { db.loads.insert(number, load_by("ann")) }
  db
}

test "linen goes round again only on the lead's order" {
  var again = load_by("bo")
  again.facts.contents = :rewash(1)
  expect not is_allowed_from(log_of(13), "bo", :lead, db => db.loads.put(14, again))
  expect is_allowed_from(log_of(13), "bo", :lead, db => {
    db.add_decision(1, rewash_by("bo"))
    db.loads.put(14, again)
  })
}

test "a load that has been rewashed keeps its order, and isn't struck out" {
  var again = load_by("bo")
  again.facts.contents = :rewash(1)
  is_struck = each(false, true)
  expect not is_allowed_from(log_of(13), "bo", :lead, db => {
    db.add_decision(1, rewash_by("bo"))
    db.loads.put(14, again)
    if is_struck {
      _ = db.loads.update(1, load => load.strike_out("Oops", again.recorded))
    } else {
      db.add_decision(1, Decision { ..rewash_by("bo"), verdict: :undo })
    }
  })
}

test "no correction makes or unmakes a rewash" {
  var before = log_of(13), second = load_by("bo")
  before.add_decision(1, rewash_by("bo"))
  kinds: List<Contents> = [second.facts.contents, :rewash(1)]
  (was, now) = (kinds[each(0, 1)], kinds[each(0, 1)])
  second.facts.contents = was
  before.loads.insert(14, second)
  second.correct(Entry { at: Moment.epoch() + 1m, contents: now }, "Checked", second.recorded)
  expect is_allowed_from(before, "bo", :lead, db => db.loads.put(14, second)) == (was == now)
}

test "no change puts a rewash in the tunnel before its load is out" {
  count = each(1, 12, 13)
  var before = log_of(count), again = load_by("bo")
  before.add_decision(1, rewash_by("bo"))
  again.facts.contents = :rewash(1)
  expect is_allowed_from(before, "bo", :lead, db => db.loads.put(count + 1, again)) == (count == 13)
}

test "only a lead moves a rewash to before it was ordered" {
  var before = log_of(13), again = load_by("bo"), order = rewash_by("lena")
  order.stamp.at = Moment.epoch() + 10m
  before.add_decision(1, order)
  again.facts = Entry { at: Moment.epoch() + 20m, contents: :rewash(1) }
  before.loads.insert(14, again)
  (role, minutes) = (each(Role.operator, Role.lead), each(9, 10))
  again.correct(Entry { ..again.facts, at: Moment.epoch() + 1m * minutes }, "Late", again.recorded)
  expect is_allowed_from(before, "bo", role, db => db.loads.put(14, again))
    == (role == :lead or minutes == 10)
}

test "nobody writes in someone else's name" {
  expect not is_allowed("bo", :lead, db => db.add_decision(1, rewash_by("ann")))
  expect not is_allowed("bo", :lead, db => db.faults.put(2, fault_by("ann")))
  expect not is_allowed("bo", :lead, db => db.loads.put(2, load_by("ann")))
  expect not is_allowed("bo", :lead, db => db.start_shift(shift_by("ann")))
}

test "a new entry can't come with a correction or a strike in someone else's name" {
  stamp = Stamp { by: each("ann", "bo"), at: Moment.epoch() }
  var load = load_by("bo"), report = fault_by("bo")
  if each(false, true) {
    load.strike_out("Entered twice", stamp)
    report.strike_out("False alarm", stamp)
  } else {
    load.correct(Entry { ..load.facts, contents: :empty }, "Wrong button", stamp)
    report.correct(Fault { ..report.facts, kind: :water }, "Wrong kind", stamp)
  }

  expect is_allowed("bo", :lead, db => db.loads.put(2, load)) == (stamp.by == "bo")
  expect is_allowed("bo", :lead, db => db.faults.put(2, report)) == (stamp.by == "bo")
}

test "nothing is erased, and a correction keeps the original" {
  (stamp, emptied) =
    (Stamp { by: "bo", at: Moment.epoch() }, Entry { at: Moment.epoch(), contents: :empty })
  var corrected = load_by("ann"), struck = load_by("ann")
  corrected.correct(emptied, "Wrong button", stamp)
  struck.strike_out("Entered twice", stamp)
  for changed in [corrected, struck] {
    expect is_allowed("bo", :operator, db => db.loads.put(1, changed))
    expect not is_allowed("cy", :lead, db => db.loads.put(1, changed))
  }

  expect not is_allowed("bo", :lead, db => db.loads.put(1, Record {
    ..load_by("ann"),
    facts: emptied,
  }))

  expect not is_allowed("bo", :lead, db => db.loads.put(1, load_by("bo")))
  expect not is_allowed("bo", :lead, db => db.loads.remove(1))
  expect not is_allowed("bo", :lead, db => db.faults.remove(1))
}

test "an earlier correction, strike, decision or shift can't be rewritten or removed" {
  var before = short_log(), corrected = load_by("bo"), struck = load_by("bo")
  corrected.correct(
    Entry { ..corrected.facts, at: Moment.epoch() + 1m },
    "Late",
    corrected.recorded,
  )
  struck.strike_out("Entered twice", struck.recorded)
  before.loads.insert(2, corrected)
  before.loads.insert(3, struck)
  before.add_decision(1, rewash_by("bo"))
  reworded = Correction { ..corrected.corrections[0], reason: "Early" }
  forgery = each(1..=7)
  expect not is_allowed_from(before, "bo", :lead, db => match forgery {
    1 => db.loads.put(2, Record { ..corrected, corrections: [] })
    2 => db.loads.put(2, Record { ..corrected, corrections: [reworded] })
    3 => db.loads.put(3, Record { ..struck, strike: none })
    4 => db.decisions.put((1, 0), Decision { ..rewash_by("bo"), verdict: :undo })
    5 => db.decisions.remove((1, 0))
    6 => db.shifts.put(1, shift_by("bo"))
    else => db.shifts.remove(1)
  })
}

test "no hold ends except by a lead's hand" {
  var before = State {}
  before.loads.insert(1, load_by("ann"))
  before.faults.insert(1, fault_by("ed"))
  var after = copy before, tx = saved_state.fake_tx("ann", Moment.epoch(), Role.operator.rank)
  _ = after.loads.update(1, load => load.strike_out("Oops", Stamp {
    by: "ann",
    at: Moment.epoch(),
  }))

  saved_state.run_rules(before, after, edit tx)
  expect tx.broken_rule is some(broken) and broken.text().contains("would lift a hold")
}

test "only a lead changes linen that's held or waiting for a rewash" {
  var before = short_log(), load = load_by("ann")
  is_kept_back = each(false, true)
  if is_kept_back {
    if each(false, true) {
      before.add_decision(1, rewash_by("lena"))
    } else {
      before.faults.insert(2, fault_by("ed"))
    }
  }

  birch = Linen { customer: "Birch", kind: :towels, weight: 50.0 }
  load.correct(Entry { ..load.facts, contents: :linen(birch) }, "Wrong tag", load.recorded)
  role = each(Role.operator, Role.lead)
  expect is_allowed_from(before, "ann", role, db => db.loads.put(1, load))
    == (role == :lead or not is_kept_back)
}

// ## Deliveries

// Saves a delivery of one load, with none of the checks that sending makes.
fn put_on_delivery(edit db: State, load: Int, user_id: Str) {
  number = db.deliveries.size() + 1
  stamp = Stamp { by: user_id, at: Moment.epoch() }
  db.deliveries.insert(number, Delivery { customer: "Harbor Hotel", note: "", stamp })
  db.sendings.insert((load, number), sent_towels)
}

const sent_towels = Sending {
  linen: Linen { customer: "Harbor Hotel", kind: :towels, weight: 50.0 },
}

fn returned_by(user_id: Str) -> Sending {
  stamp = Stamp { by: user_id, at: Moment.epoch() }
  Sending { ..sent_towels, return_made: Return { reason: "Recalled", stamp } }
}

// Only the first few loads are out, and there's no fault.
fn clean_log(out: Int) -> State {
  var db = log_of(12 + out)
  db.faults.remove(1)
  db
}

test "only operators and leads send loads or mark them returned, and in their own names" {
  (role, name) = (each(Role.operator, Role.engineer, Role.lead), each("ann", "bo"))
  is_fair = role != :engineer and name == "bo"
  var before = clean_log(2)
  put_on_delivery(edit before, 1, "ann")
  expect is_allowed_from(before, "bo", role, db => put_on_delivery(edit db, 2, name)) == is_fair
  expect is_allowed_from(before, "bo", role, db => db.sendings.put((1, 1), returned_by(name)))
    == is_fair
}

test "no delivery or return is changed or erased" {
  var before = clean_log(3), lighter = sent_towels
  put_on_delivery(edit before, 1, "bo")
  put_on_delivery(edit before, 2, "bo")
  before.sendings.put((2, 2), returned_by("ann"))
  lighter.linen.weight = 45.0
  forgery = each(1..=8)
  expect not is_allowed_from(before, "bo", :lead, db => match forgery {
    1 => db.deliveries.remove(1)
    2 => {
      _ = db.deliveries.update(1, sent => { sent.customer = "Birch" })
    }
    3 => db.sendings.remove((1, 1))
    4 => db.sendings.put((1, 1), lighter)
    5 => db.sendings.put((3, 1), sent_towels)
    6 => db.sendings.put((3, 3), sent_towels)
    7 => db.sendings.put((2, 2), sent_towels)
    else => db.sendings.put((2, 2), returned_by("bo"))
  })
}

// Load 1 is held, 2 is waiting for a rewash, 3 is ready, and 4 is in the tunnel.
test "only a load that's ready is sent" {
  var before = State {}, blip = fault_by("ed"), load = load_by("ann")
  for number in 1..=15 {
    load.facts.at = Moment.epoch() + 1m * (number - 1)
    before.loads.insert(number, load)
  }

  blip.facts.during.end = Moment.epoch()
  before.faults.insert(1, blip)
  before.add_decision(2, rewash_by("lena"))
  number = each(1..=4)
  expect is_allowed_from(before, "bo", :lead, db => put_on_delivery(edit db, number, "bo"))
    == (number == 3)
}

test "an away load isn't struck out, put back in the tunnel or fed in again" {
  var before = clean_log(1), again = load_by("bo")
  put_on_delivery(edit before, 1, "bo")
  before.add_decision(1, rewash_by("bo"))
  again.facts.contents = :rewash(1)
  (change, is_returned) = (each(1..=4), each(false, true))
  if is_returned { before.sendings.put((1, 1), returned_by("bo")) }
  is_saved = is_allowed_from(before, "bo", :lead, db => match change {
    1 => {
      _ = db.loads.update(1, load => load.strike_out("Oops", again.recorded))
    }
    2 => {
      _ = db.loads.update(13, load => load.strike_out("Oops", again.recorded))
    }
    3 => db.loads.put(14, again)
    else => {
      db.loads.put(14, again)
      for number in 15..=26 { db.loads.put(number, load_by("bo")) }
    }
  })

  expect is_saved == is_returned
}

test "only a lead changes linen that's away" {
  var before = clean_log(1), load = load_by("ann")
  put_on_delivery(edit before, 1, "ann")
  birch = Linen { customer: "Birch", kind: :towels, weight: 50.0 }
  load.correct(Entry { ..load.facts, contents: :linen(birch) }, "Wrong tag", load.recorded)
  role = each(Role.operator, Role.lead)
  expect is_allowed_from(before, "ann", role, db => db.loads.put(1, load)) == (role == :lead)
}

fn load_by(user_id: Str) -> Record<Entry> {
  at = Moment.epoch()
  towels = Linen { customer: "Harbor Hotel", kind: :towels, weight: 50.0 }
  Record {
    facts: Entry { at, contents: :linen(towels) },
    recorded: records.Stamp { by: user_id, at },
  }
}

fn fault_by(user_id: Str, compartment: Compartment = 1) -> Record<Fault> {
  during = Span { start: Moment.epoch(), end: none }
  Record {
    facts: Fault { compartment, kind: :dosing, description: "Pump dry", during },
    recorded: Stamp { by: user_id, at: Moment.epoch() },
  }
}

fn rewash_by(user_id: Str) -> Decision {
  Decision { verdict: :rewash, note: "", stamp: Stamp { by: user_id, at: Moment.epoch() } }
}

fn shift_by(user_id: Str) -> Shift {
  Shift { started: Stamp { by: user_id, at: Moment.epoch() }, handover: none }
}
