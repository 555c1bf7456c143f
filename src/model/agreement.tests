// Plays made-up shifts through the program and through the model, which have to agree.
import ../../share/roles { Role }
import ../../share/status { Status }
import ../board
import ../holds
import ../load_file
import ../records { Stamp }
import ../shifts
import ../standing { Clearance }
import ../state { Decision, State }
import ./comparisons { expect_agreement }
import ./laundry { Model, minute, moment }
import ./steps {
  Ago, Step, Which, feed, leads_tx, take_checked_step, take_step, take_steps, usual_role,
}

// The model is slow, and this is enough to fill the tunnel many times over.
type Steps = List<Step> where it.size <= 60

// This leaves a full tunnel, with holds and a rewash, for the made-up steps to go on from.
const busy_start: List<Step> = [
  :feed(13, minute),
  :fault(2, 12, 4),
  :decide(0, :rewash),
  :decide(0, :rewash),
  :feed_again(0),
]

test "the strip, the holds and the totals agree with a model of the tunnel" (
  is_busy: Bool,
  steps: Steps,
) {
  set_time_limit(3m)
  var db = State {}, model = Model {}
  feed(edit db, edit model, 0, true)
  if is_busy { take_steps(edit db, edit model, busy_start) }
  take_steps(edit db, edit model, steps)
  expect_agreement(db, model)
}

test "a change is refused just when the model says that it breaks a rule" (steps: Steps) {
  set_time_limit(3m)
  var db = State {}, model = Model {}
  overlapping: List<Step> = [:fault(1, 8, 4), :fault(3, 10, none), :decide(2, :release)]
  for step in busy_start + overlapping + steps {
    take_checked_step(edit db, edit model, step, usual_role(step))
  }
}

// ## Faults, rewashes and releases

// Load 1 goes back in as load 14, and then as 27. Each run stops at another point on the way.
test "they agree on who may change each part of some linen, on each of its trips" {
  var db = State {}, model = Model {}
  journey: List<(Step, Status)> = [
    (:feed(13, minute), :washed),
    (:fault(1, 12, 0), :held),
    (:decide(0, :rewash), :to_rewash),
    (:feed_again(0), :washing),
    (:feed(12, minute), :washed),
    (:fault(1, 12, 0), :held),
    (:decide(2, :rewash), :to_rewash),
    (:feed_again(0), :washing),
    (:fault(1, 0, none), :held),
    (:decide(4, :release), :washing),
  ]
  for (step, outcome) in journey[..each(1..=journey.size)] {
    take_step(edit db, edit model, step)
    latest = model.loads.last_where(load => load.lot == 1) else panic("it has gone in")
    expect model.status(model.replay(), latest) == outcome
  }

  change = each(
    Step.relabel(:anyone(0), 2, none, none),
    Step.relabel(:anyone(0), none, :sheets, none),
    Step.relabel(:anyone(0), none, none, 12.5),
  )
  take_checked_step(edit db, edit model, change, each(Role.operator, Role.lead))
}

test "they agree on a backdated fault in each compartment of a full tunnel" {
  var db = State {}, model = Model {}
  steps: List<Step> = [
    :feed(13, 2 * minute),
    :feed(13, 2 * minute),
    :fault(each(1..=12), each(7, 8), 4),
  ]
  take_steps(edit db, edit model, steps)
  expect_agreement(db, model)
}

// A load goes in at every beat, so an end that's out by one holds the wrong ones.
test "they agree on each way to end a fault and then correct it, at each beat of a minute" {
  var db = State {}, model = Model {}
  steps: List<Step> = [
    :feed(each(9, 10, 11), 1),
    :fault(1, 2, each(none, some(0), some(2))),
    each(Step.mark_fixed(0), Step.give_until(0, 0), Step.give_until(0, 1)),
    :feed(3, 1),
    each(Step.start_earlier(0, 1), Step.give_until(0, 1), Step.give_until(0, none)),
    :feed(3, 1),
  ]
  for step in steps {
    take_step(edit db, edit model, step)
    expect_agreement(db, model)
  }
}

// Load 1 has gone back in as load 14, and load 2 is waiting to.
test "they agree on each change to a rewash, to its load, and to a load that's waiting" {
  var db = State {}, model = Model {}
  n: u8 = each(0, 1, 2)
  which = Which.going_round(n)
  changes: List<Step> = [
    :hand_over,
    :feed(1, 2 * minute),
    each(
      Step.move(which, 0),
      Step.move(which, 2),
      Step.move(which, 14),
      Step.move(which, 30),
      Step.relabel(which, 0, none, 12.5),
      Step.strike(which),
      Step.take_back(n),
    ),
    :try_to_feed(:going_round(0)),
    :try_to_feed(which),
  ]
  take_steps(edit db, edit model, busy_start)
  expect model.loads[13].repeats == 1 and model.loads[1].must_rewash
  for step in changes {
    take_step(edit db, edit model, step)
    expect_agreement(db, model)
  }
}

// Load 1 went in 17 minutes ago, and came out 5 minutes ago. It was ordered rewashed 2 minutes ago,
// and has just gone back in, as load 19. The first change can leave it early.
test "they agree on each move and strike around a rewash, whether or not it's in order" {
  set_time_limit(3m)
  var db = State {}, model = Model {}
  opening: List<Step> = [
    :feed(13, minute),
    :fault(1, 12, 0),
    :feed(3, minute),
    :decide(0, :rewash),
    :feed(2, minute),
  ]
  take_steps(edit db, edit model, opening)
  take_step(edit db, edit model, :feed_again(0))
  expect model.loads[18].repeats == 1

  role = each(Role.operator, Role.lead)
  take_checked_step(
    edit db,
    edit model,
    :move_unchecked(:going_round(1), each(0, 2, 5, 6, 20)),
    role,
  )
  (which, ago): (Which, Ago) = (:anyone(each(0, 1, 12, 13, 18)), each(0, 2, 3, 4, 5, 6, 16, 20))
  take_checked_step(edit db, edit model, each(Step.move(which, ago), Step.strike(which)), role)
  expect_agreement(db, model)
}

// Each of these changes the first fault, or the first load's linen. Some put another one back.
const changes_of_fact: List<Step> = [
  :reword(0, :low),
  :reword(0, :shouted),
  :reword(0, :dry),
  :reclassify(0, :water, none),
  :reclassify(0, :dosing, 2),
  :start_earlier(0, 1),
  :start_later(0, 1),
  :start_later(0, 30),
  :give_until(0, none),
  :give_until(0, 0),
  :give_until(0, 1),
  :give_until(0, 2),
  :mark_fixed(0),
  :relabel(:anyone(0), 2, none, none),
  :relabel(:anyone(0), 1, none, none),
  :relabel(:anyone(0), none, :sheets, none),
  :relabel(:anyone(0), none, none, 12.5),
]

// Between the two changes, the lead releases that load from a second fault too.
test "they agree on any two changes of fact, while a release is being confirmed or after it" {
  set_time_limit(3m)
  var db = State {}, model = Model {}
  (first, second) =
    (changes_of_fact[each(0..changes_of_fact.size)], changes_of_fact[each(0..changes_of_fact.size)])
  opening: List<Step> = [:feed(3, 2 * minute), :fault(1, 4, each(none, some(3))), :open_dialog(0)]
  releasing: List<Step> = each([first, :confirm(:release)], [:confirm(:release), first])
  later: List<Step> = each([second], [:fault(3, 0, 0), :decide(0, :release), second])
  for step in opening + releasing + later {
    take_step(edit db, edit model, step)
    expect_agreement(db, model)
  }
}

test "a release that an earlier build saved lapses only with its fault's compartment or kind" {
  var db = State {}, model = Model {}
  opening: List<Step> = [:feed(3, 2 * minute), :fault(1, 4, 3)]
  take_steps(edit db, edit model, opening)
  db.add_decision(1, Decision {
    verdict: :release([Clearance { fault: 1, compartment: 1, kind: :dosing }]),
    note: "",
    stamp: Stamp { by: "lena", at: moment(model.now) },
  })

  // It's the same after a new release from a second fault.
  if each(false, true) {
    later: List<Step> = [:fault(3, 0, 0), :open_dialog(0)]
    take_steps(edit db, edit model, later)
    var tx = leads_tx(model)
    holds.decide(edit db, edit tx, model.dialog?.seen else panic("it's held"), :release, "")
  }

  change = changes_of_fact[each(0..changes_of_fact.size)]
  take_step(edit db, edit model, change)
  is_held = load_file.open(db, 1).load.holds.any(cause => cause.fault == 1)
  expect is_held == (change is :reclassify(_, _, _))
}

// Load 1 goes back in as load 14, which is then released from a second fault.
test "they agree on each change of fact once a rewash has been released" {
  var db = State {}, model = Model {}
  released: List<Step> = [:strike_fault(0), :fault(1, 0, none), :decide(2, :release)]
  take_steps(edit db, edit model, busy_start + released)
  expect model.loads[13].repeats == 1 and model.loads[13].cleared_of.has(1)
  take_step(edit db, edit model, changes_of_fact[each(0..changes_of_fact.size)])
  expect_agreement(db, model)
}

// ## Shifts and clocks

test "they agree on a run that's too long for one shift" {
  var db = State {}, model = Model {}
  next_day: List<Step> = [:stand_for_a_day, :feed(3, 2 * minute), :feed_again(0), :missed(20)]
  take_steps(edit db, edit model, busy_start + next_day)
  expect db.shifts.size() == 2
  expect_agreement(db, model)
}

// The shifts began 12, 8 and 4 minutes ago. Each has a fault, and the first's is struck out.
test "they agree on any two corrections of three shifts' starts" {
  set_time_limit(3m)
  var db = State {}, model = Model {}
  feed(edit db, edit model, 0, true)
  shift: List<Step> = [:feed(1, minute), :fault(1, 1, 0), :feed(3, minute)]
  steps = shift + [Step.hand_over] + shift + [Step.strike_fault(0), Step.hand_over] + shift
  take_steps(edit db, edit model, steps)
  for _ in 0..2 {
    step = Step.move_shift(each(0, 1, 2), each(0, 4, 5, 8, 12, 13))
    take_checked_step(edit db, edit model, step, :lead)
    expect_agreement(db, model)
    logs = [1, 2, 3].map(number => shifts.one(db, number))
    expect logs.flat_map(log => log.loads.map(it => it.load.number))
      == model.loads.map(load => load.number)
    expect Set.of(logs.flat_map(log => log.faults.map(it => it.number))).size == 3
  }
}

test "a load goes in behind the others even if the server's clock has been set back" {
  var db = State {}, model = Model {}
  for gap in [0, -10 * minute, minute] { feed(edit db, edit model, gap, true) }
  expect board.compartments(db).filter_map(load => load?.number) == [3, 2, 1]
}

test "a load's weight counts in one shift, even if the clock is set back between two handovers" {
  var db = State {}, model = Model {}
  set_back = each(minute, minute + 1, 20 * minute)
  for change in [0, 10 * minute, -set_back] {
    feed(edit db, edit model, change, true)
    take_step(edit db, edit model, :hand_over)
  }

  expect db.shifts.size() == if set_back == minute { 4 } else { 3 }
  logs = List.filled_by(db.shifts.size(), i => shifts.one(db, i + 1))
  expect logs.flat_map(log => log.loads.map(logged => logged.load.number)) == [1, 2, 3]
  expect logs.sum(log => log.tallies.sum(sum => sum.total().units)) == 301 + 302 + 303
}

// ## Deliveries

// Loads 1, 4 and 7 are away on delivery 1, and 2 on delivery 2. Loads 1 and 4 are held, 7 has been
// released, and 2 is waiting for a rewash. Load 3 went round again as load 21, which has only just
// come out, and is away on delivery 3.
const after_deliveries: List<Step> = [
  :feed(13, 1),
  :feed(7, 1),
  :send(0, 3),
  :send(0, 1),
  :fault(1, 6, 2),
  :decide(1, :rewash),
  :decide(1, :rewash),
  :decide(4, :release),
  :feed_again(0),
  :feed(12, 1),
  :tick(:anyone(20)),
  :send_ticked,
]

test "they agree on what's ready, away and to recall, and on who may change it" (steps: Steps) {
  set_time_limit(5m)
  var db = State {}, model = Model {}
  take_steps(edit db, edit model, after_deliveries)
  expect model.sent.map(it => it.load) == [1, 4, 7, 2, 21] and model.loads[20].repeats == 3
  expect model.to_recall(model.replay()).map(it => it.load) == [1, 4, 2]
  for step in steps {
    take_checked_step(edit db, edit model, step, usual_role(step))
  }

  expect_agreement(db, model)
}

test "they agree on each change to linen that's away or has come back, on each of its trips" {
  set_time_limit(3m)
  var db = State {}, model = Model {}
  take_steps(edit db, edit model, after_deliveries)
  n: u8 = each(0, 1, 2, 3, 6, 20, 32)
  which = Which.anyone(n)
  if each(false, true) {
    for sent in 0..5 { take_step(edit db, edit model, :mark_returned(u8(sent))) }
  }

  change = each(
    Step.relabel(which, 2, none, none),
    Step.relabel(which, none, none, 12.5),
    Step.move(which, 0),
    Step.move(which, 30),
    Step.strike(which),
    Step.try_to_feed(which),
  )
  take_checked_step(edit db, edit model, change, each(Role.operator, Role.lead))
  take_steps(edit db, edit model, [Step.tick(which), Step.send_ticked])
  expect_agreement(db, model)
}

test "they agree on washing each kind of load again, and on what can follow" {
  set_time_limit(3m)
  var db = State {}, model = Model {}
  take_steps(edit db, edit model, after_deliveries)

  // Each load that has been sent, with its place among those, and then a rewashed load, a ready
  // one and one in the tunnel.
  (number, place): (u8, u8) = each((1, 0), (7, 2), (2, 3), (21, 4), (3, 0), (20, 0), (33, 0))
  which = Which.anyone(number - 1)
  asking: List<Step> = each(
    [:wash_again(which)],
    [:return_stained(place)],
    [:wash_again(which), :return_stained(place)],
  )
  sequel: List<Step> = each(
    [:tick(which), :send_ticked],
    [:try_to_feed(which)],
    [:strike(which)],
    [:take_back(0)],
    [:take_back(3)],
  )
  for step in asking + sequel {
    take_checked_step(edit db, edit model, step, usual_role(step))
    expect_agreement(db, model)
    expect load_file.open(db, number).decisions.size == model.loads[number - 1].decisions
  }
}

// Load 1 is held, load 7 has been released, load 2 is waiting, and no fault has touched load 21.
test "they agree on each change that can come while a return is open, and on undoing it" {
  set_time_limit(3m)
  var db = State {}, model = Model {}
  take_steps(edit db, edit model, after_deliveries)
  others: List<Step> = [:fault(2, 30, none), :strike_fault(0), :decide(0, :release), :take_back(0)]
  changes = changes_of_fact + others
  change = changes[each(0..changes.size)]
  meanwhile: List<Step> = each([change], [change, :reword(0, :dry)])
  take_step(edit db, edit model, :open_return(each(0, 2, 3, 4)))
  take_steps(edit db, edit model, meanwhile)
  take_step(edit db, edit model, :confirm_return(each(false, true)))
  expect_agreement(db, model)
}

// An earlier build let load 1 be moved behind its own rewash, load 14.
test "a rewash isn't away while the log has its earlier trip in the tunnel" {
  var db = State {}, model = Model {}
  early: List<Step> = [:feed(12, minute), :empty(minute), :move_unchecked(:anyone(0), 0)]
  sending_it: List<Step> = [:tick(:anyone(13)), :send_ticked]
  take_steps(edit db, edit model, busy_start + early + sending_it)
  expect load_file.open(db, 14).load.status == :washed and db.deliveries.size() == 0
  expect_agreement(db, model)

  take_step(edit db, edit model, :feed(12, minute))
  take_steps(edit db, edit model, sending_it + [:move(:anyone(0), 0)])
  expect db.away_on(14) == 1 and load_file.open(db, 1).load.compartment is none
}
