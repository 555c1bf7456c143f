// The steps of a made-up shift. Each goes through the real mutations and through the model, and has
// to be refused just if the model doesn't allow it.
import calls { Edit, Seen }
import server/saved_state
import ../../share/fault { Fault, FaultKind }
import ../../share/linen { LinenKind, Weight }
import ../../share/load { Case }
import ../../share/roles { Role }
import ../../share/span { Span }
import ../../share/washer { Compartment }
import ../faults
import ../holds { Choice, Review }
import ../load_corrections { Details }
import ../load_file
import ../loads
import ../records { Stamp }
import ../rewashing
import ../sending { Tick }
import ../shifts { Start }
import ../state { State }
import ../tracing
import ./laundry {
  Dialog, Model, ModelFault, ModelLoad, ModelSending, Returning, Wording, customers, day, forever,
  linen_for, minute, moment, refusal,
}

pub type Gap = Int where 0 <= it <= 2 * minute
pub type Count = Int where 1 <= it <= 13
pub type Ago = Int where 0 <= it <= 30  // in whole minutes, as people type their times
pub type Whose = Int where 0 <= it <= 2

// A u8 picks one of the loads or faults that the step could apply to. Few loads have to do with a
// rewash, a decision or a delivery, so a step can ask for one of those.
pub type Which = anyone(u8) | going_round(u8) | decided(u8) | sent(u8)

pub type Step =
  | feed(Count, Gap)
  | empty(Gap)
  | stand_for_a_day
  | hand_over
  | move_shift(u8, Ago)
  | missed(Ago)
  | move(Which, Ago)
  | move_unchecked(Which, Ago)  // as an earlier build could
  | relabel(Which, Whose?, LinenKind?, Weight?)
  | strike(Which)
  | fault(Compartment, Ago, Ago?)
  | give_until(u8, Ago?)
  | start_earlier(u8, Ago)
  | start_later(u8, Ago)
  | reword(u8, Wording)
  | reclassify(u8, FaultKind, Compartment?)
  | mark_fixed(u8)
  | strike_fault(u8)
  | decide(u8, Choice)
  | open_dialog(u8)
  | confirm(Choice)
  | take_back(u8)
  | feed_again(u8)
  | try_to_feed(Which)
  | send(u8, Count)
  | tick(Which)
  | send_ticked
  | mark_returned(u8)
  | return_stained(u8)
  | open_return(u8)
  | confirm_return(Bool)  // whether it's ticked
  | wash_again(Which)

pub table usual_role(step: Step) -> Role {
  :decide(_, _) or :take_back(_) or :hand_over => :lead
  :open_dialog(_) or :confirm(_)               => :lead
  :move_shift(_, _)                            => :lead
  :return_stained(_) or :wash_again(_)         => :lead
  :open_return(_) or :confirm_return(_)        => :lead
  :start_later(_, _) or :reword(_, _)          => :engineer
  :fault(_, _, _) or :give_until(_, _) or :start_earlier(_, _) => :engineer
  :reclassify(_, _, _) or :mark_fixed(_) or :strike_fault(_) => :engineer
  else                                         => :operator
}

// A step does nothing if there's no load or fault for it to apply to.
pub fn take_step(edit db: State, edit model: Model, step: Step) {
  match step {
    :stand_for_a_day => model.now += day
    :hand_over => hand_over(edit db, edit model)
    :move_shift(which, ago) => move_shift(edit db, edit model, which, ago)

    :feed(count, gap) => feed_linen(edit db, edit model, count, gap)
    :empty(gap) => feed(edit db, edit model, gap, false)
    :missed(ago) => add_missed(edit db, edit model, ago)
    :move(which, ago) => move(edit db, edit model, which, ago)
    :move_unchecked(which, ago) => move_unchecked(edit db, edit model, which, ago)
    :relabel(which, whose, kind, weight) => relabel(edit db, edit model, which, whose, kind, weight)
    :strike(which) => strike(edit db, edit model, which)

    :fault(compartment, ago, length) => record_fault(edit db, edit model, compartment, ago, length)
    :give_until(which, ago) => give_until(edit db, edit model, which, ago)
    :start_earlier(which, minutes) => start_earlier(edit db, edit model, which, minutes)
    :start_later(which, minutes) => start_later(edit db, edit model, which, minutes)
    :reword(which, wording) => reword(edit db, edit model, which, wording)
    :reclassify(which, kind, moved_to) => reclassify(edit db, edit model, which, kind, moved_to)
    :mark_fixed(which) => mark_fixed(edit db, edit model, which)
    :strike_fault(which) => strike_fault(edit db, edit model, which)

    :decide(which, choice) => decide(edit db, edit model, which, choice)
    :open_dialog(which) => open_dialog(db, edit model, which)
    :confirm(choice) => confirm(edit db, edit model, choice)
    :take_back(which) => take_back(edit db, edit model, which)
    :wash_again(which) => wash_again(edit db, edit model, which)
    :feed_again(which) => feed_again(edit db, edit model, pick_waiting(model, which))
    :try_to_feed(which) => feed_again(edit db, edit model, choose(model, which))

    :send(which, count) => send(edit db, edit model, which, count)
    :tick(which) => tick(edit model, choose(model, which))
    :send_ticked => send_ticked(edit db, edit model)
    :mark_returned(which) => mark_returned(edit db, edit model, which, false)
    :return_stained(which) => mark_returned(edit db, edit model, which, true)
    :open_return(which) => open_return(db, edit model, which)
    :confirm_return(is_ticked) => confirm_return(edit db, edit model, is_ticked)
  }
}

pub fn take_steps(edit db: State, edit model: Model, steps: [Step]) {
  for step in steps { take_step(edit db, edit model, step) }
}

// The step is kept even if the rules would refuse it, as an earlier build may have saved it.
pub fn take_checked_step(edit db: State, edit model: Model, step: Step, role: Role) {
  (before, was) = (copy db, copy model)
  take_step(edit db, edit model, step)
  var tx = saved_state.fake_tx("lena", moment(model.now), role.rank)
  saved_state.run_rules(before, db, edit tx)
  if refusal(was, model, role) is some(reason) {
    expect tx.broken_rule is some(broken) and broken.text().contains(reason)
  } else {
    expect tx.broken_rule is none
  }
}

// Runs a mutation, which has to be refused just if the model doesn't allow it.
fn is_saved<E>(is_allowed: Bool, mutate: fn() fails E) -> Bool {
  mutate() catch _ {
    expect not is_allowed
    return false
  }

  expect is_allowed
  true
}

pub fn leads_tx(model: Model) -> saved_state.Tx {
  saved_state.fake_tx("lena", moment(model.now), Role.lead.rank)
}

fn typed(model: Model, ago: Int) -> Int { (model.now / minute - ago) * minute }

// ## Choosing what a step applies to

fn pick(model: Model, which: u8, suits: fn(ModelLoad) -> Bool) -> Int? {
  numbers = model.loads.filter(load => not load.is_struck and suits(load)).map(load => load.number)
  if numbers.is_empty() { none } else { numbers[Int(which) % numbers.size] }
}

fn choose(model: Model, which: Which) -> Int? {
  match which {
    :anyone(n) => pick(model, n, _ => true)
    :going_round(n) => pick(model, n, load => load.must_rewash or load.repeats is not none)
    :decided(n) => pick(model, n, load => load.decisions > 0)
    :sent(n) => pick(model, n, load => load.lot is some(lot) and model.is_lot_away(lot))
  }
}

fn pick_waiting(model: Model, which: u8) -> Int? {
  run = model.replay()
  pick(model, which, load => model.may_go_back_in(run, load))
}

fn pick_fault(model: Model, which: u8) -> Int? {
  ids = List.filled_by(model.faults.size, id => id).filter(id => model.faults[id].struck_at is none)
  if ids.is_empty() { none } else { ids[Int(which) % ids.size] }
}

// ## Shifts

fn hand_over(edit db: State, edit model: Model) {
  var tx = leads_tx(model)
  is_on_time = model.shifts.all(start => start - model.now <= minute)
  if is_saved(
    is_on_time,
    () => shifts.hand_over(edit db, edit tx, Seen.of(model.shifts.size), ""),
  ) {
    model.shifts.push(max(model.now, model.shifts.last() else model.now))
  }
}

fn move_shift(edit db: State, edit model: Model, which: u8, ago: Int) {
  index = Int(which) % model.shifts.size
  var tx = leads_tx(model), starts = copy model.shifts
  starts[index] = typed(model, ago)
  change = Edit.of(Start { at: moment(model.shifts[index]) }, Start { at: moment(starts[index]) })
  if is_saved(starts == starts.sorted(), () => {
    _ = shifts.correct_start(edit db, edit tx, index + 1, change, "Late")
  }) {
    model.shifts = starts
  }
}

// ## Loads

pub fn feed(edit db: State, edit model: Model, gap: Int, has_linen: Bool) {
  model.now += gap
  var tx = leads_tx(model)
  lot = model.loads.size + 1
  _ = if has_linen {
    loads.record(edit db, edit tx, linen_for(lot))
  } else {
    loads.record_empty(edit db, edit tx)
  }

  model.add(model.now, if has_linen { lot } else { none })
}

fn feed_linen(edit db: State, edit model: Model, count: Int, gap: Int) {
  for _ in 0..count { feed(edit db, edit model, gap, true) }
}

fn add_missed(edit db: State, edit model: Model, ago: Int) {
  var tx = leads_tx(model)
  (at, lot) = (typed(model, ago), model.loads.size + 1)
  details = Details { at: moment(at), linen: linen_for(lot) }
  _ = load_corrections.add_missed(edit db, edit tx, details)
  model.add(at, lot)
}

fn correct_load(edit db: State, model: Model, number: Int, change: fn(edit Details)) {
  was = load_file.open(db, number).history.facts
  var tx = leads_tx(model), details = copy was
  change(edit details)
  _ = load_corrections.correct(edit db, edit tx, number, Edit.of(was, details), "Checked")
}

fn move(edit db: State, edit model: Model, which: Which, ago: Int) {
  number = choose(model, which) else return
  var moved = copy model
  at = typed(model, ago)
  moved.loads[number - 1].at = at
  is_moved = is_saved(moved.keeps_rewashes_in_order(model) and moved.keeps_away_linen_out(), () => {
    correct_load(edit db, model, number, details => { details.at = moment(at) })
  })

  if is_moved { model = moved }
}

// No earlier build has deliveries, so none can have put away linen in the tunnel.
fn move_unchecked(edit db: State, edit model: Model, which: Which, ago: Int) {
  number = choose(model, which) else return
  var moved = copy model
  moved.loads[number - 1].at = typed(model, ago)
  if not moved.keeps_away_linen_out() { return }
  model = moved
  var load = db.load(number), entry = copy load.facts
  entry.at = moment(typed(model, ago))
  load.correct(entry, "Checked", Stamp { by: "lena", at: moment(model.now) })
  db.loads.put(number, load)
}

// Only the load that brought the linen in can say whose it is.
fn relabel(
  edit db: State,
  edit model: Model,
  which: Which,
  whose: Whose?,
  kind: LinenKind?,
  weight: Weight?,
) {
  number = choose(model, which) else return
  var label = model.linen(number)
  if whose is some(customer) { label.customer = customers[customer] }
  (label.kind, label.weight) = (kind else label.kind, weight else label.weight)
  is_relabeled = is_saved(model.loads[number - 1].lot == number, () => {
    correct_load(edit db, model, number, details => { details.linen = label })
  })

  if is_relabeled { model.relabeled[number] = label }
}

fn strike(edit db: State, edit model: Model, which: Which) {
  number = choose(model, which) else return
  var tx = leads_tx(model)
  seen = Seen.of(load_file.open(db, number).history.facts)
  var struck = copy model
  struck.loads[number - 1].is_struck = true
  is_allowed = not model.loads[number - 1].must_rewash
    and model.away_on(number) is none
    and struck.keeps_rewashes_in_order(model)
    and struck.keeps_away_linen_out()
  if is_saved(
    is_allowed,
    () => load_corrections.strike_out(edit db, edit tx, number, seen, "Twice"),
  ) {
    model = struck
  }
}

// ## Faults

// The preview has to count the loads that the fault then touches.
fn record_fault(
  edit db: State,
  edit model: Model,
  compartment: Compartment,
  ago: Int,
  length: Ago?,
) {
  var tx = leads_tx(model)
  start = typed(model, ago)
  end = length.map(minutes => min(start + minutes * minute, typed(model, 0)))
  during = Span { start: moment(start), end: end.map(moment) }
  previewed = tracing.preview(db, tx.now, compartment, during)
  report = Fault { compartment, kind: :dosing, description: Wording.dry.text, during }
  _ = faults.record(edit db, edit tx, report)

  model.start_shift_if_due()
  id = model.faults.size
  model.faults.push(ModelFault { compartment, start, recorded: model.now })
  model.faults[id].give_until(end, model.now)
  met = model.replay().met
  expect previewed.loads
    == model.loads.count(load => load.lot is not none and met.has((load.number, id)))
}

fn correct_fault(
  edit db: State,
  model: Model,
  id: Int,
  is_until_given: Bool = false,
  change: fn(edit Fault),
) {
  was = db.fault(id + 1).facts
  var tx = leads_tx(model), report = copy was
  change(edit report)
  _ = faults.correct(
    edit db,
    edit tx,
    id + 1,
    Edit.of(was, report),
    "Checked",
    is_until_given: is_until_given,
  )
}

fn give_until(edit db: State, edit model: Model, which: u8, ago: Ago?) {
  id = pick_fault(model, which) else return
  end = ago.map(minutes => max(model.faults[id].start, typed(model, minutes)))
  correct_fault(edit db, model, id, is_until_given: true, report => {
    report.during.end = end.map(moment)
  })

  model.faults[id].give_until(end, model.now)
}

fn start_earlier(edit db: State, edit model: Model, which: u8, minutes: Int) {
  id = pick_fault(model, which) else return
  start = max(0, model.faults[id].start - minutes * minute)
  correct_fault(edit db, model, id, report => { report.during.start = moment(start) })
  model.faults[id].start = start
}

fn start_later(edit db: State, edit model: Model, which: u8, minutes: Int) {
  id = pick_fault(model, which) else return
  last_minute = min(model.now, model.faults[id].end() / 2) / minute
  start = min(model.faults[id].start + minutes * minute, last_minute * minute)
  correct_fault(edit db, model, id, report => { report.during.start = moment(start) })
  model.faults[id].start = start
}

fn reword(edit db: State, edit model: Model, which: u8, wording: Wording) {
  id = pick_fault(model, which) else return
  correct_fault(edit db, model, id, report => { report.description = wording.text })
  model.faults[id].wording = wording
}

fn reclassify(
  edit db: State,
  edit model: Model,
  which: u8,
  kind: FaultKind,
  moved_to: Compartment?,
) {
  id = pick_fault(model, which) else return
  correct_fault(edit db, model, id, report => {
    report.kind = kind
    if moved_to is some(compartment) { report.compartment = compartment }
  })

  model.faults[id].kind = kind
  if moved_to is some(compartment) { model.faults[id].compartment = compartment }
}

fn mark_fixed(edit db: State, edit model: Model, which: u8) {
  id = pick_fault(model, which) else return
  if model.faults[id].end_saved != forever { return }
  var tx = leads_tx(model)
  faults.mark_fixed(edit db, edit tx, id + 1, Seen.of(db.fault(id + 1).facts))
  model.faults[id].end_saved = model.now
}

fn strike_fault(edit db: State, edit model: Model, which: u8) {
  id = pick_fault(model, which) else return
  var tx = leads_tx(model)
  seen = Seen.of(db.fault(id + 1).facts)
  faults.strike_out(edit db, edit tx, id + 1, seen, "False alarm")
  model.faults[id].struck_at = model.now
}

// ## Decisions and rewashes

fn decide(edit db: State, edit model: Model, which: u8, choice: Choice) {
  open_dialog(db, edit model, which)
  confirm(edit db, edit model, choice)
}

fn open_dialog(db: State, edit model: Model, which: u8) {
  run = model.replay()
  number = pick(model, which, load => model.status(run, load) == :held) else return
  (load, sights) = (model.loads[number - 1], model.sights(number))
  case = Case.of(load_file.open(db, number).load)
  review = Review { cases: [case], faults: holds.reports(db, case.holds.map(cause => cause.fault)) }
  model.dialog = Dialog { load, sights, seen: Seen.of(review) }
}

fn confirm(edit db: State, edit model: Model, choice: Choice) {
  Dialog { load, sights, seen } = model.dialog.take() else return
  lot = load.lot else return
  is_current = model.loads[load.number - 1].decisions == load.decisions
    and model.faults_holding(load.number) == sights.keys()
    and sights.all((id, then) => {
      then.linen == model.linen(lot) and not model.has_changed_since(then, id, lot)
    })

  var tx = leads_tx(model)
  if is_saved(is_current, () => holds.decide(edit db, edit tx, seen, choice, "")) {
    edit decided = model.loads[load.number - 1]
    for id, sight in sights { decided.cleared_of[id] = sight }
    decided.must_rewash = choice == :rewash
    decided.last_decided = model.now
    decided.decisions += 1
  }
}

fn take_back(edit db: State, edit model: Model, which: u8) {
  number =
    pick(model, which, load => load.must_rewash or not load.cleared_of.is_empty()) else return
  var tx = leads_tx(model)
  seen = Seen.of(Case.of(load_file.open(db, number).load))
  is_in_time = model.status(model.replay(), model.loads[number - 1]) != :rewashed
  if is_saved(is_in_time, () => holds.take_back(edit db, edit tx, seen)) {
    edit load = model.loads[number - 1]
    (load.cleared_of, load.must_rewash) = (Map(), false)
    load.decisions += 1
  }
}

fn wash_again(edit db: State, edit model: Model, which: Which) {
  number = choose(model, which) else return
  var tx = leads_tx(model)
  is_clean = model.status(model.replay(), model.loads[number - 1]) is :washed | :released
  if is_saved(is_clean, () => rewashing.order(edit db, edit tx, number, "Stained")) {
    model.put_on_waiting_list(number)
  }
}

fn feed_again(edit db: State, edit model: Model, chosen: Int?) {
  number = chosen else return
  var tx = leads_tx(model)
  load = model.loads[number - 1]
  may_go_in = model.may_go_back_in(model.replay(), load)
  if is_saved(may_go_in, () => { _ = rewashing.feed(edit db, edit tx, number) }) {
    model.add(model.now, load.lot, repeats: number)
  }
}

// ## Deliveries and returns

// Sends a ready load, with up to `count` in all of its customer's from there on.
fn send(edit db: State, edit model: Model, which: u8, count: Int) {
  run = model.replay()
  first = pick(model, which, load => model.is_ready(run, load)) else return
  customer = model.loads[first - 1].lot.map(lot => model.linen(lot).customer)
  theirs = model.loads[first - 1..].filter(load => {
    model.is_ready(run, load) and load.lot.map(lot => model.linen(lot).customer) == customer
  })

  model.ticks.clear()
  for load in theirs[..min(count, theirs.size)] { tick(edit model, load.number) }
  send_ticked(edit db, edit model)
}

fn tick(edit model: Model, chosen: Int?) {
  number = chosen else return
  model.ticks.push(Tick { number, linen: model.linen(model.loads[number - 1].lot else number) })
}

fn send_ticked(edit db: State, edit model: Model) {
  (ticks, run) = (replace(edit model.ticks, []), model.replay())
  is_fair = Set.of(ticks.map(it => it.linen.customer)).size == 1
    and Set.of(ticks.map(it => it.number)).size == ticks.size
    and ticks.all(it => {
      load = model.loads[it.number - 1]
      model.is_ready(run, load) and load.lot.map(lot => model.linen(lot)) == it.linen
    })

  // The store takes back the edits of a mutation that fails.
  var tx = leads_tx(model), draft = copy db
  delivery = (model.sent.last()?.delivery else 0) + 1
  if is_saved(is_fair, () => {
    number = sending.send(edit draft, edit tx, ticks, "")
    expect number == delivery
  }) {
    for it in ticks.sorted_by(it => it.number) {
      model.sent.push(ModelSending { delivery, at: model.now, load: it.number, linen: it.linen })
    }

    db = draft
  }
}

fn mark_returned(edit db: State, edit model: Model, which: u8, is_ticked: Bool) {
  open_return(db, edit model, which)
  confirm_return(edit db, edit model, is_ticked)
}

fn open_return(db: State, edit model: Model, which: u8) {
  if model.sent.is_empty() { return }
  place = Int(which) % model.sent.size
  number = model.sent[place].load
  shown = holds.reports_holding(db, number)
  expect shown.keys() == model.faults_holding(number).map(id => id + 1)
  model.returning = Returning { place, sights: model.sights(number), shown }
}

fn confirm_return(edit db: State, edit model: Model, is_ticked: Bool) {
  Returning { place, sights, shown } = model.returning.take() else return
  var tx = leads_tx(model)
  sent = copy model.sent[place]
  has_read_all = model.faults_holding(sent.load).all(id => {
    sights.get(id) is some(then) and not model.faults[id].is_worse_than(then.report)
  })

  is_returned = is_saved(not sent.is_back and (has_read_all or not is_ticked), () => {
    sending.mark_returned(
      edit db,
      edit tx,
      sent.load,
      sent.delivery,
      "Recalled",
      wash_again: is_ticked,
      shown: shown,
    )
  })

  if not is_returned { return }
  model.sent[place].is_back = true
  if is_ticked and not model.loads[sent.load - 1].must_rewash {
    model.put_on_waiting_list(sent.load)
  }
}
