// Plays made-up shifts through the real mutations, and through a model that's written from the
// brief alone. The model moves loads along a row of twelve slots, and watches what each fault
// meets.
import calls { Edit, Seen }
import server/saved_state
import ../share/fault { Fault, FaultKind, Remark }
import ../share/linen { Amount, Kilos, LinenKind, Weight }
import ../share/roles { Role }
import ../share/tally { Tally }
import ./board
import ./deliveries
import ./faults
import ./helpers/actions { case_of }
import ./helpers/facts { towels }
import ./holds { Choice, Review }
import ./load_corrections { Details }
import ./load_file
import ./loads
import ./ready
import ./recalls { Recall }
import ./records { Stamp }
import ./rewashing
import ./sending { Tick }
import ./shifts { Start }
import ./standing { Clearance }
import ./state { Decision }
import ./tracing

// The clock goes in ticks of 20 seconds, and the gaps are small, so that ties are common.
const minute = 3
const day = 24 * 60 * minute

type Gap = Int where 0 <= it <= 2 * minute
type Count = Int where 1 <= it <= 13
type Ago = Int where 0 <= it <= 30  // in whole minutes, as people type their times

type Whose = Int where 0 <= it <= 2

table Wording | text: Remark {
  dry         | "Pump dry"
  low         | "Pump low"
  shouted     | "PUMP DRY"
}

// A u8 picks one of the loads or faults that the step could apply to. Few loads have to do with a
// rewash, a decision or a delivery, so a step can ask for one of those.
type Which = anyone(u8) | going_round(u8) | decided(u8) | sent(u8)

type Step =
  | feed(Count, Gap)
  | empty(Gap)
  | stand_for_a_day
  | hand_over
  | move_shift(u8, Ago)
  | missed(Ago)
  | move(Which, Ago)
  | move_unchecked(Which, Ago)  // as an earlier build could
  | relabel(Which, Whose?, LinenKind?, Weight?)
  | strike(Which)
  | fault(Compartment, Ago, Ago?)
  | give_until(u8, Ago?)
  | start_earlier(u8, Ago)
  | start_later(u8, Ago)
  | reword(u8, Wording)
  | reclassify(u8, FaultKind, Compartment?)
  | mark_fixed(u8)
  | strike_fault(u8)
  | decide(u8, Choice)
  | open_dialog(u8)
  | confirm(Choice)
  | take_back(u8)
  | feed_again(u8)
  | try_to_feed(Which)
  | send(u8, Count)
  | tick(Which)
  | send_ticked
  | mark_returned(u8)
  | return_stained(u8)
  | open_return(u8)
  | confirm_return(Bool)  // whether it's ticked
  | wash_again(Which)

table usual_role(step: Step) -> Role {
  :decide(_, _) or :take_back(_) or :hand_over => :lead
  :open_dialog(_) or :confirm(_)               => :lead
  :move_shift(_, _)                            => :lead
  :return_stained(_) or :wash_again(_)         => :lead
  :open_return(_) or :confirm_return(_)        => :lead
  :start_later(_, _) or :reword(_, _)          => :engineer
  :fault(_, _, _) or :give_until(_, _) or :start_earlier(_, _) => :engineer
  :reclassify(_, _, _) or :mark_fixed(_) or :strike_fault(_) => :engineer
  else                                         => :operator
}

// What the lead is shown of a fault, and of a load that it holds.
data Sight { report: ModelFault, linen: Linen }

// A decision that the lead has yet to confirm.
data Dialog { load: ModelLoad, sights: Map<Int, Sight>, seen: Seen<Review> }

// The same for a return. `place` is the load's among those that have been sent.
data Returning { place: Int, sights: Map<Int, Sight>, shown: Map<Int, Fault> }

// A load on a delivery, with its linen as it was then.
data ModelSending { delivery: Int, at: Int, load: Int, linen: Linen, is_back: Bool = false }

data ModelLoad {
  number: Int,
  at: Int,
  lot: Int?,  // the number that its linen first had
  is_struck: Bool = false,
  cleared_of: Map<Int, Sight> = Map(),  // each fault, as the lead was last shown it
  decisions: Int = 0,
  must_rewash: Bool = false,
  last_decided: Int = 0,
  repeats: Int? = none,
}

data ModelFault {
  compartment: Int,
  start: Int,
  recorded: Int,
  kind: FaultKind = :dosing,
  wording: Wording = :dry,
  last_minute: Int = forever,  // the minute that was given for Until
  end_saved: Int = forever,    // when that was saved, or when it was marked fixed
  struck_at: Int? = none,
}

fn ModelFault.covers(self, at: Int) -> Bool {
  @start <= at and at / minute <= @last_minute and at <= @end_saved
}

// In half ticks, since the last instant of a minute is between two ticks.
fn ModelFault.end(self) -> Int { min(2 * (@last_minute + 1) * minute - 1, 2 * @end_saved) }

fn ModelFault.is_in_shift(self, start: Int, end: Int) -> Bool {
  first = max(start, @start)
  start <= @recorded <= end or (first <= min(end, @struck_at else forever) and @covers(first))
}

fn ModelFault.give_until(edit self, until: Int?, now: Int) {
  (@last_minute, @end_saved) = if until is some(at) {
    (at / minute, now)
  } else {
    (forever, forever)
  }
}

data Model {
  now: Int = 100 * minute,
  loads: List<ModelLoad> = [],
  faults: List<ModelFault> = [],
  relabeled: Map<Int, Linen> = Map(),  // by lot
  shifts: List<Int> = [],              // when each began
  dialog: Dialog? = none,
  returning: Returning? = none,
  sent: List<ModelSending> = [],
  ticks: List<Tick> = [],
}

const forever = 1_000_000
const customers = ["Alder", "Birch", "Cedar"]

fn linen_for(lot: Int) -> Linen { towels(customers[lot % 3], Kilos.units(300 + lot % 500)) }
fn Model.linen(self, lot: Int) -> Linen { @relabeled.get(lot) else linen_for(lot) }
fn moment(at: Int) -> Moment { Moment.epoch() + 20s * at }
fn Model.typed(self, ago: Int) -> Int { (@now / minute - ago) * minute }

// `early` has each rewash that went in before its load had come out.
data Replay { slots: List<Int?>, met: Set<(Int, Int)>, early: List<Int> = [] }

fn Model.replay(self) -> Replay {
  order = @loads.filter(load => not load.is_struck).sorted_by(load => load.at)
  var run = Replay { slots: List.filled(12, none), met: Set() }, out = Set<Int>()
  for i, load in order {
    if load.repeats is some(earlier) and not out.has(earlier) { run.early.push(load.number) }
    run.slots.insert(0, load.number)
    if run.slots.pop() is some(some(leaving)) { _ = out.add(leaving) }
    until = order.get(i + 1)?.at else forever
    for id, report in @faults {
      first = max(report.start, load.at)
      is_on = report.struck_at is none and first <= until and report.covers(first)
      if is_on and run.slots[report.compartment - 1] is some(victim) {
        _ = run.met.add((victim, id))
      }
    }
  }

  run
}

fn Model.faults_met(self, run: Replay, number: Int) -> List<Int> {
  List.filled_by(@faults.size, id => id).filter(id => run.met.has((number, id)))
}

fn ModelFault.is_worse_than(self, was: ModelFault) -> Bool {
  (@compartment, @kind, @wording) != (was.compartment, was.kind, was.wording)
    or @start < was.start
    or @end() > was.end()
}

fn Model.has_changed_since(self, then: Sight, id: Int, lot: Int) -> Bool {
  linen = @linen(lot)
  @faults[id].is_worse_than(then.report)
    or linen.customer != then.linen.customer
    or linen.kind != then.linen.kind
}

fn Model.is_cleared(self, load: ModelLoad, id: Int) -> Bool {
  lot = load.lot else return true
  load.must_rewash
    or (load.cleared_of.get(id) is some(then) and not @has_changed_since(then, id, lot))
}

fn Model.faults_holding(self, number: Int) -> List<Int> {
  @faults_met(@replay(), number).filter(id => not @is_cleared(@loads[number - 1], id))
}

fn Model.status(self, run: Replay, load: ModelLoad) -> Status {
  met = @faults_met(run, load.number)
  if load.is_struck { return :struck }
  if load.lot is none { return :empty }
  if @loads.any(other => not other.is_struck and other.repeats == load.number) { return :rewashed }
  if load.must_rewash { return :to_rewash }
  if met.any(id => not @is_cleared(load, id)) { return :held }
  if run.slots.has(some(load.number)) { return :washing }
  if met.is_empty() { :washed } else { :released }
}

fn Model.may_go_back_in(self, run: Replay, load: ModelLoad) -> Bool {
  @status(run, load) == :to_rewash
    and not run.slots.has(some(load.number))
    and @away_on(load.number) is none
}

fn Model.away_on(self, number: Int) -> Int? {
  @sent.first_where(it => it.load == number and not it.is_back)?.delivery
}

fn Model.is_lot_away(self, lot: Int) -> Bool {
  @sent.any(it => not it.is_back and @loads[it.load - 1].lot == lot)
}

fn Model.lots_inside(self, run: Replay) -> List<Int> {
  run.slots.filter_map(slot => @loads[(try slot) - 1].lot)
}

fn Model.keeps_away_linen_out(self) -> Bool {
  not @lots_inside(@replay()).any(lot => @is_lot_away(lot))
}

fn Model.is_ready(self, run: Replay, load: ModelLoad) -> Bool {
  lot = load.lot else return false
  @status(run, load) is :washed | :released
    and not @is_lot_away(lot)
    and not @lots_inside(run).has(lot)
}

// Each load that's held, once for each fault that holds it.
fn Model.holds(self) -> List<(Int, Int)> {
  var found = List<(Int, Int)>()
  for (number, id) in @replay().met {
    if not @is_cleared(@loads[number - 1], id) { found.push((number, id)) }
  }

  found
}

fn Model.start_shift_if_due(edit self) {
  if @shifts.all(start => @now - start >= day) { @shifts.push(@now) }
}

fn Model.add(edit self, at: Int, lot: Int?, repeats: Int? = none) {
  @start_shift_if_due()
  @loads.push(ModelLoad { number: @loads.size + 1, at, lot, repeats })
}

fn Model.pick(self, which: u8, suits: fn(ModelLoad) -> Bool) -> Int? {
  numbers = @loads.filter(load => not load.is_struck and suits(load)).map(load => load.number)
  if numbers.is_empty() { none } else { numbers[Int(which) % numbers.size] }
}

fn Model.choose(self, which: Which) -> Int? {
  match which {
    :anyone(n) => @pick(n, _ => true)
    :going_round(n) => @pick(n, load => load.must_rewash or load.repeats is not none)
    :decided(n) => @pick(n, load => load.decisions > 0)
    :sent(n) => @pick(n, load => load.lot is some(lot) and @is_lot_away(lot))
  }
}

fn Model.keeps_rewashes_in_order(self, before: Model) -> Bool {
  were_early = before.replay().early
  @replay().early.all(number => were_early.has(number))
}

fn Model.pick_fault(self, which: u8) -> Int? {
  ids = List.filled_by(@faults.size, id => id).filter(id => @faults[id].struck_at is none)
  if ids.is_empty() { none } else { ids[Int(which) % ids.size] }
}

fn Model.tx(self) -> saved_state.Tx { saved_state.fake_tx("lena", moment(@now), Role.lead.rank) }

fn feed(edit db: State, edit model: Model, gap: Int, has_linen: Bool) {
  model.now += gap
  var tx = model.tx()
  lot = model.loads.size + 1
  _ = if has_linen {
    loads.record(edit db, edit tx, linen_for(lot))
  } else {
    loads.record_empty(edit db, edit tx)
  }

  model.add(model.now, if has_linen { lot } else { none })
}

fn correct_fault(
  edit db: State,
  model: Model,
  id: Int,
  is_until_given: Bool = false,
  change: fn(edit Fault),
) {
  was = db.fault(id + 1).facts
  var tx = model.tx(), report = copy was
  change(edit report)
  _ = faults.correct(
    edit db,
    edit tx,
    id + 1,
    Edit.of(was, report),
    "Checked",
    is_until_given: is_until_given,
  )
}

// Runs a mutation, which has to be refused just if the model doesn't allow it.
fn is_saved<E>(is_allowed: Bool, mutate: fn() fails E) -> Bool {
  mutate() catch _ {
    expect not is_allowed
    return false
  }

  expect is_allowed
  true
}

fn correct_load(edit db: State, model: Model, number: Int, change: fn(edit Details)) {
  was = load_file.open(db, number).history.facts
  var tx = model.tx(), details = copy was
  change(edit details)
  _ = load_corrections.correct(edit db, edit tx, number, Edit.of(was, details), "Checked")
}

fn move(edit db: State, edit model: Model, number: Int, ago: Int) {
  var moved = copy model
  at = model.typed(ago)
  moved.loads[number - 1].at = at
  is_moved = is_saved(moved.keeps_rewashes_in_order(model) and moved.keeps_away_linen_out(), () => {
    correct_load(edit db, model, number, details => { details.at = moment(at) })
  })

  if is_moved { model = moved }
}

// No earlier build has deliveries, so none can have put away linen in the tunnel.
fn move_unchecked(edit db: State, edit model: Model, number: Int, ago: Int) {
  var moved = copy model
  moved.loads[number - 1].at = model.typed(ago)
  if not moved.keeps_away_linen_out() { return }
  model = moved
  var load = db.load(number), entry = copy load.facts
  entry.at = moment(model.typed(ago))
  load.correct(entry, "Checked", Stamp { by: "lena", at: moment(model.now) })
  db.loads.put(number, load)
}

// Only the load that brought the linen in can say whose it is.
fn relabel(edit db: State, edit model: Model, number: Int, label: Linen) {
  is_relabeled = is_saved(model.loads[number - 1].lot == number, () => {
    correct_load(edit db, model, number, details => { details.linen = label })
  })

  if is_relabeled { model.relabeled[number] = label }
}

fn strike(edit db: State, edit model: Model, number: Int) {
  var tx = model.tx()
  seen = Seen.of(load_file.open(db, number).history.facts)
  var struck = copy model
  struck.loads[number - 1].is_struck = true
  is_allowed = not model.loads[number - 1].must_rewash
    and model.away_on(number) is none
    and struck.keeps_rewashes_in_order(model)
    and struck.keeps_away_linen_out()
  if is_saved(
    is_allowed,
    () => load_corrections.strike_out(edit db, edit tx, number, seen, "Twice"),
  ) {
    model = struck
  }
}

fn Model.sights(self, number: Int) -> Map<Int, Sight> {
  linen = @linen(@loads[number - 1].lot else panic("an empty pocket is never held or sent"))
  Map.of(@faults_holding(number), id => (id, Sight { report: @faults[id], linen }))
}

fn open_dialog(db: State, edit model: Model, number: Int) {
  (load, sights) = (model.loads[number - 1], model.sights(number))
  case = case_of(load_file.open(db, number).load)
  review = Review { cases: [case], faults: holds.reports(db, case.holds.map(cause => cause.fault)) }
  model.dialog = Dialog { load, sights, seen: Seen.of(review) }
}

fn confirm(edit db: State, edit model: Model, choice: Choice) {
  Dialog { load, sights, seen } = model.dialog.take() else return
  lot = load.lot else return
  is_current = model.loads[load.number - 1].decisions == load.decisions
    and model.faults_holding(load.number) == sights.keys()
    and sights.all((id, then) => {
      then.linen == model.linen(lot) and not model.has_changed_since(then, id, lot)
    })

  var tx = model.tx()
  if is_saved(is_current, () => holds.decide(edit db, edit tx, seen, choice, "")) {
    edit decided = model.loads[load.number - 1]
    for id, sight in sights { decided.cleared_of[id] = sight }
    decided.must_rewash = choice == :rewash
    decided.last_decided = model.now
    decided.decisions += 1
  }
}

fn take_back(edit db: State, edit model: Model, number: Int) {
  var tx = model.tx()
  seen = Seen.of(case_of(load_file.open(db, number).load))
  is_in_time = model.status(model.replay(), model.loads[number - 1]) != :rewashed
  if is_saved(is_in_time, () => holds.take_back(edit db, edit tx, seen)) {
    edit load = model.loads[number - 1]
    (load.cleared_of, load.must_rewash) = (Map(), false)
    load.decisions += 1
  }
}

fn feed_again(edit db: State, edit model: Model, number: Int) {
  var tx = model.tx()
  load = model.loads[number - 1]
  is_ready = model.may_go_back_in(model.replay(), load)
  if is_saved(is_ready, () => { _ = rewashing.feed(edit db, edit tx, number) }) {
    model.add(model.now, load.lot, repeats: number)
  }
}

fn tick(edit model: Model, number: Int) {
  model.ticks.push(Tick { number, linen: model.linen(model.loads[number - 1].lot else number) })
}

fn send_ticked(edit db: State, edit model: Model) {
  (ticks, run) = (replace(edit model.ticks, []), model.replay())
  is_fair = Set.of(ticks.map(it => it.linen.customer)).size == 1
    and Set.of(ticks.map(it => it.number)).size == ticks.size
    and ticks.all(it => {
      load = model.loads[it.number - 1]
      model.is_ready(run, load) and load.lot.map(lot => model.linen(lot)) == it.linen
    })

  // The store takes back the edits of a mutation that fails.
  var tx = model.tx(), draft = copy db
  delivery = (model.sent.last()?.delivery else 0) + 1
  if is_saved(is_fair, () => {
    number = sending.send(edit draft, edit tx, ticks, "")
    expect number == delivery
  }) {
    for it in ticks.sorted_by(it => it.number) {
      model.sent.push(ModelSending { delivery, at: model.now, load: it.number, linen: it.linen })
    }

    db = draft
  }
}

fn open_return(db: State, edit model: Model, which: u8) {
  if model.sent.is_empty() { return }
  place = Int(which) % model.sent.size
  number = model.sent[place].load
  shown = holds.reports_holding(db, number)
  expect shown.keys() == model.faults_holding(number).map(id => id + 1)
  model.returning = Returning { place, sights: model.sights(number), shown }
}

fn confirm_return(edit db: State, edit model: Model, is_ticked: Bool) {
  Returning { place, sights, shown } = model.returning.take() else return
  var tx = model.tx()
  sent = copy model.sent[place]
  has_read_all = model.faults_holding(sent.load).all(id => {
    sights.get(id) is some(then) and not model.faults[id].is_worse_than(then.report)
  })

  is_returned = is_saved(not sent.is_back and (has_read_all or not is_ticked), () => {
    sending.mark_returned(
      edit db,
      edit tx,
      sent.load,
      sent.delivery,
      "Recalled",
      wash_again: is_ticked,
      shown: shown,
    )
  })

  if not is_returned { return }
  model.sent[place].is_back = true
  if is_ticked and not model.loads[sent.load - 1].must_rewash {
    model.put_on_waiting_list(sent.load)
  }
}

fn wash_again(edit db: State, edit model: Model, number: Int) {
  var tx = model.tx()
  is_clean = model.status(model.replay(), model.loads[number - 1]) is :washed | :released
  if is_saved(is_clean, () => rewashing.order(edit db, edit tx, number, "Stained")) {
    model.put_on_waiting_list(number)
  }
}

fn Model.put_on_waiting_list(edit self, number: Int) {
  edit load = @loads[number - 1]
  (load.must_rewash, load.last_decided) = (true, @now)
  load.decisions += 1
}

fn hand_over(edit db: State, edit model: Model) {
  var tx = model.tx()
  is_on_time = model.shifts.all(start => start - model.now <= minute)
  if is_saved(
    is_on_time,
    () => shifts.hand_over(edit db, edit tx, Seen.of(model.shifts.size), ""),
  ) {
    model.shifts.push(max(model.now, model.shifts.last() else model.now))
  }
}

fn move_shift(edit db: State, edit model: Model, index: Int, ago: Int) {
  var tx = model.tx(), starts = copy model.shifts
  starts[index] = model.typed(ago)
  change = Edit.of(Start { at: moment(model.shifts[index]) }, Start { at: moment(starts[index]) })
  if is_saved(starts == starts.sorted(), () => {
    _ = shifts.correct_start(edit db, edit tx, index + 1, change, "Late")
  }) {
    model.shifts = starts
  }
}

fn take_step(edit db: State, edit model: Model, step: Step) {
  var tx = model.tx()
  run = model.replay()
  match step {
    :feed(count, gap) => {
      for _ in 0..count { feed(edit db, edit model, gap, true) }
    }
    :empty(gap) => feed(edit db, edit model, gap, false)
    :stand_for_a_day => model.now += day
    :hand_over => hand_over(edit db, edit model)
    :move_shift(which, ago) => move_shift(edit db, edit model, Int(which) % model.shifts.size, ago)
    :missed(ago) => {
      lot = model.loads.size + 1
      _ = load_corrections.add_missed(edit db, edit tx, Details {
        at: moment(model.typed(ago)),
        linen: linen_for(lot),
      })

      model.add(model.typed(ago), lot)
    }
    :move(which, ago) => move(edit db, edit model, model.choose(which) else return, ago)
    :move_unchecked(which, ago) => {
      move_unchecked(edit db, edit model, model.choose(which) else return, ago)
    }
    :relabel(which, whose, kind, weight) => {
      number = model.choose(which) else return
      var label = model.linen(number)
      if whose is some(customer) { label.customer = customers[customer] }
      (label.kind, label.weight) = (kind else label.kind, weight else label.weight)
      relabel(edit db, edit model, number, label)
    }
    :strike(which) => strike(edit db, edit model, model.choose(which) else return)
    :fault(compartment, ago, length) => {
      start = model.typed(ago)
      end = length.map(minutes => min(start + minutes * minute, model.typed(0)))
      during = Span { start: moment(start), end: end.map(moment) }
      previewed = tracing.preview(db, tx.now, compartment, during)
      _ = faults.record(edit db, edit tx, Fault {
        compartment,
        kind: :dosing,
        description: Wording.dry.text,
        during,
      })

      model.start_shift_if_due()
      id = model.faults.size
      model.faults.push(ModelFault { compartment, start, recorded: model.now })
      model.faults[id].give_until(end, model.now)
      met = model.replay().met
      expect previewed.loads
        == model.loads.count(load => load.lot is not none and met.has((load.number, id)))
    }
    :give_until(which, ago) => {
      id = model.pick_fault(which) else return
      end = ago.map(minutes => max(model.faults[id].start, model.typed(minutes)))
      correct_fault(edit db, model, id, is_until_given: true, report => {
        report.during.end = end.map(moment)
      })

      model.faults[id].give_until(end, model.now)
    }
    :start_earlier(which, minutes) => {
      id = model.pick_fault(which) else return
      start = max(0, model.faults[id].start - minutes * minute)
      correct_fault(edit db, model, id, report => { report.during.start = moment(start) })
      model.faults[id].start = start
    }
    :start_later(which, minutes) => {
      id = model.pick_fault(which) else return
      last_minute = min(model.now, model.faults[id].end() / 2) / minute
      start = min(model.faults[id].start + minutes * minute, last_minute * minute)
      correct_fault(edit db, model, id, report => { report.during.start = moment(start) })
      model.faults[id].start = start
    }
    :reword(which, wording) => {
      id = model.pick_fault(which) else return
      correct_fault(edit db, model, id, report => { report.description = wording.text })
      model.faults[id].wording = wording
    }
    :reclassify(which, kind, moved_to) => {
      id = model.pick_fault(which) else return
      correct_fault(edit db, model, id, report => {
        report.kind = kind
        if moved_to is some(compartment) { report.compartment = compartment }
      })

      model.faults[id].kind = kind
      if moved_to is some(compartment) { model.faults[id].compartment = compartment }
    }
    :mark_fixed(which) => {
      id = model.pick_fault(which) else return
      if model.faults[id].end_saved != forever { return }
      faults.mark_fixed(edit db, edit tx, id + 1, Seen.of(db.fault(id + 1).facts))
      model.faults[id].end_saved = model.now
    }
    :strike_fault(which) => {
      id = model.pick_fault(which) else return
      seen = Seen.of(db.fault(id + 1).facts)
      faults.strike_out(edit db, edit tx, id + 1, seen, "False alarm")
      model.faults[id].struck_at = model.now
    }
    :decide(which, choice) => {
      take_step(edit db, edit model, :open_dialog(which))
      confirm(edit db, edit model, choice)
    }
    :open_dialog(which) => {
      number = model.pick(which, load => model.status(run, load) == :held) else return
      open_dialog(db, edit model, number)
    }
    :confirm(choice) => confirm(edit db, edit model, choice)
    :take_back(which) => {
      number =
        model.pick(which, load => load.must_rewash or not load.cleared_of.is_empty()) else return
      take_back(edit db, edit model, number)
    }
    :try_to_feed(which) => feed_again(edit db, edit model, model.choose(which) else return)
    :feed_again(which) => {
      number = model.pick(which, load => model.may_go_back_in(run, load)) else return
      feed_again(edit db, edit model, number)
    }
    :send(which, count) => {
      first = model.pick(which, load => model.is_ready(run, load)) else return
      customer = model.loads[first - 1].lot.map(lot => model.linen(lot).customer)
      theirs = model.loads[first - 1..].filter(load => {
        model.is_ready(run, load) and load.lot.map(lot => model.linen(lot).customer) == customer
      })

      model.ticks.clear()
      for load in theirs[..min(count, theirs.size)] { tick(edit model, load.number) }
      send_ticked(edit db, edit model)
    }
    :tick(which) => tick(edit model, model.choose(which) else return)
    :send_ticked => send_ticked(edit db, edit model)
    :mark_returned(which) | :return_stained(which) => {
      open_return(db, edit model, which)
      confirm_return(edit db, edit model, step is :return_stained(_))
    }
    :open_return(which) => open_return(db, edit model, which)
    :confirm_return(is_ticked) => confirm_return(edit db, edit model, is_ticked)
    :wash_again(which) => wash_again(edit db, edit model, model.choose(which) else return)
  }
}

// Each of these lots counts once, by how its latest trip stands.
fn Model.tallies(self, run: Replay, lots: [Int]) -> List<Tally> {
  var sums = customers.map(customer => Tally { customer })
  for lot in Set.of(lots) {
    trips = @loads.filter(load => load.lot == lot and not load.is_struck)
    (weight, stands) = (@linen(lot).weight, @status(run, trips[trips.size - 1]))
    for edit sum in sums {
      if sum.customer != @linen(lot).customer { continue }
      if stands == :washing { sum.washing += weight }
      if stands == :held { sum.held += weight }
      if stands == :to_rewash { sum.to_rewash += weight }
      if stands is :washed | :released { sum.washed += weight }
      if trips.size > 1 { sum.rewashed += weight }
      if @is_lot_away(lot) { sum.sent += weight }
    }
  }

  sums.filter(sum => lots.any(lot => @linen(lot).customer == sum.customer))
}

// A load from before the first shift began counts in that one.
fn Model.shift_of(self, load: ModelLoad) -> Int { max(1, @shifts.count(start => start <= load.at)) }

// What a screen says about a load.
data Shown {
  number: Int,
  at: Moment,
  linen: Linen?,
  rewash_of: Int?,
  compartment: Int?,
  away_on: Int?,
  status: Status,
  touched_by: List<Int>,
}

fn Shown.of(load: Load) -> Shown {
  Shown {
    number: load.number,
    at: load.at,
    linen: load.linen,
    rewash_of: load.rewash_of,
    compartment: load.compartment.map(it => Int(it)),
    away_on: load.away_on,
    status: load.status,
    touched_by: load.causes.map(cause => cause.fault),
  }
}

// In the order that they went in.
fn Model.show(self, run: Replay, chosen: [ModelLoad]) -> List<Shown> {
  chosen.sorted_by(load => load.at).map(load => Shown {
    number: load.number,
    at: moment(load.at),
    linen: load.lot.map(lot => @linen(lot)),
    rewash_of: load.repeats,
    compartment: run.slots.find(some(load.number)).map(slot => slot + 1),
    away_on: @away_on(load.number),
    status: @status(run, load),
    touched_by: if load.lot is none { [] } else { @faults_met(run, load.number).map(id => id + 1) },
  })
}

fn expect_agreement(db: State, model: Model) {
  run = model.replay()
  expect board.compartments(db).map(load => load?.number) == run.slots

  held = model.loads.filter(load => model.status(run, load) == :held)
  expect holds.held(db).map(Shown.of) == model.show(run, held)

  waiting = model.loads.filter(load => model.status(run, load) == :to_rewash)
  expect rewashing.waiting(db).map(Shown.of) == model.show(run, waiting).sorted_by(it => it.number)

  expect_same_shifts(db, model, run)
  expect_same_faults(db, model, run)
  expect_same_shelf(db, model, run)
  expect_same_deliveries(db, model, run)
}

fn amount_of(some_linen: [Linen]) -> Amount {
  var sum = Amount {}
  for linen in some_linen {
    sum = Amount { loads: sum.loads + 1, weight: sum.weight + linen.weight }
  }

  sum
}

fn expect_same_shelf(db: State, model: Model, run: Replay) {
  loads = model.show(run, model.loads.filter(load => model.is_ready(run, load))).reversed()
  shelf = ready.shelf(db, "", 1, 1000)
  expect shelf.loads.map(it => (it.number, it.at, some(it.linen)))
    == loads.map(it => (it.number, it.at, it.linen))
  expect shelf.stocks.map(stock => stock.customer)
    == customers
      .filter(name => loads.any(load => load.linen?.customer == name))
      .map(name => Text(name))
  for stock in shelf.stocks {
    theirs = loads.filter(load => load.linen?.customer == stock.customer)
    expect stock.amount == amount_of(theirs.filter_map(load => load.linen))
    expect ready.shelf(db, stock.id, 1, 1000).loads.map(it => it.number)
      == theirs.map(it => it.number)
  }
}

// In the order of the list.
fn Model.to_recall(self, run: Replay) -> List<ModelSending> {
  @sent
    .filter(it => not it.is_back and @status(run, @loads[it.load - 1]) is :held | :to_rewash)
    .sorted_by(it => it.linen.customer)
}

fn expect_same_recalls(found: [Recall], expected: [ModelSending]) {
  expect found.map(it => (it.load.number, it.delivery, it.at, it.customer, it.sent))
    == expected.map(it => (it.load, it.delivery, moment(it.at), Text(it.linen.customer), it.linen))
}

fn expect_same_deliveries(db: State, model: Model, run: Replay) {
  expect_same_recalls(recalls.all(db), model.to_recall(run))
  expect recalls.amount(db) == amount_of(model.to_recall(run).map(it => it.linen))

  count = model.sent.last()?.delivery else 0
  expect deliveries.list(db, none).dockets.map(it => it.number)
    == List.filled_by(min(count, 25), i => count - i)
  for number in 1..=count {
    (file, lines) = (deliveries.open(db, number), model.sent.filter(it => it.delivery == number))
    expect file.docket.customer == lines[0].linen.customer
    expect file.docket.signed.at == moment(lines[0].at)
    expect file.docket.amount == amount_of(lines.map(it => it.linen))
    expect file.loads.map(it => (it.sent, it.return_made is not none, Shown.of(it.load)))
      == lines.map(it => (it.linen, it.is_back, model.show(run, [model.loads[it.load - 1]])[0]))
  }
}

fn expect_same_shifts(db: State, model: Model, run: Replay) {
  expect shifts.current(db)?.heading.number == model.shifts.size
  for i, start in model.shifts {
    log = shifts.one(db, i + 1)
    its_loads = model.loads.filter(load => model.shift_of(load) == i + 1)
    first_washes = its_loads.filter(load => load.lot == load.number and not load.is_struck)
    expect log.heading.during.start == moment(start)
    expect log.loads.map(logged => Shown.of(logged.load)) == model.show(run, its_loads)
    expect log.tallies == model.tallies(run, first_washes.map(load => load.number))

    end = model.shifts.get(i + 1) else forever
    for id, report in model.faults {
      is_in_log = report.is_in_shift(start, end) or (i == 0 and report.recorded < start)
      expect log.faults.any(logged => logged.number == id + 1) == is_in_log
    }
  }
}

fn expect_same_faults(db: State, model: Model, run: Replay) {
  listed = tracing.faults(db, none).faults
  expect listed.size == min(model.faults.size, 50)
  for traced in listed {
    file = tracing.fault_file(db, traced.number)
    met = model.loads.filter(
      load => load.lot is not none and run.met.has((load.number, traced.number - 1))
    )
    tallies = model.tallies(run, met.filter_map(load => load.lot))
    expect file.loads.map(Shown.of) == model.show(run, met)
    expect file.tallies == tallies
    expect_same_recalls(
      file.recalls,
      model.to_recall(run).filter(it => met.any(load => load.number == it.load)),
    )
    expect traced.reach.loads == met.size
    expect traced.reach.away == met.count(load => model.away_on(load.number) is not none)
    expect traced.reach.held == met.count(load => model.status(run, load) == :held)
    expect traced.reach.customers.sorted() == tallies.map(sum => sum.customer)
  }

  ongoing = tracing.ongoing(db).map(traced => traced.number)
  for id, report in model.faults {
    expect ongoing.has(id + 1) == (report.struck_at is none and report.end_saved == forever)
  }
}

// The model is slow, and this is enough to fill the tunnel many times over.
type Steps = List<Step> where it.size <= 60

// This leaves a full tunnel, with holds and a rewash, for the made-up steps to go on from.
const busy_start: List<Step> = [
  :feed(13, minute),
  :fault(2, 12, 4),
  :decide(0, :rewash),
  :decide(0, :rewash),
  :feed_again(0),
]

test "the strip, the holds and the totals agree with a model of the tunnel" (
  is_busy: Bool,
  steps: Steps,
) {
  set_time_limit(3m)
  var db = State {}, model = Model {}
  feed(edit db, edit model, 0, true)
  for step in (if is_busy { busy_start + steps } else { steps }) {
    take_step(edit db, edit model, step)
  }

  expect_agreement(db, model)
}

// Part of the message with which a change is refused, if it is.
fn refusal(before: Model, after: Model, role: Role) -> Text? {
  if not after.keeps_rewashes_in_order(before) { return "before its load is out" }
  if role == :lead { return none }
  for i, load in before.loads {
    at = after.loads[i].at
    if load.repeats is some(n) and at != load.at and at < before.loads[n - 1].last_decided {
      return "before it was ordered"
    }
  }

  (run, still_held) = (before.replay(), Set.of(after.holds()))
  if before.holds().any(hold => not still_held.has(hold)) { return "would lift a hold" }
  kept_back = before.loads.filter(load => before.status(run, load) is :held | :to_rewash)
  if kept_back.any(load => load.lot is some(lot) and before.linen(lot) != after.linen(lot)) {
    return "only the shift lead can change its customer, kind or weight"
  }

  lots = before.loads.filter_map(load => load.lot)
  if lots.any(lot => before.is_lot_away(lot) and before.linen(lot) != after.linen(lot)) {
    return "This linen is away on a delivery"
  }

  none
}

// The step is kept even if the rules would refuse it, as an earlier build may have saved it.
fn take_checked_step(edit db: State, edit model: Model, step: Step, role: Role) {
  (before, was) = (copy db, copy model)
  take_step(edit db, edit model, step)
  var tx = saved_state.fake_tx("lena", moment(model.now), role.rank)
  saved_state.run_rules(before, db, edit tx)
  if refusal(was, model, role) is some(reason) {
    expect tx.broken_rule is some(broken) and broken.text().contains(reason)
  } else {
    expect tx.broken_rule is none
  }
}

test "a change is refused just when the model says that it breaks a rule" (steps: Steps) {
  set_time_limit(3m)
  var db = State {}, model = Model {}
  overlapping: List<Step> = [:fault(1, 8, 4), :fault(3, 10, none), :decide(2, :release)]
  for step in busy_start + overlapping + steps {
    take_checked_step(edit db, edit model, step, usual_role(step))
  }
}

// Load 1 goes back in as load 14, and then as 27. Each run stops at another point on the way.
test "they agree on who may change each part of some linen, on each of its trips" {
  var db = State {}, model = Model {}
  journey: List<(Step, Status)> = [
    (:feed(13, minute), :washed),
    (:fault(1, 12, 0), :held),
    (:decide(0, :rewash), :to_rewash),
    (:feed_again(0), :washing),
    (:feed(12, minute), :washed),
    (:fault(1, 12, 0), :held),
    (:decide(2, :rewash), :to_rewash),
    (:feed_again(0), :washing),
    (:fault(1, 0, none), :held),
    (:decide(4, :release), :washing),
  ]
  for (step, outcome) in journey[..each(1..=journey.size)] {
    take_step(edit db, edit model, step)
    latest = model.loads.last_where(load => load.lot == 1) else panic("it has gone in")
    expect model.status(model.replay(), latest) == outcome
  }

  change = each(
    Step.relabel(:anyone(0), 2, none, none),
    Step.relabel(:anyone(0), none, :sheets, none),
    Step.relabel(:anyone(0), none, none, 12.5),
  )
  take_checked_step(edit db, edit model, change, each(Role.operator, Role.lead))
}

test "they agree on a backdated fault in each compartment of a full tunnel" {
  var db = State {}, model = Model {}
  steps: List<Step> = [
    :feed(13, 2 * minute),
    :feed(13, 2 * minute),
    :fault(each(1..=12), each(7, 8), 4),
  ]
  for step in steps { take_step(edit db, edit model, step) }
  expect_agreement(db, model)
}

// A load goes in at every tick, so an end that's out by one holds the wrong ones.
test "they agree on each way to end a fault and then correct it, at each tick of a minute" {
  var db = State {}, model = Model {}
  steps: List<Step> = [
    :feed(each(9, 10, 11), 1),
    :fault(1, 2, each(none, some(0), some(2))),
    each(Step.mark_fixed(0), Step.give_until(0, 0), Step.give_until(0, 1)),
    :feed(3, 1),
    each(Step.start_earlier(0, 1), Step.give_until(0, 1), Step.give_until(0, none)),
    :feed(3, 1),
  ]
  for step in steps {
    take_step(edit db, edit model, step)
    expect_agreement(db, model)
  }
}

// Load 1 has gone back in as load 14, and load 2 is waiting to.
test "they agree on each change to a rewash, to its load, and to a load that's waiting" {
  var db = State {}, model = Model {}
  n: u8 = each(0, 1, 2)
  which = Which.going_round(n)
  changes: List<Step> = [
    :hand_over,
    :feed(1, 2 * minute),
    each(
      Step.move(which, 0),
      Step.move(which, 2),
      Step.move(which, 14),
      Step.move(which, 30),
      Step.relabel(which, 0, none, 12.5),
      Step.strike(which),
      Step.take_back(n),
    ),
    :try_to_feed(:going_round(0)),
    :try_to_feed(which),
  ]
  for step in busy_start { take_step(edit db, edit model, step) }
  expect model.loads[13].repeats == 1 and model.loads[1].must_rewash
  for step in changes {
    take_step(edit db, edit model, step)
    expect_agreement(db, model)
  }
}

// Load 1 went in 17 minutes ago, and came out 5 minutes ago. It was ordered rewashed 2 minutes ago,
// and has just gone back in, as load 19. The first change can leave it early.
test "they agree on each move and strike around a rewash, whether or not it's in order" {
  set_time_limit(3m)
  var db = State {}, model = Model {}
  opening: List<Step> = [
    :feed(13, minute),
    :fault(1, 12, 0),
    :feed(3, minute),
    :decide(0, :rewash),
    :feed(2, minute),
  ]
  for step in opening { take_step(edit db, edit model, step) }
  take_step(edit db, edit model, :feed_again(0))
  expect model.loads[18].repeats == 1

  role = each(Role.operator, Role.lead)
  take_checked_step(
    edit db,
    edit model,
    :move_unchecked(:going_round(1), each(0, 2, 5, 6, 20)),
    role,
  )
  (which, ago): (Which, Ago) = (:anyone(each(0, 1, 12, 13, 18)), each(0, 2, 3, 4, 5, 6, 16, 20))
  take_checked_step(edit db, edit model, each(Step.move(which, ago), Step.strike(which)), role)
  expect_agreement(db, model)
}

// Each of these changes the first fault, or the first load's linen. Some put another one back.
const changes_of_fact: List<Step> = [
  :reword(0, :low),
  :reword(0, :shouted),
  :reword(0, :dry),
  :reclassify(0, :water, none),
  :reclassify(0, :dosing, 2),
  :start_earlier(0, 1),
  :start_later(0, 1),
  :start_later(0, 30),
  :give_until(0, none),
  :give_until(0, 0),
  :give_until(0, 1),
  :give_until(0, 2),
  :mark_fixed(0),
  :relabel(:anyone(0), 2, none, none),
  :relabel(:anyone(0), 1, none, none),
  :relabel(:anyone(0), none, :sheets, none),
  :relabel(:anyone(0), none, none, 12.5),
]

// Between the two changes, the lead releases that load from a second fault too.
test "they agree on any two changes of fact, while a release is being confirmed or after it" {
  set_time_limit(3m)
  var db = State {}, model = Model {}
  (first, second) =
    (changes_of_fact[each(0..changes_of_fact.size)], changes_of_fact[each(0..changes_of_fact.size)])
  opening: List<Step> = [:feed(3, 2 * minute), :fault(1, 4, each(none, some(3))), :open_dialog(0)]
  releasing: List<Step> = each([first, :confirm(:release)], [:confirm(:release), first])
  later: List<Step> = each([second], [:fault(3, 0, 0), :decide(0, :release), second])
  for step in opening + releasing + later {
    take_step(edit db, edit model, step)
    expect_agreement(db, model)
  }
}

test "a release that an earlier build saved lapses only with its fault's compartment or kind" {
  var db = State {}, model = Model {}
  opening: List<Step> = [:feed(3, 2 * minute), :fault(1, 4, 3)]
  for step in opening { take_step(edit db, edit model, step) }
  db.add_decision(1, Decision {
    verdict: :release([Clearance { fault: 1, compartment: 1, kind: :dosing }]),
    note: "",
    stamp: Stamp { by: "lena", at: moment(model.now) },
  })

  // It's the same after a new release from a second fault.
  if each(false, true) {
    later: List<Step> = [:fault(3, 0, 0), :open_dialog(0)]
    for step in later { take_step(edit db, edit model, step) }
    var tx = model.tx()
    holds.decide(edit db, edit tx, model.dialog?.seen else panic("it's held"), :release, "")
  }

  change = changes_of_fact[each(0..changes_of_fact.size)]
  take_step(edit db, edit model, change)
  is_held = load_file.open(db, 1).load.holds.any(cause => cause.fault == 1)
  expect is_held == (change is :reclassify(_, _, _))
}

// Load 1 goes back in as load 14, which is then released from a second fault.
test "they agree on each change of fact once a rewash has been released" {
  var db = State {}, model = Model {}
  released: List<Step> = [:strike_fault(0), :fault(1, 0, none), :decide(2, :release)]
  for step in busy_start + released { take_step(edit db, edit model, step) }
  expect model.loads[13].repeats == 1 and model.loads[13].cleared_of.has(1)
  take_step(edit db, edit model, changes_of_fact[each(0..changes_of_fact.size)])
  expect_agreement(db, model)
}

test "they agree on a run that's too long for one shift" {
  var db = State {}, model = Model {}
  next_day: List<Step> = [:stand_for_a_day, :feed(3, 2 * minute), :feed_again(0), :missed(20)]
  for step in busy_start + next_day { take_step(edit db, edit model, step) }
  expect db.shifts.size() == 2
  expect_agreement(db, model)
}

// The shifts began 12, 8 and 4 minutes ago. Each has a fault, and the first's is struck out.
test "they agree on any two corrections of three shifts' starts" {
  set_time_limit(3m)
  var db = State {}, model = Model {}
  feed(edit db, edit model, 0, true)
  shift: List<Step> = [:feed(1, minute), :fault(1, 1, 0), :feed(3, minute)]
  steps = shift + [Step.hand_over] + shift + [Step.strike_fault(0), Step.hand_over] + shift
  for step in steps { take_step(edit db, edit model, step) }
  for _ in 0..2 {
    step = Step.move_shift(each(0, 1, 2), each(0, 4, 5, 8, 12, 13))
    take_checked_step(edit db, edit model, step, :lead)
    expect_agreement(db, model)
    logs = [1, 2, 3].map(number => shifts.one(db, number))
    expect logs.flat_map(log => log.loads.map(it => it.load.number))
      == model.loads.map(load => load.number)
    expect Set.of(logs.flat_map(log => log.faults.map(it => it.number))).size == 3
  }
}

test "a load goes in behind the others even if the server's clock has been set back" {
  var db = State {}, model = Model {}
  for gap in [0, -10 * minute, minute] { feed(edit db, edit model, gap, true) }
  expect board.compartments(db).filter_map(load => load?.number) == [3, 2, 1]
}

test "a load's weight counts in one shift, even if the clock is set back between two handovers" {
  var db = State {}, model = Model {}
  set_back = each(minute, minute + 1, 20 * minute)
  for change in [0, 10 * minute, -set_back] {
    feed(edit db, edit model, change, true)
    take_step(edit db, edit model, :hand_over)
  }

  expect db.shifts.size() == if set_back == minute { 4 } else { 3 }
  logs = List.filled_by(db.shifts.size(), i => shifts.one(db, i + 1))
  expect logs.flat_map(log => log.loads.map(logged => logged.load.number)) == [1, 2, 3]
  expect logs.sum(log => log.tallies.sum(sum => sum.total().units)) == 301 + 302 + 303
}

// ## Deliveries

// Loads 1, 4 and 7 are away on delivery 1, and 2 on delivery 2. Loads 1 and 4 are held, 7 has been
// released, and 2 is waiting for a rewash. Load 3 went round again as load 21, which has only just
// come out, and is away on delivery 3.
const after_deliveries: List<Step> = [
  :feed(13, 1),
  :feed(7, 1),
  :send(0, 3),
  :send(0, 1),
  :fault(1, 6, 2),
  :decide(1, :rewash),
  :decide(1, :rewash),
  :decide(4, :release),
  :feed_again(0),
  :feed(12, 1),
  :tick(:anyone(20)),
  :send_ticked,
]

test "they agree on what's ready, away and to recall, and on who may change it" (steps: Steps) {
  set_time_limit(5m)
  var db = State {}, model = Model {}
  for step in after_deliveries { take_step(edit db, edit model, step) }
  expect model.sent.map(it => it.load) == [1, 4, 7, 2, 21] and model.loads[20].repeats == 3
  expect model.to_recall(model.replay()).map(it => it.load) == [1, 4, 2]
  for step in steps {
    take_checked_step(edit db, edit model, step, usual_role(step))
  }

  expect_agreement(db, model)
}

test "they agree on each change to linen that's away or has come back, on each of its trips" {
  set_time_limit(3m)
  var db = State {}, model = Model {}
  for step in after_deliveries { take_step(edit db, edit model, step) }
  n: u8 = each(0, 1, 2, 3, 6, 20, 32)
  which = Which.anyone(n)
  if each(false, true) {
    for sent in 0..5 { take_step(edit db, edit model, :mark_returned(u8(sent))) }
  }

  change = each(
    Step.relabel(which, 2, none, none),
    Step.relabel(which, none, none, 12.5),
    Step.move(which, 0),
    Step.move(which, 30),
    Step.strike(which),
    Step.try_to_feed(which),
  )
  take_checked_step(edit db, edit model, change, each(Role.operator, Role.lead))
  for step in [Step.tick(which), Step.send_ticked] { take_step(edit db, edit model, step) }
  expect_agreement(db, model)
}

test "they agree on washing each kind of load again, and on what can follow" {
  set_time_limit(3m)
  var db = State {}, model = Model {}
  for step in after_deliveries { take_step(edit db, edit model, step) }

  // Each load that has been sent, with its place among those, and then a rewashed load, a ready
  // one and one in the tunnel.
  (number, place): (u8, u8) = each((1, 0), (7, 2), (2, 3), (21, 4), (3, 0), (20, 0), (33, 0))
  which = Which.anyone(number - 1)
  asking: List<Step> = each(
    [:wash_again(which)],
    [:return_stained(place)],
    [:wash_again(which), :return_stained(place)],
  )
  sequel: List<Step> = each(
    [:tick(which), :send_ticked],
    [:try_to_feed(which)],
    [:strike(which)],
    [:take_back(0)],
    [:take_back(3)],
  )
  for step in asking + sequel {
    take_checked_step(edit db, edit model, step, usual_role(step))
    expect_agreement(db, model)
    expect load_file.open(db, number).decisions.size == model.loads[number - 1].decisions
  }
}

// Load 1 is held, load 7 has been released, load 2 is waiting, and no fault has touched load 21.
test "they agree on each change that can come while a return is open, and on undoing it" {
  set_time_limit(3m)
  var db = State {}, model = Model {}
  for step in after_deliveries { take_step(edit db, edit model, step) }
  others: List<Step> = [:fault(2, 30, none), :strike_fault(0), :decide(0, :release), :take_back(0)]
  changes = changes_of_fact + others
  change = changes[each(0..changes.size)]
  meanwhile: List<Step> = each([change], [change, :reword(0, :dry)])
  for step in [Step.open_return(each(0, 2, 3, 4))]
      + meanwhile
      + [Step.confirm_return(each(false, true))] {
    take_step(edit db, edit model, step)
  }

  expect_agreement(db, model)
}

// An earlier build let load 1 be moved behind its own rewash, load 14.
test "a rewash isn't away while the log has its earlier trip in the tunnel" {
  var db = State {}, model = Model {}
  early: List<Step> = [:feed(12, minute), :empty(minute), :move_unchecked(:anyone(0), 0)]
  sending_it: List<Step> = [:tick(:anyone(13)), :send_ticked]
  for step in busy_start + early + sending_it { take_step(edit db, edit model, step) }
  expect load_file.open(db, 14).load.status == :washed and db.deliveries.size() == 0
  expect_agreement(db, model)

  take_step(edit db, edit model, :feed(12, minute))
  for step in sending_it + [:move(:anyone(0), 0)] { take_step(edit db, edit model, step) }
  expect db.away_on(14) == 1 and load_file.open(db, 1).load.compartment is none
}
