// A slow, plain model of the whole program, written from SPEC.md and the rules in NOTES.md. It
// moves loads along a row of twelve slots, and watches what each fault meets. It calls none of the
// code that it checks, and has to stay that way. steps.tests drives the two side by side.
import calls { Seen }
import ../../share/fault { Fault, FaultKind, Remark }
import ../../share/linen { Kilos, Linen }
import ../../share/roles { Role }
import ../../share/status { Status }
import ../../share/tally { Tally }
import ../helpers/facts { towels }
import ../holds { Review }
import ../sending { Tick }

// The clock goes in beats of 20 seconds, and the gaps are small, so that ties are common.
pub const minute = 3
pub const day = 24 * 60 * minute
pub const forever = 1_000_000

pub fn moment(at: Int) -> Moment { Moment.epoch() + 20s * at }

pub table Wording | text: Remark {
  dry             | "Pump dry"
  low             | "Pump low"
  shouted         | "PUMP DRY"
}

// What the lead is shown of a fault, and of a load that it holds.
pub data Sight { report: ModelFault, linen: Linen }

// A decision that the lead has yet to confirm.
pub data Dialog { load: ModelLoad, sights: Map<Int, Sight>, seen: Seen<Review> }

// The same for a return. `place` is the load's among those that have been sent.
pub data Returning { place: Int, sights: Map<Int, Sight>, shown: Map<Int, Fault> }

// A load on a delivery, with its linen as it was then.
pub data ModelSending { delivery: Int, at: Int, load: Int, linen: Linen, is_back: Bool = false }

pub data ModelLoad {
  number: Int,
  at: Int,
  lot: Int?,  // the number that its linen first had
  is_struck: Bool = false,
  cleared_of: Map<Int, Sight> = Map(),  // each fault, as the lead was last shown it
  decisions: Int = 0,
  must_rewash: Bool = false,
  last_decided: Int = 0,
  repeats: Int? = none,
}

pub data ModelFault {
  compartment: Int,
  start: Int,
  recorded: Int,
  kind: FaultKind = :dosing,
  wording: Wording = :dry,
  last_minute: Int = forever,  // the minute that was given for Until
  end_saved: Int = forever,    // when that was saved, or when it was marked fixed
  struck_at: Int? = none,
}

pub data Model {
  now: Int = 100 * minute,
  loads: List<ModelLoad> = [],
  faults: List<ModelFault> = [],
  relabeled: Map<Int, Linen> = Map(),  // by lot
  shifts: List<Int> = [],              // when each began
  dialog: Dialog? = none,
  returning: Returning? = none,
  sent: List<ModelSending> = [],
  ticks: List<Tick> = [],
}

// ## Loads and shifts

pub const customers = ["Alder", "Birch", "Cedar"]

pub fn linen_for(lot: Int) -> Linen { towels(customers[lot % 3], Kilos.units(300 + lot % 500)) }
pub fn Model.linen(self, lot: Int) -> Linen { @relabeled.get(lot) else linen_for(lot) }

pub fn Model.add(edit self, at: Int, lot: Int?, repeats: Int? = none) {
  @start_shift_if_due()
  @loads.push(ModelLoad { number: @loads.size + 1, at, lot, repeats })
}

pub fn Model.start_shift_if_due(edit self) {
  if @shifts.all(start => @now - start >= day) { @shifts.push(@now) }
}

// A load from before the first shift began counts in that one.
pub fn Model.shift_of(self, load: ModelLoad) -> Int {
  max(1, @shifts.count(start => start <= load.at))
}

// ## Faults

fn ModelFault.covers(self, at: Int) -> Bool {
  @start <= at and at / minute <= @last_minute and at <= @end_saved
}

// In half beats, since the last instant of a minute is between two beats.
pub fn ModelFault.end(self) -> Int { min(2 * (@last_minute + 1) * minute - 1, 2 * @end_saved) }

pub fn ModelFault.is_in_shift(self, start: Int, end: Int) -> Bool {
  first = max(start, @start)
  start <= @recorded <= end or (first <= min(end, @struck_at else forever) and @covers(first))
}

pub fn ModelFault.give_until(edit self, until: Int?, now: Int) {
  (@last_minute, @end_saved) = if until is some(at) {
    (at / minute, now)
  } else {
    (forever, forever)
  }
}

pub fn ModelFault.is_worse_than(self, was: ModelFault) -> Bool {
  (@compartment, @kind, @wording) != (was.compartment, was.kind, was.wording)
    or @start < was.start
    or @end() > was.end()
}

// ## The tunnel and its holds

// `early` has each rewash that went in before its load had come out.
pub data Replay { slots: List<Int?>, met: Set<(Int, Int)>, early: List<Int> = [] }

pub fn Model.replay(self) -> Replay {
  order = @loads.filter(load => not load.is_struck).sorted_by(load => load.at)
  var run = Replay { slots: List.filled(12, none), met: Set() }, out = Set<Int>()
  for i, load in order {
    if load.repeats is some(earlier) and not out.has(earlier) { run.early.push(load.number) }
    run.slots.insert(0, load.number)
    if run.slots.pop() is some(some(leaving)) { _ = out.add(leaving) }
    until = order.get(i + 1)?.at else forever
    for id, report in @faults {
      first = max(report.start, load.at)
      is_on = report.struck_at is none and first <= until and report.covers(first)
      if is_on and run.slots[report.compartment - 1] is some(victim) {
        _ = run.met.add((victim, id))
      }
    }
  }

  run
}

pub fn Model.faults_met(self, run: Replay, number: Int) -> List<Int> {
  List.filled_by(@faults.size, id => id).filter(id => run.met.has((number, id)))
}

pub fn Model.has_changed_since(self, then: Sight, id: Int, lot: Int) -> Bool {
  linen = @linen(lot)
  @faults[id].is_worse_than(then.report)
    or linen.customer != then.linen.customer
    or linen.kind != then.linen.kind
}

fn Model.is_cleared(self, load: ModelLoad, id: Int) -> Bool {
  lot = load.lot else return true
  load.must_rewash
    or (load.cleared_of.get(id) is some(then) and not @has_changed_since(then, id, lot))
}

pub fn Model.faults_holding(self, number: Int) -> List<Int> {
  @faults_met(@replay(), number).filter(id => not @is_cleared(@loads[number - 1], id))
}

pub fn Model.sights(self, number: Int) -> Map<Int, Sight> {
  linen = @linen(@loads[number - 1].lot else panic("an empty pocket is never held or sent"))
  Map.of(@faults_holding(number), id => (id, Sight { report: @faults[id], linen }))
}

// Each load that's held, once for each fault that holds it.
fn Model.holds(self) -> List<(Int, Int)> {
  var found = List<(Int, Int)>()
  for (number, id) in @replay().met {
    if not @is_cleared(@loads[number - 1], id) { found.push((number, id)) }
  }

  found
}

pub fn Model.status(self, run: Replay, load: ModelLoad) -> Status {
  met = @faults_met(run, load.number)
  if load.is_struck { return :struck }
  if load.lot is none { return :empty }
  if @loads.any(other => not other.is_struck and other.repeats == load.number) { return :rewashed }
  if load.must_rewash { return :to_rewash }
  if met.any(id => not @is_cleared(load, id)) { return :held }
  if run.slots.has(some(load.number)) { return :washing }
  if met.is_empty() { :washed } else { :released }
}

// Each of these lots counts once, by how its latest trip stands.
pub fn Model.tallies(self, run: Replay, lots: [Int]) -> List<Tally> {
  var sums = customers.map(customer => Tally { customer })
  for lot in Set.of(lots) {
    trips = @loads.filter(load => load.lot == lot and not load.is_struck)
    (weight, stands) = (@linen(lot).weight, @status(run, trips[trips.size - 1]))
    for edit sum in sums {
      if sum.customer != @linen(lot).customer { continue }
      if stands == :washing { sum.washing += weight }
      if stands == :held { sum.held += weight }
      if stands == :to_rewash { sum.to_rewash += weight }
      if stands is :washed | :released { sum.washed += weight }
      if trips.size > 1 { sum.rewashed += weight }
      if @is_lot_away(lot) { sum.sent += weight }
    }
  }

  sums.filter(sum => lots.any(lot => @linen(lot).customer == sum.customer))
}

// ## Rewashes

pub fn Model.put_on_waiting_list(edit self, number: Int) {
  edit load = @loads[number - 1]
  (load.must_rewash, load.last_decided) = (true, @now)
  load.decisions += 1
}

pub fn Model.may_go_back_in(self, run: Replay, load: ModelLoad) -> Bool {
  @status(run, load) == :to_rewash
    and not run.slots.has(some(load.number))
    and @away_on(load.number) is none
}

pub fn Model.keeps_rewashes_in_order(self, before: Model) -> Bool {
  were_early = before.replay().early
  @replay().early.all(number => were_early.has(number))
}

// ## Deliveries

pub fn Model.away_on(self, number: Int) -> Int? {
  @sent.first_where(it => it.load == number and not it.is_back)?.delivery
}

pub fn Model.is_lot_away(self, lot: Int) -> Bool {
  @sent.any(it => not it.is_back and @loads[it.load - 1].lot == lot)
}

fn Model.lots_inside(self, run: Replay) -> List<Int> {
  run.slots.filter_map(slot => @loads[(try slot) - 1].lot)
}

pub fn Model.keeps_away_linen_out(self) -> Bool {
  not @lots_inside(@replay()).any(lot => @is_lot_away(lot))
}

pub fn Model.is_ready(self, run: Replay, load: ModelLoad) -> Bool {
  lot = load.lot else return false
  @status(run, load) is :washed | :released
    and not @is_lot_away(lot)
    and not @lots_inside(run).has(lot)
}

// In the order of the list.
pub fn Model.to_recall(self, run: Replay) -> List<ModelSending> {
  @sent
    .filter(it => not it.is_back and @status(run, @loads[it.load - 1]) is :held | :to_rewash)
    .sorted_by(it => it.linen.customer)
}

// ## Who may make a change

// Part of the message with which a change is refused, if it is.
pub fn refusal(before: Model, after: Model, role: Role) -> Text? {
  if not after.keeps_rewashes_in_order(before) { return "before its load is out" }
  if role == :lead { return none }
  for i, load in before.loads {
    at = after.loads[i].at
    if load.repeats is some(n) and at != load.at and at < before.loads[n - 1].last_decided {
      return "before it was ordered"
    }
  }

  (run, still_held) = (before.replay(), Set.of(after.holds()))
  if before.holds().any(hold => not still_held.has(hold)) { return "would lift a hold" }
  kept_back = before.loads.filter(load => before.status(run, load) is :held | :to_rewash)
  if kept_back.any(load => load.lot is some(lot) and before.linen(lot) != after.linen(lot)) {
    return "only the shift lead can change its customer, kind or weight"
  }

  lots = before.loads.filter_map(load => load.lot)
  if lots.any(lot => before.is_lot_away(lot) and before.linen(lot) != after.linen(lot)) {
    return "This linen is away on a delivery"
  }

  none
}
