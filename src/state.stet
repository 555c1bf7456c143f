// What the server saves. rules.stet says how it may change.
part rules
part rules/deliveries
part rules/holds
part rules/people
part rules/relabeling
part rules/rewashes
part rules/roles
part rules/shifts
part rules/writing

import calls
import server/members
import server/saved_state
import server/store
import ../share/fault { Fault, Remark }
import ../share/linen { Customer, Linen }
import ../share/load { Cause }
import ../share/roles { Role }
import ./meaning
import ./ready
import ./records { Correction, Record, Stamp }
import ./rewashing
import ./standing { Verdict }
import ./survey { Survey }
import ./whereabouts

// A form shows the message that follows each `where`.
pub type UserName = Text
  where not it.is_blank() and it.char_count() <= 100, "Enter a name of up to 100 characters."

// A rewash has only the number of the load that it repeats, so there's no second weight to count.
pub type Contents = linen(Linen) | rewash(Int) | empty

pub fn Contents.own_linen(self) -> Linen? {
  if self is :linen(load) { load } else { none }
}

pub fn Contents.rewash_of(self) -> Int? {
  if self is :rewash(number) { number } else { none }
}

// One push of the tunnel: when it was, and what went in.
pub data Entry { at: Moment, contents: Contents }

// `order` is the one order that everybody sees: by time, and then by number. Only `time` has the
// loads that are struck out.
pub data LoadIndexes {
  order: store.Index<(Moment, Int)>,
  rewash_of: store.Index<Int>,
  time: store.Index<Moment>,
}

pub LoadIndexes is store.Indexes<Int, Record<Entry>> {
  fn add_keys(edit self, number: Int, load: Record<Entry>) {
    @time.add(load.facts.at)
    if load.strike is not none { return }
    @order.add((load.facts.at, number))
    if load.facts.contents is :rewash(earlier) { @rewash_of.add_unique(earlier) }
  }
}

pub type Note = Text where it.char_count() <= 300, "Keep the note to 300 characters."

pub data Decision { verdict: Verdict, note: Note, stamp: Stamp }

// Its loads are its rows in `State.sendings`.
pub data Delivery { customer: Customer, note: Note, stamp: Stamp }

pub data Return { reason: Remark, stamp: Stamp }

// One load on one delivery, with its linen as it was sent. It's away until it has a return.
pub data Sending { linen: Linen, return_made: Return? = none }

// `away` goes by the load's number.
pub data SendingIndexes { away: store.Index<Int>, delivery: store.Index<Int> }

pub SendingIndexes is store.Indexes<(Int, Int), Sending> {
  fn add_keys(edit self, key: (Int, Int), sent: Sending) {
    @delivery.add(key.1)
    if sent.return_made is none { @away.add_unique(key.0) }
  }
}

// A shift's correction has what the start became, where a `Record`'s has what its facts were.
// Shifts were saved before they could be corrected, so `started` had to stay as it was, and it also
// says who began the shift and when. Saved logs have both shapes, so neither can change.
pub data NewStart { at: Moment, reason: Remark, stamp: Stamp }

// A shift lasts until the next one starts. `started` is as it was first recorded, and the oldest
// correction comes first. `handover` is none if it began by itself.
pub data Shift { started: Stamp, handover: Note?, corrections: List<NewStart> = [] }

pub fn Shift.start(self) -> Moment { @corrections.last()?.at else @started.at }

// The start and its corrections in the shape of any other record, to be shown and checked like one.
pub fn Shift.start_record(self) -> Record<Moment> {
  corrections = List.filled_by(@corrections.size, i => Correction {
    was: if i == 0 { @started.at } else { @corrections[i - 1].at },
    reason: @corrections[i].reason,
    stamp: @corrections[i].stamp,
  })

  Record { facts: @start(), recorded: @started, corrections }
}

// This keeps a shift's log to a size that a screen can show, even if nobody ever hands over.
const longest_shift = 24h

// Everyone who is signed in may see all of these rows, so none of them is private.
pub type State {
  // By user id. Show these to others, and not email addresses.
  pub names: store.Table<Text, UserName> = store.Table(),
  // Who last sent each open invitation, by the invited person's id. An earlier build's have no row.
  pub inviters: store.Table<Text, Text> = store.Table(),
  // Loads, faults, shifts and deliveries are each kept by their numbers, which count up from 1.
  pub loads: store.Table<Int, Record<Entry>, store.InMemory, LoadIndexes> = store.Table(),
  pub faults: store.Table<Int, Record<Fault>> = store.Table(),
  pub shifts: store.Table<Int, Shift> = store.Table(),
  pub deliveries: store.Table<Int, Delivery> = store.Table(),
  // By the load's number, and then by how many decisions it had before.
  pub decisions: store.Table<(Int, Int), Decision> = store.Table(),
  // By the load's number, and then by the delivery's.
  pub sendings: store.Table<(Int, Int), Sending, store.InMemory, SendingIndexes> = store.Table(),
}

pub State is store.Tables

pub fn State.load(self, number: Int) -> Record<Entry> {
  @loads.get(number) else fail calls.not_found("There's no load {number}.")
}

// Returns the load's number. Changes are saved one at a time, so no two loads get the same one.
pub fn State.add_load(edit self, take entry: Entry, stamp: Stamp) -> Int {
  @keep_shift_going(stamp)
  number = @loads.size() + 1
  @loads.insert(number, Record { facts: entry, recorded: stamp })
  number
}

// The number under which a load's linen first went in, which is its own unless it's a rewash.
pub fn State.first_wash_of(self, number: Int) -> Int {
  claim @loads.row(result)?.facts.contents is not some(:rewash(_))
  claim meaning.linen_of(@loads, result) == meaning.linen_of(@loads, number)
  claim if meaning.is_sound(self) and meaning.has_linen(@loads, number) {
    meaning.has_linen(@loads, result)
  }

  claim result == number or @loads.row(number)?.facts.contents is some(:rewash(_))

  var first = number
  while @loads.read(first, load => load.facts.contents.rewash_of()) is some(some(earlier)) {
    invariant meaning.linen_of(@loads, first) == meaning.linen_of(@loads, number)
    invariant if meaning.is_sound(self) and meaning.has_linen(@loads, number) {
      meaning.has_linen(@loads, first)
    }

    invariant first == number or @loads.row(number)?.facts.contents is some(:rewash(_))

    if not (0 < earlier < first) { panic("a rewash has to repeat an earlier load") }
    first = earlier
  }

  first
}

pub fn State.linen_of(self, number: Int) -> Linen? {
  claim result == meaning.linen_of(@loads, number)
  claim if meaning.is_sound(self) and @loads.row(number) is some(load) and load.strike is none {
    (result is not none) == meaning.has_linen(@loads, number)
  }

  try @loads.read(@first_wash_of(number), load => load.facts.contents.own_linen())
}

// The number under which a load went in again, if it has.
pub fn State.rewashed_as(self, number: Int) -> Int? {
  claim every again: Int { (result == again) == meaning.repeats(@loads, again, number) }

  @loads.find(it => it.rewash_of, number)?.0
}

// The number under which a load's linen last went in, which is its own unless it was rewashed.
pub fn State.latest_trip_of(self, number: Int) -> Int {
  claim not meaning.went_in_again(@loads, result)
  claim result == number or meaning.has_linen(@loads, result)
  claim if meaning.is_sound(self) {
    meaning.first_wash(@loads, result) == meaning.first_wash(@loads, number)
      and meaning.has_linen(@loads, result) == meaning.has_linen(@loads, number)
  }

  var latest = number
  while @rewashed_as(latest) is some(again) {
    invariant latest == number or meaning.has_linen(@loads, latest)
    invariant if meaning.is_sound(self) {
      meaning.first_wash(@loads, latest) == meaning.first_wash(@loads, number)
        and meaning.has_linen(@loads, latest) == meaning.has_linen(@loads, number)
    }

    latest = again
  }

  latest
}

// The delivery that a load is away on, if any.
pub fn State.away_on(self, load: Int) -> Int? {
  claim every delivery: Int {
    (result == delivery) == meaning.is_away_on(@sendings, load, delivery)
  }

  claim (result is not none) == meaning.is_away(@sendings, load)

  @sendings.find(it => it.away, load)?.0.1
}

pub fn State.fault(self, number: Int) -> Record<Fault> {
  @faults.get(number) else fail calls.not_found("There's no fault {number}.")
}

pub fn State.add_fault(edit self, take report: Fault, stamp: Stamp) -> Int {
  @keep_shift_going(stamp)
  number = @faults.size() + 1
  @faults.insert(number, Record { facts: report, recorded: stamp })
  number
}

// The oldest comes first.
pub fn State.decisions_on(self, load: Int) -> List<Decision> {
  @decisions.all().under(load).values()
}

// The lead's latest word on a load, which is the only one that counts.
pub fn State.verdict_on(self, load: Int) -> Verdict? {
  claim result == meaning.latest_verdict(@decisions, load)

  @decisions.get((load, @decisions.count_under(load) - 1))?.verdict
}

// The causes that a verdict releases a load from, on facts that haven't changed since.
pub fn State.released_by(self, verdict: Verdict?, load: Int) -> List<Cause> {
  claim every cause: Cause {
    result.has(cause) == meaning.releases_from(verdict, @loads, @faults, load, cause)
  }

  some(:release(granted)) = verdict else return []
  linen = @linen_of(load) else return []
  granted
    .filter(it => @faults.read(it.fault, saved => it.covers(saved.facts, linen)) == true)
    .map(it => it.cause())
}

pub fn State.add_decision(edit self, load: Int, take decision: Decision) {
  claim meaning.latest_verdict(@decisions, load) == (old decision).verdict
  claim every other: Int {
    other == load
      or meaning.latest_verdict(@decisions, other) == meaning.latest_verdict(old @decisions, other)
  }

  @decisions.insert((load, @decisions.count_under(load)), decision)
}

pub fn State.shift(self, number: Int) -> Shift {
  @shifts.get(number) else fail calls.not_found("There's no shift {number}.")
}

pub fn State.start_of_shift(self, number: Int) -> Moment? { @shifts.read(number, it => it.start()) }

// Shifts stay in order even if the server's clock has been set back, so no load is ever in two.
pub fn State.start_shift(edit self, take shift: Shift) {
  if @shifts.get(@shifts.size()) is some(last) {
    shift.started.at = max(shift.started.at, last.start())
  }

  @shifts.insert(@shifts.size() + 1, shift)
}

fn State.is_shift_due(self, now: Moment) -> Bool {
  // A rule and the code both call this, so only this claim would notice a slip in it.
  claim if @shifts.get(@shifts.size()) is some(current) { result == (now - current.start() >= 24h) }

  last = @shifts.get(@shifts.size()) else return true
  now - last.start() >= longest_shift
}

fn State.keep_shift_going(edit self, stamp: Stamp) {
  if @is_shift_due(stamp.at) { @start_shift(Shift { started: stamp, handover: none }) }
}

pub const database = saved_state.Database<State>.new()

// Users sign in with an email address that they've shown is theirs. Their session is in a cookie.
pub const store_options: saved_state.Options = saved_state.Options {
  members: members.Options {
    token_transport: :cookie,
    names: :confirmed_emails,
    // So that a lead who leaves can be removed by another.
    top_role: Role.lead.rank,
  },
}
