// What the server saves, and the rules that it follows. Rows are held in memory, and each change is
// synced to a log on disk before the reply is sent.
import calls
import server/members
import server/saved_state
import server/store
import ../share/fault { Fault }
import ../share/linen { Linen }
import ../share/roles { Role }
import ./records { Record, Stamp }
import ./standing { Verdict }
import ./survey { Survey }

// A form shows the message that follows each `where`.
pub type UserName = Text
  where not it.is_blank() and it.char_count() <= 100, "Enter a name of up to 100 characters."

// A rewash has only the number of the load that it repeats, so there's no second weight to count.
pub type Contents = linen(Linen) | rewash(Int) | empty

pub fn Contents.own_linen(self) -> Linen? {
  if self is :linen(load) { load } else { none }
}

pub fn Contents.rewash_of(self) -> Int? {
  if self is :rewash(number) { number } else { none }
}

// One push of the tunnel: when it was, and what went in.
pub data Entry { at: Moment, contents: Contents }

// `order` is the one order that everybody sees: by time, and then by number. Only `time` has the
// loads that are struck out.
pub data LoadIndexes {
  order: store.Index<(Moment, Int)>,
  rewash_of: store.Index<Int>,
  time: store.Index<Moment>,
}

pub LoadIndexes is store.Indexes<Int, Record<Entry>> {
  fn add_keys(edit self, number: Int, load: Record<Entry>) {
    @time.add(load.facts.at)
    if load.strike is not none { return }
    @order.add((load.facts.at, number))
    if load.facts.contents is :rewash(earlier) { @rewash_of.add_unique(earlier) }
  }
}

pub type Note = Text where it.char_count() <= 300, "Keep the note to 300 characters."

pub data Decision { verdict: Verdict, note: Note, stamp: Stamp }

// A shift lasts until the next one starts. `handover` is none if it began by itself.
pub data Shift { started: Stamp, handover: Note? }

// This keeps a shift's log to a size that a screen can show, even if nobody ever hands over.
const longest_shift = 24h

// Everyone who is signed in may see all of these rows, so none of them is private.
pub type State {
  // By user id. Show these to others, and not email addresses.
  pub names: store.Table<Text, UserName> = store.Table(),
  // by number
  pub faults: store.Table<Int, Record<Fault>> = store.Table(),  // by number
  pub loads: store.Table<Int, Record<Entry>, store.InMemory, LoadIndexes> = store.Table(),
  // By the load's number, and then by how many decisions it had before.
  pub decisions: store.Table<(Int, Int), Decision> = store.Table(),
  pub shifts: store.Table<Int, Shift> = store.Table(),  // by number
}

pub State is store.Tables

pub fn State.load(self, number: Int) -> Record<Entry> {
  @loads.get(number) else fail calls.not_found("There's no load {number}.")
}

// Returns the load's number. Changes are saved one at a time, so no two loads get the same one.
pub fn State.add_load(edit self, take entry: Entry, stamp: Stamp) -> Int {
  @keep_shift_going(stamp)
  number = @loads.size() + 1
  @loads.insert(number, Record { facts: entry, recorded: stamp })
  number
}

// The number under which a load's linen first went in, which is its own unless it's a rewash.
pub fn State.first_wash_of(self, number: Int) -> Int {
  var first = number
  while @load(first).facts.contents is :rewash(earlier) { first = earlier }
  first
}

pub fn State.linen_of(self, number: Int) -> Linen? {
  @load(@first_wash_of(number)).facts.contents.own_linen()
}

// The number under which a load went in again, if it has.
pub fn State.rewashed_as(self, number: Int) -> Int? { @loads.find(it => it.rewash_of, number)?.0 }

pub fn State.fault(self, number: Int) -> Record<Fault> {
  @faults.get(number) else fail calls.not_found("There's no fault {number}.")
}

pub fn State.add_fault(edit self, take report: Fault, stamp: Stamp) -> Int {
  @keep_shift_going(stamp)
  number = @faults.size() + 1
  @faults.insert(number, Record { facts: report, recorded: stamp })
  number
}

// The oldest comes first.
pub fn State.decisions_on(self, load: Int) -> List<Decision> {
  @decisions.all().under(load).values()
}

// The lead's latest word on a load, which is the only one that counts.
pub fn State.verdict_on(self, load: Int) -> Verdict? {
  @decisions.get((load, @decisions.count_under(load) - 1))?.verdict
}

pub fn State.add_decision(edit self, load: Int, take decision: Decision) {
  @decisions.insert((load, @decisions.count_under(load)), decision)
}

// Shifts stay in order even if the server's clock has been set back, so no load is ever in two.
pub fn State.start_shift(edit self, take shift: Shift) {
  if @shifts.get(@shifts.size()) is some(last) {
    shift.started.at = max(shift.started.at, last.started.at)
  }

  @shifts.insert(@shifts.size() + 1, shift)
}

fn State.is_shift_due(self, now: Moment) -> Bool {
  last = @shifts.get(@shifts.size()) else return true
  now >= last.started.at + longest_shift
}

fn State.keep_shift_going(edit self, stamp: Stamp) {
  if @is_shift_due(stamp.at) { @start_shift(Shift { started: stamp, handover: none }) }
}

pub const database = saved_state.Database<State>.new()

// Users sign in with an email address that they've shown is theirs. Their session is in a cookie.
pub const store_options: saved_state.Options = saved_state.Options {
  members: members.Options {
    token_transport: :cookie,
    names: :confirmed_emails,
    // So that a lead who leaves can be removed by another.
    top_role: Role.lead.rank,
  },
}

pub State is saved_state.Stored {
  keeps_members = true
  keeps_jobs = true
  staff_role = Role.lead.rank  // The lowest rank for an export that takes `Staff`.

  // This runs after every change, whichever mutation, job or sign-up made it. If a rule is broken,
  // nothing is saved. state.tests breaks each one on purpose.
  fn rules(before: State, after: State, edit tx: saved_state.Tx) {
    State { names, loads, faults, decisions, shifts } = after
    role = roles.with_rank(tx.role)

    same_names = names.all_changes(before.names, (_, _, _) => false)
    tx.guard_rule("only a lead names people", same_names or role == :lead)

    same_loads = loads.all_changes(before.loads, (_, _, _) => false)
    tx.guard_rule("only operators and leads log loads", same_loads or role is :operator | :lead)

    same_faults = faults.all_changes(before.faults, (_, _, _) => false)
    tx.guard_rule("only engineers and leads log faults", same_faults or role is :engineer | :lead)

    same_decisions = decisions.all_changes(before.decisions, (_, _, _) => false)
    tx.guard_rule("only a lead releases a load or orders a rewash", same_decisions or role == :lead)

    same_shifts = shifts.all_changes(before.shifts, (_, _, _) => false)
    tx.guard_rule(
      "only a lead ends a shift early",
      same_shifts or role == :lead or before.is_shift_due(tx.now),
    )

    is_ordered = loads.all_new_values(
      before.loads,
      load => load.facts.contents.rewash_of(),
      repeated => {
        number = repeated else return true
        after.verdict_on(number) is some(:rewash)
      },
    )
    tx.guard_rule("linen goes round again only on the lead's order", is_ordered)

    in_own_name = loads.all_new_values(
      before.loads,
      load => load.recorded.by,
      id => id == tx.user_id,
    )
      and faults.all_new_values(before.faults, report => report.recorded.by, id => id == tx.user_id)
      and decisions.all_new_values(before.decisions, made => made.stamp.by, id => id == tx.user_id)
      and shifts.all_new_values(before.shifts, shift => shift.started.by, id => id == tx.user_id)
    tx.guard_rule("nobody writes in someone else's name", in_own_name)

    is_all_kept = loads.all_changes(before.loads, (_, was, now) => is_kept(was, now, tx.user_id))
      and faults.all_changes(before.faults, (_, was, now) => is_kept(was, now, tx.user_id))
      and decisions.all_old_rows(before.decisions, _ => false)
      and shifts.all_old_rows(before.shifts, _ => false)
    tx.guard_rule("nothing is erased, and a correction keeps the original", is_all_kept)

    tx.guard_rule(
      "no hold ends except by a lead's hand",
      role == :lead or (same_loads and same_faults) or keeps_holds(before, after),
      message: "That would lift a hold, which only the shift lead can do. Ask them to make this change.",
    )
  }
}

fn is_kept<T: Equal>(was: Record<T>?, now: Record<T>?, writer: Str) -> Bool {
  earlier = was else return true
  now is some(record) and record.follows(earlier, writer)
}

fn keeps_holds(before: State, after: State) -> Bool {
  still_held = Set.of(Survey(after).held(after))
  Survey(before).held(before).all(number => still_held.has(number))
}
