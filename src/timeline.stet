// Reads stretches of the log as pushes, so that no question needs the whole history.
import ../share/span { Span }
import ../share/washer { compartment_count }
import ./meaning { Cut, Loads, all_pushes, comes_before, is_in_order, is_logged }
import ./state { State }
import ./tunnel { Push }

// The pushes of the loads that are in the tunnel now.
pub fn inside(db: State) -> List<Push> {
  spec all = all_pushes(db.loads)
  claim result == all[max(0, all.size - compartment_count)..]

  last_before(db.loads, none)
}

// When a load that's recorded now goes in. It's behind all the others, even if the server's clock
// has been set back.
pub fn next_time(db: State, now: Moment) -> Moment {
  spec all = all_pushes(db.loads)
  claim result == max(now, all.last()?.at else now)
  claim every push in all { push.at <= result }

  if inside(db).last() is some(newest) and newest.at > now { newest.at } else { now }
}

// The pushes of every load that was in the tunnel at some time in a span.
pub fn around(db: State, during: Span) -> List<Push> {
  spec all = all_pushes(db.loads)
  spec first = max(0, Cut.start_of(during).place_in(all) - compartment_count)
  spec end = Cut.end_of(during).place_in(all)
  claim if during.is_in_order() { first <= end and result == all[first..end] }

  last_before(db.loads, during.start) + made_during(db.loads, during)
}

// The push that took a load in, and those that have moved it since, up to the one that took it out.
pub fn starting_with(db: State, first: Push) -> List<Push> {
  following = db.loads.all_by(it => it.order).from((first.at, first.load))
  following.limit(compartment_count + 1).map(row => Push { at: row.walk_key().0, load: row.key() })
}

// The numbers of all the loads that aren't struck out.
pub fn newest_first(loads: Loads) -> List<Int> {
  claim every load: Int {
    if loads.row(load) is some(record) and record.strike is none { result.has(load) }
  }

  loads.all_by(it => it.order).reversed().keys()
}

// Whether a load had left the tunnel before another went in.
pub fn was_out_before(db: State, load: Int, other: Int) -> Bool {
  claim result == meaning.was_out_before(db.loads, load, other)

  first = logged_push(db.loads, load) else return false
  second = logged_push(db.loads, other) else return false
  pushes = around(db, Span { start: second.at, end: second.at })
  done = pushes.find(second) else panic("a push is among those around its time")
  (first.at, load) < (second.at, other) and tunnel.compartment_of(pushes[..done], load) is none
}

fn logged_push(loads: Loads, load: Int) -> Push? {
  claim every push: Push {
    (result == push) == (push.load == load and is_logged(loads, push))
  }

  (at, is_struck) = try loads.read(load, record => (record.facts.at, record.strike is not none))
  if is_struck { none } else { Push { at, load } }
}

// ## From the index to a stretch of the log

// A tunnelful of the latest pushes before a time, if one is given.
fn last_before(loads: Loads, limit: Moment?) -> List<Push> {
  spec all = all_pushes(loads)
  spec end = Cut.at(limit).place_in(all)
  claim result == all[max(0, end - compartment_count)..end]

  pushes = pushes_of(loads, numbers_before(loads, limit).reversed())
  prove every push in pushes { is_logged(loads, push) and Cut.at(limit).follows(push.at) }
  prove every push in pushes { all[..end].has(push) }
  prove every push in pushes {
    every other in all[..end] {
      if comes_before(push, other) { pushes.has(other) }
    }
  }

  proof meaning.is_the_end_of(pushes, all[..end])
  prove if pushes.size < compartment_count and end > 0 { pushes.has(all[0]) }
  pushes
}

fn made_during(loads: Loads, during: Span) -> List<Push> {
  spec all = all_pushes(loads)
  spec first = Cut.start_of(during).place_in(all)
  spec end = Cut.end_of(during).place_in(all)
  claim if during.is_in_order() { first <= end and result == all[first..end] }

  pushes = pushes_of(loads, numbers_during(loads, during))
  prove every push: Push { pushes.has(push) == (all.has(push) and during.has(push.at)) }
  proof meaning.is_the_stretch(pushes, all, during)
  pushes
}

spec fn push_of(loads: Loads, load: Int) -> Push {
  Push { at: loads.row(load)?.facts.at else Moment.epoch(), load }
}

spec fn went_in_before(loads: Loads, load: Int, other: Int) -> Bool {
  comes_before(push_of(loads, load), push_of(loads, other))
}

spec fn is_oldest_first(loads: Loads, numbers: [Int]) -> Bool {
  every j in 0..numbers.size {
    every i in 0..j { not went_in_before(loads, numbers[j], numbers[i]) }
  }
}

// The store doesn't tell a proof that a walk has each row only once, so this checks that.
fn pushes_of(loads: Loads, numbers: [Int]) -> List<Push> {
  proved require is_oldest_first(loads, numbers)
  claim result.size == numbers.size and is_in_order(result)
  claim every push: Push {
    result.has(push) == (numbers.has(push.load) and push == push_of(loads, push.load))
  }

  var pushes = List<Push>()
  for i, load in numbers {
    invariant pushes.size == i and every j in 0..i { pushes[j] == push_of(loads, numbers[j]) }
    invariant is_in_order(pushes)

    if i > 0 and numbers[i - 1] == load { panic("the index has a load twice") }
    at = loads.read(load, record => record.facts.at) else panic("the index has an unknown load")
    pushes.push(Push { at, load })
  }

  pushes
}

spec fn is_logged_before(loads: Loads, number: Int, limit: Moment?) -> Bool {
  loads.row(number) is some(load) and load.strike is none and Cut.at(limit).follows(load.facts.at)
}

// The newest comes first.
fn numbers_before(loads: Loads, limit: Moment?) -> List<Int> {
  claim result.size <= compartment_count
  claim every load in result { is_logged_before(loads, load, limit) }
  claim every j in 0..result.size {
    every i in 0..j { not went_in_before(loads, result[i], result[j]) }
  }

  // It leaves a load out only for want of room, and then just an older one.
  claim every load: Int {
    if result.size < compartment_count and is_logged_before(loads, load, limit) { result.has(load) }
  }

  claim every load: Int {
    every other in result {
      if is_logged_before(loads, load, limit) and went_in_before(loads, other, load) {
        result.has(load)
      }
    }
  }

  loads.all_by(it => it.order).before(limit).reversed().limit(compartment_count).keys()
}

spec fn is_logged_during(loads: Loads, number: Int, during: Span) -> Bool {
  loads.row(number) is some(load) and load.strike is none and during.has(load.facts.at)
}

fn numbers_during(loads: Loads, during: Span) -> List<Int> {
  claim every load in result { is_logged_during(loads, load, during) }
  claim every load: Int {
    if is_logged_during(loads, load, during) { result.has(load) }
  }

  claim is_oldest_first(loads, result)

  since = loads.all_by(it => it.order).from(during.start)
  if during.end is some(end) { since.through(end).keys() } else { since.keys() }
}
