// Works out from the log how each load stands. None of this is saved, so it can't fall behind.
import ../share/load { Cause, Load }
import ../share/span { Span }
import ../share/washer { Compartment }
import ./meaning { Faults, Loads, has_linen, is_held, is_held_by, was_touched }
import ./standing { Standing }
import ./state { State }
import ./timeline
import ./tunnel { Push }

// Whether what's shown of a load says what the log does about its holds.
pub spec fn has_true_holds(db: State, load: Load) -> Bool {
  (load.status == :held) == is_held(db, load.number)
    and every cause: Cause { load.holds.has(cause) == is_held_by(db, load.number, cause) }
}

// The same for its delivery, and whether it has to come back.
pub spec fn has_true_recall(db: State, load: Load) -> Bool {
  opaque
  (load.away_on is not none and load.status is :held | :to_rewash)
      == meaning.is_to_recall(db, load.number)
    and every delivery: Int {
      (load.away_on == delivery) == meaning.is_away_on(db.sendings, load.number, delivery)
    }
}

// What it takes to describe any load, gathered once for a whole query.
pub type Survey {
  pub readonly inside: List<Push>,
  causes: Map<Int, List<Cause>>,  // by the number of the load that they touched
}

// Whether this was gathered from these very rows.
pub spec fn Survey.is_of(self, loads: Loads, faults: Faults) -> Bool {
  opaque
  all = meaning.all_pushes(loads)
  @inside == all[max(0, all.size - washer.compartment_count)..] and every load: Int {
    every cause: Cause {
      lists(@causes, load, cause) == was_touched(loads, faults, load, cause)
    }
  }
}

spec fn lists(causes: Map<Int, List<Cause>>, load: Int, cause: Cause) -> Bool {
  causes.get(load) is some(listed) and listed.has(cause)
}

pub fn Survey.new(db: State) -> Survey {
  claim result.is_of(db.loads, db.faults)

  var causes = Map<Int, List<Cause>>()
  for row in db.faults.all() {
    invariant every load: Int {
      every cause: Cause {
        lists(causes, load, cause)
          == (not _rest.rows_left().has(cause.fault)
            and was_touched(db.loads, db.faults, load, cause))
      }
    }

    record = row.value()
    if record.strike is not none { continue }
    report = record.facts
    cause = Cause { fault: row.key(), compartment: report.compartment, kind: report.kind }
    add_cause(edit causes, touched(db, report.compartment, report.during), cause)
  }

  Survey { inside: timeline.inside(db), causes }
}

fn add_cause(edit causes: Map<Int, List<Cause>>, loads: [Int], added: Cause) {
  claim every load: Int {
    every cause: Cause {
      lists(causes, load, cause)
        == (lists(old causes, load, cause) or (cause == added and loads.has(load)))
    }
  }

  for load in loads { causes.get_or_insert(load, []).push(added) }
}

fn touched(db: State, compartment: Compartment, during: Span) -> List<Int> {
  // It reads only a stretch of the log, but finds just what the whole log would show.
  claim if during.is_in_order() {
    every load: Int {
      result.has(load) == meaning.sat_in(db.loads, load, compartment, during)
    }
  }

  pushes = timeline.around(db, during)
  loads = tunnel.touched(pushes, compartment, during)
  proof if during.is_in_order() {
    meaning.a_stretch_shows_all(db.loads, pushes, compartment, during)
  }

  loads
}

fn Survey.compartment_of(self, db: State, number: Int) -> Compartment? {
  proved require @is_of(db.loads, db.faults)
  claim every compartment: Compartment {
    (result == compartment) == meaning.is_in(db.loads, number, compartment)
  }

  tunnel.compartment_of(@inside, number)
}

// An empty pocket or a struck entry has no standing, since there's no linen to hold.
fn Survey.standing_of(self, db: State, number: Int) -> Standing? {
  proved require @is_of(db.loads, db.faults)
  claim (result is not none) == has_linen(db.loads, number)
  claim if result is some(stands) {
    stands.must_rewash == meaning.is_ordered_rewashed(db, number)
      and stands.is_out == meaning.is_out(db.loads, number)
      and stands.went_in_again == meaning.went_in_again(db.loads, number)
      and every cause: Cause {
        stands.causes.has(cause) == was_touched(db.loads, db.faults, number, cause)
          and stands.released_from.has(cause) == meaning.is_released_from(db, number, cause)
      }
  }

  is_void =
    try db.loads.read(number, load => load.strike is not none or load.facts.contents is :empty)
  if is_void { return none }
  verdict = db.verdict_on(number)
  Standing {
    causes: @causes.get(number) else [],
    released_from: db.released_by(verdict, number),
    must_rewash: verdict is some(:rewash),
    is_out: @compartment_of(db, number) is none,
    went_in_again: db.rewashed_as(number) is not none,
  }
}

// The numbers of all the loads that are held.
pub fn Survey.held(self, db: State) -> List<Int> {
  proved require @is_of(db.loads, db.faults)
  claim every load: Int { result.has(load) == is_held(db, load) }

  prove every load: Int {
    if is_held(db, load) { @causes.has(load) }
  }

  @causes.keys().filter(number => @finds_held(db, number))
}

fn Survey.finds_held(self, db: State, number: Int) -> Bool {
  proved require @is_of(db.loads, db.faults)
  claim result == is_held(db, number)

  @standing_of(db, number)?.status() == :held
}

// Whether a load's linen counts as washed, which it does if it's Washed or Released.
pub fn Survey.finds_washed(self, db: State, number: Int) -> Bool {
  proved require @is_of(db.loads, db.faults)
  claim result
    == (has_linen(db.loads, number)
      and meaning.is_out(db.loads, number)
      and not is_held(db, number)
      and not meaning.is_ordered_rewashed(db, number))

  @standing_of(db, number)?.status() is some(:washed | :released)
}

// Every hold, as the number of the load and of the fault that holds it.
pub fn Survey.holds(self, db: State) -> List<(Int, Int)> {
  proved require @is_of(db.loads, db.faults)
  claim every load: Int {
    every fault: Int {
      result.has((load, fault)) == meaning.fault_holds(db, fault, load)
    }
  }

  prove every load: Int {
    every fault: Int {
      if meaning.fault_holds(db, fault, load) { @causes.has(load) }
    }
  }

  @causes.keys().flat_map(number => @holds_on(db, number))
}

fn Survey.holds_on(self, db: State, number: Int) -> List<(Int, Int)> {
  proved require @is_of(db.loads, db.faults)
  claim every (load, fault) in result { load == number and meaning.fault_holds(db, fault, load) }
  claim every fault: Int {
    if meaning.fault_holds(db, fault, number) { result.has((number, fault)) }
  }

  stands = @standing_of(db, number) else return []
  stands.holds().map(cause => (number, cause.fault))
}

pub fn Survey.load(self, db: State, number: Int) -> Load {
  proved require @is_of(db.loads, db.faults)
  claim if succeeds { result.number == number and has_true_holds(db, result) }
  claim if succeeds {
    every cause: Cause {
      result.causes.has(cause)
        == (has_linen(db.loads, number) and was_touched(db.loads, db.faults, number, cause))
    }
  }

  claim if succeeds {
    every compartment: Compartment {
      (result.compartment == compartment) == meaning.is_in(db.loads, number, compartment)
    }
  }

  claim if succeeds { has_true_recall(db, result) }
  claim if succeeds { result.linen == meaning.linen_of(db.loads, number) }
  claim if succeeds and meaning.is_sound(db) and db.loads.row(number)?.strike is none {
    (result.linen is not none) == has_linen(db.loads, number)
  }

  // Linen is Washed or Released just when it's out, isn't held, and isn't to go round again.
  spec is_ordered = meaning.is_ordered_rewashed(db, number)
  spec is_in_the_clear = has_linen(db.loads, number) and not is_held(db, number) and not is_ordered
  claim if succeeds {
    (result.status is :washed | :released) == (is_in_the_clear and meaning.is_out(db.loads, number))
  }

  spec is_back_in = meaning.went_in_again(db.loads, number)
  claim if succeeds {
    (result.status == :to_rewash) == (is_ordered and not is_back_in)
  }

  claim if succeeds { (result.status == :rewashed) == (is_ordered and is_back_in) }

  record = db.load(number)
  entry = record.facts
  stands = @standing_of(db, number)
  Load {
    number,
    at: entry.at,
    linen: db.linen_of(number),
    rewash_of: entry.contents.rewash_of(),
    compartment: @compartment_of(db, number),
    away_on: db.away_on(number),
    status: stands?.status() else if record.strike is none { :empty } else { :struck },
    causes: stands?.causes else [],
    holds: stands?.holds() else [],
    decisions: db.decisions.count_under(number),
  }
}

// The loads of linen that sat in a compartment at any time in a span.
pub fn Survey.linen_in(self, db: State, compartment: Compartment, during: Span) -> List<Load> {
  proved require @is_of(db.loads, db.faults)
  claim if succeeds and meaning.is_sound(db) and during.is_in_order() {
    every number: Int {
      result.any(load => load.number == number)
        == (has_linen(db.loads, number) and meaning.sat_in(db.loads, number, compartment, during))
    }
  }

  claim if succeeds {
    every load in result { has_true_recall(db, load) }
  }

  touched(db, compartment, during)
    .map(number => @load(db, number))
    .filter(load => load.linen is not none)
}
