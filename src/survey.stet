// Works out from the log how each load stands. None of this is saved, so it can't fall behind.
import ../share/linen { Linen }
import ../share/span { Span }
import ../share/status { Status }
import ../share/washer { Compartment }
import ./meaning
import ./standing { Cause, Standing }
import ./state { State }
import ./timeline
import ./tunnel { Push }

// A load as every screen shows it.
pub data Load {
  key number: Int,
  at: Moment,
  linen: Linen?,  // none for an empty pocket
  rewash_of: Int?,
  compartment: Compartment?,  // none once it's out
  status: Status,
  causes: List<Cause>,  // the faults that touched it
  holds: List<Cause>,   // those that it hasn't been cleared of
  decisions: Int,       // how many the lead has made about it
}

// What it takes to describe any load, gathered once for a whole query.
pub type Survey {
  pub readonly inside: List<Push>,
  causes: Map<Int, List<Cause>>,  // by the number of the load that they touched
}

pub fn Survey.new(db: State) -> Survey {
  var causes = Map<Int, List<Cause>>()
  for row in db.faults.all() {
    record = row.value()
    if record.strike is not none { continue }
    report = record.facts
    cause = Cause { fault: row.key(), compartment: report.compartment, kind: report.kind }
    for number in touched(db, report.compartment, report.during) {
      causes.get_or_insert(number, []).push(cause)
    }
  }

  Survey { inside: timeline.inside(db), causes }
}

fn touched(db: State, compartment: Compartment, during: Span) -> List<Int> {
  // It reads only a stretch of the log, but finds just what the whole log would show.
  claim if during.is_in_order() {
    every load: Int {
      result.has(load) == meaning.sat_in(db.loads, load, compartment, during)
    }
  }

  pushes = timeline.around(db, during)
  loads = tunnel.touched(pushes, compartment, during)
  proof if during.is_in_order() {
    meaning.a_stretch_shows_all(db.loads, pushes, compartment, during)
  }

  loads
}

// An empty pocket or a struck entry has no standing, since there's no linen to hold.
fn Survey.standing_of(self, db: State, number: Int) -> Standing? {
  record = try db.loads.get(number)
  if record.strike is not none or record.facts.contents is :empty { return none }
  Standing {
    causes: @causes.get(number) else [],
    verdict: db.verdict_on(number),
    is_out: tunnel.compartment_of(@inside, number) is none,
    went_in_again: db.rewashed_as(number) is not none,
  }
}

// The numbers of all the loads that are held.
pub fn Survey.held(self, db: State) -> List<Int> {
  @causes.keys().filter(number => @standing_of(db, number)?.status() == :held)
}

// Every hold, as the number of the load and of the fault that holds it.
pub fn Survey.holds(self, db: State) -> List<(Int, Int)> {
  var found = List<(Int, Int)>()
  for number, _ in @causes {
    stands = @standing_of(db, number) else continue
    for cause in stands.holds() { found.push((number, cause.fault)) }
  }

  found
}

pub fn Survey.load(self, db: State, number: Int) -> Load {
  record = db.load(number)
  entry = record.facts
  stands = @standing_of(db, number)
  Load {
    number,
    at: entry.at,
    linen: db.linen_of(number),
    rewash_of: entry.contents.rewash_of(),
    compartment: tunnel.compartment_of(@inside, number),
    status: stands?.status() else if record.strike is none { :empty } else { :struck },
    causes: stands?.causes else [],
    holds: stands?.holds() else [],
    decisions: db.decisions.count_under(number),
  }
}

// The loads of linen that sat in a compartment at any time in a span.
pub fn Survey.linen_in(self, db: State, compartment: Compartment, during: Span) -> List<Load> {
  touched(db, compartment, during)
    .map(number => @load(db, number))
    .filter(load => load.linen is not none)
}
