// Works out from the log how each load stands. None of this is saved, so it can't fall behind.
import ../share/linen { Linen }
import ../share/span { Span }
import ../share/status { Status }
import ../share/washer { Compartment }
import ./standing { Cause, Standing }
import ./state { State }
import ./timeline
import ./tunnel { Push }

// A load as every screen shows it.
pub data Load {
  key number: Int,
  at: Moment,
  linen: Linen?,              // none for an empty pocket
  compartment: Compartment?,  // none once it's out
  status: Status,
  causes: List<Cause>,
}

// What it takes to describe any load, gathered once for a whole query.
pub type Survey {
  pub readonly inside: List<Push>,
  causes: Map<Int, List<Cause>>,  // by the number of the load that they touched
}

pub fn Survey.new(db: State) -> Survey {
  var causes = Map<Int, List<Cause>>()
  for row in db.faults.all() {
    report = row.value().facts
    cause = Cause { fault: row.key(), compartment: report.compartment, kind: report.kind }
    for number in touched(db, report.compartment, report.during) {
      causes.get_or_insert(number, []).push(cause)
    }
  }

  Survey { inside: timeline.inside(db), causes }
}

fn touched(db: State, compartment: Compartment, during: Span) -> List<Int> {
  tunnel.touched(timeline.around(db, during), compartment, during)
}

pub fn Survey.load(self, db: State, number: Int) -> Load {
  entry = db.load(number).facts
  compartment = tunnel.compartment_of(@inside, number)
  facts = Standing { causes: @causes.get(number) else [], is_out: compartment is none }
  Load {
    number,
    at: entry.at,
    linen: entry.contents.own_linen(),
    compartment,
    status: if entry.contents is :empty { :empty } else { facts.status() },
    causes: facts.causes,
  }
}

// The loads of linen that sat in a compartment at any time in a span.
pub fn Survey.linen_in(self, db: State, compartment: Compartment, during: Span) -> List<Load> {
  touched(db, compartment, during)
    .map(number => @load(db, number))
    .filter(load => load.linen is not none)
}
