// Works out from the log how each load stands. None of this is saved, so it can't fall behind.
import ../share/linen { Linen }
import ../share/washer { Compartment }
import ./state { State }
import ./timeline
import ./tunnel { Push }

// A load as every screen shows it.
pub data Load {
  key number: Int,
  at: Moment,
  linen: Linen?,              // none for an empty pocket
  compartment: Compartment?,  // none once it's out
}

// What it takes to describe any load, gathered once for a whole query.
pub type Survey { pub readonly inside: List<Push> }

pub fn Survey.new(db: State) -> Survey { Survey { inside: timeline.inside(db) } }

pub fn Survey.load(self, db: State, number: Int) -> Load {
  entry = db.load(number).facts
  compartment = tunnel.compartment_of(@inside, number)
  Load { number, at: entry.at, linen: entry.contents.own_linen(), compartment }
}
