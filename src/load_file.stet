// All that's known about one load.
import ../share/load { Load }
import ../share/span { Span }
import ../share/washer { Compartment, compartment_count }
import ./deliveries { Outing }
import ./history { History, Signature }
import ./load_corrections { Details }
import ./standing { Verdict }
import ./state { State }
import ./survey { Survey }
import ./timeline
import ./tunnel { Push }

pub data Stop { key compartment: Compartment, during: Span }

pub data SignedDecision { verdict: Verdict, note: Text, signed: Signature }

pub data LoadFile {
  load: Load,
  rewashed_as: Int?,
  stops: List<Stop>,
  decisions: List<SignedDecision>,
  outings: List<Outing>,
  history: History<Details>,
}

export query open(db: State, number: Int) -> LoadFile {
  load = Survey(db).load(db, number)
  LoadFile {
    load,
    rewashed_as: db.rewashed_as(number),
    stops: stops_of(db, load),
    decisions: db.decisions_on(number).map(made => SignedDecision {
      verdict: made.verdict,
      note: made.note,
      signed: Signature.of(db, made.stamp),
    }),
    outings: deliveries.outings_of(db, number),
    history: history.of(db, db.load(number), Details.of),
  }
}

fn stops_of(db: State, load: Load) -> List<Stop> {
  if load.status == :struck { return [] }
  pushes = timeline.starting_with(db, Push { at: load.at, load: load.number })
  var stops = List<Stop>()
  for compartment in 1..=compartment_count {
    if tunnel.stay(pushes, 0, compartment) is some(during) {
      stops.push(Stop { compartment, during })
    }
  }

  stops
}
