// Adds up each customer's weight, so that linen counts once however often it goes round.
import ../share/linen { Weight, customer_key }
import ../share/status { Status }
import ../share/tally { Tally }
import ./state { Contents, State }
import ./survey { Survey }

// A load, with the status of its linen's latest trip through the tunnel.
data Line { contents: Contents, outcome: Status, went_in_again: Bool, is_away: Bool }

// The tallies of the linen that first went in as these loads, by customer from A to Z.
pub fn of(db: State, known: Survey, numbers: [Int]) -> List<Tally> {
  proved require known.is_of(db.loads, db.faults)

  lines = numbers
    .filter(number => db.load(number).strike is none)
    .map(number => line_of(db, known, number))
  add_up(lines).values().sorted_by(sum => customer_key(sum.customer))
}

fn line_of(db: State, known: Survey, number: Int) -> Line {
  proved require known.is_of(db.loads, db.faults)

  latest = db.latest_trip_of(number)
  trip = known.load(db, latest)
  Line {
    contents: db.load(number).facts.contents,
    outcome: trip.status,
    went_in_again: latest != number,
    is_away: trip.away_on is not none,
  }
}

// The tenths of a kilo that a line brought in for a customer. A rewash brings in nothing.
spec fn brought_in(line: Line, customer: Str) -> Int {
  if line.contents is :linen(load) and customer_key(load.customer) == customer {
    load.weight.units
  } else {
    0
  }
}

spec fn counted(sum: Tally?) -> Int {
  if sum is some(it) {
    it.washing.units + it.held.units + it.to_rewash.units + it.washed.units
  } else {
    0
  }
}

fn add_up(lines: [Line]) -> Map<Text, Tally> {
  // All that a customer sent is counted, and counted once.
  claim every customer: Text {
    counted(result.get(customer)) == lines.sum(line => brought_in(line, customer))
  }

  // Their washed weight is just the linen that is Washed or Released.
  claim every customer: Text {
    (result.get(customer)?.washed.units else 0)
      == lines.sum(line => if line.outcome is :washed | :released {
        brought_in(line, customer)
      } else {
        0
      })
  }

  // Their held weight is all of their linen that's held.
  claim every customer: Text {
    (result.get(customer)?.held.units else 0)
      == lines.sum(line => if line.outcome == :held { brought_in(line, customer) } else { 0 })
  }

  // Linen that's waiting to go back in isn't mixed up with linen that's on its way through.
  claim every customer: Text {
    (result.get(customer)?.to_rewash.units else 0)
      == lines.sum(line => if line.outcome == :to_rewash { brought_in(line, customer) } else { 0 })
  }

  claim every customer: Text {
    (result.get(customer)?.washing.units else 0)
      == lines.sum(line => if line.outcome == :washing { brought_in(line, customer) } else { 0 })
  }

  // Each tally is in the name of the customer whose weight it has.
  claim every customer, sum in result { customer_key(sum.customer) == customer }

  // Their rewashed weight has each load once, however often it went round.
  claim every customer: Text {
    (result.get(customer)?.rewashed.units else 0)
      == lines.sum(line => if line.went_in_again { brought_in(line, customer) } else { 0 })
  }

  // Their sent weight is all of their linen that's away.
  claim every customer: Text {
    (result.get(customer)?.sent.units else 0)
      == lines.sum(line => if line.is_away { brought_in(line, customer) } else { 0 })
  }

  var sums = Map<Text, Tally>()
  for line in lines {
    :linen(load) = line.contents else continue
    edit sum = sums.get_or_insert(customer_key(load.customer), Tally { customer: load.customer })
    add(edit sum, load.weight, line.outcome)
    if line.went_in_again { sum.rewashed += load.weight }
    if line.is_away { sum.sent += load.weight }
  }

  sums
}

fn add(edit sum: Tally, weight: Weight, outcome: Status) {
  match outcome {
    :washing => sum.washing += weight
    :held => sum.held += weight
    :to_rewash => sum.to_rewash += weight
    :washed | :released => sum.washed += weight
    :rewashed | :empty | :struck => panic("that isn't how any linen's latest trip stands")
  }
}
