// The linen that's ready to be sent: which loads those are, and the list of them.
import ../share/linen { Amount, Linen, customer_key }
import ./meaning
import ./state { State }
import ./survey { Survey }
import ./timeline
import ./whereabouts { linen_inside, lists_linen_inside }

// Those of these loads that are ready to be sent, in the same order.
pub fn among(db: State, numbers: [Int]) -> List<Int> {
  claim if meaning.is_sound(db) {
    every load: Int {
      result.has(load) == (numbers.has(load) and meaning.is_ready(db, load))
    }
  }

  (known, inside) = (Survey(db), linen_inside(db))
  var ready = List<Int>()
  for number in numbers {
    if is_ready(db, known, inside, number) { ready.push(number) }
  }

  ready
}

// `known` and `inside` are gathered once, for all the loads that a caller asks about.
pub fn is_ready(db: State, known: Survey, inside: [Int], number: Int) -> Bool {
  proved require known.is_of(db.loads, db.faults)
  proved require if meaning.is_sound(db) { lists_linen_inside(inside, db.loads) }
  claim if meaning.is_sound(db) { result == meaning.is_ready(db, number) }

  db.away_on(number) is none and known.finds_washed(db, number) and not inside.has(number)
}

// The end of a sentence that begins with the load, as in "Load 5 is held".
pub fn why_not_ready(db: State, number: Int) -> Text {
  load = Survey(db).load(db, number)
  if load.away_on is some(delivery) { return "is already away on delivery {delivery}" }
  match load.status {
    :washing => "is still in the tunnel"
    :washed | :released => "is in the tunnel under an earlier number"
    :held => "is held"
    :to_rewash => "is waiting for a rewash"
    :rewashed => "has gone back in, as load {db.latest_trip_of(number)}"
    :empty => "is an empty pocket"
    :struck => "has been struck out"
  }
}

// ## The list

pub data ReadyLoad { number: Int, at: Moment, linen: Linen }

// All that's ready for one customer. `id` is the key that all of their spellings share.
pub data Stock { id: Text, customer: Text, amount: Amount }

// The customers go from A to Z, and the newest load comes first. `loads` is a page, out of `total`.
pub data Shelf { stocks: List<Stock>, loads: List<ReadyLoad>, total: Int }

pub type PageNumber = Int where it >= 1
pub type PageSize = Int where 1 <= it <= 1000

// There can be years of ready loads, so they go a page at a time. The page has those of the stock
// whose id is `chosen`, or everyone's if that's "".
export query shelf(db: State, chosen: Text, page: PageNumber, page_size: PageSize) -> Shelf {
  var stocks = Map<Text, Stock>(), shown = List<Int>()
  var ids = Map<Text, Text>()  // by spelling, since a key is slow to work out
  for number in ready_numbers(db) {
    linen = linen_of(db, number)
    id = ids.get(linen.customer) else customer_key(linen.customer)
    if not ids.has(linen.customer) { ids[linen.customer] = id }
    edit stock = stocks.get_or_insert(id, Stock { id, customer: linen.customer, amount: Amount {} })
    stock.amount.loads += 1
    stock.amount.weight += linen.weight
    if chosen == "" or id == chosen { shown.push(number) }
  }

  loads = page_of(shown, page, page_size)
    .map(number => ReadyLoad { number, at: db.load(number).facts.at, linen: linen_of(db, number) })

  Shelf { stocks: stocks.values().sorted_by(stock => stock.id), loads, total: shown.size }
}

// Pages count from 1. The list shrinks as loads are sent, so one that's past its end is the last.
fn page_of(numbers: [Int], page: PageNumber, size: PageSize) -> List<Int> {
  start = min(page - 1, max(0, numbers.size - 1) / size) * size
  numbers[start..min(start + size, numbers.size)]
}

// The newest comes first.
fn ready_numbers(db: State) -> List<Int> {
  claim if meaning.is_sound(db) {
    every load: Int { result.has(load) == meaning.is_ready(db, load) }
  }

  among(db, timeline.newest_first(db.loads))
}

fn linen_of(db: State, number: Int) -> Linen {
  db.linen_of(number) else panic("a load that's ready has linen")
}
