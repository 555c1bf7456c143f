// Names that differ only in capitals, spacing or the shape of an apostrophe are one customer on
// every screen.
import calls { Edit }
import test_tabs { BrowserTab, css }
import server/scenarios { TestClient, wait }
import ../share/linen { Customer, Linen }
import ./faults
import ./helpers/actions { decide_on }
import ./helpers/clocks { clock }
import ./helpers/crew { engineer, lead, operator }
import ./helpers/facts { dry_pump, towels }
import ./helpers/logs { run_hotel_hour, run_two_loads }
import ./helpers/queries { details_of }
import ./helpers/screens { begin_fault, rows }
import ./load_corrections { Details }
import ./loads
import ./main { play }
import ./tracing

with scenarios, test_tabs

fn correct_customer(member: TestClient, number: Int, customer: Customer) {
  was = details_of(member, number)
  corrected = Details { ..was, linen: was.linen.map(load => Linen { ..load, customer }) }
  _ = member.send(Server.load_corrections.correct(number, Edit.of(was, corrected), "Wrong tag"))
}

// Holds one load as "Harbor Hotel", and one as "harbor hotel". Returns the operator.
fn hold_two_spellings() -> TestClient {
  ann = operator("ann")
  run_two_loads(ann)
  correct_customer(ann, 2, "harbor hotel")
  _ = engineer("ed").send(Server.faults.record(dry_pump(1, "10:01", none)))
  ann
}

// Opens the filter, and returns each name that it offers, with its number of loads.
fn open_filter(tab: BrowserTab) -> List<Text> {
  tab.click("Filter by Customer")
  tab.texts(css("main .row label"))
}

fn loads_shown(tab: BrowserTab) -> List<Text> { tab.texts(css(".loads a[href^='/loads/']")) }

test "a name that's corrected to another spelling of a customer is that customer" {
  play(() => {
    _ = hold_two_spellings()
    tab = lead().open_tab("/faults")
    expect tab.texts(css(".faults small"))[1] == "2 loads for Harbor Hotel"
    begin_fault(tab, "1 · Pre-wash", "10:01")
    expect tab.texts(css(".preview")) == ["This touches 2 loads, for Harbor Hotel."]
    tab.click("Cancel")
    for screen in ["/holds", "/faults/1"] {
      tab.visit(screen)
      expect open_filter(tab) == ["Harbor Hotel 2"]
      tab.click("Harbor Hotel")
      expect loads_shown(tab) == ["#1", "#2"]
    }

    tab.visit("/")
    expect rows(tab, ".totals", 8) == ["Harbor Hotel | – | – | 90.0 | – | 90.0 | – | –"]
    expect rows(tab, ".log", 7)[0]
      == "#2 | 10:03 AM | harbor hotel Was Birch | Towels | 40.0 | Held | ann"
  })
}

test "a filter keeps its customer when the load with the spelling that was picked has gone" {
  play(() => {
    _ = hold_two_spellings()
    lena = lead()
    tab = lena.open_tab("/holds")
    _ = open_filter(tab)
    tab.click("Harbor Hotel")
    decide_on(lena, [1], :release)
    wait(2s)
    expect loads_shown(tab) == ["#2"]

    _ = lena.send(Server.loads.record(towels("Juniper")))
    decide_on(lena, [2], :release)
    wait(2s)
    expect loads_shown(tab).is_empty()
    expect tab.texts(css("main .row label")) == ["Harbor Hotel 0", "Juniper 1"]
  })
}

test "a customer is suggested even if their name is typed with spaces at the ends" {
  play(() => {
    ann = operator("ann")
    run_two_loads(ann)
    tab = ann.open_tab("/")
    tab.type("Customer", each("harbor hotel", " harbor hotel "))
    expect tab.texts(css("[role=option]")) == ["Harbor Hotel"]
  })
}

test "sorting the log by customer keeps their spellings together" {
  play(() => {
    ann = operator("ann")
    run_two_loads(ann)
    correct_customer(ann, ann.send(Server.loads.record(towels("Cedar"))), " harbor hotel")
    tab = ann.open_tab("/")
    tab.click("Customer or fault")
    expect tab.texts(css(".log tbody a"))[0] == "#2"
  })
}

test "a name's capitals can still be corrected" {
  play(() => {
    ann = hold_two_spellings()
    correct_customer(ann, 1, "HARBOR Hotel")
    tab = ann.open_tab("/holds")
    expect tab.texts(css(".loads tbody :nth-child(3)")) == ["HARBOR Hotel", "harbor hotel"]
    expect open_filter(tab) == ["HARBOR Hotel 2"]
  })
}

test "a curly apostrophe or a doubled space doesn't make a second customer" {
  play(() => {
    lena = run_hotel_hour()
    names: List<Customer> = ["St Mary's", "St Mary’s", "St  Mary's", "St Marys"]
    for name in names { _ = lena.send(Server.loads.record(towels(name, 10.0))) }
    expect rows(lena.open_tab("/"), ".totals", 8) == [
      "Harbor Hotel | 400.0 | 500.0 | 100.0 | – | 1000.0 | – | –",
      "St Mary's | 30.0 | – | – | – | 30.0 | – | –",
      "St Marys | 10.0 | – | – | – | 10.0 | – | –",
    ]
  })
}

// Each row is one customer. An accent makes another customer, and so does a missing apostrophe.
const spellings: List<List<Customer>> = [
  ["Cafe Elan", "cafe elan", "CAFE ELAN ", " Cafe Elan", "Cafe  Elan", "cafe   elan"],
  ["Café Élan", "café élan", "CAFÉ ÉLAN ", " Café Élan", "Café  Élan", "café   élan"],
  ["St Mary's", "st mary’s", "ST MARY‘S ", " St Mary’s", "St  Mary's", "St   Mary‘s"],
  ["St Marys", "st marys", "ST MARYS ", " St Marys", "St  Marys", "st   marys"],
]

type Whose = Int where 0 <= it <= 3
type Spelling = Int where 0 <= it <= 5
type WayIn = corrected | recorded | missed
data Typed { whose: Whose, spelling: Spelling, way_in: WayIn }

// A scene gets few runs, so each has enough loads for their spellings to clash.
type TypedLoads = List<Typed> where 8 <= it.size <= 20

fn enter(ann: TestClient, typed: Typed) {
  name = spellings[typed.whose][typed.spelling]
  match typed.way_in {
    :corrected => correct_customer(ann, ann.send(Server.loads.record(towels("Birch"))), name)
    :recorded => _ = ann.send(Server.loads.record(towels(name)))
    :missed => {
      missed = Details { at: clock("08:30"), linen: towels(name) }
      _ = ann.send(Server.load_corrections.add_missed(missed))
    }
  }
}

// The customer whose name a text begins with.
fn whose(shown: Str) -> Int {
  spellings.find_where(row => row.any(name => as_drawn(shown).starts_with(as_drawn(name))))
    else panic("that's nobody's name")
}

// A browser draws a run of spaces as one.
fn as_drawn(text: Str) -> Text { text.words().list().join(" ") }

test "every list and filter has each customer once, with all of their loads" (typed: TypedLoads) {
  set_time_limit(3m)
  play(() => {
    lena = lead()
    for load in typed { enter(lena, load) }
    fault = dry_pump(1, "08:00", none)
    _ = lena.send(Server.faults.record(fault))
    present: List<Int> = [0, 1, 2, 3].filter(customer => typed.any(load => load.whose == customer))

    tab = lena.open_tab("/")
    lists = [
      lena.send(Server.loads.customers()),
      lena.send(Server.tracing.preview(1, fault.during)).customers,
      lena.send(Server.tracing.faults(none)).faults[0].reach.customers,
      rows(tab, ".totals", 8),
      rows(lena.open_tab("/faults/1"), ".totals", 8),
    ]
    for names in lists { expect names.map(name => whose(name)).sorted() == present }

    for screen in ["/holds", "/faults/1"] {
      tab.visit(screen)
      offered = open_filter(tab)
      expect offered.map(option => whose(option)).sorted() == present
      for option in offered {
        theirs = List.filled_by(typed.size, i => i).filter(i => typed[i].whose == whose(option))
        (name, count) = option.cut_last(' ')
        expect count?.to_int() == theirs.size
        tab.click(name)
        expect loads_shown(tab).sorted() == theirs.map(i => "#{i + 1}").sorted()
        tab.click(name)
      }
    }
  })
}

test "every spelling of a customer suggests them, finds their loads, and sorts with the rest" {
  set_time_limit(3m)
  play(() => {
    ann = operator("ann")
    for spelling in 0..6 {
      for customer in 0..4 {
        enter(ann, Typed { whose: customer, spelling, way_in: :corrected })
      }
    }

    tab = ann.open_tab("/")
    tab.click("Customer or fault")
    sorted = tab.texts(css(".log tbody tr > :nth-child(3)")).map(name => whose(name))
    expect sorted.size == 24 and sorted.chunks(6).all(run => run.all(it => it == run[0]))

    for name in spellings[2] {
      tab.type("Search the log", name)
      wait(1s)
      expect tab.texts(css(".log tbody tr > :nth-child(3)")).map(found => whose(found)) == [2; 6]
      tab.type("Customer", name)
      expect tab.texts(css("[role=option]")).map(offered => whose(offered)) == [2]
    }
  })
}
