// Washing a load again when no fault holds it.
import calls
import test_tabs { BrowserTab, css }
import server/scenarios { TestClient, kill, start, wait }
import ../share/status { Status }
import ./faults
import ./helpers/actions {
  correct_fault, decide_on, deliver, return_from, run_out, take_back_decision, tick,
}
import ./helpers/clocks { clock }
import ./helpers/crew { engineer, invited }
import ./helpers/facts { dry_pump }
import ./helpers/logs { record_pump_fault, send_first_three }
import ./helpers/queries { load_of, recalled }
import ./helpers/races { race }
import ./helpers/screens { rows }
import ./holds
import ./load_file
import ./loads
import ./main { play }
import ./ready
import ./rewashing
import ./sending

with scenarios, test_tabs

fn waiting(viewer: TestClient) -> List<Int> {
  viewer.send(Server.rewashing.waiting()).map(load => load.number)
}

fn is_ready(viewer: TestClient, number: Int) -> Bool {
  viewer.send(Server.ready.shelf("", 1, 1000)).loads.any(load => load.number == number)
}

// Washing, Washed, Held, To rewash, Total, Rewashed and Sent.
fn harbor_kilos(viewer: TestClient) -> Text {
  row = rows(viewer.open_tab("/"), ".totals", 8)[1]
  row.strip_prefix("Harbor Hotel | ") else panic("Harbor Hotel comes second")
}

fn wash_again(tab: BrowserTab, reason: Str) {
  tab.click("Wash it again")
  tab.type("Reason", reason)
  tab.click("Order the rewash")
}

// ## The button on a load's screen

test "a rewash needs a reason, stops a delivery that was ticked, and can be taken back" {
  play(() => {
    (lena, ann) = send_first_three()
    (office, floor) = (lena.open_tab("/loads/4"), ann.open_tab("/deliveries"))
    floor.click("Tick load 4")
    wash_again(office, each("", "  "))
    expect load_of(ann, 4).status == :washed
    office.type("Reason", "Rust marks")
    office.click("Order the rewash")
    expect office.texts(css(".decisions li > *"))
      == ["Rewash ordered by lena, Mar 1, 10:00 AM", "Rust marks"]
    expect waiting(ann) == [4] and not is_ready(ann, 4) and not office.is_visible("Wash it again")

    floor.click("Send")
    floor.click("Send 1 load")
    expect floor.has_text(css("dialog"), "Load 4 is waiting for a rewash, so nothing was sent.")
    office.click("Take back the decision")
    office.click("Take it back")
    expect load_of(ann, 4).status == :washed and is_ready(ann, 4) and waiting(ann).is_empty()
  })
}

test "only a Washed or Released load has the button, and only the lead may use it" {
  play(() => {
    (lena, ann) = send_first_three()
    record_pump_fault(lena)
    decide_on(lena, [4, 5], :rewash)
    _ = (ann.send(Server.rewashing.feed(5)), ann.send(Server.loads.record_empty()))

    // These are held, waiting, rewashed, in the tunnel and an empty pocket.
    for number in [3, 4, 5, 11, 22] {
      expect not lena.open_tab("/loads/{number}").is_visible("Wash it again")
      expect lena.send(Server.rewashing.order(number, "Stained")) fails e
        and e.message == "Load {number} is no longer Washed or Released, so nothing was saved."
    }

    for member in [ann, engineer("ed")] {
      expect not member.open_tab("/loads/6").is_visible("Wash it again")
      expect member.send(Server.rewashing.order(6, "Stained")) fails e and e.kind is :forbidden
    }

    expect waiting(ann) == [4]
  })
}

test "a load that's in the tunnel can't be washed again, even if it's been released" {
  play(() => {
    (lena, _) = send_first_three()
    if each(false, true) {
      _ = lena.send(Server.faults.record(dry_pump(1, "09:25", "09:25")))
      decide_on(lena, [9], :release)
    }

    expect not lena.open_tab("/loads/9").is_visible("Wash it again")
    expect lena.send(Server.rewashing.order(9, "Stained")) fails e and e.kind is :invalid
    expect load_of(lena, 9).status == :washing
  })
}

test "an away load that's to be washed again is to recall, and can't go in yet" {
  play(() => {
    (lena, ann) = send_first_three()
    wash_again(lena.open_tab("/loads/1"), "The hotel phoned")
    tab = ann.open_tab("/")
    expect tab.texts(css(".recall")) == ["1 load to recall: 50.0 kg that has to come back"]
    tab.click(css(".recall"))
    expect tab.texts(css(".recalls h3")) == ["Harbor Hotel 1 load, 50.0 kg"]
    expect rows(tab, ".recalls", 8)
      == ["#1 | Delivery 1 | Mar 1, 10:00 AM | Towels | 50.0 | To rewash |  | Mark returned"]
    expect ann.send(Server.rewashing.feed(1)) fails e
      and e.message == "Load 1 is away on delivery 1, so it can't go back in until it's returned."
    take_back_decision(lena, 1)
    expect recalled(ann).is_empty() and load_of(ann, 1).away_on == 1
  })
}

test "a released load can be washed again, and is held if that's taken back" {
  play(() => {
    (lena, ann) = send_first_three()
    record_pump_fault(lena)
    decide_on(lena, [4], :release)
    wash_again(lena.open_tab("/loads/4"), "Stained")
    expect harbor_kilos(ann) == "– | 100.0 | 50.0 | 50.0 | 200.0 | – | 150.0"
    take_back_decision(lena, 4)
    expect load_of(ann, 4).status == :held
  })
}

test "a load that's held while the lead types a reason stays held" {
  play(() => {
    (lena, ann) = send_first_three()
    tab = lena.open_tab("/loads/5")
    tab.click("Wash it again")
    tab.type("Reason", "Stained")
    record_pump_fault(lena)
    wait(2s)
    tab.click("Order the rewash")
    expect tab.has_text(css("dialog"), "Load 5 is no longer Washed or Released")
    expect load_of(ann, 5).status == :held and waiting(ann).is_empty()
  })
}

test "when two leads wash a load again at once, there's one order" {
  play(() => {
    leads = [send_first_three().0, invited("max", :lead).0]
    replies = race(2, i => leads[i].post_call(Server.rewashing.order(4, "Stained")))
    expect replies.count(reply => reply.status() == 200) == 1
    expect load_of(leads[0], 4).decisions == 1
  })
}

test "a load that's sent as its rewash is ordered is kept back, or else is to recall" {
  play(() => {
    (lena, ann) = send_first_three()
    ticks = tick(ann, [4])
    replies = race(2, i => match i {
      0 => ann.post_call(Server.sending.send(ticks, ""))
      else => lena.post_call(Server.rewashing.order(4, "Stained"))
    })

    expect waiting(ann) == [4]
    if replies[0].status() == 200 {
      expect recalled(ann) == [4]
    } else {
      expect replies[0].contains("Load 4 is waiting for a rewash") and recalled(ann).is_empty()
    }
  })
}

// ## The box on a return

const box = css("dialog [type=checkbox]")

// The dialog has to be open.
fn return_ticked(tab: BrowserTab, reason: Str) {
  expect tab.name_of(box) == "Wash it again" and not tab.is_checked(box)
  tab.click(box)
  expect tab.has_text(css("dialog"), "It will wait for a rewash, in place of any hold.")
  tab.type("Reason", reason)
  tab.click("Mark it returned")
}

test "a ticked return joins the waiting list once, whatever the network does, and outlasts a restart" {
  play(() => {
    (lena, ann) = send_first_three()
    tab = lena.open_tab("/deliveries/1")
    tab.click("Mark returned: load 2")
    tab.set_network(each(:ok, :lost_reply(1), :repeat(5s)))
    return_ticked(tab, "Stained")
    wait(45s)
    if each(false, true) {
      kill()
      start([])
    }

    expect waiting(ann) == [2] and not is_ready(ann, 2) and recalled(ann).is_empty()
    expect harbor_kilos(ann) == "– | 150.0 | – | 50.0 | 200.0 | – | 100.0"
    expect ann.open_tab("/deliveries/1").has_text(css("hgroup"), "3 loads, 150.0 kg")
    screen = ann.open_tab("/loads/2")
    expect screen.texts(css(".outings li > *"))[2..]
      == ["Returned by lena, Mar 1, 10:00 AM", "Stained"]
    expect screen.texts(css(".decisions li > *"))
      == ["Rewash ordered by lena, Mar 1, 10:00 AM", "Stained"]
  })
}

test "linen that comes back stained twice is weighed once" {
  play(() => {
    (lena, ann) = send_first_three()
    lena.send(Server.sending.mark_returned(2, 1, "Stained", wash_again: true))
    expect ann.send(Server.rewashing.feed(2)) == 21
    run_out(ann)
    expect deliver(ann, [21]) == 2
    expect harbor_kilos(ann) == "– | 200.0 | – | – | 200.0 | 50.0 | 150.0"
    tab = lena.open_tab("/loads/21")
    tab.click("Mark returned")
    return_ticked(tab, "Still stained")
    expect ann.send(Server.rewashing.feed(21)) == 34
    expect harbor_kilos(ann) == "50.0 | 150.0 | – | – | 200.0 | 50.0 | 100.0"
  })
}

test "a ticked return that's refused orders nothing" {
  play(() => {
    (lena, ann) = send_first_three()
    tab = lena.open_tab("/loads/2")
    tab.click("Mark returned")
    return_ticked(tab, each("", "  "))
    expect load_of(ann, 2).away_on == 1 and load_of(ann, 2).status == :washed
    return_from(ann, 2, 1)
    wait(2s)
    tab.type("Reason", "Stained")
    tab.click("Mark it returned")
    expect tab.has_text(css("dialog"), "Load 2 has already been returned from delivery 1.")
    expect load_of(ann, 2).status == :washed and is_ready(ann, 2) and waiting(ann).is_empty()
  })
}

test "a ticked return is refused whole if a fault has held its load since the dialog opened" {
  (screen, button) = each(("/loads/3", "Mark returned"), ("/deliveries/1", "Mark returned: load 3"))
  play(() => {
    (lena, ann) = send_first_three()
    tab = lena.open_tab(screen)
    tab.click(button)
    tab.type("Reason", "Stained")
    tab.click(box)
    record_pump_fault(engineer("ed"))
    wait(2s)
    tab.click("Mark it returned")
    expect load_of(ann, 3).away_on == 1 and load_of(ann, 3).status == :held
    expect recalled(ann) == [3] and waiting(ann).is_empty()
    expect tab.has_text(css("dialog"), "Load 3 is held by fault 1, which is new or has changed")

    tab.click("Cancel")
    tab.click(button)
    expect tab.texts(css("dialog .reports li"))
      == ["Fault 1: Pump dry Dosing · Compartment 1 · Mar 1, 9:07 AM to 9:13 AM"]
    return_ticked(tab, "Stained")
    expect waiting(ann) == [3] and load_of(ann, 3).away_on is none
  })
}

test "a return's dialog keeps the faults that it opened with, which matter only to a new order" {
  screen = each("/recalls", "/faults/1")
  (is_ticked, is_waiting) = each((true, false), (false, false), (true, true))
  play(() => {
    (lena, ann) = send_first_three()
    record_pump_fault(lena)
    _ = lena.send(Server.faults.record(dry_pump(2, "09:10", "09:10")))
    tab = lena.open_tab(screen)
    tab.click("Mark returned: load 3")
    correct_fault(lena, 2, report => { report.description = "Bleach" })
    if is_waiting { decide_on(lena, [3], :rewash) }
    wait(2s)
    expect tab.texts(css("dialog .reports li")) == [
      "Fault 1: Pump dry Dosing · Compartment 1 · Mar 1, 9:07 AM to 9:13 AM",
      "Fault 2: Pump dry Dosing · Compartment 2 · Mar 1, 9:10 AM to 9:10 AM",
    ]
    if is_ticked { tab.click(box) }
    tab.type("Reason", "Stained")
    tab.click("Mark it returned")
    load = load_of(ann, 3)
    expect load.away_on == if is_ticked and not is_waiting { some(1) } else { none }
    expect load.status == if is_waiting { :to_rewash } else { :held }
  })
}

test "a ticked return is saved if its fault only got shorter, and the load then goes back in" {
  play(() => {
    (lena, ann) = send_first_three()
    record_pump_fault(lena)
    tab = lena.open_tab("/recalls")
    tab.click("Mark returned: load 3")
    tab.type("Reason", "Stained")
    tab.click(box)
    correct_fault(lena, 1, report => { report.during.end = clock("09:08") })
    wait(2s)
    tab.click("Mark it returned")
    expect [3, 4, 5].map(number => load_of(ann, number).status) == [:to_rewash, :washed, :washed]

    board = engineer("ed").open_tab("/")
    expect board.has_text(css(".queue li"), "Ready to go in")
    expect board.count(css(".queue button")) == 0
    floor = ann.open_tab("/")
    floor.click("Feed load 3 back in")
    expect rows(floor, ".log", 7)[0].contains("Rewash of #3")
    expect ann.open_tab("/loads/21").has_text(css(".summary"), "Rewash of load 3")
    expect ann.open_tab("/loads/3").has_text(css(".summary"), "Rewashed as load 21")
  })
}

test "a ticked return that's made as a fault is saved is refused, unless it came first" {
  play(() => {
    ((lena, ann), ed) = (send_first_three(), engineer("ed"))
    replies = race(2, i => match i {
      0 => lena.post_call(Server.sending.mark_returned(3, 1, "Stained", wash_again: true))
      else => ed.post_call(Server.faults.record(dry_pump(1, "09:07", "09:13")))
    })

    if replies[0].status() == 200 {
      expect waiting(ann) == [3] and recalled(ann).is_empty()
    } else {
      expect replies[0].contains("Load 3 is held by fault 1")
      expect waiting(ann).is_empty() and recalled(ann) == [3]
    }
  })
}

test "the box starts unticked each time, and an unticked return orders nothing" {
  play(() => {
    (lena, ann) = send_first_three()
    tab = lena.open_tab("/deliveries/1")
    tab.click("Mark returned: load 2")
    tab.click(box)
    tab.type("Reason", "Stained")
    if each(false, true) { tab.click("Cancel") } else { tab.reload() }
    number = each(2, 3)
    tab.click("Mark returned: load {number}")
    expect not tab.is_checked(box)
    tab.type("Reason", "Ticked by mistake")
    tab.click("Mark it returned")
    expect is_ready(ann, number) and waiting(ann).is_empty()
  })
}

test "a ticked return of a load that's already waiting orders no second rewash" {
  play(() => {
    (lena, ann) = send_first_three()
    tab = lena.open_tab("/loads/1")
    wash_again(tab, "The hotel phoned")
    tab.visit("/recalls")
    tab.click("Mark returned: load 1")
    return_ticked(tab, "Stained")
    expect tab.is_visible("Nothing is to recall.") and waiting(ann) == [1]
    tab.visit("/loads/1")
    expect tab.texts(css(".decisions li > *"))
      == ["Rewash ordered by lena, Mar 1, 10:00 AM", "The hotel phoned"]
  })
}

test "a return stays saved when its rewash is taken back, and any fault holds the load again" {
  play(() => {
    (lena, ann) = send_first_three()
    was = each(Status.washed, Status.held, Status.released)
    if was != :washed { record_pump_fault(lena) }
    if was == :released { decide_on(lena, [3], :release) }
    shown = lena.send(Server.holds.reports_holding(3))
    lena.send(Server.sending.mark_returned(3, 1, "Stained", wash_again: true, shown: shown))
    expect waiting(ann) == [3]
    take_back_decision(lena, 3)
    file = ann.send(Server.load_file.open(3))
    expect file.load.status == if was == :washed { :washed } else { :held }
    expect file.load.away_on is none and file.outings[0].return_made?.reason == "Stained"
  })
}

test "an operator's return can't order a rewash, but is saved if the lead has ordered one" {
  play(() => {
    (lena, ann) = send_first_three()
    for (screen, button) in [
      ("/loads/2", "Mark returned"),
      ("/deliveries/1", "Mark returned: load 2"),
    ] {
      tab = ann.open_tab(screen)
      tab.click(button)
      expect tab.count(box) == 0 and tab.has_text(css("dialog"), "ask the shift lead")
    }

    expect ann.send(Server.sending.mark_returned(2, 1, "Stained", wash_again: true)) fails e
      and e.message == "Only the shift lead can release a load or order a rewash."
    expect load_of(ann, 2).away_on == 1 and waiting(ann).is_empty()

    lena.send(Server.rewashing.order(2, "Stained"))
    ann.send(Server.sending.mark_returned(2, 1, "Stained", wash_again: true))
    expect load_of(ann, 2).away_on is none and load_of(ann, 2).decisions == 1
  })
}

test "a return and its rewash are both saved or neither is, even if the server crashes" {
  play(() => {
    (lena, ann) = send_first_three()
    reply = simulate(
      () => lena.post_call(Server.sending.mark_returned(2, 1, "Stained", wash_again: true))
    )
    load = load_of(ann, 2)
    if reply.end == :status(200) { expect load.away_on is none }
    expect load.status == if load.away_on is none { :to_rewash } else { :washed }
  })
}

test "when a ticked return and a plain one are made at once, just one is saved" {
  play(() => {
    (lena, ann) = send_first_three()
    crew = [lena, ann]
    replies = race(
      2,
      i => crew[i].post_call(Server.sending.mark_returned(2, 1, "Back", wash_again: i == 0)),
    )
    expect replies.count(reply => reply.status() == 200) == 1
    expect load_of(ann, 2).status == if replies[0].status() == 200 { :to_rewash } else { :washed }
  })
}
