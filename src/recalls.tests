import test_tabs { BrowserTab, css }
import server/scenarios { wait }
import ./faults
import ./helpers/actions { decide_on, deliver, relabel, return_from, take_back_decision }
import ./helpers/crew { engineer }
import ./helpers/facts { dry_pump, towels }
import ./helpers/logs { record_pump_fault, rewash_load_three, send_first_three }
import ./helpers/queries { held_numbers, load_of, recalled }
import ./helpers/screens { begin_fault }
import ./main { play }
import ./tracing

with scenarios, test_tabs

// Each customer's heading, and then all the rows, without the buttons that some people have.
fn listing(tab: BrowserTab) -> List<Text> {
  cells = tab.texts(css(".recalls tbody :is(td, th):not(:has(button))"))
  tab.texts(css(".recalls h3")) + cells.chunks(7).map(row => row.join(" | "))
}

const load_three: List<Text> = [
  "Harbor Hotel 1 load, 50.0 kg",
  "#3 | Delivery 1 | Mar 1, 10:00 AM | Towels | 50.0 | Held | Fault 1",
]

test "a fault that's found after a delivery recalls the loads that have left" {
  play(() => {
    (lena, ann) = send_first_three()
    (tab, floor) = (engineer("ed").open_tab("/"), ann.open_tab("/"))
    expect floor.count(css(".recall")) == 0
    begin_fault(tab, "1 · Pre-wash", "09:07")
    tab.type("Until", "2027-03-01T09:13")
    expect tab.texts(css(".preview"))
      == ["This touches 3 loads, for Harbor Hotel and Birch Hospital. 1 load is away."]
    tab.click("Record fault")
    wait(2s)
    expect held_numbers(ann) == [3, 4, 5]
    expect floor.texts(css(".recall")) == ["1 load to recall: 50.0 kg that has to come back"]
    floor.click(css(".recall"))
    tab.visit("/faults/1")
    expect listing(floor) == load_three and listing(tab) == load_three

    decide_on(lena, [3], :release)
    wait(2s)
    expect floor.is_visible("Nothing is to recall.") and listing(tab).is_empty()
    take_back_decision(lena, 3)
    wait(2s)
    expect listing(floor) == load_three
  })
}

test "a load that's ordered rewashed is to recall until it's returned" {
  play(() => {
    (lena, ann) = send_first_three()
    record_pump_fault(lena)
    decide_on(lena, [3], :rewash)
    expect listing(ann.open_tab("/recalls"))[1..]
      == ["#3 | Delivery 1 | Mar 1, 10:00 AM | Towels | 50.0 | To rewash | Fault 1"]
    return_from(ann, 3, 1)
    expect recalled(ann).is_empty() and ann.open_tab("/").count(css(".recall")) == 0
  })
}

test "a fault on an earlier trip doesn't recall the rewash" {
  play(() => {
    (lena, ann) = rewash_load_three()
    _ = deliver(ann, [21])
    second = lena.send(Server.faults.record(dry_pump(1, "09:07", "09:07")))
    file = ann.send(Server.tracing.fault_file(second))
    expect file.loads.map(load => load.number) == [3]
    expect file.recalls.is_empty() and recalled(ann).is_empty()
  })
}

test "a recall has the customer, kind and weight that were sent" {
  play(() => {
    (lena, ann) = send_first_three()
    relabel(lena, 3, Linen { ..towels("Birch Hospital", 45.0), kind: each(:towels, :sheets) })
    record_pump_fault(lena)
    for screen in ["/recalls", "/faults/1"] { expect listing(ann.open_tab(screen)) == load_three }
    expect ann.open_tab("/").has_text(css(".recall"), "1 load to recall: 50.0 kg")
  })
}

test "a release that lapses recalls a load that was sent on it" {
  play(() => {
    (lena, ann) = send_first_three()
    record_pump_fault(lena)
    decide_on(lena, [3, 4], :release)
    _ = deliver(ann, [4])
    expect recalled(ann).is_empty()
    relabel(lena, 4, towels("Elm"))
    expect recalled(ann) == [4]
  })
}

test "recalls go by customer from A to Z, however each was written, and a fault has just its own" {
  play(() => {
    (lena, ann) = send_first_three()
    relabel(ann, 4, towels("harbor  HOTEL", 42.5))
    relabel(ann, 5, towels("birch hospital"))
    wait(5m)
    _ = (deliver(ann, [4]), deliver(ann, [5]))
    record_pump_fault(lena)
    _ = lena.send(Server.faults.record(dry_pump(1, "09:04", "09:07")))
    expect listing(ann.open_tab("/recalls")) == [
      "birch hospital 1 load, 50.0 kg",
      "Harbor Hotel 3 loads, 142.5 kg",
      "#5 | Delivery 3 | Mar 1, 10:05 AM | Towels | 50.0 | Held | Fault 1",
      "#2 | Delivery 1 | Mar 1, 10:00 AM | Towels | 50.0 | Held | Fault 2",
      "#3 | Delivery 1 | Mar 1, 10:00 AM | Towels | 50.0 | Held | Fault 1, Fault 2",
      "#4 | Delivery 2 | Mar 1, 10:05 AM | Towels | 42.5 | Held | Fault 1",
    ]
    expect ann.open_tab("/faults/2").texts(css(".recalls h3")) == ["Harbor Hotel 2 loads, 100.0 kg"]
    expect ann.open_tab("/").has_text(css(".recall"), "4 loads to recall: 192.5 kg")
  })
}

test "each row has a button that marks its own load returned, but not for an engineer" {
  play(() => {
    (lena, ann) = send_first_three()
    _ = (deliver(ann, [4]), deliver(ann, [5]))
    record_pump_fault(lena)
    screen = each("/recalls", "/faults/1")
    expect engineer("ed").open_tab(screen).count(css(".recalls tbody button")) == 0
    tab = ann.open_tab(screen)
    expect tab.count(css(".recalls tbody button")) == 3
    tab.click("Mark returned: load 4")
    expect tab.is_visible("Is load 4 back from delivery 2?") and not tab.is_visible("Wash it again")
    tab.type("Reason", "Recalled")
    tab.click("Mark it returned")
    expect recalled(ann) == [5, 3] and load_of(ann, 4).status == :held
    expect tab.count(css(".recalls tbody button")) == 2 and tab.count(css("dialog")) == 0
  })
}

test "someone who is overtaken in returning the last recall is told so" {
  play(() => {
    (lena, ann) = send_first_three()
    record_pump_fault(lena)
    tab = lena.open_tab(each("/recalls", "/faults/1"))
    tab.click("Mark returned: load 3")
    expect tab.is_visible("Wash it again")
    return_from(ann, 3, 1)
    wait(2s)
    tab.type("Reason", "Recalled")
    tab.click("Mark it returned")
    expect tab.has_text(css("dialog"), "Load 3 has already been returned from delivery 1.")
  })
}
