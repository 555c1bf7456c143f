import test_tabs { BrowserTab, css, open_blank_tab }
import time
import server/scenarios { TestClient, becomes_true, wait }
import ../share/linen { Linen }
import ../share/span { Span }
import ../share/washer { Compartment }
import ./account { sign_in_by_form }
import ./board
import ./loads { towels }
import ./main { play }
import ./people { engineer, operator }

with scenarios

// A time on the day that every scene is set, such as "10:04".
pub fn clock(text: Str) -> Moment { time.parse("2027-03-01T{text}:00Z") else panic("not a time") }

pub fn wait_until(at: Moment) { wait(at - Clock.now()) }

// Feeds a load every two minutes: load 1 at 10:00:30, load 2 at 10:02:30, and so on. Load n weighs
// 40 + n kg. They're for Alder, Birch and Cedar in turn.
pub fn run_morning(feeder: TestClient, count: Int) {
  customers = ["Alder", "Birch", "Cedar"]
  for i in 0..count {
    wait_until(clock("10:00") + 30s + 2m * i)
    _ = feeder.send(Server.loads.record(towels(customers[i % 3], linen.Kilos.units(410 + 10 * i))))
  }
}

pub fn dry_pump(compartment: Compartment, start: Str, end: Str?) -> Fault {
  during = Span { start: clock(start), end: end.map(text => clock(text)) }
  Fault { compartment, kind: :dosing, description: "Pump dry", during }
}

fn held_inside(viewer: TestClient) -> List<Int> {
  inside = viewer.send(Server.board.compartments())
  inside.filter(load => load?.status == :held).filter_map(load => load?.number).sorted()
}

fn fill_in_fault(tab: BrowserTab, start: Str, end: Str) {
  tab.click("Record a fault")
  tab.type("Compartment", "3 · Main wash")
  tab.type("Kind", "Dosing")
  tab.type("What was wrong", "Pump dry")
  tab.type("From", "2027-03-01T{start}")
  tab.type("Until", "2027-03-01T{end}")
}

// Load 1 was in compartment 3 from 10:04:30 to 10:06:30, and load 2 until 10:08:30. The engineer is
// in Berlin, an hour ahead.
test "a backdated fault holds its loads at once, even one that's already out" with test_tabs {
  play(() => {
    ann = operator("ann")
    run_morning(ann, 13)
    (floor, _, tab) = (ann.open_tab("/"), engineer("ed"), open_blank_tab())
    tab.set_time_zone("Europe/Berlin")
    tab.visit("/faults")
    sign_in_by_form(tab, "ed", "a-password")
    expect tab.is_visible("No fault has been recorded.")
    fill_in_fault(tab, "11:05", "11:08")
    expect tab.texts(css(".preview")) == ["This touches 2 loads, for Alder and Birch."]
    tab.click("Record fault")
    expect becomes_true(
      2s,
      () => floor.texts(css(".pocket.held")) == ["#2 Held Birch Towels 42.0 kg"],
    )
    tab.visit("/faults")
    expect tab.is_visible("2 loads for Alder and Birch") and tab.is_visible("2 held")
  })
}

test "a fault that's still going on holds each load of linen that reaches it" {
  play(() => {
    ann = operator("ann")
    run_morning(ann, 3)
    _ = engineer("ed").send(Server.faults.record(dry_pump(2, "10:04", none)))
    expect held_inside(ann) == [1, 2]
    for _ in 0..3 { _ = ann.send(Server.loads.record_empty()) }
    expect held_inside(ann) == [1, 2, 3]
  })
}

test "times that can't be right are explained" with test_tabs {
  play(() => {
    tab = engineer("ed").open_tab("/faults")
    fill_in_fault(tab, "08:30", "08:00")
    tab.click("Record fault")
    expect tab.has_text(css("dialog"), "A fault can't end before it starts.")
    tab.type("Until", "2027-03-01T18:00")
    tab.click("Record fault")
    expect tab.is_visible("That time hasn't come yet.")
    tab.type("From", "2017-03-01T08:00")
    tab.click("Record fault")
    expect tab.is_visible("That's over a year ago. Check the date.")
  })
}

test "an operator can't record a fault" with test_tabs {
  play(() => {
    ann = operator("ann")
    expect not ann.open_tab("/faults").is_visible("Record a fault")
    expect ann.send(Server.faults.record(dry_pump(3, "08:00", none))) fails e
      and e.message == "Only an engineer or the shift lead can record or correct a fault."
  })
}
