import test_tabs { BrowserTab, css, open_blank_tab }
import server/scenarios { TestClient, becomes_true, wait }
import ./board
import ./helpers/actions { correct_fault, decide_on, fault_correction, move_to }
import ./helpers/clocks { clock, wait_until }
import ./helpers/crew { engineer, lead, operator }
import ./helpers/facts { dry_pump, towels }
import ./helpers/logs { hold_three, run_morning, run_two_loads }
import ./helpers/queries { held_numbers, report_of }
import ./helpers/screens { begin_fault, sign_in_by_form }
import ./holds
import ./load_corrections { Details }
import ./loads
import ./main { play }
import ./sample
import ./tracing

with scenarios

fn held_inside(viewer: TestClient) -> List<Int> {
  inside = viewer.send(Server.board.compartments())
  inside.filter(load => load?.status == :held).filter_map(load => load?.number).sorted()
}

fn fill_in_fault(tab: BrowserTab, start: Str, end: Str) {
  begin_fault(tab, "3 · Main wash", start)
  tab.type("Until", "2027-03-01T{end}")
}

// Load 1 was in compartment 3 from 10:04:30 to 10:06:30, load 2 until 10:08:30, and then load 3.
// The engineer is in Berlin, an hour ahead.
test "a backdated fault holds its loads at once, even one that's already out" with test_tabs {
  play(() => {
    ann = operator("ann")
    run_morning(ann, 13)
    (floor, _, tab) = (ann.open_tab("/"), engineer("ed"), open_blank_tab())
    tab.set_time_zone("Europe/Berlin")
    tab.visit("/faults")
    sign_in_by_form(tab, "ed", "a-password")
    expect tab.is_visible("No fault has been recorded.")
    fill_in_fault(tab, "11:05", "11:08")
    expect tab.texts(css(".preview")) == ["This touches 3 loads, for Alder, Birch, and Cedar."]
    tab.click("Record fault")
    expect becomes_true(
      2s,
      () => floor.texts(css(".pocket.held"))
        == ["#3 Held Cedar Towels 43.0 kg", "#2 Held Birch Towels 42.0 kg"],
    )
    tab.visit("/faults")
    expect tab.is_visible("3 loads for Alder, Birch, and Cedar") and tab.is_visible("3 held")
    expect tab.has_text(css(".faults"), "to 11:08")
  })
}

test "a fault that's still going on holds each load of linen that reaches it" {
  play(() => {
    ann = operator("ann")
    run_morning(ann, 3)
    _ = engineer("ed").send(Server.faults.record(dry_pump(2, "10:04", none)))
    expect held_inside(ann) == [1, 2]
    for _ in 0..3 { _ = ann.send(Server.loads.record_empty()) }
    expect held_inside(ann) == [1, 2, 3]
  })
}

test "times that can't be right are explained" with test_tabs {
  play(() => {
    tab = engineer("ed").open_tab("/faults")
    fill_in_fault(tab, "08:30", "08:00")
    tab.click("Record fault")
    expect tab.has_text(css("dialog"), "A fault can't end before it starts.")
    tab.type("Until", "2027-03-01T18:00")
    tab.click("Record fault")
    expect tab.is_visible("That time hasn't come yet.")
    tab.type("From", "2017-03-01T08:00")
    tab.click("Record fault")
    expect tab.is_visible("That's over a year ago. Check the date.")
  })
}

test "a fault that's typed with last year's date is refused" with test_tabs {
  play(() => {
    tab = engineer("ed").open_tab("/faults")
    fill_in_fault(tab, "08:00", "08:30")
    tab.type("From", "2026-03-01T08:00")
    tab.type("Until", "2026-03-01T08:30")
    tab.click("Record fault")
    expect tab.is_visible("That's over a year ago. Check the date.")
  })
}

test "an operator can't record a fault" with test_tabs {
  play(() => {
    ann = operator("ann")
    expect not ann.open_tab("/faults").is_visible("Record a fault")
    expect ann.send(Server.faults.record(dry_pump(3, "08:00", none))) fails e
      and e.message == "Only an engineer or the shift lead can record or correct a fault."
  })
}

// ## Corrections

test "everyone is warned of a fault until it's fixed, and then later loads pass" with test_tabs {
  play(() => {
    (ann, ed) = (operator("ann"), engineer("ed"))
    run_morning(ann, 3)
    _ = ed.send(Server.faults.record(dry_pump(2, "10:04", none)))
    floor = ann.open_tab("/")
    expect floor.texts(css(".alert.warning")) == ["Compartment 2: Pump dry, since Mar 1, 10:04 AM"]
    expect floor.texts(css(".place.faulty")) == ["2 Fault"]

    ed.open_tab("/faults/1").click("It's fixed now")
    expect becomes_true(2s, () => floor.count(css(".alert.warning, .place.faulty")) == 0)
    wait(1m)
    _ = ann.send(Server.loads.record_empty())
    expect held_numbers(ann) == [1, 2]
    expect ed.send(Server.faults.mark_fixed(1, Seen.of(dry_pump(2, "10:04", none)))) fails e
      and e.message == "That fault has already ended."
  })
}

test "an engineer lengthens a fault, which holds more, and the original stays visible"
    with test_tabs {
  play(() => {
    _ = hold_three()
    tab = engineer("ed").open_tab("/faults/1")
    tab.click("Correct")
    tab.type("Until", "2027-03-01T10:11")
    tab.type("Reason", "Checked the pump's counter")
    tab.click("Save correction")
    expect tab.texts(css(".loads .badge")) == ["Held"; 4]
    expect tab.texts(css(".history del"))
      == ["Pump dry · Dosing · Compartment 3 · Mar 1, 10:05 AM to 10:09 AM"]
    expect tab.texts(css(".history span"))
      == ["Pump dry · Dosing · Compartment 3 · Mar 1, 10:05 AM to 10:11 AM"]
  })
}

test "rewording a fault that was marked fixed keeps its exact end" with test_tabs {
  play(() => {
    ed = engineer("ed")
    _ = ed.send(Server.faults.record(dry_pump(2, "08:00", none)))
    tab = ed.open_tab("/faults/1")
    wait(20s)
    tab.click("It's fixed now")
    fixed = report_of(ed, 1)
    wait(1s)
    tab.click("Correct")
    tab.type("What was wrong", "Alkali pump dry")
    tab.type("Reason", "Which pump")
    tab.click("Save correction")
    expect report_of(ed, 1) == Fault { ..fixed, description: "Alkali pump dry" }
  })
}

test "only the lead can shorten or strike out a fault that's holding loads" {
  play(() => {
    (lena, ed) = (hold_three(), engineer("ed"))
    was = report_of(ed, 1)
    shorter = Fault { ..was, during: Span { ..was.during, start: clock("10:07") } }
    shorten = fault_correction(ed, 1, report => { report = shorter })
    expect ed.send(shorten) fails e and e.message.starts_with("That would lift a hold")
    expect ed.send(Server.faults.strike_out(1, Seen.of(was), "False alarm")) fails e
      and e.message.starts_with("That would lift a hold")

    _ = lena.send(shorten)
    expect held_numbers(ed) == [2, 3]
    expect lena.send(Server.faults.strike_out(1, Seen.of(was), "False alarm")) fails e
      and e.code == "changed_elsewhere"
    lena.send(Server.faults.strike_out(1, Seen.of(shorter), "False alarm"))
    expect held_numbers(ed).is_empty()
  })
}

test "the list counts only what's still held, and a struck fault touches nothing" with test_tabs {
  play(() => {
    lena = hold_three()
    decide_on(lena, [1], :release)
    _ = lena.send(Server.faults.record(dry_pump(5, "10:00", none)))
    tab = lena.open_tab("/faults/2")
    tab.click("Strike out")
    tab.type("Reason", "False alarm")
    tab.click("Strike it out")
    expect tab.is_visible("It touched no linen.")
    tab.visit("/faults")
    expect tab.texts(css(".faults .badge")) == ["Struck out", "2 held"]
    expect tab.is_visible("3 loads for Alder, Birch, and Cedar")
    tab.visit("/")
    expect tab.count(css(".alert.warning, .place.faulty")) == 0
  })
}

// ## The last minute

test "an Until that's set to now holds the load that's there, but not the next" with test_tabs {
  play(() => {
    (ann, tab) = (operator("ann"), engineer("ed").open_tab("/"))
    run_two_loads(ann)
    wait_until(clock("10:03") + 35s)
    begin_fault(tab, "1 · Pre-wash", "10:01")
    tab.click("Set it to now")
    expect tab.texts(css(".preview")) == ["This touches 2 loads, for Harbor Hotel and Birch."]
    tab.click("Record fault")
    expect tab.texts(css(".alert.danger")) == ["2 loads held: 90.0 kg waiting for the shift lead"]
    wait_until(clock("10:03") + 50s)
    _ = ann.send(Server.loads.record(towels("Cedar")))
    expect held_numbers(ann) == [1, 2]
  })
}

test "a typed Until covers all of its minute and none of the next, and shows as it was typed"
    with test_tabs {
  (start, end, last_held) =
    each(("10:01", "10:03", 2), ("10:01", "10:02", 1), ("10:03", "10:03", 2))
  play(() => {
    (ann, ed) = (operator("ann"), engineer("ed"))
    run_two_loads(ann)
    wait_until(clock("10:20"))
    on_the_minute = Details { at: clock("10:04"), linen: towels("Cedar") }
    _ = ann.send(Server.load_corrections.add_missed(on_the_minute))
    tab = ed.open_tab("/faults")
    begin_fault(tab, "1 · Pre-wash", start)
    tab.type("Until", "2027-03-01T{end}")
    expect tab.has_text(css(".preview"), "This touches {last_held} load")
    tab.click("Record fault")
    expect held_numbers(ann) == [1, 2][..last_held]
    expect tab.is_visible("Dosing · Compartment 1 · Mar 1, {start} AM to {end} AM")
  })
}

test "an engineer ends an ongoing fault by correcting its Until to now" with test_tabs {
  play(() => {
    (ann, ed) = (operator("ann"), engineer("ed"))
    run_two_loads(ann)
    wait_until(clock("10:03") + 10s)
    _ = ed.send(Server.faults.record(dry_pump(1, "10:01", none)))
    expect held_numbers(ann) == [1, 2]
    wait_until(clock("10:03") + 35s)
    tab = ed.open_tab("/faults/1")
    tab.click("Correct")
    tab.click("Set it to now")
    tab.type("Reason", "Refilled")
    tab.click("Save correction")
    expect tab.is_visible("Dosing · Compartment 1 · Mar 1, 10:01 AM to 10:03 AM")
    expect held_numbers(ann) == [1, 2]
  })
}

test "a fault that was marked fixed misses a later load of that minute, even once it's reworded"
    with test_tabs {
  play(() => {
    (ann, ed) = (operator("ann"), engineer("ed"))
    wait_until(clock("10:00"))
    _ = ann.send(Server.loads.record(towels("Harbor Hotel", 50.0)))
    wait_until(clock("10:02"))
    _ = ed.send(Server.faults.record(dry_pump(1, "10:01", none)))
    tab = ed.open_tab("/faults/1")
    wait_until(clock("10:03") + 2s)
    tab.click("It's fixed now")
    wait_until(clock("10:03") + 5s)
    _ = ann.send(Server.loads.record(towels("Birch", 40.0)))
    expect held_numbers(ann) == [1]

    wait_until(clock("10:20"))
    tab.click("Correct")
    tab.type("What was wrong", "Alkali pump dry")
    tab.type("Reason", "Which pump")
    expect tab.texts(css(".preview")) == ["This touches 1 load, for Harbor Hotel."]
    tab.click("Save correction")
    expect tab.is_visible("Fault 1: Alkali pump dry")
    expect held_numbers(ann) == [1]
  })
}

// The page has to send that end back to the microsecond, or the server takes it for another one.
test "a fault that covers a whole minute can be reworded, and keeps its end over a restart"
    with test_tabs {
  play(() => {
    ed = engineer("ed")
    _ = ed.send(Server.faults.record(dry_pump(1, "08:00", "08:10")))
    tab = ed.open_tab("/faults/1")
    tab.click("Correct")
    tab.type("What was wrong", "Alkali pump dry")
    tab.type("Reason", "Which pump")
    tab.click("Save correction")
    scenarios.kill()
    scenarios.start([])
    saved = report_of(ed, 1)
    expect saved.description == "Alkali pump dry" and saved.during.end == clock("08:11") - 1us
  })
}

// The sample's second fault ends at exactly 08:38:00, as faults in older logs do.
test "an end that was saved on the minute covers that minute only if it's given again"
    with test_tabs {
  is_given_again = each(false, true)
  play(() => {
    lead().send(Server.sample.load())
    ed = engineer("ed")
    tab = ed.open_tab("/faults/2")
    _ = lead()
      .send(Server.load_corrections.add_missed(Details { at: clock("08:38") + 30s, linen: none }))
    tab.click("Correct")
    tab.type("What was wrong", "Alkali pump dry")
    if is_given_again { tab.type("Until", "2027-03-01T08:38") }
    touched = if is_given_again { 9 } else { 8 }
    expect tab.has_text(css(".preview"), "This touches {touched} loads")
    tab.type("Reason", "Checked")
    tab.click("Save correction")
    expect tab.is_visible("Fault 2: Alkali pump dry")
    expect ed.send(Server.tracing.fault_file(2)).loads.size == touched
  })
}

// ## Two faults on one load

test "only the lead can end a fault's hold, even on loads that another fault holds" {
  play(() => {
    (lena, ed) = (lead(), engineer("ed"))
    run_two_loads(lena)
    wait_until(clock("10:20"))
    dosing = dry_pump(1, "10:01", "10:05")
    _ = ed.send(Server.faults.record(dosing))
    _ = ed.send(Server.faults.record(Fault { ..dosing, kind: :other }))
    was = report_of(ed, 1)
    expect ed.send(Server.faults.strike_out(1, Seen.of(was), "False alarm")) fails e
      and e.message.starts_with("That would lift a hold")
    expect correct_fault(ed, 1, report => { report.during.end = clock("10:02") }) fails e
      and e.message.starts_with("That would lift a hold")

    water = ed.send(fault_correction(ed, 1, report => { report.kind = :water }))
    expect report_of(ed, 1).kind == :water
    lena.send(Server.faults.strike_out(1, Seen.of(water), "False alarm"))
    held = lena.send(Server.holds.held())
    expect held.map(load => load.number) == [1, 2]
    for load in held { expect load.holds.map(cause => cause.fault) == [2] }
  })
}

// The first fault holds both loads whenever load 2 went in. The second misses it after 10:03.
test "an operator can't move a load out of one fault, even if another still holds it" {
  play(() => {
    (ann, ed) = (operator("ann"), engineer("ed"))
    run_two_loads(ann)
    wait_until(clock("10:20"))
    _ = ed.send(Server.faults.record(dry_pump(1, "10:01", none)))
    _ = ed.send(Server.faults.record(dry_pump(1, "10:01", "10:03")))
    expect move_to(ann, 2, clock("10:04")) fails e
      and e.message.starts_with("That would lift a hold")
    move_to(ann, 2, clock("10:02"))
  })
}
