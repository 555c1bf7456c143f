// A release covers only the facts that the lead was shown.
import calls
import test_tabs { css }
import server/scenarios { TestClient, wait }
import ./faults
import ./helpers/actions { correct_fault, decide_on, fault_correction, look_at, relabel }
import ./helpers/clocks { clock }
import ./helpers/crew { engineer, operator }
import ./helpers/facts { dry_pump, towels }
import ./helpers/logs { hold_three, run_hotel_hour }
import ./helpers/queries { held_numbers, report_of }
import ./helpers/races { race }
import ./helpers/screens { rows }
import ./holds
import ./main { play }

with scenarios, test_tabs

fn release_both() -> TestClient {
  lena = run_hotel_hour()
  expect held_numbers(lena) == [1, 2]
  decide_on(lena, [1, 2], :release)
  lena
}

test "a longer fault holds its released loads again, and a shorter one doesn't" {
  play(() => {
    (lena, ed) = (release_both(), engineer("ed"))
    correct_fault(ed, 1, report => { report.during.end = clock("09:03") })
    expect held_numbers(lena).is_empty()
    correct_fault(ed, 1, report => { report.during.end = clock("09:07") })
    expect held_numbers(lena) == [1, 2, 3]
    expect lena.open_tab("/").texts(css(".alert.danger"))
      == ["3 loads held: 150.0 kg waiting for the shift lead"]
  })
}

test "a reworded fault holds its released loads until the lead releases them again" {
  play(() => {
    (lena, ed) = (release_both(), engineer("ed"))
    correct_fault(ed, 1, report => { report.description = "Pump dry" })
    expect held_numbers(lena) == [1, 2]
    expect correct_fault(ed, 1, report => { report.description = "Pump low" }) fails e
      and e.message.starts_with("That would lift a hold")

    decide_on(lena, [1, 2], :release)
    expect held_numbers(lena).is_empty()
    for number in [1, 2] {
      expect lena.open_tab("/loads/{number}").texts(css(".decisions li"))
        == ["Released by lena, Mar 1, 10:00 AM Cleared of fault 1"; 2]
    }
  })
}

test "a release doesn't outlast a change to a fault's wording, or to its kind" {
  play(() => {
    (lena, ed) = (hold_three(), engineer("ed"))
    decide_on(lena, [1, 2, 3], :release)
    correct_fault(ed, 1, report => { report.description = "Alkali pump dry" })
    expect held_numbers(ed) == [1, 2, 3]
    decide_on(lena, [1, 2, 3], :release)
    correct_fault(ed, 1, report => { report.kind = :temperature })
    expect held_numbers(ed) == [1, 2, 3]
  })
}

test "a release outlasts a wrong time on its fault, even if the load is released again meanwhile" {
  play(() => {
    (lena, ed) = (hold_three(), engineer("ed"))
    decide_on(lena, [1, 2, 3], :release)
    right = report_of(ed, 1)
    correct_fault(ed, 1, report => { report.during.start = clock("10:07") })
    _ = ed.send(Server.faults.record(dry_pump(1, "10:01", "10:01")))
    expect held_numbers(ed) == [1]
    decide_on(lena, [1], :release)
    correct_fault(ed, 1, report => { report = right })
    expect held_numbers(ed).is_empty()
  })
}

test "a released load is held again for another customer, but not for capitals or a weight" {
  play(() => {
    (lena, ann) = (release_both(), operator("ann"))
    relabel(ann, 1, towels("Birch Hospital"))
    relabel(ann, 2, towels("harbor hotel", 48.0))
    expect held_numbers(lena) == [1]
    expect rows(lena.open_tab("/"), ".totals", 8)[0]
      == "Birch Hospital | – | – | 50.0 | – | 50.0 | – | –"
  })
}

test "the lead is shown a fault's wording and times, and is stopped if it's reworded meanwhile" {
  play(() => {
    (lena, ed) = (run_hotel_hour(), engineer("ed"))
    office = lena.open_tab("/loads/1")
    office.click("Release")
    correct_fault(ed, 1, report => { report.description = "Pump dry" })
    wait(2s)
    expect office.texts(css("dialog li"))
      == ["Fault 1: Pump low Dosing · Compartment 1 · Mar 1, 9:01 AM to 9:04 AM"]
    office.click("Release 1 load")
    expect office.has_text(css("dialog"), "Load 1 has changed since you chose it")
    expect held_numbers(lena) == [1, 2]
  })
}

test "a fault that's reworded as a load is released holds it, whichever is saved first" {
  play(() => {
    (lena, ed) = (run_hotel_hour(), engineer("ed"))
    seen = look_at(lena, [1])
    rewording = fault_correction(ed, 1, report => { report.description = "Pump dry" })
    replies = race(2, i => match i {
      0 => lena.post_call(Server.holds.decide(seen, :release, ""))
      else => ed.post_call(rewording)
    })

    expect replies[0].status() == 200 or replies[0].contains("has changed since you chose it")
    expect replies[1].status() == 200 and held_numbers(lena) == [1, 2]
  })
}
