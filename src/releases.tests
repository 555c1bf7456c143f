// A release covers only the facts that the lead was shown.
import calls { Edit }
import test_tabs { css }
import server/scenarios { TestClient, wait }
import ../share/fault { Fault }
import ./faults
import ./helpers/actions { decide_on, look_at, relabel }
import ./helpers/clocks { clock }
import ./helpers/crew { engineer, operator }
import ./helpers/facts { towels }
import ./helpers/logs { run_hotel_hour }
import ./helpers/queries { held_numbers, report_of }
import ./helpers/races { race }
import ./helpers/screens { rows }
import ./holds
import ./main { play }

with scenarios, test_tabs

fn correct_fault(member: TestClient, change: fn(edit Fault)) {
  was = report_of(member, 1)
  var report = copy was
  change(edit report)
  _ = member.send(Server.faults.correct(1, Edit.of(was, report), "Checked"))
}

fn release_both() -> TestClient {
  lena = run_hotel_hour()
  expect held_numbers(lena) == [1, 2]
  decide_on(lena, [1, 2], :release)
  lena
}

test "a longer fault holds its released loads again, and a shorter one doesn't" {
  play(() => {
    (lena, ed) = (release_both(), engineer("ed"))
    correct_fault(ed, report => { report.during.end = clock("09:03") })
    expect held_numbers(lena).is_empty()
    correct_fault(ed, report => { report.during.end = clock("09:07") })
    expect held_numbers(lena) == [1, 2, 3]
    expect lena.open_tab("/").texts(css(".alert.danger"))
      == ["3 loads held: 150.0 kg waiting for the shift lead"]
  })
}

test "a reworded fault holds its released loads until the lead releases them again" {
  play(() => {
    (lena, ed) = (release_both(), engineer("ed"))
    correct_fault(ed, report => { report.description = "Pump dry" })
    expect held_numbers(lena) == [1, 2]
    expect correct_fault(ed, report => { report.description = "Pump low" }) fails e
      and e.message.starts_with("That would lift a hold")

    decide_on(lena, [1, 2], :release)
    expect held_numbers(lena).is_empty()
    for number in [1, 2] {
      expect lena.open_tab("/loads/{number}").texts(css(".decisions li"))
        == ["Released by lena, Mar 1, 10:00 AM Cleared of fault 1"; 2]
    }
  })
}

test "a released load is held again for another customer, but not for capitals or a weight" {
  play(() => {
    (lena, ann) = (release_both(), operator("ann"))
    relabel(ann, 1, towels("Birch Hospital"))
    relabel(ann, 2, towels("harbor hotel", 48.0))
    expect held_numbers(lena) == [1]
    expect rows(lena.open_tab("/"), ".totals", 8)[0]
      == "Birch Hospital | – | – | 50.0 | – | 50.0 | – | –"
  })
}

test "the lead is shown a fault's wording and times, and is stopped if it's reworded meanwhile" {
  play(() => {
    (lena, ed) = (run_hotel_hour(), engineer("ed"))
    office = lena.open_tab("/loads/1")
    office.click("Release")
    correct_fault(ed, report => { report.description = "Pump dry" })
    wait(2s)
    expect office.texts(css("dialog li"))
      == ["Fault 1: Pump low Dosing · Compartment 1 · Mar 1, 9:01 AM to 9:04 AM"]
    office.click("Release 1 load")
    expect office.has_text(css("dialog"), "Load 1 has changed since you chose it")
    expect held_numbers(lena) == [1, 2]
  })
}

test "a fault that's reworded as a load is released holds it, whichever is saved first" {
  play(() => {
    (lena, ed) = (run_hotel_hour(), engineer("ed"))
    (seen, was) = (look_at(lena, [1]), report_of(ed, 1))
    reworded = Edit.of(was, Fault { ..was, description: "Pump dry" })
    replies = race(2, i => match i {
      0 => lena.post_call(Server.holds.decide(seen, :release, ""))
      else => ed.post_call(Server.faults.correct(1, reworded, "Checked"))
    })

    expect replies[0].status() == 200 or replies[0].contains("has changed since you chose it")
    expect replies[1].status() == 200 and held_numbers(lena) == [1, 2]
  })
}
