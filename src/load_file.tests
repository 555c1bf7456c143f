import test_tabs { css }
import server/scenarios
import ./faults
import ./helpers/clocks { clock, wait_until }
import ./helpers/crew { engineer, operator }
import ./helpers/facts { dry_pump }
import ./helpers/logs { hold_three, run_morning, send_first_three }
import ./helpers/queries { details_of, held_numbers, numbers_inside }
import ./load_corrections { Details }
import ./main { play }

with scenarios, test_tabs

test "a load's screen shows when it was in each compartment, and where it met a fault" {
  play(() => {
    _ = hold_three()
    tab = engineer("ed").open_tab("/loads/3")
    expect tab.texts(css(".summary")) == ["Held by Fault 1 · Towels, 43.0 kg · Compartment 12"]
    stops = tab.texts(css(".stops li"))
    expect stops.size == 12
      and stops[0] == "1 Pre-wash 10:04:30 AM to 10:06:30 AM"
      and stops[11] == "12 Finish since 10:26:30 AM"
    expect tab.texts(css(".faulty")) == ["3 Main wash 10:08:30 AM to 10:10:30 AM Fault 1: Dosing"]
    expect not tab.is_visible("Correct") and not tab.is_visible("Release")
    tab.visit("/loads/1")
    expect tab.texts(css(".stops li")).last() == "12 Finish 10:22:30 AM to 10:24:30 AM"
    tab.visit("/loads/99")
    expect tab.is_visible("There's no load 99.")
  })
}

test "a correction keeps the original visible, with who changed it and why" {
  play(() => {
    ann = operator("ann")
    run_morning(ann, 2)
    (tab, went_in) = (operator("bo").open_tab("/loads/1"), details_of(ann, 1).at)
    tab.click("Correct")
    tab.type("Its weight (kg)", "14")
    tab.type("Reason", "Misread the scale")
    tab.click("Save correction")
    expect tab.texts(css(".history li > *")) == [
      "Recorded by ann, Mar 1, 10:00 AM",
      "Alder, Towels, 41.0 kg. In on Mar 1 at 10:00:30 AM",
      "Corrected by bo, Mar 1, 10:02 AM",
      "Alder, Towels, 14.0 kg. In on Mar 1 at 10:00:30 AM",
      "Misread the scale",
    ]
    expect tab.count(css(".history del")) == 1 and details_of(ann, 1).at == went_in

    tab.click("Strike out")
    tab.type("Reason", "Entered twice")
    tab.click("Strike it out")
    expect tab.count(css(".history del")) == 2 and not tab.is_visible("Correct")
  })
}

test "an operator who tries to strike out a held load is told to ask the lead" {
  play(() => {
    _ = hold_three()
    tab = operator("ann").open_tab("/loads/1")
    tab.click("Strike out")
    tab.type("Reason", "The van is waiting")
    tab.click("Strike it out")
    expect tab.has_text(css("dialog"), "That would lift a hold, which only the shift lead can do.")
  })
}

test "an operator adds a load that was missed" {
  play(() => {
    ann = operator("ann")
    run_morning(ann, 2)
    tab = ann.open_tab("/")
    tab.click("Add a missed load")
    tab.type("Went in at", "2027-03-01T10:01")
    tab.type("Whose linen", "Dogwood")
    tab.type("Its weight (kg)", "30")
    tab.click("Add to the log")
    expect numbers_inside(ann) == [2, 3, 1]
    expect tab.texts(css(".pocket"))[1] == "#3 Dogwood Sheets 30.0 kg"
  })
}

test "a stay or a fault that goes past midnight shows both of its days" {
  play(() => {
    (lena, ann) = send_first_three()
    midnight = clock("00:00") + 24h
    wait_until(midnight + 11m)
    _ = ann.send(Server.load_corrections.add_missed(Details { at: midnight + 10m, linen: none }))
    expect ann.open_tab("/loads/20").texts(css(".stops li span"))[0]
      == "9:57:00 AM to 12:10:00 AM on Mar 2"

    var overnight = dry_pump(1, "23:55", none)
    overnight.during.end = midnight + 5m
    _ = lena.send(Server.faults.record(overnight))
    expect held_numbers(ann) == [20]
    expect ann.open_tab("/faults/1")
      .is_visible("Dosing · Compartment 1 · Mar 1, 11:55 PM to Mar 2, 12:05 AM")
  })
}

test "the address of a fault or a shift that isn't there says so, and leads back to the tunnel" {
  play(() => {
    (lena, _) = send_first_three()
    for kind in ["fault", "shift"] {
      tab = lena.open_tab("/{kind}s/9")
      expect tab.is_visible("There's no {kind} 9.")
      tab.click("Go to the tunnel")
      expect tab.address() == "/"
    }
  })
}
