// A form's times come from the server's clock, whatever the device's says.
import test_tabs { css }
import server/scenarios { wait }
import ./helpers/actions { deliver, run_out }
import ./helpers/clocks { clock, move_tablet_clock, on_tablet, wait_until }
import ./helpers/crew { engineer }
import ./helpers/facts { towels }
import ./helpers/logs { send_first_three }
import ./helpers/queries { held_numbers, report_of }
import ./helpers/screens { begin_fault }
import ./loads
import ./main { play }

with scenarios, test_tabs

test "a fault that's set to now holds the load that's there, on a slow or a fast tablet" {
  play(() => {
    ((_, ann), ed) = (send_first_three(), engineer("ed"))
    move_tablet_clock(each(-5m, 5m))
    tab = ed.open_tab("/")
    on_tablet(() => {
      tab.click("Record a fault")
      expect tab.value("From") == "2027-03-01T10:00"
      tab.click("Cancel")
      begin_fault(tab, "1 · Pre-wash", "09:50")
      tab.click("Set it to now")
      expect tab.value("Until") == "2027-03-01T10:00"
      expect tab.texts(css(".preview")) == ["This touches 4 loads, for Birch Hospital."]
      tab.click("Record fault")
    })

    expect held_numbers(ann) == [17, 18, 19, 20]
    run_out(ann)
    expect deliver(ann, [20]) fails e and e.message == "Load 20 is held, so nothing was sent."
  })
}

test "a missed load opens at the server's time, on a slow or a fast tablet" {
  play(() => {
    tab = send_first_three().1.open_tab("/")
    move_tablet_clock(each(-5m, 5m))
    on_tablet(() => tab.click("Add a missed load"))
    expect tab.value("Went in at") == "2027-03-01T10:00"
  })
}

test "a typed Until is saved as typed, and a correction that was left open is set to now" {
  play(() => {
    ((_, ann), ed) = (send_first_three(), engineer("ed"))
    move_tablet_clock(each(0m, -5m, 5m))
    tab = ed.open_tab("/")
    on_tablet(() => {
      begin_fault(tab, "1 · Pre-wash", "09:50")
      tab.type("Until", "2027-03-01T09:55")
      tab.click("Record fault")
      tab.visit("/faults/1")
      tab.click("Correct")
    })

    expect held_numbers(ann) == [17, 18, 19]
    move_tablet_clock(-10m)
    wait_until(clock("10:03"))
    _ = ann.send(Server.loads.record(towels("Birch Hospital")))
    wait_until(clock("10:04"))
    on_tablet(() => {
      tab.click("Set it to now")
      expect tab.value("Until") == "2027-03-01T10:04"
      tab.type("Reason", "It went on longer")
      tab.click("Save correction")
    })

    expect held_numbers(ann) == [17, 18, 19, 20, 21]
  })
}

test "a fault isn't saved with its old Until while the server's time is on its way" {
  play(() => {
    (lena, _) = send_first_three()
    tab = lena.open_tab("/")
    begin_fault(tab, "1 · Pre-wash", "09:50")
    if each(false, true) { tab.type("Until", "2027-03-01T09:55") }
    tab.set_network(:late_request(3s), only: "this_minute")
    tab.click("Set it to now")
    tab.click("Record fault")
    expect tab.is_visible("Wait for the time to be filled in.")
    tab.set_network(:ok)
    wait(10s)
    expect held_numbers(lena).is_empty() and tab.value("Until") == "2027-03-01T10:00"
    expect not tab.is_visible("Wait for the time to be filled in.")
    tab.click("Record fault")
    expect held_numbers(lena) == [17, 18, 19, 20]
  })
}

test "an Until that's typed while the server's time is on its way is saved as typed" {
  play(() => {
    (lena, _) = send_first_three()
    tab = lena.open_tab("/")
    begin_fault(tab, "1 · Pre-wash", "09:50")
    tab.set_network(:late_request(3s), only: "this_minute")
    tab.click("Set it to now")
    tab.type("Until", "2027-03-01T09:55")
    tab.set_network(:ok)
    wait(10s)
    tab.click("Record fault")
    expect report_of(lena, 1).during.end?.round_down(1m) == clock("09:55")
  })
}
