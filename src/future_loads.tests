// Everyone is warned of loads whose times are in the future, since a fault can miss them.
import test_tabs { BrowserTab, css }
import server/scenarios { move_clock, wait }
import ./faults { clock, run_hotel_hour, wait_until }
import ./load_corrections { details_of, move_to }
import ./loads { towels }
import ./main { play }
import ./people { engineer, operator }

with scenarios, test_tabs

// Returns the warning on the board, or in its dialog, once the page has caught up.
fn warning(tab: BrowserTab, within: Str = "main >") -> List<Text> {
  wait(3s)
  tab.texts(css("{within} .future"))
}

test "the board and the fault form warn of future loads until their times are corrected" {
  play(() => {
    (_, ann, ed) = (run_hotel_hour(), operator("ann"), engineer("ed"))
    move_clock(1h)
    _ = ann.send(Server.loads.record(towels("Harbor Hotel")))
    move_clock(-1h)
    wait_until(clock("10:03"))
    _ = ann.send(Server.loads.record(towels("Harbor Hotel")))
    expect details_of(ann, 22).at.round_down(1m) == clock("11:00")

    (floor, workshop, correcting) = (ann.open_tab("/"), ed.open_tab("/"), ed.open_tab("/faults/1"))
    workshop.click("Record a fault")
    correcting.click("Correct")
    both = "2 loads have times in the future: #21, #22. Faults can miss them until their times are corrected."
    expect warning(floor) == [both]
    for tab in [workshop, correcting] { expect warning(tab, "dialog") == [both] }

    move_to(ann, 21, clock("10:00"))
    expect warning(floor)
      == ["1 load has a time in the future: #22. Faults can miss it until its time is corrected."]
    move_to(ann, 22, clock("10:03"))
    expect warning(floor).is_empty() and warning(workshop, "dialog").is_empty()
  })
}
