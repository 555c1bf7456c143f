import calls
import test_tabs { css }
import server/scenarios { wait }
import ./faults
import ./helpers/actions { relabel, strike }
import ./helpers/clocks { clock, wait_until }
import ./helpers/crew { engineer, lead, operator }
import ./helpers/facts { dry_pump, towels }
import ./helpers/logs { run_morning }
import ./helpers/queries { report_of }
import ./helpers/screens { rows }
import ./load_corrections
import ./loads
import ./main { play }

with scenarios

test "the log has loads and faults by time, with what was corrected still showing" with test_tabs {
  play(() => {
    (ann, ed) = (operator("ann"), engineer("ed"))
    run_morning(ann, 4)
    relabel(ann, 1, towels("Elm", 14.0))
    strike(ann, 4)
    _ = ann.send(Server.load_corrections.add_missed(Details { at: clock("09:58"), linen: none }))
    _ = ed.send(Server.faults.record(dry_pump(1, "10:03", "10:04")))
    tab = ed.open_tab("/")
    expect rows(tab, ".log", 7) == [
      "#4 | 10:06 AM | Alder Entered twice | Towels | 44.0 | Struck out | ann",
      "#3 | 10:04 AM | Cedar | Towels | 43.0 | Held | ann",
      "Fault 1 | 10:03 AM | Pump dry Compartment 1 · Mar 1, 10:03 AM to 10:04 AM | Dosing |  | Fault | ed",
      "#2 | 10:02 AM | Birch | Towels | 42.0 | Held | ann",
      "#1 | 10:00 AM | Elm Was Alder, 41.0 kg | Towels | 14.0 | Washing | ann",
      "#5 | 9:58 AM | Empty pocket Added later, at 10:06 AM |  |  | Empty | ann",
    ]
    tab.type("Search the log", "birch")
    wait(1s)
    expect tab.texts(css(".log tbody a")) == ["#2"]
  })
}

test "loads with the very same time are in one order in the log and on the strip" with test_tabs {
  play(() => {
    ann = operator("ann")
    for _ in 0..11 {
      _ = ann.send(Server.load_corrections.add_missed(Details { at: clock("08:00"), linen: none }))
    }

    tab = ann.open_tab("/")
    newest_first = List.filled_by(11, i => "#{11 - i}")
    expect tab.texts(css(".log tbody a")) == newest_first
      and tab.texts(css(".pocket .tag")) == newest_first
  })
}

test "a handover starts a fresh log, but a fault still reaches the last shift's loads"
    with test_tabs {
  play(() => {
    lena = lead()
    run_morning(lena, 14)
    wait_until(clock("14:00"))
    tab = lena.open_tab("/")
    tab.click("Hand over")
    tab.type("Note for the next shift (optional)", "Watch the alkali")
    tab.click("Start the next shift")
    expect tab.is_visible("Shift 2, since Mar 1, 2:00 PM")
      and tab.is_visible("Handover from lena: Watch the alkali")
    expect tab.is_visible("Nothing has been logged in this shift.")
      and tab.count(css("a.pocket")) == 12

    _ = lena.send(Server.faults.record(dry_pump(3, "10:05", "10:09")))
    wait(2s)
    expect tab.texts(css(".alert.danger")) == ["3 loads held: 126.0 kg waiting for the shift lead"]
    expect tab.texts(css(".log tbody a")) == ["Fault 1"]
    tab.click("Shifts")
    tab.click("Shift 1: Mar 1, 10:00 AM to 2:00 PM")
    expect tab.count(css(".log tbody a")) == 15 and tab.count(css(".log .badge.danger")) == 3
  })
}

test "only the lead hands over, and each shift only once" {
  play(() => {
    (lena, ann) = (lead(), operator("ann"))
    run_morning(ann, 1)
    handover = Server.shifts.hand_over(Seen.of(1), "")
    expect ann.send(handover) fails e and e.message == "Only the shift lead can hand over a shift."
    lena.send(handover)
    expect lena.send(handover) fails e and e.message == "That shift has already been handed over."
  })
}

test "if nobody hands over for a day, the next load starts a shift" {
  play(() => {
    ann = operator("ann")
    for pause in [0s, 23h, 2h] {
      wait(pause)
      _ = ann.send(Server.loads.record(towels("Alder")))
    }

    expect ann.send(Server.shifts.one(1)).loads.map(logged => logged.load.number) == [1, 2]
    expect ann.send(Server.shifts.one(2)).loads.map(logged => logged.load.number) == [3]
  })
}

test "a fault that was struck out before it had ended isn't in later shifts" {
  play(() => {
    lena = lead()
    for _ in 0..2 {
      _ = lena.send(Server.faults.record(dry_pump(3, "08:00", none)))
    }

    lena.send(Server.faults.strike_out(2, Seen.of(report_of(lena, 2)), "Entered twice"))
    wait(8h)
    lena.send(Server.shifts.hand_over(Seen.of(1), ""))
    expect lena.send(Server.shifts.one(1)).faults.map(logged => logged.number) == [1, 2]
    expect lena.send(Server.shifts.one(2)).faults.map(logged => logged.number) == [1]
  })
}
