// When the clocks go back, an hour comes round twice, and a night shift works through both.
import test_tabs { BrowserTab, open_blank_tab }
import time
import server/scenarios
import ./helpers/clocks { move_tablet_clock, on_tablet, wait_until }
import ./helpers/crew { lead }
import ./helpers/facts { towels }
import ./helpers/queries { details_of, held_numbers, report_of }
import ./helpers/screens { begin_fault, sign_in_by_form }
import ./load_corrections { Details }
import ./main { play }
import ./shifts

with scenarios, test_tabs

fn moment(text: Str) -> Moment { time.parse(text) else panic("not a time") }

fn lead_in(zone: Str) -> BrowserTab {
  tab = open_blank_tab()
  tab.set_time_zone(zone)
  tab.visit("/")
  sign_in_by_form(tab, "lena", "a-password")
  tab
}

test "a fault from 2:12 to 2:15 holds the load that was there, whichever time round that was" {
  set_time_limit(2m)
  play(() => {
    lena = lead()
    for offset in ["+02:00", "+01:00"] {
      missed = Details { at: moment("2026-10-25T02:10:00{offset}"), linen: towels("Alder") }
      _ = lena.send(Server.load_corrections.add_missed(missed))
    }

    tab = lead_in("Europe/Berlin")
    begin_fault(tab, "1 · Pre-wash", "02:12")
    tab.type("From", "2026-10-25T02:12")
    tab.type("Until", "2026-10-25T02:15")
    tab.click("Record fault")
    expect held_numbers(lena) == [1, 2]
  })
}

test "an Until is the first time round while the second is still to come" {
  set_time_limit(2m)
  play(() => {
    wait_until(moment("2027-04-04T02:30:00+11:00"))
    tab = lead_in("Australia/Sydney")
    begin_fault(tab, "1 · Pre-wash", "02:12")
    tab.type("Until", "2027-04-04T02:15")
    tab.click("Record fault")
    expect report_of(lead(), 1).during.end?.round_down(1m) == moment("2027-04-04T02:15:00+11:00")
  })
}

test "the server's clock says whether an Until's second time round has come, and not the device's" {
  set_time_limit(2m)
  offset = each("+11:00", "+10:00")
  play(() => {
    wait_until(moment("2027-04-04T02:30:00{offset}"))
    tab = lead_in("Australia/Sydney")
    move_tablet_clock(each(-1h, 1h))
    on_tablet(() => {
      begin_fault(tab, "1 · Pre-wash", "02:12")
      tab.type("Until", "2027-04-04T02:15")
      tab.click("Record fault")
    })

    expect report_of(lead(), 1).during.end?.round_down(1m) == moment("2027-04-04T02:15:00{offset}")
  })
}

// Types a time, and says which time round it was if the form asks.
fn give(tab: BrowserTab, field: Str, typed: Str, is_second: Bool) {
  tab.type(field, typed)
  box = "“{field}” is after the clocks went back"
  if tab.is_visible(box) and tab.is_checked(box) != is_second { tab.click(box) }
}

test "every time on every form can be either time round" {
  set_time_limit(5m)

  // The first minute that's repeated, the last, and one where the clocks go back half an hour.
  (zone, typed, summer, winter) = each(
    ("Europe/Berlin", "2026-10-25T02:00", "+02:00", "+01:00"),
    ("America/New_York", "2026-11-01T01:59", "-04:00", "-05:00"),
    ("Australia/Lord_Howe", "2026-04-05T01:45", "+11:00", "+10:30"),
  )
  play(() => {
    (lena, tab) = (lead(), lead_in(zone))
    for round, is_second in [true, false, true] {
      meant = moment("{typed}:00{if is_second { winter } else { summer }}")
      is_new = round == 0

      if is_new { begin_missed_pocket(tab) } else { begin_correction(tab, "/loads/1") }
      give(tab, "Went in at", typed, is_second)
      tab.click(if is_new { "Add to the log" } else { "Save correction" })
      expect details_of(lena, 1).at == meant

      if is_new {
        begin_fault(tab, "1 · Pre-wash", "02:12")
      } else {
        begin_correction(tab, "/faults/1")
      }

      for field in ["From", "Until"] { give(tab, field, typed, is_second) }
      tab.click(if is_new { "Record fault" } else { "Save correction" })
      during = report_of(lena, 1).during
      expect during.start == meant and during.end == meant + 1m - 1us

      begin_correction(tab, "/shifts/1", button: "Correct its start")
      give(tab, "Started at", typed, is_second)
      tab.click("Save correction")
      expect lena.send(Server.shifts.one(1)).start.facts.at == meant
    }
  })
}

fn begin_missed_pocket(tab: BrowserTab) {
  tab.click("Add a missed load")
  tab.click("There was linen in it")
}

fn begin_correction(tab: BrowserTab, screen: Str, button: Str = "Correct") {
  tab.visit(screen)
  tab.click(button)
  tab.type("Reason", "The clocks went back")
}

test "no form asks about a time that comes round just once" {
  set_time_limit(2m)
  play(() => {
    tab = lead_in("Europe/Berlin")
    tab.click("Record a fault")
    for typed in ["2026-10-25T01:59", "2026-10-25T03:00", "2026-03-29T01:59", "2026-03-29T03:00"] {
      for field in ["From", "Until"] { tab.type(field, typed) }
      expect tab.value("Until") == typed and not tab.screen().contains("clocks went back")
    }
  })
}
