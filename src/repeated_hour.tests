// When the clocks go back, an hour comes round twice, and a night shift works through both.
import test_tabs { BrowserTab, open_blank_tab }
import time
import server/scenarios
import ./account { sign_in_by_form }
import ./faults { begin_fault }
import ./holds { held_numbers }
import ./load_corrections { Details }
import ./loads { towels }
import ./main { play }
import ./people { lead }

with scenarios, test_tabs

fn moment(text: Str) -> Moment { time.parse(text) else panic("not a time") }

fn lead_in(zone: Str) -> BrowserTab {
  tab = open_blank_tab()
  tab.set_time_zone(zone)
  tab.visit("/")
  sign_in_by_form(tab, "lena", "a-password")
  tab
}

test "a fault from 2:12 to 2:15 holds the load that was there, whichever time round that was" {
  set_time_limit(2m)
  play(() => {
    lena = lead()
    for offset in ["+02:00", "+01:00"] {
      missed = Details { at: moment("2026-10-25T02:10:00{offset}"), linen: towels("Alder") }
      _ = lena.send(Server.load_corrections.add_missed(missed))
    }

    tab = lead_in("Europe/Berlin")
    begin_fault(tab, "1 · Pre-wash", "02:12")
    tab.type("From", "2026-10-25T02:12")
    tab.type("Until", "2026-10-25T02:15")
    tab.click("Record fault")
    expect held_numbers(lena) == [1, 2]
  })
}
