// A table that's sorted by time has its loads by time and then by number, or exactly the reverse.
import test_tabs { BrowserTab, css }
import server/scenarios { wait }
import ./faults
import ./helpers/actions { deliver, run_out }
import ./helpers/clocks { clock }
import ./helpers/crew { lead }
import ./helpers/facts { dry_pump, towels }
import ./helpers/logs { record_pump_fault, send_first_three }
import ./load_corrections { Details }
import ./main { play }

with scenarios, test_tabs

// The loads, from the top.
fn entries(tab: BrowserTab, table: Str) -> List<Text> {
  tab.texts(css("{table} tbody a")).filter(link => link.starts_with("#"))
}

test "loads that share a time go by number in the log, the holds and a fault's loads" {
  play(() => {
    (lena, _) = send_first_three()
    for _ in 0..3 {
      missed = Details { at: clock("09:59"), linen: towels("Birch Hospital") }
      _ = lena.send(Server.load_corrections.add_missed(missed))
    }

    _ = lena.send(Server.faults.record(dry_pump(1, "09:58", "09:59")))
    (screen, table, heading) = each(
      ("/", ".log", "Time"),
      ("/holds", ".loads", "Went in"),
      ("/faults/1", ".loads", "Went in"),
    )
    tab = lena.open_tab(screen)
    tab.click(heading)
    expect entries(tab, table).reversed()[..4] == ["#23", "#22", "#21", "#20"]
    expect entries(tab, table).size == if screen == "/" { 23 } else { 4 }
    tab.click(heading)
    expect entries(tab, table)[..4] == ["#23", "#22", "#21", "#20"]
  })
}

test "the lead's ticks stay with their loads when the holds are sorted" {
  play(() => {
    (lena, _) = send_first_three()
    _ = lena.send(Server.faults.record(dry_pump(1, "09:50", "09:59")))
    tab = lena.open_tab("/holds")
    tab.click(css(".loads tbody tr:first-child input"))
    for _ in 0..2 { tab.click("Went in") }
    tab.click("Release")
    expect tab.has_text(css("dialog"), "50.0 kg in #17, held by:")
  })
}

table Place     | screen: Str | table: Str | heading: Str {
  board         | "/"         | ".log"     | "Time"
  shift         | "/shifts/1" | ".log"     | "Time"
  holds         | "/holds"    | ".loads"   | "Went in"
  fault_loads   | "/faults/1" | ".loads"   | "Went in"
  fault_recalls | "/faults/1" | ".recalls" | "Sent"
  recalls       | "/recalls"  | ".recalls" | "Sent"
}

// There are few minutes and vans to choose from, so that ties are common.
type Turn = Int where 0 <= it <= 2
data Lot { minute: Turn, van: Turn }
type Lots = List<Lot> where 4 <= it.size <= 11

test "every table that sorts by time goes by time and then by number, or exactly the reverse" (
  place: Place,
  lots: Lots,
) {
  set_time_limit(5m)
  play(() => {
    lena = lead()
    for lot in lots {
      missed = Details { at: clock("08:00") + 1m * lot.minute, linen: towels("Alder") }
      _ = lena.send(Server.load_corrections.add_missed(missed))
    }

    run_out(lena)
    numbers = List.filled_by(lots.size, i => i + 1)
    for van in 0..=2 {
      wait(1s)
      aboard = numbers.filter(number => lots[number - 1].van == van)
      if not aboard.is_empty() { _ = deliver(lena, aboard.reversed()) }
    }

    _ = lena.send(Server.faults.record(dry_pump(1, "08:00", "08:02")))
    var oldest_first = numbers.sorted_by(number => {
      lot = lots[number - 1]
      (if place.heading == "Sent" { lot.van } else { lot.minute }, number)
    })

    if place.table == ".log" {
      oldest_first.extend(List.filled_by(12, i => lots.size + i + 1))
    }

    tab = lena.open_tab(place.screen)
    for expected in [copy oldest_first, oldest_first.reversed()] {
      tab.click(css("{place.table} th button", text: place.heading))
      expect entries(tab, place.table) == expected.map(number => "#{number}")
    }
  })
}

test "the log, filtered to what's held, is still newest first" {
  play(() => {
    (lena, _) = send_first_three()
    record_pump_fault(lena)
    tab = lena.open_tab("/")
    tab.click("Filter by Status")
    tab.click(css("main .row label", text: "Held 3"))
    expect entries(tab, ".log") == ["#5", "#4", "#3"]
  })
}
