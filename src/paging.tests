// A table may be in pages, but it mustn't hide a row, even as other people make it shorter.
import calls { Seen }
import test_tabs { BrowserTab, css }
import server/scenarios { wait }
import ./faults
import ./helpers/actions { strike }
import ./helpers/crew { lead }
import ./helpers/facts { dry_pump, towels }
import ./helpers/logs { send_first_three }
import ./helpers/screens { begin_fault }
import ./loads
import ./main { play }
import ./shifts

with scenarios, test_tabs

// Counts the different rows that someone can reach by turning a table's pages.
fn reachable_rows(tab: BrowserTab, table: Str) -> Int {
  next = css("{table} ~ * [aria-label='Next page']")
  var found = Set<Text>()
  loop {
    for row in tab.texts(css("{table} tbody tr")) { _ = found.add(row) }
    if tab.count(next) == 0 or tab.is_disabled(next) { return found.size }
    tab.click(next)
  }
}

test "every row of every table can be reached, whatever the size of its pages" {
  set_time_limit(5m)
  (page_size, left) = (each(10, 25, 50), each(10, 11, 25, 26))
  play(() => {
    lena = lead()
    for number in 1..=27 { _ = lena.send(Server.loads.record(towels("Hotel {number}"))) }
    _ = lena.send(Server.faults.record(dry_pump(1, "08:00", none)))

    // The log keeps its struck loads, and has the fault too.
    tables = [
      (lena.open_tab("/holds"), ".loads", left),
      (lena.open_tab("/faults/1"), ".loads", left),
      (lena.open_tab("/shifts/1"), ".totals", left),
      (lena.open_tab("/shifts/1"), ".log", 28),
    ]
    for (tab, table, _) in tables { tab.type(css("{table} ~ * select"), "{page_size}") }
    for number in left + 1..=27 { strike(lena, number) }
    wait(5s)
    for (tab, table, count) in tables { expect reachable_rows(tab, table) == count }
  })
}

// The number in each link of a list, such as 7 for "Fault 7: Pump dry".
fn numbers_listed(tab: BrowserTab) -> List<Int> {
  tab.texts(css("main .list a")).filter_map(link => link.cut(':').0.cut(' ').1?.to_int())
}

test "the faults are listed 50 at a time, the newest first" {
  play(() => {
    (lena, _) = send_first_three()
    tab = lena.open_tab("/faults")
    begin_fault(tab, "12 · Finish", "09:00")
    tab.type("Until", "2027-03-01T09:05")
    expect tab.texts(css(".preview")) == ["No linen was in that compartment then."]
    tab.click("Record fault")
    for _ in 2..=51 {
      _ = lena.send(Server.faults.record(dry_pump(12, "09:00", "09:05")))
    }

    wait(2s)
    newest = List.filled_by(50, i => 51 - i)
    expect numbers_listed(tab) == newest
    tab.click("Older faults")
    expect numbers_listed(tab) == [1] and tab.is_visible("No linen touched")
    tab.click("Newest faults")
    expect numbers_listed(tab) == newest
  })
}

test "the shifts are listed 60 at a time, the newest first" {
  play(() => {
    (lena, _) = send_first_three()
    for shift in 1..=60 { lena.send(Server.shifts.hand_over(Seen.of(shift), "")) }
    (tab, newest) = (lena.open_tab("/shifts"), List.filled_by(60, i => 61 - i))
    expect numbers_listed(tab) == newest
    tab.click("Older shifts")
    expect numbers_listed(tab) == [1]
    tab.click("Newest shifts")
    expect numbers_listed(tab) == newest
  })
}
