// A table may be in pages, but it mustn't hide a row, even as other people make it shorter.
import test_tabs { BrowserTab, css }
import server/scenarios { wait }
import ./faults
import ./helpers/actions { strike }
import ./helpers/crew { lead }
import ./helpers/facts { dry_pump, towels }
import ./loads
import ./main { play }

with scenarios, test_tabs

// Counts the different rows that someone can reach by turning a table's pages.
fn reachable_rows(tab: BrowserTab, table: Str) -> Int {
  next = css("{table} ~ * [aria-label='Next page']")
  var found = Set<Text>()
  loop {
    for row in tab.texts(css("{table} tbody tr")) { _ = found.add(row) }
    if tab.count(next) == 0 or tab.is_disabled(next) { return found.size }
    tab.click(next)
  }
}

test "every row of every table can be reached, whatever the size of its pages" {
  set_time_limit(5m)
  (page_size, left) = (each(10, 25, 50), each(10, 11, 25, 26))
  play(() => {
    lena = lead()
    for number in 1..=27 { _ = lena.send(Server.loads.record(towels("Hotel {number}"))) }
    _ = lena.send(Server.faults.record(dry_pump(1, "08:00", none)))

    // The log keeps its struck loads, and has the fault too.
    tables = [
      (lena.open_tab("/holds"), ".loads", left),
      (lena.open_tab("/faults/1"), ".loads", left),
      (lena.open_tab("/shifts/1"), ".totals", left),
      (lena.open_tab("/shifts/1"), ".log", 28),
    ]
    for (tab, table, _) in tables { tab.type(css("{table} ~ * select"), "{page_size}") }
    for number in left + 1..=27 { strike(lena, number) }
    wait(5s)
    for (tab, table, count) in tables { expect reachable_rows(tab, table) == count }
  })
}
