// A table that's sorted by time has its loads by time and then by number, or exactly the reverse.
import test_tabs { BrowserTab, css }
import server/scenarios
import ./faults { clock, dry_pump }
import ./load_corrections { Details }
import ./loads { towels }
import ./main { play }
import ./sending { send_first_three }

with scenarios, test_tabs

// The loads, from the top.
fn entries(tab: BrowserTab, table: Str) -> List<Text> {
  tab.texts(css("{table} tbody a")).filter(link => link.starts_with("#"))
}

test "loads that share a time go by number in the log, the holds and a fault's loads" {
  play(() => {
    (lena, _) = send_first_three()
    for _ in 0..3 {
      missed = Details { at: clock("09:59"), linen: towels("Birch Hospital") }
      _ = lena.send(Server.load_corrections.add_missed(missed))
    }

    _ = lena.send(Server.faults.record(dry_pump(1, "09:58", "09:59")))
    (screen, table, heading) = each(
      ("/", ".log", "Time"),
      ("/holds", ".loads", "Went in"),
      ("/faults/1", ".loads", "Went in"),
    )
    tab = lena.open_tab(screen)
    tab.click(heading)
    expect entries(tab, table).reversed()[..4] == ["#23", "#22", "#21", "#20"]
    expect entries(tab, table).size == if screen == "/" { 23 } else { 4 }
    tab.click(heading)
    expect entries(tab, table)[..4] == ["#23", "#22", "#21", "#20"]
  })
}
