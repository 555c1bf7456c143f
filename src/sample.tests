import test_tabs { BrowserTab, css, open_blank_tab, open_tab }
import server/scenarios { TestClient, wait }
import ./helpers/actions { relabel }
import ./helpers/crew { lead, operator }
import ./helpers/facts { towels }
import ./helpers/queries { held_numbers, recalled }
import ./helpers/screens { sign_in_by_form }
import ./main { play }
import ./rewashing

with scenarios, test_tabs

test "the lead loads the sample shift, but only into an empty log" {
  play(() => {
    lena = lead()
    tab = lena.open_tab("/")
    tab.click("Load a sample shift")
    tab.click("Load it")
    expect held_numbers(lena) == [39, 40, 41, 42, 43, 44, 45]
    expect tab.count(css(".pocket.held")) == 3 and tab.is_visible("Feed load 38 back in")
    expect recalled(lena) == [39, 40] and tab.has_text(css(".recall"), "2 loads to recall")
    tab.visit("/deliveries")
    expect tab.texts(css(".dockets a")) == [
      "Delivery 3: Riverside Spa",
      "Delivery 2: St. Anne's Hospital",
      "Delivery 1: Harbor Hotel",
    ]
    tab.visit("/faults/1")
    expect tab.texts(css(".loads .badge")) == ["Released", "Rewashed", "Rewashed"]
    expect lena.send(Server.sample.load()) fails e
      and e.message == "The sample can only go into an empty log."
  })
}

test "the README's example traces the dry pump to its held loads and recalls" {
  play(() => {
    tab = open_tab("/")
    sign_in_by_form(tab, "lena", "a-password")
    for button in ["Load a sample shift", "Load it"] { tab.click(button) }
    expect tab.texts(css(".alert.danger b")) == ["2 loads to recall:", "7 loads held:"]

    for link in ["Faults", "Fault 2: Detergent pump ran dry"] { tab.click(link) }
    expect tab.texts(css(".loads a[href^='/loads/']")) == List.filled_by(8, i => "#{38 + i}")
    expect tab.texts(css(".loads .badge")) == ["To rewash"] + List.filled(7, Text("Held"))
    expect tab.texts(css(".recalls h3")) == ["Riverside Spa 2 loads, 100.0 kg"]
    expect tab.texts(css(".recalls a[href^='/deliveries/']")) == ["Delivery 3"; 2]

    tab.click("Mark returned: load 39")
    tab.type("Reason", "Collected")
    for target in ["Wash it again", "Mark it returned"] { tab.click(target) }
    expect tab.texts(css(".recalls a[href^='/loads/']")) == ["#40"]
    tab.click("Tunnel")
    expect tab.is_visible("Feed load 39 back in")
  })
}

test "an operator can't load the sample" {
  play(() => {
    ann = operator("ann")
    expect not ann.open_tab("/").is_visible("Load a sample shift")
    expect ann.send(Server.sample.load()) fails e and e.kind is :forbidden
  })
}

test "no figure is cut off, on a phone, a tablet or a laptop" {
  set_time_limit(2m)
  play(() => {
    lena = lead()
    lena.send(Server.sample.load())
    tab = lena.open_tab("/")
    for width in [390, 820, 1280] {
      tab.resize(width, 900)
      for part in ["html", ".totals", ".log"] { expect not tab.overflows_horizontally(css(part)) }
    }

    screens = [
      ("/deliveries", ".ready"), ("/deliveries", ".stocks"), ("/deliveries/3", ".sent"),
      ("/recalls", ".recalls > div"), ("/faults/2", ".loads"),
    ]
    for (screen, table) in screens {
      tab.visit(screen)
      for width in [390, 768, 820, 1024, 1280] {
        tab.resize(width, 900)
        for part in ["html", table] { expect not tab.overflows_horizontally(css(part)) }
      }
    }
  })
}

// Each screen, its table, and how many of the sample's loads that has.
const tablet_tables: List<(Text, Text, Int)> = [
  ("/deliveries", ".ready", 10),
  ("/holds", ".loads", 7),
  ("/recalls", ".recalls > div", 2),
  ("/deliveries/3", ".sent", 6),
]

// The sample is loaded when dates and times are at their longest. A touch screen has larger text.
fn sample_on_a_tablet() -> (TestClient, BrowserTab) {
  wait(24h * 23 + 4h)
  lena = lead()
  lena.send(Server.sample.load())
  lena.open_tab("/").close()  // This signs her browser in.
  tab = open_blank_tab(browser: "lena")
  if each(false, true) { tab.add_touch_screen() }
  tab.resize(768, 1024)
  (lena, tab)
}

// Whether the cells of a table's row are side by side, and no taller than a button.
fn is_one_line(tab: BrowserTab, row: Str) -> Bool {
  cells = tab.bounding_boxes(css("{row} > *"))
  cells.size >= 5 and cells.all(cell => cell.y == cells[0].y and 20.0 < cell.height < 60.0)
}

test "on an upright tablet, each load has one row under one line of headings" {
  set_time_limit(2m)
  play(() => {
    (_, tab) = sample_on_a_tablet()
    for (screen, table, count) in tablet_tables {
      tab.visit(screen)
      expect tab.count(css("{table} tbody tr")) == count and is_one_line(tab, "{table} thead tr")
      for row in 1..=count { expect is_one_line(tab, "{table} tbody tr:nth-child({row})") }
      for part in ["html", table] { expect not tab.overflows_horizontally(css(part)) }

      // A phone still has cards.
      tab.resize(390, 800)
      expect not is_one_line(tab, "{table} tbody tr:first-child")
      tab.resize(768, 1024)
      expect is_one_line(tab, "{table} tbody tr:first-child")
    }
  })
}

test "on an upright tablet, the longest name and reason cut nothing off" {
  set_time_limit(2m)
  play(() => {
    (lena, tab) = sample_on_a_tablet()
    for number in [37, 41] { relabel(lena, number, towels("W".repeat(60), 100.0)) }
    lena.send(Server.sending.mark_returned(11, 3, "W".repeat(300), wash_again: true))
    lena.send(Server.rewashing.order(12, "Stained"))
    for (screen, table, _) in tablet_tables {
      tab.visit(screen)
      for part in ["html", table] { expect not tab.overflows_horizontally(css(part)) }
    }
  })
}

test "no screen breaks when the lead clicks and types at random" {
  set_time_limit(10m)
  play(() => {
    lena = lead()
    lena.send(Server.sample.load())
    screen = each(
      "/",
      "/holds",
      "/faults/2",
      "/loads/12",
      "/loads/38",
      "/loads/48",
      "/deliveries",
      "/deliveries/3",
      "/recalls",
    )
    lena.open_tab(screen).run_random_steps(40)
  })
}
