import test_tabs { BrowserTab, css }
import server/scenarios { wait }
import ./deliveries
import ./helpers/actions { deliver, relabel }
import ./helpers/crew { engineer, lead, operator }
import ./helpers/facts { towels }
import ./helpers/logs { record_pump_fault, run_two_customers, send_first_three }
import ./helpers/queries { load_of }
import ./helpers/screens { rows }
import ./loads
import ./main { play }

with scenarios, test_tabs

fn listed(tab: BrowserTab) -> List<Text> { tab.texts(css(".ready tbody a")) }

test "an operator ticks one customer's ready loads, and sends them once, whatever the network does" {
  play(() => {
    _ = run_two_customers()
    (tab, watcher) = (operator("ann").open_tab("/"), engineer("ed").open_tab("/deliveries"))
    tab.click("Deliveries")
    expect rows(tab, ".stocks", 3) == ["Birch Hospital | 4 | 200.0", "Harbor Hotel | 4 | 200.0"]
    expect listed(tab) == ["#8", "#7", "#6", "#5", "#4", "#3", "#2", "#1"]
    expect tab.is_disabled("Send") and tab.is_visible("Nothing has been sent.")
    for number in 1..=3 { tab.click("Tick load {number}") }
    expect tab.is_disabled("Tick load 5") and not tab.is_disabled("Tick load 4")
    expect tab.is_visible("3 loads, 150.0 kg for Harbor Hotel")
    tab.click("Send")
    expect tab.is_visible("Send to Harbor Hotel?")
    tab.type("Note (optional)", "Back door")
    tab.set_network(each(:ok, :lost_reply(1), :repeat(5s)))
    tab.click("Send 3 loads")
    wait(45s)

    expect tab.is_disabled("Send")
    expect not watcher.is_visible("Send") and watcher.count(css(".ready input")) == 0
    expect rows(watcher, ".stocks", 3) == ["Birch Hospital | 4 | 200.0", "Harbor Hotel | 1 | 50.0"]
    expect watcher.texts(css(".dockets li"))
      == ["Delivery 1: Harbor Hotel Sent by ann, Mar 1, 10:00 AM 3 loads, 150.0 kg"]
    watcher.click("Harbor Hotel")
    expect rows(watcher, ".ready", 5) == ["#4 | Mar 1, 9:09 AM | Harbor Hotel | Towels | 50.0"]
    watcher.click("Show every customer")
    expect listed(watcher) == ["#8", "#7", "#6", "#5", "#4"]
    watcher.click("Delivery 1: Harbor Hotel")
    expect watcher.is_visible("Back door")
  })
}

test "a load that's held or changed after it was ticked stops the delivery, until it's unticked" {
  play(() => {
    (lena, ann) = send_first_three()
    tab = ann.open_tab("/deliveries")
    tab.click("Tick load 5")
    tab.click("Tick load 6")
    (is_open, is_held) = (each(false, true), each(false, true))
    if is_open { tab.click("Send") }
    if is_held { record_pump_fault(lena) } else { relabel(lena, 5, towels("Birch Hospital", 45.0)) }
    wait(2s)
    if not is_open { tab.click("Send") }
    tab.click("Send 2 loads")
    reason = if is_held { "is held" } else { "has changed since you ticked it" }
    expect tab.has_text(css("dialog"), "Load 5 {reason}, so nothing was sent.")
    expect listed(ann.open_tab("/deliveries")).has("#6")

    tab.click("Untick load 5")
    tab.click("Send 1 load")
    expect tab.texts(css(".dockets a"))
      == ["Delivery 2: Birch Hospital", "Delivery 1: Harbor Hotel"]
    expect lena.send(Server.deliveries.open(2)).loads.map(it => it.load.number) == [6]
  })
}

test "every ready load and every delivery can be reached, and ticks last from page to page" {
  play(() => {
    lena = lead()
    for _ in 0..40 { _ = lena.send(Server.loads.record(towels("Harbor Hotel"))) }
    relabel(lena, 18, towels("HARBOR  hotel", 45.5))
    tab = lena.open_tab("/deliveries")
    expect rows(tab, ".stocks", 3) == ["Harbor Hotel | 28 | 1,395.5"]
    tab.click("Tick load 28")
    tab.click("Next page")
    tab.click("Tick load 18")
    tab.click("Next page")
    expect listed(tab) == ["#8", "#7", "#6", "#5", "#4", "#3", "#2", "#1"]
    tab.click("Send")
    expect tab.texts(css(".ticks li div")) == ["#28 Towels · 50.0 kg", "#18 Towels · 45.5 kg"]
    tab.click("Send 2 loads")

    // The page that's showing has now gone.
    for number in 1..=17 { _ = deliver(lena, [number]) }
    wait(2s)
    expect listed(tab) == ["#27", "#26", "#25", "#24", "#23", "#22", "#21", "#20", "#19"]
    for number in 19..=27 { _ = deliver(lena, [number]) }
    wait(2s)
    expect tab.is_visible("Nothing is ready.") and tab.count(css(".dockets li")) == 25
    tab.click("Older deliveries")
    expect tab.texts(css(".dockets a")) == ["Delivery 2: Harbor Hotel", "Delivery 1: Harbor Hotel"]
  })
}

test "the list of ready loads has a page to show, whatever the address asks for" {
  play(() => {
    tab = run_two_customers().open_tab("/deliveries?page=2&page_size=3")
    expect listed(tab) == ["#5", "#4", "#3"]
    for page in [Int.min_value(), 0, 9, Int.max_value()] {
      for size in [Int.min_value(), 0, 4, Int.max_value()] {
        tab.visit("/deliveries?page={page}&page_size={size}")
        expect listed(tab).size == if size == 4 { 4 } else { 8 }
      }
    }
  })
}

test "a delivery's note can have 300 characters, and no more" {
  play(() => {
    (_, ann) = send_first_three()
    tab = ann.open_tab("/deliveries")
    for target in ["Tick load 4", "Send"] { tab.click(target) }
    tab.type("Note (optional)", "a".repeat(301))
    tab.click("Send 1 load")
    expect tab.is_visible("Keep the note to 300 characters.") and load_of(ann, 4).away_on is none
    tab.type("Note (optional)", "a".repeat(300))
    tab.click("Send 1 load")
    expect ann.send(Server.deliveries.open(2)).docket.note == "a".repeat(300)
  })
}
