// A delivery's ticks last, as they were made, through visits to other screens.
import test_tabs { BrowserTab, css }
import server/scenarios
import ./account { sign_in_by_form }
import ./deliveries
import ./main { play }
import ./sending { send_first_three }

with scenarios, test_tabs

// Loads 5 to 8 are ready, and are all Birch Hospital's.
fn ticked(tab: BrowserTab) -> List<Int> {
  [5, 6, 7, 8].filter(number => tab.is_checked("Tick load {number}"))
}

// The load's screen has to be open.
fn correct_weight(tab: BrowserTab, kilos: Int) {
  tab.click("Correct")
  tab.type("Its weight (kg)", "{kilos}")
  tab.type("Reason", "Misread the scale")
  tab.click("Save correction")
}

test "ticks last while an operator looks at loads, but not once they've signed out" {
  play(() => {
    (lena, ann) = send_first_three()
    tab = ann.open_tab("/deliveries")
    for target in ["Tick load 5", "Tick load 6", "#7"] { tab.click(target) }
    tab.back()
    expect ticked(tab) == [5, 6]
    for link in ["Tunnel", "Deliveries"] { tab.click(link) }
    expect ticked(tab) == [5, 6]

    tab.click("#6")
    correct_weight(tab, 45)
    tab.back()
    for button in ["Send", "Send 2 loads"] { tab.click(button) }
    expect tab.has_text(
      css("dialog"),
      "Load 6 has changed since you ticked it, so nothing was sent.",
    )
    for target in ["Cancel", "Tick load 6", "Tick load 6", "Send", "Send 2 loads"] {
      tab.click(target)
    }

    sent = lena.send(Server.deliveries.open(2)).docket.amount
    expect sent.loads == 2 and sent.weight == 95.0

    for target in ["Tick load 7", "Sign out"] { tab.click(target) }
    sign_in_by_form(tab, each("ann", "lena"), "a-password")
    tab.click("Deliveries")
    expect not tab.is_checked("Tick load 7") and tab.is_visible("Tick one customer's loads.")
  })
}
