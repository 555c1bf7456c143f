// A delivery's ticks last, as they were made, through visits to other screens.
import test_tabs { BrowserTab, css }
import server/scenarios { wait }
import ./deliveries
import ./helpers/crew { id_of }
import ./helpers/logs { record_pump_fault, send_first_three }
import ./helpers/screens { sign_in_by_form }
import ./main { play }
import ./people

with scenarios, test_tabs

// Loads 5 to 8 are ready, and are all Birch Hospital's.
fn ticked(tab: BrowserTab) -> List<Int> {
  [5, 6, 7, 8].filter(number => tab.is_checked("Tick load {number}"))
}

// The load's screen has to be open.
fn correct_weight(tab: BrowserTab, kilos: Int) {
  tab.click("Correct")
  tab.type("Its weight (kg)", "{kilos}")
  tab.type("Reason", "Misread the scale")
  tab.click("Save correction")
}

test "ticks last while an operator looks at loads, but not once they've signed out" {
  play(() => {
    (lena, ann) = send_first_three()
    tab = ann.open_tab("/deliveries")
    for target in ["Tick load 5", "Tick load 6", "#7"] { tab.click(target) }
    tab.back()
    expect ticked(tab) == [5, 6]
    for link in ["Tunnel", "Deliveries"] { tab.click(link) }
    expect ticked(tab) == [5, 6]

    tab.click("#6")
    correct_weight(tab, 45)
    tab.back()
    for button in ["Send", "Send 2 loads"] { tab.click(button) }
    expect tab.has_text(
      css("dialog"),
      "Load 6 has changed since you ticked it, so nothing was sent.",
    )
    for target in ["Cancel", "Tick load 6", "Tick load 6", "Send", "Send 2 loads"] {
      tab.click(target)
    }

    sent = lena.send(Server.deliveries.open(2)).docket.amount
    expect sent.loads == 2 and sent.weight == 95.0

    for target in ["Tick load 7", "Sign out"] { tab.click(target) }
    sign_in_by_form(tab, each("ann", "lena"), "a-password")
    tab.click("Deliveries")
    expect not tab.is_checked("Tick load 7") and tab.is_visible("Tick one customer's loads.")
  })
}

test "loads that are sent are unticked, even if the sender leaves before the answer comes" {
  play(() => {
    tab = send_first_three().1.open_tab("/")
    for target in ["Deliveries", "Tick load 5", "Send"] { tab.click(target) }
    tab.set_network(:lost_reply(1))
    tab.click("Send 1 load")
    tab.back()
    wait(45s)
    tab.click("Deliveries")
    expect tab.is_visible("Delivery 2: Birch Hospital") and tab.is_disabled("Send")
  })
}

test "someone else who signs in after a session has ended finds nothing ticked" {
  play(() => {
    (lena, ann) = send_first_three()
    tab = ann.open_tab("/deliveries")
    tab.click("Tick load 5")
    _ = lena.send(Server.people.set_disabled(id_of(lena, "ann"), true))
    wait(5s)
    sign_in_by_form(tab, "lena", "a-password")
    expect ticked(tab).is_empty() and tab.is_visible("Tick one customer's loads.")
  })
}

type Ready = Int where 5 <= it <= 8
type Kilograms = Int where 40 <= it <= 42

table Screen | link: Str {
  board      | "Tunnel"
  holds      | "Held"
  faults     | "Faults"
  shifts     | "Shifts"
  people     | "People"
  account    | "Your account"
  delivery   | "Delivery 1: Harbor Hotel"
}

// A visit ends with Back if its Bool is true, and otherwise with a press of "Deliveries".
type Step = toggle(Ready) | visit(Screen, Bool) | reweigh(Ready, Kilograms, Bool)
type Steps = List<Step> where 3 <= it.size <= 6

fn come_back(tab: BrowserTab, is_by_back: Bool) {
  if is_by_back { tab.back() } else { tab.click("Deliveries") }
}

test "wherever someone goes, the ticks are those that they made, with the weights that they saw" (
  steps: Steps,
) {
  set_time_limit(5m)
  play(() => {
    tab = send_first_three().0.open_tab("/deliveries")
    var weights = Map<Int, Int>(), ticks = Map<Int, Int>()
    for step in [Step.toggle(5)] + steps {
      match step {
        :toggle(number) => {
          tab.click("Tick load {number}")
          if ticks.swap_remove(number) is none { ticks[number] = weights.get(number) else 50 }
        }
        :visit(screen, is_by_back) => {
          tab.click(screen.link)
          come_back(tab, is_by_back)
        }
        :reweigh(number, kilos, is_by_back) => {
          tab.click("#{number}")
          correct_weight(tab, kilos)
          weights[number] = kilos
          come_back(tab, is_by_back)
        }
      }

      expect ticked(tab) == ticks.keys().sorted()
      expect tab.texts(css(".ticked"))[0]
        == if ticks.is_empty() {
          "Tick one customer's loads."
        } else {
          "{ticks.size.with_noun("load", "loads")}, {ticks.values().sum()}.0 kg for Birch Hospital"
        }
    }
  })
}

test "Clear frees another customer's boxes, and ticks in the holds go with their screen" {
  play(() => {
    (lena, _) = send_first_three()
    tab = lena.open_tab("/deliveries")
    for box in ["Tick load 5", "Tick load 6"] { tab.click(box) }
    expect tab.is_disabled("Tick load 4")
    tab.click("Clear")
    expect ticked(tab).is_empty() and tab.is_disabled("Send") and not tab.is_disabled("Tick load 4")

    record_pump_fault(lena)
    tab.visit("/holds")
    for target in ["Select 3", "Tunnel"] { tab.click(target) }
    tab.back()
    expect [3, 4, 5].all(number => not tab.is_checked("Select {number}"))
  })
}
