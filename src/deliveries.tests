import test_tabs { css }
import server/scenarios { kill, start, wait }
import ./helpers/actions { decide_on, deliver, relabel }
import ./helpers/crew { engineer }
import ./helpers/facts { towels }
import ./helpers/logs { record_pump_fault, rewash_load_three, send_first_three }
import ./helpers/queries { load_of }
import ./helpers/screens { rows }
import ./main { play }

with scenarios, test_tabs

test "a delivery keeps what was sent, and shows how each load stands now" {
  play(() => {
    (lena, ann) = send_first_three()
    relabel(lena, 1, Linen { ..towels("Birch Hospital", 45.0), kind: :sheets })
    relabel(lena, 3, towels("Birch Hospital", 45.0))
    record_pump_fault(lena)
    tab = engineer("ed").open_tab("/deliveries/1")
    expect tab.texts(css("hgroup > *"))
      == ["Delivery 1: Harbor Hotel", "3 loads, 150.0 kg · Sent by ann, Mar 1, 10:00 AM"]
    expect rows(tab, ".sent", 6) == [
      "#1 | Towels | 50.0 | Washed | Delivery 1 | ",
      "#2 | Towels | 50.0 | Washed | Delivery 1 | ",
      "#3 | Towels | 50.0 | Held | Delivery 1 | ",
    ]
    expect ann.send(Server.deliveries.open(2)) fails e and e.message == "There's no delivery 2."
  })
}

test "a delivery keeps a load that has been returned and rewashed" {
  play(() => {
    (_, ann) = rewash_load_three()
    _ = deliver(ann, [21])
    tab = ann.open_tab("/deliveries/1")
    expect tab.has_text(css("hgroup"), "3 loads, 150.0 kg")
    expect rows(tab, ".sent", 6)[1..] == [
      "#2 | Towels | 50.0 | Washed | Delivery 1 | Mark returned",
      "#3 | Towels | 50.0 | Rewashed | Out | Returned by ann, Mar 1, 10:00 AM Ticked by mistake",
    ]
  })
}

test "an away load shows its delivery in place of Out, and the waiting list says it's away" {
  play(() => {
    (lena, ann) = send_first_three()
    record_pump_fault(lena)
    tab = ann.open_tab("/holds")
    expect rows(tab, ".loads", 8)[..2] == [
      "#3 | Mar 1, 9:06 AM | Harbor Hotel | Towels | 50.0 | Delivery 1 | Held | Fault 1",
      "#4 | Mar 1, 9:09 AM | Harbor Hotel | Towels | 50.0 | Out | Held | Fault 1",
    ]
    decide_on(lena, [3], :rewash)
    tab.visit("/")
    expect tab.has_text(css(".queue"), "Away on delivery 1. It can't go in until it's returned.")
    expect not tab.is_visible("Feed load 3 back in")
    tab.visit("/loads/3")
    expect tab.texts(css(".summary")) == ["To rewash · Towels, 50.0 kg · Delivery 1"]
    tab.click("Mark returned")
    tab.type("Reason", "Recalled")
    tab.click("Mark it returned")
    expect tab.texts(css(".summary")) == ["To rewash · Towels, 50.0 kg · Out"]
    tab.visit("/")
    expect tab.is_visible("Feed load 3 back in")
  })
}

test "a return needs a reason, ends only its own delivery, and outlasts a restart" {
  play(() => {
    (lena, ann) = send_first_three()
    (tab, left_open) = (ann.open_tab("/deliveries/1"), lena.open_tab("/loads/2"))
    left_open.click("Mark returned")
    tab.click("Mark returned: load 2")
    tab.type("Reason", each("", "  "))
    tab.click("Mark it returned")
    expect load_of(ann, 2).away_on == 1
    wait(5m)
    tab.type("Reason", "Ticked by mistake")
    tab.click("Mark it returned")
    wait(5m)
    expect deliver(lena, [2, 4]) == 2
    if each(false, true) {
      kill()
      start([])
    }

    wait(10s)
    left_open.type("Reason", "Came back")
    left_open.click("Mark it returned")
    expect left_open.has_text(css("dialog"), "Load 2 has already been returned from delivery 1.")
    tab.visit("/loads/2")
    expect tab.texts(css(".outings li > *")) == [
      "Sent by ann, Mar 1, 10:00 AM",
      "Delivery 1 to Harbor Hotel",
      "Returned by ann, Mar 1, 10:05 AM",
      "Ticked by mistake",
      "Sent by lena, Mar 1, 10:10 AM",
      "Delivery 2 to Harbor Hotel",
    ]
    tab.visit("/deliveries/2")
    expect tab.has_text(css("hgroup"), "2 loads, 100.0 kg")
    tab.visit("/")
    expect rows(tab, ".totals", 8)[1] == "Harbor Hotel | – | 200.0 | – | – | 200.0 | – | 200.0"
  })
}
