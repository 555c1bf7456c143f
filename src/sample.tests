import test_tabs { css }
import server/scenarios
import ./holds { held_numbers }
import ./main { play }
import ./people { lead, operator }
import ./recalls { recalled }

with scenarios, test_tabs

test "the lead loads the sample shift, but only into an empty log" {
  play(() => {
    lena = lead()
    tab = lena.open_tab("/")
    tab.click("Load a sample shift")
    tab.click("Load it")
    expect held_numbers(lena) == [39, 40, 41, 42, 43, 44, 45]
    expect tab.count(css(".pocket.held")) == 3 and tab.is_visible("Feed load 38 back in")
    expect recalled(lena) == [39, 40] and tab.has_text(css(".recall"), "2 loads to recall")
    tab.visit("/deliveries")
    expect tab.texts(css(".dockets a")) == [
      "Delivery 3: Riverside Spa",
      "Delivery 2: St. Anne's Hospital",
      "Delivery 1: Harbor Hotel",
    ]
    tab.visit("/faults/1")
    expect tab.texts(css(".loads .badge")) == ["Released", "Rewashed", "Rewashed"]
    expect lena.send(Server.sample.load()) fails e
      and e.message == "The sample can only go into an empty log."
  })
}

test "an operator can't load the sample" {
  play(() => {
    ann = operator("ann")
    expect not ann.open_tab("/").is_visible("Load a sample shift")
    expect ann.send(Server.sample.load()) fails e and e.kind is :forbidden
  })
}

test "no figure is cut off, on a phone, a tablet or a laptop" {
  set_time_limit(2m)
  play(() => {
    lena = lead()
    lena.send(Server.sample.load())
    tab = lena.open_tab("/")
    for width in [390, 820, 1280] {
      tab.resize(width, 900)
      for part in ["html", ".totals", ".log"] { expect not tab.overflows_horizontally(css(part)) }
    }

    screens = [
      ("/deliveries", ".ready"), ("/deliveries", ".stocks"), ("/deliveries/3", ".sent"),
      ("/recalls", ".recalls > div"), ("/faults/2", ".loads"),
    ]
    for (screen, table) in screens {
      tab.visit(screen)
      for width in [390, 820, 1024, 1280] {
        tab.resize(width, 900)
        for part in ["html", table] { expect not tab.overflows_horizontally(css(part)) }
      }
    }
  })
}

test "no screen breaks when the lead clicks and types at random" {
  set_time_limit(10m)
  play(() => {
    lena = lead()
    lena.send(Server.sample.load())
    screen =
      each("/", "/holds", "/faults/2", "/loads/38", "/loads/48", "/deliveries", "/deliveries/3")
    lena.open_tab(screen).run_random_steps(40)
  })
}
