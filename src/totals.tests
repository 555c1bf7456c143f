import calls { Seen }
import test_tabs { css }
import server/scenarios
import ./faults
import ./helpers/actions { decide_on, deliver, relabel, return_from, run_out, strike }
import ./helpers/clocks { clock, wait_until }
import ./helpers/facts { dry_pump, towels }
import ./helpers/logs { hold_three, record_pump_fault, rewash_load_three, send_first_three }
import ./helpers/screens { rows }
import ./loads
import ./main { play }
import ./rewashing
import ./shifts

with scenarios, test_tabs

// Alder has 41 + 44 + 47 + 50 + 53 kg, Birch 42 + 45 + 48 + 51 + 54, and Cedar 43 + 46 + 49 + 52.
// The columns are washing, washed, held, to rewash, the total, rewashed, and sent.
test "each customer's weight is split by what has become of it" {
  play(() => {
    lena = hold_three()
    decide_on(lena, [1], :release)
    decide_on(lena, [2], :rewash)
    strike(lena, lena.send(Server.loads.record(towels("Birch"))))
    tab = lena.open_tab("/")
    expect rows(tab, ".totals", 8) == [
      "Alder | 194.0 | 41.0 | – | – | 235.0 | – | –",
      "Birch | 198.0 | – | – | 42.0 | 240.0 | – | –",
      "Cedar | 147.0 | – | 43.0 | – | 190.0 | – | –",
    ]
    expect tab.texts(css(".stats dd")) == ["41.0 kg", "43.0 kg", "0.0 kg"]
  })
}

// Load 1 goes back in, meets a second fault, and goes back in once more.
test "linen that's rewashed twice, by the next shift, still counts once" {
  play(() => {
    lena = hold_three()
    decide_on(lena, [1], :rewash)
    decide_on(lena, [2, 3], :release)
    wait_until(clock("14:00"))
    lena.send(Server.shifts.hand_over(Seen.of(1), ""))
    again = lena.send(Server.rewashing.feed(1))
    wait_until(clock("14:10"))
    _ = lena.send(Server.faults.record(dry_pump(1, "14:05", "14:06")))
    decide_on(lena, [again], :rewash)
    run_out(lena)
    _ = lena.send(Server.rewashing.feed(again))
    run_out(lena)

    tab = lena.open_tab("/")
    expect tab.is_visible("There's no linen to add up.")
    tab.visit("/shifts/1")
    expect rows(tab, ".totals", 8)[0] == "Alder | – | 235.0 | – | – | 235.0 | 41.0 | –"
    expect tab.texts(css(".stats dd")) == ["665.0 kg", "0.0 kg", "41.0 kg"]
  })
}

test "a fault that touches a load and its rewash counts that linen once, as it's been corrected" {
  play(() => {
    lena = hold_three()
    decide_on(lena, [1], :rewash)
    _ = lena.send(Server.rewashing.feed(1))
    relabel(lena, 1, towels("Elm", 30.0))
    _ = lena.send(Server.faults.record(dry_pump(1, "10:00", none)))
    expect rows(lena.open_tab("/faults/2"), ".totals", 8) == [
      "Alder | – | – | 194.0 | – | 194.0 | – | –",
      "Birch | – | – | 240.0 | – | 240.0 | – | –",
      "Cedar | – | – | 190.0 | – | 190.0 | – | –",
      "Elm | – | – | 30.0 | – | 30.0 | 30.0 | –",
    ]
  })
}

test "sending and returning change only the sent weight" {
  play(() => {
    (lena, ann) = send_first_three()
    expect rows(ann.open_tab("/"), ".totals", 8) == [
      "Birch Hospital | 600.0 | 200.0 | – | – | 800.0 | – | –",
      "Harbor Hotel | – | 200.0 | – | – | 200.0 | – | 150.0",
    ]
    record_pump_fault(lena)
    expect rows(ann.open_tab("/shifts/1"), ".totals", 8)[1]
      == "Harbor Hotel | – | 100.0 | 100.0 | – | 200.0 | – | 150.0"
    expect rows(ann.open_tab("/faults/1"), ".totals", 8) == [
      "Birch Hospital | – | – | 50.0 | – | 50.0 | – | –",
      "Harbor Hotel | – | – | 100.0 | – | 100.0 | – | 50.0",
    ]
    return_from(ann, 3, 1)
    expect rows(ann.open_tab("/"), ".totals", 8)[1]
      == "Harbor Hotel | – | 100.0 | 100.0 | – | 200.0 | – | 100.0"
  })
}

test "linen that's sent after a rewash counts as sent once" {
  play(() => {
    (_, ann) = rewash_load_three()
    _ = deliver(ann, [21])
    expect rows(ann.open_tab("/"), ".totals", 8)[1]
      == "Harbor Hotel | – | 150.0 | 50.0 | – | 200.0 | 50.0 | 150.0"
  })
}

test "the sent weight follows a correction" {
  play(() => {
    (lena, ann) = send_first_three()
    relabel(lena, 3, towels("Birch Hospital", 45.0))
    expect rows(ann.open_tab("/"), ".totals", 8) == [
      "Birch Hospital | 600.0 | 245.0 | – | – | 845.0 | – | 45.0",
      "Harbor Hotel | – | 150.0 | – | – | 150.0 | – | 100.0",
    ]
  })
}
