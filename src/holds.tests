import test_tabs { css }
import server/scenarios { becomes_true, kill, start, wait }
import ./faults
import ./helpers/actions { decide_on, look_at, take_back_decision }
import ./helpers/crew { engineer, invited, lead, operator }
import ./helpers/facts { dry_pump }
import ./helpers/logs { hold_three, run_morning }
import ./helpers/queries { held_numbers, load_of }
import ./helpers/races { race }
import ./helpers/screens { rows }
import ./main { play }
import ./rewashing

with scenarios

test "a release or an order to rewash ends a hold, and outlasts a restart" {
  play(() => {
    lena = hold_three()
    expect held_numbers(lena) == [1, 2, 3]
    decide_on(lena, [1], :release)
    decide_on(lena, [3], :rewash)
    kill()
    start([])
    expect held_numbers(lena) == [2]
  })
}

test "only the lead may release a load or order a rewash" {
  play(() => {
    _ = hold_three()
    for member in [operator("ann"), engineer("ed")] {
      for choice in Choice.all {
        expect member.send(Server.holds.decide(look_at(member, [1]), choice, "")) fails e
          and e.message == "Only the shift lead can release a load or order a rewash."
      }
    }
  })
}

test "a fault that's found later holds a released load again" {
  play(() => {
    lena = hold_three()
    decide_on(lena, [1, 2, 3], :release)
    _ = lena.send(Server.faults.record(dry_pump(1, "10:01", "10:02")))
    expect held_numbers(lena) == [1, 2]
    expect lena.send(Server.holds.held())[0].holds.map(cause => cause.fault) == [2]
    decide_on(lena, [1, 2], :release)
    expect held_numbers(lena).is_empty()
  })
}

test "nothing is released from a screen that's missing a new fault" {
  play(() => {
    lena = hold_three()
    seen = look_at(lena, [1, 2])
    _ = lena.send(Server.faults.record(dry_pump(1, "10:03", "10:04")))
    expect lena.send(Server.holds.decide(seen, :release, "")) fails e
      and e.message.starts_with("Load 2 has changed")
    expect held_numbers(lena) == [1, 2, 3]
  })
}

test "a decision that takes in a load that isn't held, or the same one twice, saves nothing" {
  play(() => {
    lena = hold_three()
    (other, refusal) = each((4, "Load 4 isn't held."), (1, "Load 1 has changed"))
    seen = look_at(lena, [1, other])
    for choice in Choice.all {
      expect lena.send(Server.holds.decide(seen, choice, "")) fails e
        and e.message.starts_with(refusal)
    }

    expect held_numbers(lena) == [1, 2, 3]
  })
}

test "when two leads decide on a load at once, just one decision stands" {
  play(() => {
    leads = [hold_three(), invited("max", :lead).0]
    seen = look_at(leads[0], [1])
    replies = race(2, i => leads[i].post_call(Server.holds.decide(seen, Choice.all[i], "")))
    expect replies.count(reply => reply.status() == 200) == 1
    load = load_of(leads[0], 1)
    expect load.decisions == 1
    expect load.status == if replies[0].status() == 200 { :released } else { :to_rewash }
  })
}

test "a fault that's recorded as a load is released holds it, whichever is saved first" {
  play(() => {
    (lena, ed) = (hold_three(), engineer("ed"))
    seen = look_at(lena, [1])
    replies = race(2, i => match i {
      0 => lena.post_call(Server.holds.decide(seen, :release, ""))
      else => ed.post_call(Server.faults.record(dry_pump(1, "10:01", "10:01")))
    })

    holding = load_of(lena, 1).holds.map(cause => cause.fault)
    if replies[0].status() == 200 {
      expect holding == [2]
    } else {
      expect holding == [1, 2] and replies[0].contains("has changed since you chose it")
    }
  })
}

test "a decision can't be taken back by an operator, or once the rewash has gone in" {
  play(() => {
    (lena, ann) = (hold_three(), operator("ann"))
    expect take_back_decision(lena, 1) fails e and e.message == "There's no decision to take back."
    decide_on(lena, [1], :rewash)
    expect take_back_decision(ann, 1) fails e and e.kind is :forbidden
    _ = ann.send(Server.rewashing.feed(1))
    expect take_back_decision(lena, 1) fails e and e.message.contains("has already gone back in")
  })
}

// ## Through the page

test "everyone sees what's held, and the lead releases several loads at once" with test_tabs {
  play(() => {
    (office, floor) = (hold_three().open_tab("/faults/1"), operator("ann").open_tab("/holds"))
    expect rows(floor, ".loads", 8) == [
      "#1 | Mar 1, 10:00 AM | Alder | Towels | 41.0 | Out | Held | Fault 1",
      "#2 | Mar 1, 10:02 AM | Birch | Towels | 42.0 | Out | Held | Fault 1",
      "#3 | Mar 1, 10:04 AM | Cedar | Towels | 43.0 | Compartment 12 | Held | Fault 1",
    ]
    expect floor.texts(css("nav .count")) == ["3"] and not floor.is_visible("Release")

    expect office.is_disabled("Release")
    office.click("Select 1")
    office.click("Select 3")
    office.click("Release")
    expect office.is_visible("84.0 kg in #1 and #3, held by:")
    expect office.texts(css("dialog li"))
      == ["Fault 1: Pump dry Dosing · Compartment 3 · Mar 1, 10:05 AM to 10:09 AM"]
    office.click("Release 2 loads")
    expect office.texts(css(".loads .badge")) == ["Released", "Held", "Washing"]
    expect becomes_true(2s, () => floor.texts(css("nav .count")) == ["1"])
  })
}

test "a lead is stopped if a new fault comes in while they're deciding" with test_tabs {
  play(() => {
    office = hold_three().open_tab("/holds")
    office.click("Select 1")
    office.click("Release")
    _ = engineer("ed").send(Server.faults.record(dry_pump(1, "10:01", "10:02")))
    wait(2s)
    office.click("Release 1 load")
    expect office.has_text(css("dialog"), "Load 1 has changed since you chose it")

    office.click("Cancel")
    office.click("Release")
    expect office.count(css("dialog li")) == 2
    office.click("Release 1 load")
    expect office.texts(css("nav .count")) == ["2"]
  })
}

test "the lead takes back a release, which holds the load again and stays on record"
    with test_tabs {
  play(() => {
    office = hold_three().open_tab("/loads/1")
    office.click("Release")
    office.type("Note (optional)", "Test strip was fine")
    office.click("Release 1 load")
    expect office.texts(css(".summary .badge")) == ["Released"]
    office.click("Take back the decision")
    office.click("Take it back")
    expect office.texts(css(".summary .badge")) == ["Held"]
    expect office.texts(css(".decisions li > *")) == [
      "Released by lena, Mar 1, 10:26 AM",
      "Cleared of fault 1",
      "Test strip was fine",
      "Taken back by lena, Mar 1, 10:26 AM",
    ]
  })
}

test "a list of holds that gets shorter keeps the way to its other pages" with test_tabs {
  play(() => {
    lena = lead()
    run_morning(lena, 26)
    _ = lena.send(Server.faults.record(dry_pump(1, "10:00", none)))
    tab = lena.open_tab("/holds")
    tab.type("Rows per page", "10")
    decide_on(lena, [1], :release)
    wait(2s)
    expect tab.texts(css("nav .count")) == ["25"] and rows(tab, ".loads", 8).size == 10
    expect tab.is_visible("Next page")
  })
}
