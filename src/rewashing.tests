import calls { Seen }
import test_tabs { css }
import server/scenarios { TestClient, wait }
import ../share/load { Case }
import ./faults
import ./helpers/actions { decide_on, move_to, strike }
import ./helpers/clocks { clock, wait_until }
import ./helpers/crew { engineer, operator }
import ./helpers/facts { dry_pump }
import ./helpers/logs { hold_three, run_hotel_hour }
import ./helpers/queries { details_of, held_numbers, load_of, numbers_inside }
import ./helpers/races { race }
import ./holds
import ./load_corrections { Details }
import ./main { play }

with scenarios

test "an operator feeds a rewash back in, once, whatever the network does" with test_tabs {
  play(() => {
    decide_on(hold_three(), [2, 3], :rewash)
    tab = operator("ann").open_tab("/")
    expect tab.texts(css(".queue li div"))
      == ["#2 Birch Towels · 42.0 kg", "#3 Cedar Towels · 43.0 kg"]
    expect tab.is_visible("Still in compartment 12")
    expect tab.texts(css(".pocket"))[11] == "#3 Set aside Cedar Towels 43.0 kg"
    tab.set_network(each(:ok, :lost_reply(1), :repeat(5s)))
    tab.click("Feed load 2 back in")
    wait(45s)
    expect tab.texts(css(".pocket"))[..2]
      == ["#15 Rewash Birch Towels 42.0 kg", "#14 Birch Towels 54.0 kg"]
    expect tab.count(css(".queue li")) == 1 and tab.is_visible("Feed load 3 back in")
    tab.visit("/loads/2")
    expect tab.texts(css(".summary")) == ["Rewashed as load 15 · Towels, 42.0 kg · Out"]
  })
}

test "a load goes back in only on the lead's order, once it's out, and not by an engineer" {
  play(() => {
    (lena, ann) = (hold_three(), operator("ann"))
    decide_on(lena, [2, 3], :rewash)
    expect ann.send(Server.rewashing.feed(1)) fails e
      and e.message == "The shift lead hasn't ordered a rewash of load 1."
    expect ann.send(Server.rewashing.feed(3)) fails e
      and e.message == "Load 3 is still in compartment 12."
    expect engineer("ed").send(Server.rewashing.feed(2)) fails e and e.kind is :forbidden
  })
}

test "when two operators feed the same rewash at once, it goes in once" {
  play(() => {
    decide_on(hold_three(), [1], :rewash)
    crew = [operator("ann"), operator("bo")]
    replies = race(2, i => crew[i].post_call(Server.rewashing.feed(1)))
    expect replies.count(reply => reply.contains("already gone back in, as load 15")) == 1
    expect numbers_inside(crew[0])[0] == 15
  })
}

test "an order that's taken back as its rewash goes in is followed or taken back, but not both" {
  play(() => {
    (lena, ann) = (hold_three(), operator("ann"))
    decide_on(lena, [1], :rewash)
    seen = Seen.of(Case.of(load_of(lena, 1)))
    replies = race(2, i => match i {
      0 => ann.post_call(Server.rewashing.feed(1))
      else => lena.post_call(Server.holds.take_back(seen))
    })

    status = load_of(lena, 1).status
    if replies[0].status() == 200 {
      expect replies[1].contains("already gone back in")
      expect status == :rewashed and numbers_inside(ann)[0] == 15
    } else {
      expect replies[0].contains("hasn't ordered a rewash") and replies[1].status() == 200
      expect status == :held and numbers_inside(ann)[0] == 14
    }
  })
}

test "a rewash that meets a fault is held like any other load" {
  play(() => {
    lena = hold_three()
    decide_on(lena, [1, 2, 3], :rewash)
    wait(10m)
    _ = lena.send(Server.rewashing.feed(1))
    wait(10m)
    _ = lena.send(Server.faults.record(dry_pump(1, "10:40", "10:41")))
    expect held_numbers(lena) == [15]
  })
}

// ## A rewash's place in the log

// Load 1 came out at 9:36. It's ordered rewashed at 10:00, and goes in at 10:05 as load 21.
fn rewash_first_load() -> TestClient {
  lena = run_hotel_hour()
  decide_on(lena, [1], :rewash)
  wait_until(clock("10:05"))
  expect lena.send(Server.rewashing.feed(1)) == 21
  lena
}

const too_early =
  "Load 21 is a rewash of load 1, and would go in before that was out. Add any missed loads first."

test "nobody can move a rewash to before its load was out" {
  play(() => {
    (lena, ann) = (rewash_first_load(), operator("ann"))
    move_to(lena, 21, clock("09:36"))
    for member in [lena, ann] {
      for time in ["09:35", "09:05"] {
        expect move_to(member, 21, clock(time)) fails e and e.message == too_early
      }
    }

    expect details_of(ann, 21).at == clock("09:36")
  })
}

test "only the lead can move a rewash to before it was ordered" {
  play(() => {
    (lena, ann) = (rewash_first_load(), operator("ann"))
    move_to(ann, 21, clock("10:01"))
    expect move_to(ann, 21, clock("09:50")) fails e
      and e.message.starts_with("Only the shift lead can move a rewash to before it was ordered.")
    move_to(lena, 21, clock("09:50"))
    expect details_of(ann, 21).at == clock("09:50")
  })
}

test "a strike that would put the same linen in the tunnel twice waits for the missed load" {
  play(() => {
    (lena, ann) = (rewash_first_load(), operator("ann"))
    for number in reverse 14..=20 { strike(ann, number) }
    for member in [ann, lena] { expect strike(member, 13) fails e and e.message == too_early }
    _ = ann.send(Server.load_corrections.add_missed(Details { at: clock("09:45"), linen: none }))
    strike(ann, 13)
    expect numbers_inside(ann) == [21, 22, 12, 11, 10, 9, 8, 7, 6, 5, 4, 3]
  })
}
