import server/scenarios { TestClient }
import ./faults
import ./helpers/actions { decide_on, deliver, move_to, relabel, return_from, strike, tick }
import ./helpers/clocks { clock }
import ./helpers/crew { engineer, operator }
import ./helpers/facts { dry_pump, towels }
import ./helpers/logs { record_pump_fault, rewash_load_three, send_first_three }
import ./helpers/queries { details_of, load_of }
import ./helpers/races { race }
import ./load_corrections
import ./main { play }
import ./rewashing

with scenarios

// Each of the first eight loads that's away, with its delivery.
fn away(viewer: TestClient) -> List<(Int, Int)> {
  List.filled_by(8, i => i + 1).filter_map(number => (number, try load_of(viewer, number).away_on))
}

test "a delivery has one customer's ready loads, and isn't an engineer's" {
  play(() => {
    (lena, ann) = send_first_three()
    refusals: List<(List<Int>, Text)> = [
      ([4, 1], "Load 1 is already away on delivery 1, so nothing was sent."),
      ([1], "Load 1 is already away on delivery 1, so nothing was sent."),
      ([9], "Load 9 is still in the tunnel, so nothing was sent."),
      ([4, 5], "Load 5 is for another customer than load 4, so nothing was sent."),
      ([5, 6, 5], "Load 5 is ticked twice, so nothing was sent."),
      ([], "Tick at least one load."),
    ]
    for (numbers, message) in refusals {
      expect deliver(ann, numbers) fails e and e.message == message
    }

    expect deliver(engineer("ed"), [4]) fails e and e.kind is :forbidden
    expect away(ann) == [(1, 1), (2, 1), (3, 1)]
    expect deliver(lena, [4]) == 2
  })
}

test "nothing is sent if a load is held after it was ticked" {
  play(() => {
    (lena, ann) = send_first_three()
    ticks = tick(ann, each([5, 6], [6, 5]))
    record_pump_fault(lena)
    expect ann.send(Server.sending.send(ticks, "")) fails e
      and e.message == "Load 5 is held, so nothing was sent."
    expect deliver(ann, [6]) == 2
  })
}

test "nothing is sent if a load's customer, kind or weight changes after it was ticked" {
  play(() => {
    (_, ann) = send_first_three()
    (ticks, was) = (tick(ann, [5, 6]), towels("Birch Hospital"))
    for changed in [towels("Elm"), Linen { ..was, kind: :sheets }, Linen { ..was, weight: 45.0 }] {
      relabel(ann, 6, changed)
      expect ann.send(Server.sending.send(ticks, "")) fails e
        and e.message == "Load 6 has changed since you ticked it, so nothing was sent."
    }

    relabel(ann, 6, towels("birch  hospital"))
    expect ann.send(Server.sending.send(ticks, "")) == 2
  })
}

test "when two operators send a load at once, one gets the delivery and the other is refused" {
  play(() => {
    (lena, ann) = send_first_three()
    record_pump_fault(lena)
    (crew, ticks) = ([ann, operator("bo")], tick(lena, [6]))
    replies = race(2, i => crew[i].post_call(Server.sending.send(ticks, "")))
    expect replies.count(reply => reply.status() == 200 and reply.int_at("") == 2) == 1
    expect replies.count(reply => reply.contains("Load 6 is already away on delivery 2")) == 1
  })
}

test "a delivery is saved whole and once, even if the server crashes or its disk fails" {
  play(() => {
    (_, ann) = send_first_three()
    (same_call, ticks) = (ann.with_header("idempotency-key", "k1"), tick(ann, [5, 6]))
    _ = simulate(() => same_call.post_call(Server.sending.send(ticks, "")))
    expect same_call.send(Server.sending.send(ticks, "")) == 2
    expect away(ann) == [(1, 1), (2, 1), (3, 1), (5, 2), (6, 2)]
  })
}

// ## Returns

test "a returned load can be sent again, and is returned from each delivery just once" {
  play(() => {
    (lena, ann) = send_first_three()
    expect return_from(engineer("ed"), 2, 1) fails e and e.kind is :forbidden
    expect return_from(ann, 4, 1) fails e and e.message == "Load 4 wasn't on delivery 1."
    return_from(ann, 2, 1)
    expect deliver(ann, [2, 4]) == 2
    expect return_from(lena, 2, 1) fails e
      and e.message == "Load 2 has already been returned from delivery 1."
    expect away(ann) == [(1, 1), (2, 2), (3, 1), (4, 2)]
  })
}

test "a return ends no hold and no order, and a rewash waits for it" {
  play(() => {
    (lena, ann) = send_first_three()
    record_pump_fault(lena)
    is_ordered = each(false, true)
    if is_ordered {
      decide_on(lena, [3], :rewash)
      expect lena.send(Server.rewashing.feed(3)) fails e
        and e.message == "Load 3 is away on delivery 1, so it can't go back in until it's returned."
    }

    return_from(ann, 3, 1)
    reason = if is_ordered { "waiting for a rewash" } else { "held" }
    expect deliver(ann, [3]) fails e and e.message == "Load 3 is {reason}, so nothing was sent."
  })
}

test "a rewash is sent under its latest number" {
  play(() => {
    (_, ann) = rewash_load_three()
    expect deliver(ann, [3]) fails e
      and e.message == "Load 3 has gone back in, as load 21, so nothing was sent."
    expect deliver(ann, [21]) == 2
  })
}

// ## Corrections

const ask_the_lead = "This linen is away on a delivery, so only the shift lead can change its customer, kind or weight. Ask them to make this change."

test "only the lead changes away linen, and nobody strikes it out" {
  play(() => {
    (lena, ann) = send_first_three()
    was = towels("harbor hotel")
    relabel(ann, 3, was)
    changes = [
      towels("Birch Hospital"),
      Linen { ..was, kind: :sheets },
      Linen { ..was, weight: 45.0 },
    ]
    for changed in changes {
      expect relabel(ann, 3, changed) fails e and e.message == ask_the_lead
    }

    for member in [ann, lena] {
      expect strike(member, 3) fails e
        and e.message == "Load 3 is away on delivery 1, so it can't be struck out."
    }

    expect details_of(ann, 3).linen == was
    relabel(lena, 3, towels("Birch Hospital", 45.0))
    expect details_of(ann, 3).linen == towels("Birch Hospital", 45.0)
  })
}

test "only the lead changes linen that's away under a later number" {
  play(() => {
    (lena, ann) = rewash_load_three()
    _ = deliver(ann, [21])
    _ = lena.send(Server.faults.record(dry_pump(1, "09:07", "09:07")))
    expect relabel(ann, 3, towels("Harbor Hotel", 45.0)) fails e and e.message == ask_the_lead
    return_from(ann, 21, 2)
    relabel(ann, 3, towels("Harbor Hotel", 45.0))
  })
}

const back_inside =
  "Load 3 is away, and that would put it back in the tunnel. Add any missed loads first."

test "no strike or new time puts an away load back in the tunnel" {
  play(() => {
    (lena, ann) = send_first_three()
    for number in reverse 16..=20 { strike(ann, number) }
    for member in [ann, lena] {
      expect strike(member, 15) fails e and e.message == back_inside
      expect move_to(member, 15, clock("09:05")) fails e and e.message == back_inside
      expect move_to(member, 3, clock("09:10")) fails e and e.message == back_inside
    }

    return_from(ann, 3, 1)
    strike(ann, 15)
    expect load_of(ann, 3).compartment == 12
    expect deliver(ann, [3]) fails e and e.message.starts_with("Load 3 is still in the tunnel")
  })
}

test "a load that's sent as a strike would take it back in is sent or inside, but not both" {
  play(() => {
    (lena, ann) = send_first_three()
    (ticks, seen) = (tick(ann, [8]), calls.Seen.of(details_of(ann, 20)))
    replies = race(2, i => match i {
      0 => ann.post_call(Server.sending.send(ticks, ""))
      else => lena.post_call(Server.load_corrections.strike_out(20, seen, "Entered twice"))
    })

    load = load_of(ann, 8)
    if replies[0].status() == 200 {
      expect replies[1].contains("Load 8 is away")
        and load.away_on == 2
        and load.compartment is none
    } else {
      expect replies[0].contains("Load 8 is still in the tunnel") and replies[1].status() == 200
      expect load.away_on is none and load.compartment == 12
    }
  })
}
