import server/scenarios { TestClient }
import ./faults { clock, dry_pump, wait_until }
import ./load_corrections { Details, relabel }
import ./load_file
import ./loads { towels }
import ./main { play }
import ./people { engineer, lead, operator }
import ./races { race }

with scenarios

// Leaves a log at 10:00 in which loads 1 to 20 went in every three minutes from 9:00, each with 50
// kg of towels. The first four are Harbor Hotel's, and the rest Birch Hospital's. Returns the lead.
pub fn run_two_customers() -> TestClient {
  lena = lead()
  wait_until(clock("10:00"))
  for i in 0..20 {
    linen = if i < 4 { towels("Harbor Hotel") } else { towels("Birch Hospital") }
    details = Details { at: clock("09:00") + 3m * i, linen }
    _ = lena.send(Server.load_corrections.add_missed(details))
  }

  lena
}

// Ann, an operator, then sends loads 1 to 3 as delivery 1. Returns the lead and Ann.
pub fn send_first_three() -> (TestClient, TestClient) {
  (lena, ann) = (run_two_customers(), operator("ann"))
  expect deliver(ann, [1, 2, 3]) == 1
  (lena, ann)
}

// This touches loads 3, 4 and 5.
pub fn record_pump_fault(member: TestClient) {
  _ = member.send(Server.faults.record(dry_pump(1, "09:07", "09:13")))
}

pub fn load_of(viewer: TestClient, number: Int) -> survey.Load {
  viewer.send(Server.load_file.open(number)).load
}

pub fn tick(viewer: TestClient, numbers: [Int]) -> List<Tick> {
  numbers.map(number => Tick {
    number,
    linen: load_of(viewer, number).linen else panic("an empty pocket has no box to tick"),
  })
}

pub fn deliver(member: TestClient, numbers: [Int]) -> Int {
  member.send(Server.sending.send(tick(member, numbers), ""))
}

// Each of the first eight loads that's away, with its delivery.
fn away(viewer: TestClient) -> List<(Int, Int)> {
  List.filled_by(8, i => i + 1).filter_map(number => (number, try load_of(viewer, number).away_on))
}

test "a delivery has one customer's ready loads, and isn't an engineer's" {
  play(() => {
    (lena, ann) = send_first_three()
    refusals: List<(List<Int>, Text)> = [
      ([4, 1], "Load 1 is already away on delivery 1, so nothing was sent."),
      ([1], "Load 1 is already away on delivery 1, so nothing was sent."),
      ([9], "Load 9 is still in the tunnel, so nothing was sent."),
      ([4, 5], "Load 5 is for another customer than load 4, so nothing was sent."),
      ([5, 6, 5], "Load 5 is ticked twice, so nothing was sent."),
      ([], "Tick at least one load."),
    ]
    for (numbers, message) in refusals {
      expect deliver(ann, numbers) fails e and e.message == message
    }

    expect deliver(engineer("ed"), [4]) fails e and e.kind is :forbidden
    expect away(ann) == [(1, 1), (2, 1), (3, 1)]
    expect deliver(lena, [4]) == 2
  })
}

test "nothing is sent if a load is held after it was ticked" {
  play(() => {
    (lena, ann) = send_first_three()
    ticks = tick(ann, each([5, 6], [6, 5]))
    record_pump_fault(lena)
    expect ann.send(Server.sending.send(ticks, "")) fails e
      and e.message == "Load 5 is held, so nothing was sent."
    expect deliver(ann, [6]) == 2
  })
}

test "nothing is sent if a load's customer, kind or weight changes after it was ticked" {
  play(() => {
    (_, ann) = send_first_three()
    (ticks, was) = (tick(ann, [5, 6]), towels("Birch Hospital"))
    for changed in [towels("Elm"), Linen { ..was, kind: :sheets }, Linen { ..was, weight: 45.0 }] {
      relabel(ann, 6, changed)
      expect ann.send(Server.sending.send(ticks, "")) fails e
        and e.message == "Load 6 has changed since you ticked it, so nothing was sent."
    }

    relabel(ann, 6, towels("birch  hospital"))
    expect ann.send(Server.sending.send(ticks, "")) == 2
  })
}

test "when two operators send a load at once, one gets the delivery and the other is refused" {
  play(() => {
    (lena, ann) = send_first_three()
    record_pump_fault(lena)
    (crew, ticks) = ([ann, operator("bo")], tick(lena, [6]))
    replies = race(2, i => crew[i].post_call(Server.sending.send(ticks, "")))
    expect replies.count(reply => reply.status() == 200 and reply.int_at("") == 2) == 1
    expect replies.count(reply => reply.contains("Load 6 is already away on delivery 2")) == 1
  })
}

test "a delivery is saved whole and once, even if the server crashes or its disk fails" {
  play(() => {
    (_, ann) = send_first_three()
    (same_call, ticks) = (ann.with_header("idempotency-key", "k1"), tick(ann, [5, 6]))
    _ = simulate(() => same_call.post_call(Server.sending.send(ticks, "")))
    expect same_call.send(Server.sending.send(ticks, "")) == 2
    expect away(ann) == [(1, 1), (2, 1), (3, 1), (5, 2), (6, 2)]
  })
}
