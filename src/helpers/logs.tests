// The logs that scenes start from.
import server/scenarios { TestClient }
import ../../share/fault { Fault }
import ../../share/linen { Kilos }
import ../faults
import ../load_corrections { Details }
import ../loads
import ../rewashing
import ./actions { decide_on, deliver, return_from, run_out }
import ./clocks { clock, wait_until }
import ./crew { lead, operator }
import ./facts { dry_pump, towels }

// Feeds a load every two minutes: load 1 at 10:00:30, load 2 at 10:02:30, and so on. Load n weighs
// 40 + n kg. They're for Alder, Birch and Cedar in turn.
pub fn run_morning(feeder: TestClient, count: Int) {
  customers = ["Alder", "Birch", "Cedar"]
  for i in 0..count {
    wait_until(clock("10:00") + 30s + 2m * i)
    _ = feeder.send(Server.loads.record(towels(customers[i % 3], Kilos.units(410 + 10 * i))))
  }
}

// Runs 14 loads, and records a fault that holds 1 and 2, which are out, and 3, which is in the last
// compartment. Returns the lead.
pub fn hold_three() -> TestClient {
  lena = lead()
  run_morning(lena, 14)
  _ = lena.send(Server.faults.record(dry_pump(3, "10:05", "10:09")))
  lena
}

// Feeds Harbor Hotel's 50 kg at 10:00:00, and Birch's 40 kg at 10:03:05.
pub fn run_two_loads(feeder: TestClient) {
  wait_until(clock("10:00"))
  _ = feeder.send(Server.loads.record(towels("Harbor Hotel", 50.0)))
  wait_until(clock("10:03") + 5s)
  _ = feeder.send(Server.loads.record(towels("Birch", 40.0)))
}

// Leaves a log at 10:00 in which loads 1 to 20 went in every three minutes from 9:00, each with 50
// kg of towels. The first few are Harbor Hotel's, and the rest Birch Hospital's. Returns the lead.
fn run_hour(hotel_loads: Int) -> TestClient {
  lena = lead()
  wait_until(clock("10:00"))
  for i in 0..20 {
    linen = if i < hotel_loads { towels("Harbor Hotel") } else { towels("Birch Hospital") }
    details = Details { at: clock("09:00") + 3m * i, linen }
    _ = lena.send(Server.load_corrections.add_missed(details))
  }

  lena
}

// That hour with only the hotel's linen. Fault 1, "Pump low", holds the first two loads.
pub fn run_hotel_hour() -> TestClient {
  lena = run_hour(20)
  low_pump = Fault { ..dry_pump(1, "09:01", "09:04"), description: "Pump low" }
  _ = lena.send(Server.faults.record(low_pump))
  lena
}

// That hour with no fault, and with just loads 1 to 4 for the hotel.
pub fn run_two_customers() -> TestClient { run_hour(4) }

// Ann, an operator, then sends loads 1 to 3 as delivery 1. Returns the lead and Ann.
pub fn send_first_three() -> (TestClient, TestClient) {
  (lena, ann) = (run_two_customers(), operator("ann"))
  expect deliver(ann, [1, 2, 3]) == 1
  (lena, ann)
}

// This touches loads 3, 4 and 5.
pub fn record_pump_fault(member: TestClient) {
  _ = member.send(Server.faults.record(dry_pump(1, "09:07", "09:13")))
}

// After the pump fault, load 3 comes back and is rewashed as load 21, which comes out. Returns the
// lead and Ann.
pub fn rewash_load_three() -> (TestClient, TestClient) {
  (lena, ann) = send_first_three()
  record_pump_fault(lena)
  decide_on(lena, [3], :rewash)
  return_from(ann, 3, 1)
  expect ann.send(Server.rewashing.feed(3)) == 21
  run_out(ann)
  (lena, ann)
}
