// What someone does to the log, by the calls that the page makes.
import calls { Edit, ExportCall, Seen }
import server/scenarios { TestClient }
import ../../share/fault { Fault }
import ../../share/linen { Linen }
import ../../share/load { Case, faults_holding }
import ../faults
import ../holds { Choice, Review }
import ../load_corrections { Details }
import ../loads
import ../sending { Tick }
import ../shifts { Start }
import ./queries { details_of, load_of, report_of }

// Pushes every load out of the tunnel, with empty pockets.
pub fn run_out(feeder: TestClient) {
  for _ in 0..12 { _ = feeder.send(Server.loads.record_empty()) }
}

// ## Corrections

pub fn strike(member: TestClient, number: Int) {
  seen = Seen.of(details_of(member, number))
  member.send(Server.load_corrections.strike_out(number, seen, "Entered twice"))
}

pub fn move_to(member: TestClient, number: Int, at: Moment) {
  was = details_of(member, number)
  _ = member.send(
    Server.load_corrections.correct(number, Edit.of(was, Details { ..was, at }), "Late")
  )
}

pub fn relabel(member: TestClient, number: Int, linen: Linen) {
  was = details_of(member, number)
  change = Edit.of(was, Details { ..was, linen })
  _ = member.send(Server.load_corrections.correct(number, change, "Wrong tag"))
}

pub fn correct_fault(member: TestClient, number: Int, change: fn(edit Fault)) {
  _ = member.send(fault_correction(member, number, change))
}

// The call for that, to send later. It starts from the fault as it stands now.
pub fn fault_correction(
  viewer: TestClient,
  number: Int,
  change: fn(edit Fault),
) -> ExportCall<Fault> {
  was = report_of(viewer, number)
  var report = copy was
  change(edit report)
  Server.faults.correct(number, Edit.of(was, report), "Checked")
}

pub fn move_start(member: TestClient, shift: Int, at: Moment) {
  was = member.send(Server.shifts.one(shift)).start.facts
  _ = member.send(Server.shifts.correct_start(shift, Edit.of(was, Start { at }), "Late"))
}

// ## Decisions

pub fn look_at(viewer: TestClient, numbers: [Int]) -> Seen<Review> {
  chosen = numbers.map(number => load_of(viewer, number))
  shown = viewer.send(Server.holds.reports(faults_holding(chosen)))
  Seen.of(Review { cases: chosen.map(Case.of), faults: shown })
}

pub fn decide_on(lena: TestClient, numbers: [Int], choice: Choice) {
  lena.send(Server.holds.decide(look_at(lena, numbers), choice, ""))
}

pub fn take_back_decision(member: TestClient, number: Int) {
  seen = Seen.of(Case.of(load_of(member, number)))
  member.send(Server.holds.take_back(seen))
}

// ## Deliveries

pub fn tick(viewer: TestClient, numbers: [Int]) -> List<Tick> {
  numbers.map(number => Tick {
    number,
    linen: load_of(viewer, number).linen else panic("an empty pocket has no box to tick"),
  })
}

pub fn deliver(member: TestClient, numbers: [Int]) -> Int {
  member.send(Server.sending.send(tick(member, numbers), ""))
}

pub fn return_from(member: TestClient, load: Int, delivery: Int) {
  member.send(Server.sending.mark_returned(load, delivery, "Ticked by mistake"))
}
