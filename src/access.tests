import calls { Edit, Seen }
import server/access_test { Customer }
import server/scenarios { Reply, TestClient, anonymous, checkpoint, wait }
import server/two_worlds
import ../share/span { Span }
import ../share/washer { compartment_count }
import ./account
import ./faults
import ./helpers/actions {
  correct_fault, decide_on, deliver, move_start, return_from, run_out, strike, take_back_decision,
}
import ./helpers/clocks { clock }
import ./helpers/crew { engineer, invited, lead, mailed_code, operator, signed_in }
import ./helpers/facts { dry_pump, towels }
import ./helpers/queries { details_of, load_of, report_of }
import ./holds { Review }
import ./load_corrections
import ./loads
import ./main { play }
import ./people
import ./ready
import ./reset
import ./rewashing
import ./sample
import ./shifts
import ./tracing

// This finds each export by itself, and fails if one works for a role that it isn't listed for.
// The whole crew works on one log, so everything is shared.
test "each role can use only its own routes" with scenarios {
  set_time_limit(15m)
  access_test.run(play, set_up_crew, [:shared("/*")])
}

// This plays a scene twice, changing only an address, and fails if any route then sends an outsider
// something different.
test "only a lead can tell what someone's email address is" with scenarios {
  set_time_limit(15m)
  two_worlds.run(play, worlds => {
    (lena, outsiders) = (lead(), [operator("bo"), engineer("ed"), anonymous()])
    lena.send(Server.sample.load())
    rewash_a_load(lena, "Alder")
    make_corrections(lena)
    _ = worlds.secretly_either(
      owner: lena,
      outsiders: outsiders,
      () => have_ann_work(lena, "ann"),
      () => have_ann_work(lena, "amy"),
    )
    for outsider in outsiders {
      _ = outsider.post_call(
        Server.holds.decide(Seen.of(Review { cases: [], faults: Map() }), :release, "")
      )
      _ = outsider.post_call(Server.rewashing.feed(1))
      _ = outsider.post_call(Server.rewashing.order(5, "Stained"))

      // The log has six faults.
      for fault in 1..=7 { _ = outsider.post_call(Server.holds.reports([fault])) }
      try_previews(outsider)
      try_shelves(outsider)
    }
  })
}

// Ann joins from this mailbox and writes in each table, so any signature could give it away.
fn have_ann_work(lena: TestClient, mailbox: Str) -> Reply {
  since = checkpoint()
  lena.send(Server.people.invite("Ann", "{mailbox}@example.com", :lead))
  anonymous().send(Server.reset.set_password(mailed_code(mailbox, since), "a-password"))
  ann = signed_in(mailbox)
  _ = ann.send(Server.loads.record(towels("Alder")))
  _ = ann.send(Server.faults.record(dry_pump(1, "08:00", none)))
  decide_on(ann, [39], :release)
  return_from(ann, 22, deliver(ann, [22]))
  ann.send(Server.shifts.hand_over(Seen.of(1), ""))
  move_start(ann, 2, clock("08:30"))

  // Everyone starts with the same password, so the outsiders could otherwise sign in as her.
  ann.post_call(Server.account.change_password("a-password", "one-of-her-own"))
}

// The preview has too many inputs for two_worlds to combine. These reach every load, just the ones
// that are inside now, and none, and the last is back to front.
fn try_previews(outsider: TestClient) {
  spans = [
    Span { start: clock("00:00"), end: none },
    Span { start: clock("23:00"), end: clock("23:00") },
    Span { start: clock("00:00"), end: clock("01:00") },
    Span { start: clock("09:00"), end: clock("08:00") },
  ]
  for compartment in 1..=compartment_count {
    for during in spans {
      for is_given in [false, true] {
        _ = outsider.post_call(
          Server.tracing.preview(compartment, during, is_until_given: is_given)
        )
      }
    }
  }
}

// So has the list of ready loads. These reach all of it, its last page, and one customer's part.
fn try_shelves(outsider: TestClient) {
  for chosen in ["", "alder", "oakfield care home", "ann@example.com"] {
    _ = outsider.post_call(Server.ready.shelf(chosen, 1, 1000))
    _ = outsider.post_call(Server.ready.shelf(chosen, 1000, 1))
  }
}

// Each role is refused all but these and its own, so a route that's added later is tested too.
const for_visitors = "/_calls/account/sign_in /_calls/reset/* /_calls/session /_calls/sign_out"

const for_everyone = """
  {for_visitors} /_calls/account/* /_calls/board/* /_calls/tracing/* /_calls/holds/held
  /_calls/holds/reports /_calls/holds/reports_holding /_calls/load_file/* /_calls/loads/customers
  /_calls/rewashing/waiting /_calls/shifts/list /_calls/shifts/current /_calls/shifts/one
  /_calls/deliveries/* /_calls/ready/* /_calls/recalls/* /_calls/server_clock/*
  """

const for_operators =
  "/_calls/loads/* /_calls/load_corrections/* /_calls/rewashing/feed /_calls/sending/*"

fn set_up_crew(name: Str) -> Customer {
  (lena, ann, ed) = (lead(), operator(name), engineer("engineer-{name}"))
  signed_out = operator("old-{name}")
  expect signed_out.post("/_calls/sign_out", "").status() == 204
  (leaver, leaver_id) = invited("left-{name}", :lead)
  _ = lena.send(Server.people.set_disabled(leaver_id, true))
  rewash_a_load(lena, "Hotel {name}")
  send_a_load(lena, "Hotel {name}")
  make_corrections(lena)
  Customer {
    people: [copy ann, copy ed],
    staff: [lena],
    staff_only: [
      "/_calls/people/*", "/_calls/holds/decide", "/_calls/holds/take_back",
      "/_calls/rewashing/order", "/_calls/shifts/hand_over", "/_calls/shifts/correct_start",
      "/_calls/sample/*",
    ],
    refused: [
      (signed_out, "/_calls/* except {for_visitors}"),
      (leaver, "/_calls/* except {for_visitors}"),
      (ann, "/_calls/* except {for_everyone} {for_operators}"),
      (ed, "/_calls/* except {for_everyone} /_calls/faults/*"),
    ],
  }
}

// The tests can't make up a decision, a delivery or a correction that works, so these show them
// some.
fn rewash_a_load(lena: TestClient, customer: Str) {
  number = lena.send(Server.loads.record(towels(customer)))
  went_in = details_of(lena, number).at
  var blip = dry_pump(1, "08:00", none)
  blip.during = Span { start: went_in, end: went_in }
  _ = lena.send(Server.faults.record(blip))
  wait(1s)
  decide_on(lena, [number], :release)
  take_back_decision(lena, number)
  decide_on(lena, [number], :rewash)
  run_out(lena)
  _ = lena.send(Server.rewashing.feed(number))
}

fn send_a_load(lena: TestClient, customer: Str) {
  wait(1m)
  number = lena.send(Server.loads.record(towels(customer)))
  run_out(lena)
  if load_of(lena, number).status == :held { decide_on(lena, [number], :release) }
  return_from(lena, number, deliver(lena, [number]))
  _ = deliver(lena, [number])
  lena.send(Server.rewashing.order(number, "Stained"))
  take_back_decision(lena, number)
}

fn make_corrections(lena: TestClient) {
  ongoing = dry_pump(12, "08:00", none)
  fixed = lena.send(Server.faults.record(ongoing))
  lena.send(Server.faults.mark_fixed(fixed, Seen.of(ongoing)))
  false_alarm = lena.send(Server.faults.record(dry_pump(12, "08:00", "08:10")))
  past = report_of(lena, false_alarm)
  correct_fault(lena, false_alarm, _ => {})
  lena.send(Server.faults.strike_out(false_alarm, Seen.of(past), "False alarm"))

  load = lena.send(Server.loads.record_empty())
  details = details_of(lena, load)
  _ = lena.send(Server.load_corrections.correct(load, Edit.of(details, details), "Checked"))
  strike(lena, load)
  move_start(lena, 1, clock("06:00"))
}
