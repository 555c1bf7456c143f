import server/scenarios { wait }
import ../share/fault { Fault }
import ../share/span { Span }
import ./faults
import ./helpers/actions { decide_on, fault_correction, move_to, relabel, strike }
import ./helpers/clocks { clock }
import ./helpers/crew { lead, operator }
import ./helpers/facts { dry_pump, towels }
import ./helpers/logs { hold_three, run_hotel_hour, run_morning, send_first_three }
import ./helpers/queries { details_of, held_numbers, numbers_inside, report_of }
import ./main { play }
import ./rewashing
import ./sending

with scenarios

test "a missed load, a wrong time and a double entry each put the tunnel right" {
  play(() => {
    ann = operator("ann")
    run_morning(ann, 3)
    missed = Details { at: clock("10:01"), linen: towels("Dogwood") }
    _ = ann.send(Server.load_corrections.add_missed(missed))
    expect numbers_inside(ann) == [3, 2, 4, 1]
    move_to(ann, 3, clock("10:02"))
    expect numbers_inside(ann) == [2, 3, 4, 1]
    strike(ann, 4)
    expect numbers_inside(ann) == [2, 3, 1]
    expect move_to(ann, 4, clock("10:03")) fails e and e.message.contains("has been struck out")
    expect move_to(ann, 3, clock("11:00")) fails e and e.message == "That time hasn't come yet."
  })
}

test "every way of typing a time refuses one that's in the future, or over a year ago" {
  play(() => {
    lena = lead()
    run_morning(lena, 1)
    _ = lena.send(Server.faults.record(dry_pump(5, "08:00", none)))
    was = report_of(lena, 1)
    (at, refusal) = each<(Moment, Text?)>(
      (clock("10:01"), some("That time hasn't come yet.")),
      (clock("10:00"), none),
      (clock("10:00") - 24h * 364, none),
      (clock("10:00") - 24h * 367, some("That's over a year ago.")),
    )
    (details, report) =
      (details_of(lena, 1), Fault { ..was, during: Span { start: at, end: none } })
    replies = [
      lena.post_call(Server.load_corrections.add_missed(Details { at, linen: none })),
      lena.post_call(
        Server.load_corrections.correct(1, Edit.of(details, Details { ..details, at }), "Late")
      ),
      lena.post_call(Server.faults.record(report)),
      lena.post_call(fault_correction(lena, 1, corrected => { corrected = report })),
    ]
    for reply in replies {
      expect (reply.status() == 200) == (refusal is none)
      if refusal is some(message) { expect reply.contains(message) }
    }
  })
}

test "a correction from a screen that's out of date doesn't undo someone else's" {
  play(() => {
    (ann, bo) = (operator("ann"), operator("bo"))
    run_morning(ann, 1)
    was = details_of(bo, 1)
    move_to(ann, 1, clock("09:50"))
    change = Edit.of(was, Details { ..was, linen: towels("Birch") })
    expect bo.send(Server.load_corrections.correct(1, change, "Wrong tag")) fails e
      and e.code == "changed_elsewhere"
    expect bo.send(Server.load_corrections.strike_out(1, Seen.of(was), "Twice")) fails e
      and e.code == "changed_elsewhere"
  })
}

// Without load 1, load 2 still reaches compartment 3 at 10:06:30, and load 3 at 10:08:30.
test "only the lead can make a correction that lifts a hold" {
  play(() => {
    (lena, ann) = (hold_three(), operator("ann"))
    expect strike(ann, 1) fails e and e.message.starts_with("That would lift a hold")
    expect move_to(ann, 3, clock("10:20")) fails e
      and e.message.starts_with("That would lift a hold")
    strike(ann, 14)
    expect held_numbers(ann) == [1, 2, 3]
    strike(lena, 1)
    expect held_numbers(ann) == [2, 3]
  })
}

const ask_the_lead = "only the shift lead can change its customer, kind or weight. Ask them"

test "only the lead changes whose linen is held or waiting for a rewash, or its kind or weight" {
  play(() => {
    (lena, ann) = (run_hotel_hour(), operator("ann"))
    relabel(ann, 1, towels("HARBOR HOTEL"))
    sheets = Linen { ..towels("HARBOR HOTEL"), kind: :sheets }
    for changed in [towels("Birch"), sheets, towels("HARBOR HOTEL", 5.0)] {
      expect relabel(ann, 1, changed) fails e and e.message.contains(ask_the_lead)
    }

    expect details_of(ann, 1).linen == towels("HARBOR HOTEL")
    relabel(lena, 1, towels("Birch"))
    expect details_of(ann, 1).linen == towels("Birch") and held_numbers(ann) == [1, 2]

    decide_on(lena, [2], :rewash)
    expect relabel(ann, 2, towels("Birch")) fails e and e.message.contains(ask_the_lead)
    relabel(ann, 2, towels(" harbor  hotel"))
  })
}

test "a rewash stays after its load, and waits again if it's struck out" {
  play(() => {
    lena = hold_three()
    decide_on(lena, [1], :rewash)
    again = lena.send(Server.rewashing.feed(1))
    wait(1h)
    too_early = "Load 15 is a rewash of load 1, and would go in before that was out."
    expect strike(lena, 1) fails e and e.message.contains("has ordered this load rewashed")
    expect move_to(lena, again, clock("09:30")) fails e and e.message.starts_with(too_early)
    expect move_to(lena, 1, clock("11:00")) fails e and e.message.starts_with(too_early)
    strike(lena, again)
    expect lena.send(Server.rewashing.waiting()).map(load => load.number) == [1]
  })
}

test "an empty pocket can't be corrected to linen, or be sent" {
  play(() => {
    (_, ann) = send_first_three()
    expect ann.send(Server.loads.record_empty()) == 21
    linen = towels("Harbor Hotel")
    expect relabel(ann, 21, linen) fails e
      and e.message == "That's another kind of load. Strike this one out, and add the right one."
    expect ann.send(Server.sending.send([sending.Tick { number: 21, linen }], "")) fails e
      and e.message == "Load 21 is an empty pocket, so nothing was sent."
  })
}
