// A shift that began while the server's clock was ahead, and correcting when a shift started.
import calls { Edit, Seen }
import test_tabs { BrowserTab, css }
import server/scenarios { TestClient, kill, move_clock, start, wait }
import ./helpers/actions { move_start, move_to }
import ./helpers/clocks { clock, wait_until }
import ./helpers/crew { engineer, invited, lead, signed_in }
import ./helpers/facts { towels }
import ./helpers/logs { send_first_three }
import ./helpers/races { race }
import ./helpers/screens { rows }
import ./loads
import ./main { play }
import ./shifts { Start }

with scenarios, test_tabs

fn record_load(member: TestClient) {
  _ = member.send(Server.loads.record(towels("Birch Hospital")))
}

fn loads_of(viewer: TestClient, shift: Int) -> List<Int> {
  viewer.send(Server.shifts.one(shift)).loads.map(logged => logged.load.number)
}

// Returns the board's warning, once the page has caught up.
fn warning(tab: BrowserTab) -> List<Text> {
  wait(3s)
  tab.texts(css(".future-shifts"))
}

// The dialog has to be open.
fn save_start(tab: BrowserTab, time: Str, reason: Str = "The clock was wrong") {
  tab.type("Started at", "2027-03-01T{time}")
  tab.type("Reason", reason)
  tab.click("Save correction")
}

// Load 21 starts shift 2 on March 31. At 10:03 on March 1 it's corrected, and load 22 goes in.
fn start_shift_next_month() -> (TestClient, TestClient) {
  _ = send_first_three()
  move_clock(24h * 30)
  record_load(signed_in("ann"))  // No session lasts that long.
  move_clock(-24h * 30)
  wait_until(clock("10:03"))
  (lena, ann) = (lead(), signed_in("ann"))
  move_to(lena, 21, clock("10:00"))
  record_load(ann)
  (lena, ann)
}

test "everyone is warned of a shift that starts in the future, and it can't be handed over" {
  play(() => {
    (lena, ann) = start_shift_next_month()
    for member in [lena, ann, engineer("ed")] {
      expect warning(member.open_tab("/")) == [
        "Shift 2 starts in the future. New loads are missing from this log and its kilos until the shift lead corrects its start.",
      ]
    }

    expect lena.send(Server.shifts.hand_over(Seen.of(2), "")) fails e
      and e.message == "Shift 2 starts in the future. Correct its start before you hand over."
  })
}

test "the lead corrects a shift's start, and the log, the kilos and the 24 hours go by that" {
  set_time_limit(2m)
  play(() => {
    (lena, ann) = start_shift_next_month()
    (floor, office) = (ann.open_tab("/"), lena.open_tab("/shifts/2"))
    office.click("Correct its start")
    for (time, reason, refusal) in [
      ("10:01", " ", "Write a few words, in up to 300 characters."),
      ("08:59", "Wrong", "Shift 2 can't start before shift 1 does."),
      ("10:30", "Wrong", "That time hasn't come yet."),
    ] {
      save_start(office, time, reason: reason)
      expect office.has_text(css("dialog"), refusal) and warning(floor).size == 1
    }

    save_start(office, "10:01")
    expect warning(floor).is_empty() and floor.is_visible("Shift 2, since Mar 1, 10:01 AM")
    expect floor.texts(css(".log tbody a")) == ["#22"]
    expect rows(floor, ".totals", 8) == ["Birch Hospital | 50.0 | – | – | – | 50.0 | – | –"]
    expect loads_of(ann, 1) == List.filled_by(21, i => i + 1)

    floor.visit("/shifts/2")
    expect not floor.is_visible("Correct its start")
    expect floor.texts(css(".history li > *")) == [
      "Recorded by ann, Mar 31, 10:00 AM",
      "Started Mar 31, 10:00 AM",
      "Corrected by lena, Mar 1, 10:03 AM",
      "Started Mar 1, 10:01 AM",
      "The clock was wrong",
    ]

    for tab in [floor, office] { tab.close() }
    for at in [clock("10:00") + 24h, clock("10:02") + 24h] {
      wait_until(at)
      record_load(ann)
    }

    expect loads_of(ann, 2) == [22, 23] and loads_of(ann, 3) == [24]
  })
}

test "a start can still be corrected once its warning has gone, and its shift has ended" {
  set_time_limit(2m)
  play(() => {
    (lena, ann) = send_first_three()
    move_clock(1h)
    lena.send(Server.shifts.hand_over(Seen.of(1), "Watch the alkali"))
    move_clock(-1h)
    wait_until(clock("10:03"))
    record_load(ann)
    floor = ann.open_tab("/")
    expect warning(floor).size == 1
    wait_until(clock("11:30"))
    expect warning(floor).is_empty() and loads_of(ann, 1).has(21)
    lena.send(Server.shifts.hand_over(Seen.of(2), ""))

    wait_until(clock("11:35"))
    office = lena.open_tab("/shifts/2")
    office.click("Correct its start")
    save_start(office, "11:31")
    expect office.has_text(css("dialog"), "Shift 2 can't start after shift 3 does.")
    save_start(office, "10:01")
    expect [1, 2, 3].filter(shift => loads_of(ann, shift).has(21)) == [2]
    expect office.is_visible("Handover from lena: Watch the alkali")
  })
}

test "only the lead corrects a start, to a time that could be right, and that outlasts a restart" {
  play(() => {
    (lena, ann) = start_shift_next_month()
    for member in [ann, engineer("ed")] {
      expect move_start(member, 2, clock("10:01")) fails e
        and e.message == "Only the shift lead can correct a shift's start."
    }

    expect move_start(lena, 1, clock("09:00") - 24h * 365) fails e
      and e.message == "That's over a year ago. Check the date."
    for at in ["10:02", "10:01", "10:01"] { move_start(lena, 2, clock(at)) }
    kill()
    start([])
    changes = ann.send(Server.shifts.one(2)).start.changes
    expect changes.map(it => (it.was.at.round_down(1m), it.became.at))
      == [(clock("10:00") + 24h * 30, clock("10:02")), (clock("10:02"), clock("10:01"))]
    lena.send(Server.shifts.hand_over(Seen.of(2), ""))
    expect ann.send(Server.shifts.one(3)).heading.during.start.round_down(1m) == clock("10:03")
  })
}

test "the board names each shift that starts in the future, until its own start is corrected" {
  play(() => {
    (lena, ann) = send_first_three()
    move_clock(1h)
    for shift in [1, 2] { lena.send(Server.shifts.hand_over(Seen.of(shift), "")) }
    move_clock(-1h)
    wait_until(clock("10:03"))
    floor = ann.open_tab("/")
    expect warning(floor) == [
      "Shift 2, Shift 3 start in the future. New loads are missing from this log and its kilos until the shift lead corrects their starts, in that order.",
    ]
    move_start(lena, 2, clock("10:01"))
    expect warning(floor)[0].starts_with("Shift 3 starts in the future.")
    move_start(lena, 3, clock("10:01"))
    expect warning(floor).is_empty()
  })
}

test "when two leads correct starts at once, and they can't both stand, just one is saved" {
  other = each(1, 2)
  play(() => {
    leads = [start_shift_next_month().0, invited("max", :lead).0]
    changes = [(2, "10:01"), (other, "10:02")].map(((shift, at)) => {
      was = leads[0].send(Server.shifts.one(shift)).start.facts
      (shift, Edit.of(was, Start { at: clock(at) }))
    })

    replies = race(2, i => {
      leads[i].post_call(Server.shifts.correct_start(changes[i].0, changes[i].1, "Late"))
    })

    expect replies.count(reply => reply.status() == 200) == 1
    expect loads_of(leads[0], 1) + loads_of(leads[0], 2) == List.filled_by(22, i => i + 1)
  })
}

type Hours = Int where 0 <= it <= 60
type Step = clock_ahead_by(Hours) | record | hand_over
type Steps = List<Step> where 4 <= it.size <= 8

test "whatever the server's clock does, a new load is in the board's log or the board says why" (
  steps: Steps,
) {
  set_time_limit(3m)
  play(() => {
    lena = lead()
    record_load(lena)
    var ahead = 0
    for step in steps + [Step.clock_ahead_by(0)] {
      match step {
        :clock_ahead_by(hours) => {
          move_clock(1h * (hours - ahead))
          ahead = hours
        }
        :record => record_load(lena)
        :hand_over => {
          current = lena.send(Server.shifts.list(none)).shifts[0].number
          _ = lena.post_call(Server.shifts.hand_over(Seen.of(current), ""))
        }
      }
    }

    wait(2m)
    number = lena.send(Server.loads.record_empty())
    tab = lena.open_tab("/")
    future = lena.send(Server.shifts.list(none)).shifts.filter(it => it.during.start > Clock.now())
    expect tab.texts(css(".log tbody a")).has("#{number}") or not warning(tab).is_empty()
    expect tab.texts(css(".future-shifts a")) == future.reversed().map(it => "Shift {it.number}")
  })
}
