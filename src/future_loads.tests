// Everyone is warned of loads whose times are in the future, since a fault can miss them.
import test_tabs { BrowserTab, css }
import server/scenarios { move_clock, wait }
import ./helpers/actions { move_to, strike }
import ./helpers/clocks { clock, wait_until }
import ./helpers/crew { engineer, lead, operator }
import ./helpers/facts { towels }
import ./helpers/logs { run_hotel_hour }
import ./helpers/queries { details_of }
import ./loads
import ./main { play }

with scenarios, test_tabs

// Returns the warning on the board, or in its dialog, once the page has caught up.
fn warning(tab: BrowserTab, within: Str = "main >") -> List<Text> {
  wait(3s)
  tab.texts(css("{within} .future"))
}

test "the board and the fault form warn of future loads until their times are corrected" {
  play(() => {
    (_, ann, ed) = (run_hotel_hour(), operator("ann"), engineer("ed"))
    move_clock(1h)
    _ = ann.send(Server.loads.record(towels("Harbor Hotel")))
    move_clock(-1h)
    wait_until(clock("10:03"))
    _ = ann.send(Server.loads.record(towels("Harbor Hotel")))
    expect details_of(ann, 22).at.round_down(1m) == clock("11:00")

    (floor, workshop, correcting) = (ann.open_tab("/"), ed.open_tab("/"), ed.open_tab("/faults/1"))
    workshop.click("Record a fault")
    correcting.click("Correct")
    both = "2 loads have times in the future: #21, #22. Faults can miss them until their times are corrected."
    expect warning(floor) == [both]
    for tab in [workshop, correcting] { expect warning(tab, "dialog") == [both] }

    move_to(ann, 21, clock("10:00"))
    expect warning(floor)
      == ["1 load has a time in the future: #22. Faults can miss it until its time is corrected."]
    move_to(ann, 22, clock("10:03"))
    expect warning(floor).is_empty() and warning(workshop, "dialog").is_empty()
  })
}

// A step is taken at each beat. A load that's one beat ahead is within a minute, and two is beyond.
const beat = 40s

type Beats = Int where 0 <= it <= 6
type Step = record | record_empty | clock_ahead_by(Beats) | strike(u8) | put_right(u8) | rest
type Steps = List<Step> where 6 <= it.size <= 12

test "the warning names just the loads that are over a minute ahead, as the clock and the log change" (
  steps: Steps,
) {
  set_time_limit(3m)
  play(() => {
    lena = lead()
    wait_until(clock("09:59"))
    tab = lena.open_tab("/")
    opening: List<Step> = [:clock_ahead_by(6), :record, :clock_ahead_by(0)]
    var ahead = 0, times = Map<Int, Int>()  // the beat of each load that isn't struck out
    for i, step in opening + steps {
      wait_until(clock("10:00") + beat * (i + ahead))
      numbers = times.keys()
      next = max(i + ahead, times.values().max() else 0)
      match step {
        :record => times[lena.send(Server.loads.record(towels("Alder")))] = next
        :record_empty => times[lena.send(Server.loads.record_empty())] = next
        :clock_ahead_by(beats) => {
          move_clock(beat * (beats - ahead))
          ahead = beats
        }
        :strike(which) if not numbers.is_empty() => {
          strike(lena, numbers[Int(which) % numbers.size])
          _ = times.swap_remove(numbers[Int(which) % numbers.size])
        }
        :put_right(which) if not numbers.is_empty() => {
          move_to(lena, numbers[Int(which) % numbers.size], clock("10:00"))
          times[numbers[Int(which) % numbers.size]] = 0
        }
        else => {}
      }

      future = times.keys().filter(number => times[number] >= i + ahead + 2)
      expect warning(tab).is_empty() == future.is_empty()
      expect tab.texts(css(".future a"))
        == future.sorted_by(number => (times[number], number)).map(number => "#{number}")
    }
  })
}
