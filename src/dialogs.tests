// What all the dialogs have in common.
import test_tabs { css }
import server/scenarios { wait }
import ./deliveries
import ./helpers/actions { return_from }
import ./helpers/logs { record_pump_fault, send_first_three }
import ./main { play }
import ./shifts

with scenarios, test_tabs

// The screen that each dialog is on, the button that opens it, and its empty text field.
const dialogs: List<(Text, Text, Text)> = [
  ("/", "Hand over", "Note for the next shift (optional)"),
  ("/", "Record a fault", "What was wrong"),
  ("/", "Add a missed load", "Whose linen"),
  ("/loads/6", "Correct", "Reason"),
  ("/loads/6", "Strike out", "Reason"),
  ("/loads/6", "Wash it again", "Reason"),
  ("/loads/4", "Release", "Note (optional)"),
  ("/loads/4", "Rewash", "Note (optional)"),
  ("/loads/1", "Mark returned", "Reason"),
  ("/faults/1", "Correct", "Reason"),
  ("/faults/1", "Strike out", "Reason"),
  ("/shifts/1", "Correct its start", "Reason"),
  ("/deliveries", "Send", "Note (optional)"),
]

test "Cancel or Escape closes each dialog, saves nothing, and forgets what was typed" {
  set_time_limit(3m)
  is_by_escape = each(false, true)
  play(() => {
    (lena, _) = send_first_three()
    record_pump_fault(lena)
    (log, sent) = (lena.send(Server.shifts.current()), lena.send(Server.deliveries.list(none)))
    for (screen, button, field) in dialogs {
      tab = lena.open_tab(screen)
      if button == "Send" { tab.click("Tick load 6") }
      tab.click(button)
      tab.type(field, "Oops")
      if is_by_escape { tab.press("escape") } else { tab.click("Cancel") }
      expect tab.count(css("dialog")) == 0
      tab.click(button)
      expect tab.value(field) == ""
      tab.close()
    }

    expect lena.send(Server.shifts.current()) == log
    expect lena.send(Server.deliveries.list(none)) == sent
  })
}

// Each screen on which load 3 can be marked returned, and its button there.
const ways_to_return: List<(Text, Text)> = [
  ("/loads/3", "Mark returned"),
  ("/deliveries/1", "Mark returned: load 3"),
  ("/recalls", "Mark returned: load 3"),
  ("/faults/1", "Mark returned: load 3"),
]

test "a return's dialog outlasts its button, but not its screen" {
  (screen, button) = ways_to_return[each(0..ways_to_return.size)]
  play(() => {
    (lena, ann) = send_first_three()
    record_pump_fault(lena)
    tab = lena.open_tab("/loads/2")
    tab.visit(screen)
    tab.click(button)
    return_from(ann, 3, 1)
    wait(2s)
    expect not tab.is_visible(button)
    expect tab.texts(css("dialog h2")) == ["Is load 3 back from delivery 1?"]
    tab.back()
    expect tab.address() == "/loads/2" and tab.count(css("dialog")) == 0
  })
}
