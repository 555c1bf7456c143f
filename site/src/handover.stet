// Where the lead ends one shift and starts the next, and the note that they leave.
import calls { Seen }
import icons { Icon }
import widgets/dialog { AlertDialog }
import ../../src/shifts { Heading }
import ./layout { Field }

pub view HandoverButton(shift: Int) {
  var ending: Int? = none

  <button class="ghost" on.click={@ending = shift}>
    <Icon name={icons.arrow_right_left}/>"Hand over"
  </button>
  if @ending is some(ending) {
    <HandoverDialog ending={ending} on.close={@ending = none}/>
  }
}

view HandoverDialog(ending: Int, on.close) {
  <AlertDialog aria-label="Handover" on.close={on.close()}>
    <form
      on.submit={
        // allow(unchecked-edit): This is the shift that was showing when the dialog opened.
        await Server.shifts.hand_over(Seen.of(ending), form)
        await on.close()
      }
    >
      <h2>"Hand over shift {ending}"</h2>
      <p>"The next shift starts with a fresh log and totals. The tunnel and its holds carry on."</p>
      <Field label="Note for the next shift (optional)" name="note" autocomplete="off"/>
      <footer>
        <button type="button" on.click={on.close()}>"Cancel"</button>
        <button class="primary">"Start the next shift"</button>
      </footer>
    </form>
  </AlertDialog>
}

// What the lead left for this shift to read, if anything.
pub fn handover_of(shift: Heading) -> Text? {
  note = try shift.handover
  if note.is_blank() { none } else { "Handover from {shift.started_by}: {note}" }
}

pub view HandoverNote(shift: Heading) {
  if handover_of(shift) is some(handover) {
    <p class="alert handover"><Icon name={icons.sticky_note}/><span>{handover}</span></p>
  }
}
