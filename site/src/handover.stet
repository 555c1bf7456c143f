// Where the lead ends one shift and starts the next, and the note that they leave.
import calls { Seen }
import icons { Icon }
import ../../src/shifts { Heading }
import ./dialogs { FormDialog }
import ./layout { Field }

pub view HandoverButton(shift: Int) {
  var ending: Int? = none

  <button class="ghost" on.click={@ending = shift}>
    <Icon name={icons.arrow_right_left}/>"Hand over"
  </button>
  if @ending is some(ending) {
    <HandoverDialog ending={ending} on.close={@ending = none}/>
  }
}

view HandoverDialog(ending: Int, on.close) {
  <FormDialog
    label="Handover"
    heading="Hand over shift {ending}"
    accept="Start the next shift"
    on.submit={
      // allow(unchecked-edit): This is the shift that was showing when the dialog opened.
      await Server.shifts.hand_over(Seen.of(ending), form)
      await on.close()
    }
    on.close={on.close()}
  >
    <p>"The next shift starts with a fresh log and totals. The tunnel and its holds carry on."</p>
    <Field label="Note for the next shift (optional)" name="note" autocomplete="off"/>
  </FormDialog>
}

// What the lead left for this shift to read, if anything.
pub fn handover_of(shift: Heading) -> Text? {
  note = try shift.handover
  if note.is_blank() { none } else { "Handover from {shift.started_by}: {note}" }
}

pub view HandoverNote(shift: Heading) {
  if handover_of(shift) is some(handover) {
    <p class="alert handover"><Icon name={icons.sticky_note}/><span>{handover}</span></p>
  }
}
