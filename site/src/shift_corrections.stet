// Where the lead corrects when a shift started.
import editing { Draft }
import icons { Icon }
import ../../src/shifts { Start }
import ./dialogs { CorrectionDialog }
import ./layout { Field }
import ./repeated_hour { RepeatedHour }

pub view ShiftCorrectionButton(number: Int, start: Start) {
  var is_open = false

  <button on.click={@is_open = true}><Icon name={icons.pencil}/>"Correct its start"</button>
  if @is_open {
    <ShiftCorrectionDialog number={number} start={start} on.close={@is_open = false}/>
  }
}

view ShiftCorrectionDialog(number: Int, start: Start, on.close) {
  var draft = Draft.of(start)

  <CorrectionDialog
    label="Correct a shift"
    heading="Correct shift {number}'s start"
    edits={edit @draft}
    key={number}
    on.submit={
      await Server.shifts.correct_start(number, form)
      await on.close()
    }
    on.close={on.close()}
  >
    <p>"Each shift's log and kilos will go by the new time. No hold changes."</p>
    <Field label="Started at" type="datetime-local" value={edit @draft.at} required/>
    <RepeatedHour field="Started at" at={@draft.at.value()} on.choose={@draft.at.set(value)}/>
  </CorrectionDialog>
}
