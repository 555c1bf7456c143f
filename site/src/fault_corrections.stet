// What an engineer can do to a fault that's already in the log.
import calls
import editing { Draft }
import icons { Icon }
import ../../share/fault { Fault }
import ../../src/faults
import ./dialogs { CorrectionDialog, StrikeDialog }
import ./fault_form { FaultFields }
import ./layout

pub view FaultCorrectionButtons(number: Int, report: Fault) {
  live decision = calls.deciding_on(report)
  var is_correcting = false
  var is_striking = false

  if report.during.end is none {
    <button on.click={await Server.faults.mark_fixed(number, @decision.seen)}>
      <Icon name={icons.check}/>
      "It's fixed now"
    </button>
  }
  <button on.click={@is_correcting = true}><Icon name={icons.pencil}/>"Correct"</button>
  <button class="ghost" on.click={@is_striking = true}>"Strike out"</button>
  if @is_correcting {
    <FaultCorrectionDialog number={number} report={report} on.close={@is_correcting = false}/>
  }
  if @is_striking {
    <StrikeDialog
      heading="Strike out fault {number}?"
      effect="Do this if it never happened. It will no longer hold any load."
      on.strike={await Server.faults.strike_out(number, @decision.seen, value)}
      on.close={@is_striking = false}
    />
  }
}

view FaultCorrectionDialog(number: Int, report: Fault, on.close) {
  var draft = Draft.of(report)

  <CorrectionDialog
    label="Correct a fault"
    heading="Correct fault {number}"
    edits={edit @draft}
    key={number}
    on.submit={
      await Server.faults.correct(number, form)
      await on.close()
    }
    on.close={on.close()}
  >
    <FaultFields draft={edit @draft} saved_end={report.during.end}/>
  </CorrectionDialog>
}
