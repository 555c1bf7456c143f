// Marking a load returned.
import widgets/toasts
import ../../share/fault { Fault, Remark }
import ../../src/access { Duty }
import ../../src/deliveries
import ../../src/holds
import ../../src/sending
import ./deciding { Reports }
import ./dialogs { FormDialog, ReasonField }
import ./history_list
import ./layout

// A return that has yet to be confirmed. `faults` held the load when the button was pressed. If
// there's more to read by the time that a ticked return is confirmed, the server refuses it.
type Returning { load: Int, delivery: Int, may_decide: Bool, faults: Map<Int, Fault> }

// The return that's under way on a screen. Any number of `ReturnButton`s can begin it, and one
// `ReturnDialog` shows it.
pub helper return_desk(duties: List<Duty>) {
  pub var returning: Returning? = none
  pub live may_return = duties.has(:deliver)

  pub fn begin(load: Int, delivery: Int) {
    may_decide = duties.has(:decide)
    faults = if may_decide { await Server.holds.reports_holding(load) } else { Map() }
    @returning = Returning { load, delivery, may_decide, faults }
  }

  pub fn close() { @returning = none }
}

pub view ReturnButton(desk: return_desk, load: Int, delivery: Int, ...button) {
  <button on.click={await desk.begin(load, delivery)} ...>"Mark returned"</button>
}

// Draw this where it outlasts the button, so that someone who was overtaken is told so.
pub view ReturnDialog(desk: return_desk) {
  if desk.returning is some(returning) {
    <ReturnForm returning={returning} on.close={desk.close()}/>
  }
}

view ReturnForm(returning: Returning, on.close) {
  var wash_again = false

  fn save(reason: Remark) {
    Returning { load, delivery, faults, .. } = returning
    await Server.sending.mark_returned(
      load,
      delivery,
      reason,
      wash_again: @wash_again,
      shown: faults,
    )
    toasts.show("Load {load} is marked returned.", kind: :success)
    await on.close()
  }

  <FormDialog
    label="A return"
    heading="Is load {returning.load} back from delivery {returning.delivery}?"
    accept="Mark it returned"
    on.submit={await save(form)}
    on.close={on.close()}
  >
    <p>
      "Do this once it's here, or if it never left. "
      if @wash_again {
        "It will wait for a rewash, in place of any hold."
      } else {
        "Any hold or order to rewash still stands."
      }
    </p>
    if not returning.faults.is_empty() {
      <p>"It's held by:"</p>
      <Reports faults={returning.faults}/>
    }
    <ReasonField/>
    if returning.may_decide {
      <label><input type="checkbox" checked={edit @wash_again}/> "Wash it again"</label>
    } else {
      <p class="muted">"If it needs washing again, ask the shift lead to order that first."</p>
    }
  </FormDialog>
}
