// A load's deliveries and returns, and the dialog that marks it returned.
import widgets/toasts
import ../../share/fault { Fault, Remark }
import ../../share/load { Load }
import ../../src/access { Duty }
import ../../src/deliveries { Outing, SignedReturn }
import ../../src/holds
import ../../src/sending
import ./deciding { Reports }
import ./dialogs { FormDialog, ReasonField }
import ./history_list { Signed }
import ./layout

// A return that has yet to be confirmed. `faults` held the load when the button was pressed. If
// there's more to read by the time that a ticked return is confirmed, the server refuses it.
pub type Returning { load: Int, delivery: Int, may_decide: Bool, faults: Map<Int, Fault> }

pub fn begin_return(load: Int, delivery: Int, duties: [Duty]) -> Returning {
  may_decide = duties.has(:decide)
  faults = if may_decide { await Server.holds.reports_holding(load) } else { Map() }
  Returning { load, delivery, may_decide, faults }
}

// The oldest comes first.
pub view OutingList(load: Load, outings: List<Outing>, duties: List<Duty>) {
  var returning: Returning? = none

  <h2>"Deliveries"</h2>
  <ol class="history outings">
    for outing in outings {
      <li>
        <Signed verb="Sent" signature={outing.signed}/>
        <span>
          <a href="/deliveries/{outing.delivery}">"Delivery {outing.delivery}"</a>
          " to {outing.customer}"
        </span>
      </li>
      if outing.return_made is some(made) { <li><Returned made={made}/></li> }
    }
  </ol>
  if duties.has(:deliver) and load.away_on is some(delivery) {
    <div>
      <button on.click={@returning = await begin_return(load.number, delivery, duties)}>
        "Mark returned"
      </button>
    </div>
  }
  if @returning is some(returning) {
    <ReturnDialog returning={returning} on.close={@returning = none}/>
  }
}

pub view Returned(made: SignedReturn) {
  <Signed verb="Returned" signature={made.signed}/>" "<q>{made.reason}</q>
}

// Keep this open even once the load is no longer away, so that someone who was overtaken is told
// so.
pub view ReturnDialog(returning: Returning, on.close) {
  var wash_again = false

  fn save(reason: Remark) {
    Returning { load, delivery, faults, .. } = returning
    await Server.sending.mark_returned(
      load,
      delivery,
      reason,
      wash_again: @wash_again,
      shown: faults,
    )
    toasts.show("Load {load} is marked returned.", kind: :success)
    await on.close()
  }

  <FormDialog
    label="A return"
    heading="Is load {returning.load} back from delivery {returning.delivery}?"
    accept="Mark it returned"
    on.submit={await save(form)}
    on.close={on.close()}
  >
    <p>
      "Do this once it's here, or if it never left. "
      if @wash_again {
        "It will wait for a rewash, in place of any hold."
      } else {
        "Any hold or order to rewash still stands."
      }
    </p>
    if not returning.faults.is_empty() {
      <p>"It's held by:"</p>
      <Reports faults={returning.faults}/>
    }
    <ReasonField/>
    if returning.may_decide {
      <label><input type="checkbox" checked={edit @wash_again}/> "Wash it again"</label>
    } else {
      <p class="muted">"If it needs washing again, ask the shift lead to order that first."</p>
    }
  </FormDialog>
}
