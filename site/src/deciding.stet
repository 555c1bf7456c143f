// The lead's buttons, and the dialogs that say just what they're about to do.
import calls { Seen }
import icons { Icon }
import locale
import widgets/toasts
import ../../share/fault { Fault }
import ../../share/load { Case, Load, faults_holding }
import ../../src/holds { Choice, Review }
import ../../src/rewashing
import ./dialogs { FormDialog, ReasonField }
import ./layout { Field }
import ./words

// The loads, and the faults that hold them, as they were when a button was pressed. If one changes
// while the dialog is open, the server refuses the decision.
data Proposal { choice: Choice, loads: List<Load>, faults: Map<Int, Fault> }

// These act on whichever of `loads` are held. An open dialog stays even once the buttons have gone,
// so that a lead whom another has overtaken is told so.
pub view DecisionButtons(loads: List<Load>, is_shown: Bool, on.decide) {
  live held = loads.filter(load => load.status == :held)
  var proposal: Proposal? = none

  fn propose(choice: Choice) {
    chosen = @held
    faults = await Server.holds.reports(faults_holding(chosen))
    @proposal = Proposal { choice, loads: chosen, faults }
  }

  if is_shown {
    <div class="row end">
      if @held.is_empty() {
        <small class="muted wide-only">"Tick the held loads to decide on."</small>
      }
      <button disabled={@held.is_empty()} on.click={await propose(:release)}>
        <Icon name={icons.check}/>"Release"
      </button>
      <button class="primary" disabled={@held.is_empty()} on.click={await propose(:rewash)}>
        <Icon name={icons.rotate_ccw}/>
        "Rewash"
      </button>
    </div>
  }
  if @proposal is some(proposal) {
    <DecisionDialog proposal={proposal} on.close={@proposal = none} on.decide={on.decide()}/>
  }
}

view DecisionDialog(proposal: Proposal, on.close, on.decide) {
  live loads = proposal.loads
  live verb = if proposal.choice == :release { "Release" } else { "Rewash" }
  live question = "{@verb} {words.loads(@loads.size)}"

  <FormDialog
    label="Decide"
    heading="{@question}?"
    accept={@question}
    on.submit={
      review = Review { cases: @loads.map(Case.of), faults: proposal.faults }
      // allow(unchecked-edit): A proposal is a copy of what the lead read, which no refresh changes.
      await Server.holds.decide(Seen.of(review), proposal.choice, form)
      toasts.show("Your decision is recorded.", kind: :success)
      await on.decide()
      await on.close()
    }
    on.close={on.close()}
  >
    <p>
      "{words.weight_of(@loads)} in {locale.list(@loads.map(load => "#{load.number}"))}, held by:"
    </p>
    <Reports faults={proposal.faults}/>
    <Field label="Note (optional)" name="note" autocomplete="off"/>
  </FormDialog>
}

pub view Reports(faults: Map<Int, Fault>) {
  <ul class="reports">
    for number, report in faults {
      <li>
        "Fault {number}: {report.description} "
        <small>{words.circumstances(report)}</small>
      </li>
    }
  </ul>
}

// For a load that nothing holds. Its dialog outlasts the button too.
pub view WashAgainButton(load: Load) {
  var is_open = false

  if load.status is :washed | :released {
    <button on.click={@is_open = true}><Icon name={icons.rotate_ccw}/>"Wash it again"</button>
  }
  if @is_open {
    <WashAgainDialog load={load} on.close={@is_open = false}/>
  }
}

view WashAgainDialog(load: Load, on.close) {
  <FormDialog
    label="A rewash"
    heading="Wash load {load.number} again?"
    accept="Order the rewash"
    on.submit={
      await Server.rewashing.order(load.number, form)
      toasts.show("Load {load.number} is waiting for a rewash.", kind: :success)
      await on.close()
    }
    on.close={on.close()}
  >
    <p>
      "It joins the waiting list for a rewash."
      if load.away_on is some(delivery) {
        " It's away on delivery {delivery}, so it will be to recall."
      }
    </p>
    <ReasonField/>
  </FormDialog>
}
