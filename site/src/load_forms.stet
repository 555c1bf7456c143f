// The dialogs that put the log of loads right.
import calls
import editing { Draft }
import icons { Icon }
import widgets/toasts
import ../../src/load_corrections { Details }
import ../../src/server_clock
import ./dialogs { CorrectionDialog, FormDialog, StrikeDialog }
import ./entry_form { LinenOptions }
import ./layout { Field }
import ./repeated_hour { RepeatedHour }

pub view LoadCorrectionButtons(number: Int, details: Details) {
  live decision = calls.deciding_on(details)
  var is_correcting = false
  var is_striking = false

  <button on.click={@is_correcting = true}><Icon name={icons.pencil}/>"Correct"</button>
  <button class="ghost" on.click={@is_striking = true}>"Strike out"</button>
  if @is_correcting {
    <LoadCorrectionDialog number={number} details={details} on.close={@is_correcting = false}/>
  }
  if @is_striking {
    <StrikeDialog
      heading="Strike out load {number}?"
      effect="Do this if it never went in, as when it was entered twice. Earlier loads move one compartment back."
      on.strike={await Server.load_corrections.strike_out(number, @decision.seen, value)}
      on.close={@is_striking = false}
    />
  }
}

view LoadCorrectionDialog(number: Int, details: Details, on.close) {
  var draft = Draft.of(details)

  <CorrectionDialog
    label="Correct a load"
    heading="Correct load {number}"
    edits={edit @draft}
    key={number}
    on.submit={
      await Server.load_corrections.correct(number, form)
      await on.close()
    }
    on.close={on.close()}
  >
    <DetailFields draft={edit @draft}/>
  </CorrectionDialog>
}

pub view MissedLoadButton() {
  var opened: Moment? = none

  <button class="ghost" on.click={@opened = await Server.server_clock.this_minute()}>
    <Icon name={icons.clock}/>"Add a missed load"
  </button>
  if @opened is some(opened) {
    <MissedLoadDialog opened={opened} on.close={@opened = none}/>
  }
}

view MissedLoadDialog(opened: Moment, on.close) {
  var draft = Draft<Details>.blank().preset((edit new) => {
    new.at.set(opened)
    new.linen.switch(true)
    new.linen.kind.set(:sheets)
  })

  <FormDialog
    label="A missed load"
    heading="A missed load"
    accept="Add to the log"
    edits={edit @draft}
    key={1}
    on.submit={
      number = await Server.load_corrections.add_missed(form)
      toasts.show("Load {number} is recorded.", kind: :success)
      await on.close()
    }
    on.close={on.close()}
  >
    <p>"It takes its place by its time, and pushes the earlier loads along."</p>
    <label><input type="checkbox" checked={edit @draft.linen}/> "There was linen in it"</label>
    <DetailFields draft={edit @draft}/>
  </FormDialog>
}

view DetailFields(edit draft: Draft<Details>) {
  <div class="pair">
    <Field label="Went in at" type="datetime-local" value={edit @draft.at} required/>
    if @draft.linen.is_on() {
      <Field label="Whose linen" value={edit @draft.linen.customer} required/>
      <label>"Kind of linen" <select value={edit @draft.linen.kind}><LinenOptions/></select></label>
      <Field label="Its weight (kg)" inputmode="decimal" value={edit @draft.linen.weight} required/>
    }
  </div>
  <RepeatedHour field="Went in at" at={@draft.at.value()} on.choose={@draft.at.set(value)}/>
}
