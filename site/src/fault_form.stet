// Where an engineer records a fault.
import editing { Draft }
import icons { Icon }
import locale
import widgets/toasts
import ../../share/fault { Fault, FaultKind }
import ../../share/span { Span }
import ../../share/washer { Compartment, compartment_count, zone_of }
import ../../src/account
import ../../src/faults
import ../../src/server_clock
import ../../src/tracing
import ./dialogs { FormDialog }
import ./future_loads { FutureLoads }
import ./layout { Field }
import ./repeated_hour { RepeatedHour, Twice }
import ./words

// This draws nothing for someone who may not record faults.
pub view RecordFaultButton() {
  live me = Server.account.me()
  var opened: Moment? = none

  if @me is some(me) and me.duties.has(:log_faults) {
    <button on.click={@opened = await Server.server_clock.this_minute()}>
      <Icon name={icons.wrench}/>"Record a fault"
    </button>
  }
  if @opened is some(opened) {
    <NewFaultDialog opened={opened} on.close={@opened = none}/>
  }
}

view NewFaultDialog(opened: Moment, on.close) {
  var draft = Draft<Fault>.blank().preset((edit new) => new.during.start.set(opened))

  <FormDialog
    label="New fault"
    heading="New fault"
    accept="Record fault"
    edits={edit @draft}
    key={1}
    on.submit={
      number = await Server.faults.record(form)
      toasts.show("Fault {number} is recorded.", kind: :success)
      await on.close()
    }
    on.close={on.close()}
  >
    <FaultFields draft={edit @draft}/>
  </FormDialog>
}

// `saved_end` is the end of the fault that's being corrected, which stays exact if it's left alone.
pub view FaultFields(edit draft: Draft<Fault>, saved_end: Moment? = none) {
  var given_end: Moment? = none
  live end = @draft.during.end.value()
  live is_until_given = @end != saved_end or @end == @given_end

  fn give_until(at: Moment) {
    @draft.during.end.set(at)
    @given_end = at
  }

  action set_to_now() {
    restart if running

    take_typed_until.stop()
    give_until(await Server.server_clock.this_minute())
  }

  // If that time comes twice, the later one is safer, since it holds more. So it stands until the
  // server says that it hasn't come.
  action take_typed_until() {
    restart if running

    set_to_now.stop()
    @given_end = @end
    twice = Twice.of(@end else return) else return
    give_until(twice.second)
    now = await Server.server_clock.this_minute()
    if now < twice.second { give_until(twice.first) }
  }

  <FutureLoads/>
  <div class="pair">
    <label>
      "Compartment"
      <select value={edit @draft.compartment} required>
        <option value="">"Choose…"</option>
        for compartment in 1..=compartment_count {
          <option value="{compartment}">"{compartment} · {zone_of(compartment).label}"</option>
        }
      </select>
    </label>
    <label>
      "Kind"
      <select value={edit @draft.kind} required>
        <option value="">"Choose…"</option>
        for kind in FaultKind.all { <option value={kind}>{kind.label}</option> }
      </select>
    </label>
  </div>
  <Field label="What was wrong" value={edit @draft.description} required/>
  <div class="pair">
    <Field label="From" type="datetime-local" value={edit @draft.during.start} required/>
    <Field
      label="Until"
      type="datetime-local"
      value={edit @draft.during.end}
      form-problem={if set_to_now.running { "Wait for the time to be filled in." }}
      on.change={take_typed_until()}
    />
  </div>
  <RepeatedHour
    field="From"
    at={@draft.during.start.value()}
    on.choose={@draft.during.start.set(value)}
  />
  <RepeatedHour field="Until" at={@end} on.choose={@draft.during.end.set(value)}/>
  if saved_end is not none {
    <input type="hidden" name="is_until_given" value="{@is_until_given}"/>
  }
  <small class="muted">
    "Leave “Until” blank if it's still going on. "
    <button type="button" class="link" on.click={set_to_now()}>"Set it to now"</button>
  </small>
  if @draft.compartment.value() is some(compartment)
      and @draft.during.value() is some(during)
      and during.is_in_order() {
    <Preview compartment={compartment} during={during} is_until_given={@is_until_given}/>
  }
}

view Preview(compartment: Compartment, during: Span, is_until_given: Bool) {
  live reach = Server.tracing.preview(compartment, during, is_until_given: is_until_given)

  <p class="alert preview" role="status">
    match @reach {
      none => "Tracing…"
      some(found) if found.loads == 0 => "No linen was in that compartment then."
      some(found) => {
        "This touches {words.loads(found.loads)}, for {locale.list(found.customers)}."
        if found.away > 0 {
          " {words.loads(found.away)} {if found.away == 1 { "is" } else { "are" }} away."
        }
      }
    }
  </p>
}
