// The dialogs that several screens share.
import widgets/dialog { AlertDialog }
import ../../share/fault { Remark }
import ./layout { Field }

// A heading, the fields, and Cancel beside the button that saves. Other attributes go to the form.
pub view FormDialog(
  label: Str,
  heading: Str,
  accept: Str,
  is_destructive: Bool = false,
  on.close,
  children: view(),
  ...form,
) {
  <AlertDialog aria-label={label} on.close={on.close()}>
    <form ...>
      <h2>{heading}</h2>
      children()
      <footer>
        <button type="button" on.click={on.close()}>"Cancel"</button>
        <button class={if is_destructive { "danger" } else { "primary" }}>
          {accept}
        </button>
      </footer>
    </form>
  </AlertDialog>
}

pub view ReasonField() {
  <Field label="Reason" name="reason" required autocomplete="off"/>
}

// The caller gives the draft that it `edits`, that draft's fields, and an `on.submit` that saves.
pub view CorrectionDialog(label: Str, heading: Str, on.close, children: view(), ...FormDialog) {
  <FormDialog label={label} heading={heading} accept="Save correction" on.close={on.close()} ...>
    children()
    <ReasonField/>
  </FormDialog>
}

pub view StrikeDialog(heading: Str, effect: Str, on.strike: Remark, on.close) {
  fn strike(reason: Remark) {
    await on.strike(reason)
    await on.close()
  }

  <FormDialog
    label="Striking out"
    heading={heading}
    accept="Strike it out"
    is_destructive
    on.submit={await strike(form)}
    on.close={on.close()}
  >
    <p>"{effect} It stays in the log, crossed through. This can't be undone."</p>
    <ReasonField/>
  </FormDialog>
}
