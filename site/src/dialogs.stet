// The dialogs that several screens share.
import widgets/dialog { AlertDialog }
import ../../share/fault { Remark }
import ./layout { Field }

pub view StrikeDialog(title: Str, effect: Str, on.strike: Remark, on.close) {
  fn strike(reason: Remark) {
    await on.strike(reason)
    await on.close()
  }

  <AlertDialog aria-label="Striking out" on.close={on.close()}>
    <form on.submit={await strike(form)}>
      <h2>{title}</h2>
      <p>"{effect} It stays in the log, crossed through. This can't be undone."</p>
      <Field label="Reason" name="reason" required autocomplete="off"/>
      <footer>
        <button type="button" on.click={on.close()}>"Cancel"</button>
        <button class="danger">"Strike it out"</button>
      </footer>
    </form>
  </AlertDialog>
}
