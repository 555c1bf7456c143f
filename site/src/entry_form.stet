// Where an operator records each load as it goes in.
import text_search
import widgets/combobox { Combobox }
import widgets/toasts
import ../../share/linen { LinenKind, tidy_name }
import ../../src/loads
import ./layout { Field }

pub view EntryForm() {
  var customer = ""
  var kind = LinenKind.sheets

  <form
    class="card entry"
    aria-label="Record a load"
    on.submit={
      number = await Server.loads.record(form)
      // A customer's loads tend to come in runs, so this clears only the weight.
      form.reset()
      toasts.show("Load {number} is recorded.", kind: :success)
    }
  >
    <CustomerField text={edit @customer}/>
    <label>"Linen" <select name="kind" value={edit @kind}><LinenOptions/></select></label>
    <Field label="Weight (kg)" name="weight" inputmode="decimal" autocomplete="off" required/>
    <div class="row">
      <button class="primary">"Record load"</button>
      <button type="button" on.click={await record_empty()}>"Empty pocket"</button>
    </div>
  </form>
}

fn record_empty() {
  number = await Server.loads.record_empty()
  toasts.show("Load {number} is recorded as an empty pocket.", kind: :success)
}

view CustomerField(edit text: Text) {
  live known = Server.loads.customers()
  live matches =
    (@known else []).filter(name => text_search.contains(tidy_name(name), tidy_name(@text)))

  <div>
    <label>
      "Customer"
      <Combobox
        name="customer"
        required
        text={@text}
        options={@matches}
        no_options=""
        on.input={@text = value}
        on.pick={@text = value}
      >
        view row(name) { {name} }
      </Combobox>
    </label>
  </div>
}

pub view LinenOptions() {
  for kind in LinenKind.all { <option value={kind}>{kind.label}</option> }
}
