// The first screen, where loads are recorded and listed.
import ../../share/linen { LinenKind }
import ../../src/loads
import ./layout { Field, Shell }

view BoardScreen() at "/" in Shell {
  live log = await Server.loads.list()

  <form
    on.submit={
      _ = await Server.loads.record(form)
      form.reset()
    }
  >
    <Field label="Customer" name="customer" required/>
    <label>
      "Linen"
      <select name="kind">
        for kind in LinenKind.all { <option value={kind}>{kind.label}</option> }
      </select>
    </label>
    <Field label="Weight (kg)" name="weight" inputmode="decimal" required/>
    <button class="primary">"Record load"</button>
  </form>
  <ul class="list">
    for load in @log {
      <li>
        "{load.number}. {load.linen.customer}, {load.linen.kind.label}, {load.linen.weight} kg"
      </li>
    }
  </ul>
}
