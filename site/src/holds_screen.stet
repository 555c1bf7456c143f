// Every load that's waiting for the lead, from any shift.
import ../../src/account
import ../../src/holds
import ./layout { Shell }
import ./load_table { LoadTable }

view HoldsScreen() at "/holds" in Shell {
  live me = await Server.account.me()
  live held = await Server.holds.held()

  <title>"Held loads"</title>
  <main class="flow">
    <hgroup>
      <h1>"Held loads"</h1>
      <p>"Keep these back until the shift lead releases them or orders a rewash."</p>
    </hgroup>
    <div class="stack">
      <LoadTable
        loads={@held}
        label="Held loads"
        empty="Nothing is held."
        may_decide={@me.duties.has(:decide)}
      />
    </div>
  </main>
}
