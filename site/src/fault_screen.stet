// One fault, and all the linen that it touched.
import ../../src/account
import ../../src/tracing
import ./layout { Shell }
import ./load_table { LoadTable }
import ./words

view FaultScreen(number: Int) at "/faults/{number}" in Shell {
  live me = await Server.account.me()
  live file = await Server.tracing.fault_file(number)

  <title>"Fault {number}"</title>
  <main class="flow">
    <header>
      <hgroup>
        <h1>"Fault {number}: {@file.report.description}"</h1>
        <p>{words.circumstances(@file.report)}</p>
      </hgroup>
    </header>
    <section>
      <h2>"The loads it touched"</h2>
      <LoadTable
        loads={@file.loads}
        label="Loads touched"
        empty="It touched no linen."
        may_decide={@me.duties.has(:decide)}
      />
    </section>
  </main>
}
