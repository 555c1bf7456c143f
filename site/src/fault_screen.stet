// One fault, and all the linen that it touched.
import ../../src/account
import ../../src/tracing
import ./fault_corrections { FaultCorrectionButtons }
import ./history_list { HistoryList }
import ./layout { Shell }
import ./load_table { LoadTable }
import ./recall_list { RecallList }
import ./returning { ReturnDialog, return_desk }
import ./totals_table { TotalsTable }
import ./words

view FaultScreen(number: Int) at "/faults/{number}" in Shell {
  live me = await Server.account.me()
  live file = await Server.tracing.fault_file(number)
  live report = @file.history.facts
  live desk = return_desk(@me.duties)

  <title>"Fault {number}"</title>
  <main class="flow">
    <header>
      <hgroup>
        <h1>"Fault {number}: {@report.description}"</h1>
        <p>{words.circumstances(@report)}</p>
      </hgroup>
      <div class="row">
        if @file.history.struck is not none {
          <span class="badge">"Struck out"</span>
        } else if @me.duties.has(:log_faults) {
          <FaultCorrectionButtons number={number} report={@report}/>
        }
      </div>
    </header>
    if not @file.recalls.is_empty() {
      <section>
        <h2>"To recall"</h2>
        <RecallList recalls={@file.recalls} desk={@desk}/>
      </section>
    }
    if not @file.tallies.is_empty() {
      <section><h2>"Whose linen it touched"</h2><TotalsTable tallies={@file.tallies}/></section>
    }
    <section>
      <h2>"The loads it touched"</h2>
      <LoadTable
        loads={@file.loads}
        label="Loads touched"
        empty="It touched no linen."
        may_decide={@me.duties.has(:decide)}
      />
    </section>
    <section>
      <h2>"History"</h2>
      <HistoryList history={@file.history}>
        view facts(version) { "{version.description} · {words.circumstances(version)}" }
      </HistoryList>
    </section>
  </main>
  <ReturnDialog desk={@desk}/>
}
