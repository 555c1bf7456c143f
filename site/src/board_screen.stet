// The first screen: the tunnel as it is now, above this shift's log.
import ../../src/account
import ../../src/board
import ../../src/rewashing
import ./entry_form { EntryForm }
import ./fault_form { RecordFaultButton }
import ./layout { Shell }
import ./load_forms { MissedLoadButton }
import ./rewash_queue { RewashQueue }
import ./strip { Strip }

view BoardScreen() at "/" in Shell {
  live me = await Server.account.me()
  live inside = await Server.board.compartments()
  live to_rewash = await Server.rewashing.waiting()

  <main class="flow roomy">
    <header>
      <h1>"In the tunnel now"</h1>
      if @me.duties.has(:log_loads) { <MissedLoadButton/> }
      <RecordFaultButton/>
    </header>
    <Strip loads={@inside}/>
    if @me.duties.has(:log_loads) { <EntryForm/> }
    if not @to_rewash.is_empty() {
      <RewashQueue loads={@to_rewash} may_feed={@me.duties.has(:log_loads)}/>
    }
  </main>
}
