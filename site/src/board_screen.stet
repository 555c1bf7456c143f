// The first screen: the tunnel as it is now, above this shift's log.
import ../../src/account
import ../../src/board
import ./entry_form { EntryForm }
import ./fault_form { RecordFaultButton }
import ./layout { Shell }
import ./strip { Strip }

view BoardScreen() at "/" in Shell {
  live me = await Server.account.me()
  live inside = await Server.board.compartments()

  <main class="flow roomy">
    <header><h1>"In the tunnel now"</h1><RecordFaultButton/></header>
    <Strip loads={@inside}/>
    if @me.duties.has(:log_loads) { <EntryForm/> }
  </main>
}
