// The first screen: the tunnel as it is now, above this shift's log.
import icons { Icon }
import ../../src/account
import ../../src/board
import ../../src/rewashing
import ../../src/tracing { TracedFault }
import ./entry_form { EntryForm }
import ./fault_form { RecordFaultButton }
import ./layout { Shell }
import ./load_forms { MissedLoadButton }
import ./rewash_queue { RewashQueue }
import ./strip { Strip }
import ./words

view BoardScreen() at "/" in Shell {
  live me = await Server.account.me()
  live inside = await Server.board.compartments()
  live ongoing = await Server.tracing.ongoing()
  live to_rewash = await Server.rewashing.waiting()

  <main class="flow roomy">
    <header>
      <h1>"In the tunnel now"</h1>
      if @me.duties.has(:log_loads) { <MissedLoadButton/> }
      <RecordFaultButton/>
    </header>
    <Strip loads={@inside} faulty={@ongoing.map(fault => fault.report.compartment)}/>
    <div class="alerts">
      for fault in @ongoing { <OngoingFault fault={fault}/> }
    </div>
    if @me.duties.has(:log_loads) { <EntryForm/> }
    if not @to_rewash.is_empty() {
      <RewashQueue loads={@to_rewash} may_feed={@me.duties.has(:log_loads)}/>
    }
  </main>
}

view OngoingFault(fault: TracedFault) {
  live report = fault.report

  <a class="alert warning" href="/faults/{fault.number}">
    <Icon name={icons.wrench}/>
    <span>
      <b>"Compartment {@report.compartment}: "</b>
      "{@report.description}, {words.period(@report.during)}"
    </span>
  </a>
}
