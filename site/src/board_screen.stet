// The first screen: the tunnel as it is now, above this shift's log.
import icons { Icon }
import widgets/dialog
import ../../share/linen { Amount }
import ../../share/load { Load }
import ../../src/account
import ../../src/board
import ../../src/holds
import ../../src/recalls
import ../../src/rewashing
import ../../src/sample
import ../../src/shifts
import ../../src/tracing { TracedFault }
import ./entry_form { EntryForm }
import ./fault_form { RecordFaultButton }
import ./future_loads { FutureLoads }
import ./future_shifts { FutureShifts }
import ./handover { HandoverButton, HandoverNote }
import ./layout { Shell }
import ./load_forms { MissedLoadButton }
import ./log_table { LogTable }
import ./rewash_queue { RewashQueue }
import ./strip { Strip }
import ./totals_table { GrandTotals, TotalsTable }
import ./words

view BoardScreen() at "/" in Shell {
  live me = await Server.account.me()
  live inside = await Server.board.compartments()
  live ongoing = await Server.tracing.ongoing()
  live held = await Server.holds.held()
  live to_rewash = await Server.rewashing.waiting()
  live to_recall = await Server.recalls.amount()
  live log = await Server.shifts.current()
  live may_feed = @me.duties.has(:log_loads)

  <main class="flow board">
    <header>
      <hgroup>
        <h1>"In the tunnel now"</h1>
        if @log is some(log) {
          <p>"Shift {log.heading.number}, {words.period(log.heading.during)}"</p>
        }
      </hgroup>
      <div class="row">
        if @log is some(log) and @me.duties.has(:hand_over) {
          <HandoverButton shift={log.heading.number}/>
        }
        if @may_feed { <MissedLoadButton/> }
        <RecordFaultButton/>
      </div>
    </header>
    <Strip loads={@inside} faulty={@ongoing.map(fault => fault.report.compartment)}/>
    if @may_feed { <EntryForm/> }
    <FutureLoads/>
    <FutureShifts/>
    <div class="alerts">
      if @to_recall.loads > 0 { <RecallWarning amount={@to_recall}/> }
      if not @held.is_empty() { <HeldLoads loads={@held}/> }
      for fault in @ongoing { <OngoingFault fault={fault}/> }
      if @log is some(log) { <HandoverNote shift={log.heading}/> }
    </div>
    if @log is some(log) {
      <div class="ledger">
        <div class="stack">
          if not @to_rewash.is_empty() { <RewashQueue loads={@to_rewash} may_feed={@may_feed}/> }
          <h2>"Kilos this shift"</h2>
          <GrandTotals tallies={log.tallies}/>
          <TotalsTable tallies={log.tallies}/>
        </div>
        <div class="stack"><LogTable log={log}/></div>
      </div>
    } else {
      <EmptyLog may_load_sample={@me.duties.has(:load_sample)}/>
    }
  </main>
}

view RecallWarning(amount: Amount) {
  <a class="alert danger recall" href="/recalls">
    <Icon name={icons.truck}/>
    <span>
      <b>"{words.loads(amount.loads)} to recall: "</b>
      "{words.kilos(amount.weight)} that has to come back"
    </span>
  </a>
}

view HeldLoads(loads: List<Load>) {
  <a class="alert danger" href="/holds">
    <Icon name={icons.hand}/>
    <span>
      <b>"{words.loads(loads.size)} held: "</b>
      "{words.weight_of(loads)} waiting for the shift lead"
    </span>
  </a>
}

view OngoingFault(fault: TracedFault) {
  live report = fault.report

  <a class="alert warning" href="/faults/{fault.number}">
    <Icon name={icons.wrench}/>
    <span>
      <b>"Compartment {@report.compartment}: "</b>
      "{@report.description}, {words.period(@report.during)}"
    </span>
  </a>
}

view EmptyLog(may_load_sample: Bool) {
  <div class="empty">
    <p>"Nothing has been logged yet. The first load starts the first shift."</p>
    if may_load_sample {
      <button on.click={await load_sample()}>"Load a sample shift"</button>
    }
  </div>
}

fn load_sample() {
  detail =
    "Nothing is ever erased from the log, so do this only on a server that you're trying out."
  if await dialog.confirm("Load a sample shift?", detail: detail, accept: "Load it") {
    await Server.sample.load()
  }
}
