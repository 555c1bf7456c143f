// Every fault, with whose linen it touched.
import locale
import ../../src/tracing { TracedFault }
import ./fault_form { RecordFaultButton }
import ./layout { Shell }
import ./words

view FaultsScreen(before: Text? = none) at "/faults" in Shell {
  live page = await Server.tracing.faults(before)

  <title>"Faults"</title>
  <main class="flow">
    <header>
      <hgroup><h1>"Faults"</h1><p>"What went wrong, and whose linen it touched."</p></hgroup>
      <RecordFaultButton/>
    </header>
    if @page.faults.is_empty() { <p class="empty">"No fault has been recorded."</p> }
    <ul class="list faults">
      for fault in @page.faults { <FaultRow fault={fault}/> }
    </ul>
    <nav class="row" aria-label="Pages">
      if before is not none { <a href="/faults">"Newest faults"</a> }
      if @page.next is some(next) {
        <a href="/faults?before={next}" class="end">"Older faults"</a>
      }
    </nav>
  </main>
}

view FaultRow(fault: TracedFault) {
  live report = fault.report
  live reach = fault.reach

  <li>
    <div>
      <a href="/faults/{fault.number}">"Fault {fault.number}: {@report.description}"</a>
      <small>{words.circumstances(@report)}</small>
      <small>
        if @reach.loads == 0 {
          "No linen touched"
        } else {
          "{words.loads(@reach.loads)} for {locale.list(@reach.customers)}"
        }
      </small>
    </div>
    if fault.is_struck {
      <span class="badge">"Struck out"</span>
    } else if @report.during.end is none {
      <span class="badge warning">"Ongoing"</span>
    }
    if @reach.held > 0 { <span class="badge danger">"{@reach.held} held"</span> }
  </li>
}
