// The list of shifts, and the log of any one of them.
import ../../src/account
import ../../src/shifts
import ./handover { HandoverNote, handover_of }
import ./history_list { HistoryList }
import ./layout { Shell }
import ./log_table { LogTable }
import ./shift_corrections { ShiftCorrectionButton }
import ./totals_table { GrandTotals, TotalsTable }
import ./words

view ShiftsScreen(before: Text? = none) at "/shifts" in Shell {
  live page = await Server.shifts.list(before)

  <title>"Shifts"</title>
  <main class="flow">
    <hgroup><h1>"Shifts"</h1><p>"Each shift's log, and the weight that it washed."</p></hgroup>
    if @page.shifts.is_empty() {
      <p class="empty">"The first shift starts with the first load."</p>
    }
    <ul class="list">
      for shift in @page.shifts {
        <li>
          <div>
            <a href="/shifts/{shift.number}">
              "Shift {shift.number}: {words.period(shift.during)}"
            </a>
            if handover_of(shift) is some(handover) { <small>{handover}</small> }
          </div>
          if shift.during.end is none { <span class="badge primary">"Now"</span> }
        </li>
      }
    </ul>
    <nav class="row" aria-label="Pages">
      if before is not none { <a href="/shifts">"Newest shifts"</a> }
      if @page.next is some(next) {
        <a href="/shifts?before={next}" class="end">"Older shifts"</a>
      }
    </nav>
  </main>
}

view ShiftScreen(number: Int) at "/shifts/{number}" in Shell {
  live me = await Server.account.me()
  live log = await Server.shifts.one(number)

  <title>"Shift {number}"</title>
  <main class="flow">
    <header>
      <hgroup><h1>"Shift {number}"</h1><p>"On duty {words.period(@log.heading.during)}"</p></hgroup>
      if @me.duties.has(:correct_shift) {
        <ShiftCorrectionButton number={number} start={@log.start.facts}/>
      }
    </header>
    <HandoverNote shift={@log.heading}/>
    if not @log.start.changes.is_empty() {
      <section>
        <h2>"History"</h2>
        <HistoryList history={@log.start}>
          view facts(start) { "Started {words.day_and_time(start.at)}" }
        </HistoryList>
      </section>
    }
    <GrandTotals tallies={@log.tallies}/>
    <section><h2>"Kilos by customer"</h2><TotalsTable tallies={@log.tallies}/></section>
    <section><LogTable log={@log}/></section>
  </main>
}
