// One load: how it stands, its way through the tunnel, and all that's been written about it.
import locale
import ../../share/load { Load }
import ../../share/washer { zone_of }
import ../../src/account
import ../../src/load_file { Stop }
import ./deciding { DecisionButtons, WashAgainButton }
import ./decision_list { DecisionList }
import ./history_list { HistoryList }
import ./layout { Shell }
import ./load_forms { LoadCorrectionButtons }
import ./load_labels { FaultLinks, Place, StatusBadge }
import ./outing_list { OutingList }
import ./words

view LoadScreen(number: Int) at "/loads/{number}" in Shell {
  live me = await Server.account.me()
  live file = await Server.load_file.open(number)
  live load = @file.load

  <title>"Load {number}"</title>
  <main class="flow">
    <header>
      <hgroup>
        <h1>"Load {number}: {@load.linen?.customer else "empty pocket"}"</h1>
        <Summary load={@load} rewashed_as={@file.rewashed_as}/>
      </hgroup>
      <div class="row">
        if @me.duties.has(:log_loads) and @load.status != :struck {
          <LoadCorrectionButtons number={number} details={@file.history.facts}/>
        }
        if @me.duties.has(:decide) {
          <DecisionButtons loads={[@load]} is_shown={@load.status == :held}/>
          <WashAgainButton load={@load}/>
        }
      </div>
    </header>
    <div class="columns">
      if not @file.stops.is_empty() {
        <section>
          <h2>"Its way through the tunnel"</h2><Stops stops={@file.stops} load={@load}/>
        </section>
      }
      <section>
        <h2>"History"</h2>
        <HistoryList history={@file.history}>
          view facts(details) {
            if details.linen is some(linen) { "{words.contents(linen)}. " }
            "In on {words.day(details.at)} at {locale.moment_time(details.at, :medium)}"
          }
        </HistoryList>
        if not @file.decisions.is_empty() {
          <DecisionList
            load={@load}
            decisions={@file.decisions}
            may_decide={@me.duties.has(:decide)}
          />
        }
        if not @file.outings.is_empty() {
          <OutingList load={@load} outings={@file.outings} duties={@me.duties}/>
        }
      </section>
    </div>
  </main>
}

view Summary(load: Load, rewashed_as: Int?) {
  <p class="summary">
    <StatusBadge status={load.status}/>
    if not load.holds.is_empty() { " by " <FaultLinks causes={load.holds}/> }
    if rewashed_as is some(later) { " as " <a href="/loads/{later}">"load {later}"</a> }
    if load.linen is some(linen) { " · {linen.kind.label}, {words.kilos(linen.weight)}" }
    if load.status != :struck { " · " <Place load={load}/> }
    if load.rewash_of is some(earlier) {
      " · Rewash of " <a href="/loads/{earlier}">"load {earlier}"</a>
    }
  </p>
}

view Stops(stops: List<Stop>, load: Load) {
  <ol class="stops">
    for stop in stops {
      causes = load.causes.filter(cause => cause.compartment == stop.compartment)
      <li class.faulty={not causes.is_empty()}>
        <b>"{stop.compartment} "</b>
        <small>"{zone_of(stop.compartment).label} "</small>
        <span>{words.stay(stop.during)}</span>
        for cause in causes {
          <a href="/faults/{cause.fault}">" Fault {cause.fault}: {cause.kind.label}"</a>
        }
      </li>
    }
  </ol>
}
