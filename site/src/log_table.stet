// A shift's loads and faults in one table, the newest first.
import fields
import locale
import unicode
import extra/data_table { column }
import ../../share/linen { Kilos, tidy_name }
import ../../src/load_corrections { Details }
import ../../src/shifts { LoggedFault, LoggedLoad, ShiftLog }
import ./load_labels { StatusBadge }
import ./time_order { table_by_time }
import ./words

type Subject = load(LoggedLoad) | fault(LoggedFault)

// The table sorts, searches and filters by these fields, and draws from `subject`.
data Row {
  id: Text,
  at: Moment,
  title: Text,
  kind: Text,
  weight: Kilos?,
  status: Text,
  by: Text,
  subject: Subject,
}

Row is fields.Fields

fn title_of(logged: LoggedLoad) -> Text {
  unicode.trim(logged.load.linen?.customer else "Empty pocket")
}

fn load_row(logged: LoggedLoad) -> Row {
  load = logged.load
  Row {
    id: "#{load.number}",
    at: load.at,
    title: tidy_name(title_of(logged)),
    kind: load.linen?.kind.label else "",
    weight: load.linen?.weight,
    status: load.status.label,
    by: logged.history.recorded.name,
    subject: :load(logged),
  }
}

fn fault_row(logged: LoggedFault) -> Row {
  report = logged.history.facts
  Row {
    id: "Fault {logged.number}",
    at: report.during.start,
    title: report.description,
    kind: report.kind.label,
    weight: none,
    status: if logged.history.struck is none { "Fault" } else { "Struck out" },
    by: logged.history.recorded.name,
    subject: :fault(logged),
  }
}

// By time, with loads before faults, and then by number.
fn place_of(row: Row) -> (Moment, Int, Int) {
  match row.subject {
    :load(logged) => (row.at, 0, logged.load.number)
    :fault(logged) => (row.at, 1, logged.number)
  }
}

pub view LogTable(log: ShiftLog) {
  live newest_first =
    (log.loads.map(load_row) + log.faults.map(fault_row)).sorted_by(place_of).reversed()
  live columns = [
    column("id", "Entry", sortable: false),
    column("at", "Time"),
    column("title", "Customer or fault", cell_class: "wrap"),
    column("kind", "Kind"),
    column("weight", "kg"),
    column("status", "Status", filter: true, cell_class: "card-top"),
    column("by", "Logged by", cell_class: "wide-only"),
  ]
  live by_time = table_by_time(@newest_first, row => row.id, place_of, @columns)

  <div class="row">
    <h2>"Log"</h2>
    <div class="row end">
      <data_table.Search table={@by_time.table} label="Search the log"/>
      <data_table.Filter table={@by_time.table} field="status"/>
    </div>
  </div>
  <data_table.Table
    table={@by_time.table}
    label="Log"
    empty="Nothing has been logged in this shift."
    class="log"
  >
    view cell(row, field) {
      match (field, row.subject) {
        ("id", :load(logged)) => <a href="/loads/{logged.load.number}">{row.id}</a>
        ("id", :fault(logged)) => <a href="/faults/{logged.number}">{row.id}</a>
        ("at", _) => "{locale.moment_time(row.at)}"
        ("title", :load(logged)) => <LoadTitle logged={logged}/>
        ("title", :fault(logged)) => <FaultTitle logged={logged}/>
        ("status", :load(logged)) => <StatusBadge status={logged.load.status}/>
        ("status", :fault(logged)) => <span
          class="badge"
          class.fault={logged.history.struck is none}
        >
          {row.status}
        </span>
        else => "{@by_time.table.cell_text(row, field)}"
      }
    }
  </data_table.Table>
  <data_table.Footer table={@by_time.table}/>
}

view LoadTitle(logged: LoggedLoad) {
  history = logged.history

  <span class.struck={history.struck is not none}>{title_of(logged)}</span>
  if logged.load.rewash_of is some(earlier) { <small>" Rewash of #{earlier}"</small> }
  if history.changes.first() is some(change) and change.was != history.facts {
    <small>" Was " <del>{corrected_parts(change.was, history.facts)}</del></small>
  } else if history.facts.at < history.recorded.at {
    <small>" Added later, at {locale.moment_time(history.recorded.at)}"</small>
  }
  if history.struck is some(struck) { <small>" {struck.reason}"</small> }
}

// The parts of a load that have been corrected, as they were first written.
fn corrected_parts(original: Details, current: Details) -> Text {
  var parts = List<Text>()
  if original.linen is some(was) and current.linen is some(now) {
    if was.customer != now.customer { parts.push(was.customer) }
    if was.kind != now.kind { parts.push(was.kind.label) }
    if was.weight != now.weight { parts.push(words.kilos(was.weight)) }
  }

  if original.at != current.at { parts.push(words.day_and_time(original.at)) }
  parts.join(", ")
}

view FaultTitle(logged: LoggedFault) {
  history = logged.history

  <span class.struck={history.struck is not none}>{history.facts.description}</span>
  <small>" Compartment {history.facts.compartment} · {words.period(history.facts.during)}"</small>
  if history.changes.first() is some(change) {
    <small>" Was " <del>"{change.was.description} · {words.circumstances(change.was)}"</del></small>
  }
  if history.struck is some(struck) { <small>" {struck.reason}"</small> }
}
