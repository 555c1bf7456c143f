// A table of loads, from which the lead can pick held ones to decide on.
import fields
import locale
import unicode
import extra/data_table { FilterOption, column }
import ../../share/linen { Customer, Kilos, customer_key, distinct_customers }
import ../../share/load { Load }
import ./deciding { DecisionButtons }
import ./layout
import ./load_labels { FaultLinks, Place, StatusBadge }
import ./time_order { table_by_time }
import ./words

data Row {
  number: Int,
  at: Moment,
  customer: Text,  // the key that all of their spellings share
  kind: Text,
  weight: Kilos?,
  place: Text,
  status: Text,
  load: Load,
}

Row is fields.Fields

fn Row.of(load: Load) -> Row {
  Row {
    number: load.number,
    at: load.at,
    customer: customer_key(load.linen?.customer else ""),
    kind: load.linen?.kind.label else "",
    weight: load.linen?.weight,
    place: words.place(load),
    status: load.status.label,
    load,
  }
}

fn options_for(customers: Map<Text, Customer>) -> List<FilterOption> {
  var options = List<FilterOption>()
  for key, name in customers {
    options.push(FilterOption { value: key, label: unicode.trim(name) })
  }

  locale.sort_by(edit options, option => option.value)
  options
}

pub view LoadTable(loads: List<Load>, label: Str, empty: Str, may_decide: Bool) {
  // A customer who is ticked in the filter keeps their name there, even once their loads have gone.
  var ticked: List<Customer> = []
  live customers = distinct_customers(loads.filter_map(load => load.linen?.customer) + @ticked)
  live columns = [
    column("number", "Load"),
    column("at", "Went in"),
    column("customer", "Customer", options: options_for(@customers), cell_class: "wrap"),
    column("kind", "Linen"),
    column("weight", "kg"),
    column("place", "Where"),
    column("status", "Status", cell_class: "card-top"),
    column("holds", "Held by", cell_class: "wrap", has_data: false),
  ]
  live by_time = table_by_time(
    loads.map(Row.of),
    row => "{row.number}",
    row => (row.at, row.number),
    @columns,
    selectable: may_decide,
    on.query: @ticked = value.filter_values("customer").filter_map(key => @customers.get(key)),
  )

  <div class="row">
    if not loads.is_empty() {
      <data_table.Filter table={@by_time.table} field="customer"/>
    }
    if may_decide {
      <DecisionButtons
        loads={@by_time.table.selected_rows().map(row => row.load)}
        is_shown={loads.any(load => load.status == :held)}
        on.decide={@by_time.table.clear_selection()}
      />
    }
  </div>
  <data_table.Table
    table={@by_time.table}
    label={label}
    empty={empty}
    cards={layout.needs_cards}
    class="loads"
  >
    view cell(row, field) {
      match field {
        "number" => <a href="/loads/{row.number}">"#{row.number}"</a>
        "at" => "{words.day_and_time(row.at)}"
        "customer" => "{row.load.linen?.customer else ""}"
        "place" => <Place load={row.load}/>
        "status" => <StatusBadge status={row.load.status}/>
        "holds" => <FaultLinks causes={row.load.holds}/>
        else => "{@by_time.table.cell_text(row, field)}"
      }
    }
  </data_table.Table>
  if not loads.is_empty() { <data_table.Footer table={@by_time.table}/> }
}
