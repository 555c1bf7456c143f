// Each customer's weight, in kilos.
import fields
import extra/data_table { column }
import ../../share/linen { Kilos }
import ../../share/tally { Tally }
import ./words

data Row {
  customer: Text,
  washing: Kilos,
  washed: Kilos,
  held: Kilos,
  to_rewash: Kilos,
  total: Kilos,
  rewashed: Kilos,
  sent: Kilos,
}

Row is fields.Fields

fn Row.of(sum: Tally) -> Row {
  Tally { customer, washing, held, to_rewash, washed, rewashed, sent } = sum
  Row { customer, washing, washed, held, to_rewash, total: sum.total(), rewashed, sent }
}

pub view TotalsTable(tallies: List<Tally>) {
  live columns = [
    column("customer", "Customer", sortable: false, cell_class: "wrap"),
    column("washing", "Washing", sortable: false),
    column("washed", "Washed", sortable: false),
    column("held", "Held", sortable: false),
    column("to_rewash", "To rewash", sortable: false),
    column("total", "Total", sortable: false),
    column("rewashed", "Rewashed", sortable: false),
    column("sent", "Sent", sortable: false),
  ]
  live table = data_table.table(tallies.map(Row.of), row => row.customer, @columns)

  <data_table.Table
    table={@table}
    label="Kilos by customer"
    empty="There's no linen to add up."
    cards={false}
    class="totals"
  >
    view cell(row, field) {
      text = @table.cell_text(row, field)
      if field != "customer" and text == words.figure(0.0) {
        <span class="muted">"–"</span>
      } else {
        <span
          class.danger={field == "held"}
          class.warning={field == "to_rewash"}
          class.total={field == "total"}
        >
          {text}
        </span>
      }
    }
  </data_table.Table>
  if @table.page_count > 1 {
    <data_table.Footer table={@table} label="Pages of customers"/>
  }
  <small class="muted">
    "Linen counts once, however often it's washed. “Rewashed” is how much of it went round again, "
    "and “Sent” how much is away now."
  </small>
}

// The same weights for all the customers together.
pub view GrandTotals(tallies: List<Tally>) {
  <dl class="stats">
    <Stat label="Washed" weights={tallies.map(sum => sum.washed)}/>
    <Stat label="Held" weights={tallies.map(sum => sum.held)}/>
    <Stat label="Rewashed" weights={tallies.map(sum => sum.rewashed)}/>
  </dl>
}

view Stat(label: Str, weights: List<Kilos>) {
  <div>
    <dt>{label}</dt><dd>{words.kilos(Kilos.units(weights.sum(weight => weight.units)))}</dd>
  </div>
}
