// Loads to recall, in a table for each customer that they were delivered to.
import fields
import extra/data_table { column }
import ../../share/linen { Amount, Kilos, customer_key }
import ../../src/recalls { Recall }
import ./layout
import ./load_labels { FaultLinks, StatusBadge }
import ./returning { ReturnButton, return_desk }
import ./time_order { table_by_time }
import ./words

// This keeps the order of the list.
fn by_customer(found: [Recall]) -> Map<Text, List<Recall>> {
  var groups = Map<Text, List<Recall>>()
  for recall in found {
    groups.get_or_insert(customer_key(recall.customer), []).push(recall)
  }

  groups
}

// The screen draws the desk's dialog, since that has to outlast this list.
pub view RecallList(recalls: List<Recall>, desk: return_desk) {
  live groups = by_customer(recalls)

  for _, theirs in @groups {
    <CustomerRecalls recalls={theirs} desk={desk}/>
  }
}

data Row {
  number: Int,
  delivery: Int,
  at: Moment,
  kind: Text,
  weight: Kilos,
  status: Text,
  recall: Recall,
}

Row is fields.Fields

fn Row.of(recall: Recall) -> Row {
  Row {
    number: recall.load.number,
    delivery: recall.delivery,
    at: recall.at,
    kind: recall.sent.kind.label,
    weight: recall.sent.weight,
    status: recall.load.status.label,
    recall,
  }
}

view CustomerRecalls(recalls: List<Recall>, desk: return_desk) {
  live customer = recalls.first()?.customer else ""
  live amount = Amount.of(recalls.map(recall => recall.sent))
  live columns = [
    column("number", "Load"),
    column("delivery", "Delivery"),
    column("at", "Sent"),
    column("kind", "Linen"),
    column("weight", "kg"),
    column("status", "Status", cell_class: "card-top"),
    column("causes", "Touched by", cell_class: "wrap", has_data: false),
    column("return", "Return", has_data: false),
  ].filter(it => desk.may_return or it.field != "return")
  live by_time =
    table_by_time(recalls.map(Row.of), row => "{row.number}", row => (row.at, row.number), @columns)

  <div class="stack recalls">
    <h3>"{@customer} " <small class="muted">{words.amount(@amount)}</small></h3>
    <data_table.Table
      table={@by_time.table}
      label="To recall from {@customer}"
      cards={layout.needs_cards}
    >
      view cell(row, field) {
        match field {
          "number" => <a href="/loads/{row.number}">"#{row.number}"</a>
          "delivery" => <a href="/deliveries/{row.delivery}">"Delivery {row.delivery}"</a>
          "at" => "{words.day_and_time(row.at)}"
          "status" => <StatusBadge status={row.recall.load.status}/>
          "causes" => <FaultLinks causes={row.recall.load.causes}/>
          "return" => <ReturnButton
            desk={desk}
            load={row.number}
            delivery={row.delivery}
            aria-label="Mark returned: load {row.number}"
          />
          else => "{@by_time.table.cell_text(row, field)}"
        }
      }
    </data_table.Table>
    if @by_time.table.page_count > 1 {
      <data_table.Footer table={@by_time.table} label="Pages for {@customer}"/>
    }
  </div>
}
