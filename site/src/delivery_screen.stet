// One delivery as it was sent, and how each of its loads stands now.
import fields
import extra/data_table { column }
import ../../share/linen { Kilos }
import ../../src/access { Duty }
import ../../src/account
import ../../src/deliveries { SentLoad }
import ./history_list { Signed }
import ./layout { Shell }
import ./load_labels { Place, StatusBadge }
import ./outing_list { Returned }
import ./returning { ReturnButton, ReturnDialog, return_desk }
import ./words

data Row { number: Int, kind: Text, weight: Kilos, status: Text, line: SentLoad }

Row is fields.Fields

fn Row.of(line: SentLoad) -> Row {
  (sent, load) = (line.sent, line.load)
  Row {
    number: load.number,
    kind: sent.kind.label,
    weight: sent.weight,
    status: load.status.label,
    line,
  }
}

view DeliveryScreen(number: Int) at "/deliveries/{number}" in Shell {
  live me = await Server.account.me()
  live file = await Server.deliveries.open(number)
  live docket = @file.docket

  <title>"Delivery {number}"</title>
  <main class="flow">
    <hgroup>
      <h1>"Delivery {number}: {@docket.customer}"</h1>
      <p>"{words.amount(@docket.amount)} · " <Signed verb="Sent" signature={@docket.signed}/></p>
      if not @docket.note.is_blank() { <p><q>{@docket.note}</q></p> }
    </hgroup>
    <div class="stack">
      <SentTable delivery={number} loads={@file.loads} duties={@me.duties}/>
    </div>
  </main>
}

view SentTable(delivery: Int, loads: List<SentLoad>, duties: List<Duty>) {
  live desk = return_desk(duties)
  live columns = [
    column("number", "Load"),
    column("kind", "Linen sent"),
    column("weight", "kg sent"),
    column("status", "Status now", cell_class: "card-top"),
    column("place", "Where now", has_data: false),
    column("return", "Return", cell_class: "wrap", has_data: false),
  ]
  live table = data_table.table(loads.map(Row.of), row => "{row.number}", @columns)

  <data_table.Table table={@table} label="Loads sent" cards={layout.needs_cards} class="sent">
    view cell(row, field) {
      match field {
        "number" => <a href="/loads/{row.number}">"#{row.number}"</a>
        "status" => <StatusBadge status={row.line.load.status}/>
        "place" => if row.line.load.status != :struck { <Place load={row.line.load}/> }
        "return" => if row.line.return_made is some(made) {
          <div class="returned"><Returned made={made}/></div>
        } else if @desk.may_return {
          <ReturnButton
            desk={@desk}
            load={row.number}
            delivery={delivery}
            aria-label="Mark returned: load {row.number}"
          />
        }
        else => "{@table.cell_text(row, field)}"
      }
    }
  </data_table.Table>
  <data_table.Footer table={@table}/>
  <ReturnDialog desk={@desk}/>
}
