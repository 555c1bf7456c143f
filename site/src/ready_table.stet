// A page of the loads that are ready, from which someone ticks one customer's to send.
import fields
import icons { Icon }
import extra/data_table { Query, column }
import widgets/toasts
import ../../share/linen { Amount, Kilos, Linen, customer_key }
import ../../src/ready { ReadyLoad }
import ../../src/sending { Tick }
import ./dialogs { FormDialog }
import ./layout { Field }
import ./words

data Row { number: Int, at: Moment, customer: Text, kind: Text, weight: Kilos, linen: Linen }

Row is fields.Fields

fn Row.of(load: ReadyLoad) -> Row {
  ReadyLoad { number, at, linen } = load
  Row { number, at, customer: linen.customer, kind: linen.kind.label, weight: linen.weight, linen }
}

// The table's own selection would drop a load that stops being ready, and the rest would then go
// without it. These stay as they were ticked, so that the server can refuse them. They outlast the
// screen, but not a sign-out, which reloads the page.
var ticks: List<Tick> = []

pub view ReadyTable(
  loads: List<ReadyLoad>,
  total: Int,
  query: Query,
  may_deliver: Bool,
  on.query: Query,
) {
  var is_sending = false
  live whose = @ticks.first().map(tick => customer_key(tick.linen.customer))
  live columns = [
    column("number", "Load", sortable: false),
    column("at", "Went in", sortable: false),
    column("customer", "Customer", sortable: false, cell_class: "wrap"),
    column("kind", "Linen", sortable: false),
    column("weight", "kg", sortable: false),
  ]
  live table = data_table.table(
    loads.map(Row.of),
    row => "{row.number}",
    @columns,
    query,
    server_total: total,
    on.query: on.query(value),
  )

  fn untick(number: Int) {
    @ticks.retain(tick => tick.number != number)
    if @ticks.is_empty() { @is_sending = false }
  }

  <div class="row">
    <h2>"Ready loads"</h2>
    if may_deliver {
      <div class="row end">
        <small class="muted ticked" role="status">
          if @ticks.first() is some(first) {
            "{amount_of(@ticks)} for {first.linen.customer}"
          } else {
            "Tick one customer's loads."
          }
        </small>
        <button class="ghost" disabled={@ticks.is_empty()} on.click={@ticks.clear()}>
          "Clear"
        </button>
        <button class="primary" disabled={@ticks.is_empty()} on.click={@is_sending = true}>
          <Icon name={icons.truck}/>"Send"
        </button>
      </div>
    }
  </div>
  <data_table.Table
    table={@table}
    label="Ready loads"
    empty="No load is ready."
    cards={layout.needs_cards}
    class="ready"
  >
    view cell(row, field) {
      match field {
        "number" => {
          if may_deliver {
            is_ticked = @ticks.any(tick => tick.number == row.number)
            <label>
              <input
                type="checkbox"
                aria-label="Tick load {row.number}"
                checked={is_ticked}
                disabled={
                  not is_ticked and @whose is some(key) and key != customer_key(row.customer)
                }
                on.change={
                  untick(row.number)
                  if checked { @ticks.push(Tick { number: row.number, linen: row.linen }) }
                }
              />
            </label>
          }
          <a href="/loads/{row.number}">"#{row.number}"</a>
        }
        "at" => "{words.day_and_time(row.at)}"
        else => "{@table.cell_text(row, field)}"
      }
    }
  </data_table.Table>
  if total > 0 { <data_table.Footer table={@table} label="Pages of loads"/> }
  if @is_sending {
    <SendDialog
      ticks={@ticks}
      on.untick={untick(value)}
      on.send={(@ticks, @is_sending) = ([], false)}
      on.close={@is_sending = false}
    />
  }
}

fn amount_of(ticks: [Tick]) -> Text { words.amount(Amount.of(ticks.map(tick => tick.linen))) }

view SendDialog(ticks: List<Tick>, on.untick: Int, on.send, on.close) {
  first = ticks.first() else return

  <FormDialog
    label="A delivery"
    heading="Send to {first.linen.customer}?"
    accept="Send {words.loads(ticks.size)}"
    on.submit={
      number = await Server.sending.send(ticks, form)
      toasts.show("Delivery {number} is recorded.", kind: :success)
      await on.send()
    }
    on.close={on.close()}
  >
    <p>"{amount_of(ticks)}:"</p>
    <ul class="list ticks">
      for tick in ticks {
        <li>
          <div>"#{tick.number} {tick.linen.kind.label} · {words.kilos(tick.linen.weight)}"</div>
          <button
            type="button"
            class="ghost"
            aria-label="Untick load {tick.number}"
            on.click={on.untick(tick.number)}
          >
            "Untick"
          </button>
        </li>
      }
    </ul>
    <Field label="Note (optional)" name="note" autocomplete="off"/>
  </FormDialog>
}
