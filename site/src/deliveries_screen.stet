// Each customer's ready linen, and the deliveries that have gone.
import fields
import extra/data_table { Query, column }
import ../../share/linen { Kilos }
import ../../src/account
import ../../src/deliveries { Docket }
import ../../src/ready { PageNumber, PageSize, Stock }
import ./history_list { Signed }
import ./layout { Shell }
import ./ready_table { ReadyTable }
import ./words

view DeliveriesScreen(
  edit customer: Text = "",
  edit page: PageNumber = 1,
  edit page_size: PageSize = 10,
  before: Text? = none,
) at "/deliveries" in Shell {
  live me = await Server.account.me()
  live shelf = await Server.ready.shelf(@customer, @page, @page_size)
  live sent = await Server.deliveries.list(before)

  <title>"Deliveries"</title>
  <main class="flow">
    <hgroup>
      <h1>"Deliveries"</h1><p>"What's ready to go, from any shift, and what has gone."</p>
    </hgroup>
    <div class="shelf">
      <div class="stack">
        <h2>"Ready by customer"</h2>
        <StockTable
          stocks={@shelf.stocks}
          chosen={@customer}
          on.choose={(@customer, @page) = (value, 1)}
        />
        if @customer != "" {
          <div><button on.click={(@customer, @page) = ("", 1)}>"Show every customer"</button></div>
        }
      </div>
      <div class="stack">
        <ReadyTable
          loads={@shelf.loads}
          total={@shelf.total}
          query={Query { page: @page, page_size: @page_size }}
          may_deliver={@me.duties.has(:deliver)}
          on.query={(@page, @page_size) = (value.page, value.page_size)}
        />
      </div>
    </div>
    <section>
      <h2>"Sent"</h2>
      if @sent.dockets.is_empty() { <p class="empty">"Nothing has been sent."</p> }
      <ul class="list dockets">
        for docket in @sent.dockets { <DocketRow docket={docket}/> }
      </ul>
      <nav class="row" aria-label="Pages of deliveries">
        if before is not none { <a href="/deliveries">"Newest deliveries"</a> }
        if @sent.next is some(next) {
          <a href="/deliveries?before={next}" class="end">"Older deliveries"</a>
        }
      </nav>
    </section>
  </main>
}

data Row { id: Text, customer: Text, loads: Int, weight: Kilos }

Row is fields.Fields

fn Row.of(stock: Stock) -> Row {
  Row {
    id: stock.id,
    customer: stock.customer,
    loads: stock.amount.loads,
    weight: stock.amount.weight,
  }
}

// Choosing a customer narrows the list of loads to theirs.
view StockTable(stocks: List<Stock>, chosen: Str, on.choose: Text) {
  live columns = [
    column("customer", "Customer", sortable: false, cell_class: "wrap"),
    column("loads", "Loads", sortable: false),
    column("weight", "kg", sortable: false),
  ]
  live table = data_table.table(stocks.map(Row.of), row => row.id, @columns)

  <data_table.Table
    table={@table}
    label="Ready by customer"
    empty="Nothing is ready."
    cards={false}
    class="stocks"
  >
    view cell(row, field) {
      match field {
        "customer" => <button
          class="link"
          aria-pressed={row.id == chosen}
          on.click={on.choose(row.id)}
        >
          {row.customer}
        </button>
        "weight" => "{words.figure(row.weight)}"
        else => "{@table.cell_text(row, field)}"
      }
    }
  </data_table.Table>
  if @table.page_count > 1 {
    <data_table.Footer table={@table} label="Pages of customers"/>
  }
}

view DocketRow(docket: Docket) {
  <li>
    <div>
      <a href="/deliveries/{docket.number}">"Delivery {docket.number}: {docket.customer}"</a>" "
      <Signed verb="Sent" signature={docket.signed}/>
    </div>
    " {words.amount(docket.amount)}"
  </li>
}
