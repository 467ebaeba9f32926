// An order's bill, with how each line is worked out.
import fields
import extra/data_table { column }
import ../../share/bill { Bill, Line }
import ../../share/money { Charge, Dollars, dollars_text }
import ../../share/sheet { Sheet }
import ../../src/orders { OrderView }

// `current` is the order's sheet, with any choices that are still being saved.
pub fn bill_for(order: OrderView, current: Sheet) -> Bill {
  Bill(order.side, current, order.status, order.weights)
}

// Draws nothing if there's nothing to pay.
pub view BillView(shown: Bill, ...section) {
  if not shown.lines.is_empty() {
    <section class="bill stack" ...>
      <div class="row">
        <h2 class="serif">"Bill"</h2>
        if shown.is_estimate { <span class="badge warning">"Estimate"</span> }
      </div>
      <Charges shown={shown}/>
    </section>
  }
}

data Row { id: Text, name: Text, working: Text, amount: Dollars }
Row is fields.Fields

fn Row.new(line: Line) -> Row {
  quantity = if line.pounds is some(pounds) { "{pounds} lb" } else { "1 side" }
  extra = if line.charge is :extra(_) { " extra" } else { "" }
  name = title(line.charge)

  // A cut may have the name of one of the other lines, but not of another cut.
  Row {
    id: "{name}\n{extra}",
    name,
    working: "{quantity} × {dollars_text(line.price)}{extra}",
    amount: line.amount,
  }
}

table title(charge: Charge) -> Text {
  :beef            => "Beef"
  :cutting         => "Cutting and wrapping"
  :slaughter       => "Slaughter"
  :extra(cut_name) => cut_name
}

view Charges(shown: Bill) {
  live rows = shown.lines.map(line => Row(line))
    + [Row { id: "total", name: "Total", working: "", amount: shown.total() }]
  live columns = [
    column("name", "Charge", sortable: false, cell_class: "wrap"),
    column("amount", "Amount", sortable: false),
  ]
  live table = data_table.table(@rows, row => row.id, @columns, is_paged: false)

  <data_table.Table table={@table} label="Charges" cards={false} class="money-table charges">
    view cell(row, field) {
      if field == "name" {
        <span class="cut-name" class.total={row.id == "total"}>{row.name}</span>
        " "
        <span class="muted">{row.working}</span>
      } else {
        {dollars_text(row.amount)}
      }
    }
  </data_table.Table>
}
