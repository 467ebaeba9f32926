// An order's bill, with how each line is worked out, and its payments.
import fields
import locale
import extra/data_table { column }
import ../../share/bill { Bill, Line }
import ../../share/money { Charge, Dollars, dollars_text }
import ../../share/sheet { Sheet }
import ../../src/orders { OrderView, PaymentLine }
import ./wording

// `current` is the order's sheet, with any choices that are still being saved.
pub fn bill_for(order: OrderView, current: Sheet) -> Bill {
  Bill(order.side, current, order.status, order.weights)
}

pub fn balance_of(order: OrderView, billed: Bill) -> Dollars? {
  billed.balance(order.payments.map(line => line.payment))
}

// Draws nothing if there are no charges and no payments.
pub view BillView(order: OrderView, billed: Bill, is_receipt: Bool = false, ...div) {
  if balance_of(order, billed) is some(balance) {
    <div class="bill stack" ...>
      <div class="row">
        <h2 class="serif">"Bill"</h2>
        if billed.is_estimate { <span class="badge warning">"Estimate"</span> }
        if not is_receipt {
          <a class="end screen-only" href="/orders/{order.id}/receipt">"Receipt"</a>
        }
      </div>
      <Charges billed={billed}/>
      if not order.payments.is_empty() { <Payments lines={order.payments}/> }
      <p class="balance"><span class="amount">{wording.balance_text(balance)}</span></p>
    </div>
  }
}

data Row { id: Text, name: Text, working: Text, amount: Dollars }
Row is fields.Fields

fn Row.new(line: Line) -> Row {
  quantity = if line.pounds is some(pounds) { "{pounds} lb" } else { "1 side" }
  extra = if line.charge is :extra(_) { " extra" } else { "" }
  name = title(line.charge)

  // A cut may have the name of one of the other lines, but not of another cut.
  Row {
    id: "{name}\n{extra}",
    name,
    working: "{quantity} × {dollars_text(line.price)}{extra}",
    amount: line.amount,
  }
}

table title(charge: Charge) -> Text {
  :beef            => "Beef"
  :cutting         => "Cutting and wrapping"
  :slaughter       => "Slaughter"
  :extra(cut_name) => cut_name
}

view Charges(billed: Bill) {
  live rows = billed.lines.map(line => Row(line))
    + [Row { id: "total", name: "Total", working: "", amount: billed.total() }]
  live columns = [
    column("name", "Charge", sortable: false, cell_class: "wrap"),
    column("amount", "Amount", sortable: false),
  ]
  live table = data_table.table(@rows, row => row.id, @columns, is_paged: false)

  <data_table.Table table={@table} label="Charges" cards={false} class="money-table charges">
    view cell(row, field) {
      if field == "name" {
        <span class="cut-name" class.total={row.id == "total"}>{row.name}</span>
        " "
        <span class="muted">{row.working}</span>
      } else {
        <span class="amount">{dollars_text(row.amount)}</span>
      }
    }
  </data_table.Table>
}

data PaymentRow { id: Text, title: Text, memo: Text, recorded: Text, sign: Text, amount: Dollars }
PaymentRow is fields.Fields

// None is ever removed, so each keeps its position.
fn PaymentRow.new(position: Int, line: PaymentLine) -> PaymentRow {
  PaymentRow {
    id: "{position}",
    title: line.payment.kind.title,
    memo: line.payment.memo,
    recorded: "Recorded by {line.by}, {locale.date_time(line.at)}",
    sign: if line.payment.kind is :payment { "−" } else { "" },  // since it comes off the bill
    amount: line.payment.amount,
  }
}

view Payments(lines: [PaymentLine]) {
  live rows = List.filled_by(lines.size, i => PaymentRow(i, lines[i]))
  live columns = [
    column("title", "Payments and refunds", sortable: false, cell_class: "wrap"),
    column("amount", "Amount", sortable: false),
  ]
  live table = data_table.table(@rows, row => row.id, @columns, is_paged: false)

  <data_table.Table table={@table} label="Payments" cards={false} class="money-table payments">
    view cell(row, field) {
      if field == "title" {
        <span class="cut-name">{row.title}</span>
        " "
        <span class="memo">{row.memo}</span>
        " "
        <small class="muted">{row.recorded}</small>
      } else {
        <span class="amount">{row.sign}{dollars_text(row.amount)}</span>
      }
    }
  </data_table.Table>
}
