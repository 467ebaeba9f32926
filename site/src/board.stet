// The butcher's list of every order.
import fields
import icons { Icon }
import locale
import time
import extra/data_table { DataTable, FilterOption, column }
import widgets/tabs
import ../../share/measures { Pounds }
import ../../share/money { Dollars, dollars_text }
import ../../share/status { Status }
import ../../src/charts
import ../../src/shop { Listed }
import ./calendar
import ./side_form { NewOrder }
import ./wording

pub view Board() {
  var is_collected = false
  var is_opening = false

  live offered = Server.charts.current()
  live in_shop = Server.shop.board(false)
  live listed = Server.shop.board(@is_collected)
  live owed = Server.shop.total_owed()
  live has_no_cuts = @offered?.cuts.is_empty() == true

  <header>
    <h1>"Orders"</h1>
    <button class="primary" disabled={@has_no_cuts} on.click={@is_opening = true}>
      <Icon name={icons.plus}/>
      "Open an order"
    </button>
  </header>
  if @has_no_cuts {
    <p class="alert warning">
      <span>
        "Customers need some cuts to choose from, so "
        <a href="/chart">"set up your chart"</a>
        " first."
      </span>
    </p>
  }
  <Counts orders={@in_shop else []} owed={@owed}/>
  <tabs.Tabs
    id="board"
    aria-label="Orders"
    items={[false, true]}
    selected={@is_collected}
    on.select={@is_collected = value}
  >
    view label(tab) {
      if tab { "Picked up" } else { "In the shop" }
    }
  </tabs.Tabs>
  <tabs.Panel id="board">
    <OrderTable key={@is_collected} listed={@listed} is_collected={@is_collected}/>
  </tabs.Panel>
  if @is_opening { <NewOrder on.close={@is_opening = false}/> }
}

view Counts(orders: [Listed], owed: Dollars?) {
  <dl class="stats">
    for status in Status.all if status is not :collected {
      <div><dt>{waiting_for(status)}</dt><dd>"{orders.count(it => it.status == status)}"</dd></div>
    }
    <div>
      <dt>"Owed, ready or picked up"</dt>
      <dd>
        if owed is some(total) { {dollars_text(total)} }
      </dd>
    </div>
  </dl>
}

table waiting_for(status: Status) -> Str {
  :choosing            => "Still choosing"
  :sent                => "Sent, to be locked"
  :locked              => "Locked, to be cut"
  :ready or :collected => "Ready for pickup"
}

data Row {
  id: Text,
  customer: Text,
  animal: Text,
  cut_on: time.Date,
  usable: Pounds,
  cuts: Int,
  status: Status,
  balance: Dollars?,
}

Row is fields.Fields

fn Row.new(listed: Listed) -> Row {
  Listed { id, customer, side, cut_count, status, balance } = listed
  animal = "{side.farm} {side.tag}, {side.half.name}"
  Row {
    id,
    customer,
    animal,
    cut_on: side.cut_on,
    usable: side.usable(),
    cuts: cut_count,
    status,
    balance,
  }
}

view OrderTable(listed: List<Listed>?, is_collected: Bool) {
  live statuses = Status.all
    .filter(it => it is not :collected)
    .map(it => FilterOption { value: it.name, label: it.title })
  live columns = [
    column("customer", "Customer"),
    column("animal", "Side"),
    column("cut_on", "Cutting day"),
    column("status", "Status", options: if is_collected { none } else { @statuses }),
    column("cuts", "Cuts"),
    column("usable", "Usable lb"),
    column("balance", "Balance", searchable: false),
  ]
  live rows = listed.map(all => all.map(it => Row(it)))
  live table = data_table.table(
    @rows,
    row => row.id,
    @columns,
    default_sort: if is_collected { "-cut_on" } else { "cut_on" },
  )

  <DataTable table={@table} label="Orders" empty="There are no orders here.">
    view cell(row, field) {
      match field {
        "customer" => <a class="row-link" href="/orders/{row.id}">{row.customer}</a>
        "cut_on" => {
          {locale.date(row.cut_on)}
          if not row.status.is_ready_or_collected() and calendar.has_passed(row.cut_on) {
            " " <span class="badge danger beside">"Late"</span>
          }
        }
        "status" => <span class="badge {tone(row.status)}">{row.status.title}</span>
        "balance" => if row.balance is some(owed) { {wording.balance_text(owed)} }
        else => "{@table.cell_text(row, field)}"
      }
    }
  </DataTable>
}

table tone(status: Status) -> Literal {
  :sent                   => "warning"
  :locked                 => "hue-1"
  :ready                  => "success"
  :choosing or :collected => ""
}
