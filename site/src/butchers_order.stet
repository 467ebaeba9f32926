// What a butcher can do on an order's screen.
import calls
import icons { Icon }
import widgets/dialog
import widgets/tabs
import ../../share/money { dollars_text }
import ../../share/status { Status }
import ../../src/orders { OrderView }
import ../../src/shop
import ./bill_view { BillView, balance_of, bill_for }
import ./chart_update { ChartUpdate }
import ./cut_sheet { CutSheet }
import ./order_menu { OrderMenu }
import ./payment_form { PaymentForm }
import ./this_screen
import ./weights_form { WeightsForm }

pub view OrderButtons(order: OrderView, stopping: this_screen.stopping) {
  live decision = calls.deciding_on(order.revision)

  fn lock() {
    if order.status is :choosing {
      detail = "{order.customer} hasn't sent it yet, and whatever isn't chosen will be ground."
      if not await dialog.confirm("Lock this order?", detail, accept: "Lock it") { return }
    }

    await Server.shop.lock(order.id, @decision.seen, stopping.screen) catch error {
      fail stopping.refused(:lock, error)
    }
  }

  fn collect() {
    if balance_of(order, bill_for(order, order.sheet)) is some(owed) and owed > 0 {
      detail = "{order.customer} still owes {dollars_text(owed)}."
      if not await dialog.confirm("Mark this order as picked up?", detail, accept: "Mark it") {
        return
      }
    }

    await Server.shop.collect(order.id, @decision.seen)
  }

  <div class="row screen-only">
    if order.status is not :collected { <OrderMenu order={order}/> }
    <button class="ghost" on.click={Window.print()}><Icon name={icons.printer}/>"Print"</button>
    match order.status {
      :choosing | :sent => <button
        class="primary"
        disabled={this_screen.lock_must_wait}
        on.click={await lock()}
      >
        <Icon name={icons.lock}/>"Lock the order"
      </button>
      :locked => <button on.click={await Server.shop.unlock(order.id, @decision.seen)}>
        <Icon name={icons.lock_open}/>
        "Unlock"
      </button>
      :ready => <button class="primary" on.click={await collect()}>
        <Icon name={icons.package_check}/>
        "Mark as picked up"
      </button>
      :collected => <button on.click={await Server.shop.undo_collect(order.id, @decision.seen)}>
        "Undo the pickup"
      </button>
    }
  </div>
}

pub table Tab | title: Str {
  cut_sheet   | "Cut sheet"
  choices     | "Choose for them"
  weights     | "Real weights"
  bill        | "Bill"
}

table tabs_for(status: Status) -> List<Tab> {
  :choosing or :sent => [:cut_sheet, :choices, :bill]
  :locked or :ready  => [:cut_sheet, :weights, :bill]
  :collected         => [:cut_sheet, :bill]
}

// `choices` goes under Choose for them.
pub view OrderTabs(order: OrderView, edit picked: Tab, choices: view()) {
  // The tab that was picked may have gone, as when another butcher locks the order.
  live offered = tabs_for(order.status)
  live shown = if @offered.has(@picked) { @picked } else { Tab.cut_sheet }

  if order.status.is_open() { <ChartUpdate order={order}/> }
  <tabs.Tabs
    id="order"
    class="screen-only"
    aria-label="This order"
    items={@offered}
    selected={@shown}
    on.select={@picked = value}
  >
    view label(tab) { {tab.title} }
  </tabs.Tabs>
  <tabs.Panel id="order">
    match @shown {
      :cut_sheet => <CutSheet order={order}/>
      :choices => choices()
      :weights => <WeightsForm order={order}/>
      :bill => <div class="workbench">
        <BillView order={order} billed={bill_for(order, order.sheet)}/>
        <PaymentForm id={order.id}/>
      </div>
    }
  </tabs.Panel>
}
