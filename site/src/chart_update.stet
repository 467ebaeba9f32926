// The warning that an order's chart is out of date, and the button that updates it.
import calls
import ../../share/update_warning { UpdateWarning }
import ../../src/charts
import ../../src/orders { OrderView }
import ../../src/shop
import ./this_screen
import ./wording

// Draws nothing unless the shop's chart is newer than this order's.
pub view ChartUpdate(order: OrderView) {
  live offered = Server.charts.current()

  if @offered is some(offered) and offered != order.sheet.chart {
    <Warning id={order.id} shown={UpdateWarning(order.revision, order.sheet, offered)}/>
  }
}

view Warning(id: Str, shown: UpdateWarning) {
  live decision = calls.deciding_on(shown)

  <div class="alert warning screen-only">
    <div class="row">
      <span>
        "The chart has changed since this order was opened. "
        if wording.effects_text(shown.effects(), :warning) is some(effects) {
          "Updating it {effects}. "
          {wording.customer_is_told}
        } else {
          "Updating it keeps every chosen cut."
        }
      </span>
      <button
        class="small"
        on.click={await Server.shop.update_chart(id, @decision.seen, this_screen.id)}
      >
        "Update this order"
      </button>
    </div>
  </div>
}
