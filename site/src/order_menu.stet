// The things that a butcher seldom does to an order, which are mostly to mend a mistake.
import calls
import icons { Icon }
import router
import widgets/dialog
import widgets/menus { Menu, MenuItem }
import ../../share/update_warning { UpdateWarning }
import ../../src/charts
import ../../src/orders { OrderView }
import ../../src/shop
import ./side_form { SideEditor }
import ./this_screen
import ./wording

pub view OrderMenu(order: OrderView) {
  var is_correcting = false
  live decision = calls.deciding_on(order.revision)

  action cancel() {
    skip if running

    detail = "{order.customer}'s choices will be deleted, and the side will be free again. They'll be told by email."
    if await dialog.confirm(
      "Cancel this order?",
      detail,
      accept: "Cancel the order",
      decline: "Keep it",
      is_destructive: true,
    ) {
      await Server.shop.cancel(order.id, @decision.seen)
      router.push("/")
    }
  }

  <Menu aria-label="More" class="ghost icon">
    view label() { <Icon name={icons.ellipsis}/> }
    <MenuItem on.click={@is_correcting = true}>"Correct the side…"</MenuItem>
    if order.status.is_open() {
      <MenuItem on.click={cancel()}>"Cancel the order…"</MenuItem>
    }
  </Menu>
  if @is_correcting {
    <SideEditor order={order} on.close={@is_correcting = false}/>
  }
}

// Draws nothing unless the shop's chart is newer than this order's.
pub view ChartUpdate(order: OrderView) {
  live offered = Server.charts.current()

  if @offered is some(offered) and offered != order.sheet.chart {
    <Warning id={order.id} shown={UpdateWarning(order.revision, order.sheet, offered)}/>
  }
}

view Warning(id: Str, shown: UpdateWarning) {
  live decision = calls.deciding_on(shown)

  <div class="alert warning screen-only">
    <div class="row">
      <span>
        "The chart has changed since this order was opened. "
        if shown.is_harmless() {
          "Updating it keeps every chosen cut."
        } else {
          taking_off = if shown.lost_cuts.is_empty() {
            none
          } else {
            "takes off {wording.names_of(shown.lost_cuts)}"
          }
          raising = wording.rises_text("raises", shown.rises)
          "Updating it {wording.update_text(taking_off, "alters", shown.altered_cuts, raising)}. "
          {wording.customer_is_told}
        }
      </span>
      <button
        class="small"
        on.click={await Server.shop.update_chart(id, @decision.seen, this_screen.id)}
      >
        "Update this order"
      </button>
    </div>
  </div>
}
