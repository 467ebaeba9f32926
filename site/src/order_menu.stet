// The things that a butcher seldom does to an order, which are mostly to mend a mistake.
import calls
import icons { Icon }
import router
import widgets/dialog
import widgets/menus { Menu, MenuItem }
import ../../src/orders { OrderView }
import ../../src/shop
import ./side_form { SideEditor }

pub view OrderMenu(order: OrderView) {
  var is_correcting = false
  live decision = calls.deciding_on(order.revision)

  action cancel() {
    skip if running

    detail = "{order.customer}'s choices will be deleted, and the side will be free again. They'll be told by email."
    if await dialog.confirm(
      "Cancel this order?",
      detail,
      accept: "Cancel the order",
      decline: "Keep it",
      is_destructive: true,
    ) {
      await Server.shop.cancel(order.id, @decision.seen)
      router.push("/")
    }
  }

  <Menu aria-label="More" class="ghost icon">
    view label() { <Icon name={icons.ellipsis}/> }
    <MenuItem on.click={@is_correcting = true}>"Correct the side…"</MenuItem>
    if order.status.is_open() {
      <MenuItem on.click={cancel()}>"Cancel the order…"</MenuItem>
    }
  </Menu>
  if @is_correcting {
    <SideEditor order={order} on.close={@is_correcting = false}/>
  }
}
