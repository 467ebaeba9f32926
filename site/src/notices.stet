// Tells the customer what updates and corrections have taken off, altered or raised.
import ../../share/notice
import ../../src/orders { OrderView }
import ./bill_view { bill_for }
import ./wording

pub view Notices(order: OrderView) {
  live told =
    notice.for_order(order.history, order.status, order.sheet, bill_for(order, order.sheet))
  live is_locked = not order.status.is_open()  // A cut sheet prints with no prices.

  if wording.cuts_text(@told, :notice) is some(changed) {
    <p class="alert warning" class.screen-only={@is_locked}>
      "The butcher's chart has changed, which {changed}."
    </p>
  }
  if wording.rises_text(@told.rises, :notice) is some(raised) {
    <p class="alert warning" class.screen-only={@is_locked}>"The butcher has {raised}."</p>
  }
}
