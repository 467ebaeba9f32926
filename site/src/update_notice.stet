// Tells the customer what has been taken off, altered or raised, until they send it themselves.
import locale
import ../../share/notice { Notice }
import ../../src/orders { OrderView }
import ./bill_view { bill_for }
import ./wording

pub view UpdateNotice(order: OrderView) {
  live since =
    order.history.find_last_where(event => event.step is :sent and event.is_by_customer) else 0
  live steps = order.history[@since..].map(event => event.step)
  live told = Notice(@steps, order.status, order.sheet, bill_for(order, order.sheet))
  live is_locked = not order.status.is_open()  // A cut sheet prints with no prices.

  (lost, altered) = (@told.lost_cuts, @told.altered_cuts)

  if not (lost.is_empty() and altered.is_empty()) {
    taking_off = if lost.is_empty() { none } else { "took {locale.list(lost)} off this order" }
    <p class="alert warning" class.screen-only={@is_locked}>
      "The butcher's chart has changed, which {wording.update_text(taking_off, "altered", altered)}."
    </p>
  }
  if wording.rises_text("raised", @told.rises) is some(raised) {
    <p class="alert warning" class.screen-only={@is_locked}>"The butcher has {raised}."</p>
  }
}
