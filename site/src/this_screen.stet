// What stops a Lock or a Send after an edit that was made on another screen. `calls.deciding_on`
// isn't enough for that, since it takes whatever comes with the answer to a save for the person's
// own change, and forgets an old one. So each edit names its screen, and the server keeps track.
import calls { CallError }
import page
import ../../share/screen { ScreenId }
import ../../src/orders
import ../../src/shop

pub var id: ScreenId = page.uuid()

// Lock and Send are disabled meanwhile, since the screen's own change would stop them.
pub live is_saving = not (Server.orders.change.pending.is_empty()
  and Server.orders.add_last_time.pending.is_empty()
  and Server.shop.correct_side.pending.is_empty()
  and Server.shop.update_chart.pending.is_empty()
  and Server.shop.record_payment.pending.is_empty())

// Whether a press was refused because the order has changed, by the page or by the server.
pub fn is_stop(error: CallError) -> Bool { error.code == "changed_elsewhere" }
