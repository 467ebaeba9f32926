// The page's part in stopping a Lock or a Send. share/stops.stet tells the whole story.
import calls { CallError }
import page
import ../../share/stops { Screen, ScreenId }
import ../../src/orders
import ../../src/shop

// Every call that may amend an order passes this.
pub var id: ScreenId = page.uuid()

// A press waits for this tab's own changes to be saved, since they would stop it.
pub live send_must_wait = not (Server.orders.change.pending.is_empty()
  and Server.orders.add_last_time.pending.is_empty()
  and Server.shop.correct_side.pending.is_empty()
  and Server.shop.update_chart.pending.is_empty()
  and Server.shop.record_payment.pending.is_empty())

pub live lock_must_wait = @send_must_wait or not Server.orders.send.pending.is_empty()

pub type Press = lock | send

// An order's screen has one of these, which outlasts its buttons. `revision` is a function since a
// refusal can come along with a newer order, before that has been drawn.
pub helper stopping(revision: fn() -> Int, on.stopped_lock) {
  var since = revision()
  pub live screen = Screen { id: @id, since: @since }

  // A Lock or a Send passes its error through this.
  pub fn refused(press: Press, error: CallError) -> CallError {
    if error.code == "changed_elsewhere" {
      @since = revision()
      if press is :lock { on.stopped_lock() }
    }

    error
  }
}
