// An open order: the picker, which saves each choice as it's made, and then the form that sends it.
import calls
import drafts
import editing { Draft }
import widgets/toasts
import ../../share/money { dollars_text }
import ../../share/sheet { Change, Sheet }
import ../../src/orders { LastTime, OrderView }
import ./bill_view { BillView, bill_for }
import ./cut_picker { CutPicker }
import ./last_time { AddLastTime }
import ./notices { Notices }
import ./sheet_table { SheetTable }
import ./this_screen

pub view Choosing(order: OrderView, last_time: LastTime?, stopping: this_screen.stopping) {
  live unsaved =
    changes_to(order.id, Server.orders.change.pending.map(call => (call.args.id, call.args.change)))
  live current = with_changes(order.sheet, @unsaved)
  live billed = bill_for(order, @current)
  live has_unsaved_choices = not @unsaved.is_empty()
    or Server.orders.add_last_time.pending.any(call => call.args.id == order.id)

  <Notices order={order}/>
  if last_time is some(earlier) { <AddLastTime id={order.id} earlier={earlier}/> }
  <CutPicker
    current={@current}
    usable={order.side.usable()}
    on.change={Server.orders.change(order.id, value, this_screen.id)}
  >
    view actions() {
      if not @billed.lines.is_empty() {
        <p class="row running-total">
          "Estimated total " <span class="end">{dollars_text(@billed.total())}</span>
        </p>
      }
      <div class="row">
        <a class="button" href="#review">"Review and send"</a>
        <small class="muted end" role="status">
          if @has_unsaved_choices { "Saving…" } else { "Choices saved" }
        </small>
      </div>
    }
    <section id="review" class="card stack">
      <h2 class="serif">"Review and send"</h2>
      <SheetTable current={@current} usable={order.side.usable()}/>
      <BillView order={order} billed={@billed} class="screen-only"/>
      <SendForm order={order} stopping={stopping}/>
    </section>
  </CutPicker>
}

// The pending calls are the whole tab's, and each has its order's id.
fn changes_to(order_id: Str, pending: [(Text, Change)]) -> List<Change> {
  pending.filter(((id, _)) => id == order_id).map(((_, change)) => change)
}

// A change that no longer applies is skipped here. The server will refuse it, and say why.
fn with_changes(saved: Sheet, changes: [Change]) -> Sheet {
  var current = saved
  for change in changes {
    current = current.after(change) catch _ { continue }
  }

  current
}

// The note goes with the order, so that there's no second button to forget.
view SendForm(order: OrderView, stopping: this_screen.stopping) {
  var draft = Draft.of(order.note)
  live decision = calls.deciding_on(order.revision)
  live is_sent = order.status is :sent and @draft.text() == order.note

  <form
    edits={edit @draft}
    key={order.id}
    on.submit={
      await Server.orders.send(
        order.id,
        @decision.seen,
        form,
        screen: stopping.screen,
      ) catch error {
        fail stopping.refused(:send, error)
      }

      toasts.show("The order has been sent.", kind: :success)
    }
  >
    <label>
      "Note for the butcher"
      <textarea
        rows="3"
        placeholder="Soup bones, liver, anything else"
        value={edit @draft}
      ></textarea>
    </label>
    <drafts.Autosave name="note"/>
    <footer>
      <button class="primary" disabled={this_screen.send_must_wait or @is_sent}>
        if @is_sent { "Sent to the butcher" } else { "Send to the butcher" }
      </button>
    </footer>
  </form>
}
