// Where a butcher records a payment or a refund.
import drafts
import editing { Draft }
import widgets/toasts
import ../../share/payments { Kind, Payment }
import ../../src/shop
import ./layout { Field }

pub view PaymentForm(id: Str) {
  var draft = Draft<Payment>.blank()

  <form
    class="card screen-only"
    edits={edit @draft}
    key={id}
    on.submit={
      await Server.shop.record_payment(id, form)
      form.reset()
      toasts.show("That has been recorded.", kind: :success)
    }
  >
    <h2>"Record a payment or a refund"</h2>
    <label>
      "Kind"
      <select value={edit @draft.kind}>
        for kind in Kind.all { <option value={kind.name}>{kind.title}</option> }
      </select>
    </label>
    <Field label="Amount ($)" inputmode="decimal" value={edit @draft.amount} required/>
    <Field label="Memo" hint="The customer sees this too." value={edit @draft.memo}/>
    // With this, a payment isn't saved twice even if its reply is lost and the page is reloaded.
    <drafts.Autosave name="payment"/>
    <p class="muted">"An entry can't be edited or removed. Put a mistake right with another."</p>
    <footer><button class="primary">"Record"</button></footer>
  </form>
}
