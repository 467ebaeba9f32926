// The dialogs where a butcher describes a side, to open an order or to correct one.
import calls { Seen }
import editing { Draft }
import router
import widgets/dialog
import ../../share/estimate { part_of }
import ../../share/price_rises
import ../../share/side { Side }
import ../../src/orders { OrderView }
import ../../src/shop
import ./customer_picker { CustomerPicker }
import ./layout { Field }
import ./this_screen
import ./wording

pub view NewOrder(on.close) {
  var draft = Draft<Side>.blank()

  <dialog.Dialog aria-label="Open an order" on.close={on.close()}>
    <h2>"Open an order"</h2>
    <form
      edits={edit @draft}
      key={1}
      on.submit={
        id = await Server.shop.open(form)
        router.push("/orders/{id}")
      }
    >
      <CustomerPicker name="customer_id"/>
      <SideFields draft={edit @draft}/>
      <footer>
        <button type="button" on.click={on.close()}>"Cancel"</button>
        <button class="primary">"Open the order"</button>
      </footer>
    </form>
  </dialog.Dialog>
}

pub view SideEditor(order: OrderView, on.close) {
  var draft = Draft.of(order.side)

  // A rise on a locked or ready order needs no warning, since it's refused.
  live rise = if order.status.is_open() and @draft.beef_price.value() is some(typed) {
    price_rises.of_beef(order.side.beef_price, typed)
  } else {
    none
  }

  <dialog.Dialog aria-label="Correct the side" on.close={on.close()}>
    <h2>"Correct the side"</h2>
    <form
      edits={edit @draft}
      key={order.id}
      on.submit={
        // allow(unchecked-edit): The warning follows what's typed, and the form stops a stale side.
        await Server.shop.correct_side(order.id, Seen.of(@rise), form, screen_id: this_screen.id)
        await on.close()
      }
    >
      <SideFields draft={edit @draft}/>
      if @rise is some(rise) and wording.rises_text([rise], :warning) is some(raising) {
        <p class="alert warning" role="status">
          "Saving this {raising}. {wording.customer_is_told}"
        </p>
      }
      <footer>
        <button type="button" on.click={on.close()}>"Cancel"</button>
        <button class="primary">"Save"</button>
      </footer>
    </form>
  </dialog.Dialog>
}

view SideFields(edit draft: Draft<Side>) {
  live usable = match (@draft.hanging.value(), @draft.usable_share.value()) {
    (some(hanging), some(share)) => "That's {part_of(hanging, share)} usable pounds."
    else => ""
  }

  <div class="pairs">
    <Field label="Farm" value={edit @draft.farm} required/>
    <Field label="Animal's tag" value={edit @draft.tag} required/>
    <label>
      "Side"
      <select value={edit @draft.half}>
        <option value="left">"Left"</option>
        <option value="right">"Right"</option>
      </select>
    </label>
    <Field label="Cutting day" type="date" value={edit @draft.cut_on} required/>
    <Field label="Hanging weight (lb)" inputmode="decimal" value={edit @draft.hanging} required/>
    <Field
      label="Usable share (%)"
      hint={@usable}
      inputmode="decimal"
      value={edit @draft.usable_share}
      required
    />
    <Field
      label="Beef per hanging pound ($)"
      inputmode="decimal"
      value={edit @draft.beef_price}
      required
    />
  </div>
}
