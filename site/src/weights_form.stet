// Where a butcher enters what each line really came to.
import drafts
import editing { Draft }
import widgets/toasts
import ../../share/estimate { Line }
import ../../share/measures { Pounds }
import ../../share/weights { Weighed }
import ../../src/orders { OrderView }
import ../../src/shop
import ./wording

pub view WeightsForm(order: OrderView) {
  var draft = Draft.of(order.weights)

  live lines = estimate.lines(order.sheet, order.side.usable())
  live total = Pounds.units(@draft.sum(entry => entry.pounds.value()?.units else 0))

  <form
    edits={edit @draft}
    key={order.id}
    on.submit={
      await Server.shop.weigh(order.id, form)
      toasts.show("The weights have been saved.", kind: :success)
    }
  >
    <ul class="list">
      for i, entry in @draft {
        line = @lines.first_where(it => it.id == entry.id.value()) else continue
        <Entry line={line} entry={edit @draft[i]}/>
      }
    </ul>
    <drafts.Autosave name="real weights"/>
    <footer>
      <output>"{@total} lb entered, of {order.side.usable()} lb expected"</output>
      // Enter presses the first of these, so it never tells the customer too soon.
      <button name="is_finished" value="false" class.primary={order.status is :ready}>
        "Save"
      </button>
      if order.status is :locked {
        <button name="is_finished" value="true" class="primary">"Save and mark ready"</button>
      }
    </footer>
  </form>
}

view Entry(line: Line, edit entry: Draft<Weighed>) {
  <li>
    <div class="line">
      <span class="cut-name">{line.name}</span>
      <small>
        "{wording.packing_text(line.packing)}. Expect {line.pounds} lb in {wording.packages_text(line.packages)}."
      </small>
    </div>
    <div class="figure">
      <label class="input">
        <input aria-label="Pounds of {line.name}" inputmode="decimal" value={edit @entry.pounds}/>
        <span>"lb"</span>
      </label>
    </div>
    <div class="figure">
      <label class="input">
        <input
          aria-label="Packages of {line.name}"
          inputmode="numeric"
          value={edit @entry.packages}
        />
        <span>"pkg"</span>
      </label>
    </div>
  </li>
}
