// The form for the chart's fees.
import editing { Draft }
import widgets/toasts
import ../../share/chart { Fees }
import ../../src/charts
import ./layout { Field }

pub view FeesForm(fees: Fees) {
  var draft = Draft.of(fees)

  <form
    class="short-form"
    edits={edit @draft}
    key={1}
    on.submit={
      await Server.charts.change_fees(form)
      toasts.show("The fees have been saved.", kind: :success)
    }
  >
    <Field
      label="Cutting fee per hanging pound ($)"
      inputmode="decimal"
      value={edit @draft.cutting}
      required
    />
    <Field
      label="Slaughter fee per side ($)"
      inputmode="decimal"
      value={edit @draft.slaughter}
      required
    />
    <p class="muted">
      "The beef's price is entered with each side, and a cut's extra with that cut."
    </p>
    <footer><button class="primary">"Save the fees"</button></footer>
  </form>
}
