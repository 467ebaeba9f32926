// Lets anyone try the chart on a typical side. Nothing here is saved.
import ../../share/chart { Chart }
import ../../share/estimate { Usable }
import ../../share/sheet { Sheet }
import ../../src/charts
import ./cut_picker { CutPicker }
import ./layout { Shell }

const typical_side: Usable = 250

view PracticeScreen() at "/try" in Shell {
  live offered = await Server.charts.current()

  <title>"Try the cuts"</title>
  <header>
    <hgroup>
      <h1>"Try the cuts"</h1>
      <p>
        "See what each choice rules out, on a side with {typical_side} usable pounds. Nothing here is saved."
      </p>
    </hgroup>
  </header>
  if @offered.cuts.is_empty() {
    <p class="empty">"The butcher hasn't listed any cuts yet."</p>
  } else {
    <Practice offered={@offered}/>
  }
}

view Practice(offered: Chart) {
  var trial = Sheet(offered)

  <CutPicker current={@trial} usable={typical_side} on.change={@trial = @trial.after(value)}>
    view actions() {
      <button on.click={@trial = Sheet(offered)}>"Start over"</button>
    }
  </CutPicker>
}
