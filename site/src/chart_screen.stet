// The butcher's screen for the chart.
import icons { Icon }
import widgets/tabs
import ../../src/charts
import ./chart_cuts { CutList }
import ./chart_sections { SectionList }
import ./layout { Shell }

type Part = cuts | sections

view ChartScreen(edit show: Part = :cuts) at "/chart" in Shell {
  live offered = await Server.charts.to_edit()

  <title>"Chart"</title>
  <header>
    <hgroup>
      <h1>"Chart"</h1>
      <p>
        "The sections of a side, and the cuts you offer. An order keeps the chart it was opened with."
      </p>
    </hgroup>
  </header>
  if @offered.sections.is_empty() {
    <div class="empty">
      <Icon name={icons.beef}/>
      <p>
        "Start from a standard chart and adjust it, or list your own sections and then their cuts."
      </p>
      <button class="primary" on.click={await Server.charts.load_standard()}>
        "Load the standard chart"
      </button>
    </div>
  }
  <tabs.Tabs
    id="chart"
    aria-label="Chart"
    items={Part.all}
    selected={@show}
    on.select={@show = value}
  >
    view label(part) {
      if part is :cuts { "Cuts" } else { "Sections" }
    }
  </tabs.Tabs>
  <tabs.Panel id="chart">
    if @show is :cuts { <CutList offered={@offered}/> } else { <SectionList offered={@offered}/> }
  </tabs.Panel>
}
