// The butcher's screen for the chart.
import icons { Icon }
import widgets/tabs
import ../../src/charts
import ./chart_cuts { CutList }
import ./chart_fees { FeesForm }
import ./chart_sections { SectionList }
import ./layout { Shell }

table Part | title: Str {
  cuts     | "Cuts"
  sections | "Sections"
  fees     | "Fees"
}

view ChartScreen(edit show: Part = :cuts) at "/chart" in Shell {
  live offered = await Server.charts.to_edit()

  <title>"Chart"</title>
  <header>
    <hgroup>
      <h1>"Chart"</h1>
      <p>
        "The sections of a side, the cuts you offer, and your fees. An order keeps the chart it was opened with."
      </p>
    </hgroup>
  </header>
  if @offered.sections.is_empty() {
    <div class="empty">
      <Icon name={icons.beef}/>
      <p>
        "Start from a standard chart and adjust it, or list your own sections and then their cuts."
      </p>
      <button class="primary" on.click={await Server.charts.load_standard()}>
        "Load the standard chart"
      </button>
    </div>
  }
  <tabs.Tabs
    id="chart"
    aria-label="Chart"
    items={Part.all}
    selected={@show}
    on.select={@show = value}
  >
    view label(part) { {part.title} }
  </tabs.Tabs>
  <tabs.Panel id="chart">
    match @show {
      :cuts => <CutList offered={@offered}/>
      :sections => <SectionList offered={@offered}/>
      :fees => <FeesForm fees={@offered.fees}/>
    }
  </tabs.Panel>
}
