// The butcher's screen for the chart.
import icons { Icon }
import ../../src/charts
import ./chart_sections { SectionList }
import ./layout { Shell }

view ChartScreen() at "/chart" in Shell {
  live offered = await Server.charts.to_edit()

  <title>"Chart"</title>
  <header>
    <hgroup>
      <h1>"Chart"</h1>
      <p>
        "The sections of a side, and the cuts you offer. An order keeps the chart it was opened with."
      </p>
    </hgroup>
  </header>
  if @offered.sections.is_empty() {
    <div class="empty">
      <Icon name={icons.beef}/>
      <p>"Start from a standard chart and adjust it, or add your own sections below."</p>
      <button class="primary" on.click={await Server.charts.load_standard()}>
        "Load the standard chart"
      </button>
    </div>
  }
  <SectionList offered={@offered}/>
}
