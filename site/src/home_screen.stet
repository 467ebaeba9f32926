// The first screen.
import ../../src/charts
import ./layout { Shell }

view Home() at "/" in Shell {
  live chart = await Server.charts.current()

  <h1>"Your beef"</h1>
  <p class="empty">"The butcher offers {@chart.cuts.size.with_noun("cut", "cuts")}."</p>
}
