import ../share/estimate
import ../share/measures { Pounds }
import ../share/sheet { Sheet }
import ../share/side { HangingWeight, Side }
import ./chart_edits
import ./order { side_tagged }

test "a butcher could have entered the standard chart by hand" {
  var entered = Chart([], [], Fees {})
  for next in sections { entered = chart_edits.with_section(entered, next) }
  for next in cuts { entered = chart_edits.with_cut(entered, next) }
  expect entered == standard_chart
}

test "T-bones compete with strip steaks and the tenderloin" {
  t_bone = cuts.first_where(it => it.id == "t-bone-steaks") else panic("it's on the chart")
  expect standard_chart.rivals_of(t_bone).map(rival => Text(rival.name))
    == ["Strip steaks", "Filet mignon", "Whole tenderloin"]
}

fn estimate_of(cut_id: Str, hanging: HangingWeight, usable_share: Share = 62) -> (Pounds, Int) {
  side = Side { ..side_tagged("41"), hanging, usable_share }
  line = estimate.lines(Sheet(standard_chart).after(:choose(cut_id, [])), side.usable())[0]
  (line.pounds, line.packages)
}

test "what a side has one of is in one package, or in none if it comes to nothing" (
  hanging: HangingWeight,
  usable_share: Share,
) {
  for cut_id in [
    "whole-brisket", "brisket-point", "brisket-flat", "whole-tenderloin", "tri-tip", "flank-steak",
  ] {
    (pounds, packages) = estimate_of(cut_id, hanging, usable_share: usable_share)
    expect packages == if pounds == 0 { 0 } else { 1 }
  }
}

test "that's so on the largest and the smallest side too" {
  expect estimate_of("whole-brisket", 1500) == (40.9, 1)
  expect estimate_of("flank-steak", 10) == (0, 0)
}
