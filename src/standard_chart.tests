import ./chart_edits

test "a butcher could have entered the standard chart by hand" {
  var entered = Chart([], [])
  for next in sections { entered = chart_edits.with_section(entered, next) }
  for next in cuts { entered = chart_edits.with_cut(entered, next) }
  expect entered == standard_chart
}

test "T-bones compete with strip steaks and the tenderloin" {
  t_bone = cuts.first_where(it => it.id == "t-bone-steaks") else panic("it's on the chart")
  expect standard_chart.rivals_of(t_bone).map(rival => Text(rival.name))
    == ["Strip steaks", "Filet mignon", "Whole tenderloin"]
}
