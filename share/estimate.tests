import ./chart { small_chart, steaks }
import ./sheet { sheet_with }

fn summary(from: Sheet, usable: Usable) -> List<Text> {
  lines(from, usable).map(line => "{line.name}: {line.pounds} lb in {line.packages}")
}

test "a side with nothing chosen is all ground beef" {
  expect summary(sheet_with([]), 248.3) == ["Ground beef: 248.3 lb in 249"]
}

test "each cut gets its share, rounded down, and the ground beef gets the rest" {
  // 7.5% of 248.3 is 18.62, and 15% is 37.245. Two T-bones weigh 2.4 pounds, and a roast 3.
  expect summary(sheet_with(["T-bone", "Pot roast"]).after(:repack_ground(2)), 248.3)
    == ["Pot roast: 37.2 lb in 13", "T-bone: 18.6 lb in 8", "Ground beef: 192.5 lb in 97"]
}

test "cuts can take the whole side" {
  halves = Chart(
    ["a", "b"].map(id => Section { id, name: "Half", primal: :rib, share: 50 }),
    [steaks("A", ["a"], 50, 1), steaks("B", ["b"], 50, 1)],
    chart.Fees {},
  )

  both = Sheet(halves).after(:choose("A", [])).after(:choose("B", []))
  expect summary(both, 200).last() == "Ground beef: 0.0 lb in 0"
  expect summary(both, 200.1).last() == "Ground beef: 0.1 lb in 1"
}
