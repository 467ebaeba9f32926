test "steaks go by their thickness and how many are wrapped together" {
  expect Packing.steaks(:one, 2).package_count(0.8, 16) == 10
  expect Packing.steaks(:one, 2).package_count(0.8, 16.1) == 11
  expect Packing.steaks(:three_quarters, 4).package_count(0.8, 12) == 5
  expect Packing.steaks(:two, 1).package_count(0.5, 7) == 7
}

test "anything else goes by the package's weight" {
  expect Packing.by_weight(2.5).package_count(1, 10) == 4
  expect Packing.by_weight(12).package_count(1, 0.1) == 1
  expect Packing.by_weight(1).package_count(1, 0) == 0
}

test "a thickness is as many quarter inches as it says" {
  expect Thickness.all.map(it => it.quarter_inches) == [2, 3, 4, 5, 6, 8]
}
