// No scene can check this today, since a link waits until the tab's changes have been answered.
test "an order's unsaved changes are its own, in the order that they were made" {
  pending: List<(Text, Change)> = [
    ("41", :choose("T-bone", [])),
    ("42", :repack_ground(2)),
    ("41", :remove("T-bone")),
  ]
  expect changes_to("41", pending) == [:choose("T-bone", []), :remove("T-bone")]
  expect changes_to("42", pending) == [:repack_ground(2)]
  expect changes_to("43", pending).is_empty()
}
