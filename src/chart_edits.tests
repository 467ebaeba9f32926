import ../share/chart { filet, pot_roast, shoulder, small_chart, steaks, strip, t_bone, tenderloin }

const brisket = Section { id: "brisket", name: "Brisket", primal: :brisket, share: 72 }

test "the sections can come to the whole side, and no more" {
  expect with_section(small_chart, brisket).sections.last() == brisket
  expect with_section(small_chart, Section { ..brisket, share: 72.1 }) fails e
    and e.message == "The other sections leave only 72.0% of the side."
  expect with_section(small_chart, Section { ..shoulder, share: 92 }).sections.size == 3
}

test "a section can't shrink below a cut that needs it" {
  expect with_section(small_chart, Section { ..tenderloin, share: 1.5 }).sections[1].share == 1.5
  expect with_section(small_chart, Section { ..tenderloin, share: 1.4 }) fails e
    and e.message == "That's too little for T-bone, at 7.5%. Lower that cut's share first."
}

test "a section is only removed once no cut uses it" {
  expect without_section(small_chart, shoulder) fails e
    and e.message == "Shoulder is used by Pot roast. Change or remove that cut first."
  expect without_section(without_cut(small_chart, pot_roast), shoulder).sections.size == 2

  // This T-bone would still fit in the strip loin alone.
  light = with_cut(without_cut(small_chart, filet), Cut { ..t_bone, share: 1 })
  expect without_section(light, tenderloin) fails e and e.message.contains("used by T-bone")
}

test "a cut needs sections that exist, and can't outweigh them" {
  expect with_cut(small_chart, steaks("Air", [], 1, 1)) fails e and e.field == "section_ids"
  expect with_cut(small_chart, steaks("Oxtail", ["shoulder", "tail"], 1, 1)) fails e
    and e.message.contains("has been removed")
  expect with_cut(small_chart, steaks("Double", ["tenderloin", "tenderloin"], 2.1, 1)) fails e
    and e.message == "Its sections come to only 2.0% of the side."
}

test "an edited cut keeps its place" {
  leaner = Cut { ..strip, share: 4 }
  expect with_cut(small_chart, leaner).cuts == [t_bone, leaner, filet, pot_roast]
}

test "names can't be repeated, however they're typed" {
  expect with_cut(small_chart, steaks(" t-BONE", ["shoulder"], 1, 1)) fails e and e.field == "name"
  expect with_section(small_chart, Section { ..brisket, name: "shoulder " }) fails e
    and e.field == "name"
}
