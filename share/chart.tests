// A chart that's small enough to work out by hand. The tests of other files use it too.

pub const strip_loin = Section {
  id: "strip-loin",
  name: "Strip loin",
  primal: :short_loin,
  share: 6,
}

pub const tenderloin = Section {
  id: "tenderloin",
  name: "Tenderloin",
  primal: :short_loin,
  share: 2,
}

pub const shoulder = Section { id: "shoulder", name: "Shoulder", primal: :chuck, share: 20 }

pub const t_bone = steaks("T-bone", ["strip-loin", "tenderloin"], 7.5, 1.2)
pub const strip = steaks("Strip", ["strip-loin"], 4.5, 0.8)
pub const filet = steaks("Filet", ["tenderloin"], 1.5, 0.4)
pub const pot_roast = Cut { ..steaks("Pot roast", ["shoulder"], 15, 3), style: :roasts }

pub const small_chart = chart_of([t_bone, strip, filet, pot_roast])

pub fn chart_of(cuts: [Cut]) -> Chart { Chart([strip_loin, tenderloin, shoulder], cuts, Fees {}) }

// A cut whose id is its name.
pub fn steaks(name: Name, section_ids: List<Text>, share: Share, portion: Portion) -> Cut {
  Cut { id: name, name, description: "", section_ids, share, style: :steaks, portion }
}

test "cuts are rivals when they use the same section" {
  expect small_chart.rivals_of(t_bone) == [strip, filet]
  expect small_chart.rivals_of(strip) == [t_bone]
  expect small_chart.rivals_of(pot_roast).is_empty()
}

test "a cut fits if its sections weigh enough" {
  expect Cut { ..t_bone, share: 8 }.fits(small_chart.sections)
  expect not Cut { ..t_bone, share: 8.1 }.fits(small_chart.sections)
  expect not Cut { ..t_bone, section_ids: ["tail"] }.fits(small_chart.sections)
}

test "each cut is listed once, under its first section" {
  straddling = steaks("Odd", ["shoulder", "tenderloin"], 1, 1)
  mixed = chart_of([filet, pot_roast, straddling, t_bone, strip])
  expect mixed.cuts_in(:short_loin) == [t_bone, strip, filet, straddling]
  expect mixed.cuts_in(:chuck) == [pot_roast]
  expect mixed.cuts_in(:rib).is_empty()
}

// A chart's fields, without its conditions.
data Unchecked { sections: List<Section>, cuts: List<Cut> }
Unchecked is Json

fn is_read_back(sections: [Section], cuts: [Cut]) -> Bool {
  json.try_decode<Chart>(json.encode(Unchecked { sections, cuts })) is not none
}

test "a chart isn't read back unless each id means exactly one thing" {
  loin = [strip_loin, tenderloin]
  expect is_read_back(loin, [strip, filet])
  expect not is_read_back(loin, [strip, Cut { ..filet, id: each("Strip", "ground") }])
  expect not is_read_back(loin, [Cut { ..filet, section_ids: ["tenderloin", "tail"] }])
  expect not is_read_back([strip_loin, Section { ..tenderloin, id: "strip-loin" }], [strip])
}
