// What a cut sheet is expected to yield from a side, in pounds and packages.
import ./chart { Chart, Cut, Section, ground_id, ground_name, total_share }
import ./measures { Portion, Pounds, Share, whole }
import ./packing { Packing }
import ./sheet { Choice, Sheet, times_used }

pub type Usable = Pounds where 0 <= it <= 2000

pub data Line { key id: Text, name: Text, packing: Packing, pounds: Pounds, packages: Int }

// A line for each chosen cut, and then one for the ground beef.
pub fn lines(from: Sheet, usable: Usable) -> List<Line> {
  claim never panics
  claim result.sum(line => line.pounds.units) == usable.units
  claim every line in result { line.pounds >= 0 }
  claim result.size == from.choices.size + 1
  claim every i, choice in from.choices {
    result[i].id == choice.cut.id and result[i].pounds == part_of(usable, choice.cut.share)
  }

  claim every i, choice in from.choices {
    result[i].name == choice.cut.name
      and result[i].packing == choice.packing
      and result[i].has_just_enough_packages(choice.cut.portion)
  }

  // One piece of meat is never promised as several.
  claim every i, choice in from.choices {
    if choice.cut.style is :one_piece { result[i].packages <= 1 }
  }

  claim result.last() is some(ground)
    and ground.id == ground_id
    and ground.packing == :by_weight(from.ground_package)
    and ground.has_just_enough_packages(from.ground_package)

  // The page finds a line's real weight by its id.
  claim result.all_distinct(line => line.id)

  proof cuts_fit_in_the_side(from, usable)
  var found = from.choices.map(choice => line_for(choice.cut, choice.packing, usable))
  left = Pounds.units(usable.units - found.sum(line => line.pounds.units))
  packing = Packing.by_weight(from.ground_package)
  packages = packing.package_count(from.ground_package, left)
  found.push(Line { id: ground_id, name: ground_name, packing, pounds: left, packages })
  found
}

// The packages hold all of the meat, and one fewer wouldn't. A steak weighs `per_inch` for each
// inch.
spec fn Line.has_just_enough_packages(self, per_inch: Portion?) -> Bool {
  match @packing {
    :by_weight(size) => (@packages - 1) * size.units < @pounds.units <= @packages * size.units
    :whole => @packages == if @pounds.units == 0 { 0 } else { 1 }
    :steaks(thickness, count) => {
      steak = per_inch else return false
      four_packages = steak.units * thickness.quarter_inches * count
      (@packages - 1) * four_packages < 4 * @pounds.units <= @packages * four_packages
    }
  }
}

pub fn line_for(cut: Cut, packing: Packing, usable: Usable) -> Line {
  require packing.suits(cut)
  claim result.has_just_enough_packages(cut.portion)

  pounds = part_of(usable, cut.share)
  packages = packing.package_count(cut.portion, pounds)
  Line { id: cut.id, name: cut.name, packing, pounds, packages }
}

// This rounds down, so that the cuts can't be rounded up to more than the side.
pub fn part_of(weight: Usable, share: Share) -> Pounds {
  claim result.units * 1000 <= weight.units * share.units < (result.units + 1) * 1000

  Pounds.units(weight.units * share.units / whole)
}

// ## Why the ground beef is never less than nothing

proof fn cuts_fit_in_the_side(from: Sheet, usable: Usable) {
  claim from.choices.sum(choice => part_of(usable, choice.cut.share).units) <= usable.units

  shares_fit_in_the_sections(from.choices, from.chart.sections)
  parts_are_in_proportion(from.choices, usable)
}

// Each cut fits in its sections, and no section is counted twice.
proof fn shares_fit_in_the_sections(choices: [Choice], sections: [Section]) {
  require every choice in choices { choice.cut.fits(sections) }
  require every section in sections { times_used(choices, section) <= 1 }
  claim choices.sum(choice => choice.cut.share.units) <= total_share(sections)

  sum_le(choices, choice => choice.cut.share.units, choice => choice.cut.room_in(sections))

  // Adding up each cut's sections counts a section once for each cut that uses it.
  prove every section in sections {
    section.share.units * times_used(choices, section)
      == choices.sum(choice => if choice.cut.takes(section) { section.share.units } else { 0 })
  } by {
    counted_once_for_each_use(choices, section)
  }

  sum_by_rows_or_columns(
    choices,
    sections,
    (choice, section) => if choice.cut.takes(section) { section.share.units } else { 0 },
    choice => choice.cut.room_in(sections),
    section => section.share.units * times_used(choices, section),
  )

  // And that's once at most.
  sum_le(
    sections,
    section => section.share.units * times_used(choices, section),
    section => section.share.units,
  )
}

proof fn counted_once_for_each_use(choices: [Choice], section: Section) {
  claim section.share.units * times_used(choices, section)
    == choices.sum(choice => if choice.cut.takes(section) { section.share.units } else { 0 })
}

proof fn parts_are_in_proportion(choices: [Choice], usable: Usable) {
  claim choices.sum(choice => part_of(usable, choice.cut.share).units) * whole
    <= usable.units * choices.sum(choice => choice.cut.share.units)
}
