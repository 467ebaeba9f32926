// What a customer can rely on as they fill in a sheet. Only the prover uses this file.
part of sheet

// The brief's rule, said without the helpers that a Sheet's conditions use.
pub proof fn no_section_is_used_twice(sheet: Sheet, section_id: Text, one: Int, other: Int) {
  require 0 <= one < other < sheet.choices.size
  claim not (sheet.choices[one].cut.section_ids.has(section_id)
    and sheet.choices[other].cut.section_ids.has(section_id))
}

proof fn chosen_cuts_are_apart(sheet: Sheet) {
  claim every one in sheet.choices {
    every other in sheet.choices {
      one == other or (one.cut.id != other.cut.id and not share_a_section(one.cut, other.cut))
    }
  }

  prove every other in 0..sheet.choices.size {
    every one in 0..other {
      every id in sheet.choices[one].cut.section_ids {
        not sheet.choices[other].cut.section_ids.has(id)
      }
    }
  } by {
    no_section_is_used_twice(sheet, id, one, other)
  }
}

pub spec fn Sheet.has_cut(self, cut: Cut) -> Bool {
  any choice in @choices { choice.cut == cut }
}

// ## What each change does

// Whether `Sheet.after` accepts this change.
pub spec fn Sheet.allows(self, change: Change) -> Bool {
  match change {
    :choose(cut_id, replacing) => any cut in @chart.cuts {
      cut.id == cut_id and every other in @choices {
        other.cut.id == cut_id or not share_a_section(cut, other.cut) or replacing.has(other.cut.id)
      }
    }
    :repack(cut_id, packing) => any choice in @choices {
      choice.cut.id == cut_id and packing.suits(choice.cut)
    }
    :remove(_) | :repack_ground(_) => true
  }
}

// Whether this cut, packed in this way, is on the sheet once the change has been accepted.
spec fn Sheet.leaves(self, change: Change, choice: Choice) -> Bool {
  was_there = @choices.has(choice)
  match change {
    :choose(cut_id, _) => if any chosen in @choices { chosen.cut.id == cut_id } {
      was_there
    } else if choice.cut.id == cut_id {
      @chart.cuts.has(choice.cut) and choice.packing == Packing.usual_for(choice.cut)
    } else {
      was_there
        and every cut in @chart.cuts { cut.id != cut_id or not share_a_section(cut, choice.cut) }
    }
    :remove(cut_id) => was_there and choice.cut.id != cut_id
    :repack(cut_id, packing) => if choice.cut.id == cut_id {
      @has_cut(choice.cut) and choice.packing == packing
    } else {
      was_there
    }
    :repack_ground(_) => was_there
  }
}

// ## What a cut's card says is what happens

// "Rules out Strip and Filet": once a cut is chosen, it's in the way of just those cuts.
pub proof fn a_chosen_cut_rules_out_its_rivals(sheet: Sheet, chosen: Cut, other: Cut) {
  require sheet.has_cut(chosen) and sheet.chart.cuts.has(other)
  claim sheet.chart.rivals_of(chosen).has(other) == sheet.ruling_out(other).has(chosen)
}

// "Ruled out by T-bone": a cut is refused unless all of those are given up, and for nothing else.
pub proof fn only_the_named_cuts_are_in_the_way(sheet: Sheet, cut: Cut, replacing: List<Text>) {
  require sheet.chart.cuts.has(cut)
  claim sheet.allows(:choose(cut.id, replacing))
    == every other in sheet.ruling_out(cut) { replacing.has(other.id) }
}

// "Swap" takes off just those cuts, even if an old screen offers more, and leaves the others'
// packing.
pub proof fn a_swap_takes_off_the_named_cuts(sheet: Sheet, cut: Cut, replacing: List<Text>) {
  require sheet.chart.cuts.has(cut)
  claim if sheet.after(:choose(cut.id, replacing)) returns swapped {
    swapped.has_cut(cut) and every choice in sheet.choices {
      swapped.choices.has(choice) != sheet.ruling_out(cut).has(choice.cut)
    }
  }

  chosen_cuts_are_apart(sheet)
}

// Nobody gets a cut that they didn't ask for.
pub proof fn no_cut_comes_unasked(sheet: Sheet, change: Change, cut: Cut) {
  require not sheet.has_cut(cut)
  claim if sheet.after(change) returns changed {
    if changed.has_cut(cut) { change is :choose(cut_id, _) and cut_id == cut.id }
  }
}

// A cut that stays chosen is the very same cut, so no change to a sheet moves its extra.
pub proof fn a_chart_has_one_cut_for_each_id(one: Sheet, other: Sheet) {
  require identical(one.chart, other.chart)
  claim every was in one.choices {
    every kept in other.choices { kept.cut.id != was.cut.id or kept.cut == was.cut }
  }
}

// ## What a newer chart does

// It's the same cut, and it's packed as it was unless it's now sold another way.
spec fn carries_on(was: Choice, kept: Choice) -> Bool {
  kept.cut.id == was.cut.id
    and kept.packing
      == if was.packing.suits(kept.cut) { was.packing } else { Packing.usual_for(kept.cut) }
}

// If this cut is still offered, then it's chosen, or else one of the earlier choices has its meat.
spec fn Sheet.keeps_or_excuses(self, cut_id: Text, earlier: [Choice]) -> Bool {
  every cut in @chart.cuts {
    cut.id != cut_id or @has_cut(cut) or any kept in @choices {
      share_a_section(cut, kept.cut) and any was in earlier { was.cut.id == kept.cut.id }
    }
  }
}

// It's the cut that the customer chose, whatever its description, share and usual weight are now.
pub spec fn is_as_chosen(was: Cut, now: Cut) -> Bool {
  now.id == was.id
    and spelling.key_of(now.name) == spelling.key_of(was.name)
    and now.style == was.style
    and have_same_sections(was, now)
}

spec fn have_same_sections(one: Cut, other: Cut) -> Bool {
  (every id in one.section_ids { other.section_ids.has(id) })
    and (every id in other.section_ids { one.section_ids.has(id) })
}

// Whether a chart offers every chosen cut as it was chosen.
pub spec fn Sheet.is_spared_by(self, newer: Chart) -> Bool {
  every was in @choices {
    any cut in newer.cuts { is_as_chosen(was.cut, cut) }
  }
}

pub spec fn Sheet.has_as_chosen(self, other: Choice) -> Bool {
  any choice in @choices {
    is_as_chosen(other.cut, choice.cut) and choice.packing == other.packing
  }
}

pub spec fn Sheet.has_lost(self, was: Choice) -> Bool {
  every kept in @choices { kept.cut.id != was.cut.id }
}

// The cut is here just as it was chosen and packed, or else `told` has its old and new names, and
// says whether its packing has changed.
pub spec fn Sheet.keeps_as_told(self, was: Choice, told: [Alteration]) -> Bool {
  any kept in @choices {
    kept.cut.id == was.cut.id
      and if is_as_chosen(was.cut, kept.cut) {
        kept.packing == was.packing
      } else {
        told.has(Alteration {
          name: was.cut.name,
          new_name: kept.cut.name,
          is_repacked: kept.packing != was.packing,
        })
      }
  }
}

// What an update names is all that it does to the chosen cuts.
pub proof fn a_move_is_as_told(sheet: Sheet, newer: Chart) {
  claim if sheet.moved_to(newer) returns moved {
    every was in sheet.choices {
      moved.keeps_as_told(was, sheet.altered_in(moved))
        or (moved.has_lost(was) and sheet.lost_in(moved).has(was.cut))
    }
  }
}

pub proof fn a_move_names_nothing_just_if_it_spares_every_cut(sheet: Sheet, newer: Chart) {
  claim if sheet.moved_to(newer) returns moved {
    sheet.is_spared_by(newer)
      == (sheet.lost_in(moved).is_empty() and sheet.altered_in(moved).is_empty())
  }

  if sheet.is_spared_by(newer) {
    untouched_cuts_are_kept(sheet, newer)
    prove every was in sheet.choices {
      every cut in newer.cuts { cut.id != was.cut.id or is_as_chosen(was.cut, cut) }
    }
  }
}

pub proof fn a_move_that_names_nothing_keeps_the_choices(sheet: Sheet, newer: Chart) {
  claim if sheet.moved_to(newer) returns moved
      and sheet.lost_in(moved).is_empty()
      and sheet.altered_in(moved).is_empty() {
    (every was in sheet.choices { moved.has_as_chosen(was) })
      and every kept in moved.choices { sheet.has_as_chosen(kept) }
  }

  a_move_is_as_told(sheet, newer)
}

// A customer loses nothing if none of their cuts has been removed or given other sections.
pub proof fn untouched_cuts_are_kept(sheet: Sheet, newer: Chart) {
  require every was in sheet.choices {
    any cut in newer.cuts { cut.id == was.cut.id and have_same_sections(was.cut, cut) }
  }

  claim if sheet.moved_to(newer) returns moved {
    every was in sheet.choices {
      any kept in moved.choices { kept.cut.id == was.cut.id }
    }
  }

  chosen_cuts_are_apart(sheet)
  prove every was in sheet.choices {
    every cut in newer.cuts { cut.id != was.cut.id or have_same_sections(was.cut, cut) }
  }
}

// ## What the cuts from last time do

// This sheet is `before`, with every cut packed as it was. Any other cut is one of `earlier`'s, as
// this chart has it, and is packed as it was then if that suits it.
spec fn Sheet.only_adds(self, before: Sheet, earlier: Sheet) -> Bool {
  identical(@chart, before.chart)
    and @ground_package == before.ground_package
    and (every choice in before.choices { @choices.has(choice) })
    and every kept in @choices {
      before.choices.has(kept) or any was in earlier.choices { carries_on(was, kept) }
    }
}

// If this cut is offered, then it's chosen already, or a chosen cut has its meat.
spec fn Sheet.has_no_room_for(self, cut_id: Text) -> Bool {
  every cut in @chart.cuts {
    cut.id != cut_id or @has_cut(cut) or any kept in @choices { share_a_section(cut, kept.cut) }
  }
}

// It has every one of `earlier`'s cuts that there's room for, and has changed in no other way.
pub spec fn Sheet.is_filled_from(self, before: Sheet, earlier: Sheet) -> Bool {
  opaque  // The proofs of the store's rules would get lost in here.

  @only_adds(before, earlier) and every was in earlier.choices { @has_no_room_for(was.cut.id) }
}

pub proof fn adding_twice_is_adding_once(sheet: Sheet, earlier: Sheet) {
  claim if sheet.with_cuts_from(earlier) returns once
      and once.with_cuts_from(earlier) returns twice {
    identical(twice, once)
  }

  chosen_cuts_are_apart(sheet.with_cuts_from(earlier).with_cuts_from(earlier))
}
