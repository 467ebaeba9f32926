// A cut sheet: what a customer has chosen from a chart. The server and the page both change one
// with `Sheet.after`, so a screen can show a choice before it has been saved.
part sheet_promises

import bytes { Bytes }
import calls
import json { Json }
import ./chart { Chart, Cut, Section, share_a_section }
import ./measures { Portion }
import ./packing { Packing }
import ./spelling

pub data Choice { cut: Cut, packing: Packing }

// The choices are in the chart's order. A sheet that breaks these conditions can't be made, saved
// or read back.
pub type Sheet {
  pub readonly chart: Chart,
  pub readonly choices: List<Choice> = [],
  pub readonly ground_package: Portion = 1,
}
  where choices.all(choice => choice.cut.fits(chart.sections)),
    chart.sections.all(section => times_used(choices, section) <= 1)
  // allow(slow-guard): A chart has a few dozen cuts, and only a butcher adds one.
  claim @choices.all(choice => @chart.cuts.has(choice.cut))
  claim @choices.all(choice => choice.packing.suits(choice.cut))
  // allow(slow-guard): There are no more choices than sections.
  claim every i in 0..@choices.size {
    every j in 0..i { @choices[i].cut.id != @choices[j].cut.id }
  }

// All of a sheet is meant for whoever may see its order.
pub Sheet is Json
pub Sheet is Bytes<bytes.InStore>

// A sheet with nothing chosen.
pub fn Sheet.new(offered: Chart) -> Sheet { Sheet { chart: offered } }

pub fn times_used(choices: [Choice], section: Section) -> Int {
  choices.count(choice => choice.cut.takes(section))
}

// Making one of these twice is the same as making it once.
pub type Change =
  // `replacing` has the ids of the chosen cuts that the person agreed to give up for this one.
  | choose(cut_id: Text, replacing: List<Text>)
  | remove(cut_id: Text)
  | repack(cut_id: Text, packing: Packing)
  | repack_ground(Portion)

pub fn Sheet.choice_of(self, cut_id: Str) -> Choice? {
  @choices.first_where(choice => choice.cut.id == cut_id)
}

// The chosen cuts that rule this one out.
pub fn Sheet.ruling_out(self, cut: Cut) -> List<Cut> {
  claim every other: Cut {
    result.has(other) == (@has_cut(other) and other.id != cut.id and share_a_section(cut, other))
  }

  @choices
    .map(choice => choice.cut)
    .filter(other => other.id != cut.id and @chart.compete(cut, other))
}

pub fn Sheet.after(self, change: Change) -> Sheet {
  // So no change ever gets as far as a sheet that breaks its conditions.
  claim never panics
  claim if succeeds { identical(result.chart, @chart) }
  claim succeeds == @allows(change)
  claim if succeeds {
    every choice: Choice { result.choices.has(choice) == @leaves(change, choice) }
  }

  claim if succeeds {
    result.ground_package == if change is :repack_ground(size) { size } else { @ground_package }
  }

  proof chosen_cuts_are_apart(self)
  match change {
    :choose(cut_id, replacing) => {
      cut = @chart.cuts.first_where(cut => cut.id == cut_id)
        else fail calls.invalid("That cut is no longer on this order's chart.")
      if @choice_of(cut_id) is none { @with_cut(cut, replacing) } else { self }
    }
    :remove(cut_id) => @without(cut_id)
    :repack(cut_id, packing) => @repacked(cut_id, packing)
    :repack_ground(ground_package) => Sheet { ..copy self, ground_package }
  }
}

// The same choices on a newer chart, as far as it allows. A cut is lost if it's no longer offered,
// or now competes with one that's listed before it.
pub fn Sheet.moved_to(self, newer: Chart) -> Sheet {
  claim never panics
  claim identical(result.chart, newer) and result.ground_package == @ground_package
  claim every kept in result.choices {
    any was in @choices { carries_on(was, kept) }
  }

  claim every at, was in @choices { result.keeps_or_excuses(was.cut.id, @choices[..at]) }

  var moved = Sheet { chart: newer, ground_package: @ground_package }
  for done, choice in @choices {
    invariant every kept in moved.choices {
      any was in @choices[..done] { carries_on(was, kept) }
    }

    invariant every at in 0..done { moved.keeps_or_excuses(@choices[at].cut.id, @choices[..at]) }

    moved = moved.carrying_on(choice)
  }

  moved
}

// This sheet, and whichever of an earlier one's cuts it still offers and has the meat for.
pub fn Sheet.with_cuts_from(self, earlier: Sheet) -> Sheet {
  claim never panics
  claim result.is_filled_from(self, earlier)

  // If no cut is added, nothing changes at all.
  claim identical(result, self) or any kept in result.choices { @choice_of(kept.cut.id) is none }

  var filled = self
  for done, was in earlier.choices {
    invariant filled.only_adds(self, earlier)
    invariant every at in 0..done { filled.has_no_room_for(earlier.choices[at].cut.id) }
    invariant identical(filled, self)
      or any kept in filled.choices { @choice_of(kept.cut.id) is none }

    if filled.choice_of(was.cut.id) is none { filled = filled.carrying_on(was) }
  }

  filled
}

// Adds a choice that was made on another chart, as far as this sheet allows.
fn Sheet.carrying_on(self, was: Choice) -> Sheet {
  proved require every choice in @choices { choice.cut.id != was.cut.id }
  claim identical(result.chart, @chart) and result.ground_package == @ground_package
  claim every choice in @choices { result.choices.has(choice) }
  claim every kept in result.choices { @choices.has(kept) or carries_on(was, kept) }
  claim identical(result, self) or any kept in result.choices { kept.cut.id == was.cut.id }
  claim every cut in @chart.cuts {
    cut.id != was.cut.id
      or result.has_cut(cut)
      or any choice in @choices { share_a_section(cut, choice.cut) }
  }

  chosen = @after(:choose(was.cut.id, [])) catch _ { return self }
  chosen.after(:repack(was.cut.id, was.packing)) catch _ { chosen }
}

// The chosen cuts that the other sheet doesn't have.
pub fn Sheet.lost_in(self, other: Sheet) -> List<Cut> {
  claim every cut: Cut {
    result.has(cut) == (@has_cut(cut) and every kept in other.choices { kept.cut.id != cut.id })
  }

  @choices.map(choice => choice.cut).filter(cut => other.choice_of(cut.id) is none)
}

// A chosen cut that's kept, but with another name, set of sections or way of being sold. `name` is
// what it was called, and `is_repacked` says that it goes back to the usual packing.
pub data Alteration { name: Text, new_name: Text, is_repacked: Bool }

// The chosen cuts that the other sheet keeps, but alters.
pub fn Sheet.altered_in(self, other: Sheet) -> List<Alteration> {
  claim every was in @choices {
    every kept in other.choices {
      kept.cut.id != was.cut.id or is_as_chosen(was.cut, kept.cut) or result.has(Alteration {
        name: was.cut.name,
        new_name: kept.cut.name,
        is_repacked: kept.packing != was.packing,
      })
    }
  }

  claim result.is_empty() == every was in @choices {
    every kept in other.choices { kept.cut.id != was.cut.id or is_as_chosen(was.cut, kept.cut) }
  }

  @choices.filter_map(was => alteration(was, try other.choice_of(was.cut.id)))
}

fn alteration(was: Choice, kept: Choice) -> Alteration? {
  (before, after) = (was.cut, kept.cut)
  is_same = spelling.key_of(after.name) == spelling.key_of(before.name)
    and after.style == before.style
    and before.section_ids.all(id => after.section_ids.has(id))
    and after.section_ids.all(id => before.section_ids.has(id))
  if is_same { return none }
  Alteration { name: before.name, new_name: after.name, is_repacked: kept.packing != was.packing }
}

fn Sheet.with_cut(self, cut: Cut, replacing: [Text]) -> Sheet {
  proved require @chart.cuts.has(cut) and @choice_of(cut.id) is none

  // A cut is only refused for a chosen one that wants the same meat, and that they'd keep.
  claim fails == any other in @choices {
    share_a_section(cut, other.cut) and not replacing.has(other.cut.id)
  }

  // The cut is added, and just its rivals are lost.
  claim if succeeds {
    every choice: Choice {
      result.choices.has(choice)
        == (choice == Choice { cut, packing: Packing.usual_for(cut) }
          or (@choices.has(choice) and not share_a_section(cut, choice.cut)))
    }
  }

  // That covers this, which is only a step in the proof of `a_swap_takes_off_the_named_cuts`.
  claim if succeeds { result.has_cut(cut) }

  for other in @choices {
    if @chart.compete(cut, other.cut) and not replacing.has(other.cut.id) {
      fail calls.invalid(
        "{cut.name} can't be added, since the same meat is now going to {other.cut.name}."
      )
    }
  }

  var choices = @choices.filter(other => not @chart.compete(cut, other.cut))
  prove every section in @chart.sections {
    times_used(choices, section) <= if cut.takes(section) { 0 } else { 1 }
  }

  choices.push(Choice { cut, packing: Packing.usual_for(cut) })
  prove every section in @chart.sections { times_used(choices, section) <= 1 }
  choices.sort_by(choice => @chart.place_of(choice.cut))
  Sheet { ..copy self, choices }
}

fn Sheet.without(self, cut_id: Str) -> Sheet {
  Sheet { ..copy self, choices: @choices.filter(choice => choice.cut.id != cut_id) }
}

fn Sheet.repacked(self, cut_id: Str, packing: Packing) -> Sheet {
  at = @choices.find_where(choice => choice.cut.id == cut_id)
    else fail calls.invalid("That cut is no longer on this order.")
  cut = @choices[at].cut
  if not packing.suits(cut) { fail calls.invalid("{cut.name} can't be packed that way.") }

  var choices = copy @choices
  choices[at] = Choice { cut, packing }
  Sheet { ..copy self, choices }
}
