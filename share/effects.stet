// What an update or a correction does to an order's chosen cuts and prices. The butcher's warning,
// the history and the customer's notices are all read and worded in this form.
import ./price_rises { Rise }
import ./sheet { Alteration, Sheet }

pub data Effects {
  lost_cuts: List<Text> = [],  // their names
  altered_cuts: List<Alteration> = [],
  rises: List<Rise> = [],
}

// `moved` is `was` on a newer chart.
pub fn Effects.of_update(was: Sheet, moved: Sheet) -> Effects {
  Effects {
    lost_cuts: was.lost_in(moved).map(cut => Text(cut.name)),
    altered_cuts: was.altered_in(moved),
    rises: price_rises.between(was, moved),
  }
}

pub fn Effects.has_a_cut(self) -> Bool { not (@lost_cuts.is_empty() and @altered_cuts.is_empty()) }

pub fn Effects.is_empty(self) -> Bool { not @has_a_cut() and @rises.is_empty() }
