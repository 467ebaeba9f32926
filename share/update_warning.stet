// What a butcher is shown before they bring an order up to date with the chart, and so agrees to.
import ./chart { Chart, Cut }
import ./effects { Effects }
import ./price_rises { Rise }
import ./sheet { Alteration, Sheet }

// An edit of the chart doesn't raise the order's revision, but it may change which cuts are lost
// or altered, and which prices rise.
//
// Read it through `effects`. It doesn't simply hold one, since tabs that are open during a deploy
// send these very fields, and `covers` needs each lost cut and not just its name.
pub data UpdateWarning {
  revision: Int,
  lost_cuts: List<Cut>,
  altered_cuts: List<Alteration>,
  rises: List<Rise> = [],
}

pub fn UpdateWarning.new(revision: Int, current: Sheet, newer: Chart) -> UpdateWarning {
  claim result.covers(current, current) and result.covers(current, current.moved_to(newer))

  proof sheet.a_move_is_as_told(current, newer)
  moved = current.moved_to(newer)
  UpdateWarning {
    revision,
    lost_cuts: current.lost_in(moved),
    altered_cuts: current.altered_in(moved),
    rises: price_rises.between(current, moved),
  }
}

pub fn UpdateWarning.effects(self) -> Effects {
  Effects {
    lost_cuts: @lost_cuts.map(cut => Text(cut.name)),
    altered_cuts: @altered_cuts,
    rises: @rises,
  }
}

// Each chosen cut is named as lost, named as altered, or left just as it was chosen and packed.
// Each price that rises is named too.
pub spec fn UpdateWarning.covers(self, before: Sheet, after: Sheet) -> Bool {
  price_rises.are_told(before, after, @rises) and every was in before.choices {
    @lost_cuts.has(was.cut) or after.keeps_as_told(was, @altered_cuts)
  }
}
