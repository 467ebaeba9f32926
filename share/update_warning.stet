// What a butcher is shown before they bring an order up to date with the chart, and so agrees to.
import ./chart { Chart, Cut }
import ./sheet { Alteration, Sheet }

// An edit of the chart doesn't raise the order's revision, but it may change which cuts are lost
// or altered.
pub data UpdateWarning { revision: Int, lost_cuts: List<Cut>, altered_cuts: List<Alteration> }

pub fn UpdateWarning.new(revision: Int, current: Sheet, newer: Chart) -> UpdateWarning {
  claim result.covers(current, current) and result.covers(current, current.moved_to(newer))

  proof sheet.a_move_is_as_told(current, newer)
  moved = current.moved_to(newer)
  UpdateWarning {
    revision,
    lost_cuts: current.lost_in(moved),
    altered_cuts: current.altered_in(moved),
  }
}

pub fn UpdateWarning.is_harmless(self) -> Bool {
  @lost_cuts.is_empty() and @altered_cuts.is_empty()
}

// Each chosen cut is named as lost, named as altered, or left just as it was chosen and packed.
pub spec fn UpdateWarning.covers(self, before: Sheet, after: Sheet) -> Bool {
  every was in before.choices {
    @lost_cuts.has(was.cut) or after.keeps_as_told(was, @altered_cuts)
  }
}
