// What a butcher is shown before they bring an order up to date with the chart, and so agrees to.
import ./chart { Chart, Cut }
import ./sheet { Alteration, Sheet }

// An edit of the chart doesn't raise the order's revision, but it may change which cuts are lost.
pub data UpdateWarning { revision: Int, lost_cuts: List<Cut>, altered_cuts: List<Alteration> = [] }

pub fn UpdateWarning.new(revision: Int, current: Sheet, newer: Chart) -> UpdateWarning {
  UpdateWarning { revision, lost_cuts: current.lost_in(current.moved_to(newer)) }
}
