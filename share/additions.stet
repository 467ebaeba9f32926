// What a person is told once they've added the cuts from last time.
import ./chart { Cut }
import ./sheet { Sheet }

// `by` has the chosen cuts that use its meat.
pub data RuledOut { cut: Cut, by: List<Cut> }

// A cut that was already chosen isn't named. Each is as this order's chart has it, apart from those
// that aren't offered, of which only last time's names are left.
pub data Additions { added: List<Cut>, not_offered: List<Text>, ruled_out: List<RuledOut> }

// `after` is `before` with the cuts from `earlier`.
pub fn Additions.new(earlier: Sheet, before: Sheet, after: Sheet) -> Additions {
  var not_offered = List<Text>(), ruled_out = List<RuledOut>()
  for was in earlier.lost_in(after) {
    if after.chart.cuts.first_where(cut => cut.id == was.id) is some(cut) {
      ruled_out.push(RuledOut { cut, by: after.ruling_out(cut) })
    } else {
      not_offered.push(was.name)
    }
  }

  Additions { added: after.lost_in(before), not_offered, ruled_out }
}
