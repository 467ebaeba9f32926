// What a person is told once they've added the cuts from last time.
import ./chart { Cut }
import ./sheet { Sheet }

// `by` has the chosen cuts that use its meat.
pub data RuledOut { cut: Cut, by: List<Cut> }

// A cut that was already chosen isn't named. Each is as this order's chart has it, apart from those
// that aren't offered, of which only last time's names are left.
pub data Additions { added: List<Cut>, not_offered: List<Text>, ruled_out: List<RuledOut> }

// `after` is `before` with the cuts from `earlier`.
pub fn Additions.new(earlier: Sheet, before: Sheet, after: Sheet) -> Additions {
  claim every cut: Cut {
    result.added.has(cut) == (after.has_cut(cut) and before.choice_of(cut.id) is none)
  }

  // No cut is left out in silence.
  claim every was in earlier.choices { not after.has_lost(was) or result.explains(was.cut, after) }

  // Nobody is told that a cut is no longer offered, above a card that has its name.
  claim every name in result.not_offered { not after.chart.has_cut_named(name) }

  missing = earlier.lost_in(after)
  Additions {
    added: after.lost_in(before),
    not_offered: missing
      .filter(was => after.chart.cuts.all(cut => cut.id != was.id))
      .map(was => Text(was.name)),
    ruled_out: after.chart.cuts
      .filter(cut => missing.any(was => was.id == cut.id))
      .map(cut => RuledOut { cut, by: after.ruling_out(cut) }),
  }
}

// Last time's cut is named, along with the true reason that it's not on this sheet.
spec fn Additions.explains(self, was: Cut, after: Sheet) -> Bool {
  if every cut in after.chart.cuts { cut.id != was.id } { return @not_offered.has(was.name) }
  any left in @ruled_out {
    left.cut.id == was.id and left.by == after.ruling_out(left.cut)
  }
}
