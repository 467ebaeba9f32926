// What a person is told once they've added the cuts from last time.
import ./chart { Chart, Cut }
import ./sheet { Sheet }

// `by` has the chosen cuts that use its meat.
pub data RuledOut { cut: Cut, by: List<Cut> }

// A cut that was already chosen isn't named. Each is as this order's chart has it, apart from those
// that aren't on that chart, of which only last time's names are left.
pub data Additions {
  added: List<Cut>,
  replaced: List<Text>,      // This order's chart has another cut of that name.
  needs_update: List<Text>,  // Only the shop's chart has that cut, or one of its name.
  not_offered: List<Text>,
  ruled_out: List<RuledOut>,
}

// `after` is `before` with the cuts from `earlier`, and `shops` is the shop's chart as it is today.
pub fn Additions.new(earlier: Sheet, before: Sheet, after: Sheet, shops: Chart) -> Additions {
  claim every cut: Cut {
    result.added.has(cut) == (after.has_cut(cut) and before.choice_of(cut.id) is none)
  }

  // No cut is left out in silence.
  claim every was in earlier.choices {
    not after.has_lost(was) or result.explains(was.cut, after, shops)
  }

  // Nobody is told that a cut is no longer offered, while either chart has one of its name.
  claim every name in result.not_offered {
    not after.chart.has_cut_named(name) and not shops.has_cut_named(name)
  }

  missing = earlier.lost_in(after)
  absent = missing.filter(was => after.chart.cuts.all(cut => cut.id != was.id))
  unmatched = absent.filter(was => not after.chart.has_cut_named(was.name))
  Additions {
    added: after.lost_in(before),
    replaced: absent.filter(was => after.chart.has_cut_named(was.name)).map(was => Text(was.name)),
    needs_update: unmatched.filter(was => offers(shops, was)).map(was => Text(was.name)),
    not_offered: unmatched.filter(was => not offers(shops, was)).map(was => Text(was.name)),
    ruled_out: after.chart.cuts
      .filter(cut => missing.any(was => was.id == cut.id))
      .map(cut => RuledOut { cut, by: after.ruling_out(cut) }),
  }
}

fn offers(shops: Chart, was: Cut) -> Bool {
  shops.cuts.any(cut => cut.id == was.id) or shops.has_cut_named(was.name)
}

// Last time's cut is named, along with the true reason that it's not on this sheet.
spec fn Additions.explains(self, was: Cut, after: Sheet, shops: Chart) -> Bool {
  if any cut in after.chart.cuts { cut.id == was.id } {
    any left in @ruled_out {
      left.cut.id == was.id and left.by == after.ruling_out(left.cut)
    }
  } else if after.chart.has_cut_named(was.name) {
    @replaced.has(was.name)
  } else if shops.has_cut_named(was.name) or any cut in shops.cuts { cut.id == was.id } {
    @needs_update.has(was.name)
  } else {
    @not_offered.has(was.name)
  }
}
