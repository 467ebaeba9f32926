// What a person is told once they've added the cuts from last time.
import ./chart { Chart, Cut }
import ./sheet { Sheet }

// `by` has the chosen cuts that use its meat.
pub data RuledOut { cut: Cut, by: List<Cut> }

// Why last time's cut isn't on this order's chart.
pub type Absence =
  | replaced      // That chart has another cut of its name.
  | needs_update  // Only the shop's chart has it, or one of its name.
  | not_offered

pub data Absent { name: Text, why: Absence }

// A cut that was already chosen isn't named. Each is as this order's chart has it, apart from those
// that are absent from that, of which only last time's names are left.
pub data Additions { added: List<Cut>, absent: List<Absent>, ruled_out: List<RuledOut> }

// `after` is `before` with the cuts from `earlier`, and `shops` is the shop's chart as it is today.
pub fn Additions.new(earlier: Sheet, before: Sheet, after: Sheet, shops: Chart) -> Additions {
  claim every cut: Cut {
    result.added.has(cut) == (after.has_cut(cut) and before.choice_of(cut.id) is none)
  }

  // No cut is left out in silence.
  claim every was in earlier.choices {
    not after.has_lost(was) or result.explains(was.cut, after, shops)
  }

  claim result.denies_nothing_on(after.chart) and result.denies_nothing_on(shops)

  missing = earlier.lost_in(after)
  Additions {
    added: after.lost_in(before),
    absent: missing
      .filter(was => after.chart.cuts.all(cut => cut.id != was.id))
      .map(was => Absent { name: was.name, why: why_absent(was, after.chart, shops) }),
    ruled_out: after.chart.cuts
      .filter(cut => missing.any(was => was.id == cut.id))
      .map(cut => RuledOut { cut, by: after.ruling_out(cut) }),
  }
}

fn why_absent(was: Cut, own: Chart, shops: Chart) -> Absence {
  claim (result is :replaced) == own.has_cut_named(was.name)
  claim (result is :not_offered)
    == (not own.has_cut_named(was.name)
      and not shops.has_cut_named(was.name)
      and every cut in shops.cuts { cut.id != was.id })

  if own.has_cut_named(was.name) { return :replaced }
  is_offered = shops.cuts.any(cut => cut.id == was.id) or shops.has_cut_named(was.name)
  if is_offered { :needs_update } else { :not_offered }
}

// Last time's cut is named, along with the true reason that it's not on this sheet.
spec fn Additions.explains(self, was: Cut, after: Sheet, shops: Chart) -> Bool {
  if every cut in after.chart.cuts { cut.id != was.id } {
    return @absent.has(Absent { name: was.name, why: why_absent(was, after.chart, shops) })
  }

  any left in @ruled_out {
    left.cut.id == was.id and left.by == after.ruling_out(left.cut)
  }
}

// Nothing that's called "no longer offered" has the name of a cut on this chart.
pub spec fn Additions.denies_nothing_on(self, offered: Chart) -> Bool {
  opaque  // The proofs of the store's rules would get lost in here.

  every left in @absent {
    left.why is not :not_offered or not offered.has_cut_named(left.name)
  }
}
