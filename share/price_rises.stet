// The prices that go up when an order is brought up to date with the chart, or its side is
// corrected.
import ./money { Charge, Price }
import ./sheet { Choice, Sheet }

// An extra's rise has its cut's id, by which a notice finds it once the cut has another name.
pub data Rise { charge: Charge, from: Price, to: Price, cut_id: Text? = none }

pub fn of_beef(from: Price, to: Price) -> Rise? {
  if to > from { Rise { charge: :beef, from, to } } else { none }
}

// Each fee that's higher on the newer sheet, and then each extra on a cut that both have chosen.
pub fn between(was: Sheet, now: Sheet) -> List<Rise> {
  claim are_told(was, now, result)
  claim result.is_empty() == are_told(was, now, [])

  (before, after) = (was.chart.fees, now.chart.fees)
  var rises = List<Rise>()
  if after.cutting > before.cutting {
    rises.push(Rise { charge: :cutting, from: before.cutting, to: after.cutting })
  }

  if after.slaughter > before.slaughter {
    rises.push(Rise { charge: :slaughter, from: before.slaughter, to: after.slaughter })
  }

  rises + was.choices.filter_map(chosen => extra_rise(chosen, try now.choice_of(chosen.cut.id)))
}

fn extra_rise(was: Choice, kept: Choice) -> Rise? {
  if kept.cut.extra <= was.cut.extra { return none }
  Rise {
    charge: :extra(kept.cut.name),
    from: was.cut.extra,
    to: kept.cut.extra,
    cut_id: kept.cut.id,
  }
}

// Each fee, and each extra on a cut that stays chosen, is no higher, or else `told` has its old and
// new price. So with nothing told, this says that none has risen.
pub spec fn are_told(was: Sheet, now: Sheet, told: [Rise]) -> Bool {
  is_told(:cutting, was.chart.fees.cutting, now.chart.fees.cutting, told, none)
    and is_told(:slaughter, was.chart.fees.slaughter, now.chart.fees.slaughter, told, none)
    and every chosen in was.choices {
      every kept in now.choices {
        kept.cut.id != chosen.cut.id
          or is_told(:extra(kept.cut.name), chosen.cut.extra, kept.cut.extra, told, kept.cut.id)
      }
    }
}

spec fn is_told(charge: Charge, from: Price, to: Price, told: [Rise], cut_id: Text?) -> Bool {
  to <= from or told.has(Rise { charge, from, to, cut_id })
}
