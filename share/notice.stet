// What a customer is told has been done to their order, since they last sent it themselves.
import ./bill { Bill }
import ./chart { Cut }
import ./effects { Effects }
import ./history { HistoryLine }
import ./money { Charge, Price }
import ./price_rises { Rise }
import ./sheet { Sheet }
import ./spelling
import ./status { Status }

// `history` is all of the order's, and the rest is the order as it is today.
pub fn for_order(history: [HistoryLine], status: Status, current: Sheet, billed: Bill) -> Effects {
  // Nothing that the butcher does hides a lost or altered cut, until the order is picked up.
  claim if status is :collected {
    result == Effects {}
  } else {
    every done in since_sent(history) {
      (every name in done.lost_cuts { result.lost_cuts.has(name) })
        and every altered in done.altered_cuts { result.altered_cuts.has(altered) }
    }
  }

  // They may not be able to clear it, so it names no price but one that's on their bill today.
  claim every rise in result.rises {
    rise.from < rise.to
      and any line in billed.lines { line.charge == rise.charge and line.price == rise.to }
  }

  if status is :collected { return Effects {} }
  steps = since_sent(history)
  Effects {
    lost_cuts: steps.flat_map(step => step.lost_cuts),
    altered_cuts: steps.flat_map(step => step.altered_cuts),
    rises: billed.lines.filter_map(line => {
      from = try price_before(line.charge, steps, current)
      if line.price > from { Rise { charge: line.charge, from, to: line.price } } else { none }
    }),
  }
}

// What each step has done since the customer, and not a butcher, last sent the order.
fn since_sent(history: [HistoryLine]) -> List<Effects> {
  sent_at = history.find_last_where(line => line.step is :sent and line.is_by_customer) else 0
  history[sent_at..].map(line => line.step.effects())
}

// What this price was before the first step that raised it, or none if no step did.
fn price_before(charge: Charge, steps: [Effects], current: Sheet) -> Price? {
  if charge is :extra(name) {
    return extra_before((try current.choices.first_where(it => it.cut.name == name)).cut, steps)
  }

  steps.flat_map(step => step.rises).first_where(rise => rise.charge == charge)?.from
}

// A rise that an earlier release saved has no id, so this also follows the cut's name back.
fn extra_before(cut: Cut, steps: [Effects]) -> Price? {
  var name_then = Text(cut.name), found: Price? = none
  for step in reverse steps {
    for rise in step.rises {
      :extra(name) = rise.charge else continue
      is_this_cut = if rise.cut_id is some(id) {
        id == cut.id
      } else {
        spelling.is_same(name, name_then)
      }

      if is_this_cut { found = rise.from }
    }

    if step.altered_cuts.first_where(it => spelling.is_same(it.new_name, name_then))
        is some(altered) {
      name_then = altered.name
    }
  }

  found
}
