// What a customer is told has been done to their order, since they last sent it themselves.
import ./bill { Bill }
import ./price_rises { Rise }
import ./sheet { Alteration, Sheet }
import ./terms { Status, Step }

pub data Notice {
  lost_cuts: List<Text> = [],
  altered_cuts: List<Alteration> = [],
  rises: List<Rise> = [],
}

// `steps` are the history's since then, and the rest is the order as it is today.
pub fn Notice.new(steps: [Step], status: Status, _current: Sheet, billed: Bill) -> Notice {
  // Nothing that the butcher does hides a lost or altered cut, until the order is picked up.
  claim if status is :collected {
    result == Notice {}
  } else {
    every step in steps {
      (every name in step.lost_cuts() { result.lost_cuts.has(name) })
        and every altered in step.altered_cuts() { result.altered_cuts.has(altered) }
    }
  }

  // They may not be able to clear it, so it names no price but one that's on their bill today.
  claim every rise in result.rises {
    rise.from < rise.to
      and any line in billed.lines { line.charge == rise.charge and line.price == rise.to }
  }

  if not status.is_open() { return Notice {} }
  Notice {
    lost_cuts: steps.flat_map(step => step.lost_cuts()),
    altered_cuts: steps.flat_map(step => step.altered_cuts()),
    rises: steps.flat_map(step => step.rises()),
  }
}
