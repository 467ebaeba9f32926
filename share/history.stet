// The steps in an order's history. A saved case can't gain a value, so updates and corrections have
// come to have three cases each. Other code leaves their values to the functions here.
import ./effects { Effects }
import ./price_rises { Rise }
import ./sheet { Alteration }
import ./side { HangingWeight }

pub type Step =
  | opened
  | corrected
  // An update that alters no cut and raises no price.
  | chart_updated(lost_cuts: List<Text>)
  // An update that alters a cut.
  | cuts_altered(lost_cuts: List<Text>, altered_cuts: List<Alteration>)
  // An update that raises a price, whatever else it does.
  | prices_raised(lost_cuts: List<Text>, altered_cuts: List<Alteration>, rises: List<Rise>)
  // A correction of the side that raises the beef's price.
  | beef_price_raised(Rise)
  // A correction that changes the hanging weight, whatever else it does.
  | weight_corrected(from: HangingWeight, to: HangingWeight, rise: Rise?)
  | changed
  | sent
  | locked
  | unlocked
  | weighed
  | ready
  | collected
  | uncollected

// `by` is the person's name.
pub data HistoryLine { step: Step, by: Text, is_by_customer: Bool, at: Moment }

pub fn Step.of_update(done: Effects) -> Step {
  claim result.effects() == done

  Effects { lost_cuts, altered_cuts, rises } = done
  if not rises.is_empty() { return :prices_raised(lost_cuts, altered_cuts, rises) }
  if altered_cuts.is_empty() { return :chart_updated(lost_cuts) }
  :cuts_altered(lost_cuts, altered_cuts)
}

// `from` and `to` are the same if the correction leaves the hanging weight alone.
pub fn Step.of_correction(from: HangingWeight, to: HangingWeight, rise: Rise?) -> Step {
  if to != from { return :weight_corrected(from, to, rise) }
  if rise is some(raised) { :beef_price_raised(raised) } else { :corrected }
}

pub fn Step.effects(self) -> Effects {
  match self {
    :chart_updated(lost_cuts) => Effects { lost_cuts }
    :cuts_altered(lost_cuts, altered_cuts) => Effects { lost_cuts, altered_cuts }
    :prices_raised(lost_cuts, altered_cuts, rises) => Effects { lost_cuts, altered_cuts, rises }
    :beef_price_raised(rise) | :weight_corrected(_, _, some(rise)) => Effects { rises: [rise] }
    else => Effects {}
  }
}

// The old hanging weight and the new one, if this step changed that.
pub fn Step.hanging_weights(self) -> (HangingWeight, HangingWeight)? {
  if self is :weight_corrected(from, to, _) { (from, to) } else { none }
}
