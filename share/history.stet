// The steps in an order's history.
import ./price_rises { Rise }
import ./sheet { Alteration }
import ./side { HangingWeight }

pub type Step =
  | opened
  | corrected
  | chart_updated(lost_cuts: List<Text>)
  // An update that alters a cut. This is a case of its own, since a saved one can't gain a value.
  | cuts_altered(lost_cuts: List<Text>, altered_cuts: List<Alteration>)
  // An update that raises a price, whatever else it does.
  | prices_raised(lost_cuts: List<Text>, altered_cuts: List<Alteration>, rises: List<Rise>)
  // A correction of the side that raises the beef's price.
  | beef_price_raised(Rise)
  // A correction that changes the hanging weight, whatever else it does.
  | weight_corrected(from: HangingWeight, to: HangingWeight, rise: Rise?)
  | changed
  | sent
  | locked
  | unlocked
  | weighed
  | ready
  | collected
  | uncollected

// The names of the chosen cuts that a step took off, and those that it altered.
pub table Step.lost_cuts(self) -> List<Text> {
  :chart_updated(names) or :cuts_altered(names, _) or :prices_raised(names, _, _) => names
  _ => []
}

pub table Step.altered_cuts(self) -> List<Alteration> {
  :cuts_altered(_, altered) or :prices_raised(_, altered, _) => altered
  _ => []
}

pub table Step.rises(self) -> List<Rise> {
  :prices_raised(_, _, rises) => rises
  :beef_price_raised(rise) or :weight_corrected(_, _, some(rise)) => [rise]
  _                           => []
}
