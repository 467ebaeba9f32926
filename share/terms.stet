// The parts of an order that both the server and the page work with.
import json { Json }
import time
import ./estimate { Usable, part_of }
import ./measures { Name, Pounds, Share }
import ./money { Price }
import ./price_rises { Rise }
import ./sheet { Alteration }

pub type Half = left | right

pub type Tag = Text
  where not it.is_blank() and it.char_count() <= 60, "Enter a tag of up to 60 characters."

pub type HangingWeight = Pounds where 10 <= it <= 1500, "Enter a weight from 10 to 1,500 pounds."

// The half of an animal that an order is for. The farm and the tag identify the animal.
pub data Side {
  farm: Name,
  tag: Tag,
  half: Half = :left,
  hanging: HangingWeight,
  usable_share: Share = 62,  // of the hanging weight
  cut_on: time.Date,
  beef_price: Price = 0,  // for each hanging pound
}

pub Side is Json

pub fn Side.usable(self) -> Usable {
  claim never panics

  // It's that percentage of the hanging weight, rounded down. All three are counted in tenths.
  claim result.units * 1000 <= @hanging.units * @usable_share.units < (result.units + 1) * 1000

  // Nobody is promised more meat than is on the hook.
  claim result <= @hanging

  part_of(@hanging, @usable_share)
}

// An order goes through these from top to bottom.
pub table Status | title: Str {
  choosing       | "Choosing"
  sent           | "Sent"
  locked         | "Locked"
  ready          | "Ready"
  collected      | "Picked up"
}

pub fn Status.is_open(self) -> Bool { self is :choosing | :sent }

pub fn Status.is_weighed(self) -> Bool { self is :ready | :collected }

pub type Note = Text where it.char_count() <= 1_000, "Keep the note to 1,000 characters."

pub type Step =
  | opened
  | corrected
  | chart_updated(lost_cuts: List<Text>)
  // An update that alters a cut. This is a case of its own, since a saved one can't gain a value.
  | cuts_altered(lost_cuts: List<Text>, altered_cuts: List<Alteration>)
  // An update that raises a price, whatever else it does.
  | prices_raised(lost_cuts: List<Text>, altered_cuts: List<Alteration>, rises: List<Rise>)
  // A correction of the side that raises the beef's price.
  | beef_price_raised(Rise)
  // A correction that changes the hanging weight, whatever else it does.
  | weight_corrected(from: HangingWeight, to: HangingWeight, rise: Rise?)
  | changed
  | sent
  | locked
  | unlocked
  | weighed
  | ready
  | collected
  | uncollected

// The names of the chosen cuts that a step took off, and those that it altered.
pub table Step.lost_cuts(self) -> List<Text> {
  :chart_updated(names) or :cuts_altered(names, _) or :prices_raised(names, _, _) => names
  _ => []
}

pub table Step.altered_cuts(self) -> List<Alteration> {
  :cuts_altered(_, altered) or :prices_raised(_, altered, _) => altered
  _ => []
}

pub table Step.rises(self) -> List<Rise> {
  :prices_raised(_, _, rises) => rises
  :beef_price_raised(rise) or :weight_corrected(_, _, some(rise)) => [rise]
  _                           => []
}
