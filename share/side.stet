// The side of beef that an order is for, as the butcher describes it.
import json { Json }
import time
import ./estimate { Usable, part_of }
import ./measures { Name, Pounds, Share }
import ./money { Price }

pub type Half = left | right

pub type Tag = Text
  where not it.is_blank() and it.char_count() <= 60, "Enter a tag of up to 60 characters."

pub type HangingWeight = Pounds where 10 <= it <= 1500, "Enter a weight from 10 to 1,500 pounds."

// The farm and the tag identify the animal.
pub data Side {
  farm: Name,
  tag: Tag,
  half: Half = :left,
  hanging: HangingWeight,
  usable_share: Share = 62,  // of the hanging weight
  cut_on: time.Date,
  beef_price: Price = 0,  // for each hanging pound
}

pub Side is Json

pub fn Side.usable(self) -> Usable {
  claim never panics

  // It's that percentage of the hanging weight, rounded down. All three are counted in tenths.
  claim result.units * 1000 <= @hanging.units * @usable_share.units < (result.units + 1) * 1000

  // Nobody is promised more meat than is on the hook.
  claim result <= @hanging

  part_of(@hanging, @usable_share)
}
