// The real weights, which the butcher enters a line at a time while cutting.
import json { Json }
import ./measures { Pounds }

pub type RealPounds = Pounds where 0 <= it <= 1500, "Enter a weight from 0 to 1,500 pounds."
pub type PackageCount = Int where 0 <= it <= 9999, "Enter a number from 0 to 9,999."

// The id is that of a line of the estimate.
pub data Weighed { key id: Text, pounds: RealPounds? = none, packages: PackageCount? = none }

pub Weighed is Json

pub fn Weighed.is_complete(self) -> Bool { @pounds is not none and @packages is not none }
pub fn Weighed.is_blank(self) -> Bool { @pounds is none and @packages is none }

pub fn total_pounds(entries: [Weighed]) -> Pounds {
  Pounds.units(entries.sum(entry => entry.pounds?.units else 0))
}
