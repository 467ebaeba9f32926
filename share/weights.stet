// The real weights, which the butcher enters a line at a time while cutting.
import json { Json }
import ./measures { Pounds }

pub type RealPounds = Pounds where 0 <= it <= 1500, "Enter a weight from 0 to 1,500 pounds."
pub type PackageCount = Int where 0 <= it <= 9999, "Enter a number from 0 to 9,999."

// The id is that of a line of the estimate.
pub data Weighed { key id: Text, pounds: RealPounds? = none, packages: PackageCount? = none }

pub Weighed is Json

pub fn Weighed.is_complete(self) -> Bool { @pounds is not none and @packages is not none }
pub fn Weighed.is_blank(self) -> Bool { @pounds is none and @packages is none }

// Meat in no packages, or packages of no meat. A line that's half filled in isn't either yet.
pub fn Weighed.is_impossible(self) -> Bool {
  claim result
    == ((@pounds is some(pounds) and pounds > 0 and @packages == 0)
      or (@packages is some(packages) and packages > 0 and @pounds == 0))

  @is_complete() and (@pounds == 0) != (@packages == 0)
}

pub fn total_pounds(entries: [Weighed]) -> Pounds {
  Pounds.units(entries.sum(entry => entry.pounds?.units else 0))
}
