// How a cut is portioned and wrapped, and how many packages that makes.
import ./chart { Cut }
import ./measures { Portion, Pounds }

pub table Thickness | title: Str | quarter_inches: Int {
  half              | "½ inch"   | 2
  three_quarters    | "¾ inch"   | 3
  one               | "1 inch"   | 4
  one_and_a_quarter | "1¼ inch"  | 5
  one_and_a_half    | "1½ inch"  | 6
  two               | "2 inch"   | 8
}

pub type SteakCount = Int where 1 <= it <= 6, "Choose from 1 to 6 steaks."

pub type Packing = steaks(thickness: Thickness, per_package: SteakCount) | by_weight(Portion)

pub fn Packing.usual_for(cut: Cut) -> Packing {
  claim result.suits(cut)

  if cut.style is :steaks { :steaks(:one, 2) } else { :by_weight(cut.portion) }
}

pub fn Packing.suits(self, cut: Cut) -> Bool { (self is :steaks(_, _)) == (cut.style is :steaks) }

// What a full package weighs, in fortieths of a pound, since a steak's thickness is in quarters.
// `portion` is what a steak weighs for each inch.
fn Packing.fortieths(self, portion: Portion) -> Int {
  claim result > 0

  match self {
    :steaks(thickness, per_package) => portion.units * thickness.quarter_inches * per_package
    :by_weight(weight) => weight.units * 4
  }
}

pub fn Packing.package_count(self, portion: Portion, pounds: Pounds) -> Int {
  // The packages hold all of the meat, and one fewer wouldn't.
  claim result * @fortieths(portion) >= pounds.units * 4
  claim (result - 1) * @fortieths(portion) < pounds.units * 4

  (pounds.units * 4).ceil_div(@fortieths(portion))
}
