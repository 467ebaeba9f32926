// How a cut is portioned and wrapped, and how many packages that makes.
import ./chart { Cut }
import ./measures { Portion, Pounds }

pub table Thickness | title: Str | quarter_inches: Int {
  half              | "½ inch"   | 2
  three_quarters    | "¾ inch"   | 3
  one               | "1 inch"   | 4
  one_and_a_quarter | "1¼ inch"  | 5
  one_and_a_half    | "1½ inch"  | 6
  two               | "2 inch"   | 8
}

pub type SteakCount = Int where 1 <= it <= 6, "Choose from 1 to 6 steaks."

pub type Packing =
  | steaks(thickness: Thickness, per_package: SteakCount)
  | by_weight(Portion)
  | whole

pub fn Packing.usual_for(cut: Cut) -> Packing {
  claim result.suits(cut)

  portion = cut.portion else return :whole
  if cut.style is :steaks { :steaks(:one, 2) } else { :by_weight(portion) }
}

pub fn Packing.suits(self, cut: Cut) -> Bool {
  match self {
    :steaks(_, _) => cut.style is :steaks
    :by_weight(_) => cut.style is :roasts | :packs
    :whole => cut.style is :one_piece
  }
}

// `portion` is what a steak weighs for each inch, which only steaks need.
pub fn Packing.package_count(self, portion: Portion?, pounds: Pounds) -> Int {
  match self {
    :steaks(thickness, per_package) => {
      per_inch = portion else panic("every steak has a usual weight")
      packages_for(pounds, per_inch.units * thickness.quarter_inches * per_package)
    }
    :by_weight(weight) => packages_for(pounds, weight.units * 4)
    :whole => if pounds > 0 { 1 } else { 0 }
  }
}

// A full package is weighed in fortieths of a pound, since a steak's thickness is in quarters.
fn packages_for(pounds: Pounds, fortieths: Int) -> Int {
  require fortieths > 0

  // The packages hold all of the meat, and one fewer wouldn't.
  claim (result - 1) * fortieths < pounds.units * 4 <= result * fortieths

  (pounds.units * 4).ceil_div(fortieths)
}
