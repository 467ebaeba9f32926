// Weights and percentages. Both are exact to a tenth, so the figures on a screen add up as shown.
// A form shows the message that follows each `where`.

pub type Pounds = Decimal(1)
pub type Percent = Decimal(1)

pub type Share = Percent where 0.1 <= it <= 100, "Enter a percentage from 0.1 to 100."

// The weight of one steak, roast or pack.
pub type Portion = Pounds where 0.1 <= it <= 50, "Enter a weight from 0.1 to 50 pounds."

// 100%, in the tenths that a Percent counts.
pub const whole = 1000

pub type Name = Text
  where not it.is_blank() and it.char_count() <= 60, "Enter a name of up to 60 characters."
