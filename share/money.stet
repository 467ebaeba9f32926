// Dollars and cents. A form shows the message that follows each `where`.

pub type Dollars = Decimal(2)

pub type Price = Dollars where 0 <= it <= 999.99, "Enter a price from $0 to $999.99."

// What a price is for.
pub type Charge = beef | cutting | slaughter | extra(cut_name: Text)

// As in "$1,705.53".
pub fn dollars_text(amount: Dollars) -> Text { "${amount.text().with_commas()}" }

test dollars_text {
  0      => "$0.00"
  0.05   => "$0.05"
  1705.5 => "$1,705.50"
}
