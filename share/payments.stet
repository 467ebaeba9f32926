// The money that has changed hands for an order. A butcher only records it here.
import ./money { Dollars }

pub table Kind | title: Str {
  payment      | "Payment"
  refund       | "Refund"
}

pub type Amount = Dollars where 0.01 <= it <= 99_999.99, "Enter an amount from $0.01 to $99,999.99."
pub type Memo = Text where it.char_count() <= 60, "Keep the memo to 60 characters."

pub data Payment { kind: Kind = :payment, amount: Amount, memo: Memo = "" }

// What this adds to the money that the shop holds.
pub fn Payment.net(self) -> Dollars {
  claim result.units == if @kind is :payment { @amount.units } else { -@amount.units }

  if @kind is :refund { Dollars.units(-@amount.units) } else { @amount }
}
