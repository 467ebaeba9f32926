// What an order costs. A bill is never saved, so it always follows the order's prices and weights.
import ./chart { Cut }
import ./estimate { part_of }
import ./measures { Pounds }
import ./money { Charge, Dollars, Price }
import ./payments { Payment }
import ./sheet { Sheet }
import ./side { Side }
import ./status { Status }
import ./weights { Weighed }

// The price is for each of the pounds, or for the whole side if there are none.
pub data Line { charge: Charge, pounds: Pounds?, price: Price, amount: Dollars }

pub data Bill { lines: List<Line>, is_estimate: Bool }

pub fn Bill.new(side: Side, chosen: Sheet, status: Status, real: [Weighed]) -> Bill {
  claim result.is_estimate == (status is :choosing | :sent | :locked)
  claim every line in result.lines { line.amount > 0 and line.is_worked_out() }
  claim every line in result.lines { line.is_for(side, chosen, status, real) }
  claim result.lines.sum(line => line.amount.units)
    == cents(side.hanging, side.beef_price)
      + cents(side.hanging, chosen.chart.fees.cutting)
      + chosen.chart.fees.slaughter.units
      + chosen.choices.sum(
        choice => cents(billed_pounds(choice.cut, side, status, real), choice.cut.extra)
      )

  fees = chosen.chart.fees
  var lines: List<Line> = [
    by_weight(:beef, side.hanging, side.beef_price),
    by_weight(:cutting, side.hanging, fees.cutting),
    Line { charge: :slaughter, pounds: none, price: fees.slaughter, amount: fees.slaughter },
  ]

  spec for_the_side =
    cents(side.hanging, side.beef_price) + cents(side.hanging, fees.cutting) + fees.slaughter.units
  for done, choice in chosen.choices {
    invariant lines.sum(line => line.amount.units)
      == for_the_side + chosen.choices[..done].sum(
        it => cents(billed_pounds(it.cut, side, status, real), it.cut.extra)
      )
    invariant every line in lines { line.amount >= 0 and line.is_worked_out() }
    invariant every line in lines { line.is_for(side, chosen, status, real) }

    cut = choice.cut
    if cut.extra == 0 { continue }
    lines.push(by_weight(:extra(cut.name), billed_pounds(cut, side, status, real), cut.extra))
  }

  Bill {
    lines: lines.filter(line => line.amount > 0),
    is_estimate: not status.is_ready_or_collected(),
  }
}

pub fn Bill.total(self) -> Dollars { @lines.sum(line => line.amount) }

// What's owed, which is below zero for a customer who is in credit. It's none if there are no
// charges and no payments, and then no bill is shown.
pub fn Bill.balance(self, paid: [Payment]) -> Dollars? {
  claim (result is none) == (@lines.is_empty() and paid.is_empty())
  claim if result is some(owed) {
    owed.units
      == @lines.sum(line => line.amount.units)
        - paid.sum(it => if it.kind is :payment { it.amount.units } else { 0 })
        + paid.sum(it => if it.kind is :refund { it.amount.units } else { 0 })
  }

  if @lines.is_empty() and paid.is_empty() { return none }
  @total() - paid.sum(it => it.net())
}

// Weights that are saved while the order is still locked don't count yet.
fn billed_pounds(cut: Cut, side: Side, status: Status, real: [Weighed]) -> Pounds {
  claim if status is :ready | :collected {
    any entry in real { entry.id == cut.id and entry.pounds == result }
  } else {
    result == part_of(side.usable(), cut.share)
  }

  if not status.is_ready_or_collected() { return part_of(side.usable(), cut.share) }
  real.first_where(entry => entry.id == cut.id)?.pounds
    else panic("an order that's ready has a real weight for each cut")
}

fn by_weight(charge: Charge, pounds: Pounds, price: Price) -> Line {
  require pounds >= 0
  claim result.is_worked_out() and result.amount >= 0

  Line { charge, pounds, price, amount: Dollars.units((pounds.units * price.units + 5) / 10) }
}

// The nearest cent, with halves going up. Tenths of a pound times cents are tenths of a cent.
spec fn cents(pounds: Pounds, price: Price) -> Int {
  exact = pounds.units * price.units
  exact / 10 + if exact % 10 >= 5 { 1 } else { 0 }
}

spec fn Line.is_worked_out(self) -> Bool {
  @amount.units == if @pounds is some(pounds) { cents(pounds, @price) } else { @price.units }
}

// It has the pounds and the price that this order has for its charge.
spec fn Line.is_for(self, side: Side, chosen: Sheet, status: Status, real: [Weighed]) -> Bool {
  match @charge {
    :beef => @pounds == side.hanging and @price == side.beef_price
    :cutting => @pounds == side.hanging and @price == chosen.chart.fees.cutting
    :slaughter => @pounds is none and @price == chosen.chart.fees.slaughter
    // Nobody pays for a cut that they didn't choose.
    :extra(name) => any choice in chosen.choices {
      choice.cut.name == name
        and @price == choice.cut.extra
        and @pounds == billed_pounds(choice.cut, side, status, real)
    }
  }
}
