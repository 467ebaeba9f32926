import time
import ./chart { Fees, chart_of, filet, pot_roast, strip }
import ./side { HangingWeight }

fn side_of(hanging: HangingWeight, beef_price: Price) -> Side {
  cut_on = time.Date.of(2027, 3, 12) else panic("that's a date")
  Side { farm: "Hill Farm", tag: "41", hanging, cut_on, beef_price }
}

// Of 248.0 usable pounds, the pot roast is 37.2 and the filet 3.7. Strip isn't chosen.
fn sheet_at(extra: Price, fees: Fees) -> Sheet {
  Sheet(chart_of([pot_roast, filet, strip].map(cut => Cut { ..cut, extra })).with_fees(fees))
    .after(:choose("Filet", []))
    .after(:choose("Pot roast", []))
}

fn weighed(roast: Pounds, filets: Pounds) -> List<Weighed> {
  [
    Weighed { id: "Pot roast", pounds: roast, packages: 1 },
    Weighed { id: "Filet", pounds: filets, packages: 1 },
    Weighed { id: "ground", pounds: 200, packages: 200 },
  ]
}

fn amounts(made: Bill) -> List<Dollars> { made.lines.map(line => line.amount) }

fn beef_at(hanging: HangingWeight, price: Price) -> Dollars {
  Bill(side_of(hanging, price), sheet_at(0, Fees {}), :choosing, []).total()
}

test "a line is rounded to the nearest cent, with halves going up" {
  expect beef_at(10.4, 0.01) == 0.1 and beef_at(10.5, 0.01) == 0.11 and beef_at(11.5, 0.01) == 0.12
  expect beef_at(1500, 999.99) == 1_499_985
}

test "the total is the sum of the rounded lines" {
  made = Bill(side_of(10.5, 0.01), sheet_at(0, Fees { cutting: 0.01 }), :sent, [])
  expect amounts(made) == [0.11, 0.11] and made.total() == 0.22
}

test "extras go by the estimate until the order is ready, and then by each cut's real pounds" {
  status = each(Status.all)
  made = Bill(side_of(400, 0), sheet_at(1, Fees { slaughter: 60 }), status, weighed(40, 3))
  expect made.lines.map(line => line.charge) == [:slaughter, :extra("Pot roast"), :extra("Filet")]
  if status is :ready | :collected {
    expect amounts(made) == [60, 40, 3] and not made.is_estimate
  } else {
    expect amounts(made) == [60, 37.2, 3.7] and made.is_estimate
  }
}

test "a line that comes to nothing is left out, even if it has a price" {
  made = Bill(side_of(400, 0), sheet_at(0.01, Fees {}), :ready, weighed(each(0, 0.4), 0.5))
  expect made.lines == [Line { charge: :extra("Filet"), pounds: 0.5, price: 0.01, amount: 0.01 }]
}

test "the balance is the total, less payments, plus refunds" {
  made = Bill(side_of(100, 1), sheet_at(0, Fees {}), :sent, [])
  (paid, refund) = (Payment { amount: 100.01 }, Payment { kind: :refund, amount: 0.03 })
  expect made.balance([]) == 100
    and made.balance([paid]) == -0.01
    and made.balance([paid, refund]) == 0.02
}

test "there's no balance until there's a charge or a payment" {
  free = Bill(side_of(100, 0), sheet_at(0, Fees {}), :sent, [])
  expect free.balance([]) is none
  expect free.balance([Payment { amount: 1 }, Payment { kind: :refund, amount: 1 }]) == 0
}
