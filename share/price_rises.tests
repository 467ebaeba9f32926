import ./chart { Cut, Fees, chart_of, filet, pot_roast, strip, t_bone }

// Filet and a pot roast are chosen, and everything costs a dollar.
fn rises_with(cuts: [Cut], fees: Fees = Fees { cutting: 1, slaughter: 1 }) -> List<Rise> {
  offered = chart_of([t_bone, strip, filet, pot_roast].map(cut => Cut { ..cut, extra: 1 }))
  was = Sheet(offered.with_fees(Fees { cutting: 1, slaughter: 1 }))
    .after(:choose("Filet", []))
    .after(:choose("Pot roast", []))
  between(was, was.moved_to(chart_of(cuts).with_fees(fees)))
}

test "a fee rises by a cent, whatever the other does" {
  expect rises_with([], fees: Fees { cutting: 1.01 })
    == [Rise { charge: :cutting, from: 1, to: 1.01 }]
  expect rises_with([], fees: Fees { slaughter: 1.01 })
    == [Rise { charge: :slaughter, from: 1, to: 1.01 }]
  expect rises_with([], fees: Fees { cutting: each(0.99, 1), slaughter: each(0.99, 1) }).is_empty()
}

test "a chosen cut's extra rises under its new name" {
  expect rises_with([Cut { ..filet, name: "Tournedos", extra: 2 }])
    == [Rise { charge: :extra("Tournedos"), from: 1, to: 2, cut_id: "Filet" }]
  expect rises_with([Cut { ..filet, extra: each(0, 1) }]).is_empty()
}

test "an extra doesn't rise on a cut that isn't chosen, or that the update takes off" {
  expect rises_with([Cut { ..strip, extra: 2 }]).is_empty()
  expect rises_with([pot_roast, Cut { ..filet, section_ids: ["shoulder"], extra: 2 }]).is_empty()
}
