import ./chart { chart_of, filet, pot_roast, small_chart, strip, t_bone }

// A sheet from the small chart, with these cuts chosen.
pub fn sheet_with(cut_ids: [Str]) -> Sheet {
  var made = Sheet(small_chart)
  for id in cut_ids { made = made.after(:choose(id, [])) }
  made
}

// The change that a press of this cut's button makes, if nothing rules it out.
pub fn toggle(current: Sheet, cut_id: Str) -> Change {
  if current.choice_of(cut_id) is none { :choose(cut_id, []) } else { :remove(cut_id) }
}

fn chosen(from: Sheet) -> List<Text> { from.choices.map(choice => choice.cut.id) }

test "T-bones rule out strip and filet, and either of those rules out T-bones" {
  expect sheet_with(["T-bone"]).ruling_out(filet) == [t_bone]
  expect sheet_with(["T-bone"]).ruling_out(t_bone).is_empty()
  expect sheet_with(["T-bone", each("Strip", "Filet")]) fails e and e.message.contains("T-bone")
  expect sheet_with([each("Strip", "Filet"), "T-bone"]) fails _
  expect chosen(sheet_with(["Strip", "Filet"])) == ["Strip", "Filet"]
}

test "a swap takes only the cuts that were agreed to, and that are in the way" {
  before = sheet_with(["Strip", "Pot roast", "Filet"])
  expect before.after(:choose("T-bone", ["Strip"])) fails e
    and e.message == "T-bone can't be added, since the same meat is now going to Filet."
  expect chosen(before.after(:choose("T-bone", ["Strip", "Filet", "Pot roast"])))
    == ["Pot roast", "T-bone"]
}

test "choosing a cut again keeps its packing" {
  thick = sheet_with(["Strip"]).after(:repack("Strip", :steaks(:two, 1)))
  expect thick.choices[0].packing == :steaks(:two, 1)
  expect thick.after(:choose("Strip", [])) == thick
}

test "only a cut that's chosen can be packed, and only in its own way" {
  before = sheet_with(["Strip", "Pot roast"])
  expect before.after(:repack("Filet", :steaks(:one, 2))) fails e
    and e.message.contains("no longer")
  expect before.after(:repack("Strip", :by_weight(2))) fails e and e.message.contains("that way")
  expect before.after(:repack("Pot roast", :steaks(:one, 2))) fails _
  expect before.after(:choose("Wings", [])) fails e
    and e.message.contains("no longer on this order's chart")
}

test "a newer chart keeps the choices and packing that it still allows" {
  before = sheet_with(["Strip", "Filet", "Pot roast"])
    .after(:repack("Strip", :steaks(:two, 1)))
    .after(:repack_ground(2))
  expect before.moved_to(small_chart) == before

  // The roast has gone, and the filet now needs the strip's section too.
  greedy = Cut { ..filet, section_ids: t_bone.section_ids }
  moved = before.moved_to(chart_of([Cut { ..strip, share: 5 }, greedy]))
  expect before.lost_in(moved) == [pot_roast, filet]
  expect moved.choices == [Choice { cut: Cut { ..strip, share: 5 }, packing: :steaks(:two, 1) }]
}

test "a cut that's now sold another way gets that way's usual packing" {
  as_roast = chart_of([Cut { ..strip, style: :roasts, portion: 4 }])
  expect sheet_with(["Strip"]).moved_to(as_roast).choices[0].packing == :by_weight(4)
}

test "one piece is whole, and nothing else is" {
  as_one = chart_of([Cut { ..pot_roast, style: :one_piece, portion: none }, strip])
  moved = sheet_with(["Pot roast", "Strip"]).moved_to(as_one)
  expect moved.choices[0].packing is :whole
  expect moved.after(:repack("Pot roast", each(:by_weight(2), :steaks(:one, 2)))) fails _
  expect sheet_with(["Pot roast", "Strip"])
    .after(:repack(each("Pot roast", "Strip"), :whole)) fails _
  expect moved.moved_to(small_chart).choices[0].packing == :by_weight(3)
}

// A sheet's fields, without its conditions.
data Unchecked { chart: Chart, choices: List<Choice> }
Unchecked is Json

fn is_read_back(cuts: [Cut], packing: Packing = :steaks(:one, 2)) -> Bool {
  written = Unchecked { chart: small_chart, choices: cuts.map(cut => Choice { cut, packing }) }
  json.try_decode<Sheet>(json.encode(written)) is not none
}

test "a sheet isn't read back with rivals, a cut that's not on its chart, or the wrong packing" {
  expect is_read_back([strip, filet])
  expect not is_read_back([strip, each(t_bone, strip)])
  expect not is_read_back([Cut { ..strip, share: 5 }])
  expect not is_read_back([strip], packing: :by_weight(2))
  expect not is_read_back([pot_roast])
}

type CutNumber = Int where 0 <= it < 4

test "any run of swaps and removals leaves what a plain model does" (
  steps: List<(CutNumber, Bool)>,
) {
  in_order: List<Text> = ["Pot roast", "T-bone", "Strip", "Filet"]
  var actual = sheet_with([]), model = List<Cut>()
  for (number, is_wanted) in steps {
    cut = small_chart.cuts[number]
    rivals = actual.ruling_out(cut).map(rival => rival.id)
    actual = actual.after(if is_wanted { :choose(cut.id, rivals) } else { :remove(cut.id) })

    if not is_wanted {
      model.retain(other => other != cut)
    } else if not model.has(cut) {
      model.retain(other => not other.section_ids.any(id => cut.section_ids.has(id)))
      model.push(cut)
    }

    expect chosen(actual) == in_order.filter(id => model.any(other => other.id == id))
  }
}
