import ./chart { chart_of, filet, pot_roast, small_chart, strip, t_bone }
import ./packing { Packing }
import ./sheet { Choice, sheet_with }

fn adding(earlier: Sheet, before: Sheet, shops: Chart = small_chart) -> (Sheet, Additions) {
  after = before.with_cuts_from(earlier)
  (copy after, Additions(earlier, before, after, shops))
}

const nothing = Additions { added: [], absent: [], ruled_out: [] }

test "last time's cuts come packed as they were, and the ground beef's packing doesn't" {
  earlier = sheet_with(["Strip", "Pot roast"])
    .after(:repack("Strip", :steaks(:two, 1)))
    .after(:repack_ground(2))
  (after, told) = adding(earlier, sheet_with([]))
  expect after == earlier.after(:repack_ground(1))
  expect told == Additions { ..nothing, added: [pot_roast, strip] }
  expect adding(earlier, after) == (copy after, nothing)
}

test "a chosen cut keeps its packing, and rules out last time's rival" {
  before = sheet_with(["Strip", "Filet", "Pot roast"]).after(:repack("Pot roast", :by_weight(5)))
  (after, told) = adding(sheet_with(["T-bone", "Pot roast"]), before)
  expect after == before
  expect told == Additions { ..nothing, ruled_out: [RuledOut { cut: t_bone, by: [strip, filet] }] }
}

test "of two cuts that now compete, the one that was listed first is added" {
  greedy = Cut { ..filet, name: "Big filet", section_ids: t_bone.section_ids }
  (_, told) = adding(sheet_with(["Filet", "Strip"]), Sheet(chart_of([greedy, strip])))
  expect told.added == [strip] and told.ruled_out == [RuledOut { cut: greedy, by: [strip] }]
}

test "a cut is known by its id, and not by its name" {
  renamed = Cut { ..filet, name: "Medallions", share: 1, extra: 2 }
  offered = chart_of([Cut { ..strip, id: "entered again" }, renamed])
  (_, told) = adding(sheet_with(["Strip", "Filet"]), Sheet(offered))
  expect told
    == Additions { ..nothing, added: [renamed], absent: [Absent { name: "Strip", why: :replaced }] }
}

test "an order that was all ground beef adds nothing" {
  before = sheet_with(["Strip"])
  expect adding(sheet_with([]), before) == (copy before, nothing)
}

// ## Against a plain model

// What the butcher has done to one cut since last time.
type Fate = kept | removed | entered_again | renamed | in_packs | one_piece | moved_to_the_shoulder

fn cut_after(cut: Cut, fate: Fate) -> Cut? {
  match fate {
    :kept => cut
    :removed => none
    :entered_again => Cut { ..cut, id: "{cut.id} again", name: " {cut.name.upper_ascii()}" }
    :renamed => Cut { ..cut, name: "New {cut.name}", extra: 1 }
    :in_packs => Cut { ..cut, style: :packs, portion: 1.5 }
    :one_piece => Cut { ..cut, style: :one_piece, portion: none }
    :moved_to_the_shoulder => Cut { ..cut, section_ids: ["shoulder"] }
  }
}

type Fates = [Fate; 4]

fn chart_after(fates: Fates) -> Chart {
  chart_of(List.filled_by(4, i => i).filter_map(i => cut_after(small_chart.cuts[i], fates[i])))
}

type CutNumber = Int where 0 <= it < 4

// Chooses each cut that it can, and packs it as given.
fn filled_in(start: Sheet, numbers: [CutNumber], packings: [Packing]) -> Sheet {
  var made = start
  for number in numbers {
    id = small_chart.cuts[number].id
    made = made.after(:choose(id, [])) catch _ { continue }
    for packing in packings {
      made = made.after(:repack(id, packing)) catch _ { continue }
    }
  }

  made
}

test "whatever the chart has become, a press does and says what a plain model does" (
  fates: Fates,
  in_the_shop: Fates,
  last_time: List<CutNumber>,
  this_time: List<CutNumber>,
) {
  (offered, shops) = (chart_after(fates), chart_after(in_the_shop))
  earlier = filled_in(Sheet(small_chart), last_time, [:steaks(:two, 1), :by_weight(4)])
  before = filled_in(Sheet(offered), this_time, [:steaks(:half, 6), :by_weight(5)])

  var model = copy before.choices, gone = List<Absent>(), blocked = List<Cut>()
  for was in earlier.choices {
    if model.any(it => it.cut.id == was.cut.id) { continue }
    cut = offered.cuts.first_where(it => it.id == was.cut.id) else {
      at = small_chart.cuts.find(was.cut) else panic("last time had the small chart")
      why: Absence = match (fates[at], in_the_shop[at]) {
        (:entered_again, _) => :replaced
        (_, :removed) => :not_offered
        else => :needs_update
      }

      gone.push(Absent { name: was.cut.name, why })
      continue
    }

    if model.any(it => it.cut.section_ids.any(id => cut.section_ids.has(id))) {
      blocked.push(cut)
      continue
    }

    packing: Packing = match (was.cut.style, cut.style) {
      (_, :one_piece) => :whole
      (:steaks, :packs) => :by_weight(1.5)
      else => was.packing
    }

    model.push(Choice { cut, packing })
  }

  (after, told) = adding(earlier, before, shops)
  expect after.choices.sorted_by(it => it.cut.id[..]) == model.sorted_by(it => it.cut.id[..])
  expect told.added.map(it => it.id).sorted()
    == model[before.choices.size..].map(it => it.cut.id).sorted()
  expect told.absent == gone
    and told.ruled_out.map(it => it.cut) == offered.cuts.filter(cut => blocked.has(cut))
  expect adding(earlier, after, shops) == (copy after, Additions { ..told, added: [] })
}
