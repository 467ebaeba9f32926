// Scenes in which Ann reads the notices of what the butcher has done to her order.
import calls { Edit }
import test_tabs { css }
import server/scenarios { wait }
import ../share/bill { Bill }
import ../share/chart { Style, chart_of, filet, strip }
import ../share/effects { Effects }
import ../share/history { HistoryLine }
import ../share/money { Charge, Price }
import ../share/notice
import ../share/price_rises { Rise }
import ../share/sheet { toggle }
import ../share/side { Side }
import ../share/weights { Weighed }
import ./account { signed_in }
import ./helpers/chart_work { edit_cut, stop_offering }
import ./helpers/letters { after_the_mail, letters_since }
import ./helpers/scene { Scene }
import ./helpers/tabs { beef_field, hanging_field, notices, start_correction }
import ./main { play }
import ./order { Order, by, forged, side_tagged }
import ./orders
import ./people { id_of }

with scenarios, test_tabs

// The beef has risen to $5.00, and an update has taken her cube steaks off.
fn changed_scene() -> Scene {
  scene = Scene(:priced)
  _ = scene.sam.send(scene.repricing(5))
  stop_offering(scene.sam, "Cube steaks")
  scene.update()
  scene
}

test "the notices stay above the cut sheet until the order is picked up, and don't print with it" {
  set_time_limit(2m)
  play(() => {
    scene = changed_scene()
    scene.lock()
    tab = scene.anns_tab()
    both: List<Text> = [
      "The butcher's chart has changed, which took Cube steaks off this order.",
      "The butcher has raised the beef's price from $4.25 to $5.00.",
    ]

    expect notices(tab) == both
    expect tab.bounding_boxes(css(".alert"))
      .all(it => it.y < tab.bounding_box(css(".sheet-table")).y)
    _ = scene.sam.send(scene.finishing())
    expect notices(tab) == both

    tab.set_printing(true)
    expect not tab.screen().contains("$")
    tab.set_printing(false)
    scene.collect()
    expect notices(tab).is_empty()
  })
}

test "a rise that came with a heavier side is told until the pickup, and again if that's undone" {
  play(() => {
    scene = Scene(:priced)
    (since, tab) = (after_the_mail(), scene.sams_tab())
    start_correction(tab, [(hanging_field, "410.0"), (beef_field, "4.50")])
    tab.click("Save")
    expect scene.saved().status is :choosing and scene.total() == "$2,301.70"
    expect letters_since(since) == 1

    (ann, raised) =
      (scene.anns_tab(), "The butcher has raised the beef's price from $4.25 to $4.50.")
    expect notices(ann) == [raised]
    scene.make_ready()
    scene.collect()
    expect notices(ann).is_empty()
    scene.sams_tab().click("Undo the pickup")
    expect notices(ann) == [raised]
  })
}

test "a butcher's own locked order keeps its notices, and other butchers don't see them" {
  play(() => {
    scene = changed_scene()
    signed_in("admin").send(Server.people.set_role(id_of(scene.sam, "ann"), :butcher))
    scene.lock()
    expect notices(signed_in("ann").open_tab(scene.address())).size == 2
    expect notices(scene.sams_tab()).is_empty()
  })
}

test "a locked order has no notice if its customer sent it herself" {
  play(() => {
    scene = changed_scene()
    scene.send_with([])
    scene.lock()
    expect notices(scene.anns_tab()).is_empty()
  })
}

test "a notice goes from the price before the first rise to today's, and the history keeps each" {
  play(() => {
    scene = Scene(:priced)
    tab = scene.anns_tab()
    for price in [Price(42.5), 4.5] { _ = scene.sam.send(scene.repricing(price)) }
    expect notices(tab) == ["The butcher has raised the beef's price from $4.25 to $4.50."]
    scene.lock()
    expect notices(tab) == ["The butcher has raised the beef's price from $4.25 to $4.50."]
    expect tab.has_text(css(".history"), "raised the beef's price from $4.25 to $42.50")
    _ = scene.sam.send(scene.repricing(4.25))
    expect notices(tab).is_empty()
  })
}

test "a notice follows a raised extra to its cut's new name" {
  play(() => {
    scene = Scene(:priced)
    edit_cut(scene.sam, "Cube steaks", it => { it.extra = 1 })
    scene.update()
    edit_cut(scene.sam, "Cube steaks", it => { it.name = "Minute steaks" })
    scene.update()
    scene.lock()
    expect notices(scene.anns_tab()) == [
      "The butcher's chart has changed, which altered Cube steaks (now Minute steaks).",
      "The butcher has raised the extra on Minute steaks from $0.75 to $1.00.",
    ]
  })
}

test "the customer is told what went, even if the butcher then sends the order for them" {
  play(() => {
    scene = Scene()
    for name in ["Filet", "Strip"] { scene.ann.send(scene.choosing(name)) }
    stop_offering(scene.sam, "Filet")
    tab = scene.sams_tab()
    tab.click("Update this order")
    tab.click("Choose for them")
    tab.click("Send to the butcher")
    expect scene.saved().status is :sent

    ann = scene.anns_tab()
    expect ann.is_visible("The butcher's chart has changed, which took Filet off this order.")
  })
}

test "the notice gathers what each update altered, until the customer sends the order" {
  play(() => {
    scene = Scene(:standard)
    scene.send_with(["Chuck roasts", "Arm roasts"])
    edit_cut(scene.sam, "Arm roasts", it => {
      it.name = "Arm steaks"
      it.style = :steaks
    })

    scene.update()
    for style in [Style.packs, :roasts] {
      edit_cut(scene.sam, "Chuck roasts", it => { it.style = style })
      scene.update()
    }

    // Neither a harmless update nor the butcher's sending takes it away.
    stop_offering(scene.sam, "Osso buco")
    scene.update()
    _ = scene.sam.send(Server.orders.send(scene.id, scene.seen(), Edit.of("", "")))
    ann = scene.anns_tab()
    expect ann.texts(css(".alert")) == [
      "The butcher's chart has changed, which altered Arm roasts (now Arm steaks, back to the usual packing) and Chuck roasts.",
    ]

    scene.send_with([])
    wait(5s)
    expect ann.count(css(".alert")) == 0
  })
}

type Move = ann_sends | sam_sends | ann_repacks | sam_repacks | lock_or_unlock
type Moves = List<Move> where 1 <= it.size <= 4

fn make_move(scene: Scene, move: Move) {
  Scene { sam, ann, id } = scene
  shown = scene.saved()
  if shown.status is :locked { scene.unlock() }
  mover = if move is :ann_sends | :ann_repacks { ann } else { sam }
  match move {
    :ann_sends | :sam_sends => {
      _ = mover.send(Server.orders.send(id, scene.seen(), Edit.of("", "")))
    }
    :ann_repacks | :sam_repacks =>
      mover.send(Server.orders.change(id, :repack_ground(shown.sheet.ground_package + 1)))
    :lock_or_unlock => if shown.status is not :locked { scene.lock() }
  }
}

test "whatever anyone does, a customer is told of a lost cut until they send the order themselves" (
  before: Moves,
  after: Moves,
) {
  set_time_limit(5m)
  play(() => {
    scene = Scene()
    scene.ann.send(scene.choosing("Filet"))
    for move in before.filter(it => it is not :lock_or_unlock) { make_move(scene, move) }
    stop_offering(scene.sam, "Filet")
    scene.update()

    tab = scene.anns_tab()
    for at, move in after {
      make_move(scene, move)
      wait(5s)
      expect tab.texts(css(".alert")).any(it => it.contains("Filet"))
        == not after[..at + 1].has(:ann_sends)
    }
  })
}

// ## Against a plain model

type Which = Int where 0 <= it < 2
type Figure = Int where 0 <= it <= 3
type Spelling = Int where 0 <= it < 4

const names: List<Text> = ["Strip", "Filet", "FILET", "Medallions"]

// The chart has two cuts that don't compete. Each edit of it is followed by an update.
type Deed =
  | beef(Figure)
  | cutting(Figure)
  | extra(Which, Figure)
  | rename(Which, Spelling)
  | swap_names
  | enter_again(Which)
  | choose_or_remove(Which)

type Deeds = List<Deed> where it.size <= 12

// Every price that she's charged, by "beef", "cutting" or its cut's id.
fn prices_of(saved: Order) -> List<(Text, Charge, Price)> {
  for_the_side: List<(Text, Charge, Price)> = [
    ("beef", :beef, saved.side.beef_price),
    ("cutting", :cutting, saved.sheet.chart.fees.cutting),
  ]

  for_the_side + saved.sheet.choices.map(it => (it.cut.id, Charge.extra(it.cut.name), it.cut.extra))
}

fn carry_out(edit saved: Order, deed: Deed) {
  var cuts = copy saved.sheet.chart.cuts, fees = copy saved.sheet.chart.fees
  match deed {
    :beef(figure) => saved.correct_side(Side { ..saved.side, beef_price: Price(figure) }, by("Sam"))
    :cutting(figure) => fees.cutting = Price(figure)
    :extra(which, figure) => cuts[which].extra = Price(figure)
    :rename(which, name) => if names[name].lower_ascii() != cuts[1 - which].name.lower_ascii() {
      cuts[which].name = names[name]
    }
    :swap_names => (cuts[0].name, cuts[1].name) = (cuts[1].name, cuts[0].name)
    :enter_again(which) => cuts[which].id += "+"
    :choose_or_remove(which) => saved.change_sheet(toggle(saved.sheet, cuts[which].id), by("Sam"))
  }

  saved.update_chart(chart_of(cuts).with_fees(fees), by("Sam"))
}

test "whatever the butcher does, a notice gives each raised price once, from before then to today" (
  deeds: Deeds,
) {
  var saved = Order(side_tagged("41"), chart_of([strip, filet]), by("Sam"))
  for id in ["Strip", "Filet"] { saved.change_sheet(:choose(id, []), by("Ann")) }

  var before_the_first_rise = Map<Text, Price>()
  for deed in deeds {
    before = prices_of(saved)
    carry_out(edit saved, deed)
    var expected = List<(Charge, Price, Price)>()
    for (key, charge, today) in prices_of(saved) {
      if before.first_where(it => it.0 == key) is some((_, _, was)) and today > was {
        _ = before_the_first_rise.get_or_insert(key, was)
      }

      if before_the_first_rise.get(key) is some(from) and today > from {
        expected.push((charge, from, today))
      }
    }

    expect notice_of(saved).rises.map(it => (it.charge, it.from, it.to)) == expected
  }
}

fn notice_of(saved: Order) -> Effects {
  billed = Bill(saved.side, saved.sheet, saved.status, saved.weights)
  lines = saved.history.map(it => HistoryLine {
    step: it.step,
    by: it.by,
    is_by_customer: it.by == "Ann",
    at: it.at,
  })

  notice.for_order(lines, saved.status, saved.sheet, billed)
}

test "a rise that an earlier release saved, with no id, is followed through its cut's new names" {
  var saved = Order(side_tagged("41"), chart_of([strip, filet]), by("Sam"))
  for id in ["Strip", "Filet"] { saved.change_sheet(:choose(id, []), by("Ann")) }
  for deed in [
    Deed.extra(1, 2), :rename(1, 2), :swap_names, :rename(0, 3), :extra(0, 1), :extra(1, 3),
  ] {
    carry_out(edit saved, deed)
  }

  older = forged(
    saved,
    it => for edit event in it.history {
      if event.step is :prices_raised(lost, altered, rises) {
        event.step = :prices_raised(lost, altered, rises.map(rise => Rise { ..rise, cut_id: none }))
      }
    },
  )

  expect older.history != saved.history
    and notice_of(older).rises == [
      Rise { charge: :extra("Medallions"), from: 0, to: 1 },
      Rise { charge: :extra("Strip"), from: 0, to: 3 },
    ]
}

test "a notice leaves out the extra on a cut that yielded nothing" {
  var saved = Order(side_tagged("41"), chart_of([strip, filet]), by("Sam"))
  for deed in [Deed.choose_or_remove(0), :extra(0, 1)] { carry_out(edit saved, deed) }
  saved.lock(by("Sam"))
  expect notice_of(saved).rises.size == 1
  saved.weigh(
    saved.weights.map(it => Weighed { id: it.id, pounds: 0, packages: 0 }),
    true,
    by("Sam"),
  )
  expect notice_of(saved).rises.is_empty()
}
