// Scenes in which a butcher mends an order.
import calls { Edit, Seen }
import test_tabs { css }
import server/scenarios { wait }
import ../share/terms { Side, Status }
import ./account { signed_in }
import ./helpers/chart_work { stop_offering }
import ./helpers/letters { after_the_mail, letters_since }
import ./helpers/scene { Scene }
import ./helpers/tabs {
  beef_field, board_rows, correct, hanging_field, press_just_after, says_it_has_changed, sheet_rows,
  start_correction,
}
import ./main { play }
import ./orders
import ./shop

with scenarios, test_tabs

test "a corrected weight changes the customer's estimate" {
  play(() => {
    scene = Scene()
    scene.ann.send(scene.choosing("T-bone"))
    (tab, ann) = (scene.sams_tab(), scene.anns_tab())
    correct(tab, hanging_field, "500")
    wait(5s)
    expect sheet_rows(ann) == [
      "T-bone 1 inch, 2 per package | 23.2 | 10",
      "Ground beef 1.0 lb each | 286.8 | 287",
      "Total | 310.0 | 297",
    ]
  })
}

// Ann's side was entered as 1,401.3 lb for 401.3, and her order is ready.
fn mistyped_scene() -> Scene {
  scene = Scene(:priced, hanging: 1401.3)
  scene.lock()
  scene.weigh_cubes(10, true, ground: 240)
  scene
}

test "a ready order's side is corrected on the same terms as a locked one's" {
  set_time_limit(2m)
  play(() => {
    scene = mistyped_scene()
    (ready, since, tab) = (scene.saved(), after_the_mail(), scene.sams_tab())
    expect scene.total() == "$7,354.27"
    correct(tab, hanging_field, "401.3")
    expect scene.total() == "$2,154.27"
    expect tab.texts(css(".history li"))[0].starts_with(
      "sam corrected the side's details, which changed the hanging weight from 1,401.3 lb to 401.3 lb"
    )

    board = scene.sam.open_tab("/")
    expect board_rows(board)[0].ends_with("Ready | 1 | 248.8 | Owed $2,154.27")
    expect board.texts(css(".stats dd"))[4] == "$2,154.27"

    correct(tab, beef_field, "4.00")
    for (field, figure, refusal) in [
      (beef_field, "4.25", "This order is locked, so its price can't be raised."),
      (hanging_field, "249.9", "250.0 lb have already been cut from this side."),
    ] {
      correct(tab, field, figure)
      expect tab.has_text(css("dialog"), refusal)
      tab.click("Cancel")
    }

    expect scene.total() == "$2,053.94" and letters_since(since) == 0
    expect scene.saved().status is :ready and scene.saved().weights == ready.weights
  })
}

test "a picked-up order's side is fixed until the pickup is undone" {
  play(() => {
    scene = mistyped_scene()
    scene.collect()
    (was, tab) = (scene.saved(), scene.sams_tab())
    side = was.side
    for wanted in [
      Side { ..side, hanging: 401.3 },
      Side { ..side, beef_price: 4 },
      Side { ..side, tag: "14" },
    ] {
      correction = Server.shop.correct_side(scene.id, Seen.of(none), Edit.of(side, wanted))
      expect scene.sam.send(correction) fails e and e.message.contains("undo the pickup")
    }

    expect scene.saved() == was and not tab.is_visible("More")
    tab.click("Undo the pickup")
    correct(tab, hanging_field, "401.3")
    expect scene.total() == "$2,154.27"
  })
}

test "the history gives both hanging weights at any status, and a rise that comes with them" {
  play(() => {
    (scene, status) = (Scene(:priced), each(Status.sent, Status.locked))
    if status is :locked { scene.lock() }
    tab = scene.sams_tab()
    correct(tab, "Farm", "Dale Farm")
    expect not tab.texts(css(".history li"))[0].contains("which")

    start_correction(tab, [(hanging_field, "410")])
    if status is :sent { tab.type(beef_field, "4.50") }
    tab.click("Save")
    line = tab.texts(css(".history li"))[0]
    expect line.contains("changed the hanging weight from 401.3 lb to 410.0 lb")
    expect line.contains(", and raised the beef's price from $4.25 to $4.50") == (status is :sent)
  })
}

test "an order keeps its chart until it's updated, and then the customer is told what went" {
  play(() => {
    scene = Scene()
    for name in ["Filet", "Strip"] { scene.ann.send(scene.choosing(name)) }
    (tab, ann) = (scene.sams_tab(), scene.anns_tab())
    expect not tab.is_visible("Update this order")
    stop_offering(scene.sam, "Filet")
    wait(5s)
    expect ann.texts(css(".chosen h3")) == ["Strip", "Filet"]
    expect tab.has_text(css(".alert"), "Updating it takes off Filet.")

    tab.click("Update this order")
    wait(5s)
    expect ann.texts(css(".chosen h3")) == ["Strip"] and not tab.is_visible("Update this order")
    expect ann.is_visible("The butcher's chart has changed, which took Filet off this order.")

    // The order changed while it was on her screen, so her first press only tells her that.
    ann.click("Send to the butcher")
    expect ann.has_text(css("form"), "has changed since") and scene.saved().status is :choosing
    ann.click("Send to the butcher")
    expect ann.count(css(".alert")) == 0
  })
}

test "the customer is told what went, even if the butcher then sends the order for them" {
  play(() => {
    scene = Scene()
    for name in ["Filet", "Strip"] { scene.ann.send(scene.choosing(name)) }
    stop_offering(scene.sam, "Filet")
    tab = scene.sams_tab()
    tab.click("Update this order")
    tab.click("Choose for them")
    tab.click("Send to the butcher")
    expect scene.saved().status is :sent

    ann = scene.anns_tab()
    expect ann.is_visible("The butcher's chart has changed, which took Filet off this order.")
  })
}

type Move = ann_sends | sam_sends | ann_repacks | sam_repacks | lock_or_unlock
type Moves = List<Move> where 1 <= it.size <= 4

fn make_move(scene: Scene, move: Move) {
  Scene { sam, ann, id } = scene
  shown = scene.saved()
  if shown.status is :locked { scene.unlock() }
  mover = if move is :ann_sends | :ann_repacks { ann } else { sam }
  match move {
    :ann_sends | :sam_sends => {
      _ = mover.send(Server.orders.send(id, scene.seen(), Edit.of("", "")))
    }
    :ann_repacks | :sam_repacks =>
      mover.send(Server.orders.change(id, :repack_ground(shown.sheet.ground_package + 1)))
    :lock_or_unlock => if shown.status is not :locked { scene.lock() }
  }
}

test "whatever anyone does, a customer is told of a lost cut until they send the order themselves" (
  before: Moves,
  after: Moves,
) {
  set_time_limit(5m)
  play(() => {
    scene = Scene()
    scene.ann.send(scene.choosing("Filet"))
    for move in before.filter(it => it is not :lock_or_unlock) { make_move(scene, move) }
    stop_offering(scene.sam, "Filet")
    scene.update()

    tab = scene.anns_tab()
    for at, move in after {
      make_move(scene, move)
      wait(5s)
      expect tab.texts(css(".alert")).any(notice => notice.contains("Filet"))
        == not after[..at + 1].has(:ann_sends)
    }
  })
}

test "an update is stopped once if the chart has just changed what it would take off" {
  play(() => {
    (scene, admin) = (Scene(), signed_in("admin"))
    for name in ["Filet", "Strip"] { scene.ann.send(scene.choosing(name)) }
    stop_offering(admin, "Pot roast")
    tab = scene.sams_tab()
    expect tab.has_text(css(".alert"), "Updating it keeps every chosen cut.")
    press_just_after(tab, "Update this order", () => stop_offering(admin, "Filet"))
    expect scene.chosen() == ["Strip", "Filet"]
    expect says_it_has_changed(tab)
    expect tab.has_text(css(".alert"), "Updating it takes off Filet.")

    tab.set_network(:ok)
    tab.click("Update this order")
    expect scene.chosen() == ["Strip"]
  })
}

test "a canceled order goes from both screens" {
  play(() => {
    scene = Scene()
    (tab, ann) = (scene.sams_tab(), scene.anns_tab())
    tab.click("More")
    tab.click("Cancel the order…")
    tab.click("Cancel the order")
    wait(5s)
    expect tab.address() == "/" and tab.is_visible("There are no orders here.")
    expect ann.is_visible("There's no such order. It may have been canceled.")
  })
}
