// Scenes in which a butcher mends an order.
import calls { Edit, Seen }
import test_tabs { css }
import server/scenarios { TestClient, wait }
import ../share/chart_details { CutDetails }
import ./account { signed_in }
import ./charts { cut_named }
import ./main { play }
import ./order_screen { sheet_rows }
import ./orders { Scene }
import ./shop

with scenarios, test_tabs

test "a corrected weight changes the customer's estimate" {
  play(() => {
    scene = Scene()
    scene.ann.send(scene.choosing("T-bone"))
    (tab, ann) =
      (scene.sam.open_tab("/orders/{scene.id}"), scene.ann.open_tab("/orders/{scene.id}"))
    tab.click("More")
    tab.click("Correct the side…")
    tab.type("Hanging weight (lb)", "500")
    tab.click("Save")
    wait(5s)
    expect sheet_rows(ann) == [
      "T-bone 1 inch, 2 per package | 23.2 | 10",
      "Ground beef 1.0 lb each | 286.8 | 287",
      "Total | 310.0 | 297",
    ]
  })
}

pub fn stop_offering(butcher: TestClient, name: Str) {
  cut = cut_named(butcher, name)
  butcher.send(Server.charts.remove_cut(cut.id, Seen.of(CutDetails(cut))))
}

test "an order keeps its chart until it's updated, and then the customer is told what went" {
  play(() => {
    scene = Scene()
    for name in ["Filet", "Strip"] { scene.ann.send(scene.choosing(name)) }
    (tab, ann) =
      (scene.sam.open_tab("/orders/{scene.id}"), scene.ann.open_tab("/orders/{scene.id}"))
    expect not tab.is_visible("Update this order")
    stop_offering(scene.sam, "Filet")
    wait(5s)
    expect ann.texts(css(".chosen h3")) == ["Strip", "Filet"]
    expect tab.has_text(css(".alert"), "Updating it takes off Filet.")

    tab.click("Update this order")
    wait(5s)
    expect ann.texts(css(".chosen h3")) == ["Strip"] and not tab.is_visible("Update this order")
    expect ann.is_visible("The butcher's chart has changed, which took Filet off this order.")

    // The order changed while it was on her screen, so her first press only tells her that.
    ann.click("Send to the butcher")
    expect ann.has_text(css("form"), "has changed since") and scene.saved().status is :choosing
    ann.click("Send to the butcher")
    expect ann.count(css(".alert")) == 0
  })
}

test "the customer is told what went, even if the butcher then sends the order for them" {
  play(() => {
    scene = Scene()
    for name in ["Filet", "Strip"] { scene.ann.send(scene.choosing(name)) }
    stop_offering(scene.sam, "Filet")
    tab = scene.sam.open_tab("/orders/{scene.id}")
    tab.click("Update this order")
    tab.click("Choose for them")
    tab.click("Send to the butcher")
    expect scene.saved().status is :sent

    ann = scene.ann.open_tab("/orders/{scene.id}")
    expect ann.is_visible("The butcher's chart has changed, which took Filet off this order.")
  })
}

type Move = ann_sends | sam_sends | ann_repacks | sam_repacks | lock_or_unlock
type Moves = List<Move> where 1 <= it.size <= 4

fn make_move(scene: Scene, move: Move) {
  Scene { sam, ann, id } = scene
  shown = scene.saved()
  if shown.status is :locked { sam.send(Server.shop.unlock(id, scene.seen())) }
  mover = if move is :ann_sends | :ann_repacks { ann } else { sam }
  match move {
    :ann_sends | :sam_sends => {
      _ = mover.send(Server.orders.send(id, scene.seen(), Edit.of("", "")))
    }
    :ann_repacks | :sam_repacks =>
      mover.send(Server.orders.change(id, :repack_ground(shown.sheet.ground_package + 1)))
    :lock_or_unlock => if shown.status is not :locked { scene.lock() }
  }
}

test "whatever anyone does, a customer is told of a lost cut until they send the order themselves" (
  before: Moves,
  after: Moves,
) {
  set_time_limit(5m)
  play(() => {
    scene = Scene()
    scene.ann.send(scene.choosing("Filet"))
    for move in before.filter(it => it is not :lock_or_unlock) { make_move(scene, move) }
    stop_offering(scene.sam, "Filet")
    scene.update()

    // Filet is no longer offered, so only the notice or a locked order's history can name it.
    tab = scene.ann.open_tab("/orders/{scene.id}")
    for at, move in after {
      make_move(scene, move)
      wait(5s)
      expect tab.screen().contains("Filet")
        == (scene.saved().status is :locked or not after[..at + 1].has(:ann_sends))
    }
  })
}

test "an update is stopped once if the chart has just changed what it would take off" {
  play(() => {
    (scene, admin) = (Scene(), signed_in("admin"))
    for name in ["Filet", "Strip"] { scene.ann.send(scene.choosing(name)) }
    stop_offering(admin, "Pot roast")
    tab = scene.sam.open_tab("/orders/{scene.id}")
    expect tab.has_text(css(".alert"), "Updating it keeps every chosen cut.")

    // The other butcher's edit either overtakes the press, or shows a moment before it.
    is_overtaken = each(true, false)
    if is_overtaken {
      tab.set_network(:late_request(2s))
      tab.click("Update this order")
    }

    stop_offering(admin, "Filet")
    wait(15s)
    if not is_overtaken { tab.click("Update this order") }
    expect scene.chosen() == ["Strip", "Filet"]
    expect tab.has_text(css("body"), "has changed since")
    expect tab.has_text(css(".alert"), "Updating it takes off Filet.")

    tab.set_network(:ok)
    tab.click("Update this order")
    expect scene.chosen() == ["Strip"]
  })
}

test "a canceled order goes from both screens" {
  play(() => {
    scene = Scene()
    (tab, ann) =
      (scene.sam.open_tab("/orders/{scene.id}"), scene.ann.open_tab("/orders/{scene.id}"))
    tab.click("More")
    tab.click("Cancel the order…")
    tab.click("Cancel the order")
    wait(5s)
    expect tab.address() == "/" and tab.is_visible("There are no orders here.")
    expect ann.is_visible("There's no such order. It may have been canceled.")
  })
}
