// Scenes in which Ann reads the notices of what the butcher has done to her order.
import test_tabs { BrowserTab, css }
import server/scenarios { wait }
import ../share/money { Price }
import ./corrections { stop_offering }
import ./main { play }
import ./orders { Scene }
import ./prices { priced_scene, repricing }
import ./updates { edit_cut, send_with }
import ./shop

with scenarios, test_tabs

fn notices(tab: BrowserTab) -> List<Text> {
  wait(5s)
  tab.texts(css(".alert"))
}

// The beef has risen to $5.00, and an update has taken her cube steaks off.
fn changed_scene() -> Scene {
  scene = priced_scene()
  _ = scene.sam.send(repricing(scene, 5))
  stop_offering(scene.sam, "Cube steaks")
  scene.update()
  scene
}

test "the notices stay above the cut sheet until the order is picked up, and don't print with it" {
  set_time_limit(2m)
  play(() => {
    scene = changed_scene()
    scene.lock()
    tab = scene.ann.open_tab("/orders/{scene.id}")
    both: List<Text> = [
      "The butcher's chart has changed, which took Cube steaks off this order.",
      "The butcher has raised the beef's price from $4.25 to $5.00.",
    ]

    expect notices(tab) == both
    expect tab.bounding_boxes(css(".alert"))
      .all(it => it.y < tab.bounding_box(css(".sheet-table")).y)
    _ = scene.sam.send(scene.finishing())
    expect notices(tab) == both

    tab.set_printing(true)
    expect not tab.screen().contains("$")
    tab.set_printing(false)
    scene.sam.send(Server.shop.collect(scene.id, scene.seen()))
    expect notices(tab).is_empty()
  })
}

test "a locked order has no notice if its customer sent it herself" {
  play(() => {
    scene = changed_scene()
    send_with(scene, [])
    scene.lock()
    expect notices(scene.ann.open_tab("/orders/{scene.id}")).is_empty()
  })
}

test "a notice goes from the price before the first rise to today's, and the history keeps each" {
  play(() => {
    scene = priced_scene()
    tab = scene.ann.open_tab("/orders/{scene.id}")
    for price in [Price(42.5), 4.5] { _ = scene.sam.send(repricing(scene, price)) }
    expect notices(tab) == ["The butcher has raised the beef's price from $4.25 to $4.50."]
    scene.lock()
    expect notices(tab) == ["The butcher has raised the beef's price from $4.25 to $4.50."]
    expect tab.has_text(css(".history"), "raised the beef's price from $4.25 to $42.50")
    _ = scene.sam.send(repricing(scene, 4.25))
    expect notices(tab).is_empty()
  })
}

test "a notice follows a raised extra to its cut's new name" {
  play(() => {
    scene = priced_scene()
    edit_cut(scene.sam, "Cube steaks", it => { it.extra = 1 })
    scene.update()
    edit_cut(scene.sam, "Cube steaks", it => { it.name = "Minute steaks" })
    scene.update()
    scene.lock()
    expect notices(scene.ann.open_tab("/orders/{scene.id}")) == [
      "The butcher's chart has changed, which altered Cube steaks (now Minute steaks).",
      "The butcher has raised the extra on Minute steaks from $0.75 to $1.00.",
    ]
  })
}
