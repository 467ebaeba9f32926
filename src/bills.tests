// Scenes in which Ann reads her bill.
import calls { Edit, Seen }
import test_tabs { BrowserTab, css }
import server/scenarios { wait }
import ../share/terms { Side }
import ../share/weights { RealPounds, Weighed }
import ./main { play }
import ./orders { Scene }
import ./prices { priced_scene, repricing }
import ./shop

with scenarios, test_tabs

pub fn charges(tab: BrowserTab) -> List<Text> {
  tab.texts(css(".charges tbody td")).chunks(2).map(row => row.join(" | "))
}

// The total on Ann's screen.
pub fn total(scene: Scene) -> Text {
  tab = scene.ann.open_tab("/orders/{scene.id}")
  shown = tab.texts(css(".charges tr:has(.total) td"))[1]
  tab.close()
  shown
}

pub fn weigh_cubes(scene: Scene, pounds: RealPounds, is_finished: Bool) {
  entries: List<Weighed> = [
    Weighed { id: "cube-steaks", pounds, packages: 10 },
    Weighed { id: "ground", pounds: 235, packages: 235 },
  ]

  _ = scene.sam.send(
    Server.shop.weigh(scene.id, Edit.of(scene.saved().weights, entries), is_finished)
  )
}

test "the bill shows its working, and follows each choice before that's saved" {
  play(() => {
    scene = priced_scene()
    tab = scene.ann.open_tab("/orders/{scene.id}")
    for_the_side: List<Text> = [
      "Beef 401.3 lb × $4.25 | $1,705.53",
      "Cutting and wrapping 401.3 lb × $0.95 | $381.24",
      "Slaughter 1 side × $60.00 | $60.00",
    ]

    expect charges(tab)
      == for_the_side + ["Cube steaks 9.4 lb × $0.75 extra | $7.05", "Total | $2,153.82"]
    expect tab.is_visible("Estimate")
      and tab.texts(css(".running-total")) == ["Estimated total $2,153.82"]

    tab.set_network(:late_request(2s))
    tab.click("Swap to Rump roasts")
    for _ in 0..2 {
      expect charges(tab) == for_the_side + ["Total | $2,146.77"]
      expect tab.texts(css(".running-total")) == ["Estimated total $2,146.77"]
      wait(15s)
    }

    sam = scene.sam.open_tab("/orders/{scene.id}")
    sam.click("Bill")
    expect charges(sam) == charges(tab)
  })
}

test "an extra goes by real pounds once the order is ready, and follows their correction" {
  play(() => {
    scene = priced_scene()
    scene.lock()
    weigh_cubes(scene, 10.3, false)
    tab = scene.ann.open_tab("/orders/{scene.id}")
    expect charges(tab)[3..] == ["Cube steaks 9.4 lb × $0.75 extra | $7.05", "Total | $2,153.82"]
    expect tab.is_visible("Estimate")

    weigh_cubes(scene, 10.3, true)
    wait(5s)
    expect charges(tab)[3..] == ["Cube steaks 10.3 lb × $0.75 extra | $7.73", "Total | $2,154.50"]
    expect not tab.is_visible("Estimate")
    weigh_cubes(scene, 12, false)
    expect total(scene) == "$2,155.77"
  })
}

test "a corrected hanging weight changes a locked order's bill" {
  play(() => {
    scene = priced_scene()
    scene.lock()
    side = scene.saved().side
    heavier = Edit.of(side, Side { ..side, hanging: 410 })
    _ = scene.sam.send(Server.shop.correct_side(scene.id, Seen.of(none), heavier))
    expect total(scene) == "$2,199.20"
    _ = scene.sam.send(repricing(scene, 4))
    expect total(scene) == "$2,096.70" and scene.saved().status is :locked
  })
}

test "an order with no charges shows no bill" {
  play(() => {
    scene = Scene()
    if each(false, true) { scene.lock() }
    tab = scene.ann.open_tab("/orders/{scene.id}")
    expect tab.count(css(".bill")) == 0 and not tab.screen().contains("$")
  })
}
