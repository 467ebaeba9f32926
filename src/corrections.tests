// Scenes in which a butcher mends an order.
import calls { Seen }
import test_tabs { css }
import server/scenarios { wait }
import ../share/chart_details { CutDetails }
import ./charts { cut_named }
import ./main { play }
import ./order_screen { sheet_rows }
import ./orders { Scene }

with scenarios, test_tabs

test "a corrected weight changes the customer's estimate" {
  play(() => {
    scene = Scene()
    scene.ann.send(scene.choosing("T-bone"))
    (tab, ann) =
      (scene.sam.open_tab("/orders/{scene.id}"), scene.ann.open_tab("/orders/{scene.id}"))
    tab.click("More")
    tab.click("Correct the side…")
    tab.type("Hanging weight (lb)", "500")
    tab.click("Save")
    wait(5s)
    expect sheet_rows(ann) == [
      "T-bone 1 inch, 2 per package | 23.2 | 10",
      "Ground beef 1.0 lb each | 286.8 | 287",
      "Total | 310.0 | 297",
    ]
  })
}

test "an order keeps its chart until it's updated, and then the customer is told what went" {
  play(() => {
    scene = Scene()
    for name in ["Filet", "Strip"] { scene.ann.send(scene.choosing(name)) }
    (tab, ann) =
      (scene.sam.open_tab("/orders/{scene.id}"), scene.ann.open_tab("/orders/{scene.id}"))
    expect not tab.is_visible("Update this order")
    filet = cut_named(scene.sam, "Filet")
    scene.sam.send(Server.charts.remove_cut(filet.id, Seen.of(CutDetails(filet))))
    wait(5s)
    expect ann.texts(css(".chosen h3")) == ["Strip", "Filet"]
    expect tab.has_text(css(".alert"), "Updating it takes off Filet.")

    tab.click("Update this order")
    wait(5s)
    expect ann.texts(css(".chosen h3")) == ["Strip"] and not tab.is_visible("Update this order")
    expect ann.is_visible("The butcher's chart has changed, which took Filet off this order.")

    // The order changed while it was on her screen, so her first press only tells her that.
    ann.click("Send to the butcher")
    expect ann.has_text(css("form"), "has changed since") and scene.saved().status is :choosing
    ann.click("Send to the butcher")
    expect ann.count(css(".alert")) == 0
  })
}

test "a canceled order goes from both screens" {
  play(() => {
    scene = Scene()
    (tab, ann) =
      (scene.sam.open_tab("/orders/{scene.id}"), scene.ann.open_tab("/orders/{scene.id}"))
    tab.click("More")
    tab.click("Cancel the order…")
    tab.click("Cancel the order")
    wait(5s)
    expect tab.address() == "/" and tab.is_visible("There are no orders here.")
    expect ann.is_visible("There's no such order. It may have been canceled.")
  })
}
