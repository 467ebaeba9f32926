// Scenes with cuts that a side has just one of.
import test_tabs { css }
import server/scenarios
import ./main { play }
import ./order_screen { sheet_rows }
import ./orders { Scene }

with scenarios, test_tabs

test "a cut that's one piece is in one package, with no packing to choose" {
  play(() => {
    scene = Scene.standard(hanging: 460)
    for name in ["Whole brisket", "Whole tenderloin", "Tri-tip", "Flank steak"] {
      scene.ann.send(scene.choosing(name))
    }

    tab = scene.ann.open_tab("/orders/{scene.id}")
    expect sheet_rows(tab) == [
      "Whole tenderloin Whole | 5.1 | 1",
      "Tri-tip Whole | 3.1 | 1",
      "Whole brisket Whole | 12.5 | 1",
      "Flank steak Whole | 2.2 | 1",
      "Ground beef 1.0 lb each | 262.3 | 263",
      "Total | 285.2 | 267",
    ]

    expect tab.texts(css(".chosen .yield"))[2] == "About 12.5 lb in 1 package"
    expect tab.texts(css(".chosen .packing")) == ["Whole", "Whole", "Whole", "Whole"]
    expect tab.count(css(".chosen select")) == 0

    // They're among the other cuts, so the groups still add up.
    expect tab.texts(css(".totals dd:last-child"))
      == ["0.0 lb", "0.0 lb", "22.9 lb", "262.3 lb", "285.2 lb"]

    scene.lock()
    butcher = scene.sam.open_tab("/orders/{scene.id}")
    butcher.click("Real weights")
    expect butcher.is_visible("Whole. Expect 12.5 lb in 1 package.")
  })
}
