// Scenes in which a butcher enters the real weights.
import test_tabs { css }
import server/scenarios { wait }
import ../share/weights { Weighed }
import ./account { signed_in }
import ./helpers/scene { Scene }
import ./helpers/tabs { enter_weight, sheet_rows }
import ./main { play }

with scenarios, test_tabs

fn locked_scene() -> Scene {
  scene = Scene()
  scene.ann.send(scene.choosing("T-bone"))
  scene.lock()
  scene
}

test "a butcher enters the real weights, and the customer sees them once they're all in" {
  play(() => {
    scene = locked_scene()
    (tab, ann) = (scene.sams_tab(), scene.anns_tab())
    tab.click("Real weights")
    expect tab.is_visible("1 inch, 2 per package. Expect 18.6 lb in 8 packages.")
    enter_weight(tab, "T-bone", "19.4", "9")
    tab.click("Save and mark ready")
    expect tab.has_text(css("form"), "needs pounds and packages on every line")
    tab.click("Save")
    wait(5s)
    expect sheet_rows(ann)[0] == "T-bone 1 inch, 2 per package | 18.6 | 8"

    enter_weight(tab, "Ground beef", "2210", "220")
    tab.click("Save and mark ready")
    expect tab.is_visible("Enter a weight from 0 to 1,500 pounds.")
    tab.type("Pounds of Ground beef", "221")
    expect tab.is_visible("240.4 lb entered, of 248.3 lb expected")
    tab.click("Save and mark ready")
    wait(5s)
    expect ann.is_visible("Your beef is cut, weighed and ready to pick up.")
    expect sheet_rows(ann) == [
      "T-bone 1 inch, 2 per package | 18.6 | 19.4 | 9",
      "Ground beef 1.0 lb each | 229.7 | 221.0 | 220",
      "Total | 248.3 | 240.4 | 229",
    ]
  })
}

test "weights that aren't saved yet survive a look at the cut sheet, and a reload" {
  play(() => {
    scene = locked_scene()
    tab = scene.sams_tab()
    tab.click("Real weights")
    enter_weight(tab, "T-bone", "19.4", "9")
    tab.click("Cut sheet")
    tab.click("Real weights")
    expect tab.value("Pounds of T-bone") == "19.4"
    tab.reload()
    tab.click("Real weights")
    expect tab.value("Packages of T-bone") == "9"
  })
}

test "two butchers weigh different lines at once, and both are kept" {
  play(() => {
    scene = locked_scene()
    (saw, grinder) = (scene.sams_tab(), signed_in("admin").open_tab(scene.address()))
    saw.click("Real weights")
    grinder.click("Real weights")
    enter_weight(saw, "T-bone", "19.4", "9")
    enter_weight(grinder, "Ground beef", "221", "220")
    saw.click("Save")
    wait(5s)

    // The first press only points out the other butcher's figures.
    grinder.click("Save and mark ready")
    expect scene.saved().status is :locked and grinder.value("Pounds of T-bone") == "19.4"
    grinder.click("Save and mark ready")
    expect scene.saved().weights.map(entry => entry.packages else 0) == [9, 220]
  })
}

test "a line can't be meat in no packages, or packages of no meat" {
  play(() => {
    scene = Scene(:standard)
    scene.ann.send(scene.choosing("Chuck roasts"))
    scene.lock()
    (blank, tab) = (scene.saved(), scene.sams_tab())
    tab.click("Real weights")
    enter_weight(tab, "Ground beef", "221", "220")
    for (pounds, packages, button) in [("19", "0", "Save and mark ready"), ("0", "4", "Save")] {
      enter_weight(tab, "Chuck roasts", pounds, packages)
      tab.click(button)
      expect tab.has_text(css("form"), "both be zero, or neither. Check Chuck roasts.")
      expect scene.saved() == blank
    }

    enter_weight(tab, "Chuck roasts", "0", "0")
    tab.click("Save")
    expect scene.saved().weights[0] == Weighed { id: "chuck-roasts", pounds: 0, packages: 0 }

    enter_weight(tab, "Chuck roasts", "19", "")
    tab.click("Save")
    expect scene.saved().weights[0] == Weighed { id: "chuck-roasts", pounds: 19 }
    tab.click("Save and mark ready")
    expect tab.has_text(css("form"), "needs pounds and packages on every line")
    expect scene.saved().status is :locked
  })
}
