// Scenes on the butcher's list of orders. Its balances are in balances.tests.
import test_tabs { css }
import server/scenarios { wait }
import ./account { signed_in }
import ./helpers/scene { Scene, open_for }
import ./helpers/tabs { board_rows }
import ./main { play }

with scenarios, test_tabs

test "a new shop is sent to its chart first" {
  play(() => {
    tab = signed_in("admin").open_tab("/")
    expect tab.is_disabled("Open an order") and tab.is_visible("There are no orders here.")
    tab.click("set up your chart")
    expect tab.address() == "/chart"
  })
}

test "the board counts the orders at each step, and marks those that are late" {
  play(() => {
    scene = Scene()
    for tag in ["42", "43"] { _ = open_for(scene.sam, "ann", tag: tag) }
    scene.ann.send(scene.choosing("T-bone"))
    scene.lock()
    wait(11 * 24h)
    tab = scene.sam.open_tab("/")
    expect tab.texts(css(".stats dd")) == ["2", "0", "1", "0", "$0.00"]
      and not tab.is_visible("Late")
    tab.close()

    wait(24h)
    expect board_rows(scene.sam.open_tab("/"))[0]
      == "ann | Hill Farm 41, left | Mar 12, 2027 Late | Locked | 1 | 248.3 | "
    _ = scene.sam.send(scene.finishing())
    expect board_rows(scene.sam.open_tab("/"))[0]
      == "ann | Hill Farm 41, left | Mar 12, 2027 | Ready | 1 | 248.3 | "
  })
}

test "an order that's picked up leaves the board, and a mistaken pickup can be undone" {
  play(() => {
    scene = Scene()
    scene.ann.send(scene.choosing("T-bone"))
    scene.make_ready()
    tab = scene.sams_tab()
    tab.click("Mark as picked up")
    tab.click("Orders")
    expect tab.texts(css(".stats dd")) == ["0", "0", "0", "0", "$0.00"]
      and tab.is_visible("There are no orders here.")
    tab.click("Picked up")
    expect board_rows(tab) == ["ann | Hill Farm 41, left | Mar 12, 2027 | Picked up | 1 | 248.3 | "]
    tab.click("ann")
    tab.click("Undo the pickup")
    tab.click("Orders")
    expect tab.texts(css(".stats dd")) == ["0", "0", "0", "1", "$0.00"]
  })
}
