// Scenes in which an order changes under a screen that's already open, before its Lock or Send.
import calls { Edit }
import test_tabs { BrowserTab, css }
import server/scenarios { wait }
import ../share/chart { Fees }
import ./account { signed_in }
import ./bills { at_the_till, record }
import ./main { play }
import ./order_screen { sheet_rows }
import ./orders { Scene }
import ./payments { recorded }
import ./prices { priced_scene, set_fees }
import ./updates { edit_cut }

with scenarios, test_tabs

const lock = "Lock the order"
const send = "Send to the butcher"

fn ann_adds_stew_meat(scene: Scene) {
  scene.ann.send(scene.choosing("Stew meat"))
  _ = scene.ann.send(Server.orders.send(scene.id, scene.seen(), Edit.of("", "No liver")))
}

fn reword_short_ribs(description: Str) {
  edit_cut(signed_in("admin"), "Short ribs", it => { it.description = description })
  wait(5s)
}

fn says_it_has_changed(tab: BrowserTab) -> Bool { tab.has_text(css("body"), "has changed since") }

type Meanwhile = slow_payment | offline_payment | late_update

test "a lock is stopped once for new cuts and a note, though the butcher has saved something since" {
  set_time_limit(2m)
  play(() => {
    scene = priced_scene()
    tab = at_the_till(scene)
    match each(Meanwhile.all) {
      :slow_payment => {
        tab.set_network(:late_request(2s))
        record(tab, "500")
        ann_adds_stew_meat(scene)
      }
      :offline_payment => {
        tab.set_network(:offline)
        ann_adds_stew_meat(scene)
        wait(10s)
        record(tab, "500")
        tab.set_network(:ok)
      }
      :late_update => {
        ann_adds_stew_meat(scene)
        wait(11m)
        reword_short_ribs("For braising.")
        tab.click("Update this order")
      }
    }

    wait(15s)
    expect recorded(scene) == [500] or scene.saved().history.last()?.step == :chart_updated([])
    tab.click(lock)
    expect scene.saved().status is :sent and says_it_has_changed(tab)
    expect sheet_rows(tab)[0] == "Stew meat 1.0 lb each | 12.4 | 13" and tab.is_visible("No liver")
    tab.click(lock)
    expect scene.saved().status is :locked
  })
}

test "a butcher's own payment and update don't stop their lock" {
  play(() => {
    scene = priced_scene()
    tab = at_the_till(scene)
    record(tab, "500")
    reword_short_ribs("For braising.")
    tab.click("Update this order")
    expect recorded(scene) == [500] and not tab.is_visible("Update this order")
    tab.click(lock)
    expect scene.saved().status is :locked
  })
}

test "a lock isn't stopped by the butcher's own payment that's still being saved" {
  play(() => {
    scene = priced_scene()
    tab = at_the_till(scene)
    tab.set_network(:late_request(2s))
    record(tab, "500")
    tab.click(lock)
    wait(15s)
    expect recorded(scene) == [500] and scene.saved().status is :locked
  })
}

test "a send is stopped once just if a price rose while a choice was being saved" {
  play(() => {
    (scene, is_raised) = (priced_scene(), each(true, false))
    set_fees(scene.sam, Fees { cutting: 2, slaughter: 60 })
    tab = scene.ann.open_tab("/orders/{scene.id}")
    tab.set_network(:late_request(2s))
    tab.click("Choose Stew meat")
    if is_raised { scene.update() }
    wait(15s)
    tab.click(send)
    if is_raised {
      expect scene.saved().status is :choosing and says_it_has_changed(tab)
      tab.click(send)
    }

    expect scene.saved().status is :sent and scene.chosen() == ["Stew meat", "Cube steaks"]
  })
}
