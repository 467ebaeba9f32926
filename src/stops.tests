// Scenes in which an order changes under a screen that's already open, before its Lock or Send.
import calls { Edit }
import test_tabs { BrowserTab, css }
import server/scenarios { TestClient, wait }
import ../share/chart { Fees }
import ../share/measures { Pounds }
import ../share/sheet { toggle }
import ../share/stops { Screen }
import ./account { signed_in }
import ./helpers/chart_work { edit_cut, set_fees }
import ./helpers/scene { Scene, last_years, this_years }
import ./helpers/tabs { beef_field, correct, record, says_it_has_changed, sheet_rows }
import ./main { play }
import ./orders
import ./shop

with scenarios, test_tabs

const lock = "Lock the order"
const send = "Send to the butcher"

fn ann_adds_stew_meat(scene: Scene) {
  scene.ann.send(scene.choosing("Stew meat"))
  _ = scene.ann.send(Server.orders.send(scene.id, scene.seen(), Edit.of("", "No liver")))
}

fn shown_tab(tab: BrowserTab) -> List<Text> { tab.texts(css("[role=tab][aria-selected=true]")) }

fn reword_short_ribs(description: Str) {
  edit_cut(signed_in("admin"), "Short ribs", it => { it.description = description })
  wait(5s)
}

test "a lock is stopped once if the customer has just changed the order" {
  play(() => {
    scene = Scene()
    tab = scene.sams_tab()
    tab.click("Lock the order")
    scene.ann.send(scene.choosing("Filet"))
    wait(5s)
    tab.click("Lock it")
    expect says_it_has_changed(tab) and scene.saved().status is :choosing
    tab.click("Lock the order")
    tab.click("Lock it")
    expect scene.saved().status is :locked
  })
}

type Meanwhile = slow_payment | offline_payment | late_update

test "a lock is stopped once for new cuts and a note, though the butcher has saved something since" {
  set_time_limit(2m)
  play(() => {
    scene = Scene(:priced)
    tab = scene.at_the_till()
    match each(Meanwhile.all) {
      :slow_payment => {
        tab.set_network(:late_request(2s))
        record(tab, "500")
        ann_adds_stew_meat(scene)
      }
      :offline_payment => {
        tab.set_network(:offline)
        ann_adds_stew_meat(scene)
        wait(10s)
        record(tab, "500")
        tab.set_network(:ok)
      }
      :late_update => {
        ann_adds_stew_meat(scene)
        wait(11m)
        reword_short_ribs("For braising.")
        tab.click("Update this order")
      }
    }

    wait(15s)
    expect scene.recorded() == [500] or scene.saved().history.last()?.step == :chart_updated([])
    tab.click(lock)
    expect scene.saved().status is :sent and says_it_has_changed(tab)
    expect sheet_rows(tab)[0] == "Stew meat 1.0 lb each | 12.4 | 13" and tab.is_visible("No liver")
    tab.click(lock)
    expect scene.saved().status is :locked
  })
}

test "one change stops a butcher's Send and then their Lock, once each" {
  play(() => {
    scene = Scene(:priced)
    tab = scene.sams_tab()
    tab.click("Choose for them")
    scene.ann.send(scene.choosing("Stew meat"))
    wait(5s)
    expect not goes_through(scene, tab, send) and scene.saved().status is :choosing
    expect goes_through(scene, tab, send) and scene.saved().status is :sent
    expect shown_tab(tab) == ["Choose for them"]

    expect not goes_through(scene, tab, lock) and scene.saved().status is :sent
    expect shown_tab(tab) == ["Cut sheet"]
    expect goes_through(scene, tab, lock) and scene.saved().status is :locked
  })
}

test "a butcher's own payment and update don't stop their lock" {
  play(() => {
    scene = Scene(:priced)
    tab = scene.at_the_till()
    record(tab, "500")
    reword_short_ribs("For braising.")
    tab.click("Update this order")
    expect scene.recorded() == [500] and not tab.is_visible("Update this order")
    tab.click(lock)
    expect scene.saved().status is :locked
  })
}

test "a lock isn't stopped by the butcher's own payment that's still being saved" {
  play(() => {
    scene = Scene(:priced)
    tab = scene.at_the_till()
    tab.set_network(:late_request(2s))
    record(tab, "500")
    expect tab.is_disabled(lock)
    wait(15s)
    tab.click(lock)
    expect scene.recorded() == [500] and scene.saved().status is :locked
  })
}

test "a butcher's own cuts from last time, note, lock and unlock stop nothing" {
  play(() => {
    scene = this_years(last_years())
    tab = scene.sams_tab()
    tab.click("Choose for them")
    tab.click("Add the cuts from last time")
    tab.type("Note for the butcher", "By phone")
    for button in [send, lock, "Unlock", send, lock] { expect goes_through(scene, tab, button) }
  })
}

test "a lock is stopped only once for a change that overtakes it, and a double click counts as one" {
  play(() => {
    scene = Scene(:priced)
    tab = scene.at_the_till()
    is_overtaken = each(true, false)
    if is_overtaken {
      tab.set_network(:late_request(2s))
      tab.click(lock)
    }

    ann_adds_stew_meat(scene)
    wait(15s)
    if not is_overtaken { tab.double_click(lock) }
    expect scene.saved().status is :sent and tab.is_visible("No liver")
    expect goes_through(scene, tab, lock)
  })
}

test "a lock that fails in an outage doesn't use up its stop" {
  play(() => {
    scene = Scene(:priced)
    tab = scene.at_the_till()
    play_round(scene, tab, :pay, :during_the_save, () => ann_adds_stew_meat(scene))
    tab.set_network(:offline)
    tab.click(lock)
    wait(1m)
    tab.set_network(:ok)
    wait(15s)
    expect not goes_through(scene, tab, lock) and tab.is_visible("No liver")
    expect goes_through(scene, tab, lock)
  })
}

test "a lock is stopped for the same butcher's choice in another tab" {
  play(() => {
    scene = Scene(:priced)
    (tab, other) = (scene.at_the_till(), scene.sam.open_tab(scene.address(), browser: "phone"))
    other.click("Choose for them")
    play_round(scene, tab, :pay, :during_the_save, () => other.click("Choose Stew meat"))
    expect not goes_through(scene, tab, lock) and says_it_has_changed(tab)
    expect goes_through(scene, tab, lock)
  })
}

test "a customer can't pass an amendment off as the butcher's, even with the id of his screen" {
  play(() => {
    scene = Scene(:priced)
    screen = Screen { id: "till", since: scene.saved().revision }
    for (client, size) in [(copy scene.ann, 2), (copy scene.sam, 3)] {
      client.send(Server.orders.change(scene.id, :repack_ground(Pounds(size)), screen.id))
    }

    expect scene.sam.send(Server.shop.lock(scene.id, scene.seen(), screen)) fails e
      and e.code == "changed_elsewhere"
  })
}

test "a send is stopped once just if a price rose while a choice was being saved" {
  play(() => {
    (scene, is_raised) = (Scene(:priced), each(true, false))
    set_fees(scene.sam, Fees { cutting: 2, slaughter: 60 })
    tab = scene.anns_tab()
    tab.set_network(:late_request(2s))
    tab.click("Choose Stew meat")
    if is_raised { scene.update() }
    wait(15s)
    tab.click(send)
    if is_raised {
      expect scene.saved().status is :choosing and says_it_has_changed(tab)
      tab.click(send)
    }

    expect scene.saved().status is :sent and scene.chosen() == ["Stew meat", "Cube steaks"]
  })
}

// ## Whatever happens in between

// What's done away from the screen. `own_phone` is the same person, on another screen.
type Elsewhere = cut | packing | there_and_back | note | fee | beef_price | own_phone

fn change_elsewhere(scene: Scene, other: TestClient, same: TestClient, what: Elsewhere) {
  (id, shown) = (scene.id, scene.saved())
  size = shown.sheet.ground_package
  match what {
    :cut => other.send(Server.orders.change(id, toggle(shown.sheet, "osso-buco")))
    :packing => other.send(Server.orders.change(id, :repack_ground(size + 1)))
    :there_and_back => for to in [size + 1, size] {
      other.send(Server.orders.change(id, :repack_ground(to)))
    }
    :note => {
      _ = other.send(Server.orders.send(id, scene.seen(), Edit.of(shown.note, shown.note + "!")))
    }
    :fee => {
      set_fees(scene.sam, Fees { cutting: shown.sheet.chart.fees.cutting + 1, slaughter: 60 })
      signed_in("admin").send(Server.shop.update_chart(id, scene.warning()))
    }
    :beef_price => {
      _ = signed_in("admin").send(scene.repricing(shown.side.beef_price + 1))
    }
    :own_phone => same.send(Server.orders.change(id, :repack_ground(size + 1)))
  }
}

// What's done on the screen. A customer only ever chooses.
type Here = choose | pay | update | raise_the_beef

fn act_here(scene: Scene, tab: BrowserTab, what: Here) {
  match what {
    :choose => tab.click("Choose Stew meat")
    :pay => {
      tab.click("Bill")
      record(tab, "5")
    }
    :update => if tab.is_visible("Update this order") { tab.click("Update this order") }
    :raise_the_beef => correct(tab, beef_field, "{scene.saved().side.beef_price + 2}")
  }
}

// When the change elsewhere comes.
type Timing = during_the_save | while_offline | just_before | long_before
type Rounds = List<(Here, Elsewhere?, Timing)> where 1 <= it.size <= 3

fn play_round(scene: Scene, tab: BrowserTab, here: Here, timing: Timing, elsewhere: fn()) {
  if timing is :while_offline { tab.set_network(:offline) }
  if timing is not :during_the_save { elsewhere() }
  wait(if timing is :long_before { 11m } else { 5s })
  if timing is :during_the_save { tab.set_network(:late_request(2s), optional: true) }
  act_here(scene, tab, here)
  if timing is :during_the_save { elsewhere() }
  tab.set_network(:ok)
  wait(15s)
  if tab.count(css("dialog")) > 0 { tab.click("Cancel") }  // That correction was stopped.
}

// Returns whether this press took effect.
fn goes_through(scene: Scene, tab: BrowserTab, button: Str) -> Bool {
  before = scene.saved().revision
  tab.click(button)
  if tab.count(css("dialog")) > 0 { tab.click("Lock it") }
  wait(5s)
  scene.saved().revision > before
}

test "whatever a butcher does meanwhile, a lock is stopped once just for a change elsewhere" (
  rounds: Rounds,
) {
  set_time_limit(5m)
  play(() => {
    scene = Scene(:priced)
    tab = scene.sams_tab()
    for (here, elsewhere, timing) in rounds {
      if here is :update {
        edit_cut(scene.sam, "Cube steaks", it => { it.extra += 1 })
      }

      wait(5s)
      tab.click("Choose for them")
      play_round(scene, tab, here, timing, () => if elsewhere is some(what) {
        change_elsewhere(scene, scene.ann, scene.sam, what)
      })
    }

    if rounds.any(it => it.1 is not none) {
      expect not goes_through(scene, tab, lock) and says_it_has_changed(tab)
      expect shown_tab(tab) == ["Cut sheet"]
    }

    expect goes_through(scene, tab, lock) and scene.saved().status is :locked
  })
}

test "whatever happens meanwhile, a send is stopped once just for a change elsewhere" (
  rounds: Rounds,
  is_reopened: Bool,
) {
  set_time_limit(5m)
  play(() => {
    scene = Scene(:priced)
    tab = scene.anns_tab()
    for (_, elsewhere, timing) in rounds {
      play_round(scene, tab, :choose, timing, () => if elsewhere is some(what) {
        change_elsewhere(scene, scene.sam, scene.ann, what)
      })
    }

    // This takes the Send button away, and brings a new one.
    if is_reopened {
      scene.lock()
      wait(5s)
      scene.unlock()
      wait(5s)
    }

    tab.type("Note for the butcher", "Thank you")
    if rounds.any(it => it.1 is not none) {
      expect not goes_through(scene, tab, send) and says_it_has_changed(tab)
    }

    expect goes_through(scene, tab, send) and scene.saved().status is :sent
  })
}
