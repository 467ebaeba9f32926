// Scenes on an order's screen. Ann's side has 248.3 usable pounds, and is to be cut on March 12.
import test_tabs { css }
import server/scenarios { becomes_true, wait }
import ./account { joined }
import ./helpers/scene { Scene, open_for }
import ./helpers/tabs { drawn, sheet_rows }
import ./main { play }
import ./shop

with scenarios, test_tabs

test "a customer fills in their order and sends it" {
  set_time_limit(2m)
  play(() => {
    scene = Scene()
    tab = scene.ann.open_tab("/")
    expect tab.is_visible("Left side of tag 41, from Hill Farm")
    tab.click("Choose your cuts")
    expect tab.texts(css(".facts dd")) == ["400.6 lb", "248.3 lb", "Mar 12, 2027"]
    expect sheet_rows(tab) == ["Ground beef 1.0 lb each | 248.3 | 249", "Total | 248.3 | 249"]

    for name in ["T-bone", "Pot roast"] { tab.click("Choose {name}") }
    tab.type("T-bone per package", "4")
    tab.type("Package size of ground beef", "2.0")
    tab.reload()
    expect sheet_rows(tab) == [
      "Pot roast 3.0 lb each | 37.2 | 13",
      "T-bone 1 inch, 4 per package | 18.6 | 4",
      "Ground beef 2.0 lb each | 192.5 | 97",
      "Total | 248.3 | 114",
    ]

    tab.click("Swap to Filet")
    tab.type("Note for the butcher", "Bones for the dog")
    tab.click("Send to the butcher")
    expect tab.is_disabled("Sent to the butcher")
      and tab.texts(css("[aria-current=step]")) == ["Sent"]
    expect scene.saved().note == "Bones for the dog" and scene.chosen() == ["Pot roast", "Filet"]

    tab.click("Orders")
    expect tab.is_visible("248.3 usable pounds, and 2 cuts chosen")
    expect drawn(tab, "kept") == ["Shoulder", "Tenderloin"]
  })
}

test "a choice from an old screen is refused once the order is locked" {
  play(() => {
    scene = Scene()
    tab = scene.anns_tab()
    tab.click("Choose Strip")

    // Her page would take the picker away on hearing of the lock, so the lock overtakes her click.
    tab.set_network(:late_request(2s))
    tab.click("Swap to T-bone")
    expect tab.texts(css(".chosen h3")) == ["T-bone"] and tab.is_disabled("Send to the butcher")
    scene.lock()
    wait(15s)
    expect tab.is_visible("The butcher has locked this order, so that change wasn't saved.")
    expect tab.count(css(".cut")) == 0 and scene.chosen() == ["Strip"]
    expect sheet_rows(tab)[0] == "Strip 1 inch, 2 per package | 11.1 | 7"
    expect tab.texts(css(".history li"))[0].starts_with("sam locked it")
  })
}

test "a note that a lock cuts short isn't saved, but can still be read" {
  play(() => {
    scene = Scene()
    tab = scene.anns_tab()
    tab.type("Note for the butcher", "Keep the oxtail")
    tab.set_network(:late_request(2s))
    tab.click("Send to the butcher")
    scene.lock()
    wait(15s)
    expect tab.has_text(
      css("body"),
      "The butcher has locked this order, so that change wasn't saved.",
    )
    expect scene.saved().note == "" and tab.screen().contains("Keep the oxtail")
  })
}

test "a choice on one device doesn't silently undo one from another" {
  play(() => {
    scene = Scene()
    (laptop, phone) = (scene.anns_tab(), scene.ann.open_tab(scene.address(), browser: "phone"))
    phone.set_network(:late_request(2s))
    phone.click("Choose Filet")
    laptop.click("Choose T-bone")
    wait(15s)
    expect phone.is_visible("Filet can't be added, since the same meat is now going to T-bone.")
    expect phone.texts(css(".chosen h3")) == ["T-bone"]
  })
}

test "quick choices are all saved, in order, whatever the network does" {
  set_time_limit(2m)
  play(() => {
    scene = Scene()
    tab = scene.anns_tab()
    tab.set_network(each(:lost_request(1), :lost_reply(1), :repeat(5s)))
    tab.click("Choose T-bone")
    tab.click("Swap to Strip")
    tab.type("Thickness of Strip", "two")
    tab.type("Strip per package", "1")
    wait(45s)
    tab.click("Send to the butcher")
    wait(45s)
    expect scene.chosen() == ["Strip"]
      and scene.saved().sheet.choices[0].packing == :steaks(:two, 1)
    expect scene.saved().status is :sent
  })
}

test "a choice that's still being saved doesn't show on another order" {
  play(() => {
    scene = Scene()
    other = open_for(scene.sam, "ann", tag: "42")
    tab = scene.anns_tab()
    tab.set_network(each(:late_request(10s), :lost_request(2)), only: "/_calls/orders/change")
    tab.click("Choose T-bone")
    tab.click("Orders")

    // The page stays on this order until the choice has been saved.
    expect tab.is_visible("Saving…") and scene.chosen().is_empty()
    expect becomes_true(30s, () => tab.count(css("a[href='/orders/{other}']")) > 0)
    expect scene.chosen() == ["T-bone"]
    tab.click(css("a[href='/orders/{other}']"))
    expect tab.is_visible("Choose T-bone") and tab.count(css(".chosen")) == 0
    wait(15s)
    expect scene.chosen() == ["T-bone"] and tab.count(css(".chosen")) == 0
  })
}

test "a choice that can't be saved is taken back" {
  play(() => {
    scene = Scene()
    tab = scene.anns_tab()
    tab.set_network(:offline)
    tab.click("Choose T-bone")
    expect tab.is_visible("Saving…")
    expect becomes_true(1m, () => tab.count(css(".chosen")) == 0)
    expect tab.has_text(css("body"), "The server can't be reached")
  })
}

test "an order stays open when its cutting day has passed" {
  play(() => {
    scene = Scene()
    wait(12 * 24h)
    tab = scene.anns_tab()
    expect tab.is_visible("This was due to be cut on Mar 12, so please send your choices soon.")
    tab.click("Choose T-bone")
    expect scene.chosen() == ["T-bone"]
  })
}

test "nothing on a weighed order is cut off on a phone" {
  play(() => {
    scene = Scene()
    scene.ann.send(scene.choosing("T-bone"))
    scene.make_ready()
    tab = scene.anns_tab()
    tab.resize(390, 800)
    expect not tab.overflows_horizontally(css(".sheet-table"))
  })
}

test "another customer has nothing to see, even with the address" {
  play(() => {
    (scene, tab) = (Scene(), joined("bo").open_tab("/"))
    expect tab.is_visible("Try the cuts meanwhile")
    tab.visit(scene.address())
    expect tab.is_visible("There's no such order. It may have been canceled.")
    expect not tab.received_text().contains("Hill Farm")
  })
}

// ## As a butcher has it

test "a butcher takes an order by phone, locks it, and unlocks it" {
  play(() => {
    scene = Scene()
    (tab, ann) = (scene.sam.open_tab("/"), scene.anns_tab())
    tab.click("ann")
    tab.click("Choose for them")
    tab.click("Choose T-bone")
    tab.click("Lock the order")
    expect tab.has_text(css("dialog"), "ann hasn't sent it yet")
    tab.click("Lock it")
    wait(5s)
    expect sheet_rows(tab)[0] == "T-bone 1 inch, 2 per package | 18.6 | 8"
    expect sheet_rows(ann) == sheet_rows(tab) and not ann.is_visible("Choose T-bone")
    expect ann.texts(css(".history li"))[1].starts_with("sam changed the cuts")

    tab.click("Unlock")
    wait(5s)
    expect ann.is_visible("Choose T-bone") and not ann.is_visible("Lock the order")
  })
}

test "an order's page shows the address after an outage too, and only to a butcher" {
  play(() => {
    scene = Scene()
    tab = scene.sam.open_tab("/")
    tab.set_network(:lost_request(100), only: "/_calls/shop/customer_address")
    tab.click("ann")
    wait(1m)
    expect not tab.is_visible("ann@example.com")
    tab.set_network(:ok)
    wait(15s)
    expect tab.is_visible("ann@example.com")
    expect joined("bo").send(Server.shop.customer_address(scene.id)) fails e
      and e.kind is :forbidden
  })
}
