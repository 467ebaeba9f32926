// Scenes in which Ann reads her bill and her receipt.
import calls { Edit, Seen }
import test_tabs { css }
import server/scenarios { wait }
import ../share/side { Side }
import ./account { joined, signed_in }
import ./helpers/scene { Scene }
import ./helpers/tabs { balance, charges, payment_rows }
import ./main { play }
import ./shop

with scenarios, test_tabs

test "the bill shows its working, and follows each choice before that's saved" {
  play(() => {
    scene = Scene(:priced)
    tab = scene.anns_tab()
    for_the_side: List<Text> = [
      "Beef 401.3 lb × $4.25 | $1,705.53",
      "Cutting and wrapping 401.3 lb × $0.95 | $381.24",
      "Slaughter 1 side × $60.00 | $60.00",
    ]

    expect charges(tab)
      == for_the_side + ["Cube steaks 9.4 lb × $0.75 extra | $7.05", "Total | $2,153.82"]
    expect tab.is_visible("Estimate")
      and tab.texts(css(".running-total")) == ["Estimated total $2,153.82"]

    tab.set_network(:late_request(2s))
    tab.click("Swap to Rump roasts")
    for _ in 0..2 {
      expect charges(tab) == for_the_side + ["Total | $2,146.77"]
      expect tab.texts(css(".running-total")) == ["Estimated total $2,146.77"]
      wait(15s)
    }

    sam = scene.sams_tab()
    sam.click("Bill")
    expect charges(sam) == charges(tab)
  })
}

test "an extra goes by real pounds once the order is ready, and follows their correction" {
  play(() => {
    scene = Scene(:priced)
    scene.lock()
    scene.weigh_cubes(10.3, false)
    tab = scene.anns_tab()
    expect charges(tab)[3..] == ["Cube steaks 9.4 lb × $0.75 extra | $7.05", "Total | $2,153.82"]
    expect tab.is_visible("Estimate")

    scene.weigh_cubes(10.3, true)
    wait(5s)
    expect charges(tab)[3..] == ["Cube steaks 10.3 lb × $0.75 extra | $7.73", "Total | $2,154.50"]
    expect not tab.is_visible("Estimate")
    scene.weigh_cubes(12, false)
    expect scene.total() == "$2,155.77"
  })
}

test "a corrected hanging weight changes a locked order's bill" {
  play(() => {
    scene = Scene(:priced)
    scene.lock()
    side = scene.saved().side
    heavier = Edit.of(side, Side { ..side, hanging: 410 })
    _ = scene.sam.send(Server.shop.correct_side(scene.id, Seen.of(none), heavier))
    expect scene.total() == "$2,199.20"
    _ = scene.sam.send(scene.repricing(4))
    expect scene.total() == "$2,096.70" and scene.saved().status is :locked
  })
}

test "an order with no charges shows no bill" {
  play(() => {
    scene = Scene()
    if each(false, true) { scene.lock() }
    tab = scene.anns_tab()
    expect tab.count(css(".bill")) == 0 and not tab.screen().contains("$")
  })
}

// ## The receipt

test "the receipt has the bill and every entry, and is only for its customer and the butchers" {
  play(() => {
    scene = Scene(:priced)
    scene.sam.send(scene.paying(500))
    scene.lock()
    scene.weigh_cubes(10.3, true)
    tab = scene.anns_tab()
    expect balance(tab) == "Owed $1,654.50" and not tab.is_visible("Record")
    tab.click("Receipt")
    wait(24h)
    signed_in("admin").send(scene.paying(1700))
    wait(5s)
    expect balance(tab) == "In credit $45.50"
    scene.sam.send(scene.refunding(45.5))
    wait(5s)
    expect tab.texts(css("h1")) == ["Receipt for ann"] and tab.count(css(".sheet-table")) == 0
    expect charges(tab).size == 5 and balance(tab) == "Paid in full"
    expect payment_rows(tab) == [
      "Payment Recorded by sam, Mar 1, 2027, 9:00 AM | −$500.00",
      "Payment Recorded by Admin, Mar 2, 2027, 9:00 AM | −$1,700.00",
      "Refund Recorded by sam, Mar 2, 2027, 9:00 AM | $45.50",
    ]

    bo = joined("bo").open_tab(tab.address())
    expect bo.is_visible("There's no such order. It may have been canceled.")
    expect not bo.received_text().contains("1700")
  })
}

test "the cut sheet and the receipt each print without the other, and the bill fits a phone" {
  play(() => {
    scene = Scene(:priced)
    scene.sam.send(scene.paying(99_999.99, memo: "W".repeat(60)))
    scene.lock()
    tab = scene.anns_tab()
    tab.resize(390, 800)
    expect not tab.overflows_horizontally(css(".charges"))
      and not tab.overflows_horizontally(css(".payments"))

    tab.set_printing(true)
    expect tab.screen().contains("Ground beef") and not tab.screen().contains("$")
    tab.visit("/orders/{scene.id}/receipt")
    expect tab.is_visible("In credit $97,846.17") and tab.is_visible("Estimate")
    expect not tab.screen().contains("Ground beef") and not tab.is_visible("Print")
  })
}

test "the receipt's balance ends where its amounts do, on any screen and in print" {
  set_time_limit(2m)
  play(() => {
    scene = Scene(:priced)
    for call in [scene.paying(500), scene.refunding(20)] { scene.sam.send(call) }
    tab = scene.anns_receipt()
    for (width, is_printing) in [(1280, false), (390, false), (1280, true), (390, true)] {
      tab.resize(width, 800)
      tab.set_printing(is_printing)
      edges = tab.bounding_boxes(css(".amount")).map(box => (box.x + box.width).round())
      expect edges.size == 8 and edges.all(edge => edge == edges[0])
    }
  })
}

test "a receipt that's longer than the window prints every entry" {
  set_time_limit(2m)
  play(() => {
    scene = Scene()
    for _ in 0..120 { scene.sam.send(scene.paying(1)) }
    tab = scene.anns_receipt()
    tab.resize(800, 600)
    tab.set_printing(true)
    expect payment_rows(tab).size == 120 and balance(tab) == "In credit $120.00"
  })
}
