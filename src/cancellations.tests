// Scenes in which a butcher cancels an order.
import test_tabs
import server/scenarios { wait }
import ./helpers/letters { after_the_mail, letters_since }
import ./helpers/scene { Scene }
import ./main { play }
import ./orders

with scenarios, test_tabs

test "a canceled order goes from both screens" {
  play(() => {
    scene = Scene()
    (tab, ann) = (scene.sams_tab(), scene.anns_tab())
    tab.click("More")
    tab.click("Cancel the order…")
    tab.click("Cancel the order")
    wait(5s)
    expect tab.address() == "/" and tab.is_visible("There are no orders here.")
    expect ann.is_visible("There's no such order. It may have been canceled.")
  })
}

test "an order isn't canceled until everything paid has been refunded" {
  play(() => {
    scene = Scene(:priced)
    Scene { sam, ann, id } = scene
    sam.send(scene.paying(500))
    since = after_the_mail()
    expect sam.send(scene.canceling()) fails e
      and e.message == "Refund the $500.00 that's been paid before you cancel this order."
    expect sam.send(scene.refunding(500.01)) fails e
      and e.message == "There's only $500.00 to refund."

    sam.send(scene.refunding(499.99))
    expect sam.send(scene.canceling()) fails e and e.message.contains("$0.01")
    expect sam.send(scene.refunding(0.02)) fails e and e.message == "There's only $0.01 to refund."
    expect letters_since(since) == 0

    sam.send(scene.refunding(0.01))
    sam.send(scene.canceling())
    expect letters_since(since) == 1
    expect ann.send(Server.orders.one(id)) fails e and e.kind is :not_found
  })
}
