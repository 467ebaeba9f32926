// Scenes that call the server directly, as anyone could.
import server/scenarios { TestClient, anonymous }
import ./account { joined, signed_in }
import ./charts { enter_small_chart }
import ./main { play }
import ./order { side_tagged }
import ./people { id_of, invited }
import ./shop

with scenarios

// Returns the order's id. Its side has 248.3 usable pounds.
pub fn open_for(butcher: TestClient, customer: Str, tag: Str = "41") -> Text {
  butcher.send(Server.shop.open(id_of(butcher, customer), side_tagged(tag)))
}

// Sam the butcher has entered the small chart, and opened an order for Ann.
pub data Scene { sam: TestClient, ann: TestClient, id: Text }

pub fn Scene.new() -> Scene {
  ((sam, _), ann) = (invited("sam", :butcher), joined("ann"))
  enter_small_chart(sam)
  id = open_for(sam, "ann")
  Scene { sam, ann, id }
}

pub fn Scene.saved(self) -> OrderView { @sam.send(Server.orders.one(@id)) }

test "a customer sees only their own orders, and a butcher sees anyone's" {
  play(() => {
    (scene, bo) = (Scene(), joined("bo"))
    Scene { sam, ann, id } = scene
    (_, second) = (open_for(sam, "bo", tag: "42"), open_for(sam, "ann", tag: "43"))
    expect ann.send(Server.orders.mine()).map(it => it.id) == [second, id]
    expect scene.saved().customer == "ann"
    expect bo.send(Server.orders.one(each(id, "no-such-order"))) fails e
      and e.message == "There's no such order. It may have been canceled."
    expect anonymous().send(Server.orders.one(id)) fails e and e.kind is :signed_out
  })
}

test "an order needs a chart, a customer and a butcher to open it" {
  play(() => {
    (admin, (ann, ann_id)) = (signed_in("admin"), invited("ann"))
    opening = Server.shop.open(ann_id, side_tagged("41"))
    expect admin.send(opening) fails e and e.message.contains("Put some cuts on the chart")
    enter_small_chart(admin)
    expect ann.send(opening) fails e and e.kind is :forbidden
    expect admin.send(Server.shop.open("nobody", side_tagged("41"))) fails e
      and e.field == "customer_id"
    admin.send(Server.people.set_disabled(ann_id, true))
    expect admin.send(opening) fails e and e.field == "customer_id"
  })
}

test "a side isn't promised twice, however its tag is typed" {
  play(() => {
    (sam, (_, bo_id)) = (Scene().sam, invited("bo"))
    same = Side { ..side_tagged("41 "), farm: "hill farm" }
    expect sam.send(Server.shop.open(bo_id, same)) fails e
      and e.message == "The left side of that animal is already promised to ann."
    _ = sam.send(Server.shop.open(bo_id, Side { ..same, half: :right }))
    _ = sam.send(Server.shop.open(bo_id, Side { ..same, farm: "Dale Farm" }))
  })
}
