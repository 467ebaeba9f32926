// Scenes in which the cuts from last time are added, by calling the server directly.
import calls { Edit, ExportCall, Seen }
import time
import server/scenarios { TestClient, anonymous }
import ../share/additions { Additions }
import ../share/chart { Fees }
import ../share/terms { Side }
import ./account { joined }
import ./balances { make_ready }
import ./charts
import ./helpers/chart_work { edit_cut, set_fees }
import ./helpers/letters { after_the_mail, letters_since }
import ./main { play }
import ./order { side_tagged }
import ./orders { LastTime, Scene }
import ./payments { paying }
import ./people { id_of, invited }
import ./shop
import ./updates { send_with }

with scenarios

// An open order with these cuts, which a butcher has chosen for the customer.
pub fn order_of(scene: Scene, customer: Str, tag: Str, day: Str, cut_names: [Str]) -> Scene {
  side = Side { ..side_tagged(tag), cut_on: time.Date.parse(day) else panic("that's a date") }
  made = Scene { ..scene, id: scene.sam.send(Server.shop.open(id_of(scene.sam, customer), side)) }
  for name in cut_names { made.sam.send(made.choosing(name)) }
  made
}

// Ann's picked-up order, from which the ticket's cases start.
pub fn last_years() -> Scene {
  ((sam, _), ann) = (invited("sam", :butcher), joined("ann"))
  sam.send(Server.charts.load_standard())
  edit_cut(sam, "Cube steaks", it => { it.extra = 0.5 })
  cut_names = ["Chuck roasts", "T-bone steaks", "Cube steaks"]
  earlier = order_of(Scene { sam, ann, id: "" }, "ann", "41", "2026-03-12", cut_names)
  ann.send(Server.orders.change(earlier.id, :repack("chuck-roasts", :by_weight(4))))
  ann.send(Server.orders.change(earlier.id, :repack("t-bone-steaks", :steaks(:one_and_a_half, 2))))
  ann.send(Server.orders.change(earlier.id, :repack_ground(2)))
  _ = ann.send(Server.orders.send(earlier.id, earlier.seen(), Edit.of("", "Last year's note")))
  sam.send(paying(earlier, 5))
  make_ready(earlier)
  sam.send(Server.shop.collect(earlier.id, earlier.seen()))

  set_fees(sam, Fees { cutting: 0.95, slaughter: 60 })
  edit_cut(sam, "Cube steaks", it => { it.extra = 0.75 })
  earlier
}

// Her new order, which has nothing chosen.
pub fn this_years(earlier: Scene) -> Scene {
  side = Side { ..side_tagged("77"), farm: "Dale Farm", hanging: 401.3, beef_price: 4.25 }
  Scene { ..earlier, id: earlier.sam.send(Server.shop.open(id_of(earlier.sam, "ann"), side)) }
}

fn offered(scene: Scene) -> LastTime? { scene.ann.send(Server.orders.last_time(scene.id)) }

pub fn pressing(scene: Scene) -> ExportCall<Additions> {
  Server.orders.add_last_time(scene.id, Seen.of(offered(scene) else panic("there's a last time")))
}

fn added(client: TestClient, press: ExportCall<Additions>) -> List<Text> {
  client.send(press).added.map(cut => Text(cut.name))
}

test "a press brings over just the cuts, unsends the order once, and sends no mail" {
  play(() => {
    earlier = last_years()
    scene = this_years(earlier)
    _ = scene.ann.send(Server.orders.send(scene.id, scene.seen(), Edit.of("", "Soup bones")))
    (was, before, since) = (earlier.saved(), scene.saved(), after_the_mail())
    expect added(scene.ann, pressing(scene)) == ["Chuck roasts", "T-bone steaks", "Cube steaks"]

    after = scene.saved()
    expect after.status is :choosing
      and after.history.map(it => it.step) == [:opened, :sent, :changed]
    expect after.sheet.choices.map(it => it.packing) == was.sheet.choices.map(it => it.packing)
    expect after.sheet.choices.map(it => it.cut.extra) == [0, 0, 0.75]
    expect (after.note, after.side, after.sheet.ground_package) == ("Soup bones", before.side, 1)
    expect after.weights.is_empty() and after.payments.is_empty()

    expect added(scene.ann, pressing(scene)).is_empty() and scene.saved() == after
    expect earlier.saved() == was and letters_since(since) == 0
  })
}

test "the cuts come from this order's own chart, and not the shop's newer one" {
  play(() => {
    scene = this_years(last_years())
    edit_cut(scene.sam, "Cube steaks", it => {
      it.name = "Minute steaks"
      it.extra = 9
    })

    expect added(scene.ann, pressing(scene))[2] == "Cube steaks"
    expect scene.saved().sheet.choices[2].cut.extra == 0.75
  })
}

test "last time goes by the cutting day, and on a tie by which was opened later" {
  play(() => {
    scene = this_years(last_years())
    make_ready(order_of(scene, "ann", "older", "2025-03-12", []))
    expect offered(scene)?.tag == "41"

    // These become ready in the opposite order, and are cut long after the open one.
    first = order_of(scene, "ann", "first", "2099-01-01", [])
    make_ready(order_of(scene, "ann", "second", "2099-01-01", []))
    make_ready(first)
    expect offered(scene)?.tag == "second"
  })
}

test "an order that's open, sent, locked or someone else's isn't last time" {
  play(() => {
    (scene, _) = (Scene(), joined("bo"))
    send_with(order_of(scene, "ann", "sent", "2026-01-01", []), ["Filet"])
    order_of(scene, "ann", "locked", "2026-01-01", ["Filet"]).lock()
    bos = order_of(scene, "bo", "42", "2026-01-01", ["Filet"])
    make_ready(bos)
    expect offered(scene) is none

    Side { farm, tag, cut_on, .. } = bos.saved().side
    forged =
      Server.orders.add_last_time(scene.id, Seen.of(LastTime { id: bos.id, farm, tag, cut_on }))
    expect scene.ann.send(forged) fails e
      and e.message == "There's no earlier order to add the cuts from."
    make_ready(order_of(scene, "ann", "own", "2025-01-01", ["Strip"]))
    expect scene.ann.send(forged) fails e and e.code == "changed_elsewhere"
    expect scene.chosen().is_empty()
  })
}

test "a press is refused from a stranger, and from anyone once the order is locked" {
  play(() => {
    (scene, bo) = (this_years(last_years()), joined("bo"))
    press = pressing(scene)
    expect bo.send(Server.orders.last_time(scene.id)) fails e and e.kind is :not_found
    expect bo.send(press) fails e and e.kind is :not_found
    expect anonymous().send(press) fails e and e.kind is :signed_out

    scene.lock()
    for client in [copy scene.ann, copy scene.sam] {
      expect client.send(press) fails e and e.code == "locked"
    }

    expect scene.chosen().is_empty() and offered(scene) is none
  })
}
