// Scenes that call the server directly, as anyone could.
import server/scenarios { anonymous, checkpoint, kill, start }
import ../share/history { Step }
import ../share/update_warning { UpdateWarning }
import ./account { joined, mailed_code, signed_in }
import ./helpers/chart_work { enter_small_chart }
import ./helpers/scene { Scene, each_kind_of_change, open_for }
import ./main { play }
import ./order { Event, forged, side_tagged, t_bone_order }
import ./people { id_of, invited }
import ./reset
import ./shop

with scenarios

test "a customer sees only their own orders, and a butcher sees anyone's" {
  play(() => {
    (scene, bo) = (Scene(), joined("bo"))
    Scene { sam, ann, id } = scene
    (_, second) = (open_for(sam, "bo", tag: "42"), open_for(sam, "ann", tag: "43"))
    expect ann.send(Server.orders.mine()).map(it => it.id) == [second, id]
    expect scene.saved().customer == "ann"
    expect bo.send(Server.orders.one(each(id, "no-such-order"))) fails e
      and e.message == "There's no such order. It may have been canceled."
    expect anonymous().send(Server.orders.one(id)) fails e and e.kind is :signed_out
  })
}

test "an order needs a chart, a customer and a butcher to open it" {
  play(() => {
    (admin, (ann, ann_id)) = (signed_in("admin"), invited("ann"))
    opening = Server.shop.open(ann_id, side_tagged("41"))
    expect admin.send(opening) fails e and e.message.contains("Put some cuts on the chart")
    enter_small_chart(admin)
    expect ann.send(opening) fails e and e.kind is :forbidden
    expect admin.send(Server.shop.open("nobody", side_tagged("41"))) fails e
      and e.field == "customer_id"
    admin.send(Server.people.set_disabled(ann_id, true))
    expect admin.send(opening) fails e and e.field == "customer_id"
  })
}

test "a side isn't promised twice, however its tag is typed" {
  play(() => {
    (sam, (_, bo_id)) = (Scene().sam, invited("bo"))
    same = Side { ..side_tagged("41 "), farm: "hill farm" }
    expect sam.send(Server.shop.open(bo_id, same)) fails e
      and e.message == "The left side of that animal is already promised to ann."
    _ = sam.send(Server.shop.open(bo_id, Side { ..same, half: :right }))
    _ = sam.send(Server.shop.open(bo_id, Side { ..same, farm: "Dale Farm" }))
  })
}

test "a side isn't promised twice because of a second space in its farm's name" {
  play(() => {
    (sam, (_, bo_id)) = (Scene().sam, invited("bo"))
    same = Side { ..side_tagged("41"), farm: "Hill  Farm" }
    expect sam.send(Server.shop.open(bo_id, same)) fails e
      and e.message == "The left side of that animal is already promised to ann."
  })
}

test "nobody else can change or send an order, and its customer can't lock or unlock it" {
  play(() => {
    (scene, bo) = (Scene(), joined("bo"))
    Scene { ann, id, .. } = scene
    expect bo.send(scene.choosing("T-bone")) fails e and e.kind is :not_found
    expect bo.send(Server.orders.send(id, scene.seen(), Edit.of("", "Hi"))) fails e
      and e.kind is :not_found
    expect ann.send(Server.shop.lock(id, scene.seen())) fails e and e.kind is :forbidden
    scene.lock()
    expect ann.send(Server.shop.unlock(id, scene.seen())) fails e and e.kind is :forbidden
  })
}

test "each kind of change works for its own customer, and for no other" {
  play(() => {
    (scene, bo) = (Scene(), joined("bo"))
    _ = open_for(scene.sam, "bo", tag: "42")
    for change in each_kind_of_change(bo) {
      (call, before) = (Server.orders.change(scene.id, change), scene.saved())
      expect bo.send(call) fails e and e.kind is :not_found
      expect anonymous().send(call) fails e and e.kind is :signed_out
      expect scene.saved() == before
      scene.ann.send(call)
      expect scene.saved().sheet == before.sheet.after(change)
        and scene.saved().sheet != before.sheet
    }
  })
}

test "a locked order refuses a change from anyone, even after a restart" {
  play(() => {
    scene = Scene()
    scene.ann.send(scene.choosing("T-bone"))
    old_screen = Server.orders.send(scene.id, scene.seen(), Edit.of("", "Thicker, please"))
    scene.lock()
    kill()
    start([])
    for client in [copy scene.ann, copy scene.sam] {
      expect client.send(scene.choosing("Pot roast")) fails e and e.code == "locked"
      expect client.send(old_screen) fails e and e.code == "locked"
    }

    expect scene.chosen() == ["T-bone"] and scene.saved().note == ""
  })
}

test "nobody locks or sends choices that they haven't seen" {
  play(() => {
    scene = Scene()
    Scene { sam, ann, id } = scene
    old_screen = scene.seen()
    ann.send(scene.choosing("T-bone"))
    expect sam.send(Server.shop.lock(id, old_screen)) fails e and e.code == "changed_elsewhere"
    expect ann.send(Server.orders.send(id, old_screen, Edit.of("", ""))) fails e
      and e.code == "changed_elsewhere"
    expect scene.saved().status is :choosing
  })
}

test "a change by one person stays in the history after one by another of the same name" {
  play(() => {
    (scene, since) = (Scene(), checkpoint())
    signed_in("admin").send(Server.people.invite("ann", "namesake@example.com", :butcher))
    anonymous().send(Server.reset.set_password(mailed_code("namesake", since), "a-password"))
    signed_in("namesake").send(scene.choosing("Filet"))
    scene.ann.send(scene.choosing("Strip"))
    expect scene.saved().history.map(event => (event.by, event.step))
      == [("sam", Step.opened), ("ann", Step.changed), ("ann", Step.changed)]
  })
}

test "a step is the customer's by its id, or by its name if it was saved before there were ids" {
  var db = State {}
  db.names.put("ann-id", "Ann")
  (name, by_id) = (each("Ann", "Sam"), each("ann-id", "sam-id", ""))
  saved = forged(t_bone_order(), it => {
    it.history = [Event { step: :sent, by: name, by_id, at: Moment.epoch() }]
  })

  line = shown(db, "ann-id", Found { id: "1", customer_id: "ann-id", order: saved }).history[0]
  expect line.is_by_customer == ((name, by_id) is (_, "ann-id") | ("Ann", ""))
}

test "an order is opened once, even if the server crashes or its disk fails" {
  play(() => {
    Scene { sam, ann, .. } = Scene()
    same_call = sam.with_header("idempotency-key", "second-order")
    opening = Server.shop.open(id_of(sam, "ann"), side_tagged("42"))
    _ = simulate(() => same_call.post_call(opening))
    _ = same_call.send(opening)
    expect ann.send(Server.orders.mine()).size == 2
  })
}

test "only a butcher enters weights, or marks an order as picked up" {
  play(() => {
    scene = Scene()
    Scene { sam, ann, id } = scene
    scene.lock()
    expect ann.send(scene.finishing()) fails e and e.kind is :forbidden
    _ = sam.send(scene.finishing())
    expect ann.send(Server.shop.collect(id, scene.seen())) fails e and e.kind is :forbidden
    scene.collect()
    expect ann.send(Server.shop.undo_collect(id, scene.seen())) fails e and e.kind is :forbidden
    expect ann.send(scene.choosing("Filet")) fails e and e.code == "locked"
  })
}

test "a tag can be used again once its side has been picked up" {
  play(() => {
    scene = Scene()
    Scene { sam, id, .. } = scene
    scene.make_ready()
    expect open_for(sam, "ann") fails e and e.message.contains("already promised")
    scene.collect()
    next = open_for(sam, "ann")
    expect sam.send(Server.shop.undo_collect(id, scene.seen())) fails e
      and e.message.contains("already promised")
    expect sam.send(Server.shop.board(false)).map(it => it.id) == [next]
    expect sam.send(Server.shop.board(true)).map(it => it.id) == [id]
  })
}

test "only a butcher corrects, updates or cancels an order, and a locked one isn't canceled" {
  play(() => {
    scene = Scene()
    Scene { sam, ann, id } = scene
    heavier = Edit.of(side_tagged("41"), Side { ..side_tagged("41"), hanging: 900 })
    expect ann.send(Server.shop.correct_side(id, Seen.of(none), heavier)) fails e
      and e.kind is :forbidden
    warning =
      Seen.of(UpdateWarning { revision: scene.saved().revision, lost_cuts: [], altered_cuts: [] })
    expect ann.send(Server.shop.update_chart(id, warning)) fails e and e.kind is :forbidden
    expect ann.send(Server.shop.cancel(id, scene.seen())) fails e and e.kind is :forbidden
    scene.lock()
    expect sam.send(Server.shop.cancel(id, scene.seen())) fails e
      and e.message == "A locked order can't be canceled."
  })
}

test "someone who is only invited can be given an order, and then can't be deleted" {
  play(() => {
    sam = Scene().sam
    sam.send(Server.people.invite("cy", "cy@example.com", :customer))
    _ = open_for(sam, "cy", tag: "42")
    expect sam.send(Server.people.withdraw(id_of(sam, "cy"))) fails e
      and e.message.contains("have an order")
  })
}
