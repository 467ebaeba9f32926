// Scenes in which butchers record payments and refunds, by calling the server directly.
import server/scenarios { kill, start }
import ./account { joined, signed_in }
import ./helpers/letters { after_the_mail, letters_since }
import ./helpers/racing { Lead, race_two }
import ./helpers/scene { Scene }
import ./main { play }
import ./orders

with scenarios

test "a payment is taken at any status, leaves that alone, and outlasts every step" {
  play(() => {
    scene = Scene(:priced)
    Scene { sam, id, .. } = scene
    for step in 0..5 {
      match step {
        0 => {}
        1 => { _ = sam.send(scene.repricing(5)) }
        2 => scene.lock()
        3 => { _ = sam.send(scene.finishing()) }
        else => scene.collect()
      }

      (status, since) = (scene.saved().status, after_the_mail())
      sam.send(scene.paying(99_999.99))
      sam.send(scene.refunding(0.01))
      expect scene.saved().status == status and letters_since(since) == 0
    }

    kill()
    start([])
    expect scene.recorded().size == 10 and scene.recorded().sum(it => it) == 499_999.9
  })
}

test "a customer records nothing, even on their own order" {
  play(() => {
    scene = Scene(:priced)
    scene.sam.send(scene.paying(500))
    for customer in [copy scene.ann, joined("bo")] {
      expect customer.send(scene.paying(1)) fails e and e.kind is :forbidden
      expect customer.send(scene.refunding(1)) fails e and e.kind is :forbidden
    }

    expect scene.recorded() == [500]
  })
}

// Returns the reply's status. The page's types can't hold what these send.
fn post_raw(scene: Scene, amount: Str, memo: Str) -> Int {
  body = "\{\"id\":\"{scene.id}\",\"payment\":\{\"kind\":\"payment\",\"amount\":{amount},\"memo\":\"{memo}\"}}"
  scene.sam.with_header("idempotency-key", "raw-{amount}-{memo.size}")
    .post("/_calls/shop/record_payment", body)
    .status()
}

test "the server takes only whole cents from $0.01 to $99,999.99, and a memo of 60 characters" {
  play(() => {
    scene = Scene()
    for amount in ["0.00", "1.005", "-1", "100000"] { expect post_raw(scene, amount, "") == 400 }
    expect post_raw(scene, "1", "é".repeat(61)) == 400
    expect post_raw(scene, "0.01", "é".repeat(60)) == 200
    expect scene.recorded() == [0.01]
  })
}

test "a payment is saved once, even if the server crashes or its disk fails" {
  play(() => {
    scene = Scene()
    same_call = scene.sam.with_header("idempotency-key", "deposit")
    _ = simulate(() => same_call.post_call(scene.paying(500)))
    same_call.send(scene.paying(500))
    expect scene.recorded() == [500]
  })
}

test "of two refunds at the same moment just one is saved, and of two payments both" (lead: Lead) {
  set_time_limit(2m)
  play(() => {
    (scene, admin) = (Scene(), signed_in("admin"))
    _ = race_two([(copy scene.sam, scene.paying(250)), (copy admin, scene.paying(250))], lead)
    replies =
      race_two([(copy scene.sam, scene.refunding(500)), (admin, scene.refunding(500))], lead)
    expect replies.count(reply => reply.status() == 200) == 1
    expect scene.recorded() == [250, 250, -500]
    scene.sam.send(scene.canceling())
  })
}

test "when a payment races a cancellation, exactly one of them is saved" (lead: Lead) {
  set_time_limit(2m)
  play(() => {
    scene = Scene()
    replies =
      race_two([(copy scene.sam, scene.paying(500)), (signed_in("admin"), scene.canceling())], lead)
    expect replies.count(reply => reply.status() == 200) == 1
    kept = scene.ann.send(Server.orders.mine())
    expect kept.map(it => it.payments.size) == if replies[0].status() == 200 { [1] } else { [] }
  })
}
