import calls { Edit }
import server/scenarios { Checkpoint, checkpoint, last_as_reply, wait }
import ./main { play }
import ./orders { Scene, open_for }
import ./shop

const to_ann = "MAIL ann@example.com"

fn letters_since(since: Checkpoint) -> Int {
  wait(20s)
  since.outgoing_calls(to_ann).size
}

test "a customer is told when their order is opened, unlocked and ready" with scenarios {
  play(() => {
    first = Scene()
    wait(20s)
    since = checkpoint()
    scene = Scene { ..first, id: open_for(first.sam, "ann", tag: "42") }
    Scene { sam, id, .. } = scene
    expect letters_since(since) == 1
    expect last_as_reply(since.outgoing_calls(to_ann)).body
      .contains("https://app.example/orders/{id}")

    scene.lock()
    sam.send(Server.shop.unlock(id, scene.seen()))
    scene.lock()
    blank = scene.saved().weights
    _ = sam.send(Server.shop.weigh(id, Edit.of(blank, blank), false))
    expect sam.send(Server.shop.weigh(id, Edit.of(blank, blank), true)) fails _
    expect letters_since(since) == 2

    // The second of these is only a correction.
    for _ in 0..2 { _ = sam.send(scene.finishing()) }
    expect letters_since(since) == 3
    expect last_as_reply(since.outgoing_calls(to_ann)).body.contains("ready to pick up")
  })
}
