import calls { Edit }
import test_tabs { css }
import server/scenarios
import ./helpers/letters { after_the_mail, last_letter, letters_since }
import ./helpers/scene { Scene, open_for }
import ./main { play }
import ./shop

test "a customer is told when their order is opened, unlocked and ready" with scenarios {
  play(() => {
    first = Scene()
    since = after_the_mail()
    scene = Scene { ..first, id: open_for(first.sam, "ann", tag: "42") }
    Scene { sam, id, .. } = scene
    expect letters_since(since) == 1
    expect last_letter(since).contains("https://app.example/orders/{id}")

    scene.lock()
    scene.unlock()
    scene.lock()
    blank = scene.saved().weights
    _ = sam.send(Server.shop.weigh(id, Edit.of(blank, blank), false))
    expect sam.send(Server.shop.weigh(id, Edit.of(blank, blank), true)) fails _
    expect letters_since(since) == 2

    // The second of these is only a correction.
    for _ in 0..2 { _ = sam.send(scene.finishing()) }
    expect letters_since(since) == 3
    expect last_letter(since).contains("ready to pick up")
  })
}

test "a customer is told of a cancellation, with a link to their own orders"
    with scenarios, test_tabs {
  play(() => {
    scene = Scene(:standard)
    locked = Scene { ..scene, id: open_for(scene.sam, "ann", tag: "42") }
    locked.lock()
    (old_screen, since) = (scene.seen(), after_the_mail())
    scene.ann.send(scene.choosing("Chuck roasts"))
    expect scene.sam.send(Server.shop.cancel(locked.id, locked.seen())) fails _
    expect scene.sam.send(Server.shop.cancel(scene.id, old_screen)) fails _
    expect letters_since(since) == 0

    scene.sam.send(scene.canceling())
    expect letters_since(since) == 1
    expect last_letter(since).lines() == [
      "The butcher has canceled an order of yours. Any others are here:",
      "",
      "https://app.example/",
    ]
    expect scene.ann.open_tab("/").texts(css(".order-card h2"))
      == ["Left side of tag 42, from Hill Farm"]
  })
}
