// Scenes in which the cuts from last time are added, by calling the server directly.
import calls { Edit, ExportCall, Seen }
import server/scenarios { TestClient, anonymous }
import ../share/additions { Additions }
import ../share/side { Side }
import ./account { joined }
import ./helpers/chart_work { edit_cut }
import ./helpers/letters { after_the_mail, letters_since }
import ./helpers/scene { Scene, last_years, this_years }
import ./main { play }
import ./orders { LastTime }

with scenarios

fn added(client: TestClient, press: ExportCall<Additions>) -> List<Text> {
  client.send(press).added.map(cut => Text(cut.name))
}

test "a press brings over just the cuts, unsends the order once, and sends no mail" {
  play(() => {
    earlier = last_years()
    scene = this_years(earlier)
    _ = scene.ann.send(Server.orders.send(scene.id, scene.seen(), Edit.of("", "Soup bones")))
    (was, before, since) = (earlier.saved(), scene.saved(), after_the_mail())
    expect added(scene.ann, scene.adding_last_time())
      == ["Chuck roasts", "T-bone steaks", "Cube steaks"]

    after = scene.saved()
    expect after.status is :choosing
      and after.history.map(it => it.step) == [:opened, :sent, :changed]
    expect after.sheet.choices.map(it => it.packing) == was.sheet.choices.map(it => it.packing)
    expect after.sheet.choices.map(it => it.cut.extra) == [0, 0, 0.75]
    expect (after.note, after.side, after.sheet.ground_package) == ("Soup bones", before.side, 1)
    expect after.weights.is_empty() and after.payments.is_empty()

    expect added(scene.ann, scene.adding_last_time()).is_empty() and scene.saved() == after
    expect earlier.saved() == was and letters_since(since) == 0
  })
}

test "the cuts come from this order's own chart, and not the shop's newer one" {
  play(() => {
    scene = this_years(last_years())
    edit_cut(scene.sam, "Cube steaks", it => {
      it.name = "Minute steaks"
      it.extra = 9
    })

    expect added(scene.ann, scene.adding_last_time())[2] == "Cube steaks"
    expect scene.saved().sheet.choices[2].cut.extra == 0.75
  })
}

test "last time goes by the cutting day, and on a tie by which was opened later" {
  play(() => {
    scene = this_years(last_years())
    scene.another("ann", "older", "2025-03-12", []).make_ready()
    expect scene.last_time()?.tag == "41"

    // These become ready in the opposite order, and are cut long after the open one.
    first = scene.another("ann", "first", "2099-01-01", [])
    scene.another("ann", "second", "2099-01-01", []).make_ready()
    first.make_ready()
    expect scene.last_time()?.tag == "second"
  })
}

test "an order that's open, sent, locked or someone else's isn't last time" {
  play(() => {
    (scene, _) = (Scene(), joined("bo"))
    scene.another("ann", "sent", "2026-01-01", []).send_with(["Filet"])
    scene.another("ann", "locked", "2026-01-01", ["Filet"]).lock()
    bos = scene.another("bo", "42", "2026-01-01", ["Filet"])
    bos.make_ready()
    expect scene.last_time() is none

    Side { farm, tag, cut_on, .. } = bos.saved().side
    forged =
      Server.orders.add_last_time(scene.id, Seen.of(LastTime { id: bos.id, farm, tag, cut_on }))
    expect scene.ann.send(forged) fails e
      and e.message == "There's no earlier order to add the cuts from."
    scene.another("ann", "own", "2025-01-01", ["Strip"]).make_ready()
    expect scene.ann.send(forged) fails e and e.code == "changed_elsewhere"
    expect scene.chosen().is_empty()
  })
}

test "a press is refused from a stranger, and from anyone once the order is locked" {
  play(() => {
    (scene, bo) = (this_years(last_years()), joined("bo"))
    press = scene.adding_last_time()
    expect bo.send(Server.orders.last_time(scene.id)) fails e and e.kind is :not_found
    expect bo.send(press) fails e and e.kind is :not_found
    expect anonymous().send(press) fails e and e.kind is :signed_out

    scene.lock()
    for client in [copy scene.ann, copy scene.sam] {
      expect client.send(press) fails e and e.code == "locked"
    }

    expect scene.chosen().is_empty() and scene.last_time() is none
  })
}
