// Scenes in which a butcher looks at what's owed, on the board and at a pickup.
import test_tabs { BrowserTab, css }
import server/scenarios { kill, start, wait }
import ../share/chart { Fees }
import ../share/money { Dollars }
import ./account { joined, signed_in }
import ./helpers/chart_work { set_fees }
import ./helpers/scene { Scene, open_for }
import ./helpers/tabs { press_just_after, record, says_it_has_changed }
import ./main { play }
import ./shop

with scenarios, test_tabs

// Ann's order is ready, and she owes $1,654.50.
fn ready_scene() -> Scene {
  scene = Scene(:priced)
  scene.sam.send(scene.paying(500))
  scene.lock()
  scene.weigh_cubes(10.3, true)
  scene
}

// An order whose beef is free, so that its bill is $440.57.
fn order_for(scene: Scene, name: Str) -> Scene {
  Scene { ..scene, ann: joined(name), id: open_for(scene.sam, name, tag: name) }
}

fn total_owed(board: BrowserTab) -> Text {
  wait(5s)
  board.texts(css(".stats dd"))[4]
}

fn balances(board: BrowserTab) -> List<Text> {
  board.texts(css("tbody td")).chunks(7).map(row => "{row[0]} | {row[6]}")
}

test "the board totals what's owed once it's ready, and subtracts nobody's credit" {
  set_time_limit(2m)
  play(() => {
    scene = ready_scene()
    (bo, cy) = (order_for(scene, "bo"), order_for(scene, "cy"))
    bo.make_ready()
    scene.sam.send(bo.paying(460.57))
    cy.lock()
    board = scene.sam.open_tab("/")
    expect total_owed(board) == "$1,654.50"
    expect balances(board) == ["ann | Owed $1,654.50", "bo | In credit $20.00", "cy | Owed $440.57"]

    tab = scene.sams_tab()
    tab.click("Mark as picked up")
    expect tab.has_text(css("dialog"), "ann still owes $1,654.50.")
      and scene.saved().status is :ready
    tab.click("Mark it")
    expect scene.saved().status is :collected and total_owed(board) == "$1,654.50"

    board.click("Picked up")
    scene.sam.send(scene.paying(1700))
    expect total_owed(board) == "$0.00" and balances(board) == ["ann | In credit $45.50"]
    scene.sam.send(scene.refunding(45.5))
    expect total_owed(board) == "$0.00" and balances(board) == ["ann | Paid in full"]
  })
}

test "the total follows corrected weights and refunds, outlasts a restart, and is for butchers" {
  play(() => {
    scene = ready_scene()
    order_for(scene, "bo").make_ready()
    scene.weigh_cubes(12, false)
    scene.sam.send(scene.refunding(0.01))
    for _ in 0..2 {
      expect scene.sam.send(Server.shop.total_owed()) == 2096.35  // 1,655.78 and 440.57
      kill()
      start([])
    }

    expect scene.ann.send(Server.shop.total_owed()) fails e and e.kind is :forbidden
  })
}

test "either list sorts by the amount, with credit below nothing and no bill last" {
  set_time_limit(2m)
  play(() => {
    unbilled = Scene()
    (sam, is_collected) = (copy unbilled.sam, each(false, true))
    set_fees(sam, Fees { slaughter: 100 })
    var scenes: List<Scene> = [copy unbilled]
    for (name, paid) in [("bo", 1), ("cy", 120), ("di", 100), ("ed", 90), ("flo", 103)] {
      scenes.push(order_for(unbilled, name))
      sam.send(scenes[scenes.size - 1].paying(Dollars(paid)))
    }

    for scene in scenes {
      if not is_collected { break }
      scene.make_ready()
      scene.collect()
    }

    board = sam.open_tab("/")
    if is_collected { board.click("Picked up") }
    rising: List<Text> = [
      "cy | In credit $20.00",
      "flo | In credit $3.00",
      "di | Paid in full",
      "ed | Owed $10.00",
      "bo | Owed $99.00",
    ]
    board.click("Balance")
    expect balances(board) == rising + ["ann | "]
    board.click("Balance")
    expect balances(board) == rising.reversed() + ["ann | "]
  })
}

test "a pickup only asks while money is owed, and can be declined" {
  play(() => {
    scene = ready_scene()
    scene.sam.send(scene.paying(1654.49))
    tab = scene.sams_tab()
    tab.click("Mark as picked up")
    expect tab.has_text(css("dialog"), "ann still owes $0.01.")
    tab.click("Cancel")
    expect scene.saved().status is :ready

    scene.sam.send(scene.paying(each(0.01, 0.02)))
    tab.reload()
    tab.click("Mark as picked up")
    expect scene.saved().status is :collected
  })
}

test "a butcher takes the last payment and hands the order over, with no question" {
  play(() => {
    scene = ready_scene()
    tab = scene.at_the_till()
    record(tab, "1654.50")
    tab.click("Mark as picked up")
    expect scene.saved().status is :collected
  })
}

test "a pickup is stopped if more is owed than the butcher was asked about" {
  play(() => {
    scene = ready_scene()
    tab = scene.sams_tab()
    tab.click("Mark as picked up")
    press_just_after(tab, "Mark it", () => signed_in("admin").send(scene.refunding(500)))
    expect says_it_has_changed(tab) and scene.saved().status is :ready
    tab.click("Mark as picked up")
    expect tab.has_text(css("dialog"), "ann still owes $2,154.50.")
  })
}
