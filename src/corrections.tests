// Scenes in which a butcher corrects an order's side.
import calls { Edit, Seen }
import test_tabs { css }
import server/scenarios { wait }
import ../share/price_rises
import ../share/side { Side }
import ../share/status { Status }
import ./account { signed_in }
import ./helpers/letters { after_the_mail, last_letter, letters_since }
import ./helpers/scene { Scene, open_for }
import ./helpers/tabs {
  beef_field, board_rows, correct, hanging_field, notices, press_just_after, sheet_rows,
  start_correction,
}
import ./main { play }
import ./order { side_tagged }
import ./shop

with scenarios, test_tabs

test "a corrected weight changes the customer's estimate" {
  play(() => {
    scene = Scene()
    scene.ann.send(scene.choosing("T-bone"))
    (tab, ann) = (scene.sams_tab(), scene.anns_tab())
    correct(tab, hanging_field, "500")
    wait(5s)
    expect sheet_rows(ann) == [
      "T-bone 1 inch, 2 per package | 23.2 | 10",
      "Ground beef 1.0 lb each | 286.8 | 287",
      "Total | 310.0 | 297",
    ]
  })
}

// Ann's side was entered as 1,401.3 lb for 401.3, and her order is ready.
fn mistyped_scene() -> Scene {
  scene = Scene(:priced, hanging: 1401.3)
  scene.lock()
  scene.weigh_cubes(10, true, ground: 240)
  scene
}

test "a ready order's side is corrected on the same terms as a locked one's" {
  set_time_limit(2m)
  play(() => {
    scene = mistyped_scene()
    (ready, since, tab) = (scene.saved(), after_the_mail(), scene.sams_tab())
    expect scene.total() == "$7,354.27"
    correct(tab, hanging_field, "401.3")
    expect scene.total() == "$2,154.27"
    expect tab.texts(css(".history li"))[0].starts_with(
      "sam corrected the side's details, which changed the hanging weight from 1,401.3 lb to 401.3 lb"
    )

    board = scene.sam.open_tab("/")
    expect board_rows(board)[0].ends_with("Ready | 1 | 248.8 | Owed $2,154.27")
    expect board.texts(css(".stats dd"))[4] == "$2,154.27"

    correct(tab, beef_field, "4.00")
    for (field, figure, refusal) in [
      (beef_field, "4.25", "This order is locked, so its price can't be raised."),
      (hanging_field, "249.9", "250.0 lb have already been cut from this side."),
    ] {
      correct(tab, field, figure)
      expect tab.has_text(css("dialog"), refusal)
      tab.click("Cancel")
    }

    expect scene.total() == "$2,053.94" and letters_since(since) == 0
    expect scene.saved().status is :ready and scene.saved().weights == ready.weights
  })
}

test "a picked-up order's side is fixed until the pickup is undone" {
  play(() => {
    scene = mistyped_scene()
    scene.collect()
    (was, tab) = (scene.saved(), scene.sams_tab())
    side = was.side
    for wanted in [
      Side { ..side, hanging: 401.3 },
      Side { ..side, beef_price: 4 },
      Side { ..side, tag: "14" },
    ] {
      correction = Server.shop.correct_side(scene.id, Seen.of(none), Edit.of(side, wanted))
      expect scene.sam.send(correction) fails e and e.message.contains("undo the pickup")
    }

    expect scene.saved() == was and not tab.is_visible("More")
    tab.click("Undo the pickup")
    correct(tab, hanging_field, "401.3")
    expect scene.total() == "$2,154.27"
  })
}

test "the history gives both hanging weights at any status, and a rise that comes with them" {
  play(() => {
    (scene, status) = (Scene(:priced), each(Status.sent, Status.locked))
    if status is :locked { scene.lock() }
    tab = scene.sams_tab()
    correct(tab, "Farm", "Dale Farm")
    expect not tab.texts(css(".history li"))[0].contains("which")

    start_correction(tab, [(hanging_field, "410")])
    if status is :sent { tab.type(beef_field, "4.50") }
    tab.click("Save")
    line = tab.texts(css(".history li"))[0]
    expect line.contains("changed the hanging weight from 401.3 lb to 410.0 lb")
    expect line.contains(", and raised the beef's price from $4.25 to $4.50") == (status is :sent)
  })
}

test "a correction can't take a side that's promised to someone else" {
  play(() => {
    Scene { sam, id, .. } = Scene()
    _ = open_for(sam, "admin", tag: "42")
    expect sam.send(
      Server.shop.correct_side(id, Seen.of(none), Edit.of(side_tagged("41"), side_tagged("42")))
    ) fails e and e.message.contains("already promised to Admin")
  })
}

// ## The beef's price

test "a higher price for the beef is warned of, unsends the order and is told to the customer" {
  play(() => {
    scene = Scene(:priced)
    (since, tab) = (after_the_mail(), scene.sams_tab())
    start_correction(tab, [])
    expect tab.value(beef_field) == "4.25" and tab.count(css(".alert")) == 0
    tab.type(beef_field, "4.50")
    rise = "the beef's price from $4.25 to $4.50"
    expect tab.texts(css(".alert")) == [
      "Saving this raises {rise}. The customer is then emailed, and asked to check the order and send it.",
    ]

    tab.click("Save")
    expect scene.saved().status is :choosing and letters_since(since) == 1
    expect scene.total() == "$2,254.14" and not last_letter(since).contains("$")
    expect tab.texts(css(".history li"))[0]
      .starts_with("sam corrected the side's details, which raised {rise}")
    expect scene.anns_tab().texts(css(".alert")) == ["The butcher has raised {rise}."]
  })
}

test "a lower price for the beef, or a heavier side, leaves the order sent" {
  play(() => {
    scene = Scene(:priced)
    (since, tab) = (after_the_mail(), scene.sams_tab())
    start_correction(tab, [(beef_field, each("4.24", "4.25")), (hanging_field, "500")])
    expect tab.count(css(".alert")) == 0
    tab.click("Save")
    expect scene.saved().side.hanging == 500
    expect scene.saved().status is :sent and letters_since(since) == 0
  })
}

test "a price that was lowered rises from there, though it stays below the first" {
  play(() => {
    scene = Scene(:priced)
    (since, tab) = (after_the_mail(), scene.sams_tab())
    correct(tab, beef_field, "3.00")
    expect scene.saved().status is :sent and letters_since(since) == 0

    correct(tab, beef_field, "4.00")
    expect scene.saved().status is :choosing and letters_since(since) == 1
    expect scene.total() == "$2,053.49"
    expect notices(scene.anns_tab())
      == ["The butcher has raised the beef's price from $3.00 to $4.00."]
  })
}

test "a locked order's price can't be raised, but can be lowered until it's picked up" {
  play(() => {
    scene = Scene(:priced)
    scene.lock()
    (since, tab) = (after_the_mail(), scene.sams_tab())
    correct(tab, beef_field, "4.50")
    expect tab.has_text(css("dialog"), "This order is locked, so its price can't be raised.")
    tab.type(beef_field, "4")
    tab.click("Save")
    expect scene.saved().side.beef_price == 4
    expect scene.saved().status is :locked and letters_since(since) == 0

    _ = scene.sam.send(scene.finishing())
    expect scene.sam.send(scene.repricing(5)) fails e and e.message.contains("can't be raised")
    _ = scene.sam.send(scene.repricing(3.5))
    scene.collect()
    expect scene.sam.send(scene.repricing(each(3, 5))) fails e
      and e.message.contains("has been picked up")
  })
}

test "a correction is stopped if another butcher's has made it a rise" {
  play(() => {
    (scene, admin) = (Scene(:priced), signed_in("admin"))
    (since, tab) = (after_the_mail(), scene.sams_tab())
    start_correction(tab, [(beef_field, "4")])
    press_just_after(tab, "Save", () => { _ = admin.send(scene.repricing(3.5)) })
    expect scene.saved().side.beef_price == 3.5
    expect scene.saved().status is :sent and letters_since(since) == 0
    expect tab.has_text(css("dialog"), "raises the beef's price from $3.50 to $4.00.")
  })
}

test "the server takes no rise that the butcher wasn't warned of, and none from a customer" {
  play(() => {
    scene = Scene(:priced)
    (sent, since) = (scene.saved(), after_the_mail())
    change = Edit.of(sent.side, Side { ..sent.side, beef_price: 4.5 })
    warning = Seen.of(price_rises.of_beef(each(4, 4.5), 4.5))
    expect scene.sam.send(Server.shop.correct_side(scene.id, warning, change)) fails e
      and e.code == "changed_elsewhere"
    expect scene.ann.send(scene.repricing(1)) fails e and e.kind is :forbidden
    expect scene.saved() == sent and letters_since(since) == 0
  })
}
