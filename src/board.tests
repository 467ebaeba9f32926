// Scenes on a butcher's screens.
import test_tabs { css }
import server/scenarios { wait }
import ./account { joined, signed_in }
import ./helpers/scene { Scene, open_for }
import ./helpers/tabs {
  beef_field, board_rows, correct, hanging_field, says_it_has_changed, sheet_rows,
}
import ./main { play }

with scenarios, test_tabs

test "a new shop is sent to its chart first" {
  play(() => {
    tab = signed_in("admin").open_tab("/")
    expect tab.is_disabled("Open an order") and tab.is_visible("There are no orders here.")
    tab.click("set up your chart")
    expect tab.address() == "/chart"
  })
}

test "a butcher opens an order, and is stopped from promising a side twice" {
  play(() => {
    (scene, bo) = (Scene(), joined("bo").open_tab("/"))
    tab = scene.sam.open_tab("/")
    tab.click("Open an order")
    tab.type("Customer", "bo@")
    tab.click("bo@example.com (bo)")
    tab.type("Farm", "Hill Farm")
    tab.type("Animal's tag", "41")
    tab.type("Cutting day", "2027-03-05")
    tab.type(hanging_field, "395.5")
    tab.type("Usable share (%)", "60")
    expect tab.value(beef_field) == "0.00"
    expect tab.is_visible("That's 237.3 usable pounds.")
    tab.click("Open the order")
    expect tab.is_visible("The left side of that animal is already promised to ann.")
    tab.type("Side", "right")
    tab.click("Open the order")
    expect tab.texts(css("h1")) == ["bo"]

    wait(5s)
    expect bo.is_visible("Right side of tag 41, from Hill Farm")
    tab.click("Orders")
    expect board_rows(tab) == [
      "bo | Hill Farm 41, right | Mar 5, 2027 | Choosing | 0 | 237.3 | ",
      "ann | Hill Farm 41, left | Mar 12, 2027 | Choosing | 0 | 248.3 | ",
    ]
  })
}

test "a blank tag is refused as a tag" {
  play(() => {
    scene = Scene()
    tab = scene.sams_tab()
    correct(tab, "Animal's tag", " ")
    expect tab.has_text(css("dialog"), "Enter a tag of up to 60 characters.")
  })
}

test "each field of a side says what it takes, whatever is wrong with it" {
  play(() => {
    tab = Scene().sam.open_tab("/")
    tab.click("Open an order")
    messages: List<(Text, Text)> = [
      ("Farm", "Enter a name of up to 60 characters."),
      ("Animal's tag", "Enter a tag of up to 60 characters."),
      (hanging_field, "Enter a weight from 10 to 1,500 pounds."),
      ("Usable share (%)", "Enter a percentage from 0.1 to 100."),
    ]

    for (name, figure) in [("", "0"), (" ", "-1"), ("4".repeat(61), "1500.1")] {
      for at, (label, _) in messages {
        tab.type(label, if at < 2 { name } else { figure })
      }

      tab.click("Open the order")
      for (label, message) in messages {
        expect tab.has_text(css("div:has(> label > [aria-label=\"{label}\"])"), message)
      }
    }
  })
}

test "the board counts the orders at each step, and marks those that are late" {
  play(() => {
    scene = Scene()
    for tag in ["42", "43"] { _ = open_for(scene.sam, "ann", tag: tag) }
    scene.ann.send(scene.choosing("T-bone"))
    scene.lock()
    wait(11 * 24h)
    tab = scene.sam.open_tab("/")
    expect tab.texts(css(".stats dd")) == ["2", "0", "1", "0", "$0.00"]
      and not tab.is_visible("Late")
    tab.close()

    wait(24h)
    expect board_rows(scene.sam.open_tab("/"))[0]
      == "ann | Hill Farm 41, left | Mar 12, 2027 Late | Locked | 1 | 248.3 | "
    _ = scene.sam.send(scene.finishing())
    expect board_rows(scene.sam.open_tab("/"))[0]
      == "ann | Hill Farm 41, left | Mar 12, 2027 | Ready | 1 | 248.3 | "
  })
}

test "a butcher takes an order by phone, locks it, and unlocks it" {
  play(() => {
    scene = Scene()
    (tab, ann) = (scene.sam.open_tab("/"), scene.anns_tab())
    tab.click("ann")
    tab.click("Choose for them")
    tab.click("Choose T-bone")
    tab.click("Lock the order")
    expect tab.has_text(css("dialog"), "ann hasn't sent it yet")
    tab.click("Lock it")
    wait(5s)
    expect sheet_rows(tab)[0] == "T-bone 1 inch, 2 per package | 18.6 | 8"
    expect sheet_rows(ann) == sheet_rows(tab) and not ann.is_visible("Choose T-bone")
    expect ann.texts(css(".history li"))[1].starts_with("sam changed the cuts")

    tab.click("Unlock")
    wait(5s)
    expect ann.is_visible("Choose T-bone") and not ann.is_visible("Lock the order")
  })
}

test "a lock is stopped once if the customer has just changed the order" {
  play(() => {
    scene = Scene()
    tab = scene.sams_tab()
    tab.click("Lock the order")
    scene.ann.send(scene.choosing("Filet"))
    wait(5s)
    tab.click("Lock it")
    expect says_it_has_changed(tab) and scene.saved().status is :choosing
    tab.click("Lock the order")
    tab.click("Lock it")
    expect scene.saved().status is :locked
  })
}
