// Scenes in which a butcher fills in the details of a side.
import test_tabs { css }
import server/scenarios { wait }
import ./account { joined }
import ./helpers/scene { Scene }
import ./helpers/tabs { beef_field, board_rows, correct, hanging_field }
import ./main { play }

with scenarios, test_tabs

test "a butcher opens an order, and is stopped from promising a side twice" {
  play(() => {
    (scene, bo) = (Scene(), joined("bo").open_tab("/"))
    tab = scene.sam.open_tab("/")
    tab.click("Open an order")
    tab.type("Customer", "bo@")
    tab.click("bo@example.com (bo)")
    tab.type("Farm", "Hill Farm")
    tab.type("Animal's tag", "41")
    tab.type("Cutting day", "2027-03-05")
    tab.type(hanging_field, "395.5")
    tab.type("Usable share (%)", "60")
    expect tab.value(beef_field) == "0.00"
    expect tab.is_visible("That's 237.3 usable pounds.")
    tab.click("Open the order")
    expect tab.is_visible("The left side of that animal is already promised to ann.")
    tab.type("Side", "right")
    tab.click("Open the order")
    expect tab.texts(css("h1")) == ["bo"]

    wait(5s)
    expect bo.is_visible("Right side of tag 41, from Hill Farm")
    tab.click("Orders")
    expect board_rows(tab) == [
      "bo | Hill Farm 41, right | Mar 5, 2027 | Choosing | 0 | 237.3 | ",
      "ann | Hill Farm 41, left | Mar 12, 2027 | Choosing | 0 | 248.3 | ",
    ]
  })
}

test "a blank tag is refused as a tag" {
  play(() => {
    scene = Scene()
    tab = scene.sams_tab()
    correct(tab, "Animal's tag", " ")
    expect tab.has_text(css("dialog"), "Enter a tag of up to 60 characters.")
  })
}

test "each field of a side says what it takes, whatever is wrong with it" {
  play(() => {
    tab = Scene().sam.open_tab("/")
    tab.click("Open an order")
    messages: List<(Text, Text)> = [
      ("Farm", "Enter a name of up to 60 characters."),
      ("Animal's tag", "Enter a tag of up to 60 characters."),
      (hanging_field, "Enter a weight from 10 to 1,500 pounds."),
      ("Usable share (%)", "Enter a percentage from 0.1 to 100."),
    ]

    for (name, figure) in [("", "0"), (" ", "-1"), ("4".repeat(61), "1500.1")] {
      for at, (label, _) in messages {
        tab.type(label, if at < 2 { name } else { figure })
      }

      tab.click("Open the order")
      for (label, message) in messages {
        expect tab.has_text(css("div:has(> label > [aria-label=\"{label}\"])"), message)
      }
    }
  })
}
