// Scenes with cuts that a side has just one of.
import test_tabs { css }
import server/scenarios { wait }
import ../share/chart_details { CutDetails }
import ./account { signed_in }
import ./charts
import ./helpers/chart_work { cut_named, edit_cut, enter_small_chart }
import ./helpers/scene { Scene }
import ./helpers/tabs { sheet_rows }
import ./main { play }

with scenarios, test_tabs

test "a cut that's one piece is in one package, with no packing to choose" {
  play(() => {
    scene = Scene(:standard, hanging: 460)
    for name in ["Whole brisket", "Whole tenderloin", "Tri-tip", "Flank steak"] {
      scene.ann.send(scene.choosing(name))
    }

    tab = scene.anns_tab()
    expect sheet_rows(tab) == [
      "Whole tenderloin Whole | 5.1 | 1",
      "Tri-tip Whole | 3.1 | 1",
      "Whole brisket Whole | 12.5 | 1",
      "Flank steak Whole | 2.2 | 1",
      "Ground beef 1.0 lb each | 262.3 | 263",
      "Total | 285.2 | 267",
    ]

    expect tab.texts(css(".chosen .yield"))[2] == "About 12.5 lb in 1 package"
    expect tab.texts(css(".chosen .packing")) == ["Whole", "Whole", "Whole", "Whole"]
    expect tab.count(css(".chosen select")) == 0

    // They're among the other cuts, so the groups still add up.
    expect tab.texts(css(".totals dd:last-child"))
      == ["0.0 lb", "0.0 lb", "22.9 lb", "262.3 lb", "285.2 lb"]

    scene.lock()
    butcher = scene.sams_tab()
    butcher.click("Real weights")
    expect butcher.is_visible("Whole. Expect 12.5 lb in 1 package.")
  })
}

test "an order keeps its brisket as it was saved, until it's made one piece and updated" {
  play(() => {
    scene = Scene(:standard, hanging: 460)
    edit_cut(scene.sam, "Whole brisket", it => {
      it.style = :roasts
      it.portion = 12
    })

    scene.update()
    scene.ann.send(scene.choosing("Whole brisket"))
    tab = scene.sam.open_tab("/chart")
    tab.click("Edit Whole brisket")
    tab.type("Sold as", "one_piece")
    tab.click("Save")
    tab.visit(scene.address())
    expect sheet_rows(tab)[0] == "Whole brisket 12.0 lb each | 12.5 | 2"
    expect tab.has_text(
      css(".alert"),
      "Updating it alters Whole brisket (back to the usual packing).",
    )
    tab.click("Update this order")
    expect sheet_rows(tab)[0] == "Whole brisket Whole | 12.5 | 1"
  })
}

test "a butcher isn't asked for the usual weight of one piece, whatever was typed for it" {
  play(() => {
    butcher = signed_in("admin")
    enter_small_chart(butcher)
    tab = butcher.open_tab("/chart")
    tab.click("Add a cut")
    tab.type("Name", "Chateaubriand")
    tab.type("Share of the usable weight (%)", "1.8")
    tab.click("Tenderloin 2.0%")
    typed = each("", "2", "heavy")
    if not typed.is_empty() { tab.type("Pounds in a 1-inch steak", typed) }
    tab.type("Sold as", "one_piece")
    expect not tab.screen().contains("Pounds in")
    tab.click("Save")
    expect tab.texts(css("tbody td"))[28..33]
      == ["Chateaubriand", "Tenderloin", "T-bone, Filet", "1.8%", "One piece"]

    // It needs one as soon as it's sold another way.
    tab.click("Edit Chateaubriand")
    tab.type("Sold as", "roasts")
    tab.click("Save")
    expect cut_named(butcher, "Chateaubriand").style is :one_piece
    tab.type("Pounds in a usual roast", "2")
    for style in ["one_piece", "roasts"] { tab.type("Sold as", style) }
    tab.click("Save")
    expect tab.texts(css("tbody td"))[32] == "2.0 lb roasts"
  })
}

test "a cut's form can be saved after another butcher has made the cut one piece" {
  play(() => {
    butcher = signed_in("admin")
    enter_small_chart(butcher)
    tab = butcher.open_tab("/chart")
    tab.click("Edit Pot roast")
    tab.type("Name", "Clod")
    if each(false, true) { tab.type("Pounds in a usual roast", "4") }
    edit_cut(butcher, "Pot roast", it => {
      it.style = :one_piece
      it.portion = none
    })

    // The first press only points out the other butcher's change.
    wait(5s)
    for _ in 0..2 { tab.click("Save") }
    expect cut_named(butcher, "Clod").style is :one_piece
  })
}

test "the server takes a usual weight for just the cuts that aren't one piece" {
  play(() => {
    butcher = signed_in("admin")
    enter_small_chart(butcher)
    details = CutDetails { ..CutDetails(cut_named(butcher, "Filet")), name: "Tips" }
    for wrong in [
      CutDetails { ..details, portion: none },
      CutDetails { ..details, style: :one_piece },
    ] {
      expect butcher.send(Server.charts.add_cut(wrong)) fails e and e.field == "portion"
    }
  })
}
