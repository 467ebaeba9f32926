// Scenes on the screen where a butcher keeps the chart.
import calls { Seen }
import test_tabs { css }
import server/scenarios { TestClient, wait }
import ../share/chart_details { SectionDetails }
import ../share/measures { Name }
import ./account { joined, signed_in }
import ./charts
import ./helpers/chart_work { cut_named, enter_small_chart }
import ./main { play }

with scenarios, test_tabs

test "a butcher adds, changes and removes a section" {
  play(() => {
    tab = signed_in("admin").open_tab("/chart")
    tab.click("Sections")
    tab.click("Add a section")
    tab.type("Name", "Brisket flat")
    tab.type("Part of the animal", "brisket")
    tab.type("Share of the usable weight (%)", "101")
    tab.click("Save")
    expect tab.is_visible("Enter a percentage from 0.1 to 100.")
    tab.type("Share of the usable weight (%)", "2.8")
    tab.click("Save")
    expect tab.texts(css("tbody td"))[..3] == ["Brisket flat", "Brisket", "2.8%"]

    tab.click("Edit Brisket flat")
    tab.type("Share of the usable weight (%)", "3")
    tab.click("Save")
    expect tab.has_text(css("aside"), "are 3.0% of the usable weight. The other 97.0% is trim")

    tab.click("Remove Brisket flat")
    tab.click("Remove")
    expect tab.is_visible("There are no sections yet.")
  })
}

test "a butcher is told which cut still needs a section" {
  play(() => {
    butcher = signed_in("admin")
    enter_small_chart(butcher)
    tab = butcher.open_tab("/chart?show=sections")
    tab.click("Remove Shoulder")
    tab.click("Remove")
    expect tab.is_visible("Shoulder is used by Pot roast. Change or remove that cut first.")
  })
}

test "the drawing divides a primal by its sections' shares" {
  play(() => {
    butcher = signed_in("admin")
    enter_small_chart(butcher)
    tab = butcher.open_tab("/chart?show=sections")

    // The short loin is 122 high from 48, and the strip loin is three quarters of it.
    (strip_loin, tenderloin) =
      (css("rect[aria-label='Strip loin']"), css("rect[aria-label=Tenderloin]"))
    expect tab.attribute(strip_loin, "y") == "48" and tab.attribute(strip_loin, "height") == "91"
    expect tab.attribute(tenderloin, "y") == "139" and tab.attribute(tenderloin, "height") == "31"
  })
}

test "the standard chart is one press away" {
  play(() => {
    tab = signed_in("admin").open_tab("/chart")
    tab.click("Load the standard chart")
    expect tab.count(css("tbody .cut-name")) == 30 and not tab.is_visible("Load the standard chart")
  })
}

test "a butcher adds a cut, and sees what it competes with" {
  play(() => {
    butcher = signed_in("admin")
    enter_small_chart(butcher)
    tab = butcher.open_tab("/chart")
    tab.click("Add a cut")
    tab.type("Name", "Chateaubriand")
    tab.type("Share of the usable weight (%)", "2.5")
    tab.type("Sold as", "roasts")
    tab.type("Pounds in a usual roast", "2")
    tab.click("Save")
    expect tab.has_text(css("dialog"), "Tick each section that this cut uses.")
    tab.click("Tenderloin 2.0%")
    expect tab.is_visible("Competes with T-bone and Filet.")
    tab.click("Save")
    expect tab.has_text(css("dialog"), "Its sections come to only 2.0% of the side.")
    tab.type("Share of the usable weight (%)", "1.8")
    tab.click("Save")

    expect tab.texts(css("tbody .cut-name"))
      == ["Pot roast", "T-bone", "Strip", "Filet", "Chateaubriand"]
    expect tab.texts(css("tbody td"))[7..12] == [
      "T-bone",
      "Strip loin + Tenderloin",
      "Strip, Filet, Chateaubriand",
      "7.5%",
      "1.2 lb steaks",
    ]
  })
}

test "a butcher changes a cut's sections, and removes a cut" {
  play(() => {
    butcher = signed_in("admin")
    enter_small_chart(butcher)
    tab = butcher.open_tab("/chart")
    tab.click("Edit T-bone")
    tab.click("Tenderloin 2.0%")
    tab.type("Share of the usable weight (%)", "5")
    tab.click("Save")
    expect tab.texts(css("tbody td"))[7..11] == ["T-bone", "Strip loin", "Strip", "5.0%"]
    tab.click("Remove Strip")
    tab.click("Remove")
    expect tab.texts(css("tbody .cut-name")) == ["Pot roast", "T-bone", "Filet"]
  })
}

fn add_section(butcher: TestClient, name: Name) {
  butcher.send(Server.charts.add_section(SectionDetails { name, primal: :chuck, share: 2 }))
}

fn remove_section(butcher: TestClient, name: Str) {
  section = butcher.send(Server.charts.current()).sections.first_where(it => it.name == name)
    else panic("that section isn't on the chart")
  butcher.send(Server.charts.remove_section(section.id, Seen.of(SectionDetails(section))))
}

test "a cut can still be saved after one of its ticked sections has been removed" {
  play(() => {
    butcher = signed_in("admin")
    enter_small_chart(butcher)
    add_section(butcher, "Neck")
    tab = butcher.open_tab("/chart")
    tab.click("Edit Pot roast")
    tab.type("Name", "Sunday roast")
    tab.click("Neck 2.0%")
    remove_section(butcher, "Neck")
    wait(5s)
    tab.click("Save")
    expect tab.texts(css("tbody td"))[..2] == ["Sunday roast", "Shoulder"]
  })
}

test "either form saves just the sections that it shows as ticked, whichever have gone" {
  set_time_limit(2m)
  play(() => {
    butcher = signed_in("admin")
    enter_small_chart(butcher)
    spare: List<Name> = ["Neck", "Cheek"]
    for name in spare { add_section(butcher, name) }
    tab = butcher.open_tab("/chart")
    tab.click(each("Add a cut", "Edit Pot roast"))
    tab.type("Name", "Stew")
    tab.type("Share of the usable weight (%)", "1")
    tab.type("Sold as", "packs")
    tab.type("Pounds in a usual pack", "1")
    for label in ["Tenderloin 2.0%", "Neck 2.0%", "Cheek 2.0%"] { tab.click(label) }

    for name in spare[..each(0..=2)] {
      remove_section(butcher, name)
      wait(5s)
    }

    ticked = tab.texts(css(".section-boxes label:has(:checked)"))
    expect ticked.has("Tenderloin 2.0%")
    tab.click("Save")
    (saved, stew) = (butcher.send(Server.charts.current()), cut_named(butcher, "Stew"))
    expect stew.section_ids.size == ticked.size
    expect saved.sections_of(stew).all(it => ticked.has("{it.name} {it.share}%"))
  })
}

test "a customer isn't shown the screen" {
  play(() => {
    tab = joined("ann").open_tab("/chart")
    expect not tab.is_visible("Add a cut") and tab.is_visible("Back to the orders")
  })
}
