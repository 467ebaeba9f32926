// Scenes that choose cuts on the practice screen, whose side has 250 usable pounds.
import test_tabs { BrowserTab, css }
import server/scenarios
import ./account { joined, signed_in }
import ./charts
import ./helpers/chart_work { enter_small_chart }
import ./helpers/tabs { drawn }
import ./main { play }

with scenarios, test_tabs

fn practice_tab() -> BrowserTab {
  enter_small_chart(signed_in("admin"))
  joined("ann").open_tab("/try")
}

test "a customer sees what a cut rules out, before and after choosing it" {
  play(() => {
    tab = practice_tab()
    expect tab.texts(css(".conflict"))
      == ["Rules out Strip and Filet", "Rules out T-bone", "Rules out T-bone"]
    tab.hover("Choose T-bone")
    expect tab.texts(css(".rival h3")) == ["Strip", "Filet"]
    expect drawn(tab, "lit") == ["Strip loin", "Tenderloin"] and drawn(tab, "kept").is_empty()

    tab.click("Choose T-bone")
    expect tab.texts(css(".ruled-out h3")) == ["Strip", "Filet"]
    expect tab.texts(css(".ruled-out .conflict")) == ["Ruled out by T-bone", "Ruled out by T-bone"]

    tab.click("Swap to Filet")
    expect tab.texts(css(".chosen h3")) == ["Filet"]
      and tab.texts(css(".ruled-out h3")) == ["T-bone"]
    expect drawn(tab, "kept") == ["Tenderloin"] and tab.is_visible("To be ground: Strip loin.")
    tab.click("Choose Strip")
    expect tab.is_visible("Ruled out by Strip and Filet")
      and tab.is_visible("Every section is chosen.")
  })
}

test "the totals follow the cuts and their packing" {
  play(() => {
    tab = practice_tab()
    for name in ["Strip", "Filet", "Pot roast"] { tab.click("Choose {name}") }
    tab.type("Thickness of Strip", "one_and_a_half")
    tab.type("Strip per package", "4")
    tab.type("Package size of Pot roast", "5.0")
    tab.type("Package size of ground beef", "1.5")

    // Four thick strips weigh 4.8 pounds, and two filets 0.8.
    expect tab.texts(css(".chosen .yield")) == [
      "About 37.5 lb in 8 packages",
      "About 11.2 lb in 3 packages",
      "About 3.7 lb in 5 packages",
    ]
    expect tab.texts(css(".totals dd:last-child"))
      == ["14.9 lb", "37.5 lb", "0.0 lb", "197.6 lb", "250.0 lb"]
    expect tab.texts(css(".totals .muted"))
      == ["8 packages", "8 packages", "0 packages", "132 packages", "148 packages"]

    tab.click("Choose Pot roast")
    expect tab.texts(css(".totals .ground dd:last-child")) == ["235.1 lb"]
    tab.click("Start over")
    expect tab.count(css(".chosen")) == 0
  })
}

test "steaks, roasts and other cuts are totaled apart, in figures and in the bar" {
  play(() => {
    signed_in("admin").send(Server.charts.load_standard())
    tab = joined("ann").open_tab("/try")
    for name in ["Stew meat", "Short ribs", "Chuck roasts", "T-bone steaks"] {
      tab.click("Choose {name}")
    }

    // Those are 5%, 2.8%, 9.5% and 7.2% of the side.
    expect tab.texts(css(".totals dd:last-child"))
      == ["18.0 lb", "23.7 lb", "19.5 lb", "188.8 lb", "250.0 lb"]
    expect tab.attribute(css(".bar .packs"), "style") == "flex-grow: 195;"
  })
}

test "there's nothing to try until the butcher has listed a cut" {
  play(() => {
    expect joined("ann").open_tab("/try").is_visible("The butcher hasn't listed any cuts yet.")
  })
}
