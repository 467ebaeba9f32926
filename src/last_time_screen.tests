// Scenes in which someone presses "Add the cuts from last time".
import test_tabs { BrowserTab, css }
import server/scenarios { wait }
import ./account { joined }
import ./helpers/chart_work { cut_named, edit_cut, enter_cut, stop_offering }
import ./helpers/letters { after_the_mail, letters_since }
import ./helpers/scene { Scene, last_years, open_for, this_years }
import ./helpers/tabs { charges, correct, says_it_has_changed, sheet_rows }
import ./main { play }

with scenarios, test_tabs

const button = "Add the cuts from last time"

fn outcome(tab: BrowserTab) -> List<Text> { tab.texts(css(".last-time [role=status] p")) }

const all_three: List<Text> = [
  "Chuck roasts 4.0 lb each | 23.6 | 6",
  "T-bone steaks 1½ inch, 2 per package | 17.9 | 6",
  "Cube steaks 1.0 lb each | 9.4 | 10",
  "Ground beef 1.0 lb each | 197.9 | 198",
  "Total | 248.8 | 220",
]

test "one press adds last time's cuts as they were packed, at this order's prices" {
  set_time_limit(2m)
  play(() => {
    earlier = last_years()
    scene = this_years(earlier)
    (was, old_bill, since) = (earlier.saved(), charges(earlier.anns_tab()), after_the_mail())
    tab = scene.anns_tab()
    expect tab.is_visible("Hill Farm, tag 41, cut on Mar 12, 2026") and outcome(tab).is_empty()
    tab.click(button)
    expect outcome(tab) == ["Added Chuck roasts, T-bone steaks, and Cube steaks."]
    expect sheet_rows(tab) == all_three and scene.total() == "$2,153.82"
    expect letters_since(since) == 0 and earlier.saved() == was

    old_tab = earlier.anns_tab()
    expect charges(old_tab) == old_bill and not old_tab.is_visible(button)
  })
}

test "chosen cuts stay as they're packed, and a second press leaves the order sent" {
  set_time_limit(2m)
  play(() => {
    scene = this_years(last_years())
    tab = scene.anns_tab()
    for target in ["Choose Flank steak", "Choose T-bone steaks", "Send to the butcher"] {
      tab.click(target)
    }

    expect scene.saved().status is :sent
    tab.click(button)
    expect outcome(tab) == ["Added Chuck roasts and Cube steaks."]
    expect sheet_rows(tab)[..5] == [
      "Chuck roasts 4.0 lb each | 23.6 | 6",
      "T-bone steaks 1 inch, 2 per package | 17.9 | 9",
      "Cube steaks 1.0 lb each | 9.4 | 10",
      "Flank steak Whole | 1.9 | 1",
      "Ground beef 1.0 lb each | 196.0 | 196",
    ]
    expect tab.texts(css("[aria-current=step]")) == ["Choosing"]

    tab.click("Send to the butcher")
    sent = scene.saved()
    wait(1m)
    tab.click(button)
    expect outcome(tab) == ["Nothing was added. There are no more cuts from last time."]
    expect sent.status is :sent and scene.saved() == sent
  })
}

test "a renamed cut is added, one that's now whole gets the usual, and one that's gone is named" {
  play(() => {
    earlier = last_years()
    stop_offering(earlier.sam, "T-bone steaks")
    edit_cut(earlier.sam, "Chuck roasts", it => {
      it.style = :one_piece
      it.portion = none
    })

    edit_cut(earlier.sam, "Cube steaks", it => { it.name = "Minute steaks" })
    tab = this_years(earlier).anns_tab()
    tab.click(button)
    gone = "T-bone steaks couldn't be added, since that cut is no longer offered."
    expect outcome(tab) == ["Added Chuck roasts and Minute steaks.", gone]
    expect sheet_rows(tab)[..3] == [
      "Chuck roasts Whole | 23.6 | 1",
      "Minute steaks 1.0 lb each | 9.4 | 10",
      "Ground beef 1.0 lb each | 215.8 | 216",
    ]

    tab.click(button)
    expect outcome(tab) == ["Nothing was added.", gone]
  })
}

test "a cut that's newer than this order's chart is added once the butcher has updated the order" {
  play(() => {
    scene = Scene(:standard)
    enter_cut(scene.sam, "Denver steaks", cut_named(scene.sam, "Chuck steaks"))
    scene.another("ann", "52", "2026-09-04", ["Denver steaks", "Stew meat"]).make_ready()
    tab = scene.anns_tab()
    tab.click(button)
    expect outcome(tab) == [
      "Added Stew meat.",
      "Denver steaks couldn't be added, but the butcher can update the order to offer it.",
    ]

    scene.update()
    wait(5s)
    tab.click(button)
    expect outcome(tab) == ["Added Denver steaks."]
      and scene.chosen() == ["Denver steaks", "Stew meat"]
  })
}

test "a cut that was removed and entered again has been replaced, and can be chosen by hand" {
  play(() => {
    earlier = last_years()
    cubes = cut_named(earlier.sam, "Cube steaks")
    for name in ["T-bone steaks", "Cube steaks"] { stop_offering(earlier.sam, name) }
    enter_cut(earlier.sam, "Cube steaks", cubes)
    scene = this_years(earlier)
    tab = scene.anns_tab()
    tab.click(button)
    expect outcome(tab) == [
      "Added Chuck roasts.",
      "T-bone steaks couldn't be added, since that cut is no longer offered.",
      "Cube steaks couldn't be added, since that cut has been replaced. The new one can be chosen by hand.",
    ]

    expect scene.chosen() == ["Chuck roasts"]
    tab.click("Choose Cube steaks")
    expect scene.chosen() == ["Chuck roasts", "Cube steaks"]
  })
}

test "a later order is last time if it's ready, and a first order has no button" {
  play(() => {
    (scene, bo) = (this_years(last_years()), joined("bo"))
    scene.another("ann", "52", "2026-09-04", ["Stew meat"]).make_ready()
    scene.another("ann", "63", "2026-12-01", ["Short ribs"]).lock()
    tab = scene.anns_tab()
    expect tab.is_visible("Hill Farm, tag 52, cut on Sep 4, 2026")
    tab.click(button)
    expect outcome(tab) == ["Added Stew meat."] and scene.chosen() == ["Stew meat"]
    expect sheet_rows(tab)[0] == "Stew meat 1.0 lb each | 12.4 | 13"

    bos = bo.open_tab("/orders/{open_for(scene.sam, "bo", tag: "42")}")
    expect bos.is_visible("Choose Stew meat") and not bos.is_visible(button)
  })
}

test "last time follows a corrected cutting day" {
  play(() => {
    scene = this_years(last_years())
    later = scene.another("ann", "52", "2026-09-04", ["Stew meat"])
    later.make_ready()
    tab = scene.anns_tab()
    expect tab.is_visible("Hill Farm, tag 52, cut on Sep 4, 2026")

    correct(later.sams_tab(), "Cutting day", "2025-09-04")
    wait(5s)
    expect later.saved().status is :ready
    expect tab.is_visible("Hill Farm, tag 41, cut on Mar 12, 2026")
  })
}

test "a butcher who is choosing for Ann adds her cuts, and not their own" {
  play(() => {
    scene = this_years(last_years())
    own = scene.another("sam", "90", "2026-10-01", ["Osso buco"])
    own.make_ready()
    own.collect()
    tab = scene.sams_tab()
    tab.click("Choose for them")
    expect tab.is_visible("Hill Farm, tag 41, cut on Mar 12, 2026")
    tab.click(button)
    expect sheet_rows(tab) == all_three
    tab.click("Cut sheet")
    expect tab.texts(css(".history li"))[0].starts_with("sam changed the cuts")
  })
}

test "choices that are still being saved come first, and rule out last time's rivals" {
  play(() => {
    scene = this_years(last_years())
    tab = scene.anns_tab()
    tab.set_network(:late_request(2s), only: "/_calls/orders/change")
    for target in ["Choose Strip steaks", "Choose Filet mignon", button] { tab.click(target) }
    wait(15s)
    expect outcome(tab) == [
      "Added Chuck roasts and Cube steaks.",
      "T-bone steaks couldn't be added, since the same meat was going to Strip steaks and Filet mignon.",
    ]
    expect scene.chosen() == ["Chuck roasts", "Strip steaks", "Filet mignon", "Cube steaks"]
  })
}

test "whatever the network does, the added cuts are named, and Send waits for them" {
  set_time_limit(2m)
  play(() => {
    tab = this_years(last_years()).anns_tab()
    tab.set_network(each(:late_request(2s), :lost_reply(1), :lost_request(1)))
    tab.click(button)
    expect tab.is_visible("Saving…") and tab.is_disabled("Send to the butcher")
    wait(45s)
    expect outcome(tab) == ["Added Chuck roasts, T-bone steaks, and Cube steaks."]
    expect tab.is_visible("Choices saved") and sheet_rows(tab) == all_three
  })
}

test "a press never draws on an order that the screen didn't name" {
  play(() => {
    scene = this_years(last_years())
    (later, tab) = (scene.another("ann", "52", "2026-09-04", ["Stew meat"]), scene.anns_tab())
    tab.set_network(:late_request(2s))
    tab.click(button)
    later.make_ready()
    wait(5s)
    expect says_it_has_changed(tab) and scene.chosen().is_empty()

    tab.set_network(:ok)
    wait(15s)
    expect tab.is_visible("Hill Farm, tag 52, cut on Sep 4, 2026")
    tab.click(button)
    expect scene.chosen() == ["Stew meat"]
  })
}
