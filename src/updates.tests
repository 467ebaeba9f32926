// Scenes in which a butcher edits the chart, and then updates Ann's order.
import test_tabs { css }
import server/scenarios { TestClient, wait }
import ../share/chart { Fees }
import ./account { signed_in }
import ./helpers/chart_work { edit_cut, set_fees, stop_offering }
import ./helpers/letters { after_the_mail, last_letter, letters_since }
import ./helpers/scene { Scene }
import ./helpers/tabs { notices, press_just_after, says_it_has_changed, sheet_rows }
import ./main { play }
import ./orders

with scenarios, test_tabs

test "an order keeps its chart until it's updated, and then the customer is told what went" {
  play(() => {
    scene = Scene()
    for name in ["Filet", "Strip"] { scene.ann.send(scene.choosing(name)) }
    (tab, ann) = (scene.sams_tab(), scene.anns_tab())
    expect not tab.is_visible("Update this order")
    stop_offering(scene.sam, "Filet")
    wait(5s)
    expect ann.texts(css(".chosen h3")) == ["Strip", "Filet"]
    expect tab.has_text(css(".alert"), "Updating it takes off Filet.")

    tab.click("Update this order")
    wait(5s)
    expect ann.texts(css(".chosen h3")) == ["Strip"] and not tab.is_visible("Update this order")
    expect ann.is_visible("The butcher's chart has changed, which took Filet off this order.")

    // The order changed while it was on her screen, so her first press only tells her that.
    ann.click("Send to the butcher")
    expect ann.has_text(css("form"), "has changed since") and scene.saved().status is :choosing
    ann.click("Send to the butcher")
    expect ann.count(css(".alert")) == 0
  })
}

test "a new description and share come in, and leave the order sent" {
  play(() => {
    scene = Scene(:standard)
    scene.send_with(["Chuck roasts"])
    tab = scene.sams_tab()
    expect sheet_rows(tab)[0] == "Chuck roasts 3.0 lb each | 23.5 | 8"
    edit_cut(scene.sam, "Chuck roasts", it => {
      it.description = "For a Sunday."
      it.share = 9
    })

    since = after_the_mail()
    tab.reload()
    expect tab.has_text(css(".alert"), "Updating it keeps every chosen cut.")
    tab.click("Update this order")
    expect scene.saved().status is :sent and letters_since(since) == 0

    ann = scene.anns_tab()
    expect sheet_rows(ann)[..2]
      == ["Chuck roasts 3.0 lb each | 22.3 | 8", "Ground beef 1.0 lb each | 225.7 | 226"]
    expect ann.is_visible("For a Sunday.") and ann.count(css(".alert")) == 0
  })
}

test "the warning, the history and the notice name what's altered, apart from what's taken off" {
  play(() => {
    scene = Scene(:standard)
    scene.ann.send(scene.choosing("Chuck steaks"))
    scene.ann.send(
      Server.orders.change(scene.id, :repack("chuck-steaks", :steaks(:one_and_a_half, 4)))
    )
    scene.send_with(["T-bone steaks"])
    stop_offering(scene.sam, "T-bone steaks")
    edit_cut(scene.sam, "Chuck steaks", it => {
      it.style = :roasts
      it.portion = 3
    })

    altered = "Chuck steaks (back to the usual packing)"
    (since, tab) = (after_the_mail(), scene.sams_tab())
    expect tab.has_text(css(".alert"), "Updating it takes off T-bone steaks, and alters {altered}.")
    tab.click("Update this order")
    expect scene.saved().status is :choosing and letters_since(since) == 1
    expect last_letter(since).lines() == [
      "The butcher's chart has changed some of your cuts. Check your order, and send it:",
      "",
      "https://app.example/orders/{scene.id}",
    ]

    expect sheet_rows(tab)[0] == "Chuck steaks 3.0 lb each | 21.0 | 7"
    expect tab.texts(css(".history li"))[0].starts_with(
      "sam brought in the latest chart, which took off T-bone steaks, and altered {altered}"
    )

    expect scene.anns_tab().texts(css(".alert")) == [
      "The butcher's chart has changed, which took T-bone steaks off this order, and altered {altered}.",
    ]
  })
}

test "capitals and a second space leave a cut as it was, and a space within a word alters it" {
  play(() => {
    scene = Scene(:priced)
    scene.send_with(["Ribeye steaks"])
    since = after_the_mail()
    edit_cut(scene.sam, "Ribeye steaks", it => { it.name = "RIBEYE  steaks" })
    scene.update()
    expect scene.saved().status is :sent and letters_since(since) == 0
    expect scene.chosen() == ["RIBEYE  steaks", "Cube steaks"]

    edit_cut(scene.sam, "RIBEYE  steaks", it => { it.name = "Rib eye steaks" })
    scene.update()
    expect scene.saved().status is :choosing and letters_since(since) == 1
  })
}

table Tweak | is_told: Bool {
  describe  | false
  reshare   | false
  reweigh   | false
  retick    | false
  rename    | true
  restyle   | true
  widen     | true
  remove    | true
}

fn make_tweak(butcher: TestClient, name: Str, tweak: Tweak) {
  match tweak {
    :describe => edit_cut(butcher, name, it => { it.description = "Tasty." })
    :reshare => edit_cut(butcher, name, it => { it.share = 1 })
    :reweigh => edit_cut(butcher, name, it => { it.portion = 7 })
    :retick => edit_cut(butcher, name, it => it.section_ids.reverse())
    :rename => edit_cut(butcher, name, it => { it.name = "Big steaks" })
    :restyle => edit_cut(butcher, name, it => { it.style = :packs })
    :widen => edit_cut(butcher, name, it => it.section_ids.push("flank"))
    :remove => stop_offering(butcher, name)
  }
}

test "whatever the edit, an update unsends and emails just when a chosen cut goes or is altered" {
  set_time_limit(5m)
  (tweak, is_chosen, is_sent) = (each(Tweak.all), each(true, false), each(true, false))
  play(() => {
    scene = Scene(:standard)
    scene.ann.send(scene.choosing("T-bone steaks"))
    if is_sent { scene.send_with([]) }
    make_tweak(scene.sam, if is_chosen { "T-bone steaks" } else { "Round steaks" }, tweak)
    since = after_the_mail()

    // The second update finds nothing new.
    for _ in 0..2 { scene.update() }
    is_told = is_chosen and tweak.is_told
    expect letters_since(since) == if is_told { 1 } else { 0 }
    expect (scene.saved().status is :sent) == (is_sent and not is_told)
    steps = scene.saved().history.map(event => event.step.effects())
    expect steps.any(it => not (it.lost_cuts.is_empty() and it.altered_cuts.is_empty())) == is_told
  })
}

// ## Prices

test "a higher fee is handled as an altered cut is, even if the total falls" {
  play(() => {
    scene = Scene(:priced)
    set_fees(scene.sam, Fees { cutting: 1.05, slaughter: 10 })
    edit_cut(scene.sam, "Cube steaks", it => { it.name = "Minute steaks" })
    (altered, fee) = ("Cube steaks (now Minute steaks)", "the cutting fee from $0.95 to $1.05")
    (since, tab) = (after_the_mail(), scene.sams_tab())
    ann = scene.anns_tab()
    expect tab.has_text(css(".alert"), "Updating it alters {altered}, and raises {fee}.")
    expect scene.total() == "$2,153.82"

    tab.click("Update this order")
    expect scene.saved().status is :choosing and letters_since(since) == 1
    expect scene.total() == "$2,143.95"
    expect last_letter(since).lines()[0]
      == "The butcher's chart has changed some of your cuts, and raised a price. Check your order, and send it:"
    expect tab.texts(css(".history li"))[0]
      .starts_with("sam brought in the latest chart, which altered {altered}, and raised {fee}")
    expect ann.texts(css(".alert")) == [
      "The butcher's chart has changed, which altered {altered}.",
      "The butcher has raised {fee}.",
    ]

    scene.send_with([])
    wait(5s)
    expect ann.count(css(".alert")) == 0
  })
}

test "one update takes off a cut, alters one and raises two prices, and is told in that order" {
  play(() => {
    scene = Scene(:priced)
    scene.send_with(["T-bone steaks"])
    stop_offering(scene.sam, "T-bone steaks")
    edit_cut(scene.sam, "Cube steaks", it => {
      it.name = "Minute steaks"
      it.extra = 1
    })

    set_fees(scene.sam, Fees { cutting: 1.05, slaughter: 60 })
    altered = "Cube steaks (now Minute steaks)"
    prices =
      "the cutting fee from $0.95 to $1.05 and the extra on Minute steaks from $0.75 to $1.00"
    (since, tab) = (after_the_mail(), scene.sams_tab())
    expect tab.has_text(
      css(".alert"),
      "Updating it takes off T-bone steaks, and alters {altered}, and raises {prices}.",
    )

    tab.click("Update this order")
    expect tab.texts(css(".history li"))[0].starts_with(
      "sam brought in the latest chart, which took off T-bone steaks, and altered {altered}, and raised {prices}"
    )

    expect notices(scene.anns_tab()) == [
      "The butcher's chart has changed, which took T-bone steaks off this order, and altered {altered}.",
      "The butcher has raised {prices}.",
    ]

    expect letters_since(since) == 1 and scene.saved().status is :choosing
    expect scene.total() == "$2,196.30"
  })
}

test "a lower fee, and an extra on an unchosen cut, come in without a word" {
  play(() => {
    scene = Scene(:priced)
    set_fees(scene.sam, Fees { cutting: 0.95, slaughter: 50 })
    edit_cut(scene.sam, "Stew meat", it => { it.extra = 2 })
    since = after_the_mail()
    scene.update()
    expect scene.saved().status is :sent and letters_since(since) == 0
    expect scene.total() == "$2,143.82"
    ann = scene.anns_tab()
    expect ann.is_visible("$2.00 extra per pound") and ann.count(css(".alert")) == 0
  })
}

test "several rises are one email with no amounts, and wait until the order is unlocked" {
  play(() => {
    scene = Scene(:priced)
    set_fees(scene.sam, Fees { cutting: 0.95, slaughter: 60.01 })
    edit_cut(scene.sam, "Cube steaks", it => { it.extra = 1 })
    scene.lock()
    expect scene.update() fails e and e.code == "locked"
    scene.unlock()

    since = after_the_mail()
    for _ in 0..2 { scene.update() }
    expect letters_since(since) == 1
    expect last_letter(since).lines() == [
      "The butcher has raised a price. Check your order, and send it:",
      "",
      "https://app.example/orders/{scene.id}",
    ]

    expect scene.anns_tab().texts(css(".alert")) == [
      "The butcher has raised the slaughter fee from $60.00 to $60.01 and the extra on Cube steaks from $0.75 to $1.00.",
    ]
  })
}

// ## A warning that has gone out of date

// What another butcher has just done to the chart, and what Sam's warning says before and after.
table Meanwhile | before: Str                                  | after: Str {
  removed       | "keeps every chosen cut"                     | "takes off Cube steaks"
  altered       | "keeps every chosen cut"                     | "alters Arm roasts (now Shoulder roasts)"
  repriced      | "raises the cutting fee from $0.95 to $1.05" | "raises the cutting fee from $0.95 to $1.10"
}

test "an update is stopped once if the chart has just changed what it takes off, alters or raises" {
  set_time_limit(5m)
  (meanwhile, is_sent) = (each(Meanwhile.all), each(true, false))
  play(() => {
    (scene, admin) = (Scene(:priced), signed_in("admin"))
    scene.ann.send(scene.choosing("Arm roasts"))
    scene.ann.send(Server.orders.change(scene.id, :repack("arm-roasts", :by_weight(5))))
    if is_sent { scene.send_with([]) }
    stop_offering(admin, "Osso buco")
    if meanwhile is :repriced { set_fees(admin, Fees { cutting: 1.05, slaughter: 10 }) }
    (since, was, tab) = (after_the_mail(), scene.saved(), scene.sams_tab())
    expect tab.has_text(css(".alert"), "Updating it {meanwhile.before}.")

    press_just_after(tab, "Update this order", () => match meanwhile {
      :removed => stop_offering(admin, "Cube steaks")
      :altered => edit_cut(admin, "Arm roasts", it => { it.name = "Shoulder roasts" })
      :repriced => set_fees(admin, Fees { cutting: 1.1, slaughter: 10 })
    })

    expect scene.saved() == was and letters_since(since) == 0 and says_it_has_changed(tab)
    expect tab.has_text(css(".alert"), "Updating it {meanwhile.after}.")

    tab.set_network(:ok)
    tab.click("Update this order")
    expect scene.saved().status is :choosing and letters_since(since) == 1
    roasts = if meanwhile is :altered { "Shoulder roasts" } else { "Arm roasts" }
    expect scene.chosen() == if meanwhile is :removed { [roasts] } else { [roasts, "Cube steaks"] }
    expect sheet_rows(tab)[0] == "{roasts} 5.0 lb each | 14.9 | 3"
  })
}
