// Scenes in which a butcher sets prices.
import calls { Edit, Seen }
import test_tabs { css }
import server/scenarios { wait }
import ../share/chart { Fees }
import ../share/price_rises
import ../share/terms { Side }
import ./account { joined, signed_in }
import ./charts
import ./helpers/chart_work {
  cut_named, edit_cut, enter_small_chart, fees_of, set_fees, stop_offering,
}
import ./helpers/letters { after_the_mail, last_letter, letters_since }
import ./helpers/scene { Scene }
import ./helpers/tabs {
  beef_field, correct, hanging_field, press_just_after, says_it_has_changed, start_correction,
}
import ./main { play }
import ./shop

with scenarios, test_tabs

test "the fees start at nothing, and are dollars and cents up to $999.99" {
  play(() => {
    butcher = signed_in("admin")
    tab = butcher.open_tab("/chart")
    tab.click("Fees")
    (cutting, slaughter) = ("Cutting fee per hanging pound ($)", "Slaughter fee per side ($)")
    expect tab.value(cutting) == "0.00" and tab.value(slaughter) == "0.00"
    tab.type(slaughter, "999.99")
    for wrong in ["1000", "-0.01", "0.955", ""] {
      tab.type(cutting, wrong)
      tab.click("Save the fees")
      expect tab.count(css(".field-error")) == 1 and fees_of(butcher) == Fees {}
    }

    tab.type(cutting, "0.95")
    tab.click("Save the fees")
    expect fees_of(butcher) == Fees { cutting: 0.95, slaughter: 999.99 }
  })
}

test "only a butcher sets the fees, and not from an old screen" {
  play(() => {
    (butcher, ann) = (signed_in("admin"), joined("ann"))
    setting = Server.charts.change_fees(Edit.of(Fees {}, Fees { cutting: 1 }))
    expect ann.send(setting) fails e and e.kind is :forbidden
    set_fees(butcher, Fees { slaughter: 60 })
    expect butcher.send(setting) fails e and e.code == "changed_elsewhere"
    expect fees_of(ann) == Fees { slaughter: 60 }
  })
}

test "the fees outlast every other edit of the chart" {
  play(() => {
    (butcher, fees) = (signed_in("admin"), Fees { cutting: 0.95, slaughter: 60 })
    set_fees(butcher, fees)
    if each(true, false) {
      butcher.send(Server.charts.load_standard())
    } else {
      enter_small_chart(butcher)
      stop_offering(butcher, "Filet")
    }

    expect fees_of(butcher) == fees
  })
}

test "a cut's extra is set in its form, and is on its card once the order is updated" {
  play(() => {
    scene = Scene()
    tab = scene.sam.open_tab("/chart")
    tab.click("Edit Pot roast")
    expect tab.value("Extra per pound ($)") == "0.00"
    tab.type("Extra per pound ($)", "0.75")
    tab.click("Save")
    expect tab.texts(css("tbody td"))[5] == "$0.75" and tab.texts(css("tbody td"))[12] == ""
    edit_cut(scene.sam, "Pot roast", it => { it.description = "Tied." })
    expect cut_named(scene.ann, "Pot roast").extra == 0.75

    ann = scene.anns_tab()
    expect ann.count(css(".extra")) == 0
    scene.update()
    ann.reload()
    expect ann.texts(css(".extra")) == ["$0.75 extra per pound"]
    expect ann.texts(css(".cut:has(.extra) h3")) == ["Pot roast"]
  })
}

// ## Updates

test "a higher fee is handled as an altered cut is, even if the total falls" {
  play(() => {
    scene = Scene(:priced)
    set_fees(scene.sam, Fees { cutting: 1.05, slaughter: 10 })
    edit_cut(scene.sam, "Cube steaks", it => { it.name = "Minute steaks" })
    (altered, fee) = ("Cube steaks (now Minute steaks)", "the cutting fee from $0.95 to $1.05")
    (since, tab) = (after_the_mail(), scene.sams_tab())
    ann = scene.anns_tab()
    expect tab.has_text(css(".alert"), "Updating it alters {altered}, and raises {fee}.")
    expect scene.total() == "$2,153.82"

    tab.click("Update this order")
    expect scene.saved().status is :choosing and letters_since(since) == 1
    expect scene.total() == "$2,143.95"
    expect last_letter(since).lines()[0]
      == "The butcher's chart has changed some of your cuts, and raised a price. Check your order, and send it:"
    expect tab.texts(css(".history li"))[0]
      .starts_with("sam brought in the latest chart, which altered {altered}, and raised {fee}")
    expect ann.texts(css(".alert")) == [
      "The butcher's chart has changed, which altered {altered}.",
      "The butcher has raised {fee}.",
    ]

    scene.send_with([])
    wait(5s)
    expect ann.count(css(".alert")) == 0
  })
}

test "an update is stopped once if a fee has just risen further" {
  play(() => {
    (scene, admin) = (Scene(:priced), signed_in("admin"))
    set_fees(scene.sam, Fees { cutting: 1.05, slaughter: 10 })
    since = after_the_mail()
    (sent, tab) = (scene.saved(), scene.sams_tab())
    press_just_after(tab, "Update this order", () => set_fees(admin, Fees {
      cutting: 1.1,
      slaughter: 10,
    }))

    expect scene.saved() == sent and letters_since(since) == 0
    expect says_it_has_changed(tab)
    expect tab.has_text(css(".alert"), "Updating it raises the cutting fee from $0.95 to $1.10.")
  })
}

test "a lower fee, and an extra on an unchosen cut, come in without a word" {
  play(() => {
    scene = Scene(:priced)
    set_fees(scene.sam, Fees { cutting: 0.95, slaughter: 50 })
    edit_cut(scene.sam, "Stew meat", it => { it.extra = 2 })
    since = after_the_mail()
    scene.update()
    expect scene.saved().status is :sent and letters_since(since) == 0
    expect scene.total() == "$2,143.82"
    ann = scene.anns_tab()
    expect ann.is_visible("$2.00 extra per pound") and ann.count(css(".alert")) == 0
  })
}

test "several rises are one email with no amounts, and wait until the order is unlocked" {
  play(() => {
    scene = Scene(:priced)
    set_fees(scene.sam, Fees { cutting: 0.95, slaughter: 60.01 })
    edit_cut(scene.sam, "Cube steaks", it => { it.extra = 1 })
    scene.lock()
    expect scene.update() fails e and e.code == "locked"
    scene.unlock()

    since = after_the_mail()
    for _ in 0..2 { scene.update() }
    expect letters_since(since) == 1
    expect last_letter(since).lines() == [
      "The butcher has raised a price. Check your order, and send it:",
      "",
      "https://app.example/orders/{scene.id}",
    ]

    expect scene.anns_tab().texts(css(".alert")) == [
      "The butcher has raised the slaughter fee from $60.00 to $60.01 and the extra on Cube steaks from $0.75 to $1.00.",
    ]
  })
}

// ## The beef's price

test "a higher price for the beef is warned of, unsends the order and is told to the customer" {
  play(() => {
    scene = Scene(:priced)
    (since, tab) = (after_the_mail(), scene.sams_tab())
    start_correction(tab, [])
    expect tab.value(beef_field) == "4.25" and tab.count(css(".alert")) == 0
    tab.type(beef_field, "4.50")
    rise = "the beef's price from $4.25 to $4.50"
    expect tab.texts(css(".alert")) == [
      "Saving this raises {rise}. The customer is then emailed, and asked to check the order and send it.",
    ]

    tab.click("Save")
    expect scene.saved().status is :choosing and letters_since(since) == 1
    expect scene.total() == "$2,254.14" and not last_letter(since).contains("$")
    expect tab.texts(css(".history li"))[0]
      .starts_with("sam corrected the side's details, which raised {rise}")
    expect scene.anns_tab().texts(css(".alert")) == ["The butcher has raised {rise}."]
  })
}

test "a lower price for the beef, or a heavier side, leaves the order sent" {
  play(() => {
    scene = Scene(:priced)
    (since, tab) = (after_the_mail(), scene.sams_tab())
    start_correction(tab, [(beef_field, each("4.24", "4.25")), (hanging_field, "500")])
    expect tab.count(css(".alert")) == 0
    tab.click("Save")
    expect scene.saved().side.hanging == 500
    expect scene.saved().status is :sent and letters_since(since) == 0
  })
}

test "a locked order's price can't be raised, but can be lowered until it's picked up" {
  play(() => {
    scene = Scene(:priced)
    scene.lock()
    (since, tab) = (after_the_mail(), scene.sams_tab())
    correct(tab, beef_field, "4.50")
    expect tab.has_text(css("dialog"), "This order is locked, so its price can't be raised.")
    tab.type(beef_field, "4")
    tab.click("Save")
    expect scene.saved().side.beef_price == 4
    expect scene.saved().status is :locked and letters_since(since) == 0

    _ = scene.sam.send(scene.finishing())
    expect scene.sam.send(scene.repricing(5)) fails e and e.message.contains("can't be raised")
    _ = scene.sam.send(scene.repricing(3.5))
    scene.collect()
    expect scene.sam.send(scene.repricing(each(3, 5))) fails e
      and e.message.contains("has been picked up")
  })
}

test "a correction is stopped if another butcher's has made it a rise" {
  play(() => {
    (scene, admin) = (Scene(:priced), signed_in("admin"))
    (since, tab) = (after_the_mail(), scene.sams_tab())
    start_correction(tab, [(beef_field, "4")])
    press_just_after(tab, "Save", () => { _ = admin.send(scene.repricing(3.5)) })
    expect scene.saved().side.beef_price == 3.5
    expect scene.saved().status is :sent and letters_since(since) == 0
    expect tab.has_text(css("dialog"), "raises the beef's price from $3.50 to $4.00.")
  })
}

test "the server takes no rise that the butcher wasn't warned of, and none from a customer" {
  play(() => {
    scene = Scene(:priced)
    (sent, since) = (scene.saved(), after_the_mail())
    change = Edit.of(sent.side, Side { ..sent.side, beef_price: 4.5 })
    warning = Seen.of(price_rises.of_beef(each(4, 4.5), 4.5))
    expect scene.sam.send(Server.shop.correct_side(scene.id, warning, change)) fails e
      and e.code == "changed_elsewhere"
    expect scene.ann.send(scene.repricing(1)) fails e and e.kind is :forbidden
    expect scene.saved() == sent and letters_since(since) == 0
  })
}
