// Scenes in which a butcher records what Ann pays, and they both see it on her bill.
import test_tabs { css }
import server/scenarios { wait }
import ./helpers/letters { after_the_mail, letters_since }
import ./helpers/scene { Scene }
import ./helpers/tabs { balance, charges, payment_rows, record }
import ./main { play }

with scenarios, test_tabs

test "a deposit is recorded once whatever the network does, and Ann sees it" {
  set_time_limit(2m)
  play(() => {
    scene = Scene(:priced)
    (since, tab) = (after_the_mail(), scene.at_the_till())
    expect balance(tab) == "Owed $2,153.82"
    tab.set_network(each(:lost_reply(1), :lost_request(1), :repeat(5s)))
    record(tab, "500", memo: "Deposit")
    wait(45s)
    expect scene.saved().status is :sent and letters_since(since) == 0
    expect tab.value("Amount ($)") == "" and tab.value("Memo") == ""
    for screen in [tab, scene.anns_tab()] {
      expect payment_rows(screen)
        == ["Payment Deposit Recorded by sam, Mar 1, 2027, 9:00 AM | −$500.00"]
      expect balance(screen) == "Owed $1,653.82"
    }
  })
}

test "a deposit isn't recorded again after its reply is lost and the page is reloaded" {
  play(() => {
    scene = Scene(:priced)
    tab = scene.at_the_till()
    tab.set_allowed(:dialogs, true)
    tab.set_network(:lost_reply(100), only: "/_calls/shop/record_payment")
    record(tab, "500")
    tab.reload()
    tab.set_network(:ok)
    tab.click("Bill")
    tab.click("Record")
    wait(45s)
    expect scene.recorded() == [500]
  })
}

test "two equal payments are both recorded" {
  play(() => {
    scene = Scene(:priced)
    tab = scene.at_the_till()
    for _ in 0..2 { record(tab, "500") }
    expect payment_rows(tab).size == 2 and balance(tab) == "Owed $1,153.82"
  })
}

test "the form refuses what isn't an amount, a long memo, and a refund of more than was paid" {
  play(() => {
    scene = Scene(:priced)
    scene.sam.send(scene.paying(500))
    tab = scene.at_the_till()
    for amount in ["", "0.00", "1.005", "-1", "100000"] {
      record(tab, amount)
      expect tab.count(css(".field-error")) == 1
    }

    record(tab, "1", memo: "x".repeat(61))
    expect tab.texts(css(".field-error")) == ["Keep the memo to 60 characters."]
    tab.type("Kind", "refund")
    record(tab, "500.01")
    expect tab.texts(css(".field-error")) == ["There's only $500.00 to refund."]
    expect scene.recorded() == [500]

    record(tab, "500")
    expect scene.recorded() == [500, -500] and tab.value("Kind") == "payment"
  })
}

test "a payment on an order with no charges puts it in credit" {
  play(() => {
    tab = Scene().at_the_till()
    expect tab.count(css(".bill")) == 0
    record(tab, "100")
    expect charges(tab) == ["Total | $0.00"] and balance(tab) == "In credit $100.00"
  })
}

test "a payment has a minus sign and a refund has none, wherever the bill is shown" {
  set_time_limit(2m)
  play(() => {
    scene = Scene(:priced)
    till = scene.at_the_till()
    record(till, "500")
    till.type("Kind", "refund")
    record(till, "20")
    for tab in [till, scene.anns_tab(), scene.anns_receipt()] {
      expect tab.texts(css(".payments .amount")) == ["−$500.00", "$20.00"]
      expect balance(tab) == "Owed $1,673.82"
    }
  })
}
