// The example in README.md, step by step.
import test_tabs { css, open_tab }
import server/scenarios { wait }
import ./account { join_by_form, sign_in_by_form }
import ./helpers/tabs {
  balance, beef_field, charges, enter_weight, hanging_field, record, says_it_has_changed,
  sheet_rows,
}
import ./main { play }

test "README's example goes from a new shop to a pickup, with the figures that it gives"
    with scenarios, test_tabs {
  set_time_limit(2m)
  play(() => {
    butcher = open_tab("/")
    sign_in_by_form(butcher, "admin", "a-password")
    for target in ["Chart", "Load the standard chart", "Edit Cube steaks"] { butcher.click(target) }
    butcher.type("Extra per pound ($)", "0.75")
    for target in ["Save", "Fees"] { butcher.click(target) }
    butcher.type("Cutting fee per hanging pound ($)", "0.95")
    butcher.type("Slaughter fee per side ($)", "60")
    butcher.click("Save the fees")

    ann = open_tab("/", browser: "private window")
    join_by_form(ann, "ann")

    for target in ["Orders", "Open an order"] { butcher.click(target) }
    butcher.type("Customer", "ann@example.com")
    butcher.press("enter")
    butcher.type("Farm", "Hill Farm")
    butcher.type("Animal's tag", "41")
    butcher.type("Cutting day", "2027-03-12")
    butcher.type(hanging_field, "401.3")
    butcher.type(beef_field, "4.25")
    expect butcher.is_visible("That's 248.8 usable pounds.")
    butcher.click("Open the order")

    wait(5s)
    for target in ["Choose your cuts", "Choose T-bone steaks"] { ann.click(target) }
    expect ann.texts(css(".ruled-out h3")) == ["Strip steaks", "Filet mignon", "Whole tenderloin"]
    ann.click("Choose Cube steaks")
    expect ann.texts(css(".running-total")) == ["Estimated total $2,153.82"]
    expect sheet_rows(ann)[..3] == [
      "T-bone steaks 1 inch, 2 per package | 17.9 | 9",
      "Cube steaks 1.0 lb each | 9.4 | 10",
      "Ground beef 1.0 lb each | 221.5 | 222",
    ]

    ann.click("Send to the butcher")
    wait(5s)
    butcher.click("Lock the order")
    expect says_it_has_changed(butcher)
    for target in ["Lock the order", "Real weights"] { butcher.click(target) }
    enter_weight(butcher, "T-bone steaks", "18.2", "9")
    enter_weight(butcher, "Cube steaks", "10.3", "10")
    enter_weight(butcher, "Ground beef", "219", "219")
    for target in ["Save and mark ready", "Bill"] { butcher.click(target) }
    expect charges(butcher) == [
      "Beef 401.3 lb × $4.25 | $1,705.53",
      "Cutting and wrapping 401.3 lb × $0.95 | $381.24",
      "Slaughter 1 side × $60.00 | $60.00",
      "Cube steaks 10.3 lb × $0.75 extra | $7.73",
      "Total | $2,154.50",
    ]

    record(butcher, "2154.50")
    expect balance(butcher) == "Paid in full"
    butcher.click("Mark as picked up")
    wait(5s)
    expect ann.is_visible("You've picked this up. Enjoy!")
  })
}
