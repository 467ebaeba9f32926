// Scenes in which a butcher sets the chart's fees and extras.
import calls { Edit }
import test_tabs { css }
import server/scenarios
import ../share/chart { Fees }
import ./account { joined, signed_in }
import ./charts
import ./helpers/chart_work {
  cut_named, edit_cut, enter_small_chart, fees_of, set_fees, stop_offering,
}
import ./helpers/scene { Scene }
import ./main { play }

with scenarios, test_tabs

test "the fees start at nothing, and are dollars and cents up to $999.99" {
  play(() => {
    butcher = signed_in("admin")
    tab = butcher.open_tab("/chart")
    tab.click("Fees")
    (cutting, slaughter) = ("Cutting fee per hanging pound ($)", "Slaughter fee per side ($)")
    expect tab.value(cutting) == "0.00" and tab.value(slaughter) == "0.00"
    tab.type(slaughter, "999.99")
    for wrong in ["1000", "-0.01", "0.955", ""] {
      tab.type(cutting, wrong)
      tab.click("Save the fees")
      expect tab.count(css(".field-error")) == 1 and fees_of(butcher) == Fees {}
    }

    tab.type(cutting, "0.95")
    tab.click("Save the fees")
    expect fees_of(butcher) == Fees { cutting: 0.95, slaughter: 999.99 }
  })
}

test "only a butcher sets the fees, and not from an old screen" {
  play(() => {
    (butcher, ann) = (signed_in("admin"), joined("ann"))
    setting = Server.charts.change_fees(Edit.of(Fees {}, Fees { cutting: 1 }))
    expect ann.send(setting) fails e and e.kind is :forbidden
    set_fees(butcher, Fees { slaughter: 60 })
    expect butcher.send(setting) fails e and e.code == "changed_elsewhere"
    expect fees_of(ann) == Fees { slaughter: 60 }
  })
}

test "the fees outlast every other edit of the chart" {
  play(() => {
    (butcher, fees) = (signed_in("admin"), Fees { cutting: 0.95, slaughter: 60 })
    set_fees(butcher, fees)
    if each(true, false) {
      butcher.send(Server.charts.load_standard())
    } else {
      enter_small_chart(butcher)
      stop_offering(butcher, "Filet")
    }

    expect fees_of(butcher) == fees
  })
}

test "a cut's extra is set in its form, and is on its card once the order is updated" {
  play(() => {
    scene = Scene()
    tab = scene.sam.open_tab("/chart")
    tab.click("Edit Pot roast")
    expect tab.value("Extra per pound ($)") == "0.00"
    tab.type("Extra per pound ($)", "0.75")
    tab.click("Save")
    expect tab.texts(css("tbody td"))[5] == "$0.75" and tab.texts(css("tbody td"))[12] == ""
    edit_cut(scene.sam, "Pot roast", it => { it.description = "Tied." })
    expect cut_named(scene.ann, "Pot roast").extra == 0.75

    ann = scene.anns_tab()
    expect ann.count(css(".extra")) == 0
    scene.update()
    ann.reload()
    expect ann.texts(css(".extra")) == ["$0.75 extra per pound"]
    expect ann.texts(css(".cut:has(.extra) h3")) == ["Pot roast"]
  })
}
