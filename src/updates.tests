// Scenes in which a butcher edits the standard chart, and then updates Ann's sent order.
import calls { Edit }
import test_tabs { css }
import server/scenarios { TestClient }
import ../share/chart_details { CutDetails }
import ./charts { cut_named }
import ./main { play }
import ./order_screen { sheet_rows }
import ./orders { Scene }

with scenarios, test_tabs

fn send_with(scene: Scene, cut_names: [Str]) {
  for name in cut_names { scene.ann.send(scene.choosing(name)) }
  _ = scene.ann.send(Server.orders.send(scene.id, scene.seen(), Edit.of("", "")))
}

fn edit_cut(butcher: TestClient, name: Str, make_edit: fn(edit CutDetails)) {
  cut = cut_named(butcher, name)
  var details = CutDetails(cut)
  make_edit(edit details)
  _ = butcher.send(Server.charts.change_cut(cut.id, Edit.of(CutDetails(cut), details)))
}

test "a new description and share come in, and leave the order sent" {
  play(() => {
    scene = Scene.standard()
    send_with(scene, ["Chuck roasts"])
    tab = scene.sam.open_tab("/orders/{scene.id}")
    expect sheet_rows(tab)[0] == "Chuck roasts 3.0 lb each | 23.5 | 8"
    edit_cut(scene.sam, "Chuck roasts", it => {
      it.description = "For a Sunday."
      it.share = 9
    })

    tab.reload()
    expect tab.has_text(css(".alert"), "Updating it keeps every chosen cut.")
    tab.click("Update this order")
    expect scene.saved().status is :sent

    ann = scene.ann.open_tab("/orders/{scene.id}")
    expect sheet_rows(ann)[..2]
      == ["Chuck roasts 3.0 lb each | 22.3 | 8", "Ground beef 1.0 lb each | 225.7 | 226"]
    expect ann.is_visible("For a Sunday.") and ann.count(css(".alert")) == 0
  })
}
