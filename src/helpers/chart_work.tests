// What a butcher does to the shop's chart, by calling the server directly.
import calls { Edit, Seen }
import server/scenarios { TestClient }
import ../../share/chart { Cut, Fees, small_chart }
import ../../share/chart_details { CutDetails, SectionDetails }
import ../charts

// Enters the small chart as a butcher would, so the server gives out its own ids.
pub fn enter_small_chart(butcher: TestClient) {
  for section in small_chart.sections {
    butcher.send(Server.charts.add_section(SectionDetails(section)))
  }

  saved = butcher.send(Server.charts.current()).sections
  for cut in small_chart.cuts {
    names = small_chart.sections_of(cut).map(section => section.name)
    section_ids = saved.filter(section => names.has(section.name)).map(section => section.id)
    butcher.send(Server.charts.add_cut(CutDetails { ..CutDetails(cut), section_ids }))
  }
}

pub fn cut_named(client: TestClient, name: Str) -> Cut {
  client.send(Server.charts.current()).cuts.first_where(cut => cut.name == name)
    else panic("that cut isn't on the chart")
}

pub fn enter_cut(butcher: TestClient, name: Str, like: Cut) {
  butcher.send(Server.charts.add_cut(CutDetails { ..CutDetails(like), name }))
}

pub fn edit_cut(butcher: TestClient, name: Str, make_edit: fn(edit CutDetails)) {
  cut = cut_named(butcher, name)
  var details = CutDetails(cut)
  make_edit(edit details)
  _ = butcher.send(Server.charts.change_cut(cut.id, Edit.of(CutDetails(cut), details)))
}

pub fn stop_offering(butcher: TestClient, name: Str) {
  cut = cut_named(butcher, name)
  butcher.send(Server.charts.remove_cut(cut.id, Seen.of(CutDetails(cut))))
}

pub fn fees_of(client: TestClient) -> Fees { client.send(Server.charts.current()).fees }

pub fn set_fees(butcher: TestClient, fees: Fees) {
  _ = butcher.send(Server.charts.change_fees(Edit.of(fees_of(butcher), fees)))
}
