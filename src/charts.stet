// The shop's chart, which everyone may read and only butchers may change. An order has a copy of
// its own, so nothing here changes one.
import calls { Edit, Seen }
import server/backend { Staff, Tx, User }
import ../share/chart { Chart, Cut, Fees, Section }
import ../share/chart_details { CutDetails, SectionDetails }
import ./chart_edits
import ./standard_chart { standard_chart }
import ./state { State }

export query current(_user: User, db: State) -> Chart { db.chart }

// The same, but refusing a customer keeps them off the screen that edits it.
export query to_edit(_: Staff, db: State) -> Chart { db.chart }

export mutation load_standard(_: Staff, edit db: State) {
  if not db.chart.sections.is_empty() {
    fail calls.invalid("The chart has already been started, so it wasn't replaced.")
  }

  db.chart = standard_chart.with_fees(db.chart.fees)
}

export mutation change_fees(
  _: Staff,
  edit db: State,
  // allow(mass-assignment): A butcher may set both fees.
  change: Edit<Fees>,
) -> Fees {
  fees = change.over(db.chart.fees)
  db.chart = db.chart.with_fees(fees)
  fees
}

// ## Sections

export mutation add_section(_: Staff, edit db: State, edit tx: Tx, details: SectionDetails) {
  db.chart = chart_edits.with_section(db.chart, details.with_id(tx.new_id()))
}

export mutation change_section(
  _: Staff,
  edit db: State,
  id: Text,
  change: Edit<SectionDetails>,
) -> SectionDetails {
  details = change.over(SectionDetails(find_section(db, id)))
  db.chart = chart_edits.with_section(db.chart, details.with_id(id))
  details
}

export mutation remove_section(_: Staff, edit db: State, id: Text, seen: Seen<SectionDetails>) {
  section = find_section(db, id)
  seen.check_unchanged(SectionDetails(section))
  db.chart = chart_edits.without_section(db.chart, section)
}

fn find_section(db: State, id: Str) -> Section {
  db.chart.sections.first_where(section => section.id == id)
    else fail calls.not_found("That section has been removed from the chart.")
}

// ## Cuts

export mutation add_cut(_: Staff, edit db: State, edit tx: Tx, details: CutDetails) {
  db.chart = chart_edits.with_cut(db.chart, details.with_id(tx.new_id()))
}

export mutation change_cut(
  _: Staff,
  edit db: State,
  id: Text,
  change: Edit<CutDetails>,
) -> CutDetails {
  details = change.over(CutDetails(find_cut(db, id)))
  db.chart = chart_edits.with_cut(db.chart, details.with_id(id))
  details
}

export mutation remove_cut(_: Staff, edit db: State, id: Text, seen: Seen<CutDetails>) {
  cut = find_cut(db, id)
  seen.check_unchanged(CutDetails(cut))
  db.chart = chart_edits.without_cut(db.chart, cut)
}

fn find_cut(db: State, id: Str) -> Cut {
  db.chart.cuts.first_where(cut => cut.id == id)
    else fail calls.not_found("That cut has been removed from the chart.")
}
