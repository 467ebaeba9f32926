// An order's lines, with what each is expected to come to, and what it really did.
import fields
import extra/data_table { Column, column }
import ../../share/estimate { Line, Usable }
import ../../share/measures { Pounds }
import ../../share/sheet { Sheet }
import ../../share/weights { Weighed }
import ./wording

data Row { id: Text, name: Text, packing: Text, pounds: Pounds, real_pounds: Pounds, packages: Int }
Row is fields.Fields

// Once a line has been weighed, its packages are the real ones, which is what to count at pickup.
fn Row.new(line: Line, real: [Weighed]) -> Row {
  entry = real.first_where(it => it.id == line.id)
  Row {
    id: line.id,
    name: line.name,
    packing: wording.packing_text(line.packing),
    pounds: line.pounds,
    real_pounds: entry?.pounds else 0,
    packages: entry?.packages else line.packages,
  }
}

fn with_total(rows: [Row]) -> List<Row> {
  rows + [
    Row {
      id: "total",
      name: "Total",
      packing: "",
      pounds: rows.sum(row => row.pounds),
      real_pounds: rows.sum(row => row.real_pounds),
      packages: rows.sum(row => row.packages),
    },
  ]
}

// The lines stay in the chart's order, with the total last, so no column sorts.
fn columns_for(is_weighed: Bool) -> List<Column> {
  [
    column("name", "Cut", sortable: false, cell_class: "wrap"),
    column("pounds", "Expected lb", sortable: false),
    column("real_pounds", "Real lb", sortable: false, hidden: not is_weighed, cell_class: "real"),
    column("packages", if is_weighed { "Real packages" } else { "Packages" }, sortable: false),
  ].filter(it => not it.hidden)
}

// `real` is empty until every line has been weighed.
pub view SheetTable(current: Sheet, usable: Usable, real: [Weighed] = []) {
  live rows = with_total(estimate.lines(current, usable).map(line => Row(line, real)))
  live columns = columns_for(not real.is_empty())
  live table = data_table.table(@rows, row => row.id, @columns, is_paged: false)

  <data_table.Table table={@table} label="Cut sheet" cards={false} class="sheet-table">
    view cell(row, field) {
      if field == "name" {
        <span class="cut-name" class.total={row.id == "total"}>{row.name}</span>
        " "
        <span class="muted">{row.packing}</span>
      } else {
        "{@table.cell_text(row, field)}"
      }
    }
  </data_table.Table>
}
