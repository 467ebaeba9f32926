// An order's lines, with what each is expected to come to.
import fields
import extra/data_table { column }
import ../../share/estimate { Line, Usable }
import ../../share/measures { Pounds }
import ../../share/sheet { Sheet }
import ./wording

data Row { id: Text, name: Text, packing: Text, pounds: Pounds, packages: Int }
Row is fields.Fields

fn rows_for(lines: [Line]) -> List<Row> {
  var rows = lines.map(line => Row {
    id: line.id,
    name: line.name,
    packing: wording.packing_text(line.packing),
    pounds: line.pounds,
    packages: line.packages,
  })

  rows.push(Row {
    id: "total",
    name: "Total",
    packing: "",
    pounds: lines.sum(line => line.pounds),
    packages: lines.sum(line => line.packages),
  })

  rows
}

// The lines stay in the order that they're cut in, with the total last, so nothing here sorts.
pub view SheetTable(current: Sheet, usable: Usable) {
  live rows = rows_for(estimate.lines(current, usable))
  live columns = [
    column("name", "Cut", sortable: false, cell_class: "wrap"),
    column("pounds", "Expected lb", sortable: false),
    column("packages", "Packages", sortable: false),
  ]
  live table = data_table.table(@rows, row => row.id, @columns, is_paged: false)

  <data_table.Table table={@table} label="Cut sheet" cards={false} class="sheet-table">
    view cell(row, field) {
      match field {
        "name" => {
          <span class="cut-name" class.total={row.id == "total"}>
            {row.name}
          </span> <span class="muted">" {row.packing}"</span>
        }
        else => "{@table.cell_text(row, field)}"
      }
    }
  </data_table.Table>
}
