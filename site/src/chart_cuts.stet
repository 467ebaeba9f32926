// The chart's cuts, as the butcher sees them.
import calls
import fields
import icons { Icon }
import extra/data_table { DataTable, column }
import widgets/dialog
import ../../share/chart { Chart, Cut, Primal }
import ../../share/chart_details { CutDetails }
import ../../share/measures { Percent }
import ../../share/money { Dollars, dollars_text }
import ../../src/charts
import ./cut_form { CutEditor, NewCut }
import ./wording

data CutRow {
  id: Text,
  name: Text,
  uses: Text,
  rivals: Text,
  share: Percent,
  sold_as: Text,
  extra: Dollars,
}

CutRow is fields.Fields

fn CutRow.new(offered: Chart, cut: Cut) -> CutRow {
  CutRow {
    id: cut.id,
    name: cut.name,
    uses: wording.sections_text(offered, cut),
    rivals: offered.rivals_of(cut).map(rival => Text(rival.name)).join(", "),
    share: cut.share,
    sold_as: if cut.portion is some(portion) {
      "{portion} lb {cut.style.name}"
    } else {
      Text(cut.style.title)
    },
    extra: cut.extra,
  }
}

pub view CutList(offered: Chart) {
  var is_adding = false
  var edited_id = ""

  live rows =
    Primal.all.flat_map(primal => offered.cuts_in(primal)).map(cut => CutRow(offered, cut))
  live columns = [
    column("name", "Cut", cell_class: "cut-name"),
    column("uses", "Uses", cell_class: "wrap"),
    column("rivals", "Rules out", width: 290, cell_class: "wrap"),
    column("share", "Share", width: 90),
    column("sold_as", "Sold as", sortable: false),
    column("extra", "Extra per lb", width: 120),
    data_table.actions_column("Actions", width: 96),
  ]
  live table = data_table.table(@rows, row => row.id, @columns, is_paged: false)

  <DataTable table={@table} label="Cuts" empty="There are no cuts yet.">
    view buttons() {
      <button disabled={offered.sections.is_empty()} on.click={@is_adding = true}>
        <Icon name={icons.plus}/>
        "Add a cut"
      </button>
    }
    view cell(row, field) {
      match field {
        "share" => "{row.share}%"
        "extra" => if row.extra > 0 { {dollars_text(row.extra)} }
        "actions" => if offered.cuts.first_where(it => it.id == row.id) is some(cut) {
          <CutButtons cut={cut} on.open={@edited_id = cut.id}/>
        }
        else => "{@table.cell_text(row, field)}"
      }
    }
  </DataTable>
  if @is_adding {
    <NewCut offered={offered} on.close={@is_adding = false}/>
  }
  if offered.cuts.first_where(it => it.id == @edited_id) is some(cut) {
    <CutEditor offered={offered} cut={cut} on.close={@edited_id = ""}/>
  }
}

view CutButtons(cut: Cut, on.open) {
  live decision = calls.deciding_on(CutDetails(cut))

  <div class="row-buttons">
    <button class="ghost icon small" aria-label="Edit {cut.name}" on.click={on.open()}>
      <Icon name={icons.pencil}/>
    </button>
    <button
      class="ghost icon small"
      aria-label="Remove {cut.name}"
      on.click={
        detail = "Orders that are already open will keep it."
        if await dialog.confirm(
          "Remove {cut.name}?",
          detail,
          accept: "Remove",
          is_destructive: true,
        ) {
          await Server.charts.remove_cut(cut.id, @decision.seen)
        }
      }
    >
      <Icon name={icons.trash}/>
    </button>
  </div>
}
