// The chart's sections, and the form that adds or changes one.
import calls
import editing { Draft }
import fields
import icons { Icon }
import extra/data_table { column }
import widgets/dialog
import ../../share/chart { Chart, Primal, Section, total_share }
import ../../share/chart_details { SectionDetails }
import ../../share/measures { Percent, whole }
import ../../src/charts
import ./layout { Field }
import ./steer { Steer }

data SectionRow { id: Text, name: Text, primal: Primal, share: Percent }
SectionRow is fields.Fields

pub view SectionList(offered: Chart) {
  var is_adding = false
  var edited_id = ""
  var pointed_at: List<Text> = []

  live rows = offered.sections.map(it => SectionRow {
    id: it.id,
    name: it.name,
    primal: it.primal,
    share: it.share,
  })

  live columns = [
    column("name", "Section"),
    column("primal", "Part of the animal"),
    column("share", "Share"),
    data_table.actions_column("Actions", width: 96),
  ]
  live table =
    data_table.table(@rows, row => row.id, @columns, default_sort: "primal", is_paged: false)
  live listed = total_share(offered.sections)

  <div class="workbench">
    <data_table.Table table={@table} label="Sections" empty="There are no sections yet.">
      view cell(row, field) {
        match field {
          "name" => <span
            on.pointerenter={@pointed_at = [row.id]}
            on.pointerleave={@pointed_at = []}
          >
            {row.name}
          </span>
          "primal" => "{row.primal.title}"
          "share" => "{row.share}%"
          else => if offered.sections.first_where(it => it.id == row.id) is some(section) {
            <SectionButtons section={section} on.open={@edited_id = section.id}/>
          }
        }
      }
    </data_table.Table>
    <aside class="card stack">
      <Steer sections={offered.sections} lit={@pointed_at}/>
      <p>
        "These sections are {Percent.units(@listed)}% of the usable weight. The other {Percent.units(whole - @listed)}% is trim, which is always ground."
      </p>
      <button on.click={@is_adding = true}><Icon name={icons.plus}/>"Add a section"</button>
    </aside>
  </div>
  if @is_adding { <NewSection on.close={@is_adding = false}/> }
  if offered.sections.first_where(it => it.id == @edited_id) is some(section) {
    <SectionEditor section={section} on.close={@edited_id = ""}/>
  }
}

view SectionButtons(section: Section, on.open) {
  live decision = calls.deciding_on(SectionDetails(section))

  <div class="row-buttons">
    <button class="ghost icon small" aria-label="Edit {section.name}" on.click={on.open()}>
      <Icon name={icons.pencil}/>
    </button>
    <button
      class="ghost icon small"
      aria-label="Remove {section.name}"
      on.click={
        if await dialog.confirm("Remove {section.name}?", accept: "Remove", is_destructive: true) {
          await Server.charts.remove_section(section.id, @decision.seen)
        }
      }
    >
      <Icon name={icons.trash}/>
    </button>
  </div>
}

view NewSection(on.close) {
  var draft = Draft<SectionDetails>.blank().preset((edit new) => new.primal.set(:chuck))

  <dialog.Dialog aria-label="New section" on.close={on.close()}>
    <h2>"New section"</h2>
    <form
      edits={edit @draft}
      key={1}
      on.submit={
        await Server.charts.add_section(form)
        await on.close()
      }
    >
      <SectionFields draft={edit @draft} on.cancel={on.close()}/>
    </form>
  </dialog.Dialog>
}

view SectionEditor(section: Section, on.close) {
  var draft = Draft.of(SectionDetails(section))

  <dialog.Dialog aria-label="Edit section" on.close={on.close()}>
    <h2>"Edit {section.name}"</h2>
    <form
      edits={edit @draft}
      key={section.id}
      on.submit={
        await Server.charts.change_section(section.id, form)
        await on.close()
      }
    >
      <SectionFields draft={edit @draft} on.cancel={on.close()}/>
    </form>
  </dialog.Dialog>
}

view SectionFields(edit draft: Draft<SectionDetails>, on.cancel) {
  <Field label="Name" value={edit @draft.name} required autofocus/>
  <label>
    "Part of the animal"
    <select value={edit @draft.primal}>
      for primal in Primal.all { <option value={primal.name}>{primal.title}</option> }
    </select>
  </label>
  <Field
    label="Share of the usable weight (%)"
    inputmode="decimal"
    value={edit @draft.share}
    required
  />
  <footer>
    <button type="button" on.click={on.cancel()}>"Cancel"</button>
    <button class="primary">"Save"</button>
  </footer>
}
