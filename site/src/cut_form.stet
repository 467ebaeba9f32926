// The dialogs that add a cut to the chart, and change one.
import editing { Draft }
import widgets/dialog
import ../../share/chart { Chart, Cut, Style }
import ../../share/chart_details { CutDetails }
import ../../src/charts
import ./layout { Field }
import ./steer { Steer }
import ./wording

pub view NewCut(offered: Chart, on.close) {
  var draft = Draft<CutDetails>.blank()

  <dialog.Dialog class="roomy" aria-label="New cut" on.close={on.close()}>
    <h2>"New cut"</h2>
    <form
      edits={edit @draft}
      key={1}
      on.submit={
        await Server.charts.add_cut(form)
        await on.close()
      }
    >
      <CutFields offered={offered} id="" draft={edit @draft} on.cancel={on.close()}/>
    </form>
  </dialog.Dialog>
}

pub view CutEditor(offered: Chart, cut: Cut, on.close) {
  var draft = Draft.of(CutDetails(cut))

  <dialog.Dialog class="roomy" aria-label="Edit cut" on.close={on.close()}>
    <h2>"Edit {cut.name}"</h2>
    <form
      edits={edit @draft}
      key={cut.id}
      on.submit={
        await Server.charts.change_cut(cut.id, form)
        await on.close()
      }
    >
      <CutFields offered={offered} id={cut.id} draft={edit @draft} on.cancel={on.close()}/>
    </form>
  </dialog.Dialog>
}

view CutFields(offered: Chart, id: Str, edit draft: Draft<CutDetails>, on.cancel) {
  live ticked = @draft.section_ids.value() else []
  live rivals =
    offered.cuts.filter(cut => cut.id != id and cut.section_ids.any(it => @ticked.has(it)))
  live still_offered = @ticked.filter(it => offered.sections.any(section => section.id == it))
  live asking = portion_label(@draft.style.value() else :steaks)

  // A section that someone removes meanwhile has no box left to untick.
  task untick_removed {
    run while @still_offered != @ticked

    @draft.section_ids.set(@still_offered)
  }

  // One piece has no usual weight. What was typed for another style is kept, in case that's a slip.
  task switch_portion {
    restart on @asking is none

    @draft.portion.switch(@asking is not none)
  }

  <div class="columns">
    <div class="stack">
      <Field label="Name" value={edit @draft.name} required autofocus/>
      <Field label="What to tell customers" value={edit @draft.description}/>
      <Field
        label="Share of the usable weight (%)"
        inputmode="decimal"
        value={edit @draft.share}
        required
      />
    </div>
    <div>
      <Steer sections={offered.sections} kept={@ticked}/>
      <p class="muted rivals">
        if not @rivals.is_empty() { "Competes with {wording.names_of(@rivals)}." }
      </p>
    </div>
  </div>
  <div class="columns">
    <label>
      "Sold as"
      <select value={edit @draft.style}>
        for style in Style.all { <option value={style.name}>{style.title}</option> }
      </select>
    </label>
    if @asking is some(label) {
      <Field label={label} inputmode="decimal" value={edit @draft.portion} required/>
    }
    <Field label="Extra per pound ($)" inputmode="decimal" value={edit @draft.extra} required/>
  </div>
  <fieldset name="section_ids">
    <legend>"Sections that it uses"</legend>
    <div class="section-boxes">
      for section in offered.sections.sorted_by(it => Int(it.primal)) {
        <label>
          <input type="checkbox" value={section.id} checked={edit @draft.section_ids}/>
          <span>"{section.name} " <span class="muted">"{section.share}%"</span></span>
        </label>
      }
    </div>
  </fieldset>
  <footer>
    <button type="button" on.click={on.cancel()}>"Cancel"</button>
    <button class="primary">"Save"</button>
  </footer>
}

table portion_label(style: Style) -> Str? {
  :steaks    => "Pounds in a 1-inch steak"
  :roasts    => "Pounds in a usual roast"
  :packs     => "Pounds in a usual pack"
  :one_piece => none
}
