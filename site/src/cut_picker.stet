// Where cuts are chosen, beside a drawing and totals that follow each choice.
import locale
import ../../share/chart { Cut, Primal }
import ../../share/estimate { Usable }
import ../../share/sheet { Change, Sheet, times_used }
import ./cut_card { CutCard, SizeSelect, pack_sizes }
import ./overview { Overview }

// `children` follow the last of the cuts, and `actions` go under the totals.
pub view CutPicker(
  current: Sheet,
  usable: Usable,
  on.change: Change,
  actions: view(),
  children: view(),
) {
  var pointed_at: Cut? = none

  live rival_ids = if @pointed_at is some(cut) {
    current.chart.rivals_of(cut).map(it => it.id)
  } else {
    []
  }

  <div class="workbench">
    <aside class="card stack">
      <Overview current={current} usable={usable} lit={@pointed_at?.section_ids else []}/>
      actions()
    </aside>
    <div class="primals">
      for primal in Primal.all {
        cuts = current.chart.cuts_in(primal)
        if cuts.is_empty() { continue }
        <section>
          <hgroup><h2>{primal.title}</h2><p>{left_to_grind(current, primal)}</p></hgroup>
          <ul>
            for cut in cuts {
              <CutCard
                current={current}
                cut={cut}
                usable={usable}
                class.rival={@rival_ids.has(cut.id)}
                on.change={on.change(value)}
                on.pointerenter={@pointed_at = cut}
                on.pointerleave={@pointed_at = none}
                on.focusin={@pointed_at = cut}
                on.focusout={@pointed_at = none}
              />
            }
          </ul>
        </section>
      }
      <section class="ground">
        <hgroup>
          <h2>"Ground beef"</h2><p>"Everything you don't choose, and all the trim."</p>
        </hgroup>
        <SizeSelect
          name="ground beef"
          sizes={pack_sizes}
          size={current.ground_package}
          on.pick={on.change(:repack_ground(value))}
        />
      </section>
      children()
    </div>
  </div>
}

fn left_to_grind(current: Sheet, primal: Primal) -> Text {
  inside = current.chart.sections.filter(section => section.primal == primal)
  unused = inside.filter(section => times_used(current.choices, section) == 0)
  if unused.is_empty() { return "Every section is chosen." }
  "To be ground: {locale.list(unused.map(section => Text(section.name)))}."
}
