// A sheet at a glance: which sections go to cuts, and how the usable weight divides.
import ../../share/chart { Style }
import ../../share/estimate { Line, Usable }
import ../../share/measures { Pounds }
import ../../share/sheet { Sheet }
import ./steer { Steer }
import ./wording

pub view Overview(current: Sheet, usable: Usable, lit: [Text] = []) {
  live lines = estimate.lines(current, usable)
  live groups = by_style(current, @lines)

  <Steer
    sections={current.chart.sections}
    kept={current.choices.flat_map(choice => choice.cut.section_ids)}
    lit={lit}
  />
  <div class="bar" aria-hidden="true">
    for group in @groups if group.pounds > 0 {
      <span class={group.color} style.flex-grow="{group.pounds.units}"></span>
    }
  </div>
  <dl class="totals">
    for group in @groups { <Total group={group}/> }
    <Total group={Group("Usable weight", "all", @lines)}/>
  </dl>
}

view Total(group: Group) {
  <div class={group.color}>
    <dt>{group.title}</dt>
    <dd class="muted">{wording.packages_text(group.packages)}</dd>
    <dd>"{group.pounds} lb"</dd>
  </div>
}

data Group { key title: Text, color: Literal, pounds: Pounds, packages: Int }

fn Group.new(title: Str, color: Literal, lines: [Line]) -> Group {
  Group {
    title,
    color,
    pounds: lines.sum(line => line.pounds),
    packages: lines.sum(line => line.packages),
  }
}

fn by_style(current: Sheet, lines: [Line]) -> List<Group> {
  [
    Group("Steaks", "steaks", lines_of(current, lines, [:steaks])),
    Group("Roasts", "roasts", lines_of(current, lines, [:roasts])),
    Group("Other cuts", "packs", lines_of(current, lines, [:packs, :one_piece])),
    Group("Ground beef", "ground", lines_of(current, lines, [none])),
  ]
}

// The ground beef is the one line that has no style.
fn lines_of(current: Sheet, lines: [Line], styles: [Style?]) -> List<Line> {
  lines.filter(line => styles.has(current.choice_of(line.id)?.cut.style))
}
