// One cut that a customer can choose: what it yields, what it rules out, and how it's packed.
import icons { Icon }
import ../../share/chart { Cut }
import ../../share/estimate { Usable }
import ../../share/measures { Portion, Pounds }
import ../../share/money { dollars_text }
import ../../share/packing { Packing, Thickness }
import ../../share/sheet { Change, Sheet }
import ./wording

pub view CutCard(current: Sheet, cut: Cut, usable: Usable, on.change: Change, ...li) {
  live choice = current.choice_of(cut.id)
  live in_the_way = current.ruling_out(cut)
  live rivals = current.chart.rivals_of(cut)
  live line = estimate.line_for(cut, @choice?.packing else Packing.usual_for(cut), usable)

  <li
    class="cut"
    class.chosen={@choice is not none}
    class.ruled-out={not @in_the_way.is_empty()}
    ...
  >
    <div class="title">
      <h3>{cut.name}</h3>
      <Button
        cut={cut}
        is_chosen={@choice is not none}
        in_the_way={@in_the_way}
        on.change={on.change(value)}
      />
    </div>
    if not cut.description.is_empty() { <p class="muted">{cut.description}</p> }
    <p class="yield">"About {@line.pounds} lb in {wording.packages_text(@line.packages)}"</p>
    if cut.extra > 0 {
      <p class="extra">"{dollars_text(cut.extra)} extra per pound"</p>
    }
    if not @in_the_way.is_empty() {
      <p class="conflict"><Icon name={icons.ban}/>"Ruled out by {wording.names_of(@in_the_way)}"</p>
    } else if not @rivals.is_empty() {
      <p class="conflict"><Icon name={icons.split}/>"Rules out {wording.names_of(@rivals)}"</p>
    }
    if @choice is some(choice) {
      <PackingFields cut={cut} packed={choice.packing} on.pick={on.change(:repack(cut.id, value))}/>
    }
  </li>
}

// This is one button in all three states, so that it keeps the focus when it's pressed.
view Button(cut: Cut, is_chosen: Bool, in_the_way: [Cut], on.change: Change) {
  live is_swap = not in_the_way.is_empty()

  <button
    class="small"
    class.primary={is_chosen}
    aria-label={if @is_swap { "Swap to {cut.name}" } else { "Choose {cut.name}" }}
    aria-pressed={is_chosen}
    on.click={on.change(
      if is_chosen { :remove(cut.id) } else { :choose(cut.id, in_the_way.map(it => it.id)) }
    )}
  >
    <Icon
      name={
        if is_chosen { icons.check } else if @is_swap { icons.arrow_left_right } else { icons.plus }
      }
    />
    if is_chosen { "Chosen" } else if @is_swap { "Swap" } else { "Choose" }
  </button>
}

view PackingFields(cut: Cut, packed: Packing, on.pick: Packing) {
  <div class="packing">
    match packed {
      :steaks(thickness, per_package) => {
        <select
          aria-label="Thickness of {cut.name}"
          value={thickness}
          on.change={on.pick(:steaks(value, per_package))}
        >
          for offered in Thickness.all { <option value={offered.name}>{offered.title}</option> }
        </select>
        <select
          aria-label="{cut.name} per package"
          value={per_package}
          on.change={on.pick(:steaks(thickness, value))}
        >
          for count in 1..=6 { <option value="{count}">"{count} per package"</option> }
        </select>
      }
      :by_weight(weight) => {
        <SizeSelect
          name={cut.name}
          sizes={
            (if cut.style is :roasts { roast_sizes } else { pack_sizes })
              + [cut.portion else weight]
          }
          size={weight}
          on.pick={on.pick(:by_weight(value))}
        />
      }
      :whole => <span class="muted">{wording.packing_text(packed)}</span>
    }
  </div>
}

const roast_sizes: List<Portion> = [2, 3, 4, 5]
pub const pack_sizes: List<Portion> = [1, 1.5, 2, 3, 5]

pub view SizeSelect(name: Str, sizes: [Portion], size: Portion, on.pick: Portion) {
  <select aria-label="Package size of {name}" value={size} on.change={on.pick(value)}>
    for tenths in Set.of((sizes + [size]).map(it => it.units).sorted()) key tenths {
      offered = Pounds.units(tenths)
      <option value="{offered}">"{offered} lb each"</option>
    }
  </select>
}
