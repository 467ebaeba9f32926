// An order as it's read at the cutting table, with what has happened to it.
import locale
import ../../share/history { HistoryLine, Step }
import ../../src/orders { OrderView }
import ./overview { Overview }
import ./sheet_table { SheetTable }
import ./wording

// `children` go under the table.
pub view CutSheet(order: OrderView, children: view()) {
  live real = order.weights.filter(_ => order.status.is_ready_or_collected())

  <div class="workbench">
    <div class="stack">
      if not order.note.is_blank() {
        <blockquote><small>"Note for the butcher"</small><p>{order.note}</p></blockquote>
      }
      <SheetTable current={order.sheet} usable={order.side.usable()} real={@real}/>
      children()
    </div>
    <div class="stack screen-only">
      <div class="card stack">
        <h2>"The estimate"</h2><Overview current={order.sheet} usable={order.side.usable()}/>
      </div>
      <History events={order.history}/>
    </div>
  </div>
}

view History(events: [HistoryLine]) {
  <ol class="list history" aria-label="History">
    for i, event in reverse events key i {
      <li>
        <div>"{event.by} {step_text(event.step)}"<small>{locale.date_time(event.at)}</small></div>
      </li>
    }
  </ol>
}

// As in "corrected the side's details, which raised the beef's price from $4.25 to $4.50".
fn step_text(step: Step) -> Text {
  done = wording.and_also(reweighing(step), wording.effects_text(step.effects(), :history))
  if done is some(words) { "{deed(step)}, which {words}" } else { deed(step) }
}

table deed(step: Step) -> Str {
  :opened      => "opened the order"
  :corrected or :beef_price_raised(..) or :weight_corrected(..) => "corrected the side's details"
  :chart_updated(..) or :cuts_altered(..) or :prices_raised(..) => "brought in the latest chart"
  :changed     => "changed the cuts"
  :sent        => "sent it to the butcher"
  :locked      => "locked it"
  :unlocked    => "unlocked it"
  :weighed     => "entered real weights"
  :ready       => "marked it ready"
  :collected   => "marked it picked up"
  :uncollected => "marked it not picked up"
}

fn reweighing(step: Step) -> Text? {
  (from, to) = try step.hanging_weights()
  "changed the hanging weight from {from.text().with_commas()} lb to {to.text().with_commas()} lb"
}
