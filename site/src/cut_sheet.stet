// An order as it's read at the cutting table, with what has happened to it.
import locale
import ../../share/history { Step }
import ../../share/measures { Pounds }
import ../../share/price_rises { Rise }
import ../../src/orders { HistoryLine, OrderView }
import ./overview { Overview }
import ./sheet_table { SheetTable }
import ./wording

// `children` go under the table.
pub view CutSheet(order: OrderView, children: view()) {
  live real = order.weights.filter(_ => order.status.is_ready_or_collected())

  <div class="workbench">
    <div class="stack">
      if not order.note.is_blank() {
        <blockquote><small>"Note for the butcher"</small><p>{order.note}</p></blockquote>
      }
      <SheetTable current={order.sheet} usable={order.side.usable()} real={@real}/>
      children()
    </div>
    <div class="stack screen-only">
      <div class="card stack">
        <h2>"The estimate"</h2><Overview current={order.sheet} usable={order.side.usable()}/>
      </div>
      <History events={order.history}/>
    </div>
  </div>
}

view History(events: [HistoryLine]) {
  <ol class="list history" aria-label="History">
    for i, event in reverse events key i {
      <li>
        <div>"{event.by} {deed(event.step)}"<small>{locale.date_time(event.at)}</small></div>
      </li>
    }
  </ol>
}

table deed(step: Step) -> Text {
  :opened                        => "opened the order"
  :corrected                     => "corrected the side's details"
  :chart_updated([])             => "brought in the latest chart"
  :chart_updated(_) or :cuts_altered(_, _) or :prices_raised(_, _, _) => "brought in the latest chart, which {effects(step)}"
  :beef_price_raised(_)          => "corrected the side's details, which {effects(step)}"
  :weight_corrected(from, to, _) => "corrected the side's details, which {reweighing(from, to, step.rises())}"
  :changed                       => "changed the cuts"
  :sent                          => "sent it to the butcher"
  :locked                        => "locked it"
  :unlocked                      => "unlocked it"
  :weighed                       => "entered real weights"
  :ready                         => "marked it ready"
  :collected                     => "marked it picked up"
  :uncollected                   => "marked it not picked up"
}

fn effects(update: Step) -> Text {
  lost = update.lost_cuts()
  taking_off = if lost.is_empty() { none } else { "took off {locale.list(lost)}" }
  raising = wording.rises_text("raised", update.rises())
  wording.update_text(taking_off, "altered", update.altered_cuts(), raising)
}

fn reweighing(from: Pounds, to: Pounds, rises: [Rise]) -> Text {
  changed =
    "changed the hanging weight from {from.text().with_commas()} lb to {to.text().with_commas()} lb"
  if wording.rises_text("raised", rises) is some(raised) {
    "{changed}, and {raised}"
  } else {
    changed
  }
}
