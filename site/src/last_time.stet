// The button that adds the cuts from a customer's last order, and what came of pressing it.
import calls { Seen }
import icons { Icon }
import locale
import ../../share/additions { Absence, Additions }
import ../../src/orders { LastTime }
import ./this_screen
import ./wording

pub view AddLastTime(id: Str, earlier: LastTime) {
  var told: Additions? = none

  fn add() {
    @told = none

    // allow(unchecked-edit): The order is named beside the button, and a press takes nothing away.
    @told = await Server.orders.add_last_time(id, Seen.of(earlier), this_screen.id)
  }

  <div class="last-time screen-only">
    <div class="row">
      <button on.click={await add()}>
        <Icon name={icons.history}/>"Add the cuts from last time"
      </button>
      <span class="muted">
        "{earlier.farm}, tag {earlier.tag}, cut on {locale.date(earlier.cut_on)}"
      </span>
    </div>
    <div role="status">
      if @told is some(told) { <Outcome told={told}/> }
    </div>
  </div>
}

view Outcome(told: Additions) {
  live is_complete = told.absent.is_empty() and told.ruled_out.is_empty()

  <div
    class="alert"
    class.success={@is_complete and not told.added.is_empty()}
    class.warning={not @is_complete}
  >
    if not told.added.is_empty() {
      <p>"Added {wording.names_of(told.added)}."</p>
    } else if @is_complete {
      <p>"Nothing was added. There are no more cuts from last time."</p>
    } else {
      <p>"Nothing was added."</p>
    }
    for at, left in told.absent key at {
      <p>"{left.name} couldn't be added, {reason(left.why)}"</p>
    }
    for left in told.ruled_out key left.cut.id {
      <p>
        "{left.cut.name} couldn't be added, since the same meat was going to {wording.names_of(left.by)}."
      </p>
    }
  </div>
}

table reason(why: Absence) -> Str {
  :replaced     => "since that cut has been replaced. The new one can be chosen by hand."
  :needs_update => "but the butcher can update the order to offer it."
  :not_offered  => "since that cut is no longer offered."
}
