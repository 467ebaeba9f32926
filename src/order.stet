// An order as it's saved, and what can be done to one. Who may do each thing is in access.stet.
import calls
import ../share/chart { Chart }
import ../share/sheet { Change, Sheet }
import ../share/terms { Event, Note, Side, Status, Step }

pub data Order {
  side: Side,
  sheet: Sheet,
  note: Note = "",
  status: Status = :choosing,
  history: List<Event> = [],
  // This goes up with each change, so that nobody sends or locks an order that they haven't seen.
  revision: Int = 0,
}

// Who is changing an order, and when, for its history.
pub data Stamp { by: Text, at: Moment }

pub fn Order.new(side: Side, offered: Chart, stamp: Stamp) -> Order {
  var opened = Order { side, sheet: Sheet { chart: offered } }
  opened.log(:opened, stamp)
  opened
}

pub fn Order.check_open(self) {
  claim succeeds == (@status is :choosing | :sent)

  if not @status.is_open() {
    fail calls.forbidden("The butcher has locked this order, so that change wasn't saved.")
      .with_code("locked")
  }
}

// "Sent" means that these very choices were approved, so a change takes that back.
pub fn Order.change_sheet(edit self, change: Change, stamp: Stamp) {
  @check_open()
  changed = @sheet.after(change)
  if changed == @sheet { return }
  @sheet = changed
  @status = :choosing
  @log(:changed, stamp)
}

pub fn Order.send(edit self, note: Note, stamp: Stamp) {
  @check_open()
  @note = note
  @status = :sent
  @log(:sent, stamp)
}

// A butcher needn't wait for the customer to send it, since the meat can't wait either.
pub fn Order.lock(edit self, stamp: Stamp) {
  if not @status.is_open() { fail calls.invalid("This order is already locked.") }
  @status = :locked
  @log(:locked, stamp)
}

pub fn Order.unlock(edit self, stamp: Stamp) {
  if @status is not :locked { fail calls.invalid("Only a locked order can be unlocked.") }
  @status = :choosing
  @log(:unlocked, stamp)
}

// A customer may change their mind hundreds of times, so only the latest of those is kept.
fn Order.log(edit self, step: Step, stamp: Stamp) {
  if step is :changed | :sent {
    @history.retain(event => event.step != step or event.by != stamp.by)
  }

  @history.push(Event { step, by: stamp.by, at: stamp.at })
  @revision += 1
}
