// What a customer can see of their orders, and do to them. A butcher can do the same to anyone's.
import calls { Edit, Seen }
import time
import server/backend { Tx, User }
import ../share/additions { Additions }
import ../share/history { HistoryLine }
import ../share/measures { Name }
import ../share/note { Note }
import ../share/payments { Payment }
import ../share/sheet { Change, Sheet }
import ../share/side { Side, Tag }
import ../share/status { Status }
import ../share/stops { Screen, ScreenId }
import ../share/weights { Weighed }
import ./access { Found }
import ./account
import ./order_mail
import ./state { State }

// `by` is the person's name.
pub data PaymentLine { payment: Payment, by: Text, at: Moment }

pub data OrderView {
  key id: Text,
  revision: Int,
  customer: Text,
  is_mine: Bool,
  side: Side,
  sheet: Sheet,
  note: Note,
  status: Status,
  weights: List<Weighed>,
  history: List<HistoryLine>,
  payments: List<PaymentLine>,
}

fn shown(db: State, reader_id: Str, found: Found) -> OrderView {
  Found { id, customer_id, order: saved } = found
  customer = account.name_of(db, customer_id)
  OrderView {
    id,
    revision: saved.revision,
    customer,
    is_mine: customer_id == reader_id,
    side: saved.side,
    sheet: saved.sheet,
    note: saved.note,
    status: saved.status,
    weights: saved.weights,
    history: saved.history.map(event => HistoryLine {
      step: event.step,
      by: event.by,
      // The first release saved only the name.
      is_by_customer: event.by_id == customer_id
        or (event.by_id.is_empty() and event.by == customer),
      at: event.at,
    }),
    payments: saved.payments.map(entry => PaymentLine {
      payment: entry.payment,
      by: entry.by,
      at: entry.at,
    }),
  }
}

export query mine(user: User, db: State) -> List<OrderView> {
  access.own_orders(db, user).map(found => shown(db, user.id, found))
}

export query one(user: User, db: State, id: Text) -> OrderView {
  shown(db, user.id, access.find(db, user, id))
}

// This needs no revision. Each change names just what it touches, so those from two devices merge.
export mutation change(
  user: User,
  edit db: State,
  edit tx: Tx,
  id: Text,
  change: Change,
  screen_id: ScreenId? = none,
) {
  var found = access.find(db, user, id)
  found.order.change_sheet(change, account.stamp(db, tx, screen_id))
  access.save(edit db, found)
}

// The order that "Add the cuts from last time" draws on.
pub data LastTime { id: Text, farm: Name, tag: Tag, cut_on: time.Date }

fn LastTime.new(earlier: Found) -> LastTime {
  Side { farm, tag, cut_on, .. } = earlier.order.side
  LastTime { id: earlier.id, farm, tag, cut_on }
}

// This is none unless the order is open, and its customer has had one before.
export query last_time(user: User, db: State, id: Text) -> LastTime? {
  found = access.find(db, user, id)
  if not found.order.status.is_open() { return none }
  LastTime(try access.last_time(db, user, found))
}

// The server finds last time's order itself. `seen` only checks that the screen named that one.
export mutation add_last_time(
  user: User,
  edit db: State,
  edit tx: Tx,
  id: Text,
  seen: Seen<LastTime>,
  screen_id: ScreenId? = none,
) -> Additions {
  claim order_mail.tell never called

  // Nothing that the shop offers is called "no longer offered".
  claim if succeeds { result.denies_nothing_on(db.chart) }

  var found = access.find(db, user, id)
  found.order.check_open()  // This comes first, since a lock is the more useful thing to be told.
  earlier = access.last_time(db, user, found)
    else fail calls.invalid("There's no earlier order to add the cuts from.")
  seen.check_unchanged(LastTime(earlier))
  told = found.order.add_cuts_from(earlier.order.sheet, db.chart, account.stamp(db, tx, screen_id))
  access.save(edit db, found)
  told
}

export mutation send(
  user: User,
  edit db: State,
  edit tx: Tx,
  id: Text,
  seen_revision: Seen<Int>,
  note: Edit<Note>,
  screen: Screen? = none,
) -> Note {
  var found = access.find(db, user, id)
  found.order.check_open()  // This comes first, since a lock is the more useful thing to be told.
  seen_revision.check_unchanged(found.order.revision)
  found.order.check_not_amended_elsewhere(tx.user_id, screen)
  new_note = note.over(found.order.note)
  found.order.send(new_note, account.stamp(db, tx, screen?.id))
  access.save(edit db, found)
  new_note
}
