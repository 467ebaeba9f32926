// What only a butcher can do with orders.
import calls { Edit, Seen }
import server/backend { Staff, Tx, User }
import server/private_rows { Private }
import ../share/effects { Effects }
import ../share/money { Dollars, dollars_text }
import ../share/payments { Payment }
import ../share/price_rises { Rise }
import ../share/side { Side }
import ../share/status { Status }
import ../share/stops { Screen, ScreenId }
import ../share/update_warning { UpdateWarning }
import ../share/weights { Weighed }
import ./access { Found }
import ./account
import ./order { Order }
import ./order_mail { News }
import ./state { State, database, side_key }

pub data Listed {
  key id: Text,
  customer: Text,
  side: Side,
  cut_count: Int,
  status: Status,
  balance: Dollars?,
}

export query board(staff: Staff, db: State, is_collected: Bool) -> List<Listed> {
  access.shops_orders(db, staff, is_collected).map(found => Listed {
    id: found.id,
    customer: account.name_of(db, found.customer_id),
    side: found.order.side,
    cut_count: found.order.sheet.choices.size,
    status: found.order.status,
    balance: found.order.balance(),
  })
}

export query total_owed(staff: Staff, db: State) -> Dollars { access.total_owed(db, staff) }

// Anyone can take any name, so this is what says whose an order is.
export query customer_address(staff: Staff, id: Text) -> Text {
  found = access.find(database.state(), User.of_staff(staff), id)
  database.members().get(found.customer_id)?.name
    else panic("a customer with an order isn't deleted")
}

// Returns the new order's id.
export mutation open(
  _: Staff,
  edit db: State,
  edit tx: Tx,
  customer_id: Text,
  // allow(mass-assignment): A butcher may set all of a side.
  side: Side,
) -> Text {
  if db.chart.cuts.is_empty() {
    fail calls.invalid("Put some cuts on the chart first, so that there's something to choose.")
  }

  if tx.members.get(customer_id)?.disabled != false {
    fail calls.invalid("Choose a customer whose account is in use.", field: "customer_id")
  }

  id = tx.new_id()
  check_side_is_free(db, id, side)
  opened = Order(side, db.chart, account.stamp(db, tx))
  db.orders.insert(id, Private(customer_id, opened))
  order_mail.tell(edit tx, customer_id, id, :opened)
  id
}

export mutation correct_side(
  staff: Staff,
  edit db: State,
  edit tx: Tx,
  id: Text,
  warned_of: Seen<Rise?>,
  // allow(mass-assignment): A butcher may set all of a side.
  change: Edit<Side>,
  screen_id: ScreenId? = none,
) -> Side {
  // The customer gets one letter if the warning named a rise, and otherwise none.
  claim if succeeds {
    order_mail.tell.calls.size == if warned_of.value is none { 0 } else { 1 }
  }

  claim before order_mail.tell(_, to, about, news) {
    (old db.orders).get(id)?.owner == to and about == id and news is :repriced
  }

  var found = access.find(db, User.of_staff(staff), id)
  side = change.over(found.order.side)
  check_side_is_free(db, id, side)
  rise = price_rises.of_beef(found.order.side.beef_price, side.beef_price)
  found.order.correct_side(side, account.stamp(db, tx, screen_id))

  // This comes second, since a lock is the more useful thing to be told.
  warned_of.check_unchanged(rise)
  if rise is not none { order_mail.tell(edit tx, found.customer_id, id, :repriced) }
  access.save(edit db, found)
  side
}

export mutation update_chart(
  staff: Staff,
  edit db: State,
  edit tx: Tx,
  id: Text,
  seen: Seen<UpdateWarning>,
  screen_id: ScreenId? = none,
) {
  // The customer gets one letter if the warning named a cut or a price, and otherwise none.
  claim if succeeds {
    order_mail.tell.calls.size
      == if seen.value.lost_cuts.is_empty()
          and seen.value.altered_cuts.is_empty()
          and seen.value.rises.is_empty() {
            0
          } else {
            1
          }
  }

  claim before order_mail.tell(_, to, about, news) {
    (old db.orders).get(id)?.owner == to and about == id and news == news_of(seen.value.effects())
  }

  var found = access.find(db, User.of_staff(staff), id)
  warning = UpdateWarning(found.order.revision, found.order.sheet, db.chart)
  seen.check_unchanged(warning)
  found.order.update_chart(db.chart, account.stamp(db, tx, screen_id))
  done = warning.effects()
  if not done.is_empty() {
    order_mail.tell(edit tx, found.customer_id, id, news_of(done))
  }

  access.save(edit db, found)
}

fn news_of(done: Effects) -> News {
  claim result is :updated | :repriced | :updated_and_repriced
  claim (result is :updated) == done.rises.is_empty()

  if done.rises.is_empty() { return :updated }
  if done.has_a_cut() { :updated_and_repriced } else { :repriced }
}

export mutation cancel(
  staff: Staff,
  edit db: State,
  edit tx: Tx,
  id: Text,
  seen_revision: Seen<Int>,
) {
  claim order_mail.tell.calls.size == if succeeds { 1 } else { 0 }
  claim before order_mail.tell(_, to, _, news) {
    (old db.orders).get(id)?.owner == to and news is :canceled
  }

  found = as_seen(db, staff, id, seen_revision)
  if not found.order.status.is_open() { fail calls.invalid("A locked order can't be canceled.") }
  if found.order.paid() > 0 {
    fail calls.invalid(
      "Refund the {dollars_text(found.order.paid())} that's been paid before you cancel this order."
    )
  }

  order_mail.tell(edit tx, found.customer_id, id, :canceled)
  db.orders.remove(id)
}

export mutation lock(
  staff: Staff,
  edit db: State,
  edit tx: Tx,
  id: Text,
  seen_revision: Seen<Int>,
  screen: Screen? = none,
) {
  var found = as_seen(db, staff, id, seen_revision)
  found.order.check_not_amended_elsewhere(tx.user_id, screen)
  found.order.lock(account.stamp(db, tx))
  access.save(edit db, found)
}

export mutation unlock(
  staff: Staff,
  edit db: State,
  edit tx: Tx,
  id: Text,
  seen_revision: Seen<Int>,
) {
  var found = as_seen(db, staff, id, seen_revision)
  found.order.unlock(account.stamp(db, tx))
  order_mail.tell(edit tx, found.customer_id, id, :unlocked)
  access.save(edit db, found)
}

export mutation weigh(
  staff: Staff,
  edit db: State,
  edit tx: Tx,
  id: Text,
  // allow(mass-assignment): A butcher may set the figures, and `Order.weigh` checks the ids.
  change: Edit<List<Weighed>>,
  is_finished: Bool,
) -> List<Weighed> {
  var found = access.find(db, User.of_staff(staff), id)
  found.order.check_weighable()
  entries = change.over(found.order.weights)
  if is_finished and found.order.status is :locked {
    order_mail.tell(edit tx, found.customer_id, id, :ready)
  }

  found.order.weigh(entries, is_finished, account.stamp(db, tx))
  access.save(edit db, found)
  entries
}

export mutation collect(
  staff: Staff,
  edit db: State,
  edit tx: Tx,
  id: Text,
  seen_revision: Seen<Int>,
) {
  var found = as_seen(db, staff, id, seen_revision)
  found.order.collect(account.stamp(db, tx))
  access.save(edit db, found)
}

export mutation undo_collect(
  staff: Staff,
  edit db: State,
  edit tx: Tx,
  id: Text,
  seen_revision: Seen<Int>,
) {
  var found = as_seen(db, staff, id, seen_revision)
  check_side_is_free(db, id, found.order.side)
  found.order.undo_collect(account.stamp(db, tx))
  access.save(edit db, found)
}

// This needs no revision, since two butchers may each take a payment at once. If the page has to
// send it again, the server knows the call and doesn't repeat it.
export mutation record_payment(
  staff: Staff,
  edit db: State,
  edit tx: Tx,
  id: Text,
  // allow(mass-assignment): A butcher may set all of a payment.
  payment: Payment,
) {
  claim order_mail.tell never called

  var found = access.find(db, User.of_staff(staff), id)
  found.order.record(payment, account.stamp(db, tx))
  access.save(edit db, found)
}

// Returns the order, unless it has changed since the butcher's screen showed it.
fn as_seen(db: State, staff: Staff, id: Str, seen_revision: Seen<Int>) -> Found {
  found = access.find(db, User.of_staff(staff), id)
  seen_revision.check_unchanged(found.order.revision)
  found
}

fn check_side_is_free(db: State, id: Str, side: Side) {
  for other in db.orders.all_with_key(it => it.side, side_key(side)) {
    if other.key() == id { continue }
    customer = account.name_of(db, other.value().owner)
    fail calls.invalid(
      "The {side.half.name} side of that animal is already promised to {customer}."
    )
  }
}
