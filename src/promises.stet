// Proofs about whole calls. Nothing runs these: each makes a call as a browser could, with any
// saved data and any arguments, and is proved to return true, or what its claim says.
import calls { CallError, Edit, Seen }
import error
import server/backend { Staff, Tx, User }
import server/private_rows { Private }
import ../share/note { Note }
import ../share/payments { Payment }
import ../share/price_rises { Rise }
import ../share/sheet { Change, Sheet }
import ../share/side { Side }
import ../share/stops { Screen, ScreenId }
import ../share/update_warning { UpdateWarning }
import ./access
import ./order { Order }
import ./orders { LastTime, OrderView }
import ./shop
import ./state { State }

// ## Nobody approves what they haven't seen
// `State.rules` has every change raise the revision, so the same revision means the same order.
// It also has every amendment noted, so a screen that's caught up unawares is still stopped for
// one.

pub fn locks_just_what_was_seen(
  staff: Staff,
  edit db: State,
  edit tx: Tx,
  id: Text,
  seen: Seen<Int>,
  screen: Screen?,
) -> Bool fails nothing {
  claim result

  is_as_seen = is_open_as_seen(db, User.of_staff(staff), id, seen.value, tx.user_id, screen)
  shop.lock(staff, edit db, edit tx, id, seen, screen) catch _ { return not is_as_seen }
  is_as_seen
}

pub fn sends_only_what_was_seen(
  user: User,
  edit db: State,
  edit tx: Tx,
  id: Text,
  seen: Seen<Int>,
  note: Edit<Note>,
  screen: Screen?,
) -> Bool fails nothing {
  claim result

  is_as_seen = is_open_as_seen(db, user, id, seen.value, tx.user_id, screen)
  _ = orders.send(user, edit db, edit tx, id, seen, note, screen) catch _ { return true }
  is_as_seen
}

// Whatever the chart has become since, an update takes off or alters only cuts that the warning
// named, and resets no packing and raises no price unless the warning said so. This returns the
// sheet from before an update that was accepted, and from after it.
pub fn updates_only_as_warned(
  staff: Staff,
  edit db: State,
  edit tx: Tx,
  id: Text,
  seen: Seen<UpdateWarning>,
  screen_id: ScreenId?,
) -> (Sheet, Sheet?)? fails nothing {
  claim if result is some((was, kept)) { kept is some(now) and seen.value.covers(was, now) }

  before = orders.one(User.of_staff(staff), db, id) catch _ { return none }
  shop.update_chart(staff, edit db, edit tx, id, seen, screen_id) catch _ { return none }
  after = orders.one(User.of_staff(staff), db, id) catch _ { return (before.sheet, none) }
  (before.sheet, after.sheet)
}

// The same for a correction, whose warning names a rise in the beef's price just if there is one.
pub fn corrects_only_as_warned(
  staff: Staff,
  edit db: State,
  edit tx: Tx,
  id: Text,
  warned_of: Seen<Rise?>,
  change: Edit<Side>,
  screen_id: ScreenId?,
) -> Bool fails nothing {
  claim result

  before = orders.one(User.of_staff(staff), db, id) catch _ { return true }
  _ = shop.correct_side(staff, edit db, edit tx, id, warned_of, change, screen_id) catch _ {
    return true
  }

  after = orders.one(User.of_staff(staff), db, id) catch _ { return false }
  (from, to) = (before.side.beef_price, after.side.beef_price)
  if to > from {
    warned_of.value == Rise { charge: :beef, from, to }
  } else {
    warned_of.value is none
  }
}

fn is_open_as_seen(
  db: State,
  user: User,
  id: Text,
  revision: Int,
  by_id: Text,
  screen: Screen?,
) -> Bool {
  saved = (access.find(db, user, id).order) catch _ { return false }
  if screen is some(open) and saved.amendments.latest_outside(by_id, open.id) > open.since {
    return false
  }

  (saved.status is :choosing | :sent) and saved.revision == revision
}

// ## A payment is counted once

// An accepted call shows as one more entry, which is what the butcher typed. `State.rules` keeps
// the earlier ones as they were.
pub fn records_just_what_was_entered(
  staff: Staff,
  edit db: State,
  edit tx: Tx,
  id: Text,
  payment: Payment,
) -> Bool fails nothing {
  claim result

  before = orders.one(User.of_staff(staff), db, id) catch _ { return true }
  shop.record_payment(staff, edit db, edit tx, id, payment) catch _ {
    return payment.kind is :refund
  }

  after = orders.one(User.of_staff(staff), db, id) catch _ { return false }
  after.payments.size == before.payments.size + 1 and after.payments.last()?.payment == payment
}

// ## The cuts from last time

// An accepted press draws on the order that the screen named, which is a finished one of the same
// customer's, whoever presses. No other order is changed, so nor is that one.
pub fn adds_only_from_the_customers_own_order(
  user: User,
  edit db: State,
  edit tx: Tx,
  id: Text,
  seen: Seen<LastTime>,
  screen_id: ScreenId?,
) -> Bool fails nothing {
  claim db.orders.differs_only_at(old db.orders, id)
  claim if result {
    (old db.orders).row(id) is some(was)
      and db.orders.row(id) is some(now)
      and (old db.orders).row(seen.value.id) is some(earlier)
      and earlier.owner == was.owner
      and has_drawn_on(user, was, now, earlier)
  }

  _ = orders.add_last_time(user, edit db, edit tx, id, seen, screen_id) catch _ { return false }
  true
}

spec fn has_drawn_on(
  user: User,
  before: Private<Order>,
  after: Private<Order>,
  source: Private<Order>,
) -> Bool {
  access.visible_to(user, before) is some(was)
    and access.visible_to(user, after) is some(now)
    and access.visible_to(user, source) is some(earlier)
    and (earlier.status is :ready | :collected)
    and now.sheet.is_filled_from(was.sheet, earlier.sheet)
    and now.side == was.side
    and now.note == was.note
    and now.weights == was.weights
    and now.payments == was.payments
}

// ## Customers are kept apart

// Each call by which a customer can name an order. Add a case for any new one.
pub type Call =
  | one
  | last_time
  | change(Change, ScreenId?)
  | add_last_time(Seen<LastTime>, ScreenId?)
  | send(Seen<Int>, Edit<Note>, Screen?)

type Reply =
  | shown(OrderView)
  | offered(LastTime?)
  | saved
  | refused(CallError)
  | failed(error.Error)

fn reply_to(user: User, edit db: State, edit tx: Tx, id: Text, call: Call) -> Reply {
  make(user, edit db, edit tx, id, call) catch failure {
    match failure {
      CallError(refusal) => :refused(refusal)
      error.Error(fault) => :failed(fault)
    }
  }
}

fn make(user: User, edit db: State, edit tx: Tx, id: Text, call: Call) -> Reply {
  match call {
    :one => return :shown(orders.one(user, db, id))
    :change(change, screen_id) => orders.change(user, edit db, edit tx, id, change, screen_id)
    :last_time => return :offered(orders.last_time(user, db, id))
    :add_last_time(seen, screen_id) => {
      _ = orders.add_last_time(user, edit db, edit tx, id, seen, screen_id)
    }
    :send(seen, note, screen) => {
      _ = orders.send(user, edit db, edit tx, id, seen, note, screen)
    }
  }

  :saved
}

// Someone else's order is refused, in just the way that it would be if it didn't exist.
pub fn a_strangers_order_seems_not_to_exist(
  user: User,
  edit db: State,
  edit tx: Tx,
  id: Text,
  call: Call,
) -> ProofOnly<Bool> fails nothing {
  claim result

  if user.role > 0 or db.orders.get(id)?.owner == user.id { return proof_only(true) }
  with_it = reply_to(user, edit db, edit tx, id, call)
  db.orders.remove(id)
  without_it = reply_to(user, edit db, edit tx, id, call)
  proof_only(with_it is :refused(_) and identical(with_it, without_it))
}

// Adding or changing someone else's order makes no difference to any order that a customer opens.
pub fn a_strangers_order_shows_on_no_other(
  user: User,
  edit db: State,
  edit tx: Tx,
  asked_id: Text,
  id: Text,
  theirs: Private<Order>,
) -> ProofOnly<Bool> fails nothing {
  claim result

  if user.role > 0 or theirs.owner == user.id or db.orders.get(id)?.owner == user.id {
    return proof_only(true)
  }

  before = reply_to(user, edit db, edit tx, asked_id, :one)
  db.orders.put(id, theirs)
  after = reply_to(user, edit db, edit tx, asked_id, :one)
  proof_only(identical(before, after))
}
