// Who may see an order. Queries and mutations get their orders from here, and don't test the user
// themselves. What only butchers may do takes `Staff`, and `State.rules` checks that again.
import calls
import server/backend { Staff, User }
import server/private_rows { Private }
import ../share/money { Dollars }
import ./order { Order }
import ./roles { Role }
import ./state { State, due_key, place_key }

pub fn is_butcher(user: User) -> Bool {
  claim result == (user.role >= 1)

  user.role >= Role.butcher.rank()
}

// This is the only way to look inside a saved order.
pub fn visible_to(user: User, stored: Private<Order>) -> read Order? {
  from stored

  claim (result is not none) == (stored.owner == user.id or is_butcher(user))

  stored.read(private_rows.read_as(if is_butcher(user) { stored.owner } else { user.id }))
}

pub data Found { id: Text, customer_id: Text, order: Order }

// Someone else's order gets the same answer as one that doesn't exist.
pub fn find(db: State, user: User, id: Str) -> Found {
  if db.orders.get(id) is some(stored) and visible_to(user, stored) is some(saved) {
    return Found { id, customer_id: stored.owner, order: saved }
  }

  fail calls.not_found("There's no such order. It may have been canceled.")
}

pub fn save(edit db: State, take found: Found) {
  // It reads back as it was saved. Without this, the store's rules lose track of it in a long call.
  claim db.orders.row(found.id) is some(stored)
    and stored.read(private_rows.read_as(stored.owner)) is some(saved)
    and identical(saved, found.order)

  db.orders.put(found.id, Private(found.customer_id, found.order))
}

// Newest first.
pub fn own_orders(db: State, user: User) -> List<Found> {
  db.orders.all_with_key(it => it.customer, user.id).keys().reversed().map(id => find(db, user, id))
}

// The order that this one's customer had last time. That's never one of a butcher's own, if they're
// only choosing for the customer. An order that was opened later has a later id.
pub fn last_time(db: State, user: User, current: Found) -> Found? {
  claim if succeeds and result is some(found) {
    is_finished_by(db, user, current.customer_id, found)
  }

  claim if succeeds {
    every id: Text { is_no_later(db, user, current.customer_id, id, result) }
  }

  var latest: Found? = none
  ids = db.orders.all_with_key(it => it.customer, current.customer_id).keys()
  for done, id in ids {
    invariant if latest is some(best) { is_finished_by(db, user, current.customer_id, best) }
    invariant every at in 0..done { is_no_later(db, user, current.customer_id, ids[at], latest) }

    found = find(db, user, id)
    if not found.order.status.is_ready_or_collected() { continue }
    if latest is some(best) and (found.order.side.cut_on, id) < (best.order.side.cut_on, best.id) {
      continue
    }

    latest = found
  }

  latest
}

// It's one of this customer's saved orders, and is ready or picked up.
spec fn is_finished_by(db: State, user: User, customer_id: Text, found: Found) -> Bool {
  db.orders.row(found.id) is some(stored)
    and stored.owner == customer_id
    and visible_to(user, stored) is some(saved)
    and identical(saved, found.order)
    and found.order.status is :ready | :collected
}

// If this id is such an order's, it was cut before `latest`, or that same day and opened no later.
spec fn is_no_later(db: State, user: User, customer_id: Text, id: Text, latest: Found?) -> Bool {
  opaque

  if db.orders.row(id) is some(stored)
      and stored.owner == customer_id
      and visible_to(user, stored) is some(other)
      and other.status is :ready | :collected {
    latest is some(best)
      and (other.side.cut_on < best.order.side.cut_on
        or (other.side.cut_on == best.order.side.cut_on and id <= best.id))
  }
}

// Every customer's orders that have been picked up, or else all those that haven't.
pub fn shops_orders(db: State, staff: Staff, is_collected: Bool) -> List<Found> {
  ids = db.orders.all_with_key(it => it.place, place_key(is_collected)).keys()
  ids.map(id => find(db, User.of_staff(staff), id))
}

// What's owed on every customer's orders that are ready or picked up.
pub fn total_owed(db: State, _: Staff) -> Dollars {
  Dollars.units(db.orders.sum_by(it => it.due, due_key))
}
