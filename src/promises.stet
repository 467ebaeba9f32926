// Proofs about whole calls. Nothing runs these: each makes a call as a browser could, with any
// saved data and any arguments, and is proved to return true.
import calls { Edit, Seen }
import server/backend { Staff, Tx, User }
import ../share/terms { Note }
import ./orders
import ./shop
import ./state { State }

// ## Nobody approves what they haven't seen
// `State.rules` has every change raise the revision, so the same revision means the same order.

pub fn locks_just_what_was_seen(
  staff: Staff,
  edit db: State,
  edit tx: Tx,
  id: Text,
  seen: Seen<Int>,
) -> Bool fails nothing {
  claim result

  is_as_seen = is_open_at(db, User.of_staff(staff), id, seen.value)
  shop.lock(staff, edit db, edit tx, id, seen) catch _ { return not is_as_seen }
  is_as_seen
}

pub fn sends_only_what_was_seen(
  user: User,
  edit db: State,
  edit tx: Tx,
  id: Text,
  seen: Seen<Int>,
  note: Edit<Note>,
) -> Bool fails nothing {
  claim result

  is_as_seen = is_open_at(db, user, id, seen.value)
  _ = orders.send(user, edit db, edit tx, id, seen, note) catch _ { return true }
  is_as_seen
}

fn is_open_at(db: State, user: User, id: Text, revision: Int) -> Bool {
  shown = orders.one(user, db, id) catch _ { return false }
  (shown.status is :choosing | :sent) and shown.revision == revision
}
