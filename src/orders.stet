// What a customer can see of their orders, and do to them. A butcher can do the same to anyone's.
import server/backend { User }
import ../share/sheet { Sheet }
import ../share/terms { Event, Note, Side, Status }
import ./access { Found }
import ./account
import ./state { State }

pub data OrderView {
  key id: Text,
  revision: Int,
  customer: Text,
  side: Side,
  sheet: Sheet,
  note: Note,
  status: Status,
  history: List<Event>,
}

fn shown(db: State, found: Found) -> OrderView {
  Found { id, customer_id, order: saved } = found
  OrderView {
    id,
    revision: saved.revision,
    customer: account.name_of(db, customer_id),
    side: saved.side,
    sheet: saved.sheet,
    note: saved.note,
    status: saved.status,
    history: saved.history,
  }
}

export query mine(user: User, db: State) -> List<OrderView> {
  access.own_orders(db, user).map(found => shown(db, found))
}

export query one(user: User, db: State, id: Text) -> OrderView {
  shown(db, access.find(db, user, id))
}
