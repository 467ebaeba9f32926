// These tests break each rule in `State.rules` on purpose. The mutations never do, so nothing else
// would notice if a rule were weakened or removed.
import ../share/chart { chart_of, small_chart, t_bone }
import ../share/sheet { Sheet }
import ../share/terms { Status }
import ./order { Forged, entries, forged, order_at, t_bone_order }

// Returns whether the rules let this user make the edit. Only "butcher" is one.
fn is_allowed(user_id: Str, before: State, make_edit: fn(edit State)) -> Bool {
  role = if user_id == "butcher" { Role.butcher } else { Role.customer }
  var after = copy before, tx = saved_state.fake_tx(user_id, Moment.epoch(), role.rank())
  make_edit(edit after)
  saved_state.run_rules(before, after, edit tx)
  tx.broken_rule is none
}

test "only a butcher can set someone else's name" {
  expect is_allowed(each("ann", "butcher"), State {}, db => db.names.put("ann", "Ann"))
  expect not is_allowed("bo", State {}, db => db.names.put("ann", "Ann"))
}

test "only a butcher changes the chart" {
  expect is_allowed("butcher", State {}, db => { db.chart = small_chart })
  expect not is_allowed("ann", State {}, db => { db.chart = small_chart })
}

// A State in which Ann has one order.
fn with_order(status: Status) -> State {
  var db = State {}
  db.orders.insert("1", Private("ann", order_at(status)))
  db
}

fn may_edit_order(user_id: Str, status: Status, make_edit: fn(edit Forged)) -> Bool {
  edited = forged(order_at(status), make_edit)
  is_allowed(user_id, with_order(status), db => db.orders.put("1", Private("ann", edited)))
}

// Sets the status, with weights that suit it.
fn move(edit parts: Forged, status: Status) {
  if not (parts.status.is_weighed() and status is :locked) {
    parts.weights = order_at(status).weights
  }

  parts.status = status
}

test "an order never passes to another customer" {
  moved = Private("bo", forged(t_bone_order(), _ => {}))
  expect not is_allowed(
    each("ann", "bo", "butcher"),
    with_order(:choosing),
    db => db.orders.put("1", moved),
  )
}

test "a customer changes only the choices and the note on their own open order" {
  expect may_edit_order("ann", :sent, it => { it.sheet = Sheet(small_chart) })
  expect may_edit_order("ann", :choosing, it => move(edit it, :sent))
  expect not may_edit_order("bo", :choosing, it => { it.note = "Hello" })
  expect not may_edit_order("ann", :sent, it => move(edit it, :locked))
  expect not may_edit_order("ann", :locked, it => move(edit it, :choosing))
  expect not may_edit_order("ann", :choosing, it => { it.side.hanging = 900 })
  expect not may_edit_order("ann", each(:locked, :ready), it => { it.weights = entries(1, 2) })
  expect not may_edit_order("ann", :choosing, it => {
    it.sheet = it.sheet.moved_to(chart_of([t_bone]))
  })

  expect not is_allowed("ann", with_order(:choosing), db => db.orders.remove("1"))
  expect not is_allowed("ann", State {}, db => db.orders.put("1", Private("ann", t_bone_order())))
}

test "what's to be cut never changes while an order is locked" {
  user_id = each("ann", "butcher")
  expect not may_edit_order(user_id, :locked, it => { it.sheet = Sheet(small_chart) })
  expect not may_edit_order(user_id, :locked, it => { it.note = "Thicker" })
  expect not is_allowed(user_id, with_order(:locked), db => db.orders.remove("1"))
  expect may_edit_order("butcher", :locked, it => move(edit it, :choosing))
}
