// These tests break each rule in `State.rules` on purpose. The mutations never do, so nothing else
// would notice if a rule were weakened or removed.
import ../share/chart { small_chart }

// Returns whether the rules let this user make the edit. Only "butcher" is one.
fn is_allowed(user_id: Str, before: State, make_edit: fn(edit State)) -> Bool {
  role = if user_id == "butcher" { Role.butcher } else { Role.customer }
  var after = copy before, tx = saved_state.fake_tx(user_id, Moment.epoch(), role.rank())
  make_edit(edit after)
  saved_state.run_rules(before, after, edit tx)
  tx.broken_rule is none
}

test "only a butcher can set someone else's name" {
  expect is_allowed(each("ann", "butcher"), State {}, db => db.names.put("ann", "Ann"))
  expect not is_allowed("bo", State {}, db => db.names.put("ann", "Ann"))
}

test "only a butcher changes the chart" {
  expect is_allowed("butcher", State {}, db => { db.chart = small_chart })
  expect not is_allowed("ann", State {}, db => { db.chart = small_chart })
}
