// What the server saves, and the rules that it follows. Rows are held in memory, and each change is
// synced to a log on disk before the reply is sent.
import server/members
import server/private_rows { Private }
import server/saved_state
import server/store
import ../share/chart { Chart, empty_chart }
import ../share/money { Charge, Price }
import ../share/price_rises { Rise }
import ../share/sheet { Choice, Sheet }
import ../share/side { Side }
import ../share/spelling
import ./order { Order }
import ./roles { Role }

// A form shows the message that follows each `where`.
pub type UserName = Text
  where not it.is_blank() and it.char_count() <= 100, "Enter a name of up to 100 characters."

pub type State {
  // By user id. Show these to others, and not email addresses.
  pub names: store.Table<Text, UserName> = store.Table(),
  pub chart: Chart = empty_chart,
  // By id. Each one's owner is its customer.
  pub orders: store.Table<Text, Private<Order>, store.InMemory, OrderIndexes> = store.Table(),
}

pub State is store.Tables

pub data OrderIndexes {
  customer: store.Index<Text>,
  side: store.Index<Text>,
  place: store.Index<Text>,
  due: store.Index<Text>,  // This keeps the board's total, so that it needn't read every order.
}

pub OrderIndexes is store.Indexes<Text, Private<Order>> {
  fn add_keys(edit self, _id: Text, stored: Private<Order>) {
    @customer.add(stored.owner)
    @place.add(place_key(stored.read_for_index(@place).status is :collected))
    @due.add_amount(due_key, stored.read_for_index(@due).cents_due())

    // `State.rules` keeps these unique. With `add_unique`, the server wouldn't start on saved
    // orders whose sides an earlier release told apart.
    if promised_side(stored.read_for_index(@side)) is some(key) { @side.add(key) }
  }
}

// Farms reuse their tags, so a side that has left the shop is let go.
fn promised_side(saved: Order) -> Text? {
  if saved.status is :collected { none } else { side_key(saved.side) }
}

pub const due_key = "due"

pub fn place_key(is_collected: Bool) -> Text {
  if is_collected { "home" } else { "shop" }
}

pub fn side_key(side: Side) -> Text {
  "{spelling.key_of(side.farm)}\n{spelling.key_of(side.tag)}\n{side.half.name}"
}

pub const database = saved_state.Database<State>.new()

// Users sign in with an email address that they've shown is theirs. Their session is in a cookie.
pub const store_options: saved_state.Options = saved_state.Options {
  members: members.Options {
    token_transport: :cookie,
    names: :confirmed_emails,
    // So that an admin who leaves can be removed by another. Any admin can then demote or disable
    // the rest.
    top_role: Role.admin.rank(),
  },
}

pub State is saved_state.Stored {
  keeps_members = true
  keeps_jobs = true
  staff_role = Role.butcher.rank()  // The lowest rank for an export that takes `Staff`.

  // This runs after every change, whichever mutation, job or sign-up made it. If a rule is broken,
  // nothing is saved. `stet prove` shows that no change breaks a rule that has a `proved require`.
  // The prover needs that line, and each rule has its own so that a failed proof names the rule.
  fn rules(before: State, after: State, edit tx: saved_state.Tx) {
    State { names, chart: new_chart, orders } = after
    (user_id, is_butcher) = (tx.user_id, tx.role >= Role.butcher.rank())

    only_own_name = names.all_changes(before.names, (member_id, _, _) => member_id == user_id)
    tx.guard_rule("only a butcher can set someone else's name", is_butcher or only_own_name)

    sides_are_free = orders.all_new_values(
      before.orders,
      row => promised_side(order_in(row)),
      promised => {
        key = promised else return true
        orders.count_by(it => it.side, key) <= 1
      },
    )

    tx.guard_rule("no side is promised twice", sides_are_free)

    kept_chart =
      tx.keeps_rule("only a butcher changes the chart", is_butcher or new_chart == before.chart)
    proved require kept_chart

    same_customer = orders.all_changes(before.orders, (_, old_row, new_row) => {
      old_row is none or new_row is none or old_row?.owner == new_row?.owner
    })

    kept_customer = tx.keeps_rule("an order never passes to another customer", same_customer)
    proved require kept_customer

    only_own_choices = is_butcher or orders.all_changes(before.orders, (_, old_row, new_row) => {
      (some(was), some(now)) = (old_row, new_row) else return false
      was.owner == user_id and is_only_choosing(order_in(was), order_in(now))
    })

    kept_own_choices = tx.keeps_rule(
      "a customer changes only the choices and the note on their own open order",
      only_own_choices,
    )
    proved require kept_own_choices

    kept_start =
      tx.keeps_rule("a new order is open and unsent", all_touched(before, after, starts_unsent))
    proved require kept_start

    kept_steps = tx.keeps_rule(
      "an order moves one step at a time, and isn't reopened once it has a real weight",
      all_changed(before, after, (was, now) => {
        moves_one_step_at_most(was, now) and is_only_reopened_unweighed(was, now)
      }),
    )
    proved require kept_steps

    kept_approvals = tx.keeps_rule(
      "a change of cuts unsends an order",
      all_changed(before, after, is_unsent_if_its_cuts_change),
    )
    proved require kept_approvals

    kept_locking = tx.keeps_rule(
      "locking an order changes nothing in it",
      all_changed(before, after, is_locked_as_it_stood),
    )
    proved require kept_locking

    kept_locks = tx.keeps_rule(
      "what's to be cut never changes while an order is locked",
      all_touched(before, after, keeps_locked_cuts_and_note),
    )
    proved require kept_locks

    kept_weights = tx.keeps_rule(
      "real weights are never saved with meat in no packages, or packages of no meat",
      all_changed(before, after, saves_possible_weights),
    )
    proved require kept_weights

    kept_pickups = tx.keeps_rule(
      "an order that's picked up keeps its side and its weights",
      all_changed(before, after, keeps_picked_up_side_and_weights),
    )
    proved require kept_pickups

    kept_prices = tx.keeps_rule(
      "a price only rises on an open order, which is then unsent and has that in its history",
      all_changed(before, after, only_raises_prices_openly),
    )
    proved require kept_prices

    kept_payments = tx.keeps_rule(
      "payments are only added, one at a time, and an order isn't deleted while it holds money",
      all_touched(before, after, (was, now) => only_adds_payments(was, now, user_id)),
    )
    proved require kept_payments

    kept_revisions = tx.keeps_rule(
      "every change to an order raises its revision",
      all_changed(before, after, raises_its_revision),
    )
    proved require kept_revisions

    kept_amendments = tx.keeps_rule(
      "a change of cuts, packing or note, or a rise, is noted as an amendment by whoever made it",
      all_changed(before, after, (was, now) => notes_any_amendment(was, now, user_id)),
    )
    proved require kept_amendments

    kept_histories = tx.keeps_rule(
      "nobody takes what another did out of an order's history",
      all_changed(before, after, (was, now) => keeps_others_history(was, now, user_id)),
    )
    proved require kept_histories
  }
}

// Whether this holds of each order that was changed, from how it was to how it is now.
fn all_changed(before: State, after: State, holds: fn(Order, Order) -> Bool) -> Bool {
  after.orders.all_changes(before.orders, (_, old_row, new_row) => {
    (some(was), some(now)) = (old_row, new_row) else return true
    holds(order_in(was), order_in(now))
  })
}

// The same, but also of each order that was added or deleted, which is none before or after.
fn all_touched(before: State, after: State, holds: fn(read Order?, read Order?) -> Bool) -> Bool {
  after.orders.all_changes(
    before.orders,
    (_, old_row, new_row) => holds(
      if old_row is some(was) { order_in(was) } else { none },
      if new_row is some(now) { order_in(now) } else { none },
    ),
  )
}

// Only the rules may use this, as a claim in main.stet checks.
fn order_in(row: Private<Order>) -> read Order {
  from row

  row.read(private_rows.read_as(row.owner)) else never
}

// ## What each rule asks of one order
// These spell the statuses out, so that they don't share a mistake with the code they check.

fn is_only_choosing(was: Order, now: Order) -> Bool {
  (was.status is :choosing | :sent)
    and (now.status is :choosing | :sent)
    and now.side == was.side
    and now.weights == was.weights
    and now.payments == was.payments
    and now.sheet.chart == was.sheet.chart
}

fn starts_unsent(earlier: read Order?, kept: read Order?) -> Bool {
  (none, some(now)) = (earlier, kept) else return true
  now.status is :choosing
}

fn moves_one_step_at_most(was: Order, now: Order) -> Bool {
  match was.status {
    :choosing | :sent => now.status is :choosing | :sent | :locked
    :locked => now.status is :choosing | :locked | :ready
    :ready | :collected => now.status is :ready | :collected
  }
}

fn is_only_reopened_unweighed(was: Order, now: Order) -> Bool {
  if not (was.status is :locked and now.status is :choosing) { return true }
  was.weights.all(it => it.pounds is none and it.packages is none)
}

fn is_unsent_if_its_cuts_change(was: Order, now: Order) -> Bool {
  now.status is :choosing or has_same_cuts(was, now)
}

fn has_same_cuts(was: Order, now: Order) -> Bool {
  now.sheet.ground_package == was.sheet.ground_package
    and are_on(now.sheet.choices, was.sheet)
    and are_on(was.sheet.choices, now.sheet)
}

// A cut's description, share and usual weight aren't the customer's to approve.
fn are_on(choices: [Choice], approved: Sheet) -> Bool {
  claim result == every choice in choices { approved.has_as_chosen(choice) }

  choices == approved.choices or choices.all(one => approved.choices.any(other => {
    one.cut.id == other.cut.id
      and one.packing == other.packing
      and one.cut.style == other.cut.style
      and one.cut.section_ids.all(id => other.cut.section_ids.has(id))
      and other.cut.section_ids.all(id => one.cut.section_ids.has(id))
      and spelling.key_of(one.cut.name) == spelling.key_of(other.cut.name)
  }))
}

fn is_locked_as_it_stood(was: Order, now: Order) -> Bool {
  if not ((was.status is :choosing | :sent) and now.status is :locked) { return true }
  now.sheet == was.sheet and now.note == was.note and now.side == was.side
}

fn keeps_locked_cuts_and_note(earlier: read Order?, kept: read Order?) -> Bool {
  was = earlier else return true
  if was.status is :choosing | :sent { return true }
  kept is some(now) and now.sheet == was.sheet and now.note == was.note
}

// Earlier releases saved impossible lines, so this passes any weights that a change leaves alone.
fn saves_possible_weights(was: Order, now: Order) -> Bool {
  now.weights == was.weights or now.weights.all(entry => {
    (some(pounds), some(packages)) = (entry.pounds, entry.packages) else return true
    (pounds > 0 and packages > 0) or (pounds == 0 and packages == 0)
  })
}

fn keeps_picked_up_side_and_weights(was: Order, now: Order) -> Bool {
  match was.status {
    :choosing | :sent | :locked => true
    :ready => now.status is :ready or now.side == was.side
    :collected => now.side == was.side and now.weights == was.weights
  }
}

// A price may only rise as the step that this change has added to the history says.
fn only_raises_prices_openly(was: Order, now: Order) -> Bool {
  may_rise = (was.status is :choosing | :sent)
    and now.status is :choosing
    and now.history.size > was.history.size
  told: List<Rise> = if may_rise and now.history.last() is some(event) {
    event.step.effects().rises
  } else {
    []
  }

  are_all_fair(was, now, told)
}

fn are_all_fair(was: Order, now: Order, told: [Rise]) -> Bool {
  // Every price is on the side or the chart, so choosing cuts never raises one.
  claim if now.side == was.side and identical(now.sheet.chart, was.sheet.chart) { result }

  (before, after) = (was.sheet.chart.fees, now.sheet.chart.fees)
  is_fair(:beef, was.side.beef_price, now.side.beef_price, told)
    and is_fair(:cutting, before.cutting, after.cutting, told)
    and is_fair(:slaughter, before.slaughter, after.slaughter, told)
    and (now.sheet.choices == was.sheet.choices
      or was.sheet.choices.all(chosen => now.sheet.choices.all(kept => {
        kept.cut.id != chosen.cut.id
          or is_fair(:extra(kept.cut.name), chosen.cut.extra, kept.cut.extra, told, kept.cut.id)
      })))
}

fn is_fair(charge: Charge, from: Price, to: Price, told: [Rise], cut_id: Text? = none) -> Bool {
  to <= from or told.has(Rise { charge, from, to, cut_id })
}

// A new entry is in the name of whoever made it, refunds no more than is held, and leaves the
// status alone.
fn only_adds_payments(earlier: read Order?, kept: read Order?, user_id: Str) -> Bool {
  was = earlier else return kept?.payments.is_empty() != false  // A new order has none.
  now = kept else return cents_held(was) <= 0
  if now.payments == was.payments { return true }
  added = now.payments.last() else return false
  now.payments[..now.payments.size - 1] == was.payments
    and added.by_id == user_id
    and (added.payment.kind is :payment or added.payment.amount.units <= cents_held(was))
    and now.status == was.status
}

fn cents_held(saved: Order) -> Int {
  saved.payments.sum(entry => match entry.payment.kind {
    :payment => entry.payment.amount.units
    :refund => -entry.payment.amount.units
  })
}

fn raises_its_revision(was: Order, now: Order) -> Bool { now.revision > was.revision or now == was }

// This is what lets a Lock or a Send be stopped for an amendment, whichever mutation made it.
fn notes_any_amendment(was: Order, now: Order, user_id: Str) -> Bool {
  if now.amendments == was.amendments.after(user_id, now.amendments.screen_id, now.revision) {
    return true
  }

  now.amendments == was.amendments
    and now.note == was.note
    and has_same_cuts(was, now)
    and are_all_fair(was, now, [])
}

fn keeps_others_history(was: Order, now: Order, user_id: Str) -> Bool {
  was.history.all(event => event.by_id == user_id or now.history.has(event))
}
