// These tests break each rule in `State.rules` on purpose. The mutations never do, so nothing else
// would notice if a rule were weakened or removed.
import ../share/chart { Cut, Fees, chart_of, small_chart, t_bone }
import ../share/history { Step }
import ../share/measures { Pounds }
import ../share/payments { Amount, Kind, Payment }
import ../share/sheet { Sheet }
import ../share/status { Status }
import ../share/stops { Amendments }
import ../share/weights { Weighed }
import ./order { Entry, Event, Forged, Stamp, entries, forged, order_at, t_bone_order }

// Returns whether the rules let this user make the edit. Only "butcher" is one.
fn is_allowed(user_id: Str, before: State, make_edit: fn(edit State)) -> Bool {
  role = if user_id == "butcher" { Role.butcher } else { Role.customer }
  var after = copy before, tx = saved_state.fake_tx(user_id, Moment.epoch(), role.rank())
  make_edit(edit after)
  saved_state.run_rules(before, after, edit tx)
  tx.broken_rule is none
}

test "only a butcher can set someone else's name" {
  expect is_allowed(each("ann", "butcher"), State {}, db => db.names.put("ann", "Ann"))
  expect not is_allowed("bo", State {}, db => db.names.put("ann", "Ann"))
}

test "only a butcher changes the chart" {
  expect is_allowed("butcher", State {}, db => { db.chart = small_chart })
  expect not is_allowed("ann", State {}, db => { db.chart = small_chart })
}

// A State in which Ann has one order.
fn with_order(status: Status) -> State {
  var db = State {}
  db.orders.insert("1", Private("ann", order_at(status)))
  db
}

// A change that raises the revision is noted as an amendment, so that only the other rules can
// refuse it.
fn may_edit_order(user_id: Str, status: Status, make_edit: fn(edit Forged)) -> Bool {
  was = order_at(status)
  edited = forged(was, it => {
    make_edit(edit it)
    if it.revision > was.revision {
      it.amendments = it.amendments.after(user_id, none, it.revision)
    }
  })

  is_allowed(user_id, with_order(status), db => db.orders.put("1", Private("ann", edited)))
}

// Sets the status, with weights that suit it.
fn move(edit parts: Forged, status: Status) {
  if not (parts.status.is_ready_or_collected() and status is :locked) {
    parts.weights = order_at(status).weights
  }

  parts.status = status
}

test "no side is promised twice, until it has been picked up" {
  second = Private("bo", t_bone_order())
  for status in Status.all {
    expect is_allowed("butcher", with_order(status), db => db.orders.put("2", second))
      == (status is :collected)
  }

  var both = with_order(:collected)
  both.orders.insert("2", second)
  returned = forged(order_at(:collected), it => { it.status = :ready })
  expect not is_allowed("butcher", both, db => db.orders.put("1", Private("ann", returned)))
}

test "two saved orders that already share a side can still be changed, and told apart" {
  var both = with_order(:choosing)
  both.orders.insert("2", Private("bo", t_bone_order()))
  (noted, retagged) = (
    forged(t_bone_order(), it => {
      it.note = "Thicker"
      it.amendments = it.amendments.after("bo", none, it.revision)
    }),
    forged(t_bone_order(), it => { it.side.tag = "42" }),
  )
  expect is_allowed("bo", both, db => db.orders.put("2", Private("bo", noted)))
  expect is_allowed("butcher", both, db => db.orders.put("2", Private("bo", retagged)))
}

test "an order never passes to another customer" {
  moved = Private("bo", forged(t_bone_order(), _ => {}))
  expect not is_allowed(
    each("ann", "bo", "butcher"),
    with_order(:choosing),
    db => db.orders.put("1", moved),
  )
}

test "a customer changes only the choices and the note on their own open order" {
  expect may_edit_order("ann", :choosing, it => { it.sheet = Sheet(small_chart) })
  expect may_edit_order("ann", :choosing, it => move(edit it, :sent))
  expect not may_edit_order("bo", :choosing, it => { it.note = "Hello" })
  expect not may_edit_order("ann", :sent, it => move(edit it, :locked))
  expect not may_edit_order("ann", :locked, it => move(edit it, :choosing))
  expect not may_edit_order("ann", :choosing, it => { it.side.hanging = 900 })
  expect not may_edit_order("ann", each(:locked, :ready), it => { it.weights = entries(1, 2) })
  expect not may_edit_order("ann", :choosing, it => {
    it.sheet = it.sheet.moved_to(chart_of([t_bone]))
  })

  expect not is_allowed("ann", with_order(:choosing), db => db.orders.remove("1"))
  expect not is_allowed("ann", State {}, db => db.orders.put("1", Private("ann", t_bone_order())))
}

test "what's to be cut never changes while an order is locked" {
  user_id = each("ann", "butcher")
  expect not may_edit_order(user_id, :locked, it => { it.sheet = Sheet(small_chart) })
  expect not may_edit_order(user_id, :locked, it => { it.note = "Thicker" })
  expect not is_allowed(user_id, with_order(:locked), db => db.orders.remove("1"))
  expect may_edit_order("butcher", :locked, it => move(edit it, :choosing))
}

test "a weighed order's cuts and note don't change either, and it isn't deleted" {
  status = each(Status.ready, Status.collected)
  expect not may_edit_order("butcher", status, it => {
    it.sheet = it.sheet.after(:repack_ground(2))
  })

  expect not may_edit_order("butcher", status, it => {
    it.sheet = it.sheet.moved_to(chart_of([t_bone]))
  })

  expect not may_edit_order("butcher", status, it => { it.note = "Thicker" })
  expect not is_allowed("butcher", with_order(status), db => db.orders.remove("1"))
}

test "a new order is open and unsent" {
  for status in Status.all {
    opened = Private("ann", order_at(status))
    expect is_allowed("butcher", State {}, db => db.orders.put("1", opened))
      == (status is :choosing)
  }
}

fn next_statuses(from: Status) -> List<Status> {
  Status.all.filter(to => may_edit_order("butcher", from, it => move(edit it, to)))
}

test next_statuses {
  :choosing  => [:choosing, :sent, :locked]
  :sent      => [:choosing, :sent, :locked]
  :locked    => [:choosing, :locked, :ready]
  :ready     => [:ready, :collected]
  :collected => [:ready, :collected]
}

test "an order isn't reopened once it has a real weight" {
  begun = each(Weighed { id: "ground", pounds: 0 }, Weighed { id: "ground", packages: 3 })
  cutting = forged(order_at(:locked), it => { it.weights[1] = begun })
  reopened = Private("ann", forged(cutting, it => move(edit it, :choosing)))
  var before = State {}
  before.orders.insert("1", Private("ann", cutting))
  expect not is_allowed("butcher", before, db => db.orders.put("1", reopened))
}

test "an order that's picked up keeps its side and its weights" {
  expect Status.all.filter(status => may_edit_order("butcher", status, it => {
    it.side.tag = "42"
  })) == [:choosing, :sent, :locked, :ready]

  for (from, to) in [(Status.ready, Status.collected), (Status.collected, Status.ready)] {
    expect not may_edit_order("butcher", from, it => {
      it.status = to
      it.side.tag = "42"
    })
  }

  expect may_edit_order("butcher", each(:locked, :ready), it => { it.weights = entries(1, 2) })
  status = each(Status.collected, Status.ready)
  expect not may_edit_order("butcher", :collected, it => {
    it.status = status
    it.weights = entries(1, 2)
  })
}

fn may_save(entry: Weighed) -> Bool {
  may_edit_order("butcher", :locked, it => { it.weights[1] = entry })
}

test "real weights are never saved with meat in no packages, or packages of no meat" {
  for (pounds, packages) in [(0, 0), (0, 1), (1, 0), (1, 1)] {
    entry = Weighed { id: "ground", pounds: Pounds.units(pounds), packages }
    expect may_save(entry) == (pounds == packages)
    expect may_save(Weighed { ..entry, pounds: none })
      and may_save(Weighed { ..entry, packages: none })
  }
}

test "an order that an earlier release saved with such a line can still be picked up" {
  ready = forged(order_at(:ready), it => { it.weights[0].packages = 0 })
  var before = State {}, collected = copy ready
  before.orders.insert("1", Private("ann", ready))
  collected.collect(Stamp { by: "Sam", by_id: "butcher", at: Moment.epoch() })
  expect is_allowed("butcher", before, db => db.orders.put("1", Private("ann", collected)))
}

test "a change of cuts or packing unsends an order" {
  changed = t_bone_order().sheet.after(
    each(
      :choose("Pot roast", []),
      :remove("T-bone"),
      :repack("T-bone", :steaks(:two, 1)),
      :repack_ground(2),
    )
  )
  for status in [Status.choosing, :sent] {
    is_saved = may_edit_order("ann", :sent, it => {
      it.sheet = changed
      it.status = status
    })

    expect is_saved == (status is :choosing)
  }

  expect not may_edit_order("butcher", :sent, it => { it.sheet = changed })
}

fn may_stay_sent_with(cut: Cut) -> Bool {
  may_edit_order("butcher", :sent, it => { it.sheet = it.sheet.moved_to(chart_of([cut])) })
}

test "an altered cut unsends an order, and one that's only described or measured anew needn't" {
  expect may_stay_sent_with(Cut { ..t_bone, description: "Big", share: 7, portion: 2 })
  expect not may_stay_sent_with(Cut { ..t_bone, name: "Porterhouse" })
  expect not may_stay_sent_with(Cut { ..t_bone, style: :roasts })
  expect not may_stay_sent_with(Cut { ..t_bone, section_ids: ["strip-loin"], share: 5 })
  expect not may_stay_sent_with(Cut { ..t_bone, section_ids: t_bone.section_ids + ["shoulder"] })
}

fn may_lock_with(make_edit: fn(edit Forged)) -> Bool {
  may_edit_order("butcher", :sent, it => {
    move(edit it, :locked)
    make_edit(edit it)
  })
}

test "locking an order changes nothing in it" {
  expect may_lock_with(_ => {})
  expect not may_lock_with(it => { it.sheet = it.sheet.after(:repack_ground(2)) })
  expect not may_lock_with(it => { it.note = "Thicker" })
  expect not may_lock_with(it => { it.side.hanging = 900 })
}

// Raises one price from nothing to a dollar.
fn raise(edit parts: Forged, charge: Charge) {
  if charge is :beef {
    parts.side.beef_price = 1
    return
  }

  parts.sheet = parts.sheet.moved_to(match charge {
    :cutting => small_chart.with_fees(Fees { cutting: 1 })
    :slaughter => small_chart.with_fees(Fees { slaughter: 1 })
    else => chart_of([Cut { ..t_bone, extra: 1 }])
  })
}

fn may_raise(charge: Charge, from: Status, to: Status, told_price: Price?) -> Bool {
  may_edit_order("butcher", from, it => {
    raise(edit it, charge)
    move(edit it, to)
    if told_price is some(price) {
      cut_id: Text? = if charge is :extra(_) { t_bone.id } else { none }
      step = Step.prices_raised([], [], [Rise { charge, from: 0, to: price, cut_id }])
      it.history.push(Event { step, by: "Sam", at: Moment.epoch() })
    }
  })
}

test "a price only rises on an open order, which is then unsent and has that in its history" {
  charge = each(Charge.beef, :cutting, :slaughter, :extra("T-bone"))
  expect may_raise(charge, each(:choosing, :sent), :choosing, 1)
  expect not may_raise(charge, :sent, :sent, 1)
  expect not may_raise(charge, :sent, :choosing, each(none, 0.99))
  expect not may_raise(charge, :locked, each(:locked, :choosing), 1)
  expect not may_raise(charge, :ready, :ready, 1)
}

fn entry_of(kind: Kind, amount: Amount, by_id: Str = "butcher") -> Entry {
  Entry { payment: Payment { kind, amount }, by: "Sam", by_id, at: Moment.epoch() }
}

// Ann has paid $500, and had some of it back.
fn paid_order(refunded: Amount) -> Order {
  forged(t_bone_order(), it => {
    it.payments = [entry_of(:payment, 500), entry_of(:refund, refunded)]
  })
}

fn may_replace(user_id: Str, was: Order, now: Order?) -> Bool {
  var before = State {}
  before.orders.insert("1", Private("ann", was))
  is_allowed(user_id, before, db => {
    if now is some(kept) { db.orders.put("1", Private("ann", kept)) } else { db.orders.remove("1") }
  })
}

fn may_edit_payments(user_id: Str, make_edit: fn(edit Forged)) -> Bool {
  may_replace(user_id, paid_order(100), forged(paid_order(100), make_edit))
}

test "only a butcher adds a payment, in their own name, and refunds no more than is held" {
  expect may_edit_payments("butcher", it => it.payments.push(entry_of(each(Kind.all), 400)))
  expect not may_edit_payments("butcher", it => it.payments.push(entry_of(:refund, 400.01)))
  expect not may_edit_payments(
    each("ann", "butcher"),
    it => it.payments.push(entry_of(:payment, 1, by_id: "ann")),
  )
  expect not may_edit_payments("butcher", it => {
    it.payments.push(entry_of(:payment, 1))
    it.status = :sent
  })
}

test "no payment is lost, changed or added twice over" {
  expect not may_edit_payments("butcher", it => { _ = it.payments.remove(each(0, 1)) })
  expect not may_edit_payments("butcher", it => it.payments.clear())
  expect not may_edit_payments("butcher", it => { it.payments[0].payment.memo = "Cash" })
  expect not may_edit_payments("butcher", it => it.payments.insert(0, entry_of(:payment, 1)))
  expect not may_edit_payments("butcher", it => it.payments.extend([
    entry_of(:payment, 1), entry_of(:payment, 1),
  ]))
  expect not is_allowed(
    "butcher",
    State {},
    db => db.orders.put("1", Private("ann", paid_order(100))),
  )
}

test "an order isn't deleted while it holds a cent" {
  expect not may_replace("butcher", paid_order(499.99), none)
  expect may_replace("butcher", paid_order(500), none)
}

test "every change to an order raises its revision" {
  (user_id, revision) = (each("ann", "butcher"), t_bone_order().revision)
  expect may_edit_order(user_id, :choosing, it => { it.revision = revision })
  for rise in [-1, 0, 1] {
    is_saved = may_edit_order(user_id, :choosing, it => {
      it.note = "Thicker"
      it.revision = revision + rise
    })

    expect is_saved == (rise > 0)
  }
}

type Amended = cut | packing | note | price

fn may_note(what: Amended, note_it: fn(edit Forged)) -> Bool {
  may_replace(
    "butcher",
    t_bone_order(),
    forged(t_bone_order(), it => {
      match what {
        :cut => it.sheet = it.sheet.after(:remove("T-bone"))
        :packing => it.sheet = it.sheet.after(:repack_ground(2))
        :note => it.note = "Thicker"
        :price => {
          raise(edit it, :beef)
          step = Step.beef_price_raised(Rise { charge: :beef, from: 0, to: 1 })
          it.history.push(Event { step, by: "Sam", at: Moment.epoch() })
        }
      }

      note_it(edit it)
    }),
  )
}

test "a change of cuts, packing or note, or a rise, is noted as an amendment by whoever made it" {
  what = each(Amended.all)
  expect may_note(what, it => {
    it.amendments = it.amendments.after("butcher", "till", it.revision)
  })

  expect not may_note(what, _ => {})
  expect not may_note(what, it => {
    it.amendments = it.amendments.after("ann", "till", it.revision)
  })

  expect not may_note(what, it => {
    it.amendments = it.amendments.after("butcher", "till", it.revision - 1)
  })

  // This would hide Ann's earlier amendment from the butcher's screen.
  expect not may_note(what, it => {
    it.amendments = Amendments { by_id: "butcher", screen_id: "till", latest: it.revision }
  })
}

test "nobody takes what another did out of an order's history" {
  // Sam opened the order, and then Ann changed it.
  expect may_edit_order("ann", :choosing, it => { _ = it.history.remove(1) })
  expect not may_edit_order("butcher", :choosing, it => { _ = it.history.remove(1) })
  expect not may_edit_order("ann", :choosing, it => { _ = it.history.remove(0) })
  expect not may_edit_order("ann", :choosing, it => { it.history[0].by = "Ann" })
}
