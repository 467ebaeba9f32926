import bytes
import codec
import time
import ../share/chart { Cut, Section, chart_of, small_chart, t_bone }
import ../share/measures { Pounds }
import ../share/weights { RealPounds }

// 62% of 400.6 pounds is 248.372, so 248.3 are usable.
pub fn side_tagged(tag: Str) -> Side {
  cut_on = time.Date.of(2027, 3, 12) else panic("that's a date")
  Side { farm: "Hill Farm", tag, hanging: 400.6, cut_on }
}

pub fn by(name: Str) -> Stamp {
  Stamp { by: name, by_id: name.lower_ascii(), at: Moment.epoch() }
}

pub fn t_bone_order() -> Order {
  var made = Order(side_tagged("41"), small_chart, by("Sam"))
  made.change_sheet(:choose("T-bone", []), by("Ann"))
  made
}

// The real weights for a T-bone order.
pub fn entries(steaks: RealPounds?, ground: RealPounds?) -> List<Weighed> {
  [
    Weighed { id: "T-bone", pounds: steaks, packages: 8 },
    Weighed { id: ground_id, pounds: ground, packages: if ground == 0 { 0 } else { 200 } },
  ]
}

// A T-bone order that has been taken as far as this status.
pub fn order_at(status: Status) -> Order {
  var made = t_bone_order()
  if made.status != status { made.send("", by("Ann")) }
  if made.status != status { made.lock(by("Sam")) }
  if made.status != status { made.weigh(entries(19, 220), true, by("Sam")) }
  if made.status != status { made.collect(by("Sam")) }
  made
}

// An order's fields without its conditions, for tests that do what no method would.
pub data Forged {
  side: Side,
  sheet: Sheet,
  note: Note,
  status: Status,
  weights: List<Weighed>,
  history: List<Event>,
  payments: List<Entry>,
  revision: Int,
  amendments: Amendments,
}

// The revision goes up, unless the edit says otherwise.
pub fn forged(from: Order, make_edit: fn(edit Forged)) -> Order {
  var parts = Forged {
    side: from.side,
    sheet: from.sheet,
    note: from.note,
    status: from.status,
    weights: from.weights,
    history: from.history,
    payments: from.payments,
    revision: from.revision + 1,
    amendments: from.amendments,
  }

  make_edit(edit parts)
  Forged {
    side,
    sheet: cut_sheet,
    note,
    status,
    weights: real,
    history,
    payments: paid,
    revision,
    amendments,
  } = parts

  Order {
    side,
    sheet: cut_sheet,
    note,
    status,
    weights: real,
    history,
    payments: paid,
    revision,
    amendments,
  }
}

test "a side's usable weight is rounded down" { expect side_tagged("41").usable() == 248.3 }

test "a sent order has to be sent again after a change, but not after one that changes nothing" {
  var sent = t_bone_order()
  sent.send("Bones for the dog", by("Ann"))
  sent.change_sheet(:choose("T-bone", []), by("Ann"))
  expect sent.status is :sent
  sent.change_sheet(:repack_ground(2), by("Ann"))
  expect sent.status is :choosing and sent.note == "Bones for the dog"
}

test "a locked order refuses every change, until it's unlocked" (change: Change) {
  var locked = t_bone_order()
  locked.lock(by("Sam"))
  before = copy locked
  expect locked.change_sheet(change, by("Ann")) fails e and e.code == "locked"
  expect locked.send("", by("Ann")) fails e and e.code == "locked"
  expect locked.update_chart(chart_of([]), by("Sam")) fails e and e.code == "locked"
  expect locked.lock(by("Sam")) fails e and e.message == "This order is already locked."
  expect locked == before

  locked.unlock(by("Sam"))
  expect locked.unlock(by("Sam")) fails _
  locked.change_sheet(:remove("T-bone"), by("Ann"))
  expect locked.sheet.choices.is_empty()
}

test "the history keeps each person's latest change, however many they make" {
  var busy = t_bone_order()
  busy.change_sheet(:choose("Pot roast", []), by("Sam"))
  for size in [2, 3, 5] {
    busy.change_sheet(:repack_ground(Pounds(size)), by("Ann"))
    busy.send("", by("Ann"))
  }

  expect busy.history.map(event => (event.by, event.step))
    == [("Sam", Step.opened), ("Sam", Step.changed), ("Ann", Step.changed), ("Ann", Step.sent)]
}

test "an order isn't ready until every line is weighed, and then stays so" {
  var cutting = order_at(:locked)
  cutting.weigh(entries(19, none), false, by("Sam"))
  expect cutting.status is :locked
  expect cutting.weigh(entries(19, none), true, by("Sam")) fails e
    and e.message.contains("every line")
  expect cutting.collect(by("Sam")) fails _

  cutting.weigh(entries(19, 0), true, by("Sam"))
  expect cutting.weigh(entries(none, 220), false, by("Sam")) fails e
    and e.message.contains("every line")
  cutting.weigh(entries(19, 220), false, by("Sam"))
  expect cutting.status is :ready and total_pounds(cutting.weights) == 239
  expect cutting.unlock(by("Sam")) fails _
}

test "the real weights can't come to more than the side weighed" {
  var cutting = order_at(:locked)
  cutting.weigh(entries(20, 380.6), false, by("Sam"))
  expect cutting.weigh(entries(20, 380.7), false, by("Sam")) fails e
    and e.message == "That comes to 400.7 lb, but the whole side weighed 400.6 lb."
}

test "each impossible line is named, on a ready order too, and nothing is saved" {
  var cutting = order_at(each(:locked, :ready))
  (before, wrong) = (
    copy cutting,
    [
      Weighed { id: "T-bone", pounds: 19, packages: 0 },
      Weighed { id: ground_id, pounds: 0, packages: 4 },
    ],
  )

  expect cutting.weigh(wrong, each(true, false), by("Sam")) fails e
    and e.message.ends_with("Check T-bone, Ground beef.")
  expect cutting == before
}

test "weights are only taken for the order's own lines, between locking and pickup" {
  var open = t_bone_order(), cutting = order_at(:locked)
  expect open.weigh([], true, by("Sam")) fails e and e.message.contains("Lock this order")
  expect cutting.weigh(entries(1, 2).reversed(), true, by("Sam")) fails e
    and e.message.contains("aren't for")
  expect cutting.weigh(entries(1, 2)[..1], true, by("Sam")) fails e
    and e.message.contains("aren't for")

  cutting.weigh(entries(1, 2), true, by("Sam"))
  expect cutting.undo_collect(by("Sam")) fails _
  cutting.collect(by("Sam"))
  expect cutting.weigh(entries(3, 4), true, by("Sam")) fails e and e.message.contains("picked up")
}

test "an order can't be unlocked once its cutting has begun" {
  var cutting = order_at(:locked)
  blank = copy cutting.weights
  cutting.weigh(entries(19, none), false, by("Sam"))
  expect cutting.unlock(by("Sam")) fails e and e.message.contains("clear its real weights")
  cutting.weigh(blank, false, by("Sam"))
  cutting.unlock(by("Sam"))
}

test "a newer chart only unsends an order whose own cuts it changes" {
  var sent = t_bone_order()
  sent.send("", by("Ann"))
  sent.update_chart(chart_of(small_chart.cuts[..1]), by("Sam"))
  expect sent.status is :sent and sent.sheet.chart.cuts.size == 1
  sent.update_chart(chart_of([]), by("Sam"))
  expect sent.status is :choosing and sent.history.last()?.step == :chart_updated(["T-bone"])
}

fn status_after(newer: Cut) -> Status {
  var sent = order_at(:sent)
  sent.update_chart(chart_of([newer]), by("Sam"))
  expect sent.sheet.choices.map(choice => choice.cut) == [newer]
  sent.status
}

test status_after {
  Cut { ..t_bone, description: "Big", share: 7, portion: 2 }       => :sent
  Cut { ..t_bone, name: "T-Bone " }                                => :sent
  Cut { ..t_bone, section_ids: ["tenderloin", "strip-loin", "tenderloin"] } => :sent
  Cut { ..t_bone, name: "Porterhouse" }                            => :choosing
  Cut { ..t_bone, style: :packs }                                  => :choosing
  Cut { ..t_bone, section_ids: ["strip-loin"], share: 5 }          => :choosing
  Cut { ..t_bone, section_ids: t_bone.section_ids + ["shoulder"] } => :choosing
}

test "an order stays sent when its cuts are only listed in another order" {
  var sent = t_bone_order()
  sent.change_sheet(:choose("Pot roast", []), by("Ann"))
  sent.send("", by("Ann"))
  sections = small_chart.sections.map(it => Section { ..it, primal: :rib })
  sent.update_chart(Chart(sections, copy small_chart.cuts, small_chart.fees), by("Sam"))
  expect sent.status is :sent and sent.sheet.choices.map(it => it.cut.id) == ["T-bone", "Pot roast"]
}

test "a side can be corrected until it's picked up, but not to less than has been cut from it" {
  var cutting = order_at(:locked)
  cutting.weigh(entries(20, 280), false, by("Sam"))
  cutting.correct_side(Side { ..cutting.side, hanging: 300 }, by("Sam"))
  expect cutting.correct_side(Side { ..cutting.side, hanging: 299.9 }, by("Sam")) fails e
    and e.message == "300.0 lb have already been cut from this side."
  cutting.weigh(entries(20, 280), true, by("Sam"))
  cutting.correct_side(side_tagged("42"), by("Sam"))
  cutting.collect(by("Sam"))
  expect cutting.correct_side(side_tagged("43"), by("Sam")) fails e
    and e.message.contains("has been picked up")
}

// A row as the last release without prices wrote it.
const saved_before_prices = [
  "h2QcJ0HkSaedjrmuy6TNg+IGqR+yLYK5lVbeoQcGD98w8VXYXQ9p5tKs2UBGVC1ib25lGEtGVC1ib25lDMBr",
  "YmJKc3RyaXAtbG9pbkp0ZW5kZXJsb2luowTfMPFV2F0lXkpTdHJpcCBsb2luGDxKc3RyaXAtbG9pbsCRF0pU",
  "ZW5kZXJsb2luFEp0ZW5kZXJsb2luwJEXSFNob3VsZGVyGMhIc2hvdWxkZXLAKdehAig1ldvCa2LAyKMChwYP",
  "3zDxVdhdD2nm0qzZQEZULWJvbmUYS0ZULWJvbmUMwGtiYkpzdHJpcC1sb2luSnRlbmRlcmxvaW4KogMuJNhd",
  "Pa8YvkZULWJvbmUIGZgIRmdyb3VuZBjIhhoeF1HmXWi3ZLyp1MA6/hmZURmmDxlsAkI0MUlIaWxsIEZhcm1A",
  "BKQErUK/mEvdg/8AQ1NhbcAQoUNzYW0AQ0FubsCyrkNhbm4AQ1NhbcCFjkNzYW0AQ1NhbcD6pkNzYW3A+qY=",
]

test "an order saved before there were prices opens as it was, with no bill, and takes a payment" {
  row = codec.from_base64(saved_before_prices.join("")) else panic("that's base64")
  var opened = bytes.read_row<Order>(row) else panic("an old order has to open")
  expect opened.sheet.choices.map(choice => choice.cut) == [t_bone]
    and opened.side == side_tagged("41")
  expect opened.status is :ready and opened.weights == entries(19, 220) and opened.balance() is none
  opened.record(Payment { amount: 100 }, by("Sam"))
  expect opened.balance() == -100 and opened.status is :ready
}

// A row that was written while `amendments` was called `edits`.
const saved_with_edits = [
  "iWQcHzwzPSdB5EmnnY65rsukzYPiBqkfsi2DuZVlwFbeoQgGD98w8VXYXQ9pebXm0qzZQEZULWJvbmUYS0ZU",
  "LWJvbmUMAMBrYmJKc3RyaXAtbG9pbkp0ZW5kZXJsb2lughch9iEAAKME3zDxVdhdJV5KU3RyaXAgbG9pbhg8",
  "SnN0cmlwLWxvaW7AkRdKVGVuZGVybG9pbhRKdGVuZGVybG9pbsCRF0hTaG91bGRlchjISHNob3VsZGVywCnX",
  "oQIoNZXbwmtiwMijAogGD98w8VXYXQ9pebXm0qzZQEZULWJvbmUYS0ZULWJvbmUMAMBrYmJKc3RyaXAtbG9p",
  "bkp0ZW5kZXJsb2luCmCENgOd0Zz8g/8DAkR0aWxsQ3NhbWCHaA0aHhdR5l1ot2S8qdQYyMA6/hmZURmmDxls",
  "AkI0MUlIaWxsIEZhcm1AA6MErUK/mEvdg/8AQ1NhbcAQoUNzYW0AQ0FubsCyrkNhbm4AQ1NhbcF7QoRhCrgV",
  "Vs+74xjIAODAANFDc2FtwKBT",
]

test "an order's amendments are read under the name that they were first saved by" {
  row = codec.from_base64(saved_with_edits.join("")) else panic("that's base64")
  opened = bytes.read_row<Order>(row) else panic("an old order has to open")
  expect opened.amendments
    == Amendments { by_id: "sam", screen_id: "till", latest: 3, elsewhere: 2 }
}
