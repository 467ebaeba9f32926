// An order as it's saved, and what can be done to one. Who may do each thing is in access.stet.
import calls
import json { Json }
import server/store
import ../share/additions { Additions }
import ../share/bill { Bill }
import ../share/chart { Chart, ground_id, ground_name }
import ../share/effects { Effects }
import ../share/estimate
import ../share/history { Step }
import ../share/money { Dollars, dollars_text }
import ../share/note { Note }
import ../share/payments { Payment }
import ../share/price_rises
import ../share/sheet { Change, Sheet }
import ../share/side { Side }
import ../share/status { Status }
import ../share/stops { Amendments, Screen, ScreenId }
import ../share/weights { Weighed, total_pounds }

// `by` is the person's name, and `by_id` their account's id, which early releases didn't save.
pub data Event { step: Step, by: Text, at: Moment, by_id: Text = "" }

pub Event is Json

// A payment or a refund, with who recorded it and when.
pub data Entry { payment: Payment, by: Text, by_id: Text, at: Moment }

pub type Order {
  pub readonly side: Side,
  pub readonly sheet: Sheet,
  pub readonly note: Note = "",
  pub readonly status: Status = :choosing,
  // From when it's locked, this has an entry for each chosen cut, and then for the ground beef.
  pub readonly weights: List<Weighed> = [],
  pub readonly history: List<Event> = [],
  pub readonly payments: List<Entry> = [],  // oldest first
  // This goes up with each change, so that nobody sends or locks an order that they haven't seen.
  pub readonly revision: Int = 0,
  pub readonly amendments: Amendments = Amendments {},
}
  where total_pounds(weights) <= side.hanging,
    not status.is_ready_or_collected()
      or (weights.size == sheet.choices.size + 1 and weights.all(it => it.is_complete()))
  claim if @status is :choosing | :sent { @weights.is_empty() } else { are_for(@weights, @sheet) }
  claim every method except [lock] {
    if old @status is :choosing | :sent { @status is :choosing | :sent }
  }

pub Order is store.Row { amendments as "edits" }

fn are_for(entries: [Weighed], cut: Sheet) -> Bool {
  entries.size == cut.choices.size + 1
    and (every i in 0..cut.choices.size { entries[i].id == cut.choices[i].cut.id })
    and entries[cut.choices.size].id == ground_id
}

// Each line that a customer was promised has a real weight of its own, and there are no others.
pub proof fn a_ready_order_is_weighed_line_by_line(ready: Order) {
  require ready.status is :ready | :collected
  claim if estimate.lines(ready.sheet, ready.side.usable()) returns lines {
    ready.weights.size == lines.size and every i, entry in ready.weights {
      entry.id == lines[i].id and entry.pounds is not none and entry.packages is not none
    }
  }

  claim ready.weights.sum(entry => entry.pounds?.units else 0) <= ready.side.hanging.units
}

// Who is changing an order, when, and on which screen.
pub data Stamp { by: Text, by_id: Text, at: Moment, screen_id: ScreenId? = none }

pub fn Order.new(side: Side, offered: Chart, stamp: Stamp) -> Order {
  var opened = Order { side, sheet: Sheet(offered) }
  opened.log(:opened, stamp)
  opened
}

pub fn Order.check_open(self) {
  claim succeeds == (@status is :choosing | :sent)

  if not @status.is_open() {
    fail calls.forbidden("The butcher has locked this order, so that change wasn't saved.")
      .with_code("locked")
  }
}

// This is the second check in share/stops.stet. A caller with no screen has only the first.
pub fn Order.check_not_amended_elsewhere(self, by_id: Str, screen: Screen?) {
  if screen is some(open) and @amendments.latest_outside(by_id, open.id) > open.since {
    fail calls.invalid(
      "That wasn't saved, because this has changed since you opened it. Please check it and try again."
    ).with_code("changed_elsewhere")
  }
}

pub fn Order.change_sheet(edit self, change: Change, stamp: Stamp) {
  claim succeeds == ((old @status is :choosing | :sent) and (old @sheet).allows(change))
  claim if succeeds { @sheet == (old @sheet).after(change) and @note == old @note }
  claim every was in old @sheet.choices {
    every kept in @sheet.choices { kept.cut.id != was.cut.id or kept.cut.extra == was.cut.extra }
  }

  @check_open()
  changed = @sheet.after(change)
  proof sheet.a_chart_has_one_cut_for_each_id(@sheet, changed)
  @set_choices(changed, stamp)
}

// Only the earlier order's sheet is passed, so its side, weights and payments can't come too. The
// shop's chart is only for saying why a cut was left out.
pub fn Order.add_cuts_from(edit self, earlier: Sheet, shops: Chart, stamp: Stamp) -> Additions {
  claim succeeds == (old @status is :choosing | :sent)
  claim @status == old @status or @status is :choosing
  claim identical(@sheet.chart, old @sheet.chart)
  claim if succeeds { @sheet.is_filled_from(old @sheet, earlier) }
  claim identical(self, Order {
    ..old self,
    sheet: @sheet,
    status: @status,
    history: @history,
    revision: @revision,
    amendments: @amendments,
  })

  claim if succeeds {
    if result.added.is_empty() {
      identical(self, old self)
    } else {
      @status is :choosing
        and @revision > old @revision
        and @history.last()
          == Event { step: :changed, by: stamp.by, by_id: stamp.by_id, at: stamp.at }
    }
  }

  claim every event in old @history { event.by_id == stamp.by_id or @history.has(event) }
  claim if succeeds { result.denies_nothing_on(shops) }

  @check_open()
  changed = @sheet.with_cuts_from(earlier)
  told = Additions(earlier, @sheet, changed, shops)
  @set_choices(changed, stamp)
  told
}

// "Sent" means that these very choices were approved, so a change takes that back.
fn Order.set_choices(edit self, changed: Sheet, stamp: Stamp) {
  proved require @status is :choosing | :sent

  if changed == @sheet { return }
  @sheet = changed
  @status = :choosing
  @log(:changed, stamp)
  @note_amendment(stamp)
}

pub fn Order.send(edit self, note: Note, stamp: Stamp) {
  claim succeeds == (old @status is :choosing | :sent)
  claim if succeeds {
    @status is :sent and @note == note and @revision > old @revision
  }

  claim identical(@sheet, old @sheet) and identical(@side, old @side)

  @check_open()
  is_amended = note != @note
  @note = note
  @status = :sent
  @log(:sent, stamp)
  if is_amended { @note_amendment(stamp) }
}

pub fn Order.update_chart(edit self, newer: Chart, stamp: Stamp) {
  claim if succeeds {
    @sheet == if newer == old @sheet.chart { old @sheet } else { (old @sheet).moved_to(newer) }
  }

  // The order is unsent if a chosen cut has gone or been altered, or a price has risen, and never
  // otherwise.
  claim if succeeds {
    @status
      == if (old @sheet).is_spared_by(newer) and price_rises.are_told(old @sheet, @sheet, []) {
        old @status
      } else {
        :choosing
      }
  }

  // An order that's still sent has just the cuts and the packing that were approved.
  claim if succeeds and @status is :sent {
    (every was in old @sheet.choices { @sheet.has_as_chosen(was) })
      and every kept in @sheet.choices { (old @sheet).has_as_chosen(kept) }
  }

  // An update is noted as an amendment, unless it keeps the choices as they were and raises no
  // price.
  claim if succeeds {
    @amendments == (old @amendments).after(stamp.by_id, stamp.screen_id, @revision)
      or (@amendments == old @amendments
        and price_rises.are_told(old @sheet, @sheet, [])
        and (every was in old @sheet.choices { @sheet.has_as_chosen(was) })
        and every kept in @sheet.choices { (old @sheet).has_as_chosen(kept) })
  }

  // The history, which the customer's page reads, names each cut that this takes off or alters.
  claim if succeeds and newer != old @sheet.chart {
    @history.last() is some(event) and every was in old @sheet.choices {
      @sheet.keeps_as_told(was, event.step.effects().altered_cuts)
        or (@sheet.has_lost(was) and event.step.effects().lost_cuts.has(was.cut.name))
    }
  }

  @check_open()
  if newer == @sheet.chart { return }
  moved = @sheet.moved_to(newer)
  proof sheet.a_move_is_as_told(@sheet, newer)
  proof sheet.a_move_that_names_nothing_keeps_the_choices(@sheet, newer)
  proof sheet.a_move_names_nothing_just_if_it_spares_every_cut(@sheet, newer)
  done = Effects.of_update(@sheet, moved)
  @sheet = moved
  @log(Step.of_update(done), stamp)
  if not done.is_empty() {
    @status = :choosing
    @note_amendment(stamp)
  }
}

// This works until the pickup, since a slip may only come to light at the cutting table or the
// till.
pub fn Order.correct_side(edit self, side: Side, stamp: Stamp) {
  // Until the pickup any slip can be put right, short of raising a price that's been locked in, or
  // making the side lighter than what's been cut from it.
  claim succeeds
    == (old @status is not :collected
      and total_pounds(old @weights) <= side.hanging
      and ((old @status is :choosing | :sent) or side.beef_price <= old @side.beef_price))
  claim @weights == old @weights

  // The order is unsent if the beef's price rises, and never otherwise.
  claim if succeeds {
    @side == side
      and @status == if side.beef_price > old @side.beef_price { :choosing } else { old @status }
  }

  claim if succeeds and side.hanging != old @side.hanging {
    @history.last()?.step is some(:weight_corrected(from, to, _))
      and from == old @side.hanging
      and to == side.hanging
  }

  if @status is :collected {
    fail calls.invalid("This order has been picked up. To correct its side, undo the pickup first.")
  }

  if total_pounds(@weights) > side.hanging {
    fail calls.invalid(
      "{total_pounds(@weights)} lb have already been cut from this side.",
      field: "hanging",
    )
  }

  rise = price_rises.of_beef(@side.beef_price, side.beef_price)
  if rise is not none and not @status.is_open() {
    fail calls.invalid("This order is locked, so its price can't be raised.", field: "beef_price")
  }

  if side == @side { return }
  step = Step.of_correction(@side.hanging, side.hanging, rise)
  @side = side
  @log(step, stamp)
  if rise is not none {
    @status = :choosing
    @note_amendment(stamp)
  }
}

// A butcher needn't wait for the customer to send it, since the meat can't wait either.
pub fn Order.lock(edit self, stamp: Stamp) {
  claim succeeds == (old @status is :choosing | :sent)
  claim if succeeds {
    @status is :locked and @weights.all(entry => entry.is_blank()) and @revision > old @revision
  }

  claim identical(@sheet, old @sheet) and identical(@side, old @side) and @note == old @note

  if not @status.is_open() { fail calls.invalid("This order is already locked.") }
  @weights = @sheet.choices.map(choice => Weighed { id: choice.cut.id })
  @weights.push(Weighed { id: ground_id })
  @status = :locked
  @log(:locked, stamp)
}

pub fn Order.unlock(edit self, stamp: Stamp) {
  if @status is not :locked { fail calls.invalid("Only a locked order can be unlocked.") }
  if not @weights.all(entry => entry.is_blank()) {
    fail calls.invalid(
      "Some of this order has been cut and weighed. To unlock it, clear its real weights first."
    )
  }

  @weights = []
  @status = :choosing
  @log(:unlocked, stamp)
}

// Saves the weights so far, or corrects those of an order that's ready.
pub fn Order.weigh(edit self, entries: [Weighed], is_finished: Bool, stamp: Stamp) {
  claim succeeds
    == ((old @status is :locked | :ready)
      and are_for(entries, @sheet)
      and not entries.any(entry => entry.is_impossible())
      and total_pounds(entries) <= @side.hanging
      and (entries.all(entry => entry.is_complete())
        or (old @status is :locked and not is_finished)))
  claim if succeeds {
    @weights == entries and @status == if is_finished { :ready } else { old @status }
  }

  @check_weighable()
  if entries.map(entry => entry.id) != @weights.map(entry => entry.id) {
    fail calls.invalid("Those weights aren't for this order's cuts.")
  }

  impossible = entries.filter(entry => entry.is_impossible())
  if not impossible.is_empty() {
    names = impossible.map(entry => Text(@sheet.choice_of(entry.id)?.cut.name else ground_name))
    fail calls.invalid(
      "A line's pounds and packages must both be zero, or neither. Check {names.join(", ")}."
    )
  }

  total = total_pounds(entries)
  if total > @side.hanging {
    fail calls.invalid("That comes to {total} lb, but the whole side weighed {@side.hanging} lb.")
  }

  is_ready = is_finished or @status is :ready
  if is_ready and not entries.all(entry => entry.is_complete()) {
    fail calls.invalid(
      "An order that's ready needs pounds and packages on every line. Enter 0 for a cut that yielded nothing."
    )
  }

  step: Step = if is_ready and @status is :locked { :ready } else { :weighed }
  @weights = entries
  if is_ready { @status = :ready }
  @log(step, stamp)
}

pub fn Order.check_weighable(self) {
  if @status.is_open() {
    fail calls.invalid("Lock this order before you enter its weights.")
  }

  if @status is :collected { fail calls.invalid("This order has been picked up.") }
}

pub fn Order.collect(edit self, stamp: Stamp) {
  if @status is not :ready {
    fail calls.invalid("Only an order that's ready can be picked up.")
  }

  @status = :collected
  @log(:collected, stamp)
}

pub fn Order.undo_collect(edit self, stamp: Stamp) {
  if @status is not :collected { fail calls.invalid("This order hasn't been picked up.") }
  @status = :ready
  @log(:uncollected, stamp)
}

// What's been paid, less refunds.
pub fn Order.paid(self) -> Dollars { @payments.sum(entry => entry.payment.net()) }

// This is none if the order has no bill.
pub fn Order.balance(self) -> Dollars? {
  Bill(@side, @sheet, @status, @weights).balance(@payments.map(entry => entry.payment))
}

// What this order adds to the board's total.
pub fn Order.cents_due(self) -> Int {
  // Nobody's credit hides what another customer owes, and an estimate isn't due yet.
  claim result >= 0
  claim if @status is :choosing | :sent | :locked { result == 0 }

  if not @status.is_ready_or_collected() { return 0 }
  if @balance() is some(owed) and owed > 0 { owed.units } else { 0 }
}

pub fn Order.record(edit self, payment: Payment, stamp: Stamp) {
  claim succeeds == (payment.kind is :payment or payment.amount <= old @paid())
  claim if succeeds {
    @payments == old @payments + [Entry { payment, by: stamp.by, by_id: stamp.by_id, at: stamp.at }]
  }

  claim identical(self, Order { ..old self, payments: @payments, revision: @revision })

  if payment.kind is :refund and payment.amount > @paid() {
    fail calls.invalid("There's only {dollars_text(@paid())} to refund.", field: "amount")
  }

  @payments.push(Entry { payment, by: stamp.by, by_id: stamp.by_id, at: stamp.at })
  @revision += 1  // so that a pickup is confirmed for the balance as it stands
}

// Some steps may be repeated hundreds of times, so only each person's latest is kept.
fn Order.log(edit self, step: Step, stamp: Stamp) {
  if step is :changed | :sent | :weighed {
    @history.retain(event => event.step != step or event.by_id != stamp.by_id)
  }

  @history.push(Event { step, by: stamp.by, by_id: stamp.by_id, at: stamp.at })
  @revision += 1
}

// Call this after `log`, which gives the amendment its revision.
fn Order.note_amendment(edit self, stamp: Stamp) {
  @amendments = @amendments.after(stamp.by_id, stamp.screen_id, @revision)
}
