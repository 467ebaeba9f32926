// Sam the butcher's shop, and an order there for Ann. Most tests start from one of these.
import calls { Edit, ExportCall, Seen }
import test_tabs { BrowserTab, css }
import time
import server/scenarios { TestClient }
import ../../share/additions { Additions }
import ../../share/chart { Fees }
import ../../share/money { Dollars, Price }
import ../../share/payments { Amount, Memo, Payment }
import ../../share/price_rises
import ../../share/sheet { Change }
import ../../share/side { HangingWeight, Side }
import ../../share/update_warning { UpdateWarning }
import ../../share/weights { RealPounds, Weighed }
import ../account { joined }
import ../charts
import ../order { side_tagged }
import ../orders { LastTime, OrderView }
import ../people { id_of, invited }
import ../shop
import ./chart_work { cut_named, edit_cut, enter_small_chart, set_fees }

// ## Setting up

// Which chart the shop has, and what Ann's side weighs and costs. 62% of it is usable. The small
// chart is in share/chart.tests, and `priced` is the standard one after `set_prices`.
pub table Setup | hanging: HangingWeight | beef_price: Price {
  small         | 400.6                  | 0
  standard      | 400                    | 0
  priced        | 401.3                  | 4.25
}

// Returns Sam, who has no customers yet.
pub fn sams_shop(setup: Setup) -> TestClient {
  (sam, _) = invited("sam", :butcher)
  if setup is :small { enter_small_chart(sam) } else { sam.send(Server.charts.load_standard()) }
  if setup is :priced { set_prices(sam) }
  sam
}

fn set_prices(butcher: TestClient) {
  set_fees(butcher, Fees { cutting: 0.95, slaughter: 60 })
  edit_cut(butcher, "Cube steaks", it => { it.extra = 0.75 })
}

// A name that anyone could take, to be mistaken for Ann.
pub const posing_as_ann = "Ann Lee (ann@example.com)" + "\u{2003}".repeat(70)

// `id` is the order's.
pub data Scene { sam: TestClient, ann: TestClient, id: Text }

// Ann's order is open, with nothing chosen. But if the shop is `:priced`, she has sent it with 9.4
// pounds of cube steaks, for $2,153.82.
pub fn Scene.new(setup: Setup = :small, hanging: HangingWeight? = none) -> Scene {
  (sam, ann) = (sams_shop(setup), joined("ann"))
  side = Side {
    ..side_tagged("41"),
    hanging: hanging else setup.hanging,
    beef_price: setup.beef_price,
  }

  scene = Scene { sam, ann, id: open_side(sam, "ann", side) }
  if setup is :priced { scene.send_with(["Cube steaks"]) }
  scene
}

// Returns the order's id. Its side has 248.3 usable pounds.
pub fn open_for(butcher: TestClient, customer: Str, tag: Str = "41") -> Text {
  open_side(butcher, customer, side_tagged(tag))
}

fn open_side(butcher: TestClient, customer: Str, side: Side) -> Text {
  butcher.send(Server.shop.open(id_of(butcher, customer), side))
}

// Another open order in this shop, with these cuts, which Sam has chosen for the customer.
pub fn Scene.another(self, customer: Str, tag: Str, day: Str, cut_names: [Str]) -> Scene {
  side = Side { ..side_tagged(tag), cut_on: time.Date.parse(day) else panic("that's a date") }
  made = Scene { ..self, id: open_side(@sam, customer, side) }
  for name in cut_names { @sam.send(made.choosing(name)) }
  made
}

// Ann has picked up an order with three cuts, and the shop has since raised its prices.
pub fn last_years() -> Scene {
  empty = Scene { sam: sams_shop(:standard), ann: joined("ann"), id: "" }
  edit_cut(empty.sam, "Cube steaks", it => { it.extra = 0.5 })
  earlier =
    empty.another("ann", "41", "2026-03-12", ["Chuck roasts", "T-bone steaks", "Cube steaks"])
  Scene { sam, ann, id } = earlier
  ann.send(Server.orders.change(id, :repack("chuck-roasts", :by_weight(4))))
  ann.send(Server.orders.change(id, :repack("t-bone-steaks", :steaks(:one_and_a_half, 2))))
  ann.send(Server.orders.change(id, :repack_ground(2)))
  _ = ann.send(Server.orders.send(id, earlier.seen(), Edit.of("", "Last year's note")))
  sam.send(earlier.paying(5))
  earlier.make_ready()
  earlier.collect()
  set_prices(sam)
  earlier
}

// Her new order, which has nothing chosen.
pub fn this_years(earlier: Scene) -> Scene {
  side = Side { ..side_tagged("77"), farm: "Dale Farm", hanging: 401.3, beef_price: 4.25 }
  Scene { ..earlier, id: open_side(earlier.sam, "ann", side) }
}

// ## What the server has

pub fn Scene.saved(self) -> OrderView { @sam.send(Server.orders.one(@id)) }
pub fn Scene.seen(self) -> Seen<Int> { Seen.of(@saved().revision) }

pub fn Scene.chosen(self) -> List<Text> {
  @saved().sheet.choices.map(choice => Text(choice.cut.name))
}

// Each payment, and each refund as less than nothing.
pub fn Scene.recorded(self) -> List<Dollars> { @saved().payments.map(line => line.payment.net()) }

pub fn Scene.last_time(self) -> LastTime? { @ann.send(Server.orders.last_time(@id)) }

pub fn Scene.warning(self) -> Seen<UpdateWarning> {
  shown = @saved()
  Seen.of(UpdateWarning(shown.revision, shown.sheet, @sam.send(Server.charts.current())))
}

// ## Steps that are taken at once

// Ann adds these cuts, and sends the order.
pub fn Scene.send_with(self, cut_names: [Str]) {
  for name in cut_names { @ann.send(@choosing(name)) }
  _ = @ann.send(Server.orders.send(@id, @seen(), Edit.of("", "")))
}

pub fn Scene.update(self) { @sam.send(Server.shop.update_chart(@id, @warning())) }
pub fn Scene.lock(self) { @sam.send(Server.shop.lock(@id, @seen())) }
pub fn Scene.unlock(self) { @sam.send(Server.shop.unlock(@id, @seen())) }
pub fn Scene.collect(self) { @sam.send(Server.shop.collect(@id, @seen())) }

pub fn Scene.make_ready(self) {
  @lock()
  _ = @sam.send(@finishing())
}

// Weighs a locked or ready order whose only cut is cube steaks.
pub fn Scene.weigh_cubes(self, pounds: RealPounds, is_finished: Bool, ground: RealPounds = 235) {
  entries: List<Weighed> = [
    Weighed { id: "cube-steaks", pounds, packages: 10 },
    Weighed { id: "ground", pounds: ground, packages: 235 },
  ]

  _ = @sam.send(Server.shop.weigh(@id, Edit.of(@saved().weights, entries), is_finished))
}

// ## Calls for anyone to send

pub fn Scene.choosing(self, cut_name: Str) -> ExportCall<()> {
  Server.orders.change(@id, :choose(cut_named(@sam, cut_name).id, []))
}

pub fn Scene.adding_last_time(self) -> ExportCall<Additions> {
  Server.orders.add_last_time(@id, Seen.of(@last_time() else panic("there's a last time")))
}

pub fn Scene.repricing(self, beef_price: Price) -> ExportCall<Side> {
  side = @saved().side
  warning = Seen.of(price_rises.of_beef(side.beef_price, beef_price))
  Server.shop.correct_side(@id, warning, Edit.of(side, Side { ..side, beef_price }))
}

// Gives each line ten pounds in five packages, and marks the order ready.
pub fn Scene.finishing(self) -> ExportCall<List<Weighed>> {
  blank = @saved().weights
  filled = blank.map(entry => Weighed { id: entry.id, pounds: 10, packages: 5 })
  Server.shop.weigh(@id, Edit.of(blank, filled), true)
}

pub fn Scene.paying(self, amount: Amount, memo: Memo = "") -> ExportCall<()> {
  Server.shop.record_payment(@id, Payment { amount, memo })
}

pub fn Scene.refunding(self, amount: Amount) -> ExportCall<()> {
  Server.shop.record_payment(@id, Payment { kind: :refund, amount })
}

pub fn Scene.canceling(self) -> ExportCall<()> { Server.shop.cancel(@id, @seen()) }

// Made in this order, each of these changes a new order.
pub fn each_kind_of_change(user: TestClient) -> List<Change> {
  (strip, roast) = (cut_named(user, "Strip").id, cut_named(user, "Pot roast").id)
  [
    :choose(strip, []),
    :repack(strip, :steaks(:two, 1)),
    :repack_ground(2),
    :choose(roast, []),
    :repack(roast, :by_weight(2)),
    :remove(roast),
  ]
}

// ## Screens

pub fn Scene.address(self) -> Text { "/orders/{@id}" }
pub fn Scene.sams_tab(self) -> BrowserTab { @sam.open_tab(@address()) }
pub fn Scene.anns_tab(self) -> BrowserTab { @ann.open_tab(@address()) }
pub fn Scene.anns_receipt(self) -> BrowserTab { @ann.open_tab("{@address()}/receipt") }

pub fn Scene.at_the_till(self) -> BrowserTab {
  tab = @sams_tab()
  tab.click("Bill")
  tab
}

// The total on Ann's screen.
pub fn Scene.total(self) -> Text {
  tab = @anns_tab()
  shown = tab.texts(css(".charges tr:has(.total) td"))[1]
  tab.close()
  shown
}
