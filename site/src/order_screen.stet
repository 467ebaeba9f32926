// One order. Its customer chooses cuts here until it's locked, and then follows it.
import locale
import ../../src/account
import ../../src/orders { OrderView }
import ../../src/shop
import ./bill_view { BillView, bill_for }
import ./butchers_order { OrderButtons, OrderTabs, Tab }
import ./choosing { Choosing }
import ./cut_sheet { CutSheet }
import ./layout { Shell }
import ./notices { Notices }
import ./progress { ButchersNextStep, NextStep, Progress }
import ./this_screen
import ./wording

view OrderScreen(id: Text) at "/orders/{id}" in Shell {
  live me = await Server.account.me()
  live order = await Server.orders.one(id)
  live last_time = await Server.orders.last_time(id)
  var picked = Tab.cut_sheet
  live stopping = this_screen.stopping(() => @order.revision, on.stopped_lock: @picked = :cut_sheet)

  <title>"Tag {@order.side.tag}, for {@order.customer}"</title>
  <header>
    <hgroup>
      if @me.is_butcher { <CustomerAddress id={id}/> }
      <h1>
        if @me.is_butcher { "{@order.customer}" } else { "Your half of the beef" }
      </h1>
      <p>{wording.side_text(@order.side)}</p>
    </hgroup>
    if @me.is_butcher {
      <OrderButtons order={@order} stopping={@stopping}/>
    }
  </header>
  <div class="workbench order-summary">
    <div class="stack">
      <Progress status={@order.status}/>
      if @me.is_butcher {
        <ButchersNextStep status={@order.status}/>
      } else {
        <NextStep order={@order}/>
      }
    </div>
    <Facts order={@order}/>
  </div>

  // An open order has its notices above the choices.
  if @order.is_mine and not @order.status.is_open() { <Notices order={@order}/> }
  if @me.is_butcher {
    <OrderTabs order={@order} picked={edit @picked}>
      view choices() {
        <Choosing order={@order} last_time={@last_time} stopping={@stopping}/>
      }
    </OrderTabs>
  } else if @order.status.is_open() {
    <Choosing order={@order} last_time={@last_time} stopping={@stopping}/>
  } else {
    <CutSheet order={@order}>
      <BillView order={@order} billed={bill_for(@order, @order.sheet)} class="screen-only"/>
    </CutSheet>
  }
}

view CustomerAddress(id: Str) {
  var address = ""

  // An address doesn't change, and as a live value it would be asked for every two seconds.
  task load {
    while @address.is_empty() {
      @address = await Server.shop.customer_address(id) catch _ {
        await sleep(5s)
        continue
      }
    }
  }

  <p class="address">{@address}</p>
}

view Facts(order: OrderView) {
  <dl class="facts">
    <div><dt>"Hanging"</dt><dd>"{order.side.hanging} lb"</dd></div>
    <div><dt>"Usable, at {order.side.usable_share}%"</dt><dd>"{order.side.usable()} lb"</dd></div>
    <div><dt>"Cutting day"</dt><dd>{locale.date(order.side.cut_on)}</dd></div>
  </dl>
}
