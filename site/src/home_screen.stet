// The first screen, which lists a customer's own orders, or all of them for a butcher.
import icons { Icon }
import ../../share/status { Status }
import ../../src/account
import ../../src/orders { OrderView }
import ./board { Board }
import ./layout { Shell }
import ./progress { NextStep, Progress }
import ./steer { Steer }
import ./wording

view Home() at "/" in Shell {
  live me = await Server.account.me()
  live mine = await Server.orders.mine()

  if @me.is_butcher { <Board/> } else { <OwnOrders mine={@mine}/> }
}

view OwnOrders(mine: [OrderView]) {
  <h1>"Your beef"</h1>
  if mine.is_empty() {
    <div class="empty">
      <Icon name={icons.beef}/>
      <p>"Once the butcher has weighed your side, its order will be here for you to fill in."</p>
      <a class="button" href="/try">"Try the cuts meanwhile"</a>
    </div>
  }
  for order in mine { <OrderCard order={order}/> }
}

view OrderCard(order: OrderView) {
  <article class="card order-card">
    <Steer
      sections={order.sheet.chart.sections}
      kept={order.sheet.choices.flat_map(choice => choice.cut.section_ids)}
    />
    <div class="stack">
      <hgroup>
        <h2 class="serif">{wording.side_text(order.side)}</h2>
        <p>
          "{order.side.usable()} usable pounds, and {order.sheet.choices.size.with_noun("cut", "cuts")} chosen"
        </p>
      </hgroup>
      <Progress status={order.status}/>
      <NextStep order={order}/>
      <div>
        <a class="button" class.primary={order.status is :choosing} href="/orders/{order.id}">
          {invitation(order.status)}
        </a>
      </div>
    </div>
  </article>
}

table invitation(status: Status) -> Str {
  :choosing            => "Choose your cuts"
  :sent or :locked     => "See your order"
  :ready or :collected => "See the weights"
}
