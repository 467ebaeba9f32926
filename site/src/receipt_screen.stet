// An order's bill and payments by themselves, to print.
import icons { Icon }
import ../../src/orders
import ./bill_view { BillView, balance_of, bill_for }
import ./layout { Shell }
import ./wording

view ReceiptScreen(id: Text) at "/orders/{id}/receipt" in Shell {
  live order = await Server.orders.one(id)
  live billed = bill_for(@order, @order.sheet)

  <title>"Receipt for {@order.customer}"</title>
  <header>
    <hgroup>
      <h1>"Receipt for {@order.customer}"</h1>
      <p>{wording.side_text(@order.side)}</p>
    </hgroup>
    <div class="row screen-only">
      <a class="button ghost" href="/orders/{id}">"Back to the order"</a>
      <button class="primary" on.click={Window.print()}><Icon name={icons.printer}/>"Print"</button>
    </div>
  </header>
  <BillView order={@order} billed={@billed} is_receipt={true}/>
  if balance_of(@order, @billed) is none {
    <p class="empty">"This order has no charges and no payments."</p>
  }
}
