// How far an order has come, and what happens next.
import icons { Icon }
import locale
import ../../share/status { Status }
import ../../src/orders { OrderView }
import ./calendar

pub view Progress(status: Status) {
  <ol class="screen-only" aria-label="Progress">
    for step in Status.all {
      <li class.reached={Int(step) <= Int(status)} aria-current={if step == status { "step" }}>
        {step.title}
      </li>
    }
  </ol>
}

// This is worded for the customer.
pub view NextStep(order: OrderView) {
  live day = locale.date(order.side.cut_on, :month_and_day)

  <p class="next-step">
    if order.status is :locked { <Icon name={icons.lock}/> }
    match order.status {
      :choosing
        if calendar.has_passed(
          order.side.cut_on
        ) => "This was due to be cut on {@day}, so please send your choices soon."
      :choosing => "Choose your cuts, and send them before the butcher starts on {@day}."
      :sent => "The butcher has your order. If you change it before it's locked, send it again."
      :locked => "The butcher has locked this order, so it can't be changed."
      :ready => "Your beef is cut, weighed and ready to pick up."
      :collected => "You've picked this up. Enjoy!"
    }
  </p>
}

pub view ButchersNextStep(status: Status) {
  <p class="next-step">
    match status {
      :choosing => "The customer is still choosing, so this may change."
      :sent => "The customer has sent this. Lock it before you start cutting."
      :locked => "This can't change now. Cut it, and then enter the real weights."
      :ready => "This is cut and weighed, and waiting to be picked up."
      :collected => "The customer has picked this up."
    }
  </p>
}
