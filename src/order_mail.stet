// Emails a customer when there's news of their order. A message holds only a link, so nothing
// that's in an order leaves the site.
import json { Json }
import smtp
import server/backend { Tx }
import server/jobs
import server/mail
import ./mail_settings { Mailer }
import ./state { database }

pub table News         | subject: Str                        | words: Str {
  opened               | "Choose how your beef is cut"       | "The butcher has weighed your side. Choose your cuts here:"
  unlocked             | "Your order is open again"          | "The butcher has unlocked your order. Check it, and send it again:"
  updated              | "Your cuts have changed"            | "The butcher's chart has changed some of your cuts. Check your order, and send it:"
  repriced             | "A price on your order has gone up" | "The butcher has raised a price. Check your order, and send it:"
  updated_and_repriced | "Your cuts and prices have changed" | "The butcher's chart has changed some of your cuts, and raised a price. Check your order, and send it:"
  canceled             | "Your order has been canceled"      | "The butcher has canceled an order of yours. Any others are here:"
  ready                | "Your beef is ready"                | "Your beef is cut and ready to pick up. The weights are here:"
}

data Letter { news: News, customer_id: Text, order_id: Text }
Letter is Json { is_saved = true }

data Letters {}

Letters is jobs.Queue {
  name = "order_mail"
  Value = Letter
}

// The letter is saved with the change that it's about, so a crash can't lose one without the other.
pub fn tell(edit tx: Tx, customer_id: Str, order_id: Str, news: News) {
  Letters {}.add(edit tx, customer_id, Letter { news, customer_id, order_id })
}

// Sends the letters until the server stops. account_mail logs what's wrong with the settings.
pub fn send_letters() {
  mailer = mail_settings.mailer() catch _ { return }
  site_url = mail_settings.site_url() catch _ { return }
  Letters {}.run_calls(database, :one_peer, job => send(mailer, site_url, job))
}

fn send(mailer: Mailer, site_url: Href, job: jobs.Job<Letter>) {
  Letter { news, customer_id, order_id } = job.value
  customer = database.members().get(customer_id) else return
  address = smtp.Address.parse_international(customer.name) else return
  link: Href = if news is :canceled { "{site_url}/" } else { "{site_url}/orders/{order_id}" }
  message = smtp.Mail {
    sender: smtp.Mailbox { name: "", address: mailer.sender },
    to: [smtp.Mailbox { name: "", address }],
    subject: news.subject,
    text: "{news.words}\n\n{link}\n",
  }

  jobs.require_sent(mail.try_send_smtp(mailer.relay, job.idempotency_key, message))
}
