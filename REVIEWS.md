# Reviews

## January 9, 2027, at a85267b
Two bugs were found. Neither loses data or money.

### Bugs, worst first
**1. A butcher can lock an order whose new cuts and note they never saw.**
- *Input.* Ann has sent an order with Cube steaks. Sam has it open at the Bill tab, and records a payment of $500, which takes two seconds to reach the server. In that time Ann adds Stew meat, and sends the order again with the note "No liver". Ten seconds later, Sam presses **Lock the order**.
- *Right answer.* That press is stopped once, and says that the order has changed. NOTES.md says "I never lock an order that has changed since I looked at it", and that any change stops the next press of Send or Lock. It is stopped if Ann's change shows on Sam's page before he records the payment, or if he records none.
- *What it did.* It locked the order at the first press, with no question. Nothing on Sam's screen had named Stew meat or the note, or said that anything had changed. A cut sheet that he had already printed would be wrong.
- *A dropped connection gives it longer.* Sam's tab goes offline, and Ann swaps Cube steaks for Rump roasts and sends the order. Ten seconds later Sam presses Record, and then the connection comes back. His first press of Lock locks it with Rump roasts.
- *Send does the same.* Sam's update raises the cutting fee from $0.95 to $2.00 while Ann's choice of Stew meat is being saved. Her first press of Send is accepted, though the notice of the rise is at the top of her page.

**2. A cut that the shop has only just begun to offer is called "no longer offered".**
- *Input.* Ann has an open order on the standard chart. The butcher then adds Denver steaks to the chart, and opens a second order for her, which gets Denver steaks and Stew meat and is marked ready. On her first order, she presses **Add the cuts from last time**.
- *Right answer.* Denver steaks is left out, since this order's chart is older than that cut, and the page gives a true reason. The ticket says that it names any cut that couldn't be added "and says why".
- *What it did.* It said "Denver steaks couldn't be added, since that cut is no longer offered", while Try the cuts offered it. So she has no reason to ask for the update that would let her have it.

### For the owner to decide
Each of these was seen, and may be just what you want.
- **Should a heavier side be told to the customer?** On a locked order, correcting 401.3 lb to 1,401.3 lb took the bill from $2,153.82 to $7,371.52, with no email. The history says only "corrected the side's details", with no figures.
- **Should a slip in the side be mendable once the order is ready?** That order could then be neither corrected nor unlocked, so its bill stays wrong. Only a payment that was never made would clear its balance. Likewise, a ready order whose cutting day was typed as 2062 stays that customer's last time, ahead of their later orders.
- **Should the notice of a lost cut or a higher price outlast a lock?** NOTES.md says that it stays until the customer sends the order themselves. If the butcher updates the order and then locks it, the notice goes, though the email says "Check your order, and send it". Only the history then names the change, and on a phone that's below the bill and the estimate.
- **Should a customer be emailed when a butcher changes their cuts?** Under Choose for them, a butcher took Cube steaks off a sent order and locked it, and no email went. Nor did one when they took it off, updated the order to an extra of $9.00 in place of $0.75, and put it back.
- **Is a cut that's removed and entered again the same cut?** This is the first open question in NOTES.md. Today the page says that Cube steaks is no longer offered, above a card that offers Cube steaks.
- **Should a canceled order leave a record of its money?** After a $500 deposit and its refund, canceling deleted both entries and the receipt.
- **Are tags 41 and 041 the same animal?** The left side of each, from one farm, can be promised at once.
- **Does the order of emails matter?** After a mail outage and a restart, "Your order has been canceled" arrived before that order's "Choose how your beef is cut".

### What else was tried, and was right
- **The built server, at size.** Eight callers at once took 3,040 orders for 1,200 customers from opening to ready or picked up, with swaps, last time's cuts and payments. No section was used twice. Every balance and the board's total matched a separate calculation, before and after the server was killed. The longer list came back in 50 ms.
- **Payments.** A lost reply, a long outage, a restart, a change of tab and an edited retry each left just one payment. Amounts with commas, typed in English and in German, were read rightly or refused.
- **Old screens.** Choices that were made offline were refused after a lock. Two people's notes, and two butchers' weights for one line, brought a question. Weights that were typed before an unlock and a swap didn't land on another cut.
- **Mail.** Letters outlasted an outage and a restart, and a refused address held up nobody else's.
- **The page.** Odd years, a distant time zone, a double click on the new button, the board's search, printing, and 200 random steps each as a customer and as a butcher.
