# Reviews

## January 9, 2027, at a85267b
Two bugs were found. Neither loses data or money.

### Bugs, worst first
**1. A butcher can lock an order whose new cuts and note they never saw.**
- *Input.* Ann has sent an order with Cube steaks. Sam has it open at the Bill tab, and records a payment of $500, which takes two seconds to reach the server. In that time Ann adds Stew meat, and sends the order again with the note "No liver". Ten seconds later, Sam presses **Lock the order**.
- *Right answer.* That press is stopped once, and says that the order has changed. NOTES.md says "I never lock an order that has changed since I looked at it", and that any change stops the next press of Send or Lock. It is stopped if Ann's change shows on Sam's page before he records the payment, or if he records none.
- *What it did.* It locked the order at the first press, with no question. Nothing on Sam's screen had named Stew meat or the note, or said that anything had changed. A cut sheet that he had already printed would be wrong.
- *A dropped connection gives it longer.* Sam's tab goes offline, and Ann swaps Cube steaks for Rump roasts and sends the order. Ten seconds later Sam presses Record, and then the connection comes back. His first press of Lock locks it with Rump roasts.
- *Send does the same.* Sam's update raises the cutting fee from $0.95 to $2.00 while Ann's choice of Stew meat is being saved. Her first press of Send is accepted, though the notice of the rise is at the top of her page.

**2. A cut that the shop has only just begun to offer is called "no longer offered".**
- *Input.* Ann has an open order on the standard chart. The butcher then adds Denver steaks to the chart, and opens a second order for her, which gets Denver steaks and Stew meat and is marked ready. On her first order, she presses **Add the cuts from last time**.
- *Right answer.* Denver steaks is left out, since this order's chart is older than that cut, and the page gives a true reason. The ticket says that it names any cut that couldn't be added "and says why".
- *What it did.* It said "Denver steaks couldn't be added, since that cut is no longer offered", while Try the cuts offered it. So she has no reason to ask for the update that would let her have it.

### For the owner to decide
Each of these was seen, and may be just what you want.
- **Should a heavier side be told to the customer?** On a locked order, correcting 401.3 lb to 1,401.3 lb took the bill from $2,153.82 to $7,371.52, with no email. The history says only "corrected the side's details", with no figures.
- **Should a slip in the side be mendable once the order is ready?** That order could then be neither corrected nor unlocked, so its bill stays wrong. Only a payment that was never made would clear its balance. Likewise, a ready order whose cutting day was typed as 2062 stays that customer's last time, ahead of their later orders.
- **Should the notice of a lost cut or a higher price outlast a lock?** NOTES.md says that it stays until the customer sends the order themselves. If the butcher updates the order and then locks it, the notice goes, though the email says "Check your order, and send it". Only the history then names the change, and on a phone that's below the bill and the estimate.
- **Should a customer be emailed when a butcher changes their cuts?** Under Choose for them, a butcher took Cube steaks off a sent order and locked it, and no email went. Nor did one when they took it off, updated the order to an extra of $9.00 in place of $0.75, and put it back.
- **Is a cut that's removed and entered again the same cut?** This is the first open question in NOTES.md. Today the page says that Cube steaks is no longer offered, above a card that offers Cube steaks.
- **Should a canceled order leave a record of its money?** After a $500 deposit and its refund, canceling deleted both entries and the receipt.
- **Are tags 41 and 041 the same animal?** The left side of each, from one farm, can be promised at once.
- **Does the order of emails matter?** After a mail outage and a restart, "Your order has been canceled" arrived before that order's "Choose how your beef is cut".

### What else was tried, and was right
- **The built server, at size.** Eight callers at once took 3,040 orders for 1,200 customers from opening to ready or picked up, with swaps, last time's cuts and payments. No section was used twice. Every balance and the board's total matched a separate calculation, before and after the server was killed. The longer list came back in 50 ms.
- **Payments.** A lost reply, a long outage, a restart, a change of tab and an edited retry each left just one payment. Amounts with commas, typed in English and in German, were read rightly or refused.
- **Old screens.** Choices that were made offline were refused after a lock. Two people's notes, and two butchers' weights for one line, brought a question. Weights that were typed before an unlock and a swap didn't land on another cut.
- **Mail.** Letters outlasted an outage and a restart, and a refused address held up nobody else's.
- **The page.** Odd years, a distant time zone, a double click on the new button, the board's search, printing, and 200 random steps each as a customer and as a butcher.

## January 9, 2027, a second review, at 0d8b572
The code is the same as above, so those two bugs still stand. This review looked at accounts, the chart's forms, older releases' data and the built page in Chromium. It found three more.

### Bugs, worst first
**1. A stranger can pose as a customer's address, and be given their order.**
- *Input.* A stranger joins as aaa@example.com, with the name `Ann Lee (ann@example.com)` followed by 70 em spaces (U+2003). Ann Lee then joins as ann@example.com. Under **Open an order**, the butcher types `ann@example.com`, presses Enter, and opens the order.
- *Right answer.* The order is Ann's, or else the butcher can see whose address they've picked. SPEC.md says "Customers see only their own orders". Joining takes a mailed code just so that a stranger can't take someone's address "and be given their records by staff who go by it" (src/account.stet).
- *What it did.* In a window 1,000 pixels wide, it offered two choices that both read "Ann Lee (ann@example.com)", and Enter took the stranger's. The field, the order's page and the board then all showed Ann's address, and none showed the stranger's. The only hints were a "…" in the field and sideways scroll bars. The stranger got the email, read the order and changed its cuts. Ann had no order. If Ann joins first, the two choices still look alike, but Enter takes hers.

**2. Updating an order lets the butcher lock cuts and a note that they never saw.** This is another way into the first bug above. It needs no slow network and no two things at once, so a cure for that one may miss it.
- *Input.* Ann has sent an order with Cube steaks, and Sam has it open at the Bill tab. She adds Stew meat, and sends it again with the note "No liver". Eleven minutes later, another butcher rewords the description of Short ribs. Sam presses **Update this order**, and then **Lock the order**.
- *Right answer.* One of those presses is stopped, and says that the order has changed. NOTES.md says "I never lock an order that has changed since I looked at it". Lock is stopped if the wait is nine minutes, or if Sam records a payment or corrects the side in place of the update.
- *What it did.* Both went through at the first press. The update said only that it "keeps every chosen cut", and nothing on his screen had named Stew meat or the note.

**3. An order from the first release shows a notice that its customer has already answered.** This only matters if a shop has an open order from that release.
- *Input.* On a build of 6cec72c, an update takes Flank steak off Ann's order, and she sends it again herself. Today's server is then started on that data.
- *Right answer.* There's no notice, since NOTES.md says that it stays "until the customer sends the order themselves". That's so for data from d213c2a.
- *What it did.* Her page says "The butcher's chart has changed, which took Flank steak off this order", and Send is disabled.

### For the owner to decide
Each of these was seen, and may be just what you want.
- **Should an order show its customer's address?** Its page, the board and the receipt have only a name, which anyone can choose. And typing the whole of bo@example.com and pressing Enter picked jobo@example.com, who had joined earlier. An order can't be moved to another customer.
- **Should a notice go once it's no longer so?** A butcher typed $42.50 for $4.25, and put it right. Ann's page still said "The butcher has raised the beef's price from $4.25 to $42.50", above a bill at $4.25. Likewise, it said that Flank steak was taken off after the butcher had put it back. If the butcher sends the order for her, her Send is disabled, so she has to change something to clear the notice.
- **Should a customer be told of an earlier cutting day, or another animal?** Moving a sent order from March 12 to March 2, and to another farm and tag, left it sent with no email. Her page is what tells her which day to send her choices by.
- **Should inviting an address again ask first?** Cy Moss had been invited, and had an order with $500 paid. Inviting Di Moss at the same address made that a "Receipt for Di Moss". Inviting a butcher again, with the role left as the form has it, made them a customer.
- **Should Print always give the cut sheet?** It prints whichever tab is open. Real weights gives every cut and its packing, but not the customer's note. Choose for them gave seven pages, with the estimated total.
- **Should a double click count as one?** On **Swap** it takes off the old cut and then the new one, so that meat is ground. On **Choose** it adds the cut and takes it off again.
- **Should Try the cuts follow the chart?** A page that was already open kept a removed cut, and an extra of $0.75 that had become $5.00, until it was opened again.
- **Should the server take a package size that the page doesn't offer?** A customer who called it directly put 2,394 packs of 0.1 lb on the cut sheet.
- **Is "Rib eye steaks" the same name as "Ribeye steaks"?** NOTES.md says that a new space doesn't alter a cut, but that update unsent the order and emailed its customer.
- **Should a disabled customer be emailed?** One was sent "Your beef is ready", with a link that they can't open.

### What else was tried, and was right
- **Accounts.** An invitation that had expired, was disabled or was sent again, and joining in its place. A butcher couldn't take over an admin's invitation or delete a butcher's. Open screens followed a demotion and a disabling. Of two admins who demoted each other at once, one was left in each of 100 tries.
- **A shared device.** After a sign-out, neither Back nor the next customer saw the order or its unsent note. A note outlasted an expired session. A payment that was begun in one tab and finished in another left no draft to record again.
- **The chart's forms.** Two butchers who edited one cut's "Sold as", usual weight and description were stopped and asked. A cancellation was stopped by a change that came while it was asking.
- **Older data.** Orders at each status from 6cec72c and d213c2a kept every field. The picked-up one gave last time's cuts, and the ready one took a payment and was picked up.
- **The data folder.** The server refused to start on a log that was halved, had a changed byte or was missing, and on a folder that was in use. It warned of one that was ten bytes short.
- **A large chart.** With 200 sections, 500 cuts and 200 of them chosen, the slowest call that was timed took a tenth of a second.
- **The built page.** Twelve screens fitted a width of 360 pixels. A cut sheet of 19 cuts printed whole over two pages from dark mode, and markup in its note stayed as text.
