# Notes

## Open questions
The ticket is silent on these, so each has the answer that the app gives today.

- **Do the notices come back if a pickup is undone?** Yes, since the order then hasn't been picked up.
- **Is a customer still charged the extra on a cut that yielded nothing?** No. It isn't on her bill, so her notice leaves its rise out.

## Rules that must always hold
**The meat**
- No section is used by two chosen cuts.
- The estimated pounds add up to the side's usable weight. Whatever isn't chosen is ground beef, and that's never less than nothing.
- A one-piece cut is never estimated at more than one package.
- A cut is only ever ruled out by a chosen cut that uses one of its sections.
- A swap never takes away a cut that I wasn't told about.
- A change never adds, drops or repacks a cut that it isn't about.
- No side is promised to two customers at once.
- Nobody takes what someone else did out of an order's history.

**The money**
- My balance is always my bill's lines, less payments, plus refunds, to the cent, and no other customer can see it.
- No price that I'm charged rises without unsending my order and telling me, or while it's locked.
- A notice never names a price that isn't mine.
- While an order exists, no payment on it is lost, changed or counted twice. It's never deleted while it holds my money.
- No more is refunded than has been paid.

**Customers**
- I see my own orders and the butcher's chart. I can't see or change anyone else's order, or tell that it exists.
- On my own order, I can change the cuts, the packing and my note, and send it to the butcher. I can't change anything else.
- An update never takes off or alters one of my cuts without warning the butcher, unsending my order and telling me.
- An update or a correction never unsends my order unless it takes off or alters one of my cuts, or raises a price that I'm charged.
- "Add the cuts from last time" never takes off or repacks a cut that I've chosen, and never changes my earlier order.
- That button only draws on my own order, and brings over no price, weight or payment. Pressing it twice is the same as pressing it once.
- Once the butcher has locked my order, a change to it is refused, however old the screen that it came from.

**Locking and sending**
- I never lock or send an order without being stopped for someone else's change to its cuts, packing or note, or a rise.

**Butchers**
- Typing a customer's whole address and pressing Enter picks that customer, whatever anyone is named.
- Only a butcher changes the chart, sets a price, opens, cancels, locks or unlocks an order, enters real weights, or records a payment or a refund.
- A butcher sees every order, and can choose cuts for a customer who phones in.
- I never lock an order that has changed since I looked at it.
- Bringing an order up to date never takes off or alters a cut, resets its packing or raises a price, unless I was warned of it.
- What's to be cut never changes while an order is locked, even for a butcher.
- An order isn't ready until every line has its real weight, and those never come to more than the side weighed.
- Real weights aren't saved if a line has both figures and just one of them is zero. An order that was saved with such a line still opens, and can be picked up.
- An order isn't reopened while it has a real weight. Its side and its weights are fixed while it's picked up.
- No correction raises a locked or ready order's price, or changes a picked-up order.

**The admin** is a butcher who also gives out roles. Anyone can join as a customer.

## Other rules
- Under Open an order, each choice and the field show the address before the name. A search with an @ matches only the start of an address, in any case, with an exact match first. Any other matches any part of an address or a name.
- An order's page shows butchers its customer's address, above their name.
- An order is one whole side. Its usable weight is a percentage of its hanging weight, and the butcher enters both.
- An order keeps the chart that it was opened with, and its fees and extras, until a butcher updates it.
- The cutting date locks nothing. Only a butcher does.
- If two people change one cut's packing, the later change wins, for both the thickness and the number in a package.
- Each section has a share of the usable weight, and together they come to 100% at most. The rest is trim, which is always ground. A cut's share can't be more than its sections' shares together.
- A section that a cut uses can't be removed. No two sections, and no two cuts, have the same name.
- Weights are in tenths of a pound. The usable weight and each cut's estimate are rounded down, and ground beef gets what the cuts' rounding leaves.
- Packages are rounded up, so the last one may be light.
- A cut that's sold as "One piece" has no usual weight and no packing to choose. It reads "Whole", is estimated at one package, or at none if it comes to 0.0 lb, and is totaled under "Other cuts".
- On the standard chart, Whole brisket, Brisket point, Brisket flat, Whole tenderloin, Tri-tip and Flank steak are one piece. A saved chart or order only gets that when a butcher changes or updates it.
- A customer can change a sent order until it's locked. Any change to its cuts or packing makes it unsent again. The note is saved when the order is sent.
- Once the cuts, packing or note change, or a price rises, anywhere but on an order's screen, the next Lock or Send on that screen is stopped once, whatever happened in between and however long ago. The same person's other tab or device counts as somewhere else, and so does a change that was then undone.
- A stopped Lock brings up the cut sheet. On a butcher's screen, one change can stop both Send and Lock, once each. The screen's own changes stop nothing, and Lock and Send are disabled while one is being saved.
- A butcher can lock an order that hasn't been sent, and can unlock one as long as no real weight is entered. It then has to be sent again.
- A line of real weights can be saved half filled in, and the total can be far from the estimate.
- A butcher can correct the real weights until the order is picked up, and can undo a pickup.
- A side is known by its farm, its tag and its half. Once it has been picked up it can be sold again, with no warning, since farms reuse their tags.
- Two farms, tags, sections or cuts have the same name if they differ only in case, the amount of space between words, a curly apostrophe or characters that can't be seen.
- An order's history keeps only each person's latest change, sending and weighing, and all of its other steps.
- Bringing an order up to date with the chart takes off any cut that's no longer offered, or that now competes with one listed before it.
- An update *alters* a chosen cut if it keeps it with a different name, set of sections or "Sold as". An update that takes off or alters a chosen cut, or raises a price, unsends the order. Any other still brings in new descriptions, shares, usual weights and prices, and leaves the packing as it was chosen.
- A new capital or space in a cut's name doesn't alter it. The order stays sent, and gets the new spelling.
- A chosen roast or pack keeps its package size when its usual weight changes. A steak's package count follows its new weight.
- An altered cut keeps its packing if that still suits it, and otherwise gets the usual.
- The butcher's warning, the history and a notice on the order's page name the cuts that are taken off, then those that are altered, with any new name or reset packing, and then the raised prices, with their old and new figures. If the warning has gone out of date, the update is stopped.
- The notices stay at the top of the customer's page until they send the order themselves, or it's picked up. They don't print with a locked order's cut sheet. On an open order, even their own, a butcher sees them under Choose for them.
- A notice gives each raised price once, from its figure before the first of those rises to today's, and under its cut's name today. It leaves one out if today's is no higher, or it's no longer on the bill. The history keeps every rise.
- A butcher can correct a side's details unless the order is picked up. One that's locked or ready stays so, with no email, and its side can't be made lighter than its real weights. If the hanging weight changes, the history gives both figures.
- Canceling an order deletes it, and only works while it isn't locked and everything paid has been refunded.
- Someone who has an order can be disabled, but not deleted.
- A customer is emailed once, with a link to their order, when it's opened, unlocked or ready, and when an update takes off or alters a chosen cut or a price rises, even if they hadn't sent it. If it's canceled, the link is to their own orders, which for a butcher is the board. An email holds no details of the order, so no amounts, and a refused action sends none.

### The cuts from last time
- *Last time* is the customer's ready or picked-up order with the latest cutting day, or on a tie the one opened later. An open order has the button just if there is one, with its farm, tag and cutting day. A butcher who is choosing for a customer gets that customer's.
- A press adds each of last time's cuts that's on this order's chart, and isn't ruled out by a chosen cut. It's packed as it was then if that still suits it, and otherwise gets the usual. The ground beef's packing and the note stay.
- Names, shares and prices come from this order's own chart. A renamed cut is still the same cut, and one that was removed and entered again isn't, just as in an update.
- If two of last time's cuts now use the same section, the one that's listed first on last time's order is added, and rules out the other.
- The page then names the cuts that were added, and those that are ruled out, with what rules them out. It doesn't name one that was already chosen.
- A cut that isn't on this order's chart isn't added. If that chart has a cut of its name, the page says that it has been replaced, and can be chosen by hand. Otherwise, if the shop's chart has that cut or one of its name, it says that the butcher can update the order to offer it. Only otherwise is it no longer offered.
- A press that adds a cut unsends the order, and is in the history as "changed the cuts". Any other changes nothing. Neither sends an email.
- A press is stopped if another order has become last time, and the screen doesn't show that yet.

### Prices and the bill
- Prices are from $0.00 to $999.99, and start at $0.00. The chart has a cutting fee per hanging pound and a slaughter fee per side, each cut has an extra per pound of that cut, and each side has the beef's price per hanging pound. Loading the standard chart keeps the fees.
- The bill's lines are Beef, Cutting and wrapping, Slaughter, and each chosen cut's extra. Each shows how it's worked out, and is rounded to the nearest cent, with halves going up. The total is their sum. A line that comes to $0.00 is left out.
- Until the order is ready, extras go by estimated pounds and the bill is marked "Estimate". From then on they go by real pounds. A corrected weight, hanging or real, changes the bill and isn't a rise.
- The customer sees the total while choosing, and the whole bill before sending and afterward. A cut's card shows its extra, if it has one. The bill prints with its payments as a receipt, and never with the cut sheet.
- An order with no charges and no payments shows no bill. The board leaves its balance blank, and not "Paid in full", and sorts it last either way.
- A price *rises* when an update raises either fee or the extra of a chosen cut that it keeps, or a correction raises the beef's price, even if the total falls. A lower price, or a higher extra on any other cut, unsends nothing and emails nobody.
- A first price is a rise, from $0.00. So pricing an order that was saved without prices unsends it and emails its customer, and is refused once it's locked.
- A correction that raises the beef's price is warned of in its form, and is stopped if the side has changed since. Once the order is locked it's refused, but the price can be lowered until the order is picked up.

### Payments
- A butcher records a payment or a refund of $0.01 to $99,999.99 at any status, with an optional memo of up to 60 characters. No money moves through the portal.
- The customer and butchers see each one, with who recorded it and when. None can be edited or removed. A payment may exceed the bill.
- Wherever the bill is shown, a payment's amount has a minus sign, and a refund's has none. The balance ends at the same right edge as the amounts.
- Recording one never changes the order's status, and sends no email. Like any change to an order, it stops the next press of Send, Lock and the like once, on a screen that was already open.
- The balance reads "Owed" or "In credit" with its amount, or "Paid in full".
- Marking an order picked up while money is owed asks for confirmation of that amount.
- Both of the board's lists show the balance, and sort by it from most in credit to most owed, or the reverse. The board totals what's owed on ready and picked-up orders, without subtracting anyone's credit.
