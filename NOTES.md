# Notes

## Rules that must always hold
### The meat
- No section is used by two chosen cuts, and a cut is only ever ruled out by a chosen cut that uses one of its sections.
- The estimated pounds add up to the side's usable weight. Whatever isn't chosen is ground beef, and that's never less than nothing.
- A one-piece cut is never estimated at more than one package.
- A change never adds, drops or repacks a cut that it isn't about, and a swap never takes away a cut that the customer wasn't told about.
- "Add the cuts from last time" only draws on the customer's own order, and never changes that one. It takes off or repacks no chosen cut, and brings over no price, weight or payment. Pressing it twice is the same as pressing it once.
- No side is promised to two customers at once.

### An order's life
- **Stopped presses.** Nobody locks or sends an order that has changed since they looked at it. So on a screen that was already open, a change from elsewhere, even a payment, stops the next press of Send, Lock or the like once. If it was to the cuts, packing or note, or was a rise, Lock and Send are stopped whatever happened in between and however long ago, even if it was undone. The same person's other tab or device counts as elsewhere. One change can stop both Send and Lock, once each, and a stopped Lock brings up the cut sheet. A screen's own changes stop nothing, and both buttons are disabled while one is being saved.
- **Updates and rises.** No update takes off or alters a chosen cut or resets its packing, and no price that a customer is charged rises, without warning the butcher, unsending the order and telling the customer. An update or a correction never unsends an order for anything else, and no price rises once the order is locked.
- **A locked order.** What's to be cut never changes while an order is locked, even for a butcher, and however old the screen that the change came from. It isn't reopened while it has a real weight.
- **Real weights.** An order isn't ready until every line has its real weight, and those never come to more than the side weighed. They aren't saved if a line has both figures and just one of them is zero, though an order that was saved with such a line still opens, and can be picked up.
- **A picked-up order.** Its side, with the beef's price, and its real weights are fixed unless a butcher undoes the pickup.
- Nobody takes what someone else did out of an order's history.

### The money
- A balance is always the bill's lines, less payments, plus refunds, to the cent.
- While an order exists, no payment on it is lost, changed or counted twice. It's never deleted while it holds money, and no more is refunded than has been paid.
- A notice never names a price that isn't the customer's.

### Who can do what
- A customer sees their own orders and the butcher's chart. They can't see or change anyone else's order or balance, or tell that it exists.
- On their own order, a customer can change the cuts, the packing and the note, and send it. They can't change anything else.
- Only a butcher changes the chart, sets a price, opens, cancels, locks or unlocks an order, enters real weights, or records a payment or a refund. A butcher sees every order, and can choose cuts for a customer who phones in.
- The admin is a butcher who also gives out roles. Anyone can join as a customer.
- Typing a customer's whole address and pressing Enter picks that customer, whatever anyone is named.

## Other rules
### The chart
- Each section has a share of the usable weight, and together they come to 100% at most. The rest is trim, which is always ground. A cut's share can't be more than its sections' shares together.
- A section that a cut uses can't be removed. No two sections, and no two cuts, have the same name.
- Two farms, tags, sections or cuts have the same name if they differ only in case, the amount of space around or between their words, a curly apostrophe or characters that can't be seen. A space that splits a word makes another name, so "RIBEYE  steaks" is "Ribeye steaks", and "Rib eye steaks" isn't.
- A cut that's sold as "One piece" has no usual weight and no packing to choose. It reads "Whole", is estimated at one package, or at none if it comes to 0.0 lb, and is totaled under "Other cuts".
- On the standard chart, Whole brisket, Brisket point, Brisket flat, Whole tenderloin, Tri-tip and Flank steak are one piece. Loading that chart keeps the fees.
- Prices are from $0.00 to $999.99. Weights are in tenths of a pound.

### Opening, choosing and sending
- An order is one whole side, which is known by its farm, its tag and its half. Once that has been picked up it can be sold again, with no warning, since farms reuse their tags.
- Under Open an order, each choice and the field show the address before the name, and nobody who is disabled is offered. A search with an @ matches only the start of an address, in any case, with an exact match first. Any other matches any part of an address or a name.
- An order's page shows butchers its customer's address, above their name. Someone who has an order can be disabled, but not deleted.
- A customer can change a sent order until it's locked. The note is saved when the order is sent.
- If two people change one cut's packing, the later change wins, for both the thickness and the number in a package.
- An order's history keeps only each person's latest change, sending and weighing, and all of its other steps.

### The cuts from last time
- An open order has the button just if there's a last time, with that side's farm, tag and cutting day. A butcher who is choosing for a customer gets that customer's. A press is stopped if another order has become last time, and the screen doesn't show that yet.
- Names, shares and prices come from this order's own chart. A renamed cut is still the same cut, and one that was removed and entered again isn't, just as in an update.
- If two of last time's cuts now use the same section, the one that's listed first on last time's order is added, and rules out the other.
- The page then names the cuts that were added, and those that are ruled out, with what rules them out. It doesn't name one that was already chosen. The history says "changed the cuts".
- If a cut isn't on this order's chart but one of its name is, the page says that it has been replaced, and can be chosen by hand. Otherwise, if the shop's chart has that cut or one of its name, it says that the butcher can update the order to offer it. Only otherwise is it no longer offered.

### Updates, corrections and notices
- An order keeps the chart that it was opened with, and its fees and extras, until a butcher updates it. An update brings in the new names, descriptions, shares, usual weights and prices.
- An update *alters* a chosen cut if it keeps it with another name, set of sections or "Sold as". A new spelling of the same name doesn't alter it.
- A price *rises* when an update raises either fee or the extra on a chosen cut that it keeps, or a correction raises the beef's price, even if the total falls. A first price is a rise, from $0.00. A corrected weight, hanging or real, changes the bill and isn't a rise.
- A cut whose packing no longer suits it gets the usual. A chosen roast or pack keeps its package size when its usual weight changes, and a steak's package count follows its new weight.
- The butcher's warning, the history and the customer's notices name the cuts that are taken off, then those that are altered, with any new name or reset packing, and then the raised prices, with their old and new figures. A correction's warning is in its form. If a warning has gone out of date, its update or correction is stopped.
- The notices stay at the top of the customer's page until they send the order themselves, or it's picked up. They come back if the pickup is undone. They don't print with a locked order's cut sheet. On an open order, even their own, a butcher sees them under Choose for them.
- A notice gives each raised price once, from its figure before the first of those rises to today's, and under its cut's name today. It leaves one out if today's is no higher, or if it isn't on the bill, as the extra on a cut that yielded nothing isn't. The history keeps every rise.

### Locking and weighing
- The cutting day locks nothing. Only a butcher does, and they can lock an order that hasn't been sent. An unlocked order has to be sent again.
- A line of real weights can be saved half filled in, and the total can be far from the estimate.

### Bills and payments
- Each of the bill's lines shows how it's worked out, and the total is their sum. Until the order is ready, the bill is marked "Estimate".
- The customer sees the total while choosing, and the whole bill before sending and afterward. A cut's card shows its extra, if it has one. The bill prints with its payments as a receipt, and never with the cut sheet.
- An order with no charges and no payments shows no bill. The board leaves its balance blank, and not "Paid in full", and sorts it last either way.
- A payment or a refund is from $0.01 to $99,999.99, with an optional memo of up to 60 characters. A payment may exceed the bill. The customer and butchers see each one, with who recorded it and when.
- Wherever the bill is shown, a payment's amount has a minus sign, and a refund's has none. The balance reads "Owed" or "In credit" with its amount, or "Paid in full", and ends at the same right edge as the amounts.
- Marking an order picked up while money is owed asks for confirmation of that amount.
- Both of the board's lists show the balance, and sort by it from most in credit to most owed, or the reverse. The board totals what's owed on ready and picked-up orders, without subtracting anyone's credit.

### Email
- A customer is emailed once when their order is opened, unlocked, ready or canceled, and when an update takes off or alters a chosen cut or a price rises, even if they hadn't sent it. A refused action sends none.
- An email has a link to the order, and no details of it, so no amounts. A cancellation's link is to the customer's own orders, which for a butcher is the board.
