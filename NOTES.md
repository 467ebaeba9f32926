# Notes

## Open questions
The ticket is silent on these, so each has the answer that the app gives today.

- **Does a new capital or space in a cut's name alter it?** No. Names are compared as they read, as they are everywhere else, so the order stays sent and gets the new spelling.
- **Does a roast or a pack take on a new usual weight?** Not once it's chosen. Its package size is the customer's packing, so an update leaves it. A steak's package count does follow its new weight.

## Rules that must always hold
**The meat**
- No section is used by two chosen cuts.
- The estimated pounds add up to the side's usable weight. Whatever isn't chosen is ground beef, and that's never less than nothing.
- A one-piece cut is never estimated at more than one package.
- A cut is only ever ruled out by a chosen cut that uses one of its sections.
- A swap never takes away a cut that I wasn't told about.
- A change never adds, drops or repacks a cut that it isn't about.
- No side is promised to two customers at once.
- Nobody takes what someone else did out of an order's history.

**Customers**
- I see my own orders and the butcher's chart. I can't see or change anyone else's order, or tell that it exists.
- On my own order, I can change the cuts, the packing and my note, and send it to the butcher. I can't change anything else.
- An update never takes off or alters one of my cuts without warning the butcher, unsending my order and telling me.
- An update that neither takes off nor alters one of my cuts never unsends my order.
- Once the butcher has locked my order, a change to it is refused, however old the screen that it came from.

**Butchers**
- Only a butcher changes the chart, opens, cancels, locks or unlocks an order, or enters real weights.
- A butcher sees every order, and can choose cuts for a customer who phones in.
- I never lock an order that has changed since I looked at it.
- Bringing an order up to date never takes off or alters a cut, or resets its packing, unless I was warned of it.
- What's to be cut never changes while an order is locked, even for a butcher.
- An order isn't ready until every line has its real weight, and those never come to more than the side weighed.
- Real weights aren't saved if a line has both figures and just one of them is zero. An order that was saved with such a line still opens, and can be picked up.
- An order isn't reopened while it has a real weight. Its side is fixed once it's ready, and so are its weights while it's picked up.

**The admin** is a butcher who also gives out roles. Anyone can join as a customer.

## Other rules
- An order is one whole side. Its usable weight is a percentage of its hanging weight, and the butcher enters both.
- An order keeps the chart that it was opened with, until a butcher updates it.
- The cutting date locks nothing. Only a butcher does.
- If two people change one cut's packing, the later change wins, for both the thickness and the number in a package.
- Each section has a share of the usable weight, and together they come to 100% at most. The rest is trim, which is always ground. A cut's share can't be more than its sections' shares together.
- A section that a cut uses can't be removed. No two sections, and no two cuts, have the same name.
- Weights are in tenths of a pound. The usable weight and each cut's estimate are rounded down, and ground beef gets what the cuts' rounding leaves.
- Packages are rounded up, so the last one may be light.
- A cut that's sold as "One piece" has no usual weight and no packing to choose. It reads "Whole", is estimated at one package, or at none if it comes to 0.0 lb, and is totaled under "Other cuts".
- On the standard chart, Whole brisket, Brisket point, Brisket flat, Whole tenderloin, Tri-tip and Flank steak are one piece. A saved chart or order only gets that when a butcher changes or updates it.
- A customer can change a sent order until it's locked. Any change to its cuts or packing makes it unsent again. The note is saved when the order is sent.
- A butcher can lock an order that hasn't been sent, and can unlock one as long as no real weight is entered. It then has to be sent again.
- A line of real weights can be saved half filled in, and the total can be far from the estimate.
- A butcher can correct the real weights until the order is picked up, and can undo a pickup.
- A side is known by its farm, its tag and its half. Once it has been picked up it can be sold again, with no warning, since farms reuse their tags.
- Two farms, tags, sections or cuts have the same name if they differ only in case, the amount of space between words, a curly apostrophe or characters that can't be seen.
- An order's history keeps only each person's latest change, sending and weighing, and all of its other steps.
- Bringing an order up to date with the chart takes off any cut that's no longer offered, or that now competes with one listed before it.
- An update *alters* a chosen cut if it keeps it with a different name, set of sections or "Sold as". An update that takes off or alters a chosen cut unsends the order. Any other still brings in new descriptions, shares and usual weights, and leaves the packing as it was chosen.
- An altered cut keeps its packing if that still suits it, and otherwise gets the usual.
- The butcher's warning, the history and a notice on the order's page name the cuts that are taken off, and then those that are altered, with any new name or reset packing. The notice stays until the customer sends the order themselves. If the warning has gone out of date, the update is stopped.
- A butcher can correct a side's details until the order is ready, even while it's locked. Canceling an order deletes it, and only works while it isn't locked.
- Someone who has an order can be disabled, but not deleted.
- A customer is emailed once, with a link to their order, when it's opened, unlocked or ready, and when an update takes off or alters a chosen cut, even if they hadn't sent it. If it's canceled, the link is to their own orders, which for a butcher is the board. An email holds no details of the order, and a refused action sends none.
