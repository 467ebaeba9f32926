# My Half of the Beef

This is a portal for a butcher who sells beef by the side. The butcher keeps a chart of a side's sections and of the cuts that can be taken from them. Each customer chooses their cuts beside a drawing of the animal, and sees which other cuts each choice rules out, and what pounds, packages and bill to expect. Whatever they don't choose becomes ground beef. The butcher then locks the order, cuts it, enters the real weights and hands it over. Payments are recorded here too, but no money moves through the portal.

It's written in Stet. SPEC.md is the owner's brief, and NOTES.md has the finer rules.

## An example, from starting the server to a pickup
You need Stet, and Node 22.15 or later. Start the server in this folder:

    ADMIN_EMAIL=you@example.com ADMIN_PASSWORD=a-long-password stet run

1. **Set up the chart.** Open http://127.0.0.1:8080, and sign in with that address and password. You're the admin, who is also a butcher. Under **Chart**, press **Load the standard chart**. Its shares are only typical, so a real shop should correct them from its own yields.
2. **Set the prices,** which all start at $0.00. Edit Cube steaks, and give it an extra of 0.75 per pound. Under **Fees**, save a cutting fee of 0.95 per hanging pound, and a slaughter fee of 60 per side.
3. **Add a customer.** In a private window, open the same address, press **Create an account**, and join as Ann, at ann@example.com. The server prints the mail that it would send, so her code is in your terminal. You could also invite her under **People**.
4. **Open her order.** Back in your own window, press **Open an order** under **Orders**, and pick ann@example.com. Enter Hill Farm, tag 41, any cutting day, a hanging weight of 401.3 lb, and 4.25 for the beef per hanging pound. At 62%, that's 248.8 usable pounds. Press **Open the order**.
5. **Choose the cuts.** As Ann, press **Choose your cuts**, and choose T-bone steaks. That rules out Strip steaks, Filet mignon and Whole tenderloin. Choose Cube steaks too. She can expect 17.9 lb of T-bones, 9.4 lb of cube steaks and 221.5 lb of ground beef, for $2,153.82. Press **Send to the butcher**.
6. **Lock it.** As the butcher, press **Lock the order**. If you had it open while Ann was choosing, your first press only tells you that it has changed, so press again. **Print** then gives the cut sheet.
7. **Weigh it.** Under **Real weights**, enter 18.2 lb in 9 packages for the T-bones, 10.3 lb in 10 for the cube steaks, and 219 lb in 219 for the ground beef. Press **Save and mark ready**, which emails Ann.
8. **Hand it over.** **Bill** now shows $1,705.53 for the beef, $381.24 for cutting and wrapping, $60.00 for slaughter, and $7.73 for the extra on the real 10.3 lb of cube steaks. That comes to $2,154.50. Record a payment of 2154.50, and the balance reads "Paid in full". Press **Mark as picked up**.

Ann's next order will offer to add the cuts from last time with one press. src/readme.tests plays this example, and checks its figures.

The server starts with no settings too, but then has no butcher. While you work on the code, add `--watch`, and open http://127.0.0.1:8081.

## What a butcher should know
Admins give roles, and can demote or disable each other. Butchers can invite customers and disable them.

**Names aren't checked.** Anyone can join under any name, even another customer's, so go by the address when you open an order. Only someone who gets an address's mail can use its account, but look-alike addresses, such as ann@examp1e.com for ann@example.com, are the butcher's to spot.

These limits are easy to trip on:
- Nobody is emailed when you make a side heavier, change its cutting day or its animal, or choose cuts for a customer. Tell them yourself.
- Canceling an order deletes it, along with its history and its refunded payments. Print the receipt first if you need a record.
- Tags 41 and 041 are different animals, so the portal would let you promise the same side under each.
- Inviting an address whose invitation is still pending replaces that person's name and role.
- Print gives the tab that's open, so pick Cut sheet before you print for the cutting table.
- Updating an order to the latest chart takes seconds once hundreds of cuts are chosen on it.

## What's proved, and what's only tested
`stet prove --thorough` proves rules for every input, and `stet test --thorough --scripts` runs the tests.

### The brief's rules
- **No section is used by two chosen cuts.** That's proved. So is that a cut rules out exactly the cuts that share a section with it, and that a swap takes off just those.
- **The estimated pounds add up to the side's usable weight.** That's proved. The usable weight is its percentage of the hanging weight, and each chosen cut gets its share of that. Both are rounded down, and ground beef gets the rest, which is never negative.
- **Customers see only their own orders.** It's proved that only an order's customer or a butcher can read it, and that another customer who tries to read, change or send it is refused just as if it didn't exist. That nothing else gives an order away, such as a customer's list or the board's total, is only tested. How long a reply takes isn't checked at all.
- **A change from an old screen is refused once the order is locked.** It's proved that no change the server can save alters a locked order's cuts, packing or note, or deletes it, unless it's unlocked first.

### Where the proofs stop
The page is only tested. That covers all that it shows, such as a warning, a notice or a total, which customer a search picks, and what its buttons send. Signing in, giving roles, sending mail and its words, races, lost replies, restarts and crashes are only tested too. Stet's store is assumed to work as it says.

Most rules below are proved of the function that does the work. That the server passes it the request, saves the result and returns its answer is then only tested. So are the words of a refusal, and that a fair request is accepted, unless the rule says that it is.

### Proved of every change that the server can save
These also cover any call that's added later.
- Only a butcher changes the chart or a price, opens, cancels, locks or unlocks an order, changes its side or real weights, or records money. A customer changes no order but their own, and no order passes to another customer.
- An order starts unsent, is locked before it's ready, and is ready before it's picked up. Locking it leaves its cuts, note and side alone, and it isn't unlocked while it has a real weight. Its side and weights are fixed while it's picked up.
- An order is unsent by any change to which cuts are chosen, or to their names, sections, "Sold as" or packing.
- The beef's price, a fee or the extra on a cut that stays chosen only rises on an open order. That's then unsent, and its history has both prices. A bill can still grow if a weight goes up.
- No payment or refund is changed or removed, no more is refunded than is held, and an order that holds money isn't deleted. Each is recorded under the butcher's own account, and leaves the status alone.
- No line of real weights is saved with a zero beside a figure that isn't zero.
- Nobody takes what someone else did out of an order's history, short of canceling the order. That each step is added to it is only tested.

### Proved of each job
**Choosing.** A change of cuts or packing does just what it asks. An open order accepts it, unless the cut is missing, the packing doesn't suit, or a competing cut wasn't given up. Each chosen cut is on the order's chart, is chosen once, and has a packing that suits it. Each line has just enough packages, so the last may be light, and a one-piece cut never has more than one. A cut uses only sections that are on the chart, and no two cuts or sections share an id. Which packings suit a cut, the order that cuts are listed in, and that their names differ are only tested.

**The cuts from last time.** Last time is the customer's ready or picked-up order with the latest cutting day, and is found whenever they have one. A press draws only on one of their own such orders, and changes only the open one. It keeps every chosen cut, all packing and the note, and brings over no price, weight or payment. It adds each of that order's cuts unless it's missing from this chart or ruled out, packed as it was if that still suits, and otherwise as usual. A press that adds a cut unsends the order, any other changes nothing, and neither sends an email. Each cut that was added or left out is listed, with its reason. It's only tested that a press draws on the latest order, that a tie goes to the one opened later, and that the list is made from the right orders and names nothing else.

**Updates.** An update adds no cut, and keeps each packing that still suits. It takes a cut off only if that's no longer offered, or competes with an earlier one that's kept. It takes off, alters or repacks no cut, and raises no price, unless the butcher's warning said so, and the history then says so too. It unsends the order just if a chosen cut goes or is altered or a price rises. It asks for one email if its warning named a cut or a price, and otherwise for none. Which spellings count as the same name is only tested.

**Corrections.** A side's correction is accepted exactly when the order isn't picked up, the side is no lighter than its real weights, and the price doesn't rise on a locked or ready order. It leaves the real weights alone, and the history has both figures if it changes the hanging weight. If the beef's price rises, the warning named that, the order is unsent and one email is asked for. Otherwise the status stays as it was, with no email. That it's also refused for a side that's promised to someone else is only tested.

**Notices.** Until the pickup, a notice has each cut that was taken off or altered, and any price that it names goes up to the figure on today's bill. Which steps of the history it's drawn from, that it has each raised price once, and that price's old figure are only tested.

**Locking and sending.** An order is only sent or locked at the version that the page names. Either is refused if its cuts, packing or note changed, or a price rose, on another screen since the version that this screen says it was opened or last stopped at. No later change hides such a one. A Lock of an open order is otherwise accepted. That the page names its screen and those versions rightly, so that it's stopped just once, is only tested.

**Weighing.** Real weights are accepted exactly when the order is locked or ready, and they're for its own lines, have no lone zero, come to no more than the hanging weight, and are complete if it's to be ready.

**Money.** A bill charges for the beef, both fees and each chosen cut's extra, and for nothing else. Each line is right to the nearest cent, with halves going up, and none is $0.00. Extras go by the estimate until the order is ready, and then by real pounds. The balance is those lines, less payments, plus refunds. A payment is accepted at any status, adds just the entry that was typed, and sends no email, while a cancellation asks for one. The board's balances and total, that a refund of what's held is accepted, and that a payment is saved once if the page has to send it again are only tested.

### Checked on every change, but not proved
The server refuses any change that would promise a side twice, or let a customer set someone else's name. However an order was changed, it checks that the real weights don't exceed the hanging weight, and that every line is weighed if it's ready. A chart, a sheet or an order that's read back from the disk is checked against the conditions on its type.

The access test reports one case of `orders.change` as not tested. That's `:repack`, for which it never makes up the id of a chosen cut. A scene in src/orders.tests sends every case as a stranger, and the proof that another's order is refused covers them all.

## The code
- share/ has what both the server and the page use, such as the chart, the cut sheet, the estimate and the bill. sheet_promises.stet says what each change to a sheet has to do, effects.stet is what an update did, and stops.stet tells how a Lock or a Send is stopped.
- src/ is the server. Start at state.stet for the data and its rules, order.stet for an order's life, and access.stet for who sees what. orders.stet has the customer's calls, and shop.stet and charts.stet the butcher's. promises.stet has the proofs about whole calls.
- site/ is the page, which starts in site/src/app.stet.
- Each .tests file has one subject. The scenes in src/ run the real page against the real server, and src/helpers/ has what they share.

The page uses Stet's look, data table, dialogs, menus, tabs, toasts, combobox and icons. It leaves out these parts:
- extra/sortable, since cuts are listed by where they are on the animal, and not by hand.
- The data table's grid, for the real weights. A form keeps them as a draft, and merges two butchers' entries.
- Toasts, for what a press of "Add the cuts from last time" did. That stays above the cuts, since the customer may need it while they choose.
- MultiSelect, for a cut's sections. Checkboxes show every section and its share at once.

## Putting it online
Stet's pages are experimental. Run `stet accept` whenever a saved type changes.

For a hosting service, run `stet release --verify --target x86_64-linux-gnu` and then `stet deploy docker`, which adds a Dockerfile and out/backup. Ship everything in out/, and give it these settings. `stet doc DEPLOY BACKUPS` has the rest.
- HOST=0.0.0.0 serves other machines, and PORT is 8080 by default. HOSTS lists the names that people call it by, separated by commas, such as notes.example.com or a router's nas.lan or nas.fritz.box. The server refuses any other, apart from an address or a local name such as localhost.
- STET_BEHIND_PROXY=https says that a proxy in front of it handles TLS. With no proxy, as on a local network, set it to `none`. Passwords and cookies then travel unencrypted.
- DATA is the folder that it saves in, which has to be on a disk that lasts. After the first start, set DATA_THERE=1, so that it won't start empty if that disk is missing. Back it up with `out/backup --from FOLDER --to NEW_FOLDER`, and never with cp.
- ADMIN_EMAIL and ADMIN_PASSWORD add an admin. Use an address that's yours, since its mail can reset the password. If no admin can sign in, a new address adds another.
- SMTP is the mail relay's HOST:PORT, and SMTP_LOGIN is user:password@HOST if it needs a login. MAIL_FROM is the sender's address, and SITE_URL is where a mail's links lead.
