# My Half of the Beef

A butcher's portal, written in Stet. The butcher keeps a chart of a side's sections and cuts, and opens an order for each side that's sold. Its customer chooses cuts beside a drawing of the animal, sees what each one rules out and the pounds, packages and bill to expect, and sends the order. A returning customer can add the cuts that they had last time with one press. The butcher locks it, prints the cut sheet, enters the real weights, and marks it ready and picked up. They also record payments and refunds, which print with the bill as a receipt. NOTES.md has the rules.

## Starting it

    ADMIN_EMAIL=you@example.com ADMIN_PASSWORD=a-long-password stet run --watch

Open http://127.0.0.1:8081, sign in, and press **Load the standard chart** under Chart. Its shares are only typical, so correct them from your own yields. Prices start at $0, so set the fees there too, and any cut's extra. Then invite a customer under People, and open their order. Customers can also join by themselves, and `stet run` prints the mail that it would send. The server starts with no settings too, but then has no butcher. It needs Node 22.15 or later.

Admins give roles, and can demote or disable each other. Butchers can invite customers and disable them.

## What's proved, and what's only tested
`stet prove --thorough` proves these:

| Rule | Where the proof stops | Where |
|-|-|-|
| No two sections or cuts on a chart share an id, no cut has the ground beef's, and a cut uses only sections that are on the chart. | That their names differ, and that a fair edit is accepted, is only tested. | share/chart.stet, src/chart_edits.stet |
| No section is used by two chosen cuts. Each chosen cut is on its order's chart, is chosen once, and has a packing that suits it. | Which packings suit a cut, and the order that cuts are listed in, are only tested. | share/sheet.stet |
| A change to a sheet does just what it asks, and leaves the other cuts and packing alone. It's refused only for a cut that's missing, a packing that doesn't suit, or a rival that wasn't given up. | The words of a refusal are only tested. | share/sheet.stet, share/sheet_promises.stet |
| The cuts that are named as ruled out are exactly those that share a section. Just those stand in a choice's way, and a swap takes off just those. | That a card shows those names, and its button sends them, is only tested. | share/sheet_promises.stet |
| A newer chart adds no cut, and keeps each packing that still suits. It takes a cut off only if that's no longer offered, or competes with an earlier one that's kept. | That an update is accepted is only tested. | share/sheet.stet, src/order.stet |
| Last time is one of that customer's ready or picked-up orders, whoever asks, and none of those has a later cutting day, or the same day and a later id. It's only missing if they have none. A press of "Add the cuts from last time" draws on just the order that the caller names, which has to be such an order of the same customer's, and changes no order but the open one. | That a later id means opened later is up to Stet's server. That the page shows the button and names last time's order, and that the call is accepted for that order and no older one, are only tested. | src/access.stet, src/promises.stet |
| A press keeps every chosen cut and its packing, the ground beef's packing, the note, the side, the chart and the payments, and brings in no real weight. It adds only last time's cuts, as this order's chart has them, and keeps each packing that still suits. It leaves one out only if that's not offered, or a chosen cut has its meat. Adding the same order's cuts again changes nothing. | Which of two cuts that now compete is added, and that a second press finds the same order, are only tested. | share/sheet.stet, share/sheet_promises.stet, src/promises.stet |
| The answer to a press names just the cuts that were added, and each that was left out, with its reason. If it adds one, the order is unsent and has that in its history. If not, the order is just as it was. Neither asks for a letter. | That no other cut is named as left out, and that the page shows the answer, are only tested. | share/additions.stet, src/order.stet, src/orders.stet |
| No update takes off a cut, alters one or resets its packing unless the butcher's warning said so, and the order's history says so too. An update unsends the order if a chosen cut goes or is altered, or a price rises, and never otherwise. | Which spellings count as the same name, and that the page shows the warning, the history and the notice, are only tested. | share/sheet_promises.stet, share/update_warning.stet, src/order.stet, src/promises.stet |
| A cancellation asks for one letter to the order's customer. So does an update or a correction whose warning named a cut or a price, and any other asks for none. Recording a payment asks for none. | That the letter is sent, what it says, and that a refused update or correction sends none, are only tested. | src/shop.stet |
| The usable weight is its share of the hanging weight, rounded down. The estimate's lines add up to the weight that it's given, and none is negative. Each chosen cut gets its share, rounded down, and ground beef gets the rest. Each line has the chosen packing, and just enough packages. A one-piece cut never has more than one. | That the page passes in the order's own usable weight, its totals, and which standard cuts are one piece, are only tested. | share/terms.stet, share/estimate.stet |
| Each line of a bill is its own price times its own pounds, to the nearest cent with halves going up, and none is $0.00. The lines add up to the beef, both fees and every chosen cut's extra, and no other cut is charged for. Extras go by the estimate until the order is ready, and then by the cut's real pounds. The balance is the lines, less payments, plus refunds. | That the page and the board pass in the order's own figures and payments, how they show them, the board's total and the question at a pickup are only tested. | share/bill.stet |
| No mutation raises the beef's price, a fee or the extra on a cut that stays chosen, unless the order was open, is left unsent, and has the old and new prices added to its history. No update or correction raises one that the butcher's warning didn't name. A correction unsends the order just if the beef's price rises. | That the page shows the warning, the history and the notice, and that a lower price is accepted, are only tested. | src/state.stet, share/price_rises.stet, src/order.stet, src/promises.stet |
| No mutation removes or changes a payment, adds more than one, refunds more than is held, or deletes an order that holds money. Only a butcher adds one, under their own account, and the status stays as it was. A call that's accepted adds just what was entered. A payment is taken at any status, and so is a refund of what's held. | That a call which is sent again is saved only once is up to Stet's server, and is only tested. | src/state.stet, src/order.stet, src/promises.stet |
| An open order has no real weights, and any other has an entry for each of its own lines. Weights are accepted exactly when the order is locked or ready, they're for those lines, no line has a zero beside a figure that isn't, they don't exceed the hanging weight, and they're complete if it's to be ready. No mutation saves new weights that have such a line. | That the mutation passes on what was typed, and that a refusal names the cut, are only tested. | src/order.stet, src/state.stet |
| No mutation changes the cuts, packing or note of a locked order, or deletes one. An open order accepts any change that its sheet does. | That the mutation passes on the change, and that the person is told why it's refused, is only tested. | src/state.stet, src/order.stet |
| An order starts unsent, is locked before it's ready, and is ready before it's picked up. It isn't reopened while it has a real weight. Its side is fixed once it's ready, and its weights while it's picked up. | That an unlock, a correction or a pickup is accepted is only tested. | src/state.stet |
| Every change to an order raises its revision, and it's unsent by any change to which cuts are chosen, or to their names, sections, style or packing. It's only sent or locked at the revision that the caller gives, and locking leaves its cuts, note and side alone. | That the page gives the revision that it showed is only tested. | src/state.stet, src/promises.stet, src/main.stet |
| Only a butcher changes the chart or a price, opens, cancels, locks or unlocks an order, or changes its side or real weights. A customer changes no order but their own, and no order passes to another customer. | Signing in and giving roles are only tested. | src/state.stet |
| Nobody takes what someone else did out of an order's history, even if they have the same name. | That each step is added to it is only tested. Canceling an order deletes its history. | src/state.stet |
| One function opens a saved order, and just for its customer or a butcher. Only the store's rules and indexes also look inside. A customer who reads, changes or sends another's order is refused just as if it didn't exist. | That no other reply, such as their list of orders or the board's total, gives one away is only tested. Nothing checks how long a reply takes. | src/access.stet, src/promises.stet, src/main.stet |

The proofs assume that Stet's store works as it says. Those in src/state.stet cover every mutation, including any that's added later.

These are checked at run time, and tested: no side is promised twice, and only a butcher sets someone else's name. Which spellings count as the same side is only tested. Every order is also checked, however it was changed, for having every line weighed if it's ready, and for real weights that exceed the hanging weight. A chart, a sheet or an order that's read back is checked against the conditions on its type.

The rest is only tested, by `stet test --thorough --scripts`. That includes everything the page shows, and the rest of the mail. The tests also cover races, lost replies, restarts and crashes.

The access test reports one case of `orders.change` as not tested. That's `:repack`, for which it never makes up the id of a chosen cut. A scene in src/orders.tests sends every case as a stranger, and the proof in the last row covers them all.

## The code
- share/ has the chart, the cut sheet, the estimate and the bill, which both the server and the page use. sheet_promises.stet says what each change to a sheet has to do.
- src/ is the server. Start at state.stet for the data and its rules, order.stet for an order's life, and access.stet for who sees what. orders.stet has the customer's calls, and shop.stet and charts.stet the butcher's.
- site/ is the page, which starts in site/src/app.stet.

The page uses Stet's look, data table, dialogs, menus, tabs, toasts, combobox and icons. It leaves out these parts:
- extra/sortable, since cuts are listed by where they are on the animal, and not by hand.
- The data table's grid, for the real weights. A form keeps them as a draft, and merges two butchers' entries.
- Toasts, for what a press of "Add the cuts from last time" did. That stays above the cuts, since the customer may need it while they choose.
- MultiSelect, for a cut's sections. Checkboxes show every section and its share at once.

## Putting it online
Stet's pages are experimental. Run `stet accept` whenever a saved type changes.

For a hosting service, run `stet release --verify --target x86_64-linux-gnu` and then `stet deploy docker`, which adds a Dockerfile and out/backup. Ship everything in out/, and give it these settings. `stet doc DEPLOY BACKUPS` has the rest.
- HOST=0.0.0.0 serves other machines, and PORT is 8080 by default. HOSTS lists the names that people call it by, separated by commas, such as notes.example.com or a router's nas.lan or nas.fritz.box. The server refuses any other, apart from an address or a local name such as localhost.
- STET_BEHIND_PROXY=https says that a proxy in front of it handles TLS. With no proxy, as on a local network, set it to `none`. Passwords and cookies then travel unencrypted.
- DATA is the folder that it saves in, which has to be on a disk that lasts. After the first start, set DATA_THERE=1, so that it won't start empty if that disk is missing. Back it up with `out/backup --from FOLDER --to NEW_FOLDER`, and never with cp.
- ADMIN_EMAIL and ADMIN_PASSWORD add an admin. Use an address that's yours, since its mail can reset the password. If no admin can sign in, a new address adds another.
- SMTP is the mail relay's HOST:PORT, and SMTP_LOGIN is user:password@HOST if it needs a login. MAIL_FROM is the sender's address, and SITE_URL is where a mail's links lead.
