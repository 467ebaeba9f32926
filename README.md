# My Half of the Beef

A butcher's portal, written in Stet. The butcher keeps a chart of a side's sections and cuts, and opens an order for each side that's sold. Its customer chooses cuts beside a drawing of the animal, sees what each one rules out and the pounds, packages and bill to expect, and sends the order. A returning customer can add the cuts that they had last time with one press. The butcher locks it, prints the cut sheet, enters the real weights, and marks it ready and picked up. They also record payments and refunds, which print with the bill as a receipt. NOTES.md has the rules.

## Starting it

    ADMIN_EMAIL=you@example.com ADMIN_PASSWORD=a-long-password stet run --watch

Open http://127.0.0.1:8081, sign in, and press **Load the standard chart** under Chart. Its shares are only typical, so correct them from your own yields. Prices start at $0, so set the fees there too, and any cut's extra. Then invite a customer under People, and open their order. Customers can also join by themselves, and `stet run` prints the mail that it would send. The server starts with no settings too, but then has no butcher. It needs Node 22.15 or later.

Admins give roles, and can demote or disable each other. Butchers can invite customers and disable them.

**Names aren't checked.** Anyone can join under any name, even another customer's, so go by the address when you open an order. Only someone who gets an address's mail can use its account, but look-alike addresses, such as ann@examp1e.com for ann@example.com, are the butcher's to spot.

## What's proved, and what's only tested
`stet prove --thorough` proves the rules in the tables below. They share these limits:
- **The page is only tested.** That covers all that it shows, such as a warning, a notice or a total, which figures it works from, which customer a search picks, and what its buttons send.
- **Passing a request on is mostly only tested.** A rule that begins with *Always* is proved of every change that the server can save, including any that's added later. Most others are proved of the function that does the work. That the server hands that function what was asked, saves the result and returns its answer is then only tested.
- **That a fair request is accepted is only tested,** unless the rule says that it's accepted. So are the words of a refusal.
- **Stet's store is assumed to work as it says.**

### Cuts and the estimate
| Proved | Only tested | Where |
|-|-|-|
| No section is used by two chosen cuts. Each chosen cut is on its order's chart, is chosen once, and has a packing that suits it. | Which packings suit a cut, and the order that cuts are listed in. | share/sheet.stet |
| A change of cuts or packing does just what it asks. An open order accepts it, unless the cut is missing, the packing doesn't suit, or a competing cut wasn't given up. | | share/sheet.stet, share/sheet_promises.stet, src/order.stet |
| A cut rules out exactly the cuts that share a section with it, and a swap takes off just those. | | share/sheet_promises.stet |
| The estimate adds up to the usable weight, which is its share of the hanging weight, rounded down. Each chosen cut gets its share, rounded down. Ground beef gets the rest, which is never negative. | | share/side.stet, share/estimate.stet |
| Each line has the chosen packing, and just enough packages. A one-piece cut never has more than one. | Which standard cuts are one piece. | share/estimate.stet |
| A cut uses only sections that are on the chart. Each section and each cut has an id of its own, and no cut has the ground beef's. | That their names differ. | share/chart.stet, src/chart_edits.stet |

### The cuts from last time
| Proved | Only tested | Where |
|-|-|-|
| Last time is the customer's ready or picked-up order with the latest cutting day, whoever asks. It's found whenever they have one. | That a tie goes to the one opened later. It's proved to go to the later id. | src/access.stet |
| A press draws only on one of that customer's own ready or picked-up orders, and changes no order but the open one. | That it draws on the latest of them. | src/promises.stet |
| A press keeps every chosen cut and its packing, the ground beef's packing and the note. It brings over no price, weight or payment. | | share/sheet_promises.stet, src/promises.stet |
| It adds only last time's cuts, each packed as it was if that still suits. It leaves one out only if that isn't on this order's chart, or a chosen cut has its meat. Adding the same order's cuts again changes nothing. | Which of two cuts that now compete is added. | share/sheet.stet, share/sheet_promises.stet |
| A press that adds a cut unsends the order, and is in its history. Any other leaves the order as it was. Neither sends an email. | | src/order.stet, src/orders.stet |
| The list of what a press did has just the cuts that were added, and each that was left out, with its reason. No cut is called "no longer offered" while this order's chart or the shop's has one of its name. | That the list is drawn up from the right two orders, and that it names no other cut as left out, and none twice. Which spellings count as the same name. | share/additions.stet, src/orders.stet |

### Bringing an order up to date with the chart
| Proved | Only tested | Where |
|-|-|-|
| An update adds no cut, and keeps each packing that still suits. It takes a cut off only if that's no longer offered, or competes with an earlier one that's kept. | | share/sheet.stet, src/order.stet |
| It never takes off a cut, alters one or resets its packing unless the butcher's warning said so. The order's history then says so too. | | share/update_warning.stet, src/order.stet, src/promises.stet |
| It unsends the order if a chosen cut goes or is altered, or a fee or a chosen cut's extra rises, and never otherwise. | Which spellings count as the same name. | src/order.stet |
| Until the pickup, a notice has each cut that was taken off or altered. Any price that it names goes up to the figure that's on the bill today. | Which steps of the history it's drawn from, that it has each raised price once, and that price's old figure. | share/notice.stet |
| An update or a correction asks for one email to the customer if its warning named a cut or a price, and otherwise for none. A cancellation asks for one, and a payment for none. | That the email is sent, what it says, and that a refused update or correction sends none. | src/shop.stet |

### Money
| Proved | Only tested | Where |
|-|-|-|
| A bill charges for the beef, both fees and each chosen cut's extra, and for nothing else. Each line is right to the nearest cent, with halves going up, and none is $0.00. Extras go by the estimate until the order is ready, and then by real pounds. | | share/bill.stet |
| The balance is the bill's lines, less payments, plus refunds. | The board's balances and its total. | share/bill.stet |
| *Always:* the beef's price, a fee or the extra on a cut that stays chosen only rises on an open order. That's then unsent, and its history has the old and new prices. A bill can still grow without any of that, if a weight goes up. | | src/state.stet |
| No update or correction raises such a price unless the butcher's warning named it. A correction unsends the order just if the beef's price rises. | | share/price_rises.stet, src/order.stet, src/promises.stet |
| *Always:* no payment or refund is changed or taken off an order, no more is refunded than is held, and an order that holds money isn't deleted. Only a butcher records one, under their own account, and the order's status stays as it was. | That a refund of what's held is accepted. | src/state.stet |
| A payment is accepted at any status. Recording a payment or a refund adds one entry, which is just what was entered. | That it's saved only once if the page has to send it again. | src/order.stet, src/promises.stet |

### Locking, weighing and pickup
| Proved | Only tested | Where |
|-|-|-|
| *Always:* once an order is locked, its cuts, packing and note don't change and it isn't deleted, unless it's unlocked first. Locking it leaves its cuts, note and side alone. | | src/state.stet |
| *Always:* an order is unsent by any change to which cuts are chosen, or to their names, sections, "Sold as" or packing. | | src/state.stet |
| An order is only sent or locked if it hasn't changed since the version that the page names. | Which version the page names. | src/state.stet, src/promises.stet, src/main.stet |
| *Always:* a change to an order's cuts, packing or note, or a rise, is noted under whoever made it, and counts against every screen but one of that person's. No later change hides it. A Lock or a Send from a screen is refused while such a change counts against it, if that came after the version that the screen says it was opened or last stopped at. A Lock of an open order at its latest version is otherwise accepted. | That the page names its screen and that version rightly, so that it's stopped just once, and not for its own changes. That a stopped Lock brings up the cut sheet. | src/state.stet, share/stops.stet, src/promises.stet |
| *Always:* an order starts unsent, is locked before it's ready, and is ready before it's picked up. It isn't unlocked while it has a real weight. Its side and its weights are fixed while it's picked up. | | src/state.stet |
| A side's correction is accepted exactly when the order isn't picked up, the side is no lighter than its real weights, and the price doesn't rise on a locked or ready order. It leaves the real weights alone. If it changes the hanging weight, the history has both figures. | That it's also refused for a side that's promised to someone else. | src/order.stet |
| Real weights are accepted exactly when the order is locked or ready and they make sense. They have to be for its own lines, come to no more than the hanging weight, and be complete if it's to be ready. No line is saved with a zero beside a figure that isn't zero. An open order has no real weights. | | src/order.stet, src/state.stet |

### Who can do what
| Proved | Only tested | Where |
|-|-|-|
| *Always:* only a butcher changes the chart or a price, opens, cancels, locks or unlocks an order, or changes its side or real weights. A customer changes no order but their own, and no order passes to another customer. | Signing in, and giving roles. | src/state.stet |
| Only an order's customer or a butcher can read it. A customer who tries to read, change or send another's is refused just as if it didn't exist. | That nothing else, such as their list of orders or the board's total, gives one away. How long a reply takes isn't checked at all. | src/access.stet, src/promises.stet, src/main.stet |
| *Always:* nobody takes what someone else did out of an order's history, even if they have the same name. Canceling an order does delete its history. | That each step is added to it. | src/state.stet |

### The rest
These aren't proved, but are checked on every change, and tested:
- No side is promised twice. Which spellings count as the same side is only tested.
- Only a butcher sets someone else's name.
- However an order was changed, its real weights don't exceed the hanging weight, and every line is weighed if it's ready.

A chart, a sheet or an order that's read back from the disk is checked against the conditions on its type.

Everything else is only tested, by `stet test --thorough --scripts`. That includes the rest of the mail, races, lost replies, restarts and crashes.

The access test reports one case of `orders.change` as not tested. That's `:repack`, for which it never makes up the id of a chosen cut. A scene in src/orders.tests sends every case as a stranger, and the proof that another's order is refused covers them all.

## The code
- share/ has the chart, the cut sheet, the estimate and the bill, which both the server and the page use. sheet_promises.stet says what each change to a sheet has to do.
- src/ is the server. Start at state.stet for the data and its rules, order.stet for an order's life, and access.stet for who sees what. orders.stet has the customer's calls, and shop.stet and charts.stet the butcher's.
- site/ is the page, which starts in site/src/app.stet.

The page uses Stet's look, data table, dialogs, menus, tabs, toasts, combobox and icons. It leaves out these parts:
- extra/sortable, since cuts are listed by where they are on the animal, and not by hand.
- The data table's grid, for the real weights. A form keeps them as a draft, and merges two butchers' entries.
- Toasts, for what a press of "Add the cuts from last time" did. That stays above the cuts, since the customer may need it while they choose.
- MultiSelect, for a cut's sections. Checkboxes show every section and its share at once.

## Putting it online
Stet's pages are experimental. Run `stet accept` whenever a saved type changes.

For a hosting service, run `stet release --verify --target x86_64-linux-gnu` and then `stet deploy docker`, which adds a Dockerfile and out/backup. Ship everything in out/, and give it these settings. `stet doc DEPLOY BACKUPS` has the rest.
- HOST=0.0.0.0 serves other machines, and PORT is 8080 by default. HOSTS lists the names that people call it by, separated by commas, such as notes.example.com or a router's nas.lan or nas.fritz.box. The server refuses any other, apart from an address or a local name such as localhost.
- STET_BEHIND_PROXY=https says that a proxy in front of it handles TLS. With no proxy, as on a local network, set it to `none`. Passwords and cookies then travel unencrypted.
- DATA is the folder that it saves in, which has to be on a disk that lasts. After the first start, set DATA_THERE=1, so that it won't start empty if that disk is missing. Back it up with `out/backup --from FOLDER --to NEW_FOLDER`, and never with cp.
- ADMIN_EMAIL and ADMIN_PASSWORD add an admin. Use an address that's yours, since its mail can reset the password. If no admin can sign in, a new address adds another.
- SMTP is the mail relay's HOST:PORT, and SMTP_LOGIN is user:password@HOST if it needs a login. MAIL_FROM is the sender's address, and SITE_URL is where a mail's links lead.
