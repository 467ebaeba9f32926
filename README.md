# My Half of the Beef

A butcher's portal, written in Stet. The butcher keeps a chart of a side's sections and cuts, and opens an order for each side that's sold. Its customer chooses cuts beside a drawing of the animal, sees what each one rules out and the pounds and packages to expect, and sends the order. The butcher locks it, prints the cut sheet, enters the real weights, and marks it ready and picked up. NOTES.md has the rules.

## Starting it

    ADMIN_EMAIL=you@example.com ADMIN_PASSWORD=a-long-password stet run --watch

Open http://127.0.0.1:8081, sign in, and press **Load the standard chart** under Chart. Its shares are only typical, so correct them from your own yields. Then invite a customer under People, and open their order. Customers can also join by themselves, and `stet run` prints the mail that it would send. The server starts with no settings too, but then has no butcher. It needs Node 22.15 or later.

Admins give roles, and can demote or disable each other. Butchers can invite customers and disable them.

## What's proved, and what's only tested
`stet prove --thorough` proves these:

| Rule | Where |
|-|-|
| No section is used by two chosen cuts. | share/sheet.stet |
| The estimate's lines add up to the usable weight that it's given, and none is negative. Each chosen cut gets its share, rounded down, and ground beef gets the rest. | share/estimate.stet |
| Choosing a cut never takes off another that wasn't named as one to give up. Which ones the page names is only tested. | share/sheet.stet |
| No mutation changes the cuts, packing or note of a locked order, or deletes one. That the person is told why is only tested. | src/state.stet |
| Only a butcher changes the chart, opens, cancels, locks or unlocks an order, or changes its side or real weights. A customer changes no order but their own, and no order passes to another customer. | src/state.stet |
| One function opens a saved order, and it does so just for that order's customer or a butcher. Only the store's rules and indexes also look inside. | src/access.stet, src/main.stet |

These are checked on every save, and tested: no side is promised twice, a ready order has every line weighed, and the real weights don't exceed the hanging weight.

The rest is only tested, by `stet test --thorough --scripts`. That includes everything the page shows, the number of packages, the refusal to send or lock an order that has changed unseen, the mail, and that no reply tells one customer about another's order. The tests also cover races, lost replies, restarts and crashes.

## The code
- share/ has the chart, the cut sheet and the estimate, which both the server and the page use.
- src/ is the server. Start at state.stet for the data and its rules, order.stet for an order's life, and access.stet for who sees what. orders.stet has the customer's calls, and shop.stet and charts.stet the butcher's.
- site/ is the page, which starts in site/src/app.stet.

The page uses Stet's look, data table, dialogs, menus, tabs, toasts, combobox and icons. It leaves out these parts:
- extra/sortable, since cuts are listed by where they are on the animal, and not by hand.
- The data table's grid, for the real weights. A form keeps them as a draft, and merges two butchers' entries.
- MultiSelect, for a cut's sections. Checkboxes show every section and its share at once.

## Putting it online
Stet's pages are experimental. Run `stet accept` whenever a saved type changes.

For a hosting service, run `stet release --verify --target x86_64-linux-gnu` and then `stet deploy docker`, which adds a Dockerfile and out/backup. Ship everything in out/, and give it these settings. `stet doc DEPLOY BACKUPS` has the rest.
- HOST=0.0.0.0 serves other machines, and PORT is 8080 by default. HOSTS lists the names that people call it by, separated by commas, such as notes.example.com or a router's nas.lan or nas.fritz.box. The server refuses any other, apart from an address or a local name such as localhost.
- STET_BEHIND_PROXY=https says that a proxy in front of it handles TLS. With no proxy, as on a local network, set it to `none`. Passwords and cookies then travel unencrypted.
- DATA is the folder that it saves in, which has to be on a disk that lasts. After the first start, set DATA_THERE=1, so that it won't start empty if that disk is missing. Back it up with `out/backup --from FOLDER --to NEW_FOLDER`, and never with cp.
- ADMIN_EMAIL and ADMIN_PASSWORD add an admin. Use an address that's yours, since its mail can reset the password. If no admin can sign in, a new address adds another.
- SMTP is the mail relay's HOST:PORT, and SMTP_LOGIN is user:password@HOST if it needs a login. MAIL_FROM is the sender's address, and SITE_URL is where a mail's links lead.
