# Our Tower

Our Tower is a web app, in English and Arabic, in which the residents of a Cairo tower share the cost of urgent repairs.

The treasurer enters a repair and its price, and the app divides it among the apartments. Higher floors pay more for the elevator. If some owners are abroad or slow to pay, their neighbors can pay *extra* to get the work started, and are repaid in proportion as the latecomers pay. Money that the repair can't use is *surplus*, and is due straight back.

Residents see the building's totals and their own account. Only the treasurer sees who hasn't paid. The app keeps the record, and moves no money itself. NOTES.md has all the rules.

## Trying it
You need Stet, and Node 22.15 or later. Start the server from this folder, and wait until it says "Open http://127.0.0.1:8081".

    ADMIN_EMAIL=you@example.com ADMIN_PASSWORD=a-long-password stet run --watch

It saves everything in data/. This example assumes that it's starting with none.

1. Open http://127.0.0.1:8081, and sign in with that address and password. You're the treasurer.
2. Press **Building**, and then **Add floors**. Enter 3 as the highest floor, and 1 apartment on each floor, and press **Add apartments**. You now have G1, 101, 201 and 301.
3. Press **Repairs**, and then **New repair**. Call it "New motor", enter a price of 1000, and press **Divide it and save**. The shares are 100, 200, 300 and 400, and EGP 1,000 is still needed.
4. Press **Receive** beside G1, change the amount to 400, and press **Record it**. EGP 600 is still needed.
5. Record 300 from 101 and 300 from 201 in the same way. The repair is now fully funded. G1 is covering EGP 300 and 101 is covering EGP 100, while 301 owes EGP 400.
6. Now 301 pays half, late, so record 200 from it. G1's row says "Hand back EGP 150", and 101's says "Hand back EGP 50".
7. Press **Repay** beside G1. The form suggests 150, so press **Record it**. G1 is still covering EGP 150, and **Cash box** says that you should be holding EGP 1,050.

Neighbors create their own accounts with a mailed code, which `stet run` prints if it has no mail relay. You then give each their apartment under **People**.

## For the treasurer
On a repair's screen, **Pay the contractor** records what he's paid. If the final bill differs, use **Revise the price**, under **Manage**. Under **Money recorded**, **Void** takes back a wrong entry, and **Move** puts a payment on the right apartment.

**Record money only once it has cleared.** If neighbors were repaid from a payment, or its surplus was handed back, it can't be voided until those entries are, even if it bounces. The books then no longer show cash that was really handed over.

A payment also can't be voided if that would leave less received than the contractor has been paid. If such a payment bounces, record the money that replaces it with **This is a correction** ticked, and then void it, as the refusal advises. Until then, the books count both.

**Payments that were saved by an early release keep the old rule for a void.** Voiding or moving one takes from its apartment's surplus first, even surplus from earlier payments. That goes for all that were recorded before the release of January 2027 that added saved/0010. Any payment that's recorded or moved in since leaves earlier surplus alone, however old that is.

## What's proved
`stet prove` proves these for every price, building and run of payments. They're about what the server saves and sends, and not about the page. They cover calls that don't panic, and they trust Stet's store and sign-in.

**The money**
- The shares add up to the price, each is within a pound of its exact fraction, and a higher floor never pays less than a lower one.
- Every pound that's paid is share, extra or surplus, as NOTES.md divides it, and a new payment never lowers what anyone is due.
- No extra is due back before a repair is funded. After that, late money is due to those who paid extra, in proportion, rounded down to a pound, and never beyond their extra. If the repair is canceled, each apartment is due what it paid instead.
- Nobody is handed more than they're due, even after a void, a move or a revision, and the cash to hold covers all that's ready to hand back.
- Once every share is paid and all that's due is handed back, each apartment is out exactly its share of the last price, unless the repair was canceled.
- What's spent is never below zero, above the price or above the money received.
- A void or a move leaves an apartment the surplus from before that payment, apart from the early payments above. A move or a revision never changes the cash to hold.
- Voiding a payment straight after recording it puts back the totals and the offer. That's proved of the arithmetic, and only tested through the server.

**What people do**
- Recording, voiding or moving money, revising a price and making an offer are each taken when their conditions in NOTES.md hold, and refused otherwise. For new money and a move, those include that the account's figures, and its count of entries and voids, are as the form saw them.
- Each saves what was typed, and each entry, void and revision has the time and the treasurer's name. None changes what an apartment that it doesn't involve has paid or been handed, apart from a revision's deductions.
- A new or edited price is divided among the apartments that aren't left out, and no others. That none gets two shares is only tested.

**What's saved,** even by code that's added later
- Only a treasurer changes the building, who lives where, a repair or its money. Only an apartment's own residents make its offer.
- An entry is only ever voided, and a revision is never edited or removed. While a repair holds money, its shares only change by a revision.
- Canceling is final, and a repair that's marked fixed is funded and isn't canceled.

**What people see**
- A repair's totals and shares, and a resident's own accounts, follow from what's saved. No apartment is shown offering more than it typed, unless the first release saved its offer.
- Beyond their own accounts and receipts, a resident learns nothing of the neighbors' money but each share, the revisions, the contractor's receipts and five totals: received, extra, handed back, offered and spent. This covers the eleven calls in src/privacy.stet, which are all that a resident may use apart from signing in and passwords. It doesn't cover how long a reply takes, when a screen refreshes, or what the treasurer writes in a note.

One rule isn't proved, but is checked on every change: each account, and what's spent, equals its entries that aren't voided.

## What's only tested
`stet test --scripts` runs the tests, and tries the built server, for which it needs Python 3.9.

- That money is recorded once, and never lost, is tested through lost replies, crashes, forms that are out of date and two treasurers at once. So is that every entry, void and move raises an account's count. The tests try only a few orders of each race, and `stet test --for 5m` tries more.
- Drawn histories go through the server, and are compared with a plain model. That's what checks the treasurer's lists, what each receipt says, where the odd pounds go, and when a repair can be edited, marked fixed, canceled or deleted. It also checks that an entry's id tells whether it came before an offer or a deduction.
- Every route is tested to refuse visitors, newcomers and residents what isn't for them, and to tell a resident nothing about their neighbors.
- Dates, apartments' numbers, people's accounts and the advice on a bounced payment are tested.
- Everything on the page is only tested, including the example above. A few screens are tested in Arabic, and no native speaker has read it.

## Known limits
These are bugs:
- The "To hand back" filter leaves out an apartment that's due money if it also owes some.
- An apartment's number can be added twice if one copy has an invisible character, as text that's pasted from an Arabic message may have.
- After a price is lowered, residents are told that they covered for neighbors, even if nobody was late.
- A total of a million or more overflows its column in a window about 600 pixels wide.

These follow the rules, but may surprise you:
- A revision or a move can shift repayments between neighbors, and changing it back may not undo that. Even a revision of one pound can favor whoever collected first. The form for a move foretells none of this.
- The totals are exact, so they can give an apartment away. If 300 is still needed and only 201's share is 300, a resident can guess who hasn't paid.
- A moved payment's note is on both receipts, even if it names a neighbor. The form shows it first.
- A correction has no tie to what was voided, so it can be for any amount.
- An offer isn't cut down as neighbors pay, and one that lapsed comes back unasked if a void leaves the repair short.
- Once neighbors have covered for a latecomer, only the treasurer's Unpaid list says that they're overdue.
- A repair can say "Paid for and fixed" while the contractor has had nothing.
- The kind of work can't be changed once anyone has paid, short of voiding every payment, and the form's default is the elevator.
- Once every payment is voided, the price can be edited, which leaves no revision to show for it.
- If another treasurer takes an apartment from someone while **Choose apartments** is open, the first Save is stopped without saying what changed, and the second gives it back.
- A reminder can go to a stranger if a foreign number is saved without its "+", or with an extension.
- Mail is in English only. An invitation that the mail relay refuses still shows as Invited, and only the server's log says that it wasn't sent.

## Reading the code
Start with src/fund.stet, which has the money. Then read src/state.stet for what's saved, src/access.stet for who sees it, and share/forms.stet for how a form's money is recorded just once. The files named *_promises.stet and privacy*.stet are only for the proofs. Most other files in src/ export what the screens in site/src/ call, and the .tests files beside them play those screens as several people. AGENTS.md says how to make a change.

The page uses Stet's look, data tables, dialogs, menus, tabs, toasts, MultiSelect, avatars and icons. People and earlier repairs are lists, since each row is a name and a few badges, with no columns to compare. It leaves out tooltips, which a phone can't hover over, and relative times, since a receipt needs its date. The apartment for a move is picked from a plain select and not a combobox, so that there's nothing to type, and a phone shows no keyboard. Stet has no part for the tower or the bars.

## Putting it online
Stet's pages are experimental.

For a hosting service, run `stet release --verify --target x86_64-linux-gnu` and then `stet deploy docker`, which adds a Dockerfile and out/backup. Ship everything in out/, and give it these settings. `stet doc DEPLOY BACKUPS` has the rest. Those commands and the backup haven't been tried on this app.
- HOST=0.0.0.0 serves other machines, and PORT is 8080 by default. HOSTS lists the names that people call it by, separated by commas, such as notes.example.com or a router's nas.lan or nas.fritz.box. The server refuses any other, apart from an address or a local name such as localhost.
- STET_BEHIND_PROXY=https says that a proxy in front of it handles TLS. With no proxy, as on a local network, set it to `none`. Passwords and cookies then travel unencrypted.
- DATA is the folder that it saves in, which has to be on a disk that lasts. After the first start, set DATA_THERE=1, so that it won't start empty if that disk is missing. Back it up with `out/backup --from FOLDER --to NEW_FOLDER`, and never with cp.
- ADMIN_EMAIL and ADMIN_PASSWORD add a treasurer. Use an address that's yours, since its mail can reset the password. If no treasurer can sign in, a new address adds another. Any treasurer can demote or disable the others.
- SMTP is the mail relay's HOST:PORT, and SMTP_LOGIN is user:password@HOST if it needs a login. MAIL_FROM is the sender's address, and SITE_URL is where a mail's links lead.
