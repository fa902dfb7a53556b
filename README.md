# Our Tower

A web app for the residents of a Cairo tower, in English and Arabic. The treasurer enters a repair and its price, and the app divides it among the apartments, with higher floors paying more for the elevator. Neighbors can offer extra to get the work started, and are repaid in proportion as the latecomers pay. Residents see the building's totals and their own account, and only the treasurer sees who hasn't paid. The app keeps the record, and moves no money itself. NOTES.md has the rules.

## Starting it

    ADMIN_EMAIL=you@example.com ADMIN_PASSWORD=a-long-password stet run --watch

Open http://127.0.0.1:8081 and sign in with those, as the treasurer. Add the floors under **Building**, and enter a repair. Neighbors create their own accounts, with a mailed code that `stet run` prints, and you give each their apartment under **People**. The server also starts with no settings, but has no treasurer until it's given those two. `--watch` and the tests need Node 22.15 or later, and test/largest.sh needs Python 3.9.

    stet prove              # proves the claims
    stet test --scripts     # runs the tests, and tries the built server

## What's proved
For every price, building and run of payments (share/shares.stet, src/fund.stet and src/fund_promises.stet):
- The shares add up to the price, each is within a pound of its exact fraction, and a higher floor never pays less than a lower one.
- A payment is accepted exactly when the repair isn't canceled, and the payment fits in the apartment's share or in what's still needed. What's still needed is the price less the payments.
- Unless the repair is canceled, nobody is due anything before it's fully funded. After that, each is due their fraction of the late money, rounded down to a pound. That's never more than their extra, and is all of it once every share is paid.
- Nobody is handed more than they're due, even after a correction, and a payment never lowers what anyone is due. Unless the repair is canceled, repayments never add up to more than the late money.

For every call to the server (src/state.stet and src/access.stet):
- Only a treasurer changes the building, who lives where, a repair or its money. Only someone who has an apartment makes an offer for it.
- Funds, entries and offers can only be opened by the rules and by five functions. Two take a treasurer, and three are proved to give a resident only their own apartments' accounts and entries.

## What's checked on every change
An entry is only ever voided, shares don't change while a repair holds money, and each account equals its entries. A change that would break one of these isn't saved.

## What's only tested
- That the server passes the right apartments and amounts to the proved functions, and makes the right figures and receipts from their answers.
- That nothing else tells a resident which neighbor paid or offered. Two tests swap neighbors who have the same share, and compare every reply. The totals themselves can hint at a floor (NOTES.md).
- The limits on offers, refunds after canceling, dates and accounts.
- That money is recorded once, through lost replies, crashes and two treasurers at once.
- Everything on the page. Of the Arabic, one screen is tested, and no native speaker has read it. Mail is in English only.

## Reading the code
Start with src/fund.stet, which has the money, then src/state.stet for what's saved and src/access.stet for who sees it. The other files in src/ export what the screens in site/src/ call, and the .tests files beside them play each screen as several people. After changing any words, run `stet build`, and add what it lists to site/catalogs/ar.json.

The page uses Stet's look, data tables, dialogs, menus, tabs, toasts, MultiSelect, avatars and icons. People and earlier repairs are lists, since each row is a name and a few badges, with no columns to compare. It leaves out tooltips, which a phone can't hover over, and relative times, since a receipt needs its date. Stet has no part for the tower or the bars.

## Putting it online
Stet's pages are experimental.

For a hosting service, run `stet release --verify --target x86_64-linux-gnu` and then `stet deploy docker`, which adds a Dockerfile and out/backup. Ship everything in out/, and give it these settings. `stet doc DEPLOY BACKUPS` has the rest.
- HOST=0.0.0.0 serves other machines, and PORT is 8080 by default. HOSTS lists the names that people call it by, separated by commas, such as notes.example.com or a router's nas.lan or nas.fritz.box. The server refuses any other, apart from an address or a local name such as localhost.
- STET_BEHIND_PROXY=https says that a proxy in front of it handles TLS. With no proxy, as on a local network, set it to `none`. Passwords and cookies then travel unencrypted.
- DATA is the folder that it saves in, which has to be on a disk that lasts. After the first start, set DATA_THERE=1, so that it won't start empty if that disk is missing. Back it up with `out/backup --from FOLDER --to NEW_FOLDER`, and never with cp.
- ADMIN_EMAIL and ADMIN_PASSWORD add a treasurer. Use an address that's yours, since its mail can reset the password. If no treasurer can sign in, a new address adds another. Any treasurer can demote or disable the others.
- SMTP is the mail relay's HOST:PORT, and SMTP_LOGIN is user:password@HOST if it needs a login. MAIL_FROM is the sender's address, and SITE_URL is where a mail's links lead.
