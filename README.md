# Our Tower

A web app for the residents of a Cairo tower, in English and Arabic. The treasurer enters a repair and its price, and the app divides it among the apartments, with higher floors paying more for the elevator. Neighbors can offer extra to get the work started, and are repaid in proportion as the latecomers pay. Money that a repair can't use is recorded as surplus, and is due straight back. When the final bill differs, the treasurer revises the price, and records what the contractor is paid. A payment that's on the wrong row is put right with **Move**, under **Money recorded**. Residents see the building's totals, each revision, the contractor's receipts and their own account. Only the treasurer sees who hasn't paid, and the cash to hold, under **Cash box**. The app keeps the record, and moves no money itself. NOTES.md has the rules.

**Record money only once it has cleared.** A payment that neighbors were repaid from, or whose surplus was handed back, can't be voided until those entries are, even if it bounces. The books then no longer show cash that was really handed over. Nor can one be voided if that would leave less received than the contractor has been paid. If such a payment bounces, record the money that replaces it as a correction, and then void it.

**Payments that were saved by an early release keep the old rule for a void.** Voiding or moving one takes from its apartment's surplus first, even surplus from earlier payments. That goes for all that were recorded before the release of January 2027 that added saved/0010. Any payment that's recorded or moved in since leaves earlier surplus alone, however old that is.

## Starting it

    ADMIN_EMAIL=you@example.com ADMIN_PASSWORD=a-long-password stet run --watch

Open http://127.0.0.1:8081 and sign in with those, as the treasurer. Add the floors under **Building**, and enter a repair. Neighbors create their own accounts, with a mailed code that `stet run` prints, and you give each their apartment under **People**. The server also starts with no settings, but has no treasurer until it's given those two. `--watch` and the tests need Node 22.15 or later, and test/largest.sh needs Python 3.9.

    stet prove              # proves the claims
    stet test --scripts     # runs the tests, and tries the built server

## What's proved
The proofs are about what the server saves and sends, and not about the page. They cover calls that don't panic, and they trust Stet's store and sign-in. NOTES.md explains *extra*, *surplus*, *correction* and *deducted*. REVIEWS.md has the known bugs, of which 4, 5, 8 and 9 are still open.

**The money,** for every price, building and run of payments (share/shares.stet, src/fund.stet, src/fund_promises.stet, src/earlier_surplus.stet and src/pledge.stet):
- The shares add up to the price, each is within a pound of its exact fraction, and a higher floor never pays less than a lower one.
- Any payment is accepted, up to 50,000,000 in all from an apartment for one repair. The exception is a correction to a canceled repair.
- Every pound that's paid is share, extra or surplus. Surplus is the part that goes past both the share and the price. All of a payment to a canceled repair is surplus, and none of a correction is.
- What's still needed is the price less the shares and extra that have been paid.
- Surplus can be handed back at any stage, and is in none of the building's totals.
- No extra is due back before the repair is fully funded. After that, the late money is due to those who paid extra, in proportion, rounded down to a pound. Nobody is due more than their extra, and they're due all of it once every share is paid. Repayments never add up to more than the late money.
- If a repair is canceled, each apartment is due just what it paid instead.
- Nobody is handed more than they're due of either extra or surplus, even after a void or a revision.
- A new payment, even a correction, never lowers what anyone is due. A void, a move or a revision can, even for a neighbor.
- A void or a move leaves an apartment the surplus that it had before that payment, less what the voids of earlier payments have taken, and lowers no other apartment's. This leaves out the early payments above.
- Voiding a payment straight after recording it is taken, and puts back every apartment's totals and what's left of its offer. That's proved of the fund and the offer, and only tested through the server.
- What's spent is never below zero, above the price or above the money received. A canceled repair has nothing spent.
- A repair's cash to hold covers all that's ready to hand back.
- A move never changes the cash to hold, what's spent, or what any apartment has been handed. It never raises what's still needed.
- Once every share is paid and all that's due is handed back, each apartment is out exactly its share of the last price, unless the repair was canceled.

**What the treasurer and the residents do** (src/ledger.stet, src/offers.stet, src/repairs.stet, src/revisions.stet and src/contractor.stet). Each action below is taken when its conditions hold, and refused otherwise. Each entry, void and revision is saved with the time, and the treasurer's name then.
- **Recording money** needs the rules above to allow it, and the account's figures, and its count of entries and voids, to be those that the treasurer saw. A correction has to be a payment, on a repair that has a voided one or has anything spent. It saves one entry with what was typed, and adds its amount to that account.
- **Voiding** needs an entry that isn't voided yet. It mustn't leave anyone holding more than they're due or having paid less than nothing, or leave less received than spent. It takes back just the entry's amount, and a deducted repayment goes back into what was paid. The repair loses its fixed mark only if it's left short.
- A voided or moved payment comes first out of its own surplus and that of its apartment's later payments. If it was recorded after the apartment's offer, the extra that goes comes first from what was paid toward the offer, and otherwise from what was paid before. Voiding a deducted repayment doesn't count toward an offer.
- **Moving** needs a payment that isn't voided, and another apartment with a share, whose figures and count are those that the treasurer saw. The end result has to keep to the limits on a void and a payment. It voids the old entry and adds one with the same amount, method and note, and each points to the other. The new one is split by what's needed without the old one, and is never a correction. A fixed repair stays fixed.
- **Revising** needs a repair that holds money and isn't canceled, at the price that the treasurer saw. The new price has to differ, and cover what's spent. It's divided among the same apartments by the usual rule. Repayments stand if nobody has had more than they're now due, and otherwise all are deducted. Each apartment is out what it was, with the same surplus, and the cash to hold is the same. It saves both prices and the reason, and clears that repair's offers. The repair loses its fixed mark only if it's left short.
- **A contractor's payment or refund** needs what's spent to stay within its limits, and his receipts to be as the treasurer saw them. It saves what was typed, and changes only what's spent. It can be voided once, within the same limits.
- **Offering** needs the repair to be short, and the resident's offer to be as they saw it. The new offer has to be no higher than that, or else be needed beyond their share and their neighbors' offers. It's saved as typed. Making or withdrawing one changes nothing else that's saved.
- **Entering a repair,** or editing its price or kind of work, gives a share to each apartment that isn't left out, and to no other. Each is within a pound of its floor's fraction. When that's allowed, and that no apartment gets two shares, are only tested.

Two things aren't promised by these:
- Recording, voiding and moving leave what other apartments have paid, been handed and typed as an offer. But they can change what those apartments are due, and whether their offers have lapsed.
- That every entry, void and move raises an account's count is only tested, and so is what a form sends. So it isn't proved that the same money is recorded only once.

**Every change to what's saved,** including by code that's added later (src/state.stet). These are also checked as each change is saved.
- Only a treasurer changes the building, who lives where, a repair, its money, or someone else's name or request.
- Only someone who has an apartment makes an offer for it or changes its amount. Only they or a treasurer withdraw it.
- An apartment's or a contractor's entry is never edited or removed, only voided. An apartment that has an entry isn't removed. A revision is never edited or removed.
- While a repair holds money, even surplus, its shares only change by a revision.
- Canceling is final. A repair that's marked fixed is funded and isn't canceled. Money that leaves a repair funded leaves its mark alone.

**What people are sent** (src/books.stet, src/cash.stet, src/access.stet and src/privacy.stet):
- A repair's totals, shares and stage, and a resident's own accounts, follow from what's saved by the rules above.
- No apartment is shown offering more than it typed, unless the first release saved its offer (NOTES.md).
- Each repair's cash to hold is what its apartments are out of pocket, less what's spent. Adding up the repairs is only tested.
- A resident gets the accounts of all their apartments, and no other's account or receipts.
- Beyond their own accounts and receipts, a resident learns nothing of the neighbors' money but each share, the revisions, the contractor's receipts and five totals: received, extra, handed back, offered and spent. While those are the same, so is every reply and refusal, whoever has paid, offered, been repaid, has surplus or had a payment moved. This covers the eleven calls in src/privacy.stet, which are all that a resident may use apart from signing in and passwords.
- That proof doesn't cover a call that's added later, how long a reply takes, when a screen refreshes, or a neighbor whom the treasurer names in a note. And the totals themselves can give away a floor, or even an apartment (NOTES.md).
- Apart from the checks on each change, only six functions can read the apartments' money, entries or offers. Three are for treasurers, and three give a resident only the above.

## What's only checked on every change
Each account, with its deduction, equals its entries that aren't voided, and so does what's spent. A change that would break this isn't saved.

## What's only tested
- Correcting a price, marking a repair fixed, canceling and deleting: when each is allowed beyond the rules above, and which offers it clears. Also the treasurer's lists, what a receipt or a revision says, including that it shows the saved names and the right apartments for a move, and that none is left out, and where the odd pounds go. src/history.tests plays drawn histories of all these through the server, with payments, corrections, repayments, surplus, revisions, the contractor's money, voids, moves, offers and restarts, and compares them with a plain model.
- That visitors, newcomers and residents are refused what isn't for them, and that no route tells a resident about their neighbors. src/access.tests finds each route by itself, so it covers new ones. It compares every reply in worlds that differ in which neighbors paid, on which floors, and how many.
- That an entry's id tells whether it came before an offer or a deduction, since Stet's ids sort by time.
- That no apartment is given another's number, in any digits.
- Dates, and people's accounts. src/letting_in.tests draws runs of invitations, apartments, roles and disabling.
- That money is recorded once, through lost replies, crashes and two treasurers at once. src/lost_replies.tests draws runs of a failing network under each money form but the contractor's refund, which shares its code with his payment. src/history.tests draws entries under open forms, to see which go out of date. The gate tries only a few orders of each race, and `stet test --for 5m` tries more.
- That a fresh form saves its own entry, even after one just like it was left in doubt and undone (src/redoing_money.tests and src/redoing_other_changes.tests).
- That a bounced payment can be voided once it's replaced by corrections, in drawn histories.
- Everything on the page, including the surplus, shares and deduction that a form foretells, and which number a reminder goes to. Of the Arabic, a few screens are tested, and no native speaker has read it. Mail is in English only.

## Reading the code
Start with src/fund.stet, which has the money, then src/state.stet for what's saved and src/access.stet for who sees it. The files named *_promises.stet and privacy*.stet are only for the proofs. The other files in src/ export what the screens in site/src/ call, and the .tests files beside them play each screen as several people. After changing any words, run `stet build`, and add what it lists to site/catalogs/ar.json.

The page uses Stet's look, data tables, dialogs, menus, tabs, toasts, MultiSelect, avatars and icons. People and earlier repairs are lists, since each row is a name and a few badges, with no columns to compare. It leaves out tooltips, which a phone can't hover over, and relative times, since a receipt needs its date. The apartment for a move is picked from a plain select and not a combobox, so that there's nothing to type, and a phone shows no keyboard. Stet has no part for the tower or the bars.

## Putting it online
Stet's pages are experimental.

For a hosting service, run `stet release --verify --target x86_64-linux-gnu` and then `stet deploy docker`, which adds a Dockerfile and out/backup. Ship everything in out/, and give it these settings. `stet doc DEPLOY BACKUPS` has the rest.
- HOST=0.0.0.0 serves other machines, and PORT is 8080 by default. HOSTS lists the names that people call it by, separated by commas, such as notes.example.com or a router's nas.lan or nas.fritz.box. The server refuses any other, apart from an address or a local name such as localhost.
- STET_BEHIND_PROXY=https says that a proxy in front of it handles TLS. With no proxy, as on a local network, set it to `none`. Passwords and cookies then travel unencrypted.
- DATA is the folder that it saves in, which has to be on a disk that lasts. After the first start, set DATA_THERE=1, so that it won't start empty if that disk is missing. Back it up with `out/backup --from FOLDER --to NEW_FOLDER`, and never with cp.
- ADMIN_EMAIL and ADMIN_PASSWORD add a treasurer. Use an address that's yours, since its mail can reset the password. If no treasurer can sign in, a new address adds another. Any treasurer can demote or disable the others.
- SMTP is the mail relay's HOST:PORT, and SMTP_LOGIN is user:password@HOST if it needs a login. MAIL_FROM is the sender's address, and SITE_URL is where a mail's links lead.
