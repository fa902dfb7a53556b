# Our Tower

A web app for the residents of a Cairo tower, in English and Arabic. The treasurer enters a repair and its price, and the app divides it among the apartments, with higher floors paying more for the elevator. Neighbors can offer extra to get the work started, and are repaid in proportion as the latecomers pay. Money that a repair can't use is recorded as surplus, and is due straight back. When the final bill differs, the treasurer revises the price, and records what the contractor is paid. A payment that's on the wrong row is put right with **Move**, under **Money recorded**. Residents see the building's totals, each revision, the contractor's receipts and their own account. Only the treasurer sees who hasn't paid, and the cash to hold, under **Cash box**. The app keeps the record, and moves no money itself. NOTES.md has the rules.

**Record money only once it has cleared.** A payment that neighbors were repaid from, or whose surplus was handed back, can't be voided until those entries are, even if it bounces. The books then no longer show cash that was really handed over. Nor can one be voided if that would leave less received than the contractor has been paid.

## Starting it

    ADMIN_EMAIL=you@example.com ADMIN_PASSWORD=a-long-password stet run --watch

Open http://127.0.0.1:8081 and sign in with those, as the treasurer. Add the floors under **Building**, and enter a repair. Neighbors create their own accounts, with a mailed code that `stet run` prints, and you give each their apartment under **People**. The server also starts with no settings, but has no treasurer until it's given those two. `--watch` and the tests need Node 22.15 or later, and test/largest.sh needs Python 3.9.

    stet prove              # proves the claims
    stet test --scripts     # runs the tests, and tries the built server

## What's proved
The proofs are about calls that don't panic, and they trust Stet's store and sign-in.

**The money,** for every price, building and run of payments (share/shares.stet, src/fund.stet and src/fund_promises.stet):
- The shares add up to the price, each is within a pound of its exact fraction, and a higher floor never pays less than a lower one.
- Any payment is accepted, up to 50,000,000 in all from an apartment, but for a correction to a canceled repair. Every pound of it is share, extra or surplus. The surplus is just the part that goes past both the share and the price, or all of it if the repair is canceled, and none of a correction. What's still needed is the price less the shares and extra.
- Surplus can be handed back at any stage, and is in no total. Apart from that, and unless the repair is canceled, nobody is due anything before it's fully funded. After that, each is due their fraction of the late money, rounded down to a pound. That's never more than their extra, and is all of it once every share is paid. If it's canceled, each is due just what they paid.
- Nobody is handed more than they're due of either extra or surplus, even after a void or a revision. A payment, even a correction, never lowers what anyone is due. Unless the repair is canceled, repayments never add up to more than the late money.
- What's spent is never below zero, above the price or above the money received, and a canceled repair has nothing spent. A repair's cash to hold covers all that's ready to hand back, of extra, refunds and surplus together.
- A move never changes a repair's cash to hold, what's spent, or what any apartment has been handed. It never raises what's still needed.
- Whatever the revisions, once every share is paid, an apartment that has had all that it's due is out exactly its share of the last price.

**What the treasurer and the residents do** (src/ledger.stet, src/offers.stet, src/repairs.stet, src/revisions.stet and src/contractor.stet):
- Money is recorded exactly when those rules allow it, and the account is as the treasurer saw it. A correction also has to be a payment, to a repair that has a voided one. That adds one entry with what was typed and the treasurer's name at the time, moves that apartment's totals by its amount, and changes nothing else.
- An entry is voided exactly when it hasn't been already, nobody would be left holding more than they're due or having paid less than nothing, and what's received would still cover what's spent. That saves who voided it, their name and the time, and takes away the repair's "fixed" mark just if it's left short. It takes back just its amount, from the apartment's surplus first, or adds a deducted repayment back to what was paid. It leaves other apartments' offers alone, and their money too.
- A void only opens its own apartment's offer again by extra that it takes, and that the payments from before the offer can't account for. The proof adds up those payments from the saved entries, by itself. Extra that a void adds back doesn't count toward an offer.
- A payment is moved exactly when it isn't voided, the chosen apartment is another that has a share, that account is as the treasurer saw it, and the end result keeps to the limits on a void and a payment. The amount leaves the first apartment as in a void, with the same effect on its offer, and is split for the other by what's then needed. The old entry is voided, and one is added with its amount, method and note, never as a correction. Each points to the other, and has the treasurer's name and the time. Nothing else changes, so a repair that's marked fixed stays fixed.
- A price is revised exactly when it's as the treasurer saw it, the repair holds money and isn't canceled, and the new price differs and covers what's spent. The same apartments each get a share within a pound of their floor's fraction. Repayments stand just if nobody has had more than they're now due, and otherwise all are deducted. No money moves: each apartment is out what it was, with the same surplus, and the cash to hold is the same. It saves both prices, the reason, the time and the treasurer's name, clears just that repair's offers, and takes away the mark just if it's left short.
- A contractor's payment or refund is recorded, or voided once, exactly when what's spent stays within its limits. To record one, his receipts also have to be as the treasurer saw them. That saves what was typed and the treasurer's name at the time, moves what's spent by its amount, and changes nothing else.
- A resident's offer is taken exactly when the repair needs money, their offer is as they saw it, and the new one is no higher or is needed beyond their share and their neighbors' offers. It's saved as it was typed, and making or withdrawing one changes nothing else.
- Dividing a repair gives a share to each apartment that isn't left out, and to no other. Each share that's saved is within a pound of its floor's fraction, for the price and the kind of work that were typed. That no apartment gets two shares is only tested.

**Every change to what's saved,** including by code that's added later (src/state.stet). These are also checked as each change is saved.
- Only a treasurer changes the building, who lives where, a repair, its money, or someone else's name or request. Only someone who has an apartment makes an offer for it or changes its amount, and only they or a treasurer withdraw it.
- An entry, an apartment's or a contractor's, is never edited or removed, only voided, and its apartment isn't removed. A revision is never edited or removed.
- While a repair holds money, even surplus, its shares only change along with a revision that has both prices and leaves each apartment out what it was.
- Canceling is final. A repair that's marked fixed is funded and isn't canceled, and money that leaves it funded leaves its mark alone.

**What people are sent** (src/books.stet, src/cash.stet, src/access.stet and src/privacy.stet):
- Each figure in a repair's totals and shares, and in a resident's own accounts, is what the saved fund and offers make it. So is its stage. No apartment is shown offering more than it typed, whatever is paid or voided, unless the first release saved its offer (NOTES.md). A resident gets the accounts of all their apartments, and no other's account or receipts.
- Each repair's cash to hold is what its apartments are out of pocket, less what's spent. Adding up the repairs is only tested.
- A resident gets the same reply, or the same refusal, whichever neighbors have paid, offered or been repaid, however many have, whatever surplus or deductions they have, and whichever of them a payment was moved to or from. That's as long as the revisions, the contractor's receipts and five totals are the same: the money received, the extra, the money handed back, the open offers and what's spent. It covers each of the eleven calls that src/privacy.stet lists, which are all that a resident may use apart from signing in and passwords.
- That proof doesn't cover a call that's added later, how long a reply takes, or when a screen refreshes. And the totals themselves can give away a floor, or even an apartment (NOTES.md).
- Funds, entries and offers can only be opened by the rules and by six functions. Three take a treasurer, and three give a resident only the above.

## What's only checked on every change
Each account, with its deduction, equals its entries that aren't voided, and so does what's spent. A change that would break this isn't saved.

## What's only tested
- Correcting a price, marking a repair fixed, canceling and deleting: when each is allowed beyond the rules above, and which offers it clears. Also the treasurer's lists, what a receipt or a revision says, including that it shows the saved names and the right apartments for a move, and that none is left out, and where the odd pounds go. src/history.tests plays drawn histories of all these through the server, with payments, corrections, repayments, surplus, revisions, the contractor's money, voids, moves, offers and restarts, and compares them with a plain model.
- That visitors, newcomers and residents are refused what isn't for them, and that no route tells a resident about their neighbors. src/access.tests finds each route by itself, so it covers new ones. It compares every reply in worlds that differ in which neighbors paid, on which floors, and how many.
- That an entry's id tells whether it came before an offer or a deduction, since Stet's ids sort by time.
- That no apartment is given another's number, in any digits.
- Dates, and people's accounts. src/letting_in.tests draws runs of invitations, apartments, roles and disabling.
- That money is recorded once, through lost replies, crashes and two treasurers at once. src/recording_once.tests draws runs of a failing network under each money form but the contractor's refund, which shares its code with his payment. The gate tries only a few orders of each race, and `stet test --for 5m` tries more.
- Everything on the page, including the surplus, shares and deduction that a form foretells, and which number a reminder goes to. Of the Arabic, three screens are tested, and no native speaker has read it. Mail is in English only.

## Reading the code
Start with src/fund.stet, which has the money, then src/state.stet for what's saved and src/access.stet for who sees it. The files named *_promises.stet and privacy*.stet are only for the proofs. The other files in src/ export what the screens in site/src/ call, and the .tests files beside them play each screen as several people. After changing any words, run `stet build`, and add what it lists to site/catalogs/ar.json.

The page uses Stet's look, data tables, dialogs, menus, tabs, toasts, MultiSelect, avatars and icons. People and earlier repairs are lists, since each row is a name and a few badges, with no columns to compare. It leaves out tooltips, which a phone can't hover over, and relative times, since a receipt needs its date. The apartment for a move is picked from a plain select and not a combobox, so that there's nothing to type, and a phone shows no keyboard. Stet has no part for the tower or the bars.

## Putting it online
Stet's pages are experimental.

For a hosting service, run `stet release --verify --target x86_64-linux-gnu` and then `stet deploy docker`, which adds a Dockerfile and out/backup. Ship everything in out/, and give it these settings. `stet doc DEPLOY BACKUPS` has the rest.
- HOST=0.0.0.0 serves other machines, and PORT is 8080 by default. HOSTS lists the names that people call it by, separated by commas, such as notes.example.com or a router's nas.lan or nas.fritz.box. The server refuses any other, apart from an address or a local name such as localhost.
- STET_BEHIND_PROXY=https says that a proxy in front of it handles TLS. With no proxy, as on a local network, set it to `none`. Passwords and cookies then travel unencrypted.
- DATA is the folder that it saves in, which has to be on a disk that lasts. After the first start, set DATA_THERE=1, so that it won't start empty if that disk is missing. Back it up with `out/backup --from FOLDER --to NEW_FOLDER`, and never with cp.
- ADMIN_EMAIL and ADMIN_PASSWORD add a treasurer. Use an address that's yours, since its mail can reset the password. If no treasurer can sign in, a new address adds another. Any treasurer can demote or disable the others.
- SMTP is the mail relay's HOST:PORT, and SMTP_LOGIN is user:password@HOST if it needs a login. MAIL_FROM is the sender's address, and SITE_URL is where a mail's links lead.
