# Notes

## Open questions
There are none.

## Rules that must always hold
### Who may see and do what
- A **visitor** sees nothing of the building.
- A **newcomer** has an account and no apartment. They can tell the treasurer where they live, and see nothing of the building.
- A **resident** is someone whom the treasurer has given an apartment. They see each repair, what each floor pays, the building's totals, and their own apartment's account. They can offer extra for that apartment, and take the offer back.
- A **treasurer** sets up the building, lets people in, enters repairs and records money.
- Only a treasurer sees which apartments haven't paid. A resident never sees another apartment's payments, offer or repayments, and is told nothing of them but the totals received, paid as extra, handed back and offered.
- One apartment's surplus changes nothing that its neighbors see or get.
- Only a treasurer can change the building, a repair or any record of money.
- No apartment is shown offering more than it typed.

### Dividing a repair
- The shares add up to the price exactly.
- For elevator work, a higher floor never pays less than a lower one.
- Once a repair has received money, even surplus, its price and its shares don't change, unless all of that is voided.

### Money coming in
- Any payment from an apartment that has a share is recorded, up to EGP 50,000,000 in all for each apartment and repair.
- Every pound that's recorded is share, extra or surplus. It goes to the apartment's own share first, however late. Beyond that it's **extra** while the repair needs it, and the rest is **surplus**. For a canceled repair, all of it is surplus.
- On a repair that has a voided payment and isn't canceled, the treasurer may mark a payment as a **correction**. All of it beyond the share is then extra, needed or not. No other extra takes a repair past its price.
- Neither surplus nor handing it back moves the building's totals, an offer, or what anyone else is due.
- What's still needed is the price less the shares and extra received. An offer isn't money.

### Money going back
- Surplus is due straight back, at any stage, and is handed back by an entry of its own.
- Nobody is handed more than they're due, of either extra or surplus.
- Nobody is repaid any extra until the repair is fully funded.
- After that, late payments go to those who paid extra, in proportion to their extra.
- Nobody is repaid more than their extra, and once everyone has paid, each has all of it back.
- The extra that goes back is never more than the late money that came in.
- A new payment, even a correction, never lowers what anyone is due.
- If a repair is canceled, each apartment gets back all that it paid instead, and no more.

### The record
- Nothing is recorded twice because of a second press, a lost reply or a screen that's out of date.
- An entry is never edited or removed. A wrong one is voided, with a reason, and stays in view.
- A receipt keeps the name that its treasurer had at the time. A voided one also says who voided it, by their name then, and on what day. Entries from before names were saved show today's.
- Voiding a payment takes its amount from that apartment's surplus first. A neighbor's void never turns surplus into extra.
- An apartment that has an entry, even a voided one, can't be removed.
- Each apartment's account equals its entries that aren't voided.

## Other rules that a user would notice
- For elevator work, a ground-floor apartment pays one part, a first-floor one two, and so on up. Any other work is divided equally.
- Every amount is in whole pounds.
- The totals are exact, even where they give an apartment away. If 40 apartments share EGP 40,001 equally and 1,001 is still needed, a resident can tell that it's the top one.
- When a price doesn't divide evenly, the odd pounds go to the top apartments, one each.
- A repayment is rounded down to a pound. The odd pounds wait with the treasurer for the next late payment.
- An account belongs to an apartment. Everyone who is given that apartment shares it, and one person may be given several.
- Inviting someone again, before they've accepted, gives them the name and role in the new form. They keep their apartments unless it has others.
- A newcomer's message stays until they're given an apartment, made a treasurer or disabled.
- Only an apartment that has a share in a repair can offer or pay extra for it.
- An offer can't be more than is still needed after the apartment's own share and the neighbors' offers. It can always be lowered or taken back, and a treasurer can clear it. It lapses while the repair is fully funded.
- Extra counts toward an offer if it's recorded after it, even when it replaces a voided entry. Voiding that extra opens the offer again. Voiding earlier extra leaves the offer as it is, and so does a void that only takes surplus.
- An offer from the first release was saved as one sum with the extra paid before it. Voiding that extra still adds it to such an offer, until the offer is changed or cleared.
- A payment can't be voided while that would leave someone holding more extra or surplus than they're due, even if it has bounced. What they were handed has to be voided first.
- When it isn't known whether money was saved, its form is locked, and pressing again finds out. It closes as a success once the money is recorded. After a day it can't find out, and says to check the account. To change anything, cancel it and open a fresh one.
- What an apartment is shown as having paid includes its surplus, which is named beside it. The building's totals never do.
- A payment is split by what's needed when it's saved. If a neighbor's money is recorded just before, more of it may be surplus than the form said.
- A payment is only a correction if the treasurer chooses that, and its receipt says so.
- When an apartment's number is added or changed, it's refused if another has it, ignoring case and the script of its digits, so "١٠١" and "۱۰۱" are 101. It's shown as typed. Such a pair that's already saved stays, and either can be edited.
- Changing an apartment's floor, adding an apartment or leaving one out only affects later repairs.
- A reminder can be opened in WhatsApp if the owner's first number is an Egyptian mobile, or has its country's code. Otherwise it can only be copied.
- A date to pay by can't be in the past, by Cairo's calendar. Once it passes, payments are marked overdue and are still taken.
- Correcting a repair's price or kind of work divides it afresh, among the apartments as they are then, and clears its offers.
- A repair can be marked fixed once it's funded, and late payments go on after that. One that isn't fixed can be canceled, which is final. One with no entries can be deleted.
- A void that leaves a repair short sends it back to collecting, even if it was marked fixed. Any other void leaves the mark as it is.
