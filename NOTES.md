# Notes

## Open questions
The brief is silent on these. Each says what the app does until the owner decides.

- **How much more does a higher floor pay?** For elevator work, a ground-floor apartment pays one part, a first-floor one two, and so on up. Some buildings let the ground floor off altogether, and this one doesn't. Any other work is divided equally.
- **Does an offer count as money?** No. A repair is funded when the treasurer has received its price, and only extra that was really paid comes back.
- **Are piastres needed?** Every amount is in whole pounds, since much of it changes hands as cash.
- **How much may the totals give away?** Everyone sees what's still needed, and is sent each apartment's share. So when one apartment is left owing, or as the figure moves, a resident can tell the floor. They can name the apartment if its share is unlike any other, as when it's alone on its floor or has an odd pound: if 40 apartments share EGP 40,001 equally and 1,001 is still needed, it's the top one. For equal shares, the totals also tell how many have paid. Sending residents only their own share would make that harder, and only rounded totals would stop it.
- **What if a late payment bounces after neighbors were repaid from it?** It can't be voided until their repayments are, though they really have the cash. Once the money does come, they're shown as due again, so the treasurer has to record those repayments afresh without handing anything over. The alternative is to allow the void, and show who has been repaid too much.
- **Should money that isn't needed be recorded?** The brief has the treasurer record all money received. The app refuses extra beyond what's still needed, and anything for a canceled repair, and says to give it back, so a transfer that has already arrived leaves no record. The same limit stops a voided extra from being recorded again once late money has come, unless the late payments are voided first and recorded after it. The alternative is to record such money as due straight back.
- **Whose name goes on a receipt?** The name that its treasurer has today. Anyone can change their own name to anything, so a former treasurer can make their receipts seem to be someone else's. Who voided an entry is saved, but isn't shown. The alternative is to save the name with each entry, and show both.

## Rules that must always hold
### Who may see and do what
- A **visitor** sees nothing of the building.
- A **newcomer** has an account and no apartment. They can tell the treasurer where they live, and see nothing of the building.
- A **resident** is someone whom the treasurer has given an apartment. They see each repair, what each floor pays, the building's totals, and their own apartment's account. They can offer extra for that apartment, and take the offer back.
- A **treasurer** sets up the building, lets people in, enters repairs and records money.
- Only a treasurer sees which apartments haven't paid. A resident never sees another apartment's payments, offer or repayments, and is told nothing of them but the totals received, paid as extra, handed back and offered.
- Only a treasurer can change the building, a repair or any record of money.
- No apartment is shown offering more than it typed.

### Dividing a repair
- The shares add up to the price exactly.
- For elevator work, a higher floor never pays less than a lower one.
- Once a repair has received money, its price and its shares don't change, unless all of that is voided.

### Money coming in
- An apartment's money goes to its own share first, and anything beyond that is its extra.
- An apartment can always pay what's left of its share, however late, unless the repair was canceled.
- Extra is only taken while it's needed, and never takes a repair past its price.
- What's still needed is the price less the money received.

### Money going back
- Nobody is repaid until the repair is fully funded.
- After that, late payments go to those who paid extra, in proportion to their extra.
- Nobody gets back more than their extra, and once everyone has paid, each has all of it back.
- The money that goes back is never more than the late money that came in.
- A new payment never lowers what someone is due.
- If a repair is canceled, each apartment gets back what it paid instead, and no more.

### The record
- Nothing is recorded twice because of a second press, a lost reply or a screen that's out of date.
- An entry is never edited or removed. A wrong one is voided, with a reason, and stays in view.
- An apartment that has an entry, even a voided one, can't be removed.
- Each apartment's account equals its entries that aren't voided.

## Other rules that a user would notice
- When a price doesn't divide evenly, the odd pounds go to the top apartments, one each.
- A repayment is rounded down to a pound. The odd pounds wait with the treasurer for the next late payment.
- An account belongs to an apartment. Everyone who is given that apartment shares it, and one person may be given several.
- Inviting someone again, before they've accepted, gives them the name and role in the new form. They keep their apartments unless it has others.
- A newcomer's message stays until they're given an apartment, made a treasurer or disabled.
- Only an apartment that has a share in a repair can offer or pay extra for it.
- An offer can't be more than is still needed after the apartment's own share and the neighbors' offers. It can always be lowered or taken back, and a treasurer can clear it. It lapses while the repair is fully funded.
- Extra counts toward an offer if it's recorded after it, even when it replaces a voided entry. Voiding that extra opens the offer again, and voiding earlier extra leaves the offer as it is.
- An offer from the first release was saved as one sum with the extra paid before it. Voiding that extra still adds it to such an offer, until the offer is changed or cleared.
- A payment can't be voided while that would leave someone holding more than they're due. Their repayments have to be voided first.
- Changing an apartment's floor, adding an apartment or leaving one out only affects later repairs.
- A reminder can be opened in WhatsApp if the owner's first number is an Egyptian mobile, or has its country's code. Otherwise it can only be copied.
- A date to pay by can't be in the past, by Cairo's calendar. Once it passes, payments are marked overdue and are still taken.
- Correcting a repair's price or kind of work divides it afresh, among the apartments as they are then, and clears its offers.
- A repair can be marked fixed once it's funded, and late payments go on after that. One that isn't fixed can be canceled, which is final. One with no entries can be deleted.
- A void that leaves a repair short sends it back to collecting, even if it was marked fixed. Any other void leaves the mark as it is.
