# Notes

## Open questions
- **Should a form that's out of date have to be opened again?** The ticket says that it saves nothing, so a second press is now refused too, for an apartment's money, a move and the contractor's money. It used to be taken, as it still is for a revision or an offer.
- **May a resident's receipt name the other apartment in a move?** The ticket has both receipts say from which apartment to which. But residents see their own receipts, so that would tell 301 what 201 has paid, which a rule below forbids. For now the treasurer sees both numbers under Money recorded, and a resident only sees "another apartment", unless both are theirs.

## Rules that must always hold
### Who may see and do what
- A **visitor** sees nothing of the building.
- A **newcomer** has an account and no apartment. They can tell the treasurer where they live, and see nothing of the building.
- A **resident** is someone whom the treasurer has given an apartment. They see each repair, what each floor pays, the building's totals, every revision, the contractor's receipts, and their own apartment's account. They can offer extra for that apartment, and take the offer back.
- A **treasurer** sets up the building, lets people in, enters and revises repairs, and records money.
- Only a treasurer sees which apartments haven't paid, or the cash to hold. A resident never sees another apartment's payments, offer or repayments, and is told nothing of them but the totals received, paid as extra, handed back and offered.
- One apartment's surplus changes nothing that its neighbors see or get.
- Only a treasurer can change the building, a repair or any record of money.
- No apartment is shown offering more than it typed.

### Dividing a repair
- The shares add up to the price exactly.
- For elevator work, a higher floor never pays less than a lower one.
- Once a repair has received money, even surplus, its price and its shares only change by a revision, unless all of that money is voided.

### Revising the price
- A treasurer can **revise** a repair that has an unvoided payment and isn't canceled, to a different price, with a reason. It's refused if the price has changed since they saw it.
- The new price is divided by the usual rule, among the same apartments, at the floors that they had in this repair.
- What each has paid as share and extra goes to its new share first, and all the rest is extra, needed or not. Surplus stays surplus.
- Repayments stand if nobody has been handed more than they're now due. Otherwise every apartment's repayments so far are **deducted** from what it has paid. They leave the totals received and handed back, their receipts stay, and repaying starts afresh.
- A revision moves no money. Once everyone has paid and been repaid, each apartment is out exactly its share of the last price.
- A revision clears the repair's offers, and takes away its fixed mark only if it leaves it short.
- A revision is never edited or removed. It keeps both prices, the reason, the day and the treasurer's name then.

### Money coming in
- Any payment from an apartment that has a share is recorded, up to EGP 50,000,000 in all for each apartment and repair. Deducted repayments make no room under that.
- Every pound that's recorded is share, extra or surplus. It goes to the apartment's own share first, however late. Beyond that it's **extra** while the repair needs it, and the rest is **surplus**. For a canceled repair, all of it is surplus.
- On a repair that isn't canceled, and has a voided payment or anything spent, the treasurer may mark a payment as a **correction**. All of it beyond the share is then extra, needed or not. No other payment's extra takes a repair past its price.
- Neither surplus nor handing it back moves the building's totals, an offer, or what anyone else is due.
- What's still needed is the price less the shares and extra received. An offer isn't money.

### Money going back
- Surplus is due straight back, at any stage, and is handed back by an entry of its own.
- Nobody is handed more than they're due, of either extra or surplus.
- Nobody is repaid any extra until the repair is fully funded.
- After that, late payments go to those who paid extra, in proportion to their extra.
- Nobody is repaid more than their extra, and once everyone has paid, each has all of it back.
- The extra that goes back is never more than the late money that came in.
- A new payment, even a correction, never lowers what anyone is due.
- If a repair is canceled, each apartment gets back all that it paid instead, and no more.

### Moving a payment
- A treasurer can **move** an apartment's unvoided payment to another apartment that has a share in that repair.
- In one step, that voids the payment, and records the same amount, method and note for the other apartment, under that treasurer's name, that day.
- Both receipts say that it was moved, which is the void's reason. They tell the treasurer from which apartment to which.
- The new payment is split as usual, by what's needed without the old one, and is never a correction. Offers change as for any void and payment.
- Only the end result counts. If that breaks a limit on a void or a payment, the move is refused, and nothing changes. So is one whose chosen apartment's account has changed meanwhile.
- The new payment can be voided, or moved again. Voiding it doesn't bring the old one back.
- A move never changes the cash to hold, or any amount spent or handed back.
- A move never raises what's still needed, so a repair that's marked fixed stays fixed.

### Paying the contractor
- What's **spent** is a repair's unvoided payments to contractors, less their refunds. It's never below zero, above the price, or above the total received, which leaves out surplus. Any entry, void or revision that would break this is refused.
- Spending changes no apartment's account, nor what's still needed.
- A repair can't be canceled while anything is spent, and a canceled one always has nothing spent.
- What's **with the treasurer** is the total received, less what's handed back, less what's spent. The **cash to hold** adds the surplus that hasn't been handed back, and always covers everything that's ready to hand back.

### The record
These go for the contractor's entries too, where they don't name an apartment or its payments.
- Nothing is recorded twice because of a second press, a lost reply or a screen that's out of date.
- A form that reports success has saved its own entry, exactly once, even if an earlier form had the same things typed in it.
- A form for an apartment's money, or for a move to it, is **out of date** once any of its entries on that repair has been added, voided or moved, even if its figures are back as they were, or once a revision has changed those. It then saves nothing, however often it's pressed. Neighbors' entries don't disturb it.
- An entry is never edited or removed. A wrong one is voided, with a reason, and stays in view.
- A receipt keeps the name that its treasurer had at the time. A voided one also says who voided it, by their name then, and on what day. Entries from before names were saved show today's.
- Voiding or moving a payment takes its amount from its own surplus, then from that of the apartment's later payments, oldest first, and then from share and extra. A neighbor's void never turns surplus into extra.
- A void or a move never touches surplus from an earlier payment. README.md has the exception, for payments that an early release saved.
- Voiding a payment straight after recording it is always taken, and puts every apartment's figures back as they were, including its offer.
- Voiding a deducted repayment adds it back to what was paid. A void never takes what was paid below zero.
- An apartment that has an entry, even a voided one, can't be removed.
- Each apartment's account equals its entries that aren't voided, and so does what's spent.

## Other rules that a user would notice
- For elevator work, a ground-floor apartment pays one part, a first-floor one two, and so on up. Any other work is divided equally.
- Every amount is in whole pounds.
- The totals are exact, even where they give an apartment away. If 40 apartments share EGP 40,001 equally and 1,001 is still needed, a resident can tell that it's the top one.
- When a price doesn't divide evenly, the odd pounds go to the top apartments, one each.
- A repayment is rounded down to a pound. The odd pounds wait with the treasurer for the next late payment.
- An account belongs to an apartment. Everyone who is given that apartment shares it, and one person may be given several.
- Inviting someone again, before they've accepted, gives them the name and role in the new form. They keep their apartments unless it has others.
- A newcomer's message stays until they're given an apartment, made a treasurer or disabled.
- Only an apartment that has a share in a repair can offer or pay extra for it.
- An offer can't be more than is still needed after the apartment's own share and the neighbors' offers. It can always be lowered or taken back, and a treasurer can clear it. It lapses while the repair is fully funded.
- Extra counts toward an offer if it's recorded after it, even when it replaces a voided entry. Voiding that extra opens the offer again. Voiding earlier extra leaves the offer as it is, and so does a void that only takes surplus. A payment counts as earlier or later by when it was recorded, even if its surplus has since stood in for a voided one.
- Voiding a deducted repayment leaves an offer as it is, since no new money has come in.
- An offer from the first release was saved as one sum with the extra paid before it. Voiding that extra still adds it to such an offer, until the offer is changed or cleared.
- A payment can't be voided while that would leave someone holding more extra or surplus than they're due, even if it has bounced. What they were handed has to be voided first.
- When it isn't known whether money was saved, its form is locked, and pressing again finds out. It closes as a success once the money is recorded. The forms for a revision and a move do the same. After a day it can't find out, and says to check the account. To change anything, cancel it and open a fresh one.
- What an apartment is shown as having paid includes its surplus, which is named beside it. The building's totals never do. It leaves out any deduction, which is named beside it too.
- A payment is split by what's needed when it's saved. If a neighbor's money is recorded just before, more of it may be surplus than the form said.
- A revision is worked out when it's saved. If money is recorded just before, what's needed or deducted may differ from what the form said.
- A revision leaves the date to pay by as it is, so a share that it raises may be overdue at once.
- A form for the contractor's money is out of date once any of his entries for that repair is added or voided, and has to be opened again. A neighbor's payment doesn't disturb it.
- What's spent is one sum for the repair, whichever contractors are named. A refund needn't be in the name that was paid.
- What's left to pay the contractor is the price less what's spent, or nothing if the repair is canceled.
- A void that's refused because the contractor has had the money says to record what replaces it as a correction, and then void. Until then, the books count both.
- A payment is only a correction if the treasurer chooses that, and its receipt says so.
- A moved payment is a voided one, so its repair takes corrections from then on.
- A move's form is out of date if the chosen apartment's account has changed since it opened, even before that was picked.
- A payment can be moved on a canceled repair, where all of the new one is surplus.
- A moved payment's note is on both receipts, so both apartments' residents see it, even if it names someone. The form shows it first.
- The receipts of a move show the apartments' numbers as they are today. Under My account, they only name the other apartment if it's the reader's too, even for a treasurer.
- When an apartment's number is added or changed, it's refused if another has it, ignoring case and the script of its digits, so "١٠١" and "۱۰۱" are 101. It's shown as typed. Such a pair that's already saved stays, and either can be edited.
- Changing an apartment's floor, adding an apartment or leaving one out only affects later repairs.
- A reminder can be opened in WhatsApp if the owner's first number is an Egyptian mobile, or has its country's code. Otherwise it can only be copied.
- A date to pay by can't be in the past, by Cairo's calendar. Once it passes, payments are marked overdue and are still taken.
- Correcting a repair's price or kind of work divides it afresh, among the apartments as they are then, and clears its offers.
- A repair can be marked fixed once it's funded, whether or not the contractor is paid, and late payments go on after that. One that isn't fixed and has nothing spent can be canceled, which is final. One with no entries can be deleted.
- A void that leaves a repair short sends it back to collecting, even if it was marked fixed. Any other void leaves the mark as it is.
