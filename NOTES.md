# Notes
There are no open questions about the spec.

## Rules that must always hold
### Who may see and do what
- A **visitor** sees nothing of the building. Nor does a **newcomer**, who has an account and no apartment, and can only tell the treasurer where they live.
- A **resident** is someone whom the treasurer has given an apartment. They see each repair, what each floor pays, the building's totals, every revision, the contractor's receipts, and their own apartment's account. They can offer extra for that apartment, and take the offer back.
- Only a **treasurer** lets people in, changes the building, a repair or any record of money, and sees who hasn't paid and the cash to hold.
- A resident never sees another apartment's payments, offer or repayments, and is told nothing of them but the totals received, paid as extra, handed back and offered.
- So a resident's receipt only names the other apartment in a move if it's theirs too. That goes for a treasurer's own receipts, under My account. Under Money recorded, a treasurer sees both.
- No apartment is shown offering more than it typed.

### The price
- The shares add up to the price exactly. For elevator work, a higher floor never pays less than a lower one.
- While a repair has an unvoided payment, even of surplus, its price and its shares only change by a revision.
- A treasurer can **revise** such a repair, unless it's canceled, to a different price, with a reason. That's divided by the usual rule, among the same apartments, at the floors that they had in this repair, and clears the repair's offers.
- What each apartment has paid as share and extra then goes to its new share first, and all the rest is extra, needed or not. Surplus stays surplus.
- Repayments stand if nobody has been handed more than they're now due. Otherwise every apartment's repayments so far are **deducted** from what it has paid. They leave the totals received and handed back, their receipts stay, and repaying starts afresh.
- A revision moves no money. Once everyone has paid and been repaid, each apartment is out exactly its share of the last price.
- A repair that's marked fixed is funded. A void or a revision takes the mark away just if it leaves the repair short, which sends it back to collecting.

### Money coming in
- Any payment from an apartment that has a share is recorded, up to EGP 50,000,000 in all for each apartment and repair. Deducted repayments make no room under that.
- Every pound that's recorded is share, extra or surplus. It goes to the apartment's own share first, however late. Beyond that it's **extra** while the repair needs it, and the rest is **surplus**. For a canceled repair, all of it is surplus.
- A payment is a **correction** only if the treasurer marks it as one, and its receipt says so. They may on a repair that isn't canceled, and has a voided or moved payment, or has anything spent. All of it beyond the share is then extra, needed or not. No other payment's extra takes a repair past its price.
- What's still needed is the price less the shares and extra received. An offer isn't money.
- Neither surplus nor handing it back changes the building's totals, an offer, or anything that a neighbor sees or gets.

### Money going back
- Surplus is due straight back, at any stage, and is handed back by an entry of its own.
- No extra is due back until the repair is fully funded. After that, late payments go to those who paid extra, in proportion to it, and no more goes back than has come in late.
- Nobody is repaid more than their extra, and once everyone has paid, each is due all of it.
- If a repair is canceled, each apartment gets back all that it paid instead, and no more.
- Nobody is handed more than they're due, of either extra or surplus. A void or a move that would break this is refused, until what they were handed is voided.
- A new payment, even a correction, never lowers what anyone is due.

### Paying the contractor
- What's **spent** is a repair's unvoided payments to contractors, less their refunds. It's never below zero, above the price, or above the total received. Any entry, void or revision that would break this is refused.
- Spending changes no apartment's account, nor what's still needed.
- A repair can't be canceled while anything is spent, and a canceled one always has nothing spent.
- What's **with the treasurer** is the total received, less what's handed back, less what's spent. The **cash to hold** adds the surplus that hasn't been handed back, and always covers everything that's ready to hand back.

### The record
- An entry, an apartment's or a contractor's, is never edited or removed. A wrong one is **voided**, with a reason, and stays in view. A revision is never edited or removed either, and keeps both prices and the reason.
- Each entry, void and revision keeps its day, and the name that its treasurer had then. Entries from before names were saved show today's.
- Each apartment's account equals its entries that aren't voided, and so does what's spent.
- An apartment that has an entry, even a voided one, can't be removed.

### Voiding and moving a payment
- A void takes a payment's amount from its own surplus, then from that of the apartment's later payments, oldest first, and then from share and extra. It never touches surplus from an earlier payment, but for the early payments in README.md. A neighbor's void never turns surplus into extra.
- Voiding a payment straight after recording it is always taken, and puts every apartment's figures back as they were, including its offer.
- Voiding a deducted repayment adds it back to what was paid. A void never takes what was paid below zero.
- A treasurer can **move** an unvoided payment to another apartment that has a share, even on a canceled repair. In one step, that voids it, and records the same amount, method and note for the other apartment, under that treasurer's name, that day. Both receipts say that it was moved, which is the void's reason.
- The new payment is split by what's needed without the old one, and is never a correction. It can be moved again, or voided, which doesn't bring the old one back.
- Only a move's end result counts. If that breaks a limit on a void or a payment, the move is refused, and nothing changes.
- A move never changes the cash to hold, or any amount spent or handed back. It never raises what's still needed, so a fixed repair stays fixed.

### Forms
- Nothing is recorded twice because of a second press, a lost reply or a screen that's out of date.
- A form that reports success has saved its own entry, exactly once, even if an earlier form had the same things typed in it.
- A form for money or a move that's **out of date** saves nothing, however often it's pressed, and has to be opened again. It's out of date once an entry of its own account on that repair has been added, voided or moved since it opened, even if the figures are back as they were, or once a revision has changed an apartment's figures. Its account is the apartment's or the contractor's, and for a move it's the chosen apartment's, even from before that was picked. Other accounts' entries don't disturb it.
- A revision or an offer is refused if the price or the offer has changed since it was seen, and can then be pressed again.

## Other rules that a user would notice
### Shares and figures
- For elevator work, a ground-floor apartment pays one part, a first-floor one two, and so on up. Any other work is divided equally.
- Every amount is in whole pounds. When a price doesn't divide evenly, the odd pounds go to the top apartments, one each. What's left by rounding repayments down waits with the treasurer for the next late payment.
- What an apartment is shown as having paid includes its surplus, and leaves out any deduction. Both are named beside it.
- A payment or a revision is worked out when it's saved. If other money is recorded just before, the surplus, what's needed or the deduction may differ from what the form said.
- What's spent is one sum for the repair, so a refund needn't be in the name that was paid. What's left to pay the contractor is the price less that, or nothing if the repair is canceled.
- A move's receipts show the apartments' numbers as they are today.
- When it isn't known whether money, a move or a revision was saved, its form is locked. Pressing again finds out, and closes it as a success once it's recorded. After a day it can't find out, and says to check the account. To change anything, cancel it and open a fresh one.

### Offers
- Only an apartment that has a share in a repair can offer or pay extra for it.
- An offer can't be more than is still needed after the apartment's own share and the neighbors' offers. It can always be lowered or taken back, and a treasurer can clear it. It lapses while the repair is fully funded.
- Extra counts toward an offer if it's recorded or moved in after it, even when it replaces a voided entry. Voiding or moving that extra opens the offer again. A void leaves the offer as it is if it takes earlier extra or only surplus, or adds back a deducted repayment. A payment is earlier or later by when it was recorded, even if its surplus has since stood in for a voided one.
- An offer from the first release was saved as one sum with the extra paid before it. Voiding that extra adds it to such an offer, until the offer is changed or cleared.

### Repairs
- A date to pay by can't be in the past, by Cairo's calendar. Once it passes, payments are marked overdue and are still taken. So a share that a revision raises may be overdue at once.
- Editing a repair's price or kind of work divides it afresh, among the apartments as they are then, and clears its offers. Otherwise, changing an apartment's floor, adding one or leaving one out only affects later repairs.
- A repair can be marked fixed once it's funded, and late payments go on after that. One that isn't fixed can be canceled, which is final. One with no entries can be deleted.
- A reminder can be opened in WhatsApp if the owner's first number is an Egyptian mobile, or has its country's code. Otherwise it can only be copied.

### Apartments and people
- An account belongs to an apartment. Everyone who is given that apartment shares it, and one person may be given several.
- When an apartment's number is added or changed, it's refused if another has it, ignoring case and the script of its digits, so "١٠١" and "۱۰۱" are 101. It's shown as typed. Either of such a pair that's already saved can be edited.
- Inviting someone again, before they've accepted, gives them the name and role in the new form. They keep their apartments unless it has others.
- A newcomer's message stays until they're given an apartment, made a treasurer or disabled.
