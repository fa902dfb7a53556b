# Reviews

## 2027-01-09, of fa3040e

### What I tried
- **The built server:** 9,000 drawn payments, corrections, repayments, voids, moves, revisions, offers and contractor's entries, adding up the receipts after each. Also twelve moves and voids of one payment at once, `kill -9`, and calls by a visitor, a newcomer and a resident. With 500 apartments and 200 repairs, the slowest list took 0.4 s. None of this found a fault.
- **The page, in scenes:** lost replies followed by a void, a move, a reload or a new sign-in; forms left open while another treasurer works; being demoted with a screen open; odd amounts, numbers and phones; and pictures in English and, on a phone, in Arabic.

Each case below starts afresh with G1, 101, 201 and 301, and an elevator repair of 1,000. The shares are 100, 200, 300 and 400.

### Bugs, worst first

**1. A fresh form says "Recorded.", and the money isn't recorded.**
- **Input:** press Receive for 101, and Record it for the suggested 200. It's saved, but every reply is lost for 45 seconds, so the form locks. Cancel it. With the network back, move that payment to 201, since it was on the wrong row. Later, 101 really pays 200. In the same tab, press Receive for 101, and Record it.
- **Right:** a new receipt, with 101 settled and 400 received. SPEC.md has the treasurer record all money received, and NOTES.md says to cancel a locked form and open a fresh one.
- **Seen:** the form closes with "Recorded." and "That was the same as your earlier try, so it's been saved only once." 101's only receipt is the voided one. It still owes 200, and 200 is received.
- It's the same after a void in place of the move, by either treasurer, and ten hours later. A repayment is lost in this way too, and then still shows as due, so it could be handed over twice. So is a resident's offer of 300 that's made with its replies lost, taken back, and made again.

**2. The same money is recorded twice, if its first entry has been moved.**
- **Input A:** Hoda opens Receive for 101, and her tab goes into the background or offline. Sami records that same 200 for 101, and two minutes later moves it to 201. Hoda comes back, waits 20 seconds, and presses Record it.
- **Input B:** Hoda records 200 for 101, and every reply is lost for 45 seconds, so the form locks. Sami moves it to 201. After 23 or 26 hours, she presses Record it twice.
- **Right:** one payment of 200 stands, and her form is refused, as it is when the entry hasn't been moved. NOTES.md: "Nothing is recorded twice because of a second press, a lost reply or a screen that's out of date."
- **Seen:** "Recorded.", with 200 standing for both 101 and 201, so the books hold 400 for 200 of cash. A gives no warning. In B, the first press says that the earlier try was or may have been saved, and the second records it, under the words "It won't be recorded twice." If Sami voided it instead, B puts the voided payment back.
- A move's form also misses a change that has been undone. The server took a move to 201 that was drawn up before 50 was recorded for 201 and voided. NOTES.md says that it's out of date once that account has changed.

**3. A payment on the wrong row can't be put right if that apartment was once handed surplus.**
- **Input:** G1 pays 100, 101 pays 900, and 201 pays 300 twice. 201 is handed its 300 of surplus. Revise the price to 2,000. Record 300 for 201 by mistake, all of which goes to its share, and move it to 301.
- **Right:** the move is taken. 201 owes 300, 400 is needed, and the cash to hold is 1,600. That's the result if 201 never had the surplus, and NOTES.md says that one apartment's surplus changes nothing that its neighbors see or get.
- **Seen:** it's refused, because 201 "has already been handed surplus from it. Void that entry first." But none of this payment was surplus. A void is refused in the same way. If the true hand-back is voided as told, the move is taken, and the hand-back can't be recorded again ("only due EGP 0 of surplus"). 201 then shows as settled though it owes 300, everyone sees 100 needed, and the cash to hold is 1,900 with 1,600 in the box.
- If the surplus hasn't been handed back, the move is taken at once, and 201's surplus becomes share without a word. Everyone again sees 100 needed.
- This follows another of the owner's rules, that a void takes from surplus first. The two rules disagree here, so **the owner may have to choose.**

**4. The "To hand back" filter leaves out an apartment that's due money.**
- **Input:** 101 pays 1,000, and 201 pays 600. Revise the price to 1,200. In the treasurer's books, filter Status by "To hand back".
- **Right:** 101 and 201, since 201's status says "Hand back EGP 300 surplus" as well as "Owes EGP 60".
- **Seen:** only 101.

**5. A number that looks just like another's is accepted.**
- **Input:** under Add one apartment, enter "101" with an invisible right-to-left mark (U+200F) before it, as text that's pasted from an Arabic message may have.
- **Right:** it's refused as already there, like "101 " and "١٠١", since one home would be charged twice.
- **Seen:** the building has two apartments that read 101. The server also takes U+200B or U+061C after a number, and U+200F alone as a number.

### For the owner to decide
I saw each of these. They follow README.md or NOTES.md, or look deliberate, but could hurt someone.
- **Moving a payment can change what a third apartment is due, and moving it back doesn't undo that.** G1 pays 400, 101 pays 300, 201 pays 300 and 301 pays 200, so G1 is due 150 and 101 is due 50. Move G1's 400 to 301 and back. G1 is now due 200, as surplus, and 101 is due nothing until more comes in. The form foretells none of this.
- **A bounced payment erases a true repayment.** 101 pays 1,000, 301 pays 400, and 101 is handed 400. To void 301's payment, that repayment has to be voided. The cash to hold is then 1,000 with 600 in the box, and 101 is shown waiting for the 400 that it has had.
- **The totals can name who hasn't paid.** Once G1, 101 and 301 have paid their shares, G1 sees 300 needed, and could work out that 201 is the one.
- **A moved note can name a neighbor.** A payment with the note "From Mona, 301" was moved to G1, whose resident then read it. The form does show the note first.
- **A correction has no tie to what was voided.** After a void of 1 pound for G1 on a funded repair, 100,000 from 201 was taken as a correction, and became 99,700 of extra.
- **A lapsed offer comes back unasked.** G1 offers 300, neighbors fund the repair, and one of their payments is voided. G1 is offering 300 again.
- **A reminder can still go to a stranger.** An owner abroad whose phone is saved as "0121 234 5678" (Birmingham) gets a link to an Egyptian mobile. "138 0013 8000" (China) gets one to +1 380, and "+971501234567 x2" gets an extra digit.

## 2027-01-09, a second review, of 62ceca8
The code is the same as above, so those five bugs stand. I looked where that review didn't.

### What I tried
- **Old data:** I built four earlier releases, and opened their data with today's, both directly and a release at a time, after a clean stop or `kill -9`. In 100 drawn histories, with 18,000 changes, no upgrade altered a figure or a receipt.
- **The built server:** each saved file cut short, emptied, altered or removed, and a second server on the same folder. It either had every payment or refused to start. Also two treasurers demoting each other at once, 300 times, and a mail relay that refuses, defers, hangs or is down across a restart. None of this found a fault.
- **The page, in scenes:** invitations, joining and mailed links; changing language partway; losing an apartment, an account or a repair with its screen open; entering a repair through lost replies, and editing one while money arrives; odd names; sorting, searching and reminders; 500 apartments; and pictures from 340 to 1,024 pixels wide. I also did what the refusal of a void advises.
- **Not tried:** `stet release`, `stet deploy docker` and out/backup.

Each case below starts afresh with G1, 101, 201 and 301, and an elevator repair of 1,000, unless it says otherwise.

### Bugs, worst first

**6. Recording a neighbor's money in place of a bounced payment, as the refusal advises, makes it surplus.**
- **Input A:** G1 pays 100, 101 pays 900, and the contractor is paid 1,000. 101's payment bounces. Voiding it is refused with "Record his refund, or the money that replaces this, first." 201 and 301 make it up with 450 each, so record those, and void it again.
- **Input B:** the same, but the contractor has had 400, and 201 pays the whole 900.
- **Right:** doing what the refusal says lets the void through, with the repair funded and nothing to hand back. 1,000 has really been paid toward a price of 1,000.
- **Seen in A:** the void is refused again, in the same words. The cash to hold is 900 with nothing in the box. To hand back lists 150 for 201 and 50 for 301, as surplus, and 700 for 101, whose payment bounced.
- **Seen in B:** the void is taken, and the repair goes back to collecting. 201's screen says both "EGP 600 still needed" and that 600 of its money is due straight back, since "The repair didn't need it".
- Each step follows NOTES.md, so it may be the advice that's wrong. The money can't be marked as a correction, since nothing has been voided yet. There's a way out of A that nothing points to: void both new payments, record them again as corrections, and then void 101's.

**7. Changing the language on an invitation's page loses the invitation.**
- **Input:** invite Amr. He opens the mailed link, presses "العربية", types a password, and presses the button that sets it.
- **Right:** his password is set. The link is unused and minutes old, and the mail is in English only, so an Arabic reader is likely to do this.
- **Seen:** he's told, in Arabic, "This link has been used or has expired." The address has changed from /reset#CODE to /reset?lang=ar. Asking for a new link straight away mailed nothing, since only one goes out every ten minutes. The first link still works if he opens it again, but he has just been told that it doesn't.
- It's the same for a forgotten password's link, going from Arabic to English.

**8. After a price is lowered, residents are told that they covered for neighbors, when nobody did.**
- **Input:** all four pay exactly their shares. Revise the price to 800, and open the repair as 101.
- **Right:** 40 is coming back because the price fell. Nobody was late or covered for anyone.
- **Seen:** the amounts are right. But 101 reads "You covered EGP 40 for your neighbors", and everyone reads "Neighbors covered EGP 200 for others. Late payments have made up EGP 200 of it."

**9. A total of a million or more doesn't fit on a small tablet.**
- **Input:** 48 apartments, on floors 0 to 11, share a repair of 1,850,000. Open Unpaid in a window 580 to 640 pixels wide.
- **Right:** each total can be read by itself.
- **Seen:** Unpaid shares overflows its column. At 600 pixels, a seven-digit total ran into the next, as "EGP 1,953,230EGP 50,000". Under My account, the last digit of "EGP 1,739,230" was partly off the screen.

### For the owner to decide
I saw each of these. They follow README.md or NOTES.md, or look deliberate, but could hurt someone.
- **Revising the price by one pound can shift repayments to whoever collected first.** G1 pays 400, 101 pays 300, 201 pays 300 and 301 pays 200. G1 is handed its 150, and 101 hasn't collected its 50. Revise the price to 1,001. G1 is now due 29 more, and 101 only 19. Revising back doesn't undo it. If 301 never pays the rest, G1 has had 60% of its extra and 101 has had 20%, though SPEC.md says "in proportion".
- **An offer isn't cut down as neighbors pay.** G1 offers 900, and 201 and 301 pay their shares. G1 still reads "You've offered EGP 900 extra" with 300 needed in all. If it sends its share and its offer, 700 is surplus.
- **A latecomer isn't told that they're overdue once neighbors have covered.** The date to pay by leaves the repair's screen as soon as it's funded. Only the treasurer's Unpaid list says Overdue.
- **"Paid for and fixed" is shown while the contractor has had nothing,** above "Left to pay him EGP 1,000".
- **The wrong kind of work can't be put right once anyone has paid,** short of voiding every payment. Elevator is the form's default, so a water pump may stay divided by floor. The refusal points to revising the price, which keeps the kind.
- **A price can change with no revision to show for it.** 101 pays 200, the price is revised to 1,200, the payment is voided, and the price is edited to 5,000. Residents see 5,000, and a list of revisions that ends at 1,200.
- **Choose apartments can give back one that was just taken away.** Hoda has it open for Amr while Sami takes 201 from him. Her Save is stopped with "Please check it and try again", but the dialog doesn't show what changed. Her second Save lets Amr see 201's account again.
- **An invitation that the mail relay refuses still shows as Invited.** Only the server's log says that it wasn't sent.
