# Notes

## Rules that must always hold
A sheet, a handover or a return here is that sheet as corrected. A transfer that was offset counts as confirmed, for every purpose.

1. A piece found in another lender's return is never charged as lost.
2. A serial-numbered item is settled only by that same item, or by a payment that the crew agreed to.
3. Each surplus accessory cancels at most one shortage, even after it was released.
4. Every piece that went out and didn't come back is listed as short, and no other is, apart from `voided` shortages.
5. Nobody is charged twice for one piece, or while a kit that it could be in is still out. A piece waits only for rentals that had begun by its own return.
6. Lenders and crews see and change only their own rentals.
7. An item that's in another lender's return, made during its rental, is never charged as lost, however late its handover is recorded. But a loss can be charged if the item's own lender had it back, by a return or a transfer, before the handover was recorded.
8. A sighting of a serial-numbered item from before a rental began never explains a loss in that rental. Counted pieces follow rule 11.
9. A piece that turns up reverses its charge, and goes back to its lender.
10. A crew is never charged for a piece that a lender recorded and then lost. That lender owes it, and it stays on support's list until its owner confirms that it arrived, or support offsets its transfer or corrects the sheet.
11. Counted pieces are compared within a shoot, which is one crew's rentals that overlap directly or through others. A serial number is looked for in every return, whoever the crew was.
12. The service moves no money. It records what a lender asked and the crew agreed, for the marketplace to collect or refund.
13. While a counted piece is on its way to a lender, their late return of that model in that shoot settles nothing, unless they say that it's another piece. The same goes for a correction that adds one to their return.
14. Releasing a serial-numbered item never lets a crew be charged for it, where they otherwise couldn't be.
15. No crew stays charged for a piece that the corrected sheets show never went out, came back, or is in another lender's return.
16. A correction never undoes a confirmed transfer, and never hides what was first written: the sheets and their corrections always show it.
17. A release never lets a crew be charged for a piece that the released one would have canceled.
18. An offset settles both of its transfers or neither, and no transfer is settled twice, even when requests race. The two are of one counted model, and go opposite ways between the same two lenders.
19. An offset changes no other shortage or surplus, and no charge. Nothing is offset unless support asks.
20. Recording an item again on a booking that has already got it back never settles another rental's loss.
21. No charge for a counted piece is reversed ahead of a dearer one for that model on the same booking.

## Other rules that a user would notice
- A rental lasts from its booked start, or its handover if that was earlier, until its return is recorded.
- A missing piece waits for each of the crew's rentals that had begun when its own return was recorded, until that's returned or canceled. That includes one whose handover was never recorded.
- A crew can cancel a booking only before it starts. A booking may start in the past, for late paperwork.
- A kit has one booking at a time, and can't go out until its last return is recorded.
- A model's name is unique apart from case, invisible characters, and spaces and dashes of any kind. Pieces of different models never cancel each other, so lenders should search the catalog before adding to it.
- Only a serial number's letters and digits count, in any case. It's ASCII, of up to 64 characters.
- An item can't be handed over while it's out, or is missing from a return, even if it was paid for.
- A serial number on any lender's return or late return says where that item is now. An earlier surplus of it becomes `seen_elsewhere`, and its transfer follows it.
- A handover says where an item was when its rental began. An unclaimed surplus of it stays `unclaimed` if it's another lender's and its sheet was recorded after that moment, whoever the crew was. Otherwise it becomes `seen_elsewhere`.
- An item that two lenders were both short of stays `lost` for the one who didn't get it, and can't be charged. Whose it is must be settled by people.
- Only counted pieces are offset, since a serial-numbered item is settled only by that same item or a payment.
- A serial number and an offset are the only ways in which a stranger's sheet changes someone's rental. A crew sees its own shortage's `offset_at`, but not what it was set against.
- Support may always correct a sheet, and its lender only until the kit's return. A removed piece was never on the sheet, and an added one counts from when the sheet was first recorded.
- After a correction, the shortages and surpluses that the sheets still give keep their ids, and the rest are `voided` for good. A shortage whose surplus is voided is missing again, and its old charges don't revive.
- A booking's counted shortages are voided in the order `lost` or `waiting`, `payment_asked`, `paid`, `swapped`, `recovered`, and its surpluses in the order `released`, `unclaimed`, `owed`, `delivered`. Those of confirmed transfers come last, the dearest `paid` one goes first, and among equals the newest does.
- A corrected item's shortages, surpluses and transfer become what they'd have been if its sheets had been right at first, except that a confirmed transfer stands. So a `recovered` item can be `swapped` again, if a sighting is added between its lender's and its kit's return.
- An item that's added to a handover is found in any return that was recorded after that handover, even its own lender's late paperwork.
- Adding an item to a handover can leave it on two rentals that overlapped. A later correction that would have both of them owe it gets `moved_on`, for rule 5.
- An item can't be added to the handover of a booking that gave it, by a confirmed transfer, to a rental that already had it. That gets `already_delivered`.
- A line that a correction adds is shown apart, with the correction's maker and the sheet's time. A counted piece is removed from the newest of its lines first.
- A voided shortage can't be charged or confirmed, and the refusal's code is `settled`.
- A surplus goes first to its own lender's shortages, which are then recovered at once. A late return settles its own booking's before their others. Otherwise it goes to a piece that isn't paid for, then to the kit that's needed soonest, then to the oldest shortage.
- If that gives a surplus to one of a booking's `paid` shortages, their dearest of that model takes it, and among equal prices the order above stands. Prices are never compared between bookings. For a later surplus, the shortages that are left go by their own ages and stand-ins.
- A counted piece's transfer stands until it's confirmed or offset, or a correction voids either end, since the piece may be on its way. If the crew carries it over, the owner confirms the transfer, and doesn't record a late return.
- For rule 13, a rental that has begun links others into one shoot even before it's back or its handover is recorded, unless it's canceled. One that's only booked after a late return was accepted doesn't undo that.
- A late return or a correction that's refused doesn't use up its key.
- Support can't release a surplus while an overlapping rental, or that very item, is still out.
- A counted shortage that no `unclaimed` surplus cancels is canceled by a `released` one of its model in its shoot: its own lender's first, and then the oldest. That's so even if the rentals were only booked or linked after the release. The surplus keeps its id, and from then on is like any other.
- A shortage that an earlier build left beside a released surplus keeps its status until its shoot's next return, late return or correction. Meanwhile an offer or an agreement gets `was_found` if the shoot would have more charges for that model than its sheets lack.
- Every other released surplus stays `released`, unless it's voided. If its item turns out to be a lender's, it gets a second one, which is `owed`.
- Rule 7 holds when a crew agrees too, so an older offer for such an item can only be declined or withdrawn. A shortage that an earlier build listed as `lost` keeps that status, and one that's `paid` stays paid.
- A charge is for one piece, in cents of the marketplace's one currency. A charge of 0 waives it.
- A booking is upcoming until it's handed over, canceled or past its end. It's incomplete if an earlier rental of its kit has an unresolved piece with no stand-in. A lender is expected to replace a piece that's paid for.
- Only an offset refuses a body. The other writes that take none ignore one, so a crew that agrees with `{"cents":5000}` agrees to the price that was offered.
- Accounts have no quotas.
