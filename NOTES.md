# Notes

## Rules that must always hold
README.md explains the terms. A sheet here is that sheet as corrected, and a transfer that was offset counts as confirmed.

1. A piece found in another lender's return is never charged as lost, however late its handover is recorded, and whatever support has released. For an item, that's a return made during its rental, unless its own lender had it back, by a return or a transfer, before the handover was recorded.
2. An item is settled only by that same item, or by a payment that the crew agreed to.
3. A piece that comes back is counted once. Each surplus cancels at most one shortage, even after a release. Recording an item again on a booking that has it back never settles another rental's loss. While a counted piece is on its way to a lender, adding that model to their returns in that shoot settles nothing, unless they say that it's another piece.
4. Every piece that went out and didn't come back is listed as short, and no other is, apart from `voided` shortages.
5. Nobody is charged twice for one piece, or while a kit that it could be in is still out. A piece waits only for rentals that had begun by its own return.
6. Counted pieces are compared within a shoot. An item is looked for in every return, whoever the crew was, but a sighting from before a rental began never explains a loss in it.
7. No crew stays charged for a piece that turns up, or that the sheets show never went out. One that turns up goes back to its lender. No charge for a counted piece is reversed ahead of a dearer one for that model on the same booking.
8. A crew is never charged for a piece that a lender recorded and then lost. That lender owes it, and it stays on support's list until its transfer is confirmed or support corrects the sheet.
9. A correction never undoes a confirmed transfer, and never hides what was first written.
10. An offset settles both of its transfers or neither, and changes nothing else. The two are of one counted model, and go opposite ways between the same two lenders. Nothing is offset unless support asks, and no transfer is settled twice, even when requests race.
11. Lenders and crews see and change only their own rentals.
12. The service moves no money. It records what a lender asked and the crew agreed, for the marketplace to collect or refund.

## Other rules that a user would notice

### Bookings and sheets
- A rental lasts from its booked start, or its handover if that was earlier, until its return is recorded. A shortage waits for it even if its handover was never recorded, unless it's canceled.
- A booking may start in the past, for late paperwork. A crew can cancel one only before it starts.
- A kit's unreturned bookings can't overlap, and it can't go out until its last return is recorded.
- A booking is upcoming until it's handed over, canceled or past its end. It's incomplete if an earlier rental of its kit has an unresolved piece with no stand-in. A lender is expected to replace a piece that's paid for.
- A model's name is unique apart from case, invisible characters, spaces and dashes. Different models never cancel each other.
- Only a serial number's letters and digits count, in any case. It's ASCII, of up to 64 characters.
- A sheet's count or serial number that's out of bounds gets 400 before the booking is looked at, with a `field` such as `lines[0].count`. A line's other faults come after `wrong_status`, with a `field` such as `lines[0]`.
- An item can't be handed over while it's out, or is missing from a return, even if it was paid for.

### Where an item is
- Any return or late return says where its items are now. An earlier surplus of one becomes `seen_elsewhere`, and its transfer follows it.
- A handover says where its items were when the rental began. An unclaimed surplus of one becomes `seen_elsewhere`, unless another lender recorded it after that moment. That favors the crew: if the item did go out again and they lose it, they can't be charged, and that lender is asked for it.
- If an item's last return was another lender's, during its rental, it becomes their surplus when its own kit comes back without it. That's so even if they had lent it out too, or support has released it. But if a third lender has confirmed a transfer of it from there, it stays `lost`, a charge gets `was_found`, and people have to settle whose it is.

### Who gets a surplus
- It goes first to its own lender's shortages, which are then recovered at once, and a late return settles its own booking's before their others. Otherwise it goes to a piece that isn't paid for, then to the kit that's needed soonest, then to the oldest shortage.
- If that picks one of a booking's `paid` shortages, their dearest of that model takes it, and equal prices keep that order. Prices are never compared between bookings. For a later surplus, those that are left go by their own ages and stand-ins.
- A counted piece's transfer stands until it's confirmed, or a correction voids either end.
- Support can't release a surplus while an overlapping rental, or that very item, is still out.
- A counted shortage that no `unclaimed` surplus cancels takes a `released` one in its shoot, even if the rentals were booked or linked after the release. Its own lender's goes first, and then the oldest. That surplus keeps its id, and is then like any other. So if a released battery was given back to the crew, support should remove it from its return.
- A released item that turns out to be a lender's stays `released`, and gets a second surplus.

### Late returns
- An item gets `already_returned` if it's on one of the booking's returns, or its shortage there is `recovered`. The `field` is the first such line.
- A counted model gets `transfer_open` if the booking's lender has a `swapped` shortage of it in that shoot, whoever sends the sheet. Every other refusal comes first. Here a rental that has begun links others into one shoot before it's back, unless it's canceled. One that's booked later doesn't undo an accepted sheet.
- The service can't notice a battery that's confirmed and then recorded again, or that came by a transfer and is put on another kit's return. It can settle a second shortage.
- A late return or a correction that's refused changes nothing, and doesn't use up its key.

### Charges and offsets
- A charge is for one piece, in cents of the marketplace's one currency. A charge of 0 waives it.
- Rule 1 is checked when a crew agrees too. A shortage that an earlier build left `lost` beside a sighting or a release keeps its status, but an offer or an agreement that would break the rule gets `was_found`. A counted one is paired at its shoot's next return, late return or correction.
- A voided shortage can't be charged or confirmed, and gets `settled`.
- An offset takes the open transfer with the lowest id that will do, in any shoot. Both shortages are then `recovered` and show an `offset_at`, and their surpluses are `delivered`.
- Offsetting a shortage that isn't `swapped` gets the 409 that confirming it would. Otherwise it gets `no_offset` if no transfer will do, as is always so for an item. Debts that go round three lenders are left alone.
- An offset gets 400 for any body but none or `{}`. The other writes that take no body ignore one, so agreeing with `{"cents":5000}` agrees to the price that was offered.

### Corrections
- A removed piece was never on the sheet, and a counted one comes off its newest line first. An added piece counts from when the sheet was first recorded, and its line shows that time and the correction's maker.
- The shortages and surpluses that the sheets still give keep their ids, and the rest are `voided` for good. A voided shortage's surplus can cancel another. A shortage whose surplus is voided is missing again, and its old charges don't revive.
- A booking's counted shortages are voided in the order `lost` or `waiting`, `payment_asked`, `paid`, `swapped`, `recovered`, and its surpluses in the order `released`, `unclaimed`, `owed`, `delivered`. Those of confirmed transfers come last, the dearest `paid` one goes first, and among equals the newest does.
- An item's shortages, surpluses and transfer become what they'd have been if its sheets had been right at first, except that a confirmed transfer stands. So a `recovered` item can be `swapped` again.
- An item that's added to a handover is found in any return that was recorded after that handover, even its own lender's late paperwork. So record a kit's return before lending its items again.
- If a booking returned an item, even late, handovers after that return never stop it being added to that booking's handover. That can leave it on two rentals that overlapped.
- After a correction's form, sender and key, these are checked in turn. The `field` names a line that's at fault, as in `add[0]`.

| Answer | Why |
|-|-|
| 409 `wrong_status` | That sheet isn't recorded. |
| 400 | The reason is blank or over 1,000 bytes, there are no lines, a line is bad, a piece is in both lists, or it adds to `late_return`. |
| 409 `not_on_sheet` | It removes more than the sheet has. |
| 400 | The sheet would have an item twice, be too large, or be an empty handover. |
| 409 `item_out`, `item_missing` | An item that's added to a handover is out or missing now. |
| 409 `already_returned` | An item that's added to a return is on one of the booking's late returns. |
| 409 `moved_on` | Another booking's handover has had the item since that sheet was recorded, or since an item that's added to a return came home in its lender's other kit. Or the item would be out or missing on two bookings at once. |
| 409 `already_delivered` | It would void either end of a confirmed transfer, or add an item to the handover of a booking that gave it, by one, to a rental that already had it. |
| 409 `transfer_open` | It adds a counted piece to a return where a late return would be refused, and doesn't say `besides_transfers`. |

### Sharing the service
- A serial number and an offset are the only ways in which a stranger's sheet changes someone's rental. A crew sees its shortage's `offset_at`, but not what it was set against.
- Outsiders can tell some things. Ids count everyone's rows, a refused booking shows that a kit is taken, and a refused handover or correction shows that a serial number is out, is missing or has been lent since.
- A large write that keeps conflicting with others is tried alone, and they wait up to 10 s for it. They're paused for at most a fifth of the time, so a second large one takes longer. One that needs over 10 s can get 503 until the others stop.
- Accounts have no quotas.
