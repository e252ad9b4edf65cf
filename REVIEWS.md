# Reviews

## 2027-01-07, at 0f6e36b
**No bug found.** All of this was tried over HTTP, on Postgres:
- About 1,900 random histories of backdated bookings, sheets, late returns, corrections, releases, transfers and charges. After each step, the shortages, surpluses and charges were checked against a separate tally of the sheets. Recording a false sighting of an item and then removing it left the same pieces missing, swapped and recovered.
- Offsets by strangers, with a repeated key, 300 from 16 callers, and racing confirmations and corrections. The server was also killed among 100 offsets, restarted, and sent them all again. Each settled both transfers or neither, and once.
- 600 unrelated shoots from 48 callers, odd names, serial numbers, dates, counts and keys, paging, and README.md's example.
- Sheets of 1,000 items, and a shoot with 20,000 missing batteries.

### For the owner to decide
README.md or NOTES.md allows each of these, but each could hurt a user. All were seen, and the worst is first. Each kit goes out with 4 batteries, unless it has a lens.

1. **A crew can be charged for a battery that support released from the same shoot.** One crew has Bo's and Cy's kits. Bo's comes back with 5, Ann's goes out, and Cy's comes back with 4. Support may now release Bo's spare, though Ann's kit is out and Cy's links it to his. Hers comes back with 3. That's `lost`, and a charge is offered and agreed, though 12 went out and 12 came back. Without the release it's `swapped`. The same happens if Ann's rental overlapped Bo's and is only booked after the release. SPEC.md says that such a piece is never charged. Should a release give way to a return, as it does to a correction?
2. **A late return of a lens that's already home hides the next crew's loss.** Ann confirms her lens's transfer, and lends it to a second crew. She then records it as a late return on the first booking too, which is accepted. The second crew returns nothing, yet the lens is `recovered` at once, so it's not on support's list, and a charge gets `settled`. Support can undo that by a correction, if someone notices. README.md warns of this only for batteries.
3. **One battery can settle two shortages.** Ann is 2 short: one is in Bo's return, and the crew has paid for the other. She confirms the transfer, and then records that battery as a late return. Both are `recovered`, and the charge is `reversed`.
4. **Any lender can reverse a stranger's agreed charge by a serial number.** The crew has paid for Ann's lens. Cy, who never dealt with them, puts its number on a late return, and the charge is `reversed`. Support's correction makes the lens `lost` again, but the crew has to agree afresh.
5. **A crew can hold up or avoid a charge by backdating a booking.** After losing Ann's battery, it books Cy's kit from 400 days ago. The battery is `waiting` until Cy or support cancels that, which Ann can't do. A rental that's backdated like that also joins the crew's past shoots, so an old unclaimed spare cancels its loss.
6. **A lender can be asked for a lens that they've passed on.** Ann's booking starts, her lens turns up in Bo's return from another crew, and her handover is then recorded. If it had really reached her and her crew loses it, it's `swapped`, and Bo is told to hand it over.
7. **An item that two lenders were short of is stuck.** Cy confirms a lens's transfer from Bo, and Ann's late handover has it too. Hers stays `lost` and can't be charged, and Cy can't lend it (`item_missing`).
8. **An offset is final, even if it rested on a miscount.** Correcting the return gets `already_delivered`. A body is ignored, so support can send `{"against_id":1}` and get 200 with another transfer offset.
9. **Different models can have the same name.** "XLR 15m" is refused as `name_taken` once "XLR 1-5m" is in the catalog, so a lender may record one as the other.

### Slow, but only at sizes that a user is unlikely to reach
- A return in a shoot of 3,000 rentals of two kits, each a battery short, takes 1 to 2.4 s. With 50,000 it gets 503 after 30 s. Those rentals were added by SQL.
- A handover of 1,000 items takes 0.3 s longer for each earlier rental on which they all came back late. That's 5.6 s after 18.
