# Reviews

## 2027-01-07, at 9fa4d2b (second review)
**One bug, which only very large kits meet.** No wrong charge or lost data was found. This looked where the review below didn't, over HTTP, on Postgres:
- Large sheets and corrections while unrelated lenders go on working.
- About 800 random histories of two lenses, where one was left off a handover or a return, or wrongly put on it, and later corrected. The two then fared alike, through more sheets, releases and transfers.
- 1,500 random histories with reused kits, stand-ins, cancellations and repeated corrections. Support's unresolved pieces, with their `held_by`, `waiting_for` and `needed_at`, matched the bookings and transfers.
- The database's connections cut 46 times among 800 returns, late returns and corrections, each retried with its key. Each was recorded once.
- Replaced tokens, keys shared by callers or routes, and paging incomplete bookings one at a time through dates up to the year 10000.
- The lists, sheets and charges in a marketplace of 760,000 bookings, most of them added by SQL.

### Bug: a large correction fails for minutes while unrelated sheets are being recorded
**Input.** Ann has lent 1,000 lenses five times, and had them all back. A crew now rents from her and Bo. Her handover lists 1,000 wrong serial numbers, and her return is empty. His return has her real lenses. Support sends one correction of her handover, which removes the wrong 1,000 and adds the right ones.

Meanwhile two other lenders record one small sheet a second, for other crews. Each of their shoots is newly booked, and has two handovers and two returns, with one lens and one battery swapped.

**Right answer.** 200, within seconds. README.md says that replacing all 1,000 items on a sheet takes 4 to 8 s, and only warns of splitting a correction at 300,000 batteries. The other sheets share no lender, crew, kit or serial number with it.

**What it did.** It answered 503 "it can't be done now" eight times in a row, after 13 to 16 s each. The ninth try worked, two minutes after the first. That database was made over HTTP alone.

It varies from run to run. Without the five earlier rentals:
- In a small database, 1,000 items worked at the first try in four runs of five.
- Among 760,000 bookings, they failed all 10 tries, over 172 s. Once the other lenders stopped, the same request took 5 s. There, 700 items failed three times, and 500 worked at once.

A failed try changes nothing, and the other lenders' sheets were all accepted.

### For the owner to decide
These add to the list below. The rules allow each, but each could hurt a user. All were seen.

1. **A battery that turns up can refund nothing.** Ann is 2 short. She waives the first with a charge of 0, and the crew pays 9,000 for the second. They then bring one back. The waiver is `reversed`, since it's the older shortage, and they still pay 9,000. Should the dearest charge be reversed first?
2. **An agreed price can't be put right.** If Ann asks 900,000 for 9,000 and the crew agrees, neither she nor support can withdraw it. Only a sheet or a correction that says the piece isn't lost undoes it.
3. **A stranger's sheet can ground a lens.** Bo's handover has the number of Ann's lens by mistake, and his return doesn't. Her handover of it gets `item_missing`, which tells her to record that it's back. If she puts it on a return, she's told to hand her own lens to Bo.
4. **Support's lists miss two bookings that may go out incomplete.** In one, Ann's kit is overdue, her lens is already in Bo's return, and the kit is booked for tomorrow. The lens is only an `unclaimed` surplus until her return is recorded. In the other, her lens came back in her other kit's bag. It's `recovered`, and nothing tells her to move it.
5. **A kit can be booked again for the dates of a finished rental,** even by another crew. NOTES.md's "one booking at a time" only covers bookings that aren't returned.
6. **A filter that a list doesn't have is ignored.** `GET /charges?state=agreed`, a slip for `status`, also gives the reversed charges. `GET /shortages?status=lost` gives every shortage.

### Slow, but only in a large marketplace
- Support's first page of `GET /transfers` takes 0.1 s among 125,000 bookings, up to 1.5 s among 325,000, and 4 to 5 s among 760,000. A lender's takes 0.01 s.

## 2027-01-07, at 0f6e36b
**No bug found.** All of this was tried over HTTP, on Postgres:
- About 1,900 random histories of backdated bookings, sheets, late returns, corrections, releases, transfers and charges. After each step, the shortages, surpluses and charges were checked against a separate tally of the sheets. Recording a false sighting of an item and then removing it left the same pieces missing, swapped and recovered.
- Offsets by strangers, with a repeated key, 300 from 16 callers, and racing confirmations and corrections. The server was also killed among 100 offsets, restarted, and sent them all again. Each settled both transfers or neither, and once.
- 600 unrelated shoots from 48 callers, odd names, serial numbers, dates, counts and keys, paging, and README.md's example.
- Sheets of 1,000 items, and a shoot with 20,000 missing batteries.

### For the owner to decide
README.md or NOTES.md allows each of these, but each could hurt a user. All were seen, and the worst is first. Each kit goes out with 4 batteries, unless it has a lens.

1. **A crew can be charged for a battery that support released from the same shoot.** One crew has Bo's and Cy's kits. Bo's comes back with 5, Ann's goes out, and Cy's comes back with 4. Support may now release Bo's spare, though Ann's kit is out and Cy's links it to his. Hers comes back with 3. That's `lost`, and a charge is offered and agreed, though 12 went out and 12 came back. Without the release it's `swapped`. The same happens if Ann's rental overlapped Bo's and is only booked after the release. SPEC.md says that such a piece is never charged. Should a release give way to a return, as it does to a correction?
2. **A late return of a lens that's already home hides the next crew's loss.** Ann confirms her lens's transfer, and lends it to a second crew. She then records it as a late return on the first booking too, which is accepted. The second crew returns nothing, yet the lens is `recovered` at once, so it's not on support's list, and a charge gets `settled`. Support can undo that by a correction, if someone notices. README.md warns of this only for batteries.
3. **One battery can settle two shortages.** Ann is 2 short: one is in Bo's return, and the crew has paid for the other. She confirms the transfer, and then records that battery as a late return. Both are `recovered`, and the charge is `reversed`.
4. **Any lender can reverse a stranger's agreed charge by a serial number.** The crew has paid for Ann's lens. Cy, who never dealt with them, puts its number on a late return, and the charge is `reversed`. Support's correction makes the lens `lost` again, but the crew has to agree afresh.
5. **A crew can hold up or avoid a charge by backdating a booking.** After losing Ann's battery, it books Cy's kit from 400 days ago. The battery is `waiting` until Cy or support cancels that, which Ann can't do. A rental that's backdated like that also joins the crew's past shoots, so an old unclaimed spare cancels its loss.
6. **A lender can be asked for a lens that they've passed on.** Ann's booking starts, her lens turns up in Bo's return from another crew, and her handover is then recorded. If it had really reached her and her crew loses it, it's `swapped`, and Bo is told to hand it over.
7. **An item that two lenders were short of is stuck.** Cy confirms a lens's transfer from Bo, and Ann's late handover has it too. Hers stays `lost` and can't be charged, and Cy can't lend it (`item_missing`).
8. **An offset is final, even if it rested on a miscount.** Correcting the return gets `already_delivered`. A body is ignored, so support can send `{"against_id":1}` and get 200 with another transfer offset.
9. **Different models can have the same name.** "XLR 15m" is refused as `name_taken` once "XLR 1-5m" is in the catalog, so a lender may record one as the other.

### Slow, but only at sizes that a user is unlikely to reach
- A return in a shoot of 3,000 rentals of two kits, each a battery short, takes 1 to 2.4 s. With 50,000 it gets 503 after 30 s. Those rentals were added by SQL.
- A handover of 1,000 items takes 0.3 s longer for each earlier rental on which they all came back late. That's 5.6 s after 18.
