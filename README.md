# Camera Kit Returns

An HTTP service on Postgres that checks returned camera kits piece by piece. It compares the sheets of a crew's overlapping rentals, tells swaps from losses, and proposes which lender should hand what to whom. Support sees the unresolved pieces, and the upcoming bookings that will be incomplete without them.

## Running it
It needs Postgres 14 or later. `stet build` writes the server to tmp/main.

    export ADMIN_TOKEN=$(openssl rand -hex 16)
    kit/bin/with-database tmp/main &

That serves http://127.0.0.1:8080 on a development database. In production, run the program by itself, and set `DATABASE_URL`, `ADMIN_TOKEN`, and as needed `HOST`, `PORT` and `HOSTS`. Several copies can share a database. A build from before corrections won't start on a database that has their migrations, and should be stopped before the first correction is made. A build from before a release gave way to a return should be stopped too, since it lists swapped batteries as lost.

Here a crew returns Ann's lens and one of her batteries in Bo's bag:

    get()  { curl -s "127.0.0.1:8080$2" -H "Authorization: Bearer $1"; echo; }
    post() { curl -s "127.0.0.1:8080$2" -H "Authorization: Bearer $1" --json "$3"; echo; }
    account() { post $ADMIN_TOKEN /accounts "{\"name\":\"$1\",\"role\":\"$2\"}" | cut -d'"' -f6; }
    ANN=$(account Ann lender) BO=$(account Bo lender) CREW=$(account Crew crew)

    post $ANN /models '{"name":"Sony NP-F970","tracking":"count"}'
    post $ANN /models '{"name":"Sigma 35mm","tracking":"serial"}'
    post $ANN /kits '{"name":"FX6"}'
    post $BO /kits '{"name":"Monitor"}'
    post $CREW /bookings '{"kit_id":1,"starts_at":"2030-03-01T09:00:00Z","ends_at":"2030-03-03T09:00:00Z"}'
    post $CREW /bookings '{"kit_id":2,"starts_at":"2030-03-01T09:00:00Z","ends_at":"2030-03-03T09:00:00Z"}'
    post $CREW /bookings '{"kit_id":1,"starts_at":"2030-03-05T09:00:00Z","ends_at":"2030-03-07T09:00:00Z"}'

    post $ANN /bookings/1/handover '{"lines":[{"model_id":1,"count":4},{"model_id":2,"serial":"S-100"}]}'
    post $BO /bookings/2/handover '{"lines":[{"model_id":1,"count":2}]}'
    post $ANN /bookings/1/return '{"lines":[{"model_id":1,"count":2}]}'
    post $BO /bookings/2/return '{"lines":[{"model_id":1,"count":3},{"model_id":2,"serial":"S-100"}]}'

    get $BO /transfers                               # Bo is to hand Ann a battery and the lens.
    get $ADMIN_TOKEN /support/incomplete-bookings    # Booking 3 lacks three pieces.
    post $ANN /transfers/1/confirm '{}'
    post $ANN /transfers/3/confirm '{"serial":"S-100"}'
    post $ANN /shortages/2/charges '{"cents":9000}'  # The other battery is lost.
    post $CREW /charges/1/agree ''
    get $ADMIN_TOKEN /support/unresolved-pieces      # None are left.

## Routes
Each takes a bearer token. Lenders and crews see their own rentals, and support sees them all. A list has `items`, and a `next` to send back as `?after=`. A write that's repeated with the same `Idempotency-Key` header within a day is done once. A late return's or a correction's key is kept for good, and a later repeat gets 409 `already_done`.

| Route | Who | What |
|-|-|-|
| `POST /accounts` | support | Adds a `crew`, `lender` or `support` account, and shows its token once |
| `POST /accounts/:id/token` | support | Replaces a token |
| `GET /accounts` | anyone | Their own account, or for support all of them |
| `POST /models` | lender, support | Adds to the shared catalog, with `tracking` by `serial` or `count` |
| `GET /models?name=` | anyone | Searches the catalog |
| `POST /kits`, `GET /kits` | lender, anyone | A crew sees every lender's kits |
| `POST /bookings` | crew | Books a kit |
| `GET /bookings?status=` | anyone | `booked`, `out`, `returned` or `canceled` |
| `POST /bookings/:id/cancel` | anyone | Before the handover |
| `POST /bookings/:id/handover`, `…/return` | lender, support | Records a sheet of up to 1,000 pieces |
| `POST /bookings/:id/late-returns` | lender, support | Records pieces that came afterward. It needs an `Idempotency-Key`, and may need `besides_transfers` (below) |
| `POST /bookings/:id/corrections` | support, or the lender until the return | Corrects a sheet (below). It needs an `Idempotency-Key` |
| `GET /bookings/:id/corrections` | anyone | Oldest first, each with its `sheet`, `remove`, `add`, `reason`, `recorded_by` and `recorded_at` |
| `GET /bookings/:id/sheets` | anyone | The lines of its sheets, as corrected |
| `GET /shortages?booking_id=` | anyone | One for each piece that didn't come back |
| `PUT /shortages/:id/stand-in` | lender | `{"has_stand_in":true}` says that a spare makes the kit complete |
| `GET /surpluses?booking_id=&status=` | anyone | One for each piece that hadn't gone out with that kit, or turns out to be another lender's |
| `POST /surpluses/:id/release` | support | Closes an `unclaimed` one that's no lender's. A serial number's sighting still counts, and a counted piece gives way to a shortage (below) |
| `GET /transfers` | lender, support | Who should hand what to whom |
| `POST /transfers/:id/confirm` | the lender who was short | Says that it arrived, with its `serial` if it has one |
| `POST /transfers/:id/offset` | support | Settles it against a transfer that goes the other way, whose id is the answer's `against_id` (below) |
| `POST /shortages/:id/charges` | lender | Asks a price in `cents` for a lost piece |
| `POST /charges/:id/agree`, `…/decline` | crew | Answers that |
| `POST /charges/:id/withdraw` | lender | Takes it back |
| `GET /charges?status=` | anyone | `offered`, `agreed`, `declined`, `withdrawn`, or `reversed` if a refund is due |
| `GET /support/unresolved-pieces?kit_id=` | support | With who holds each, what it's waiting for and when it's needed |
| `GET /support/incomplete-bookings` | support | Soonest first, with the shortages of each |
| `GET /healthz` | no token | Whether the server is ready. It doesn't query the database |

A shortage's `status` is one of these. The first four are unresolved.

| Status | Meaning |
|-|-|
| `waiting` | The crew still has a kit that it had when this return was recorded |
| `lost` | No surplus explains it. It can be charged, unless a sheet has it after all (below, and NOTES.md) |
| `payment_asked` | The crew has yet to answer a charge |
| `swapped` | It's in another lender's return, and has a transfer |
| `recovered` | Its lender has it again |
| `paid` | The crew agreed to pay |
| `voided` | The corrected sheets don't lack it. That's final |

## Late returns
The sheets can't tell a battery that came by a transfer from one that the crew brought. So a late return gets 409 `transfer_open` if it has a counted model, and its booking's lender has a `swapped` shortage of that model in the same shoot. That's so if support records it too, and nothing on the sheet is recorded.
- If it's the piece that was on its way, confirm the transfer.
- If it isn't, send `"besides_transfers": true` beside the `lines`. That says that none of the sheet's counted pieces came by a transfer.

The service takes the lender's word here. It can't notice a battery that's confirmed first and then recorded again, or one that came by a transfer and is put on another kit's return. That battery can settle a second shortage.

An item that's already on the booking's return, or on one of its late returns, gets 409 `already_returned`. So does one whose shortage on that booking is `recovered`, as by a transfer or in its lender's other kit. The `field` is the first line of either kind. That, every other refusal and the answer to a repeated key come before `transfer_open`.

## Released pieces
A release rests on the sheets as they stood. So if a return or a correction leaves a counted piece missing, and no `unclaimed` surplus cancels it, a `released` one of that model in that shoot does. That's so even if the rentals were only booked or linked after the release. It becomes `owed`, with a transfer, or `delivered` if it's the same lender's.

The sheets can't tell whether a released battery was given back to the crew. If it was, support should remove it from the return that had it, or its lender may be asked for a battery that they no longer have.

## Offsetting two transfers
If Bo owes Ann a battery and she owes him one, each can keep what they have. Support first asks both whether anything has been posted, since the service can't tell and an offset can't be undone. It then sends `POST /transfers/:id/offset`, with no body or `{}`. Any other body gets 400, and changes nothing, since support can't choose the other transfer.

That takes the open transfer with the lowest id that's of the same model, and goes the other way between the same two lenders, in any shoot. Both then count as confirmed, so a correction can't void either. Their shortages are `recovered` and show the time as `offset_at`, which no other shortage has, and their surpluses are `delivered`.

A shortage that isn't `swapped` gets the 409 that confirming it would get. Otherwise, if no transfer will do, it gets 409 `no_offset`. An item with a serial number always does, since no other item can settle it. Debts that go round three or more lenders are left alone.

The search looks through the open transfers. Among 200,000 of them, an offset takes 0.2 to 1.5 s.

## Handovers that are recorded late
A handover says where an item was when its rental began. That's the booked start, or the recording of the handover if that was earlier. So if Ann's lens has turned up in Bo's return since then, and her kit comes back without it, it's `swapped`, even if she only records the handover afterward.

The sheets can't tell late paperwork from a lens that really reached Ann after her booked start, and went out then. This rule favors the crew: if they lose that lens, they can't be charged, and Bo is asked for it.

If the lens's last return was another lender's, during Ann's rental, and it had gone out with that kit too or support has released it, it becomes their surplus when Ann's kit comes back without it. But if a third lender has confirmed a transfer of it from there, it shows as `lost` and has no transfer, though a charge is still refused with `was_found`.

## Correcting a sheet
A correction has a `sheet` (`handover`, `return`, or `late_return` for all of the booking's late returns), a `reason` of up to 1,000 bytes, and lines to `remove` and to `add`:

    {"sheet":"handover","reason":"A letter O for a zero",
     "remove":[{"model_id":2,"serial":"5123O"}],"add":[{"model_id":2,"serial":"51230"}]}

A removed piece was never on the sheet, and an added one counts from when the sheet was first recorded. The sheets are then compared afresh. A shortage that they no longer give is `voided`, its charge is withdrawn or reversed, and its surplus can cancel another. A surplus that they no longer give is `voided` too, and the shortage that it canceled is missing again. NOTES.md says which of a booking's counted pieces go first.

A refused correction changes nothing. After its form, its sender and its key, these are checked in turn, and `field` names a line that's at fault, as in `add[0]`.

| Answer | Why |
|-|-|
| 409 `wrong_status` | That sheet isn't recorded |
| 400 | A blank or long reason, no lines, a bad line, a piece in both lists, or an `add` for `late_return` |
| 409 `not_on_sheet` | It removes more than the sheet has |
| 400 | The sheet would have an item twice, be too large, or be an empty handover |
| 409 `item_out`, `item_missing` | An item that's added to a handover is out or missing now |
| 409 `already_returned` | An item that's added to a return is on one of the booking's late returns |
| 409 `moved_on` | Another booking's handover has had the item since that sheet was recorded, or since an item that's added to a return came home in its lender's other kit. Or the item would be out or missing on two bookings at once |
| 409 `already_delivered` | It would void the shortage or the surplus of a confirmed transfer |
| 409 `transfer_open` | It adds a counted piece to a return where a late return would be refused, and doesn't say `besides_transfers` |

When an item that a booking returned, even late, is added to its handover, handovers recorded after that return never stand in the way.

An item that's added to a handover is found in any return that was recorded after that handover. The sheets can't tell if that return was only late paperwork, from before the item went out again. This favors the crew: if they then lose the item, it shows as found, and they can't be charged. So record a kit's return before lending its items again.

Replacing all 1,000 items on a sheet takes 1 to 2 s. A large sheet or correction that keeps conflicting with other writes is tried alone, and they wait for it, for up to 10 s. They're only paused for a fifth of the time, so a large one that comes right after another takes some seconds more. One that needs over 10 s by itself can get 503 until the others stop. Removing 100,000 batteries from a booking's late returns takes 13 s, and 300,000 runs out of the 30 s that a request has, so split a correction that large.

## What's proved, and what isn't
Three decisions are proved, for every input.

**Comparing** a handover with a return lists exactly the pieces that are short, and those that are surplus (src/pieces.stet).

**Pairing** takes a list of shortages and a list of surpluses, and says which cancels which (src/pairing.stet).
- A surplus cancels at most one shortage, and only if it fits. An item fits by its model and serial number, and a counted piece by its model and shoot.
- No shortage goes without while a surplus in the list fits it and is left over.
- A lender's own surplus goes to their own shortages first, in the list's order. Apart from that, a shortage is never passed over for a later one.

**Settling** says what may happen next to one shortage (src/settling.stet).
- A missing piece is found just when that same piece turns up, even if it was paid for. Only a correction makes it missing again.
- It's settled only when its lender receives that same piece, the crew agrees to a charge, or a correction voids it.
- A charge can be offered just when the piece is missing, isn't waiting for a kit, and has no charge that's offered or agreed. One that's declined or withdrawn leaves it missing.
- A voided shortage stays voided, and one whose transfer was confirmed stays recovered.

The proofs stop at those three functions. None of this is proved:
- **What they're told, and saving their answers.** That includes all the SQL, which rentals make a shoot, which kits are still out, which transfers are confirmed, and the order of the shortages, which decides who gets a scarce surplus and which charge is reversed.
- **Which surpluses pairing is given.** An earlier pair is left alone, and released batteries are offered once the unclaimed ones are used.
- **The charges themselves.** Settling says that a paid piece is found, but other code reverses its charge.
- **Corrections.** Other code compares the corrected sheets, chooses what to void, and pairs a corrected item with its sighting (src/rechecking.stet and src/tracing.stet).
- **Offsets.** Settling takes one as two confirmations, and doesn't know whether the transfers cross.
- Which of several fitting surpluses is used, and which reason a refusal gives.

Nothing can check a lender's word for which piece arrived. Of the rest, the database checks some whenever a change is saved (src/database.stet and src/sheet_checks.stet), and some is only tested. By the rules' numbers in NOTES.md:

| Rule | The part that's proved | Checked by the database | Only tested |
|-|-|-|-|
| 1. A found piece isn't charged | Pairing misses no surplus that it's given, and a found piece can't be charged | A found piece has no live charge. None is offered or agreed while an unclaimed surplus fits, or for more counted pieces than the shoot's sheets lack | Reading serial numbers and models' names, and when support may release a surplus |
| 2. Settled by the same item, or a payment | Nothing else settles it, unless a correction voids it | A shortage's surplus is the same piece, and a paid one has an agreed charge. An item with a serial number is never offset | That it's the crew who agrees, and the owner who confirms or support who offsets |
| 3. A surplus cancels one shortage | One pairing uses it once | No two shortages have the same surplus | That a repeated request is counted once |
| 4. Just what's missing is listed | Comparing the two sheets when the return is recorded | | Loading the sheets, saving the differences, and all of it after a correction |
| 5. Not twice, and not early | A shortage that's charged or waiting gets no new charge | A piece has one live charge at most, and an item is missing from one booking at most | Which kits are still out |
| 6. Only their own rentals | | | All of it |
| 7. However late the handover | | No charge is offered or agreed for an item that the sheets put in such a return, whatever became of its surplus. NOTES.md gives the exception | That it shows as `swapped`, with a transfer |
| 8. An old sighting explains nothing | | A handover leaves no surplus of its items open from before the rental, and only a correction reopens a closed one | That the loss can then be charged, and that a correction keeps to the rule |
| 9. A piece that turns up is refunded | A paid piece can still be found. The refund isn't proved | A found piece has no live charge, and a missing item that's on a newly recorded return is found | That a counted piece which turns up is paired, and the transfer |
| 10. A lender's loss isn't the crew's | A found piece can't be charged, unless a correction makes it missing again | A found piece stays found, unless a correction changes it | Support's lists |
| 11. Counts go by shoot, serial numbers everywhere | Pairing goes by that, for the shoots that it's told of | | Which rentals make a shoot, and loading the pieces to pair |
| 13. A piece on its way isn't a late return | | | All of it |
| 14. A release allows no charge for an item | | Rule 7's check takes no account of a release | That a released item is `swapped`, with a transfer |
| 15. No charge outlasts a correction | | A voided or found piece has no live charge, nor has an item that's added to a return. New charges are checked against the corrected sheets | That the right shortages are voided or found |
| 16. A correction undoes no transfer, and hides nothing | A shortage whose transfer is confirmed stays recovered | A confirmed transfer's shortage and surplus stay as they are. A correction is never changed or deleted | Telling settling which transfers are confirmed, and that a correction lists just what it changed |
| 17. A release allows no charge for a counted piece | | Rule 1's check counts a released piece as back. A released surplus is only reopened to cancel a shortage | Pairing the shortages with the released pieces, once the unclaimed ones are used |
| 18. An offset settles both, once | | A shortage is offset only from `swapped`, once, and along with one of the same counted model that goes the other way between the same lenders | Choosing the lowest id, the refusals, and a repeated key |
| 19. An offset changes nothing else | | | All of it |
| 20. An item comes back once | | An item is on a booking's returns once at most | Refusing a late return or a correction of one that came home in another way |
| 21. The dearest charge is reversed first | | | All of it |

The database also refuses to delete a sheet's lines, or to change one except to note that a correction removed pieces from it. The checks in src/sheet_checks.stet judge new writes, and not rows that were already stored. They rely on every writer being serializable, as this server is. For rule 12, package.stet lets the server connect to nothing but its database.

The tests run the whole server on Postgres. They include:
- generated mix-ups of lenses and batteries, with the bookings, sheets and transfers in any order, which are checked after each booking and sheet against where the pieces really went
- a generated late handover of three items and some batteries, among other lenders' and crews' rentals
- a battery that's carried over and recorded on another kit, which generated rentals may link to its own
- generated loans of one lens, which is recorded again on earlier bookings
- two lenses with the same generated history, of which support releases only one
- two lenses with the same generated history, of which one has a sheet wrong until it's corrected
- generated corrections among sheets, transfers, releases and charges, which are checked after each against what the sheets lack
- generated releases among returns and corrections, in shoots that later rentals link, which are checked after each against what the sheets lack
- generated losses at mixed prices, and the spares and corrections that undo them
- generated debts among three lenders, which are offset or confirmed in any order
- generated shoots with too few spares, and late returns that repeat an item or are sent again after any pause
- writes that go around the server, to see that the database refuses them
- every route as a stranger, and two worlds that differ only in the prices of charges and the crew's answer, which no outsider can tell apart
- races, crashes and lost replies, and two real servers with the largest sheets and corrections, both idle and while other lenders work.

slow/many_spares.py, which is run by hand, records a return beside a million spare batteries, and a correction once they're released.

Outsiders can tell some things. Ids count everyone's rows, a refused booking shows that a kit is taken, and a refused handover or correction shows that a serial number is out, is missing or has been lent since. NOTES.md has the rules.
