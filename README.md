# Camera Kit Returns

An HTTP service on Postgres that checks returned camera kits piece by piece. It compares the sheets of a crew's overlapping rentals, tells swaps from losses, and proposes which lender should hand what to whom. Support sees the unresolved pieces, and the upcoming bookings that will be incomplete without them.

## Running it
It needs Postgres 14 or later. `stet build` writes the server to tmp/main.

    export ADMIN_TOKEN=$(openssl rand -hex 16)
    kit/bin/with-database tmp/main &

That serves http://127.0.0.1:8080 on a development database. In production, run the program by itself, and set `DATABASE_URL`, `ADMIN_TOKEN`, and as needed `HOST`, `PORT` and `HOSTS`. Several copies can share a database.

Here a crew returns Ann's lens and one of her batteries in Bo's bag:

    get()  { curl -s "127.0.0.1:8080$2" -H "Authorization: Bearer $1"; echo; }
    post() { curl -s "127.0.0.1:8080$2" -H "Authorization: Bearer $1" --json "$3"; echo; }
    account() { post $ADMIN_TOKEN /accounts "{\"name\":\"$1\",\"role\":\"$2\"}" | cut -d'"' -f6; }
    ANN=$(account Ann lender) BO=$(account Bo lender) CREW=$(account Crew crew)

    post $ANN /models '{"name":"Sony NP-F970","tracking":"count"}'
    post $ANN /models '{"name":"Sigma 35mm","tracking":"serial"}'
    post $ANN /kits '{"name":"FX6"}'
    post $BO /kits '{"name":"Monitor"}'
    post $CREW /bookings '{"kit_id":1,"starts_at":"2030-03-01T09:00:00Z","ends_at":"2030-03-03T09:00:00Z"}'
    post $CREW /bookings '{"kit_id":2,"starts_at":"2030-03-01T09:00:00Z","ends_at":"2030-03-03T09:00:00Z"}'
    post $CREW /bookings '{"kit_id":1,"starts_at":"2030-03-05T09:00:00Z","ends_at":"2030-03-07T09:00:00Z"}'

    post $ANN /bookings/1/handover '{"lines":[{"model_id":1,"count":4},{"model_id":2,"serial":"S-100"}]}'
    post $BO /bookings/2/handover '{"lines":[{"model_id":1,"count":2}]}'
    post $ANN /bookings/1/return '{"lines":[{"model_id":1,"count":2}]}'
    post $BO /bookings/2/return '{"lines":[{"model_id":1,"count":3},{"model_id":2,"serial":"S-100"}]}'

    get $BO /transfers                               # Bo is to hand Ann a battery and the lens.
    get $ADMIN_TOKEN /support/incomplete-bookings    # Booking 3 lacks three pieces.
    post $ANN /transfers/1/confirm '{}'
    post $ANN /transfers/3/confirm '{"serial":"S-100"}'
    post $ANN /shortages/2/charges '{"cents":9000}'  # The other battery is lost.
    post $CREW /charges/1/agree ''
    get $ADMIN_TOKEN /support/unresolved-pieces      # None are left.

## Routes
Each takes a bearer token. Lenders and crews see their own rentals, and support sees them all. A list has `items`, and a `next` to send back as `?after=`. A write that's repeated with the same `Idempotency-Key` header is done once.

| Route | Who | What |
|-|-|-|
| `POST /accounts` | support | Adds a `crew`, `lender` or `support` account, and shows its token once |
| `POST /accounts/:id/token` | support | Replaces a token |
| `GET /accounts` | anyone | Their own account, or for support all of them |
| `POST /models` | lender, support | Adds to the shared catalog, with `tracking` by `serial` or `count` |
| `GET /models?name=` | anyone | Searches the catalog |
| `POST /kits`, `GET /kits` | lender, anyone | A crew sees every lender's kits |
| `POST /bookings` | crew | Books a kit |
| `GET /bookings?status=` | anyone | `booked`, `out`, `returned` or `canceled` |
| `POST /bookings/:id/cancel` | anyone | Before the handover |
| `POST /bookings/:id/handover`, `…/return` | lender, support | Records a sheet of up to 1,000 pieces |
| `POST /bookings/:id/late-returns` | lender, support | Records pieces that came afterward. It needs an `Idempotency-Key` |
| `GET /bookings/:id/sheets` | anyone | The lines of its sheets |
| `GET /shortages?booking_id=` | anyone | One for each piece that didn't come back |
| `PUT /shortages/:id/stand-in` | lender | `{"has_stand_in":true}` says that a spare makes the kit complete |
| `GET /surpluses?booking_id=&status=` | anyone | One for each piece that hadn't gone out with that kit |
| `POST /surpluses/:id/release` | support | Closes an `unclaimed` one that's no lender's |
| `GET /transfers` | lender, support | Who should hand what to whom |
| `POST /transfers/:id/confirm` | the lender who was short | Says that it arrived, with its `serial` if it has one |
| `POST /shortages/:id/charges` | lender | Asks a price in `cents` for a lost piece |
| `POST /charges/:id/agree`, `…/decline` | crew | Answers that |
| `POST /charges/:id/withdraw` | lender | Takes it back |
| `GET /charges?status=` | anyone | `offered`, `agreed`, `declined`, `withdrawn`, or `reversed` if a refund is due |
| `GET /support/unresolved-pieces?kit_id=` | support | With who holds each, what it's waiting for and when it's needed |
| `GET /support/incomplete-bookings` | support | Soonest first, with the shortages of each |
| `GET /healthz` | no token | Whether the server is ready |

A shortage's `status` is one of these. The first four are unresolved.

| Status | Meaning |
|-|-|
| `waiting` | The crew still has a kit that it could be in |
| `lost` | No surplus explains it. It can be charged, with one exception (below) |
| `payment_asked` | The crew has yet to answer a charge |
| `swapped` | It's in another lender's return, and has a transfer |
| `recovered` | Its lender has it again |
| `paid` | The crew agreed to pay |

## Handovers that are recorded late
A handover says where an item was when its rental began. That's the booked start, or the recording of the handover if that was earlier. So if Ann's lens has turned up in Bo's return since then, and her kit comes back without it, it's `swapped`, even if she only records the handover afterward.

The sheets can't tell late paperwork from a lens that really reached Ann after her booked start, and went out then. This rule favors the crew: if they lose that lens, they can't be charged, and Bo is asked for it.

If the lens's last return was another lender's, during Ann's rental, but it had gone out with that kit too, it's nobody's surplus. It then shows as `lost` and has no transfer, but a charge is still refused with `was_found`.

## What's proved, and what isn't
Three decisions are proved, for every input:
- **Comparing a handover with a return** gives exactly the pieces that are short and those that are surplus (src/pieces.stet).
- **Pairing** uses each surplus for at most one shortage, and only for the same piece: the same serial number, or for a counted piece the same model in the same shoot. It leaves no shortage unpaired while a surplus that fits is left over (src/pairing.stet).
- **Settling** never takes a found piece back to being lost or charged, and counts one that turns up as found even if it was paid for. A piece is settled only by receiving that same piece or by agreeing to an offer. It isn't charged twice, or while it's waiting for a kit (src/settling.stet).

What feeds those decisions and saves their answers is only tested. That includes reading serial numbers, working out which rentals overlap and which are still out, whether a surplus still stands after a handover, loading the pieces to pair, refusing to charge for an item that another lender has lent out, and undoing a charge. So are who may see and do what, who gets a scarce surplus, and support's lists.

The database also checks at each commit that a surplus cancels one shortage at most, of the same piece, that a piece has one live charge at most, and that a found piece has none. It refuses to offer or agree a charge while an unclaimed surplus fits the piece.

The tests run the whole server on Postgres. They include generated mix-ups that are checked against where the pieces really went, generated orders of late paperwork, races, crashes and lost replies, and two real servers with the largest sheets. NOTES.md has the rules and the open questions.
