# Camera Kit Returns

A film crew rents camera kits from several lenders, and returns the batteries and lenses in the wrong bags. This HTTP service checks each return piece by piece, tells swaps from losses, and proposes which lender should hand what to whom. The marketplace's support staff see the pieces that are unresolved, and the upcoming bookings that will be incomplete without them. The data is kept in Postgres.

## How it works
- A **sheet** is a lender's list of the pieces in one rental. A *handover* lists what went out, a *return* what came back, and a *late return* what came afterward. Batteries and the like are *counted*, and an *item* such as a lens is listed by its serial number.
- A **shoot** is one crew's rentals that overlap, directly or through others, so that their pieces can have been mixed up.
- A **shortage** is one piece that went out with a kit and wasn't in its return.
- A **surplus** is one piece that came back with a kit that it doesn't belong to.
- A **transfer** asks the lender who has a surplus to hand it to the lender who is short of it.

After each return, the service cancels as many shortages as it can with surpluses. A counted piece has to come from the same shoot, but an item is recognized in anyone's return. If nothing explains a shortage, its lender can offer a charge for the crew to agree to. The service records that, and moves no money.

## Try it
You need Stet, Postgres 14 or later, openssl, and curl 7.82 or later. Run this from the project's top folder, to build the server and start it on a new database:

    stet build
    export ADMIN_TOKEN=$(openssl rand -hex 16)
    DATA=$(mktemp -d) kit/bin/with-database tmp/main > tmp/server.log 2>&1 &
    until curl -sf 127.0.0.1:8080/healthz; do sleep 1; done

`ADMIN_TOKEN` signs in as support, who adds the other accounts. Here a crew rents from Ann and Bo. It returns Ann's lens and one of her batteries in Bo's bag, and loses another battery.

    get()  { curl -s "127.0.0.1:8080$2" -H "Authorization: Bearer $1"; echo; }
    post() { curl -s "127.0.0.1:8080$2" -H "Authorization: Bearer $1" --json "$3"; echo; }
    account() { post $ADMIN_TOKEN /accounts "{\"name\":\"$1\",\"role\":\"$2\"}" | cut -d'"' -f6; }
    ANN=$(account Ann lender) BO=$(account Bo lender) CREW=$(account Crew crew)

    post $ANN /models '{"name":"Sony NP-F970","tracking":"count"}'
    post $ANN /models '{"name":"Sigma 35mm","tracking":"serial"}'
    post $ANN /kits '{"name":"FX6"}'
    post $BO /kits '{"name":"Monitor"}'
    post $CREW /bookings '{"kit_id":1,"starts_at":"2040-03-01T09:00:00Z","ends_at":"2040-03-03T09:00:00Z"}'
    post $CREW /bookings '{"kit_id":2,"starts_at":"2040-03-01T09:00:00Z","ends_at":"2040-03-03T09:00:00Z"}'
    post $CREW /bookings '{"kit_id":1,"starts_at":"2040-03-05T09:00:00Z","ends_at":"2040-03-07T09:00:00Z"}'

    post $ANN /bookings/1/handover '{"lines":[{"model_id":1,"count":4},{"model_id":2,"serial":"S-100"}]}'
    post $BO /bookings/2/handover '{"lines":[{"model_id":1,"count":2}]}'
    post $ANN /bookings/1/return '{"lines":[{"model_id":1,"count":2}]}'
    post $BO /bookings/2/return '{"lines":[{"model_id":1,"count":3},{"model_id":2,"serial":"S-100"}]}'

    get $BO /transfers                               # Bo is to hand Ann a battery and the lens.
    get $ADMIN_TOKEN /support/incomplete-bookings    # Booking 3 lacks three pieces.
    post $ANN /transfers/1/confirm '{}'
    post $ANN /transfers/3/confirm '{"serial":"S-100"}'
    post $ANN /shortages/2/charges '{"cents":9000}'  # The other battery is lost.
    post $CREW /charges/1/agree ''
    get $ADMIN_TOKEN /support/unresolved-pieces      # None are left.
    kill $!                                          # This stops the server.

In production, run the program by itself, and set `DATABASE_URL`, `ADMIN_TOKEN`, and as needed `HOST`, `PORT` and `HOSTS`. Several copies can share a database. When you upgrade, stop the older build first, since it may not keep today's rules.

## Routes
Each takes a bearer token. Lenders and crews see their own rentals, and support sees them all. A list has `items`, and a `next` to send back as `?after=`. A write that's repeated with the same `Idempotency-Key` header within a day is done once. Late returns and corrections need a key, and a later repeat of theirs gets 409 `already_done`.

| Route | Who | What it does |
|-|-|-|
| `POST /accounts` | support | Adds a `crew`, `lender` or `support` account, and shows its token once |
| `POST /accounts/:id/token` | support | Replaces a token |
| `GET /accounts` | anyone | Shows their own account, or for support all of them |
| `POST /models` | lender, support | Adds to the shared catalog, with `tracking` by `serial` or `count` |
| `GET /models?name=` | anyone | Searches the catalog |
| `POST /kits` | lender | Adds a kit |
| `GET /kits` | anyone | Lists kits. A crew sees every lender's |
| `POST /bookings` | crew | Books a kit |
| `GET /bookings?status=` | anyone | Lists bookings, which are `booked`, `out`, `returned` or `canceled` |
| `POST /bookings/:id/cancel` | anyone | Cancels one before its handover |
| `POST /bookings/:id/handover`, `…/return`, `…/late-returns` | lender, support | Records a sheet of up to 1,000 pieces |
| `GET /bookings/:id/sheets` | anyone | Lists its sheets' lines, as corrected |
| `POST /bookings/:id/corrections` | support, or the lender until the return | Corrects a sheet |
| `GET /bookings/:id/corrections` | anyone | Lists its corrections, oldest first |
| `GET /shortages?booking_id=` | anyone | Lists shortages |
| `PUT /shortages/:id/stand-in` | lender | Says by `{"has_stand_in":true}` that a spare makes the kit complete |
| `GET /surpluses?booking_id=&status=` | anyone | Lists surpluses |
| `POST /surpluses/:id/release` | support | Closes an `unclaimed` surplus that's no lender's |
| `GET /transfers` | lender, support | Lists who should hand what to whom. A transfer has its shortage's id |
| `POST /transfers/:id/confirm` | the lender who was short | Says that the piece arrived, with its `serial` if it has one |
| `POST /transfers/:id/offset` | support | Settles it against a transfer that goes the other way, whose id is the answer's `against_id` |
| `POST /shortages/:id/charges` | lender | Offers a charge in `cents` for a lost piece |
| `POST /charges/:id/agree`, `…/decline` | crew | Answers the offer |
| `POST /charges/:id/withdraw` | lender | Takes the offer back |
| `GET /charges?status=` | anyone | Lists charges, which are `offered`, `agreed`, `declined`, `withdrawn`, or `reversed` if a refund is due |
| `GET /support/unresolved-pieces?kit_id=` | support | Shows who holds each, what it's waiting for and when it's needed |
| `GET /support/incomplete-bookings` | support | Lists them soonest first, with their shortages |
| `GET /healthz` | no token | Says whether the server is ready, without asking the database |

A shortage has one of these statuses. The first four are unresolved.

| Status | Meaning |
|-|-|
| `waiting` | The crew still has a kit that the piece could be in. |
| `lost` | No surplus explains it. It can be charged, unless a sheet has it after all. |
| `payment_asked` | The crew has yet to answer a charge. |
| `swapped` | It's in another lender's return, and has a transfer. |
| `recovered` | Its lender has it again. |
| `paid` | The crew agreed to pay. |
| `voided` | The corrected sheets don't lack it. That's final. |

**If a piece comes late,** record a late return. While a transfer of the same counted model is on its way to that lender, this may get 409 `transfer_open`. If it's that piece, confirm the transfer instead. Otherwise, send `"besides_transfers": true` beside the `lines`.

**If a sheet is wrong,** correct it, and the sheets are compared afresh. The `sheet` is `handover`, `return`, or `late_return` for all of the booking's late returns.

    {"sheet":"handover","reason":"A letter O for a zero",
     "remove":[{"model_id":2,"serial":"5123O"}],"add":[{"model_id":2,"serial":"51230"}]}

**If two lenders owe each other a battery,** support can offset the transfers, so that each keeps what they have. That can't be undone, so first ask both whether anything has been posted.

NOTES.md has the finer rules, and says when each of these is refused.

## Limits
- An agreed price can't be withdrawn. Only finding the piece, or a correction that shows that it wasn't missing, reverses it.
- A list ignores a filter that it doesn't have, so `/charges?state=agreed` lists every charge.
- Any lender's return is believed, so a stranger's serial number can reverse an agreed charge. Once support has removed it, the crew has to agree afresh.
- A stranger's mistaken serial number on a handover can ground a lens. Its real lender gets `item_out`, and then `item_missing`, until that sheet is corrected.
- A crew can hold up a charge by backdating a booking of another kit, which only that kit's lender or support can cancel.
- A booking is only listed as incomplete once the kit's return is recorded. It's never listed for a piece that came home in the same lender's other kit.
- Once a rental's return is recorded, its dates can be booked again.
- Model names that differ only in dashes or spaces clash, as "XLR 1-5m" and "XLR 15m" do.

These calls get slow when they're large. A request gets 503 after 30 s.

| Call | Time |
|-|-|
| Support's first page of `GET /transfers` | It takes 0.1 s among 125,000 bookings, and 4 to 5 s among 760,000. |
| An offset | It takes up to 1.5 s among 200,000 open transfers. |
| A return | It takes up to 2.4 s in a shoot of 3,000 rentals that are all short, and fails with 50,000. |
| A handover of 1,000 items | It takes 0.3 s longer for each earlier rental on which they all came back late. |
| A correction | Replacing 1,000 items takes 1 to 2 s. Removing 100,000 batteries takes 13 s, and 300,000 fails. |

## What's proved, and what's only tested
Three decisions are proved, for every input.

**Comparing** a handover with a return lists exactly the pieces that are short, and those that are surplus (src/pieces.stet).

**Pairing** takes a list of shortages and a list of surpluses, and says which cancels which (src/pairing.stet).
- A surplus cancels at most one shortage, and only if it fits. An item fits by its model and serial number, and a counted piece by its model and shoot.
- No shortage goes without while a surplus in the list fits it and is left over.
- A lender's own surplus goes to their own shortages first, in the list's order. Apart from that, a shortage is never passed over for a later one.

**Settling** says what may happen next to one shortage (src/settling.stet).
- A missing piece is found just when that same piece turns up, even if it was paid for. Only a correction makes it missing again.
- It's settled only when its lender receives that same piece, the crew agrees to a charge, or a correction voids it.
- A charge can be offered just when the piece is missing, isn't waiting for a kit, and has no charge that's offered or agreed. One that's declined or withdrawn leaves it missing.
- A voided shortage stays voided, and one whose transfer was confirmed stays recovered.

The proofs stop at those three functions. They don't cover the SQL, what the functions are told and in what order, or saving their answers. Nor do they cover refunds, offsets, or how a correction compares the sheets afresh. The database checks some of that whenever a change is saved (src/database.stet and src/sheet_checks.stet), and the rest is only tested. This table goes by the rules in NOTES.md.

| Rule | The database checks that | It's only tested that |
|-|-|-|
| 1. A found piece isn't charged | A found piece has no live charge. None is offered or agreed while an unclaimed surplus fits, for an item that the sheets put in such a return, or for more counted pieces than the shoot's sheets lack. A release changes none of that. | A piece shows as `swapped` after a late handover or a release, and serial numbers are read correctly. |
| 2. Only that item or a payment settles it | A shortage's surplus is the same piece, a paid one has an agreed charge, and an item is never offset. | It's the crew who agrees, and the owner who confirms. |
| 3. A piece is counted once | No two shortages have the same surplus, and an item is on a booking's returns once at most. | A repeated request, a piece on its way and an item that came home another way aren't counted again. |
| 4. Just what's missing is listed | | The right sheets are compared, also after a correction. |
| 5. No charge is doubled or early | A piece has one live charge at most, and an item is missing from one booking at most. | The right kits are waited for. |
| 6. Where a piece is looked for | A handover leaves no surplus of its items open from before the rental. | The right rentals make a shoot, and a correction keeps to the rule. |
| 7. A wrong charge is reversed | A found or voided piece has no live charge, and a missing item on a newly recorded return is found. | The right shortages are found or voided, and the dearest goes first. |
| 8. A lender's loss isn't the crew's | A found piece stays found, unless a correction changes it. | Support's lists show it. |
| 9. A correction hides nothing | A confirmed transfer stays as it is. Corrections and lines are never rewritten or deleted. | A correction lists just what it changed. |
| 10. An offset settles both, once | A shortage is offset once, from `swapped`, along with one that would have crossed it. | The oldest is chosen, and nothing else changes. |
| 11. Rentals are private | | Each route keeps strangers apart. |

For rule 12, package.stet lets the server connect to nothing but its database. The checks in src/sheet_checks.stet judge only new writes, and rely on every writer being serializable, as this server is. Nothing can check a lender's word for which piece arrived.

`stet prove` checks the proofs, and `stet test --scripts` runs the whole server on Postgres. The tests compare generated mix-ups, corrections, releases and offsets with where the pieces really went. They also try races, crashes, every route as a stranger, and the largest sheets on two real servers. slow/many_spares.py, which is run by hand, tries a million spare batteries.
