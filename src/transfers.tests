import json
import keys { KeyChecks }
import tasks
import time
import server/scenarios { Reply, TestClient, day, move_clock }
import ./scenes {
  Cast, Party, Rental, batteries, charge_statuses, column, expect_refusal, items_of, lens,
  records_of, rent, shown_transfers, support, with_cast,
}

with scenarios
with Keys, KeyChecks = scenes.test_keys()

test "the two lenders and support see who should hand what to whom" {
  with_cast(cast => {
    ann = rent(cast.ann, cast.crew, [batteries(1), lens("A")])
    bo = rent(cast.bo, cast.crew, [batteries(1)])
    cy = rent(cast.cy, cast.crew, [batteries(1)])
    _ = (ann.take_back([]), bo.take_back([batteries(2)]), cy.take_back([batteries(1), lens("A")]))

    for client in [cast.ann.client, support()] {
      expect column(client, "/transfers", "from_lender") == ["bo", "cy"]
    }

    expect cast.cy.client.get("/transfers").json_at("items")
      == `[{"id":2,"model_id":2,"model":"Lens","serial":"A",`
        + `"from_lender_id":4,"from_lender":"cy","to_lender_id":2,"to_lender":"ann"}]`
    expect cast.crew.client.get("/transfers").status() == 403
  })
}

test "a transfer ends when the lender who was short confirms that same piece" {
  with_cast(cast => {
    ann = rent(cast.ann, cast.crew, [batteries(2), lens("A")])
    bo = rent(cast.bo, cast.crew, [batteries(1)])
    _ = (ann.take_back([]), bo.take_back([batteries(2), lens("A")]))

    expect cast.bo.confirm(1).status() == 404
    expect cast.crew.confirm(1).status() == 403
    expect cast.ann.confirm(1).status() == 204
    expect cast.ann.confirm(1).text_at("code") == "settled"
    expect cast.ann.confirm(2).text_at("code") == "not_swapped"

    for body in [`{}`, `{"serial":null}`, `{"serial":"B"}`] {
      expect cast.ann.client.post("/transfers/3/confirm", body).text_at("code") == "other_piece"
    }

    expect cast.ann.confirm(3, "a").status() == 204
    expect ann.shortages() == ["recovered", "lost", "recovered"]
    expect bo.surpluses() == ["delivered", "delivered"]
    expect support().get("/transfers").int_at("items.size") == 0
  })
}

// ## Late returns while a piece is on its way

// Ann is two batteries short, and one of them is in Bo's return. Returns her rental.
fn swap_one_and_lose_one(cast: Cast) -> Rental {
  move_clock(day * 2)
  (bo, ann) = (rent(cast.bo, cast.crew, [batteries(4)]), rent(cast.ann, cast.crew, [batteries(4)]))
  _ = (ann.take_back([batteries(2)]), bo.take_back([batteries(5)]))
  expect ann.shortages() == ["swapped", "lost"]
  ann
}

test "a battery that came by a transfer can't settle a second shortage as a late return" {
  with_cast(cast => {
    ann = swap_one_and_lose_one(cast)
    paths = ["/bookings/2/sheets", "/shortages", "/surpluses", "/transfers"]
    before = paths.map(path => support().get(path).body)
    refusal = ann.take_back_late([batteries(1)])
    expect_refusal(refusal, "transfer_open")
    expect refusal.contains("confirm") and refusal.contains("besides_transfers")
    expect paths.map(path => support().get(path).body) == before

    expect cast.ann.confirm(1).status() == 204
    expect ann.shortages() == ["recovered", "lost"] and ann.charge(at: 1).status() == 201
    expect ann.take_back_late([batteries(1)], key: "other").status() == 200
    expect ann.shortages() == ["recovered", "recovered"]
  })
}

test "a late battery that's besides the transfer reverses a payment, and leaves the transfer" {
  with_cast(cast => {
    ann = swap_one_and_lose_one(cast)
    ann.pay(at: 1)
    expect ann.take_back_besides_transfers([batteries(1)]).status() == 200
    expect ann.shortages() == ["swapped", "recovered"]
    expect charge_statuses() == ["reversed"]
    expect column(support(), "/transfers", "from_lender") == ["bo"]
  })
}

test "a transfer holds up its taker's late batteries on any kit of the shoot, whoever sends them" {
  with_cast(cast => {
    move_clock(day * 2)
    bo = rent(cast.bo, cast.crew, [batteries(4)])
    first = rent(cast.ann, cast.crew, [batteries(4)])
    second = rent(cast.ann, cast.crew, [batteries(1), lens("S-100")])
    _ = (first.take_back([batteries(2)]), second.take_back([batteries(1)]))
    _ = bo.take_back([batteries(5)])
    for lender in [cast.ann, Party { ..cast.ann, client: support() }] {
      expect_refusal(
        Rental { ..second, lender }.take_back_late([batteries(1), lens("S-100")]),
        "transfer_open",
      )
      expect second.shortages() == ["lost"]
    }

    expect second.take_back_late([lens("S-100")], key: "lens").status() == 200
    expect second.shortages() == ["recovered"]
    expect bo.take_back_late([batteries(1)]).status() == 200
    expect column(cast.bo.client, "/transfers", "to_lender") == ["ann", "ann"]
  })
}

test "a transfer holds up no other model, no other shoot and no serial number" {
  with_cast(cast => {
    _ = scenes.add_model("Cable", "count")
    earlier = rent(cast.ann, cast.crew, [batteries(1)])
    _ = earlier.take_back([])
    move_clock(day * 2)
    strangers = rent(cast.ann, scenes.add_party("other", "crew"), [batteries(1)])
    ann = rent(cast.ann, cast.crew, [batteries(1), lens("A"), lens("B")], 2)
    _ = (strangers.take_back([]), ann.take_back([]))
    _ = rent(cast.bo, cast.crew, [batteries(1)], 2).take_back([batteries(2), lens("A")])
    expect ann.shortages() == ["swapped", "swapped", "lost"]

    expect ann.take_back_late([`{"model_id":3,"count":1}`, lens("A"), lens("B")]).status() == 200
    for rental in [earlier, strangers] {
      expect rental.take_back_late([batteries(1)]).status() == 200
      expect rental.shortages() == ["recovered"]
    }

    expect ann.shortages() == ["swapped", "recovered", "recovered"]
  })
}

test "a booking that's canceled no longer links a late return to a transfer" {
  with_cast(cast => {
    _ = swap_one_and_lose_one(cast)
    long = scenes.book(cast.cy, cast.crew, 1, 9)
    move_clock(day * 2)
    later = rent(cast.ann, cast.crew, [batteries(1)], 5, 6)
    _ = later.take_back([])
    expect_refusal(later.take_back_late([batteries(1)]), "transfer_open")
    expect cast.cy.client.post("/bookings/{long.id}/cancel", "").status() == 200
    expect later.take_back_late([batteries(1)]).status() == 200
  })
}

test "a bad sheet or a repeated key is answered before an open transfer" {
  with_cast(cast => {
    (ann, one) = (swap_one_and_lose_one(cast), [batteries(1)])
    expect Rental { ..ann, lender: cast.bo }.take_back_late(one).status() == 404
    expect ann.take_back_late([batteries(1), lens("-")]).status() == 400
    expect ann.take_back_late([batteries(1), batteries(1000)]).status() == 400

    // A refusal doesn't use up its key.
    expect_refusal(ann.take_back_late(one), "transfer_open")
    for _ in 0..2 { expect ann.take_back_besides_transfers(one).status() == 200 }

    expect ann.take_back_late(one).text_at("code") == "key_reused"
    move_clock(day * 2)
    expect ann.take_back_late(one).text_at("code") == "already_done"
    expect ann.surpluses() == ["delivered"]
  })
}

test "only a late return takes besides_transfers, and false is the same as leaving it out" {
  with_cast(cast => {
    (ann, cy) = (swap_one_and_lose_one(cast), scenes.book(cast.cy, cast.crew))
    body = scenes.sheet_besides_transfers([batteries(1)])
    expect_refusal(ann.send_late_return(body.replace("true", "false"), "late"), "transfer_open")
    for path in ["/bookings/{cy.id}/handover", "/bookings/{cy.id}/return"] {
      expect cast.cy.client.post(path, body).status() == 400
      expect cast.cy.client.post(path, scenes.sheet([batteries(1)])).status() == 200
    }
  })
}

test "a late battery that races the return which opens a transfer comes first, or is refused" {
  set_time_limit(5m)
  with_cast(cast => {
    ann = rent(cast.ann, cast.crew, [batteries(2)])
    bo = rent(cast.bo, cast.crew, [batteries(1)])
    _ = ann.take_back([])
    replies = simulate(only: [], () => tasks.map_index(2, i => {
      if i == 0 { ann.take_back_late([batteries(1)]) } else { bo.take_back([batteries(2)]) }
    }))

    if replies[0].status() == 200 {
      expect ann.take_back_late([batteries(1)]).status() == 200  // It's a repeat of that key.
      expect ann.shortages() == ["recovered", "swapped"]
    } else {
      expect_refusal(replies[0], "transfer_open")
      expect ann.shortages() == ["swapped", "lost"]
    }
  })
}

// ## Offsets

fn send_offset(id: Int, client: TestClient = support()) -> Reply {
  client.post("/transfers/{id}/offset", "")
}

fn expect_offset(reply: Reply, against_id: Int) {
  expect reply.status() == 200 and reply.int_at("against_id") == against_id
}

fn expect_no_offset(id: Int, code: Str = "no_offset") {
  before = records_of([])
  expect_refusal(send_offset(id), code)
  expect records_of([]) == before
}

fn open_ids() -> List<Text> { column(support(), "/transfers", "id") }

data Dated is Json { id: Int, offset_at: Text?? = none }

// The shortages that have an `offset_at`, even a null one.
fn offset_ids() -> List<Int> {
  items_of<Dated>("/shortages").filter(short => short.offset_at is not none).map(short => short.id)
}

test "an offset settles two transfers that would cross, for good" {
  with_cast(cast => {
    debts = [cast.bo.owes(cast.ann), cast.ann.owes(cast.bo)]
    next = scenes.book_kit(cast.ann, debts[0].short.kit_id, cast.crew, 10, 12)
    expect column(support(), "/support/incomplete-bookings", "id") == ["{next.id}"]
    move_clock(day)
    sent_at = Clock.now()
    expect_offset(send_offset(1), against_id: 2)

    for debt in debts {
      expect debt.short.shortages() == ["recovered"] and debt.over.surpluses() == ["delivered"]
      shown = time.parse(debt.short.shortages("offset_at")[0])
      expect shown is some(at) and sent_at <= at <= Clock.now()
    }

    for path in ["/transfers", "/support/unresolved-pieces", "/support/incomplete-bookings"] {
      expect support().get(path).int_at("items.size") == 0
    }

    for at, debt in debts {
      expect_no_offset(at + 1, "settled")
      expect_refusal(debt.short.lender.confirm(at + 1), "settled")
      expect_refusal(debt.short.charge(), "settled")
    }
  })
}

test "an offset takes the oldest transfer that will do, and leaves the rest to be confirmed" {
  with_cast(cast => {
    three = cast.bo.owes(cast.ann, 3)
    _ = cast.ann.owes(cast.bo)
    expect_offset(send_offset(4), against_id: 1)
    expect open_ids() == ["2", "3"]
    expect_no_offset(2)

    expect cast.ann.confirm(2).status() == 204
    expect three.short.shortages() == ["recovered", "recovered", "swapped"]
    expect offset_ids() == [1, 4]
  })
}

test "another model isn't offset, and nor are debts that go round three lenders" {
  with_cast(cast => {
    cable = scenes.add_model("Cable", "count")
    _ = (cast.bo.owes(cast.ann), cast.ann.owes(cast.bo, model_id: cable))
    _ = (cast.ann.owes(cast.cy), cast.cy.owes(cast.bo))
    for id in 1..=4 { expect_no_offset(id) }

    expect open_ids() == ["1", "2", "3", "4"]
  })
}

test "two lenses of one model aren't offset, since only that same item settles each" {
  with_cast(cast => {
    (ann, bo) =
      (rent(cast.ann, cast.crew, [lens("A")]), rent(cast.bo, cast.crew, [lens("B"), lens("C")]))
    _ = (ann.take_back([lens("B")]), bo.take_back([lens("A")]))
    for id in [1, 2] { expect_no_offset(id) }

    expect_no_offset(3, "not_swapped")
    expect open_ids() == ["1", "2"]
  })
}

test "only open transfers are offset, and any other shortage is refused as confirming it is" {
  with_cast(cast => {
    _ = (cast.bo.owes(cast.ann), cast.ann.owes(cast.bo))
    expect cast.bo.confirm(2).status() == 204
    expect_no_offset(1)
    expect_no_offset(2, "settled")

    alone = rent(cast.ann, cast.crew, [batteries(4)])
    _ = alone.take_back([batteries(3)])
    expect_no_offset(3, "not_swapped")
    expect send_offset(4).status() == 404

    // Now a transfer would do, if this one were swapped.
    _ = cast.ann.owes(cast.bo)
    charge = alone.charge()
    expect_no_offset(3, "not_swapped")
    expect cast.crew.decide(charge, "agree").status() == 200
    expect_no_offset(3, "not_swapped")
    expect alone.correct("return", add: [batteries(1)]).status() == 200
    expect_no_offset(3, "settled")
  })
}

test "only support may offset, and a repeated key gets the first answer" {
  with_cast(cast => {
    first = cast.bo.owes(cast.ann)
    _ = cast.ann.owes(cast.bo)
    for party in [cast.ann, cast.bo, cast.cy, first.crew] {
      for id in [1, 99] { expect send_offset(id, party.client).status() == 403 }
    }

    keyed = support().with_header("idempotency-key", "key")
    for _ in 0..2 { expect_offset(send_offset(1, keyed), against_id: 2) }

    expect_refusal(send_offset(2, keyed), "key_reused")
  })
}

test "no correction undoes either half of an offset" {
  with_cast(cast => {
    debts = [cast.bo.owes(cast.ann), cast.ann.owes(cast.bo)]
    expect_offset(send_offset(1), against_id: 2)
    one = [batteries(1)]
    for debt in debts {
      expect_refusal(debt.over.correct("return", remove: one), "already_delivered", "remove[0]")
      expect_refusal(debt.short.correct("return", add: one), "already_delivered", "add[0]")
    }
  })
}

test "two transfers in one shoot are offset from either end" {
  with_cast(cast => {
    rentals =
      [cast.ann, cast.bo, cast.bo, cast.ann].map(each => rent(each, cast.crew, [batteries(4)]))
    for at, count in [3, 5, 3, 5] { _ = rentals[at].take_back([batteries(count)]) }

    (id, against_id) = each((1, 2), (2, 1))
    expect_offset(send_offset(id), against_id)
    expect column(support(), "/shortages", "status") == ["recovered", "recovered"]
    expect column(support(), "/surpluses", "status") == ["delivered", "delivered"]
  })
}

test "a transfer that's offset no longer holds up a late return" {
  with_cast(cast => {
    ann = swap_one_and_lose_one(cast)
    _ = cast.ann.owes(cast.bo)
    expect_refusal(ann.take_back_late([batteries(1)]), "transfer_open")
    expect_offset(send_offset(1), against_id: 3)
    expect ann.shortages() == ["recovered", "lost"]

    expect ann.take_back_late([batteries(1)]).status() == 200
    expect ann.shortages() == ["recovered", "recovered"] and offset_ids() == [1, 3]
  })
}

test "an offset that names its other half is refused, and one with an empty object isn't" {
  with_cast(cast => {
    _ = (cast.bo.owes(cast.ann), cast.ann.owes(cast.bo, 2))
    expect support().post("/transfers/1/offset", `{"against_id":3}`).status() == 400
    expect open_ids() == ["1", "2", "3"]
    expect_offset(support().post("/transfers/1/offset", `{}`), against_id: 2)
  })
}

type Value = null | number | text | object
type Wrapping = json | json_as_form | form | list

// Returns a body that has this field, and its content type.
fn Wrapping.around(self, name: Str, value: Value) -> (Text, scenarios.BodyType) {
  written: Text = match value {
    :null => "null"
    :number => "2"
    :text => `""`
    :object => `{}`
  }

  object = `{` + json.quote(name) + ":" + written + "}"
  match self {
    :json => (object, :json)
    :json_as_form => (object, :form)
    :form => ("{name.percent_encode()}={written}", :form)
    :list => ("[{object}]", :json)
  }
}

test "no offset is made for a request that says more than its path, however that's written" (
  name: Text,
) {
  set_time_limit(5m)
  with_cast(cast => {
    _ = (cast.bo.owes(cast.ann), cast.ann.owes(cast.bo))
    before = records_of([])
    for wrapping in Wrapping.all {
      for value in Value.all {
        (body, kind) = wrapping.around(name.first_bytes(40), value)
        expect support().post("/transfers/1/offset", body, kind).status() == 400
      }
    }

    expect records_of([]) == before
  })
}

test "an offset whose body says nothing is made, whatever its content type" {
  with_cast(cast => {
    _ = (cast.bo.owes(cast.ann), cast.ann.owes(cast.bo))
    reply = support().post("/transfers/1/offset", each("", "\n", `{}`, `{ }`), each(:json, :form))
    expect_offset(reply, against_id: 2)
  })
}

// ## Offsets that race or fail

test "offsets that race each other and a confirmation settle no transfer twice" {
  set_time_limit(5m)
  with_cast(cast => {
    _ = (cast.bo.owes(cast.ann, 2), cast.ann.owes(cast.bo))

    // All four need transfer 3. A confirmation is quicker, so it only loses if it's held back.
    head_start = each(0ms, 10ms, 1s)
    replies = simulate(only: [], () => tasks.map_index(4, i => {
      if i < 3 { return send_offset(i + 1) }
      scenarios.wait(head_start)
      cast.bo.confirm(3)
    }))

    (offset, left): (List<Int>, List<Text>) = match replies.map(reply => reply.status()) {
      [200, 409, 409, 409] | [409, 409, 200, 409] => ([1, 3], ["2"])
      [409, 200, 409, 409] => ([2, 3], ["1"])
      [409, 409, 409, 204] => ([], ["1", "2"])
      else => panic("just one of them should win")
    }

    expect offset_ids() == offset and open_ids() == left
    expect column(support(), "/surpluses?status=owed", "id") == left
  })
}

test "an offset that races a correction of its other half comes wholly before it or after" {
  set_time_limit(5m)
  with_cast(cast => {
    (first, second) = (cast.bo.owes(cast.ann), cast.ann.owes(cast.bo))
    head_start = each(0ms, 30ms, 1s)
    replies = simulate(only: [], () => tasks.map_index(2, i => {
      if i == 0 { return second.over.correct("return", remove: [batteries(1)]) }
      scenarios.wait(head_start)
      send_offset(1)
    }))

    statuses = first.short.shortages() + second.short.shortages()
    if replies[0].status() == 200 {
      expect_refusal(replies[1], "no_offset")
      expect statuses == ["swapped", "lost"] and offset_ids().is_empty()
    } else {
      expect_refusal(replies[0], "already_delivered")
      expect_offset(replies[1], against_id: 2)
      expect statuses == ["recovered", "recovered"]
    }
  })
}

test "whatever fails, an offset settles both or neither, and once if it's sent again" {
  set_time_limit(5m)
  with_cast(cast => {
    _ = (cast.bo.owes(cast.ann, 2), cast.ann.owes(cast.bo, 2))
    keyed = support().with_header("idempotency-key", "key")
    _ = simulate(() => send_offset(2, keyed))
    expect open_ids() is ["1", "2", "3", "4"] | ["1", "4"]

    expect_offset(send_offset(2, keyed), against_id: 3)
    expect offset_ids() == [2, 3] and open_ids() == ["1", "4"]
    expect column(support(), "/surpluses?status=owed", "id") == ["1", "4"]
  })
}

// ## Generated debts

// The giver owes one or two pieces to the lender who is `ahead` places after them.
type Seat = Int where 0 <= it < 3
type OneOrTwo = Int where 1 <= it <= 2
data Mixup { giver: Seat, ahead: OneOrTwo, count: OneOrTwo, is_cable: Bool }
type Mixups = List<Mixup> where 4 <= it.size <= 7

// `pick` chooses among all the transfers, whether or not they're still open.
type Pick = Int where 0 <= it < 14
data Request { pick: Pick, is_confirmation: Bool }
type Requests = List<Request> where 4 <= it.size <= 8

// A transfer, as the ticket has it. Its id is its position, counted from 1.
data Owed { giver: Int, taker: Int, model_id: Int, is_open: Bool = true }

test "an offset settles the oldest transfer that crosses it, and changes nothing else" (
  mixups: Mixups,
  requests: Requests,
) {
  set_time_limit(5m)
  with_cast(cast => {
    (lenders, cable) = ([cast.ann, cast.bo, cast.cy], scenes.add_model("Cable", "count"))
    var ledger = List<Owed>()
    for mixup in mixups {
      (giver, taker) = (mixup.giver, (mixup.giver + mixup.ahead) % 3)
      model_id = if mixup.is_cable { cable } else { 1 }
      _ = lenders[giver].owes(lenders[taker], mixup.count, model_id)
      ledger.grow_by(mixup.count, Owed { giver, taker, model_id })
    }

    add_bystanders(cast)
    for request in requests {
      at = request.pick % ledger.size
      if request.is_confirmation {
        status = lenders[ledger[at].taker].confirm(at + 1).status()
        expect status == if ledger[at].is_open { 204 } else { 409 }
        ledger[at].is_open = false
      } else {
        check_offset(edit ledger, at)
      }
    }

    // Once support has tried them all, no two that are left would cross.
    for at in reverse 0..ledger.size { check_offset(edit ledger, at) }

    left = shown_transfers()
    expect left.size == ledger.count(owed => owed.is_open)
    for one in left {
      expect not left.any(
        other => other.model_id == one.model_id
          and (other.from_lender_id, other.to_lender_id) == (one.to_lender_id, one.from_lender_id)
      )
    }
  })
}

// A battery that's paid for, one that's been charged, one that's lost, and a spare cable.
fn add_bystanders(cast: Cast) {
  ann = rent(cast.ann, cast.crew, [batteries(3)])
  _ = ann.take_back([`{"model_id":3,"count":1}`])
  expect cast.crew.decide(ann.charge(), "agree").status() == 200
    and ann.charge(at: 1).status() == 201
}

fn check_offset(edit ledger: List<Owed>, at: Int) {
  one = copy ledger[at]
  if not one.is_open { return expect_no_offset(at + 1, "settled") }
  against = ledger.find(Owed { giver: one.taker, taker: one.giver, model_id: one.model_id })
    else return expect_no_offset(at + 1)

  (before, balances) = (every_row(), balances_owed())
  expect_offset(send_offset(at + 1), against_id: against + 1)
  for settled in [at, against] { ledger[settled].is_open = false }

  // No lender gains or loses by it.
  expect balances_owed() == balances

  // Each debt has as many surpluses as shortages, so a transfer's have the same id.
  after = every_row()
  expect after.size == before.size
  changed = after.filter(row => not before.has(row)).map(row => (row.id, row.status))
  (low, high) = (min(at, against) + 1, max(at, against) + 1)
  expect changed
    == [(low, "recovered"), (high, "recovered"), (low, "delivered"), (high, "delivered")]
}

// This keeps every field, so that a change to any is noticed.
data WholeRow is Json { id: Int, status: Text, rest: json.Unknown }

fn every_row() -> List<WholeRow> {
  ["/shortages", "/surpluses", "/charges"].flat_map(path => items_of<WholeRow>(path))
}

// For each giver, taker and model, how many more pieces are owed that way than the other.
fn balances_owed() -> Map<(Int, Int, Int), Int> {
  var balances = Map<(Int, Int, Int), Int>()
  for each in shown_transfers() {
    balances.get_or_insert((each.from_lender_id, each.to_lender_id, each.model_id), 0) += 1
    balances.get_or_insert((each.to_lender_id, each.from_lender_id, each.model_id), 0) -= 1
  }

  balances.retain((_, count) => count != 0)
  balances
}
