import keys { KeyChecks }
import sql { Sql }
import tasks
import server/db { Schema }
import server/scenarios
import server/test_db
import ./database
import ./main
import ./scenes {
  Rental, add_party, batteries, book, charge_statuses, column, expect_refusal, lens, rent, support,
  try_to_release, with_cast,
}

with scenarios
with Keys, KeyChecks = scenes.test_keys()

test "a lost lens is settled only when its crew agrees to the price" {
  with_cast(cast => {
    ann = rent(cast.ann, cast.crew, [lens("A")])
    _ = ann.take_back([])
    expect cast.bo.client.post("/shortages/1/charges", `{"cents":1}`).status() == 404
    expect ann.charge(cents: -1).status() == 400

    first = ann.charge(cents: 90_000)
    expect ann.shortages() == ["payment_asked"]
    expect cast.ann.decide(first, "agree").status() == 403
    expect support().post("/charges/1/agree", "").status() == 403
    expect add_party("other", "crew").decide(first, "agree").status() == 404
    expect cast.crew.decide(first, "decline").text_at("status") == "declined"
    expect ann.shortages() == ["lost"]

    second = ann.charge(cents: 80_000)
    expect cast.ann.decide(second, "withdraw").text_at("status") == "withdrawn"
    third = ann.charge(cents: 85_000)
    expect cast.crew.decide(second, "agree").text_at("code") == "wrong_status"
    expect cast.crew.decide(third, "agree").text_at("status") == "agreed"
    expect ann.shortages() == ["paid"]
    expect ann.charge().text_at("code") == "already_charged"
    expect column(cast.crew.client, "/charges?status=agreed", "cents") == ["85000"]
    expect column(cast.bo.client, "/charges", "id").is_empty()
  })
}

test "an agreement is to the price that was offered, whatever its body says, and it's final" {
  with_cast(cast => {
    ann = rent(cast.ann, cast.crew, [batteries(4)])
    _ = ann.take_back([batteries(2)])
    offers = [ann.charge(at: 0), ann.charge(at: 1)]
    agreed = cast.crew.client.post("/charges/1/agree", `{"cents":5000}`)
    expect agreed.status() == 200 and agreed.text_at("status") == "agreed"
    expect agreed.int_at("cents") == 9000
    expect_refusal(cast.ann.decide(offers[0], "withdraw"), "wrong_status")

    // A list ignores a filter that it doesn't have.
    expect column(cast.ann.client, "/charges?status=agreed", "id") == ["1"]
    expect column(cast.ann.client, "/charges?state=agreed", "id") == ["1", "2"]
  })
}

test "a piece isn't charged while it could be in another kit, or once it's found there" {
  with_cast(cast => {
    ann = rent(cast.ann, cast.crew, [batteries(2)])
    bo = rent(cast.bo, cast.crew, [batteries(1)])
    _ = ann.take_back([])
    expect ann.charge().text_at("code") == "kits_out"
    _ = bo.take_back([batteries(2)])
    expect ann.charge(at: 0).text_at("code") == "was_found"

    // A third rental comes to light before the crew answers.
    charge = ann.charge(at: 1)
    _ = book(cast.cy, cast.crew)
    expect cast.crew.decide(charge, "agree").text_at("code") == "kits_out"
  })
}

test "a piece that turns up withdraws an offer, and reverses a payment" {
  with_cast(cast => {
    ann = rent(cast.ann, cast.crew, [lens("A"), batteries(2)])
    bo = rent(cast.bo, cast.crew, [batteries(1)])
    _ = (ann.take_back([]), bo.take_back([batteries(1)]))
    for at in 0..2 { _ = cast.crew.decide(ann.charge(at), "agree") }

    _ = ann.charge(at: 2)
    _ = bo.take_back_late([lens("A"), batteries(1)])
    expect ann.shortages() == ["swapped", "paid", "swapped"]
    expect charge_statuses() == ["reversed", "agreed", "withdrawn"]
  })
}

test "a stranger's late return reverses a payment, which removing it doesn't bring back" {
  with_cast(cast => {
    ann = rent(cast.ann, cast.crew, [lens("A1")])
    _ = ann.take_back([])
    ann.pay()
    cy = rent(cast.cy, add_party("other", "crew"), [batteries(4)])
    _ = (cy.take_back([batteries(4)]), cy.take_back_late([lens("A1")]))
    expect ann.shortages() == ["swapped"] and charge_statuses() == ["reversed"]
    expect column(support(), "/transfers", "from_lender") == ["cy"]

    expect cy.correct("late_return", remove: [lens("A1")]).status() == 200
    expect ann.shortages() == ["lost"] and charge_statuses() == ["reversed"]
    ann.pay()
  })
}

test "a payment doesn't stand if the piece is found at the same moment" {
  with_cast(cast => {
    (ann, bo) = (rent(cast.ann, cast.crew, [lens("A")]), rent(cast.bo, cast.crew, [lens("B")]))
    _ = (ann.take_back([]), bo.take_back([lens("B")]))
    offers = tasks.map_index(2, _ => ann.charge())
    expect offers.map(reply => reply.status()).sorted() == [201, 409]

    charge = offers.first_where(reply => reply.status() == 201) else panic("one was accepted")
    replies = tasks.map_index(2, i => {
      if i == 0 { cast.crew.decide(charge, "agree") } else { bo.take_back_late([lens("A")]) }
    })

    expect ann.shortages() == ["swapped"]
    expected = if replies[0].status() == 200 { "reversed" } else { "withdrawn" }
    expect charge_statuses() == [expected]
  })
}

test "a lens isn't charged if the lender who found it has lent it out before its late handover" {
  with_cast(cast => {
    ann = book(cast.ann, cast.crew)
    _ = rent(cast.bo, cast.crew, [batteries(1)]).take_back([batteries(1), lens("A")])
    _ = rent(cast.bo, add_party("other", "crew"), [lens("A")]).take_back([lens("A")])
    _ = (ann.hand_over([lens("A")]), ann.take_back([]))
    expect_refusal(ann.charge(), "was_found")
    expect column(support(), "/support/unresolved-pieces", "serial") == ["A"]

    _ = ann.take_back_late([lens("A")])
    expect ann.shortages() == ["recovered"]
  })
}

test "a lens that was swapped and came home can be charged if it's lost again" {
  with_cast(cast => {
    (first, second) = (rent(cast.ann, cast.crew, [lens("A")]), book(cast.ann, cast.crew))
    _ = (
      first.take_back([]),
      rent(cast.bo, cast.crew, [lens("B")]).take_back([lens("A"), lens("B")]),
    )
    _ = cast.ann.confirm(1, "A")
    _ = (second.hand_over([lens("A")]), second.take_back([]))
    second.pay()
  })
}

test "a lens isn't charged if it went from another lender's return to a third lender" {
  with_cast(cast => {
    (ann, cy) = (book(cast.ann, cast.crew), rent(cast.cy, cast.crew, [lens("A")]))
    _ = (cy.take_back([]), rent(cast.bo, cast.crew, [lens("B")]).take_back([lens("B"), lens("A")]))
    expect cast.cy.confirm(1, "A").status() == 204
    _ = (ann.hand_over([lens("A")]), ann.take_back([]))
    expect ann.charge().text_at("code") == "was_found"
    expect column(cast.bo.client, "/transfers", "id").is_empty()
  })
}

test "releasing another piece on the same return doesn't let a lens be charged" {
  with_cast(cast => {
    _ = rent(cast.bo, cast.crew, [lens("A")]).take_back([lens("A"), lens("X")])
    expect try_to_release(1).status() == 204
    ann = rent(cast.ann, cast.crew, [lens("A")])
    _ = ann.take_back([])
    expect ann.charge().text_at("code") == "was_found"
  })
}

// What the first build could leave: Ann's late handover closed Bo's surplus of her lens, and she
// has asked the crew to pay for it.
const first_build_steps = 19
const offer_for_a_found_lens: Sql = """
  insert into account (name, role) values ('ann', 'lender'), ('bo', 'lender'), ('crew', 'crew');
  insert into model (name, name_key, tracking) values ('Lens', 'lens', 'serial');
  insert into kit (lender_id, name) values (2, 'Kit'), (3, 'Kit');
  insert into booking (
      kit_id, lender_id, crew_id, starts_at, ends_at, status, handed_over_at, returned_at, shoot_id)
    select id, lender_id, 4, '2027-02-01Z', '2027-02-03Z', 'returned', now(), now(), 1
    from kit order by id;
  insert into sheet_line (booking_id, sheet, model_id, serial, count, recorded_by)
    values (2, 'return', 1, 'A', 1, 3), (1, 'handover', 1, 'A', 1, 2);
  insert into surplus (booking_id, model_id, serial, state) values (2, 1, 'A', 'seen_elsewhere');
  with short as (
    insert into shortage (booking_id, model_id, serial, state) values (1, 1, 'A', 'offered')
    returning id)
  insert into charge (shortage_id, cents) select id, 9000 from short
  """

test "an earlier build's offer for a lens in another lender's return can only be called off" {
  steps = database.Migrations.steps[..first_build_steps]
  var inserts: List<Sql> = [offer_for_a_found_lens]
  was_released = each(false, true)
  if was_released { inserts.push("update surplus set state = 'released'") }
  test_db.run(main.main, steps, inserts: inserts, () => {
    crew = scenes.with_token("crew", support().post("/accounts/4/token", "").text_at("token"))
    expect_refusal(crew.post("/charges/1/agree", ""), "was_found")
    expect crew.post("/charges/1/decline", "").text_at("status") == "declined"
  })
}

// What the build before a release gave way to a return could leave: Ann is two batteries short, and
// has asked the crew to pay for both, though Bo's return has one that was released.
const steps_before_returns_took_releases = 53
const offers_beside_a_release: Sql = """
  insert into account (name, role) values ('ann', 'lender'), ('bo', 'lender'), ('crew', 'crew');
  insert into model (name, name_key, tracking) values ('Battery', 'battery', 'count');
  insert into kit (lender_id, name) values (2, 'Kit'), (3, 'Kit');
  insert into booking (
      kit_id, lender_id, crew_id, starts_at, ends_at, status, handed_over_at, returned_at, shoot_id)
    select id, lender_id, 4, '2027-02-01Z', '2027-02-03Z', 'returned', now(), now(), 1
    from kit order by id;
  insert into sheet_line (booking_id, sheet, model_id, count, recorded_by)
    values (2, 'handover', 1, 1, 3), (2, 'return', 1, 2, 3), (1, 'handover', 1, 2, 2);
  insert into surplus (booking_id, model_id, state) values (2, 1, 'released');
  with short as (
    insert into shortage (booking_id, model_id, state) values (1, 1, 'offered'), (1, 1, 'offered')
    returning id)
  insert into charge (shortage_id, cents) select id, 9000 from short order by id
  """

test "of an earlier build's losses beside a released battery, only the real one can be paid for" {
  steps = database.Migrations.steps[..steps_before_returns_took_releases]
  test_db.run(main.main, steps, inserts: [offers_beside_a_release], () => {
    ann = scenes.with_token("ann", support().post("/accounts/2/token", "").text_at("token"))
    crew = scenes.with_token("crew", support().post("/accounts/4/token", "").text_at("token"))
    expect crew.post("/charges/1/agree", "").text_at("code") == "was_found"
    expect crew.post("/charges/1/decline", "").status() == 200
    expect crew.post("/charges/2/agree", "").status() == 200
    expect ann.post("/shortages/1/charges", `{"cents":9000}`).text_at("code") == "was_found"

    late = ann.with_header("idempotency-key", "key")
    expect late.post("/bookings/1/late-returns", scenes.sheet([batteries(1)])).status() == 200
    expect column(support(), "/shortages", "status") == ["recovered", "swapped"]
    expect charge_statuses() == ["declined", "reversed"]
  })
}

// ## Which payment is reversed

// The crew agrees to these prices for a rental's shortages, oldest first.
fn pay_each(rental: Rental, prices: [Int]) {
  for at, cents in prices { rental.pay(at, cents) }
}

fn prices(status: Str) -> List<Text> { column(support(), "/charges?status={status}", "cents") }

test "a battery that turns up, or never went out, reverses its booking's dearest charge" {
  with_cast(cast => {
    ann = rent(cast.ann, cast.crew, [batteries(4)])
    _ = ann.take_back([])
    pay_each(ann, [0, 9000, 5000, 0])
    expect ann.take_back_late([batteries(1)]).status() == 200 and prices("reversed") == ["9000"]
    expect ann.correct("handover", remove: [batteries(1)]).status() == 200
    expect prices("reversed") == ["9000", "5000"] and prices("agreed") == ["0", "0"]
    expect ann.shortages() == ["paid", "recovered", "voided", "paid"]
  })
}

test "a dearer charge doesn't draw a spare from another booking, or from an unpaid shortage" {
  with_cast(cast => {
    [ann, bo, cy] = [cast.ann, cast.bo, cast.cy].map(each => rent(each, cast.crew, [batteries(3)]))
      else panic("there are three")
    _ = (ann.take_back([]), bo.take_back([batteries(2)]), cy.take_back([batteries(3)]))
    pay_each(ann, [0, 100])
    pay_each(bo, [9000])
    expect cy.take_back_late([batteries(2)]).status() == 200
    expect ann.shortages() == ["paid", "swapped", "swapped"] and bo.shortages() == ["paid"]
  })
}

// Ann's and Bo's kits come to lack batteries one at a time, by corrections, so the ids of their
// shortages are mixed. Then spares turn up on a late return, which may be Cy's, or a kit turns out
// to have lacked one fewer. Ann's kit is needed again, and Bo's may be.
table Price | cents: Int? {
  unpaid    | none
  waived    | some(0)
  cheap     | some(50)
  dear      | some(90)
}

type Kit = Int where 0 <= it <= 1
type Spares = Int where 1 <= it <= 3
data Loss { kit: Kit, price: Price, has_stand_in: Bool }
type Losses = List<Loss> where 5 <= it.size <= 8
type News = at_cys(Spares) | at_home(Kit) | miscounted(Kit)
type Updates = List<News> where 2 <= it.size <= 4

test "whatever turns up, no charge is reversed ahead of a dearer one on its booking" (
  losses: Losses,
  updates: Updates,
  is_bos_needed: Bool,
) {
  set_time_limit(5m)
  with_cast(cast => {
    rentals = [cast.ann, cast.bo, cast.cy].map(lender => rent(lender, cast.crew, [batteries(1)]))
    for kit, rental in rentals {
      _ = rental.take_back([batteries(1)])
      if kit == 0 or is_bos_needed {
        _ = scenes.book_kit(rental.lender, rental.kit_id, cast.crew, 10, 12)
      }
    }

    for at, loss in losses { loss.record(rentals[loss.kit], id: at + 1) }

    var open = List.filled_by(losses.size, at => at)
    for turn, news in updates {
      // The line for a spare takes no account of prices.
      line = open.sorted_by(at => {
        is_needed = not losses[at].has_stand_in and (losses[at].kit == 0 or is_bos_needed)
        (losses[at].price != :unpaid, not is_needed, at)
      })

      kits = match news {
        :at_cys(count) => {
          expect rentals[2].take_back_late([batteries(count)], "late-{turn}").status() == 200
          line.first_items(count).map(at => losses[at].kit)
        }
        :at_home(kit) | :miscounted(kit) => {
          if not open.any(at => losses[at].kit == kit) { continue }
          reply = if news is :at_home(_) {
            rentals[kit].take_back_besides_transfers([batteries(1)], "late-{turn}")
          } else {
            rentals[kit].correct("handover", remove: [batteries(1)])
          }

          expect reply.status() == 200
          [kit]
        }
      }

      // Among equals, a spare goes to the first in line, and a correction voids the newest.
      order = if news is :miscounted(_) { open.reversed() } else { line }
      for kit in kits {
        own = order.filter(at => losses[at].kit == kit and open.has(at))
        gone = own.sorted_by(at => (losses[at].price != :unpaid, -Int(losses[at].price)))[0]
        open.retain(at => at != gone)
      }

      expect_dearest_reversed(losses)
      for at, status in column(support(), "/shortages", "status") {
        expect (status is "lost" | "paid") == open.has(at)
      }
    }
  })
}

fn Loss.record(self, rental: Rental, id: Int) {
  expect rental.correct("handover", add: [batteries(1)]).status() == 200
  if @has_stand_in {
    _ = rental.lender.client.put("/shortages/{id}/stand-in", `{"has_stand_in":true}`)
  }

  cents = @price.cents else return
  expect rental.crew.decide(rental.lender.ask_for(id, cents), "agree").status() == 200
}

fn losses_with_charge(losses: [Loss], status: Str) -> List<Loss> {
  ids = column(support(), "/charges?status={status}", "shortage_id")
  ids.map(id => losses[(id.to_int() else panic("an id is a number")) - 1])
}

fn expect_dearest_reversed(losses: [Loss]) {
  standing = losses_with_charge(losses, "agreed")
  for refunded in losses_with_charge(losses, "reversed") {
    expect not standing.any(
      loss => loss.kit == refunded.kit and Int(loss.price) > Int(refunded.price)
    )
  }
}
