import keys { KeyChecks }
import server/scenarios { day, move_clock }
import ./scenes { add_party, batteries, book, book_kit, column, lens, rent, support, with_cast }

with scenarios
with Keys, KeyChecks = scenes.test_keys()

const pieces_path: Str = "/support/unresolved-pieces"
const bookings_path: Str = "/support/incomplete-bookings"

test "support sees each unresolved piece, where it is, and what it's waiting for" {
  with_cast(cast => {
    ann = rent(cast.ann, cast.crew, [batteries(1), lens("A")])
    bo = rent(cast.bo, cast.crew, [batteries(1)])
    cy = rent(cast.cy, cast.crew, [batteries(1)])
    _ = book_kit(cast.ann, ann.kit_id, cast.crew, 5, 7)
    _ = (ann.take_back([]), bo.take_back([batteries(1), lens("A")]))

    shown = support().get(pieces_path)
    expect shown.text_at("items.0.status") == "waiting"
    expect shown.json_at("items.0.waiting_for") == "[{cy.id}]"
    expect shown.json_at("items.1")
      == `{"id":2,"booking_id":1,"model_id":2,"serial":"A","status":"swapped","has_stand_in":false,`
        + `"kit_id":1,"kit":"Kit","lender_id":2,"lender":"ann","crew_id":5,"crew":"crew",`
        + `"model":"Lens","held_by":"bo","waiting_for":[],"needed_at":"2027-03-05T09:00:00.000Z"}`
    expect column(support(), "{pieces_path}?kit_id={bo.kit_id}", "id").is_empty()
    for path in [pieces_path, bookings_path] { expect cast.ann.client.get(path).status() == 403 }
  })
}

test "a kit's upcoming bookings are incomplete until its pieces are settled" {
  with_cast(cast => {
    (ann, bo) =
      (rent(cast.ann, cast.crew, [batteries(2)]), rent(cast.bo, cast.crew, [batteries(1)]))
    other = add_party("other", "crew")
    later = book_kit(cast.ann, ann.kit_id, other, 10, 12)
    sooner = book_kit(cast.ann, ann.kit_id, other, 5, 7)
    canceled = book_kit(cast.ann, ann.kit_id, other, 7, 9)
    _ = cast.ann.client.post("/bookings/{canceled.id}/cancel", "")
    _ = (book_kit(cast.bo, bo.kit_id, other, 5, 7), book(cast.ann, other, 5, 7))
    _ = (ann.take_back([]), bo.take_back([batteries(2)]))
    expect column(support(), bookings_path, "id") == ["{sooner.id}", "{later.id}"]
    expect support().get(bookings_path).json_at("items.0.shortage_ids") == "[1,2]"
    after = support().get("{bookings_path}?limit=1").text_at("next")
    expect column(support(), "{bookings_path}?after={after}", "id") == ["{later.id}"]

    move_clock(day * 7)
    _ = cast.ann.confirm(1)
    charge = ann.charge(at: 1)
    expect column(support(), bookings_path, "id") == ["{later.id}"]
    expect support().get(bookings_path).json_at("items.0.shortage_ids") == "[2]"

    _ = cast.crew.decide(charge, "agree")
    for path in [pieces_path, bookings_path] { expect column(support(), path, "id").is_empty() }
  })
}

test "a stand-in completes a kit, and leaves its piece unresolved" {
  with_cast(cast => {
    ann = rent(cast.ann, cast.crew, [lens("A")])
    _ = (book_kit(cast.ann, ann.kit_id, cast.crew, 5, 7), ann.take_back([]))
    body = `{"has_stand_in":true}`
    expect cast.bo.client.put("/shortages/1/stand-in", body).status() == 404
    expect column(support(), bookings_path, "id").size == 1
    expect cast.ann.client.put("/shortages/1/stand-in", body).status() == 204
    expect column(support(), bookings_path, "id").is_empty()
    expect column(support(), pieces_path, "status") == ["lost"]
  })
}

test "a booking is incomplete only once its kit is back, and not if its lender has the piece" {
  with_cast(cast => {
    (holder, is_own) = each((cast.bo, false), (cast.ann, true))
    (four, a1) = (batteries(4), lens("A1"))
    (ann, second) = (rent(cast.ann, cast.crew, [four, a1]), rent(holder, cast.crew, [four]))
    move_clock(day * 4)
    next = book_kit(cast.ann, ann.kit_id, cast.crew, 10, 12)
    _ = second.take_back([four, a1])
    expect second.surpluses() == ["unclaimed"] and column(support(), bookings_path, "id").is_empty()

    _ = ann.take_back([four])
    if is_own {
      expect ann.shortages() == ["recovered"] and column(support(), bookings_path, "id").is_empty()
    } else {
      expect column(support(), bookings_path, "id") == ["{next.id}"]
      expect support().get(bookings_path).json_at("items.0.shortage_ids") == "[1]"
    }
  })
}
