import keys { KeyChecks }
import tasks
import server/scenarios
import ./scenes { Rental, batteries, book, book_kit, lens, rent, with_cast }

with scenarios
with Keys, KeyChecks = scenes.test_keys()

test "a handover is recorded once, by the kit's lender" {
  with_cast(cast => {
    rental = book(cast.ann, cast.crew)
    expect Rental { ..rental, lender: cast.bo }.hand_over([batteries(2)]).status() == 404
    expect Rental { ..rental, lender: cast.crew }.hand_over([batteries(2)]).status() == 403
    expect rental.hand_over([]).status() == 400
    expect rental.hand_over([batteries(2)]).text_at("status") == "out"
    expect rental.hand_over([batteries(2)]).text_at("code") == "wrong_status"
    expect cast.ann.client.post("/bookings/{rental.id}/cancel", "").status() == 409

    next = book_kit(cast.ann, rental.kit_id, cast.crew, 3, 5)
    expect next.hand_over([batteries(2)]).text_at("code") == "kit_out"
  })
}

test "an item doesn't go out twice, even if two lenders try at once" {
  with_cast(cast => {
    rentals = [book(cast.ann, cast.crew), book(cast.bo, cast.crew)]
    replies = tasks.map_index(2, i => rentals[i].hand_over([batteries(1), lens("L1")]))
    expect replies.map(reply => reply.status()).sorted() == [200, 409]
    expect replies.any(reply => reply.contains("item_out") and reply.contains("lines[1]"))
  })
}

test "an item that's paid for, or is with another lender, can't go out" {
  with_cast(cast => {
    ann = rent(cast.ann, cast.crew, [lens("A"), lens("B")])
    _ = (ann.take_back([]), rent(cast.bo, cast.crew, [batteries(1)]).take_back([lens("B")]))
    _ = cast.crew.decide(ann.charge(at: 0), "agree")
    expect ann.shortages() == ["paid", "swapped"]
    next = book(each(cast.ann, cast.bo), cast.crew)
    for serial in ["A", "B"] {
      expect next.hand_over([lens(serial)]).text_at("code") == "item_missing"
    }
  })
}
