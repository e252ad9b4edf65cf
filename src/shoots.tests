import keys { KeyChecks }
import server/scenarios { day, move_clock }
import ./scenes { add_party, batteries, book, expect_refusal, rent, with_cast }

with scenarios
with Keys, KeyChecks = scenes.test_keys()

test "a piece isn't lost until each rental that overlapped its own is back or canceled" {
  with_cast(cast => {
    ann = rent(cast.ann, cast.crew, [batteries(1)])
    bo = rent(cast.bo, cast.crew, [batteries(1)])
    unrecorded = book(cast.cy, cast.crew)
    _ = ann.take_back([])
    expect ann.shortages() == ["waiting"]
    _ = bo.take_back([batteries(1)])
    expect ann.shortages() == ["waiting"]
    _ = cast.cy.client.post("/bookings/{unrecorded.id}/cancel", "")
    expect ann.shortages() == ["lost"]
  })
}

test "a loss doesn't wait for another crew, or for a rental that began after its return" {
  with_cast(cast => {
    ann = rent(cast.ann, cast.crew, [batteries(1)])
    _ = rent(cast.bo, add_party("other", "crew"), [batteries(1)])
    next = book(cast.cy, cast.crew, 2, 4)
    _ = ann.take_back([])
    move_clock(day * 2)
    _ = next.hand_over([batteries(1)])
    expect ann.shortages() == ["lost"]
  })
}

test "a loss waits for a kit that went out before its booked start" {
  with_cast(cast => {
    ann = rent(cast.ann, cast.crew, [batteries(1)])
    _ = (rent(cast.bo, cast.crew, [batteries(1)], 20, 22), ann.take_back([]))
    expect ann.shortages() == ["waiting"] and ann.charge().text_at("code") == "kits_out"
  })
}

test "a backdated booking holds up a charge until its own lender cancels it" {
  with_cast(cast => {
    move_clock(day * 5)
    ann = rent(cast.ann, cast.crew, [batteries(4)], 5, 7)
    _ = ann.take_back([batteries(3)])
    expect ann.shortages() == ["lost"]

    path = "/bookings/{book(cast.cy, cast.crew, 1, 3).id}/cancel"
    refusal = ann.charge()
    expect ann.shortages() == ["waiting"]
    expect_refusal(refusal, "kits_out")
    expect cast.ann.client.post(path, "").status() == 404
    expect cast.cy.client.post(path, "").status() == 200 and ann.shortages() == ["lost"]
  })
}
