import keys { KeyChecks }
import tasks
import server/scenarios
import ./scenes {
  add_kit, add_party, batteries, expect_refusal, rent, support, try_to_book, with_cast, with_server,
}

with scenarios
with Keys, KeyChecks = scenes.test_keys()

test "a crew books a kit, which only it, the lender and support see" {
  with_server(() => {
    (ann, bo) = (add_party("ann", "lender"), add_party("bo", "lender"))
    (crew, other_crew) = (add_party("crew", "crew"), add_party("other", "crew"))
    kit = add_kit(ann)
    expect try_to_book(kit, ann, 1, 3).status() == 403
    expect try_to_book(kit + 1, crew, 1, 3).status() == 404
    expect try_to_book(kit, crew, 3, 3).status() == 400
    expect try_to_book(kit, crew, 1, 3).text_at("status") == "booked"

    for client in [ann.client, crew.client, support()] {
      expect client.get("/bookings").int_at("items.size") == 1
    }

    for party in [bo, other_crew] {
      expect party.client.get("/bookings").int_at("items.size") == 0
    }
  })
}

test "a kit isn't booked twice for one time, even by requests that race" {
  with_server(() => {
    (ann, crew) = (add_party("ann", "lender"), add_party("crew", "crew"))
    kit = add_kit(ann)
    statuses = tasks.map_index(2, i => try_to_book(kit, crew, 1 + i, 3).status())
    expect statuses.sorted() == [201, 409]
    expect try_to_book(kit, crew, 3, 5).status() == 201
  })
}

test "a rental's dates can be booked again once its return is recorded" {
  with_cast(cast => {
    (ann, other) = (rent(cast.ann, cast.crew, [batteries(4)]), add_party("other", "crew"))
    expect_refusal(try_to_book(ann.kit_id, other, 1, 3), "kit_booked")
    _ = ann.take_back([batteries(4)])
    expect try_to_book(ann.kit_id, other, 1, 3).status() == 201
  })
}

test "canceling a booking frees its kit" {
  with_server(() => {
    (ann, crew) = (add_party("ann", "lender"), add_party("crew", "crew"))
    kit = add_kit(ann)
    path = "/bookings/{try_to_book(kit, crew, 1, 3).int_at("id")}/cancel"
    expect crew.client.post(path, "").status() == 403
    expect add_party("bo", "lender").client.post(path, "").status() == 404
    expect ann.client.post(path, "").text_at("status") == "canceled"
    expect ann.client.post(path, "").text_at("code") == "wrong_status"
    expect try_to_book(kit, crew, 1, 3).status() == 201
    expect ann.client.get("/bookings?status=canceled").int_at("items.size") == 1
  })
}

test "a crew cancels its own booking before it starts" {
  with_server(() => {
    crew = add_party("crew", "crew")
    id = try_to_book(add_kit(add_party("ann", "lender")), crew, 2, 3).int_at("id")
    expect add_party("other", "crew").client.post("/bookings/{id}/cancel", "").status() == 404
    expect crew.client.post("/bookings/{id}/cancel", "").text_at("status") == "canceled"
  })
}
