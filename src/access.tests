import keys { KeyChecks }
import server/access_test { Customer }
import server/request_search
import server/scenarios
import server/two_worlds
import ./scenes { add_party, batteries, book, book_kit, lens, rent, support, with_server }

with scenarios
with Keys, KeyChecks = scenes.test_keys()

fn with_catalog(scene: fn()) {
  with_server(() => {
    _ = (scenes.add_model("Battery", "count"), scenes.add_model("Lens", "serial"))
    scene()
  })
}

// A customer is a crew and the two lenders whose kits it mixes up. Send a new route one request
// that works here, or the search below spends minutes on looking for one.
fn set_up_shoot(name: Str) -> Customer {
  (owner, holder) = (add_party("{name}-owner", "lender"), add_party("{name}-holder", "lender"))
  crew = add_party("{name}-crew", "crew")
  short = rent(owner, crew, [batteries(3), lens("{name}A"), lens("{name}B")])
  over = rent(holder, crew, [batteries(1)])
  _ = short.send_correction(
    owner.client,
    scenes.correction("handover", add: [batteries(1)], reason: name),
  )
  _ = (short.take_back([]), over.take_back([batteries(2), lens("{name}A"), lens("{name}X")]))
  _ = over.take_back_late([lens("{name}B")])
  expect owner.confirm(short.shortage_id(3), "{name}A").status() == 204
  _ = crew.decide(short.charge(at: 1), "agree")
  _ = crew.decide(short.charge(at: 2), "decline")
  _ = owner.decide(short.charge(at: 2), "withdraw")
  _ = short.charge(at: 2)
  _ = owner.owes(holder)
  expect support().post("/transfers/{short.shortages("id")[0]}/offset", "").status() == 200
  _ = rent(owner, crew, [batteries(1)], 3, 5)
  _ = (book_kit(owner, short.kit_id, crew, 5, 7), book(owner, crew, 5, 7))
  _ = owner.client.post("/bookings/{book(owner, crew, 5, 7).id}/cancel", "")
  Customer {
    people: [owner.client, holder.client, crew.client],
    staff: [support()],
    staff_only: [
      "/support/*", "POST /accounts/*", "/surpluses/:id/release", "/transfers/:id/offset",
    ],
    refused: [
      (
        crew.client,
        "POST PUT /* except /bookings /bookings/:id/cancel /charges/:id/agree /charges/:id/decline",
      ),
      (owner.client, "/charges/:id/agree"),
      (owner.client, "/charges/:id/decline"),
    ],
  }
}

test "each route keeps unrelated crews and lenders apart" {
  set_time_limit(10m)
  access_test.run(with_catalog, set_up_shoot, [
    :shared("/models"),
    :shared_reply("GET /kits"),
    :shared_input("POST /bookings", "kit_id"),

    // A serial number is recognized on anyone's sheet, which tells its last holder that it has
    // moved.
    :shared_table("surplus"),
  ])
}

test "no request breaks one of the database's rules" (seed: request_search.Seed) {
  set_time_limit(10m)
  for_support = [
    "POST /accounts",
    "POST /accounts/:id/token",
    "POST /surpluses/:id/release",
    "POST /transfers/:id/offset",
  ]
  request_search.run(with_catalog, seed, set_up_shoot, except: for_support, requests: 150)
}

// These only work once, so the test above can't try them in each role.
test "a crew can't do a lender's part, nor a lender the crew's" {
  with_server(() => {
    (crew, lender) = (add_party("crew", "crew").client, add_party("ann", "lender").client)
    for path in ["/bookings/1/handover", "/bookings/1/return"] {
      expect crew.post(path, scenes.sheet([batteries(1)])).status() == 403
    }

    keyed = crew.with_header("idempotency-key", "key")
    expect keyed.post("/bookings/1/corrections", scenes.correction("handover")).status() == 403
    expect crew.post("/shortages/1/charges", `{"cents":1}`).status() == 403
    expect crew.post("/charges/1/withdraw", "").status() == 403
    for verb in ["agree", "decline"] { expect lender.post("/charges/1/{verb}", "").status() == 403 }
  })
}

// ## What an outsider can't tell
// Ids count everyone's rows, so both worlds have the same rows, and differ in what those say.

test "only its lender and crew learn a charge's price, or how it was answered" {
  set_time_limit(10m)
  two_worlds.run(with_catalog, worlds => {
    (ann, bo) = (add_party("ann", "lender"), add_party("bo", "lender"))
    (crew, other) = (add_party("crew", "crew"), add_party("other", "crew"))

    // Bo is in the same shoot, and he and Ann each hold a lens of the other's.
    short = rent(ann, crew, [lens("A"), lens("B"), batteries(1)])
    _ = (rent(bo, crew, [lens("C")]).take_back([lens("A")]), short.take_back([lens("C")]))
    _ = (rent(bo, other, [batteries(1)]), book(bo, other), book_kit(ann, short.kit_id, other, 5, 7))
    _ = worlds.secretly_either(
      owner: crew.client,
      outsiders: [bo.client, other.client],
      () => {
        _ = crew.decide(short.charge(at: 1, cents: 70_000), "agree")
        short.charge(at: 2, cents: 9000)
      },
      () => {
        _ = crew.decide(short.charge(at: 1, cents: 80_000), "decline")
        short.charge(at: 2, cents: 0)
      },
    )

    listed = support().get("/shortages")
    for at in 0..listed.int_at("items.size") {
      for outsider in [bo, other] { _ = outsider.confirm(listed.int_at("items.{at}.id"), "C") }
    }
  })
}
