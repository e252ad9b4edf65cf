import keys { KeyChecks }
import server/scenarios { day, move_clock }
import ./scenes {
  Cast, Party, Rental, add_party, batteries, book, column, expect_refusal, lens, rent, support,
  try_to_release, with_cast,
}

with scenarios
with Keys, KeyChecks = scenes.test_keys()

test "support releases a surplus only once no lender can be short of it" {
  with_cast(cast => {
    ann = rent(cast.ann, cast.crew, [batteries(1)])
    bo = rent(cast.bo, cast.crew, [batteries(1)])
    cy = rent(cast.cy, add_party("other", "crew"), [lens("C")])
    _ = bo.take_back([batteries(3), lens("C")])
    expect try_to_release(1).text_at("code") == "kits_out"

    _ = ann.take_back([])
    expect column(support(), "/surpluses?status=unclaimed", "id") == ["2", "3"]
    expect try_to_release(1).text_at("code") == "wrong_status"
    expect try_to_release(2, cast.bo.client).status() == 403
    expect try_to_release(2).status() == 204
    expect try_to_release(3).text_at("code") == "kits_out"

    _ = cy.take_back([])
    expect bo.surpluses() == ["owed", "released", "owed"]
  })
}

test "a lens can be released while another crew has a different one" {
  with_cast(cast => {
    _ = rent(cast.cy, add_party("other", "crew"), [lens("C")])
    _ = rent(cast.bo, cast.crew, [batteries(1)]).take_back([batteries(1), lens("X")])
    expect try_to_release(1).status() == 204
  })
}

// ## A released battery gives way to a return

// The crew rents four batteries. By default that's booked from the scene's first moment.
fn rent_four(lender: Party, cast: Cast, from_day: Int = 1) -> Rental {
  rent(lender, cast.crew, [batteries(4)], from_day, from_day + 2)
}

// Two days on, Bo's kit comes back with a spare, and support releases it. Returns his rental.
fn release_bos_spare(cast: Cast) -> Rental {
  move_clock(day * 2)
  bo = rent_four(cast.bo, cast)
  expect bo.take_back([batteries(5)]).status() == 200 and try_to_release(1).status() == 204
  bo
}

test "a released battery is a swap once a kit that another rental links to it comes back short" {
  with_cast(cast => {
    (bo, cy) = (rent_four(cast.bo, cast, 10), rent_four(cast.cy, cast, 10))
    _ = bo.take_back([batteries(5)])
    ann = rent_four(cast.ann, cast, 10)
    _ = cy.take_back([batteries(4)])
    expect try_to_release(1).status() == 204

    _ = ann.take_back([batteries(3)])
    expect ann.shortages() == ["swapped"]
      and column(support(), "/transfers", "from_lender") == ["bo"]
    expect bo.surpluses() == ["owed"] and bo.surpluses("id") == ["1"]
    expect_refusal(ann.charge(), "was_found")

    expect bo.correct("return", remove: [batteries(1)]).status() == 200
    expect bo.surpluses() == ["voided"] and ann.shortages() == ["lost"]
    ann.pay()
  })
}

test "a released battery cancels one shortage of a kit that's only booked into its shoot later" {
  with_cast(cast => {
    bo = release_bos_spare(cast)
    (lender, from_day, first, spare) = each(
      (cast.ann, 1, "swapped", "owed"),
      (cast.bo, 1, "recovered", "delivered"),
      (cast.ann, 10, "lost", "released"),
    )

    second = rent_four(lender, cast, from_day)
    _ = second.take_back([batteries(2)])
    expect second.shortages() == [first, "lost"] and bo.surpluses() == [spare]
    second.pay(at: 1)
  })
}

test "a return's shortage takes an unclaimed battery before a released one" {
  with_cast(cast => {
    bo = release_bos_spare(cast)
    (cy, ann) = (rent_four(cast.cy, cast), rent_four(cast.ann, cast))
    _ = (cy.take_back([batteries(5)]), ann.take_back([batteries(3)]))
    expect column(cast.ann.client, "/transfers", "from_lender") == ["cy"]
    expect bo.surpluses() == ["released"]
  })
}

test "of two released batteries, a return's shortage takes the older" {
  with_cast(cast => {
    (bo, cy) = (release_bos_spare(cast), rent_four(cast.cy, cast))
    expect cy.take_back([batteries(5)]).status() == 200 and try_to_release(2).status() == 204
    _ = rent_four(cast.ann, cast).take_back([batteries(3)])
    expect bo.surpluses() == ["owed"] and cy.surpluses() == ["released"]
  })
}

// ## A released item that turns out to be a lender's

// Two days into Bo's rental, his return has S-100, and support releases it. Returns his rental.
fn release_lens_at_bos(cast: Cast, crew: Party) -> Rental {
  bo = rent(cast.bo, crew, [batteries(4)])
  move_clock(day * 2)
  _ = bo.take_back([batteries(4), lens("S-100")])
  expect try_to_release(1).status() == 204
  bo
}

fn come_back_without_lens(rental: Rental) {
  expect rental.hand_over([lens("S-100")]).status() == 200
  expect rental.take_back([]).status() == 200
}

test "a released lens in another lender's return is a swap, until it's home" {
  with_cast(cast => {
    // A booking of Ann's would hold up the release, if the same crew had Bo's kit.
    is_other_crew = each(false, true)
    booked = if is_other_crew { some(book(cast.ann, cast.crew)) } else { none }
    crew = if is_other_crew { add_party("other", "crew") } else { cast.crew }
    bo = release_lens_at_bos(cast, crew)
    ann = booked else book(cast.ann, cast.crew)
    come_back_without_lens(ann)
    expect ann.shortages() == ["swapped"] and bo.surpluses() == ["released", "owed"]
    expect column(support(), "/transfers", "from_lender") == ["bo"]
    expect column(support(), "/transfers", "to_lender") == ["ann"]
    expect_refusal(ann.charge(), "was_found")
    expect cast.ann.confirm(1, "S-100").status() == 204
    expect ann.shortages() == ["recovered"]

    second = book(cast.ann, cast.crew)
    come_back_without_lens(second)
    expect second.shortages() == ["lost"]
    second.pay()
  })
}

test "a lens that was seen and released before a rental began doesn't explain its loss" {
  with_cast(cast => {
    ann = book(cast.ann, cast.crew, 4, 6)
    _ = release_lens_at_bos(cast, cast.crew)
    move_clock(day)
    come_back_without_lens(ann)
    expect ann.shortages() == ["lost"] and column(support(), "/transfers", "id").is_empty()
    ann.pay()
  })
}

test "a released lens that went on to a third lender has no second transfer, and isn't charged" {
  with_cast(cast => {
    bo = release_lens_at_bos(cast, cast.crew)
    come_back_without_lens(book(cast.cy, cast.crew))
    expect cast.cy.confirm(1, "S-100").status() == 204
    ann = book(cast.ann, cast.crew)
    come_back_without_lens(ann)
    expect ann.shortages() == ["lost"] and bo.surpluses() == ["released", "delivered"]
    expect ann.charge().text_at("code") == "was_found"
  })
}
