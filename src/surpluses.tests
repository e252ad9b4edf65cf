import keys { KeyChecks }
import server/scenarios { day, move_clock }
import ./scenes {
  Cast, Party, Rental, add_party, batteries, book, column, expect_refusal, lens, rent, support,
  try_to_release, with_cast,
}

with scenarios
with Keys, KeyChecks = scenes.test_keys()

test "support releases a surplus only once no lender can be short of it" {
  with_cast(cast => {
    ann = rent(cast.ann, cast.crew, [batteries(1)])
    bo = rent(cast.bo, cast.crew, [batteries(1)])
    cy = rent(cast.cy, add_party("other", "crew"), [lens("C")])
    _ = bo.take_back([batteries(3), lens("C")])
    expect try_to_release(1).text_at("code") == "kits_out"

    _ = ann.take_back([])
    expect column(support(), "/surpluses?status=unclaimed", "id") == ["2", "3"]
    expect try_to_release(1).text_at("code") == "wrong_status"
    expect try_to_release(2, cast.bo.client).status() == 403
    expect try_to_release(2).status() == 204
    expect try_to_release(3).text_at("code") == "kits_out"

    _ = cy.take_back([])
    expect bo.surpluses() == ["owed", "released", "owed"]
  })
}

test "a lens can be released while another crew has a different one" {
  with_cast(cast => {
    _ = rent(cast.cy, add_party("other", "crew"), [lens("C")])
    _ = rent(cast.bo, cast.crew, [batteries(1)]).take_back([batteries(1), lens("X")])
    expect try_to_release(1).status() == 204
  })
}

// ## A released item that turns out to be a lender's

// Two days into Bo's rental, his return has S-100, and support releases it. Returns his rental.
fn release_lens_at_bos(cast: Cast, crew: Party) -> Rental {
  bo = rent(cast.bo, crew, [batteries(4)])
  move_clock(day * 2)
  _ = bo.take_back([batteries(4), lens("S-100")])
  expect try_to_release(1).status() == 204
  bo
}

fn come_back_without_lens(rental: Rental) {
  expect rental.hand_over([lens("S-100")]).status() == 200
  expect rental.take_back([]).status() == 200
}

test "a released lens in another lender's return is a swap, until it's home" {
  with_cast(cast => {
    // A booking of Ann's would hold up the release, if the same crew had Bo's kit.
    is_other_crew = each(false, true)
    booked = if is_other_crew { some(book(cast.ann, cast.crew)) } else { none }
    crew = if is_other_crew { add_party("other", "crew") } else { cast.crew }
    bo = release_lens_at_bos(cast, crew)
    ann = booked else book(cast.ann, cast.crew)
    come_back_without_lens(ann)
    expect ann.shortages() == ["swapped"] and bo.surpluses() == ["released", "owed"]
    expect column(support(), "/transfers", "from_lender") == ["bo"]
    expect column(support(), "/transfers", "to_lender") == ["ann"]
    expect_refusal(ann.charge(), "was_found")
    expect cast.ann.confirm(1, "S-100").status() == 204
    expect ann.shortages() == ["recovered"]

    second = book(cast.ann, cast.crew)
    come_back_without_lens(second)
    expect second.shortages() == ["lost"]
    second.pay()
  })
}

test "a lens that was seen and released before a rental began doesn't explain its loss" {
  with_cast(cast => {
    ann = book(cast.ann, cast.crew, 4, 6)
    _ = release_lens_at_bos(cast, cast.crew)
    move_clock(day)
    come_back_without_lens(ann)
    expect ann.shortages() == ["lost"] and column(support(), "/transfers", "id").is_empty()
    ann.pay()
  })
}

test "a released lens that went on to a third lender has no second transfer, and isn't charged" {
  with_cast(cast => {
    bo = release_lens_at_bos(cast, cast.crew)
    come_back_without_lens(book(cast.cy, cast.crew))
    expect cast.cy.confirm(1, "S-100").status() == 204
    ann = book(cast.ann, cast.crew)
    come_back_without_lens(ann)
    expect ann.shortages() == ["lost"] and bo.surpluses() == ["released", "delivered"]
    expect ann.charge().text_at("code") == "was_found"
  })
}
