import keys { KeyChecks }
import server/scenarios { Reply }
import ./scenes { add_party, batteries, column, lens, rent, support, with_cast }

with scenarios
with Keys, KeyChecks = scenes.test_keys()

fn try_to_release(id: Int) -> Reply { support().post("/surpluses/{id}/release", "") }

test "support releases a surplus only once no lender can be short of it" {
  with_cast(cast => {
    ann = rent(cast.ann, cast.crew, [batteries(1)])
    bo = rent(cast.bo, cast.crew, [batteries(1)])
    cy = rent(cast.cy, add_party("other", "crew"), [lens("C")])
    _ = bo.take_back([batteries(3), lens("C")])
    expect try_to_release(1).text_at("code") == "kits_out"

    _ = ann.take_back([])
    expect column(support(), "/surpluses?status=unclaimed", "id") == ["2", "3"]
    expect try_to_release(1).text_at("code") == "wrong_status"
    expect cast.bo.client.post("/surpluses/2/release", "").status() == 403
    expect try_to_release(2).status() == 204
    expect try_to_release(3).text_at("code") == "kits_out"

    _ = cy.take_back([])
    expect bo.surpluses() == ["owed", "released", "owed"]
  })
}

test "a battery that support released doesn't stop a charge for one that's lost" {
  with_cast(cast => {
    _ = rent(cast.bo, cast.crew, [batteries(1)]).take_back([batteries(2)])
    expect try_to_release(1).status() == 204
    ann = rent(cast.ann, cast.crew, [batteries(1)])
    _ = ann.take_back([])
    expect cast.crew.decide(ann.charge(), "agree").status() == 200
  })
}

test "a lens can be released while another crew has a different one" {
  with_cast(cast => {
    _ = rent(cast.cy, add_party("other", "crew"), [lens("C")])
    _ = rent(cast.bo, cast.crew, [batteries(1)]).take_back([batteries(1), lens("X")])
    expect try_to_release(1).status() == 204
  })
}
