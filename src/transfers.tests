import keys { KeyChecks }
import server/scenarios
import ./scenes { batteries, column, lens, rent, support, with_cast }

with scenarios
with Keys, KeyChecks = scenes.test_keys()

test "the two lenders and support see who should hand what to whom" {
  with_cast(cast => {
    ann = rent(cast.ann, cast.crew, [batteries(1), lens("A")])
    bo = rent(cast.bo, cast.crew, [batteries(1)])
    cy = rent(cast.cy, cast.crew, [batteries(1)])
    _ = (ann.take_back([]), bo.take_back([batteries(2)]), cy.take_back([batteries(1), lens("A")]))

    for client in [cast.ann.client, support()] {
      expect column(client, "/transfers", "from_lender") == ["bo", "cy"]
    }

    expect cast.cy.client.get("/transfers").json_at("items")
      == `[{"id":2,"model_id":2,"model":"Lens","serial":"A",`
        + `"from_lender_id":4,"from_lender":"cy","to_lender_id":2,"to_lender":"ann"}]`
    expect cast.crew.client.get("/transfers").status() == 403
  })
}

test "a transfer ends when the lender who was short confirms that same piece" {
  with_cast(cast => {
    ann = rent(cast.ann, cast.crew, [batteries(2), lens("A")])
    bo = rent(cast.bo, cast.crew, [batteries(1)])
    _ = (ann.take_back([]), bo.take_back([batteries(2), lens("A")]))

    expect cast.bo.client.post("/transfers/1/confirm", `{}`).status() == 404
    expect cast.crew.client.post("/transfers/1/confirm", `{}`).status() == 403
    expect cast.ann.client.post("/transfers/1/confirm", `{}`).status() == 204
    expect cast.ann.client.post("/transfers/1/confirm", `{}`).text_at("code") == "settled"
    expect cast.ann.client.post("/transfers/2/confirm", `{}`).text_at("code") == "not_swapped"

    for body in [`{}`, `{"serial":"B"}`] {
      expect cast.ann.client.post("/transfers/3/confirm", body).text_at("code") == "other_piece"
    }

    expect cast.ann.client.post("/transfers/3/confirm", `{"serial":"a"}`).status() == 204
    expect ann.shortages() == ["recovered", "lost", "recovered"]
    expect bo.surpluses() == ["delivered", "delivered"]
    expect support().get("/transfers").int_at("items.size") == 0
  })
}
