import keys { KeyChecks }
import server/scenarios { anonymous }
import ./scenes { add_party, support, with_server }

with scenarios
with Keys, KeyChecks = scenes.test_keys()

test "only support adds accounts" {
  with_server(() => {
    body = `{"name":"Eve","role":"support"}`
    expect anonymous().post("/accounts", body).status() == 401
    expect add_party("ann", "lender").client.post("/accounts", body).status() == 403
    expect add_party("crew", "crew").client.post("/accounts", body).status() == 403
    expect add_party("sam", "support").client.post("/accounts", body).status() == 201
    expect support().post("/accounts", `{"name":" ","role":"crew"}`).status() == 400
  })
}

test "support sees every account, and others only their own" {
  with_server(() => {
    ann = add_party("ann", "lender")
    expect support().get("/accounts").int_at("items.size") == 2
    expect ann.client.get("/accounts").json_at("items") == `[{"id":2,"name":"ann","role":"lender"}]`
  })
}

test "a new token ends the last one" {
  with_server(() => {
    ann = add_party("ann", "lender")
    expect ann.client.post("/accounts/{ann.id}/token", "").status() == 403
    token = support().post("/accounts/{ann.id}/token", "").text_at("token")
    expect ann.client.get("/accounts").status() == 401
    expect scenes.with_token("ann", token).get("/accounts").status() == 200
    expect support().post("/accounts/1/token", "").status() == 409
    expect support().post("/accounts/99/token", "").status() == 404
  })
}
