import keys { KeyChecks }
import server/scenarios { anonymous }
import ./scenes { add_party, support, with_server }

with scenarios
with Keys, KeyChecks = scenes.test_keys()

test "only support adds accounts" {
  with_server(() => {
    body = `{"name":"Eve","role":"support"}`
    expect anonymous().post("/accounts", body).status() == 401
    expect add_party("ann", "lender").client.post("/accounts", body).status() == 403
    expect add_party("crew", "crew").client.post("/accounts", body).status() == 403
    expect add_party("sam", "support").client.post("/accounts", body).status() == 201
    expect support().post("/accounts", `{"name":" ","role":"crew"}`).status() == 400
  })
}
