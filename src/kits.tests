import keys { KeyChecks }
import server/scenarios
import ./scenes { add_kit, add_party, with_server }

with scenarios
with Keys, KeyChecks = scenes.test_keys()

test "a lender adds and sees their own kits, and a crew sees everyone's" {
  with_server(() => {
    (ann, bo) = (add_party("ann", "lender"), add_party("bo", "lender"))
    _ = (add_kit(ann, "FX6"), add_kit(bo, "Komodo"))
    expect ann.client.get("/kits").json_at("items") == `[{"id":1,"lender_id":2,"name":"FX6"}]`
    crew = add_party("crew", "crew").client
    expect crew.get("/kits").int_at("items.size") == 2
    expect crew.post("/kits", `{"name":"Mine"}`).status() == 403
  })
}
