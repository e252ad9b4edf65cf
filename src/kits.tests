import keys { KeyChecks }
import server/scenarios
import ./scenes { add_kit, add_party, with_server }

with scenarios
with Keys, KeyChecks = scenes.test_keys()

test "only lenders have kits, and each sees their own" {
  with_server(() => {
    (ann, bo) = (add_party("ann", "lender"), add_party("bo", "lender"))
    _ = (add_kit(ann, "FX6"), add_kit(bo, "Komodo"))
    expect ann.client.get("/kits").json_at("items") == `[{"id":1,"name":"FX6"}]`
    expect add_party("crew", "crew").client.post("/kits", `{"name":"Mine"}`).status() == 403
  })
}
