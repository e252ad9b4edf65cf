import keys { KeyChecks }
import sql { Sql }
import server/db { Schema }
import server/scenarios
import server/test_db
import ./database
import ./main
import ./scenes { add_party, column, expect_refusal, support, with_server }

with scenarios
with Keys, KeyChecks = scenes.test_keys()

test "a model is in the catalog once, however it's spelled" {
  with_server(() => {
    (ann, bo) = (add_party("ann", "lender").client, add_party("bo", "lender").client)
    expect ann.post("/models", `{"name":"Sony NP-F970","tracking":"count"}`).status() == 201
    expect ann.post("/models", `{"name":"Sigma 35mm","tracking":"serial"}`).status() == 201
    again = bo.post("/models", `{"name":"sony npf970","tracking":"serial"}`)
    expect again.text_at("code") == "name_taken"
    expect bo.get("/models?name=npf").json_at("items")
      == `[{"id":1,"name":"Sony NP-F970","tracking":"count"}]`
  })
}

test "two names that differ only in a dash can't both be in the catalog" {
  with_server(() => {
    ann = add_party("ann", "lender").client
    expect ann.post("/models", `{"name":"XLR 1-5m","tracking":"count"}`).status() == 201
    expect_refusal(ann.post("/models", `{"name":"XLR 15m","tracking":"count"}`), "name_taken")
  })
}

test "a crew reads the catalog, but can't add to it" {
  with_server(() => {
    crew = add_party("crew", "crew").client
    _ = scenes.add_model("Battery", "count")
    expect crew.get("/models").int_at("items.size") == 1
    expect crew.post("/models", `{"name":"Lens","tracking":"serial"}`).status() == 403
  })
}

test "a name that's pasted with a no-break space or hyphen is the same model" {
  with_server(() => {
    ann = add_party("ann", "lender").client
    _ = scenes.add_model("Sony\u{a0}NP\u{2011}F970", "count")
    expect ann.get("/models?name=NP-F970").int_at("items.size") == 1
    again = ann.post("/models", `{"name":"Sony NP-F970","tracking":"count"}`)
    expect again.status() == 409
  })
}

// Unicode's own lists of spaces, dashes and invisible characters.
fn separators() -> List<Char> {
  var found = List<Char>()
  for property in ["White_Space", "Dash", "Default_Ignorable_Code_Point"] {
    ranges = unicode.property_ranges(property) else panic("Unicode has that property")
    for range in ranges.chunks(2) {
      for code in range[0]..=range[1] {
        found.push(Char.of(u32(code)) else panic("it isn't a surrogate"))
      }
    }
  }

  found
}

test "no space, dash or invisible character makes a new model, and other ASCII does" {
  for c in separators() { expect name_key("{c}NP{c}F970{c}") == name_key("NPF970") }

  for byte in 33..=126 {
    c = Char(u8(byte))
    if c != '-' { expect name_key("NP{c}F970") != name_key("NPF970") }
  }
}

const steps_before_rekeying = 27

test "an earlier build's models are found by their new keys, and its duplicates are kept" {
  names: List<Text> = ["a\u{2011}1", "a1", "b\u{a0}1", "b\u{2013}1"]
  runs = separators().chunks(90).map(chunk => chunk.map(c => "{c}").join(""))
  stored = names + List.filled_by(runs.size, at => "c{runs[at]}x{at}")
  models: Sql = """
    insert into model (name, name_key, tracking)
    select name, translate(name, ' -', ''), 'count' from unnest({stored}::text[]) name
    """

  test_db.run(
    main.main,
    database.Migrations.steps[..steps_before_rekeying],
    inserts: [models],
    () => {
      expect column(support(), "/models?name=a1", "id") == ["2"]
      expect column(support(), "/models?name=b1", "id") == ["3"]
      expect column(support(), "/models?name=cx", "id").size == runs.size
      expect column(support(), "/models", "id").size == stored.size
    },
  )
}
