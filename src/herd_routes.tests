import server/scenarios { Reply }
import ./scene { add_herd, expect_bad_field, grazier, signed_in, with_one_stay, with_server }

test "any grazier can add, change and remove a herd" with scenarios {
  with_server(() => {
    path = "/herds/{add_herd("Cows")}"
    changed = signed_in("gil").patch(path, `{"size":60}`)
    expect changed.int_at("size") == 60 and changed.text_at("intake_kg_per_head") == "12.00"
    expect grazier().get(path).body == changed.body
    expect grazier().get("/herds").json_at("herds.0") == changed.body

    for bad in [`{"size":0}`, `{"size":1.5}`, `{"intake_kg_per_head":0}`, `{"name":""}`] {
      expect grazier().patch(path, bad).status() == 400
    }

    expect grazier().delete(path).status() == 204
    expect grazier().get(path).status() == 404 and grazier().delete(path).status() == 404
  })
}

fn set_field(herd: Str, field: Str, value: Str) -> Reply {
  grazier().patch("/herds/{herd}", "\{\"{field}\":{value}}")
}

test "a herd's size, intake and name go up to their limits, and a name may be another's"
    with scenarios {
  with_one_stay(rest_days: 4, arrive: 3, leave: 5, (ids, _) => {
    expect set_field(ids.heifers, "size", "1000000").status() == 200
    expect set_field(ids.heifers, "intake_kg_per_head", "1000").status() == 200
    expect set_field(ids.heifers, "name", json.quote("é".repeat(100))).status() == 200
    expect set_field(ids.heifers, "name", `"Cows"`).status() == 200

    expect_bad_field(set_field(ids.heifers, "size", "1000001"), "size")
    for intake in ["1000.01", "12.345"] {
      expect_bad_field(set_field(ids.heifers, "intake_kg_per_head", intake), "intake_kg_per_head")
    }

    expect_bad_field(set_field(ids.heifers, "name", json.quote("a".repeat(101))), "name")
  })
}
