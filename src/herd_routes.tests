import server/scenarios
import ./scene { add_herd, grazier, signed_in, with_server }

test "any grazier can add, change and remove a herd" with scenarios {
  with_server(() => {
    path = "/herds/{add_herd("Cows")}"
    changed = signed_in("gil").patch(path, `{"size":60}`)
    expect changed.int_at("size") == 60 and changed.text_at("intake_kg_per_head") == "12.00"
    expect grazier().get(path).body == changed.body
    expect grazier().get("/herds").json_at("herds.0") == changed.body

    for bad in [`{"size":0}`, `{"size":1.5}`, `{"intake_kg_per_head":0}`, `{"name":""}`] {
      expect grazier().patch(path, bad).status() == 400
    }

    expect grazier().delete(path).status() == 204
    expect grazier().get(path).status() == 404 and grazier().delete(path).status() == 404
  })
}
