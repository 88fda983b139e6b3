// Tests of the whole server: who may call it, and what survives races and failures.
import server/scenarios { anonymous }
import ./scene { grazier, manager, north, signed_in }

fn with_server(steps: fn()) { scenarios.run(main, settings: scene.tokens, steps) }

test "only the manager adds a paddock" with scenarios {
  with_server(() => {
    expect anonymous().post("/paddocks", north).status() == 401
    expect signed_in("eve").post("/paddocks", north).status() == 401
    expect grazier().post("/paddocks", north).status() == 403

    added = manager().post("/paddocks", north)
    expect added.status() == 201 and added.text_at("name") == "North"
  })
}

test "a number that's out of range is refused" with scenarios {
  with_server(() => {
    for area in ["0", "-1", "0.001", "100001"] {
      reply = manager().post("/paddocks", north.replace(`"area_ha":2`, "\"area_ha\":{area}"))
      expect reply.status() == 400 and reply.text_at("field") == "area_ha"
    }
  })
}
