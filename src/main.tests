// Tests of the whole server: who may call it, and what survives races and failures.
import tasks
import server/access_test { Customer }
import server/request_search
import server/scenarios { Reply, anonymous, day, move_clock, power_loss, start }
import ./revision_steps
import ./scene { grazier, manager, plan, signed_in, with_farm, with_server }

const north = scene.paddock("North", rest_days: 10)

test "only the manager adds a paddock" with scenarios {
  with_server(() => {
    expect anonymous().post("/paddocks", north).status() == 401
    expect signed_in("eve").post("/paddocks", north).status() == 401
    expect grazier().post("/paddocks", north).status() == 403

    added = manager().post("/paddocks", north)
    expect added.status() == 201 and added.text_at("name") == "North"
  })
}

test "the health check needs no token" with scenarios {
  with_server(() => {
    health = anonymous().get("/healthz")
    expect health.status() == 200 and health.body == "ok"
  })
}

test "a number that's out of range is refused" with scenarios {
  with_server(() => {
    for area in ["0", "-1", "0.001", "100001"] {
      reply = manager().post("/paddocks", north.replace(`"area_ha":2`, "\"area_ha\":{area}"))
      expect reply.status() == 400 and reply.text_at("field") == "area_ha"
    }
  })
}

test "the server won't start if a grazier has the manager's name or token" with scenarios {
  scenarios.run(main, autostart: false, settings: ["DATA=data"], () => {
    for graziers in ["mia:gus-0123456789abcdef", "gus:mia-0123456789abcdef"] {
      ended =
        scenarios.run_command("MANAGER_TOKENS=mia:mia-0123456789abcdef GRAZIER_TOKENS={graziers}")
      expect ended.exit_code == 2 and ended.stderr.contains("shares a name or a token")
    }
  })
}

// Makes the calls at once, in many orders, and expects just one to succeed.
fn race(first: concurrent fn() -> Reply, second: concurrent fn() -> Reply) {
  statuses = simulate(
    only: [],
    () => tasks.map_index(2, i => (if i == 0 { first() } else { second() }).status()),
  )
  expect statuses.count(status => status < 300) == 1 and statuses.has(409)
}

test "two stays that each fit can't both be added if one would lack rest" with scenarios {
  with_farm(rest_days: 10, ids => {
    race(
      () => plan(ids.cows, ids.north, 1, 3),
      () => signed_in("gil").post("/stays", scene.stay(ids.heifers, ids.north, 12, 13)),
    )
    expect grazier().get("/stays").int_at("stays.size") == 1
  })
}

test "a stay and a last_left can't both be saved if the stay would lack rest" with scenarios {
  with_farm(rest_days: 10, ids => {
    race(
      () => plan(ids.cows, ids.north, 10, 11),
      () => manager().patch("/paddocks/{ids.north}", `{"last_left":"2027-03-01"}`),
    )

    planned = grazier().get("/stays").int_at("stays.size") == 1
    expect planned == (grazier().get("/paddocks/{ids.north}").json_at("last_left") == "null")
  })
}

test "a larger herd and a higher residual can't both be saved if the grass allows just one"
    with scenarios {
  with_farm(rest_days: 10, ids => {
    expect plan(ids.cows, ids.north, 1, 6).status() == 201  // It leaves 1,750 kg/ha.
    race(
      () => grazier().patch("/herds/{ids.cows}", `{"size":58}`),
      () => manager().patch("/paddocks/{ids.north}", `{"residual_kg_per_ha":1700}`),
    )

    grew = grazier().get("/herds/{ids.cows}").int_at("size") == 58
    raised = grazier().get("/paddocks/{ids.north}").text_at("residual_kg_per_ha") == "1700.0"
    expect grew != raised
  })
}

test "whatever fails, an accepted stay is kept, and a retry doesn't add it twice" with scenarios {
  with_farm(rest_days: 10, ids => {
    move_clock(day * 2)  // so that the first edit saves the grass of a new day too
    replies = simulate(() => tasks.map_index(2, i => add_once(ids, i)))

    saved = grazier().get("/stays")
    for reply in replies {
      if reply.end is :status(201) { expect saved.contains(reply.text_at("id")) }
    }

    expect tasks.map_index(2, i => add_once(ids, i)).all(reply => reply.status() == 201)
    power_loss()
    start([])
    expect grazier().get("/stays").int_at("stays.size") == 2
    expect grazier().get("/paddocks/{ids.north}").text_at("cover_kg_per_ha") == "3100.0"
    expect plan(ids.heifers, ids.north, 20, 21).text_at("error") == "short_of_rest"
  })
}

fn add_once(ids: scene.Ids, i: Int) -> Reply {
  stay = scene.stay(ids.cows, ids.north, 5 + i * 20, 7 + i * 20)
  grazier().with_header("idempotency-key", "key-{i}").post("/stays", stay)
}

// The next two tests find each route by themselves. Everyone here works on the same farm.
fn set_up_customer(name: Str) -> Customer {
  paddock = scene.add_paddock(name, rest_days: 10)
  herd = scene.add_herd(name)
  stay = plan(herd, paddock, 1, 3).text_at("id")
  _ = plan(herd, paddock, 13, 19)
  _ = grazier().patch("/stays/{stay}", `{"leave":"2027-03-02"}`)
  _ = grazier().patch("/herds/{herd}", `{"size":51}`)
  _ = manager().patch("/paddocks/{paddock}", `{"min_rest_days":11,"ceiling_kg_per_ha":4500}`)
  _ = manager().patch("/paddocks/{paddock}", `{"last_left":"2027-02-01"}`)
  measure = revision_steps.step("change_paddock", paddock, `"cover_kg_per_ha":3500`)
  _ = revision_steps.send([measure, revision_steps.hold(stay, 1)], manager())
  _ = revision_steps.send([
    revision_steps.add(herd, paddock, 40, 41),
    revision_steps.hold(stay, -1),
  ])
  _ = manager().post("/paddocks", north)
  _ = grazier().post("/herds", scene.herd("Cows"))
  Customer {
    people: [manager(), grazier()],
    refused: [(grazier(), "POST PUT PATCH DELETE /paddocks/*")],
  }
}

test "each route needs a token, and those that change a paddock need the manager's" with scenarios {
  set_time_limit(5m)
  access_test.run(steps => with_server(steps), set_up_customer, [:shared("/*")])
}

test "no sequence of requests breaks a rule" (seed: request_search.Seed) with scenarios {
  set_time_limit(120s)
  request_search.run(steps => with_server(steps), seed, set_up_customer)
}
