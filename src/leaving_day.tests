// On the day that a herd leaves, it has done its grazing, so its stay is no longer judged for
// cover.
import json
import server/scenarios { Reply, day, move_clock }
import ./main
import ./samples { march }
import ./scene { grazier, manager, plan }

const north = `{"name":"North","area_ha":2,"cover_kg_per_ha":3000,"regrowth_kg_per_ha":50,"min_rest_days":21,"residual_kg_per_ha":1500}`

data Grazing { paddock: Text, herd: Text, stay: Text }

// The herd arrives today, March 1. Unless a test says otherwise, it leaves 2,500 kg/ha on the 3rd.
fn with_grazing(paddock: Str = north, herd: Str = scene.cows, leave: Int = 3, steps: fn(Grazing)) {
  scenarios.run(main.main, settings: scene.tokens, () => {
    paddock_id = manager().post("/paddocks", paddock).text_at("id")
    herd_id = grazier().post("/herds", herd).text_at("id")
    stay = plan(herd_id, paddock_id, 1, leave).text_at("id")
    steps(Grazing { paddock: paddock_id, herd: herd_id, stay })
  })
}

fn Grazing.measure(self, cover: Int) -> Reply {
  manager().patch("/paddocks/{@paddock}", json.object().put("cover_kg_per_ha", cover).finish())
}

fn Grazing.leave_on(self, leave: Int) -> Reply {
  grazier().patch("/stays/{@stay}", json.object().put("leave", "{march(leave)}").finish())
}

fn expect_short_of_cover(reply: Reply, stay: Str, shortfall: Str) {
  expect reply.status() == 409 and reply.text_at("error") == "short_of_cover"
  expect reply.text_at("stay.id") == stay and reply.json_at("shortfall") == shortfall
}

test "the grass that's measured as a herd comes out may be under the residual" with scenarios {
  with_grazing(grazing => {
    move_clock(day * 2)
    expect grazing.measure(1_400).status() == 200
    expect grazier().get("/paddocks/{grazing.paddock}/grass").json_at("days.0")
      == `{"date":"2027-03-03","stay":null,"morning_kg_per_ha":1400.0,"grown_kg":100.000,"eaten_kg":0.000,"evening_kg_per_ha":1450.0}`
    expect grazier().get("/stays/{grazing.stay}").text_at("status") == "under_way"
  })
}

test "a paddock that was left short still needs its rest from that day" with scenarios {
  with_grazing(grazing => {
    move_clock(day * 2)
    expect grazing.measure(1_400).status() == 200

    early = plan(grazing.herd, grazing.paddock, 23, 24)
    expect early.status() == 409 and early.text_at("error") == "short_of_rest"
    expect early.int_at("shortfall.days") == 1
    expect plan(grazing.herd, grazing.paddock, 24, 25).status() == 201
  })
}

test "a new residual may be above what a herd leaves today" with scenarios {
  with_grazing(grazing => {
    move_clock(day * 2)
    raised = manager().patch("/paddocks/{grazing.paddock}", `{"residual_kg_per_ha":2600}`)
    expect raised.status() == 200 and raised.text_at("cover_kg_per_ha") == "2500.0"
  })
}

test "taking a herd out early lets a measurement in, and putting it back is judged again"
    with scenarios {
  with_grazing(grazing => {
    move_clock(day)
    shortfall = `{"kg":700.000,"kg_per_ha":350.0}`
    expect_short_of_cover(grazing.measure(1_400), grazing.stay, shortfall)
    expect grazing.leave_on(2).status() == 200
    expect grazing.measure(1_400).status() == 200

    expect_short_of_cover(grazing.leave_on(3), grazing.stay, shortfall)
    expect grazier().get("/stays/{grazing.stay}").text_at("leave") == "2027-03-02"
  })
}

test "a measurement on the day of leaving is still checked against later stays" with scenarios {
  with_grazing(grazing => {
    later = plan(grazing.herd, grazing.paddock, 24, 28).text_at("id")
    move_clock(day * 2)
    expect_short_of_cover(grazing.measure(1_400), later, `{"kg":100.000,"kg_per_ha":50.0}`)
    expect grazing.measure(1_450).status() == 200
  })
}

test "a herd can come out today, however little grass there is" with scenarios {
  bull = `{"name":"Bull","size":1,"intake_kg_per_head":10}`
  with_grazing(paddock: north.replace("3000", "1000"), herd: bull, leave: 21, grazing => {
    move_clock(day)
    expect_short_of_cover(grazing.leave_on(3), grazing.stay, `{"kg":820.000,"kg_per_ha":410.0}`)
    expect grazing.leave_on(2).status() == 200
  })
}
