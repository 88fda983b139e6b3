// On the day that a herd leaves, it has done its grazing, so its stay is no longer judged for
// cover. A stay of the cows from the 1st to the 3rd leaves 2,500 kg/ha.
import json
import server/scenarios { Reply, day, move_clock }
import ./samples { march }
import ./scene { HerdBody, PaddockBody, grazier, manager, plan, with_one_stay, with_server }

fn measure(paddock: Str, cover: Int) -> Reply {
  manager().patch("/paddocks/{paddock}", json.object().put("cover_kg_per_ha", cover).finish())
}

fn leave_on(stay: Str, leave: Int) -> Reply {
  grazier().patch("/stays/{stay}", json.object().put("leave", "{march(leave)}").finish())
}

fn expect_short_of_cover(reply: Reply, stay: Str, shortfall: Str) {
  expect reply.status() == 409 and reply.text_at("error") == "short_of_cover"
  expect reply.text_at("stay.id") == stay and reply.json_at("shortfall") == shortfall
}

test "the grass that's measured as a herd comes out may be under the residual" with scenarios {
  with_one_stay(rest_days: 21, arrive: 1, leave: 3, (ids, a) => {
    move_clock(day * 2)
    expect measure(ids.north, 1_400).status() == 200
    expect grazier().get("/paddocks/{ids.north}/grass").json_at("days.0")
      == `{"date":"2027-03-03","stay":null,"morning_kg_per_ha":1400.0,"grown_kg":100.000,"eaten_kg":0.000,"evening_kg_per_ha":1450.0}`
    expect grazier().get("/stays/{a}").text_at("status") == "under_way"
  })
}

test "a paddock that was left short still needs its rest from that day" with scenarios {
  with_one_stay(rest_days: 21, arrive: 1, leave: 3, (ids, _) => {
    move_clock(day * 2)
    expect measure(ids.north, 1_400).status() == 200

    early = plan(ids.cows, ids.north, 23, 24)
    expect early.status() == 409 and early.text_at("error") == "short_of_rest"
    expect early.int_at("shortfall.days") == 1
    expect plan(ids.cows, ids.north, 24, 25).status() == 201
  })
}

test "a new residual may be above what a herd leaves today" with scenarios {
  with_one_stay(rest_days: 21, arrive: 1, leave: 3, (ids, _) => {
    move_clock(day * 2)
    raised = manager().patch("/paddocks/{ids.north}", `{"residual_kg_per_ha":2600}`)
    expect raised.status() == 200 and raised.text_at("cover_kg_per_ha") == "2500.0"
  })
}

test "taking a herd out early lets a measurement in, and putting it back is judged again"
    with scenarios {
  with_one_stay(rest_days: 21, arrive: 1, leave: 3, (ids, a) => {
    move_clock(day)
    shortfall = `{"kg":700.000,"kg_per_ha":350.0}`
    expect_short_of_cover(measure(ids.north, 1_400), a, shortfall)
    expect leave_on(a, 2).status() == 200
    expect measure(ids.north, 1_400).status() == 200

    expect_short_of_cover(leave_on(a, 3), a, shortfall)
    expect grazier().get("/stays/{a}").text_at("leave") == "2027-03-02"
  })
}

test "a measurement on the day of leaving is still checked against later stays" with scenarios {
  with_one_stay(rest_days: 21, arrive: 1, leave: 3, (ids, _) => {
    later = plan(ids.cows, ids.north, 24, 28).text_at("id")
    move_clock(day * 2)
    expect_short_of_cover(measure(ids.north, 1_400), later, `{"kg":100.000,"kg_per_ha":50.0}`)
    expect measure(ids.north, 1_450).status() == 200
  })
}

test "a herd can come out today, however little grass there is" with scenarios {
  north = PaddockBody { name: "North", cover_kg_per_ha: 1_000, min_rest_days: 21 }
  bull = HerdBody { name: "Bull", size: 1, intake_kg_per_head: 10 }
  with_server(() => {
    paddock = manager().post("/paddocks", json.encode(north)).text_at("id")
    herd = grazier().post("/herds", json.encode(bull)).text_at("id")
    a = plan(herd, paddock, 1, 21).text_at("id")
    move_clock(day)
    expect_short_of_cover(leave_on(a, 3), a, `{"kg":820.000,"kg_per_ha":410.0}`)
    expect leave_on(a, 2).status() == 200
  })
}
