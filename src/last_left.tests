// The manager can record the day that animals really left a paddock, and its rest is counted from
// that.
import json
import server/scenarios { Reply, day, move_clock, start }
import ./samples { march }
import ./scene { Ids, PaddockBody, grazier, manager, plan, with_one_stay }

fn north(ids: Ids) -> Text { "/paddocks/{ids.north}" }

fn set_last_left(ids: Ids, last_left: Int) -> Reply {
  manager().patch(north(ids), json.object().put("last_left", "{march(last_left)}").finish())
}

fn add_east(last_left: Int) -> Reply {
  east = PaddockBody { name: "East", min_rest_days: 10, last_left: march(last_left) }
  manager().post("/paddocks", json.encode(east))
}

test "last_left is null until it's given, and changes no stay and no grass" with scenarios {
  with_one_stay(rest_days: 10, arrive: 1, leave: 3, (ids, a) => {
    move_clock(day * 5)
    expect grazier().get(north(ids)).json_at("last_left") == "null"
    expect grazier().get("/paddocks").json_at("paddocks.0.last_left") == "null"
    grass = grazier().get("{north(ids)}/grass").body

    set = set_last_left(ids, 6)
    expect set.status() == 200 and set.text_at("last_left") == "2027-03-06"
    expect set.text_at("cover_kg_per_ha") == "2650.0"
    expect grazier().get(north(ids)).body == set.body
    expect grazier().get("/paddocks").text_at("paddocks.0.last_left") == "2027-03-06"
    expect grazier().get("{north(ids)}/grass").body == grass

    stay = grazier().get("/stays/{a}")
    expect stay.text_at("arrive") == "2027-03-01" and stay.text_at("leave") == "2027-03-03"
  })
}

test "last_left can come with other fields, and is kept when it's left out" with scenarios {
  with_one_stay(rest_days: 10, arrive: 1, leave: 3, (ids, _) => {
    move_clock(day * 5)
    both = manager().patch(north(ids), `{"last_left":"2027-03-05","cover_kg_per_ha":2000}`)
    expect both.text_at("last_left") == "2027-03-05" and both.text_at("cover_kg_per_ha") == "2000.0"
    expect manager().patch(north(ids), `{"name":"Top"}`).text_at("last_left") == "2027-03-05"

    east = add_east(last_left: 6)
    expect east.status() == 201 and east.text_at("last_left") == "2027-03-06"
  })
}

test "last_left can't be null, after today or a grazier's" with scenarios {
  with_one_stay(rest_days: 10, arrive: 1, leave: 3, (ids, _) => {
    move_clock(day * 5)
    for refused in [set_last_left(ids, 7), add_east(last_left: 7)] {
      expect refused.status() == 400 and refused.text_at("error") == "in_the_future"
    }

    with_null = scene.paddock("East", rest_days: 10).replace("}", `,"last_left":null}`)
    for refused in [
      manager().patch(north(ids), `{"last_left":null}`),
      manager().post("/paddocks", with_null),
    ] {
      expect refused.status() == 400 and refused.text_at("field") == "last_left"
    }

    expect grazier().patch(north(ids), `{"last_left":"2027-03-06"}`).status() == 403
    expect grazier().get(north(ids)).json_at("last_left") == "null"
    expect grazier().get("/paddocks").int_at("paddocks.size") == 2
  })
}

test "a last_left can be corrected, and outlasts a restart" with scenarios {
  with_one_stay(rest_days: 10, arrive: 1, leave: 3, (ids, _) => {
    move_clock(day * 5)
    expect set_last_left(ids, 6).status() == 200 and set_last_left(ids, 4).status() == 200
    start([])
    expect grazier().get(north(ids)).text_at("last_left") == "2027-03-04"
    expect plan(ids.cows, ids.north, 14, 16).status() == 201
  })
}

fn expect_short_of_rest(reply: Reply, days: Int) {
  expect reply.status() == 409 and reply.text_at("error") == "short_of_rest"
  expect reply.int_at("shortfall.days") == days
}

fn expect_short_since(reply: Reply, last_left: Int, days: Int) {
  expect_short_of_rest(reply, days)
  expect reply.text_at("last_left") == "{march(last_left)}" and not reply.contains("other_stay")
}

test "a stay needs its rest after last_left" with scenarios {
  with_one_stay(rest_days: 10, arrive: 1, leave: 3, (ids, _) => {
    move_clock(day * 5)
    expect set_last_left(ids, 6).status() == 200

    early = plan(ids.cows, ids.north, 13, 15)
    expect_short_since(early, last_left: 6, days: 3)
    expect early.text_at("message")
      == "The stay of Cows in North from 2027-03-13 to 2027-03-15 would be 3 days short of rest after the paddock was last left on 2027-03-06."
    expect plan(ids.cows, ids.north, 16, 18).status() == 201
  })
}

test "a last_left or a longer rest is refused if it leaves a planned stay short" with scenarios {
  with_one_stay(rest_days: 10, arrive: 1, leave: 3, (ids, _) => {
    later = plan(ids.cows, ids.north, 13, 15).text_at("id")
    move_clock(day * 5)
    refused = set_last_left(ids, 6)
    expect_short_since(refused, last_left: 6, days: 3)
    expect refused.text_at("stay.id") == later
    expect grazier().get(north(ids)).json_at("last_left") == "null"

    shift = `{"arrive":"2027-03-16","leave":"2027-03-18"}`
    expect grazier().patch("/stays/{later}", shift).status() == 200
    expect set_last_left(ids, 6).status() == 200
    longer = manager().patch(north(ids), `{"min_rest_days":11}`)
    expect_short_since(longer, last_left: 6, days: 1)
  })
}

test "last_left never shortens a rest, and on a tie the stay is named" with scenarios {
  with_one_stay(rest_days: 10, arrive: 1, leave: 3, (ids, a) => {
    move_clock(day * 5)
    for last_left in [3, 1] {
      expect set_last_left(ids, last_left).status() == 200
      early = plan(ids.cows, ids.north, 12, 14)
      expect_short_of_rest(early, days: 1)
      expect early.text_at("other_stay.id") == a and not early.contains("last_left")
    }
  })
}

test "a new paddock can be part way through its rest" with scenarios {
  with_one_stay(rest_days: 10, arrive: 1, leave: 3, (ids, _) => {
    move_clock(day * 5)
    east = add_east(last_left: 2).text_at("id")
    expect_short_since(plan(ids.cows, east, 6, 8), last_left: 2, days: 6)
    expect plan(ids.cows, east, 12, 14).status() == 201
  })
}

test "a stay that began before today isn't judged by last_left" with scenarios {
  with_one_stay(rest_days: 10, arrive: 1, leave: 3, (ids, a) => {
    expect_short_since(set_last_left(ids, 1), last_left: 1, days: 10)
    move_clock(day)
    expect set_last_left(ids, 2).status() == 200
    expect grazier().patch("/stays/{a}", `{"leave":"2027-03-04"}`).status() == 200
  })
}
