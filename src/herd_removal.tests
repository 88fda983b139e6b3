// Removing a herd along with its stays. Days are days of March.
import tasks
import server/scenarios { Reply, TestClient, anonymous, day, kill, move_clock, power_loss, start }
import ./revision_steps { add, hold, send, step }
import ./samples { march }
import ./scene { Lettered, add_herd, grazier, manager, plan, refusal }

with scenarios

data TwoHerds { north: Text, south: Text, cows: Text, heifers: Text, a: Text, b: Text, e: Text }

TwoHerds is Lettered {
  fn letters(self) -> List<(Text, Text)> { [(@a, "A"), (@b, "B"), (@e, "E")] }
}

const as_planned = "Cows, Heifers: A 3-5, B 5-7, E 9-11"
const without_cows = "Heifers: E 9-11"

// The cows go to North and South, and then the heifers to North. Each needs 4 days of rest.
fn with_two_herds(steps: fn(TwoHerds)) {
  scene.with_farm(rest_days: 4, farm => {
    scene.Ids { north, south, cows, heifers } = farm
    a = plan(cows, north, 3, 5).text_at("id")
    b = plan(cows, south, 5, 7).text_at("id")
    e = plan(heifers, north, 9, 11).text_at("id")
    steps(TwoHerds { north, south, cows, heifers, a, b, e })
  })
}

fn remove(herd: Str, caller: TestClient = grazier()) -> Reply {
  caller.delete("/herds/{herd}?with_stays=true")
}

// Describes every herd and stay, as `as_planned` does.
fn TwoHerds.saved(self) -> Text {
  (herds, stays) = (grazier().get("/herds"), grazier().get("/stays?from={march(1)}"))
  names = List.filled_by(herds.int_at("herds.size"), i => herds.text_at("herds.{i}.name"))
  "{names.sorted().join(", ")}: {@stays_in(stays)}"
}

fn projected(paddock: Str, date: Int, field: Str = "morning_kg_per_ha") -> Text {
  grazier().get("/paddocks/{paddock}/grass?from={march(date)}&days=1").text_at("days.0.{field}")
}

test "a removed herd and its planned stays are gone, for single edits and for revisions" {
  with_two_herds(ids => {
    expect remove(ids.cows).status() == 204 and ids.saved() == without_cows
    for id in [ids.a, ids.b] {
      expect refusal(grazier().get("/stays/{id}")) == "404 not_found"
    }

    expect_no_cows(ids)
  })
}

fn expect_no_cows(ids: TwoHerds) {
  path = "/herds/{ids.cows}"
  expect refusal(grazier().get(path)) == "404 not_found"
  expect refusal(grazier().patch(path, `{"size":40}`)) == "404 not_found"
  expect refusal(grazier().delete(path)) == "404 not_found"
  expect refusal(remove(ids.cows)) == "404 not_found"
  expect refusal(plan(ids.cows, ids.south, 20, 22)) == "400 unknown_herd"

  added = send([add(ids.cows, ids.south, 20, 22)])
  expect refusal(added) == "400 unknown_herd" and added.int_at("step") == 1
  changed = send([step("change_herd", ids.cows, `"size":40`)])
  expect refusal(changed) == "404 not_found" and changed.int_at("step") == 1
}

test "the grass that a removed herd would have eaten is back in the projection" {
  with_two_herds(ids => {
    expect [9, 11].map(date => projected(ids.north, date)) == ["2800.0", "2300.0"]
    expect remove(ids.cows, manager()).status() == 204
    expect [9, 11].map(date => projected(ids.north, date)) == ["3400.0", "2900.0"]
    expect [3, 4].all(date => projected(ids.north, date, "eaten_kg") == "0.000")
  })
}

test "other herds can have a removed herd's days and grass" {
  with_two_herds(ids => {
    longer = `{"leave":"2027-03-15"}`
    occupied = plan(ids.heifers, ids.south, 5, 7)
    expect refusal(occupied) == "409 paddock_occupied" and occupied.int_at("shortfall.days") == 2
    short = grazier().patch("/stays/{ids.e}", longer)
    expect refusal(short) == "409 short_of_cover"
    expect short.text_at("shortfall.kg_per_ha") == "200.0"

    expect remove(ids.cows).status() == 204
    expect plan(ids.heifers, ids.south, 5, 7).status() == 201
    expect grazier().patch("/stays/{ids.e}", longer).status() == 200
  })
}

test "a herd's stays go only with a token and with_stays=true" {
  with_two_herds(ids => {
    for query in ["", "?with_stays=false"] {
      expect refusal(grazier().delete("/herds/{ids.cows}{query}")) == "409 has_stays"
    }

    for value in ["=maybe", "", "=", "=1", "=0", "=on", "=yes", "=TRUE", "=false&with_stays=true"] {
      expect grazier().delete("/herds/{ids.cows}?with_stays{value}").status() == 400
    }

    expect remove(ids.cows, anonymous()).status() == 401
    expect refusal(remove("unknown")) == "404 not_found"
    expect remove(add_herd("Goats")).status() == 204
    expect ids.saved() == as_planned
  })
}

test "a herd is removed with more stays than a revision could cancel" {
  with_two_herds(ids => {
    for i in 0..300 {
      expect plan(ids.cows, ids.south, 32 + i * 10, 33 + i * 10).status() == 201
    }

    expect remove(ids.cows).status() == 204 and ids.saved() == without_cows
  })
}

test "a removed herd keeps just the days that it has grazed, and the grass that it ate stays eaten" {
  (today, kept, north_on_the_9th) = each(
    (3, "", "3400.0"),
    (4, "A 3-4, ", "3100.0"),
    (5, "A 3-5, ", "2800.0"),
    (6, "A 3-5, B 5-6, ", "2800.0"),
    (8, "A 3-5, B 5-7, ", "2800.0"),
  )

  with_two_herds(ids => {
    move_clock(day * (today - 1))
    covers = grazier().get("/paddocks").body
    expect remove(ids.cows).status() == 204
    kill()
    start([])

    expect ids.saved() == "Heifers: {kept}E 9-11"
    expect grazier().get("/paddocks").body == covers and projected(ids.north, 9) == north_on_the_9th
    expect_no_cows(ids)
  })
}

test "a paddock still needs its rest after a removed herd" {
  with_two_herds(ids => {
    move_clock(day * 3)
    expect remove(ids.cows).status() == 204

    refused = grazier().patch("/stays/{ids.e}", `{"arrive":"2027-03-07"}`)
    expect refused.text_at("message")
      == "The stay of Heifers in North from 2027-03-07 to 2027-03-11 would be 1 day short of rest after that of Cows in North from 2027-03-03 to 2027-03-04."
    expect grazier().patch("/stays/{ids.e}", `{"arrive":"2027-03-08"}`).status() == 200
  })
}

test "a removed herd's last stay can be read, but can't be given more days" {
  with_two_herds(ids => {
    move_clock(day * 5)
    expect remove(ids.cows).status() == 204
    expect grazier().get("/stays/{ids.b}").text_at("status") == "under_way"

    shift = step("shift_stay", ids.b, `"leave":"2027-03-07"`)
    for reply in [
      grazier().patch("/stays/{ids.b}", `{"leave":"2027-03-07"}`),
      send([shift]),
      send([hold(ids.b, 1)]),
    ] {
      expect refusal(reply) == "400 unknown_herd"
    }

    expect refusal(manager().delete("/paddocks/{ids.south}")) == "409 has_stays"
    expect ids.stays_in(grazier().get("/stays?herd={ids.cows}&from={march(1)}")) == "A 3-5, B 5-6"
  })
}

test "a removed herd's last stay can't be canceled" {
  scene.with_one_stay(rest_days: 4, arrive: 3, leave: 5, (ids, a) => {
    move_clock(day * 3)
    expect remove(ids.cows).status() == 204
    expect refusal(grazier().delete("/stays/{a}")) == "409 stay_under_way"
    move_clock(day)
    expect refusal(grazier().delete("/stays/{a}")) == "409 stay_over"
  })
}

test "a stay that's added as its herd is removed is either refused or removed with it" {
  with_two_herds(ids => {
    replies = simulate(only: [], () => tasks.map_index(3, i => match i {
      0 => remove(ids.cows, scene.signed_in("gil"))
      1 => plan(ids.cows, ids.south, 20, 22)
      else => grazier().get("/stays")
    }))

    expect replies[0].status() == 204 and ids.saved() == without_cows
    expect replies[1].status() == 201 or refusal(replies[1]) == "400 unknown_herd"
    expect ["A 3-5, B 5-7, E 9-11", "A 3-5, B 5-7, E 9-11, other 20-22", "E 9-11"].has(
      ids.stays_in(replies[2])
    )
  })
}

test "a removal that's repeated under its key gets 204 again, and outlasts a restart" {
  with_two_herds(ids => {
    caller = grazier().with_header("idempotency-key", "key-1")
    expect remove(ids.cows, caller).status() == 204 and remove(ids.cows, caller).status() == 204
    expect remove(ids.cows).status() == 404
    kill()
    start([])
    expect ids.saved() == without_cows
  })
}

test "whatever fails, a removal is saved whole or not at all" {
  with_two_herds(ids => {
    move_clock(day * 3)  // so that one stay is ended, and another is canceled
    caller = grazier().with_header("idempotency-key", "key-1")
    reply = simulate(() => remove(ids.cows, caller))
    power_loss()
    start([])

    removed = "Heifers: A 3-4, E 9-11"
    saved = ids.saved()
    expect saved == removed or (saved == as_planned and reply.end is not :status(204))
    expect remove(ids.cows, caller).status() == 204 and ids.saved() == removed
    expect projected(ids.north, 9) == "3100.0"
  })
}
