import server/scenarios { day, move_clock }
import ./revision_steps { add, cancel, dry_run, hold, send, step }
import ./rotation { as_planned, with_rotation }
import ./scene { Lettered, grazier, manager, refusal }

with scenarios

fn cover(paddock: Str) -> Text {
  grazier().get("/paddocks/{paddock}").text_at("cover_kg_per_ha")
}

test "a hold moves the whole rotation, and the opposite one puts it back" {
  with_rotation(ids => {
    move_clock(day)
    tried = dry_run([hold(ids.a, 1)])
    expect ids.saved() == as_planned

    held = send([hold(ids.a, 1)])
    expect tried.status() == 200 and tried.body == held.body
    expect ids.stays_in(held) == "A 1-4, B 4-6, C 6-8, D 8-10" and held.json_at("canceled") == "[]"
    for i, id in [ids.a, ids.b, ids.c, ids.d] {
      expect held.json_at("stays.{i}") == grazier().get("/stays/{id}").body
    }

    expect ids.stays_in(send([hold(ids.a, -1)])) == as_planned
    undone = send([hold(ids.a, 1), hold(ids.a, -1)])
    expect undone.status() == 200 and undone.body == `{"stays":[],"canceled":[]}`
    expect ids.saved() == as_planned
  })
}

test "a hold that's short of cover is accepted with a smaller herd" {
  with_rotation(ids => {
    refused = send([hold(ids.a, 3)])
    expect refused.status() == 409 and refused.text_at("error") == "short_of_cover"
    expect ids.stay_at(refused, "stay") == "D 10-12" and not refused.body.contains("step")
    expect refused.json_at("shortfall") == `{"kg":100.000,"kg_per_ha":50.0}`

    expect send([hold(ids.a, 3), step("change_herd", ids.cows, `"size":40`)]).status() == 200
    expect grazier().get("/herds/{ids.cows}").int_at("size") == 40
  })
}

test "another herd moves only if a step shifts it" {
  with_rotation(ids => {
    e = scene.plan(scene.add_herd("Heifers"), ids.south, 9, 11).text_at("id")
    refused = send([hold(ids.a, 1)])
    expect refused.text_at("error") == "short_of_rest" and refused.int_at("shortfall.days") == 1
    expect refused.text_at("stay.id") == e and ids.stay_at(refused, "other_stay") == "B 4-6"

    shift_e = step("shift_stay", e, `"arrive":"2027-03-10","leave":"2027-03-12"`)
    expect ids.stays_in(send([hold(ids.a, 1), shift_e]))
      == "A 1-4, B 4-6, C 6-8, D 8-10, other 10-12"
  })
}

test "two stays swap paddocks, and then a hold stops at a date" {
  with_rotation(ids => {
    b_to_east = step("shift_stay", ids.b, "\"paddock\":\"{ids.east}\"")
    refused = send([b_to_east])
    expect refused.text_at("error") == "short_of_rest" and refused.int_at("shortfall.days") == 4
    expect refused.text_at("stay.id") == ids.c

    swapped = send([b_to_east, step("shift_stay", ids.c, "\"paddock\":\"{ids.south}\"")])
    expect ids.stays_in(swapped) == "B 3-5, C 5-7"
    expect swapped.text_at("stays.0.paddock") == ids.east
    expect swapped.text_at("stays.1.paddock") == ids.south

    hold_b = step("hold", ids.b, `"days":1,"until":"2027-03-07"`)
    clash = send([hold_b])
    expect clash.text_at("error") == "herd_double_booked" and clash.int_at("shortfall.days") == 1
    expect ids.stay_at(clash, "stay") == "D 7-9" and ids.stay_at(clash, "other_stay") == "C 6-8"
    expect ids.stays_in(send([hold_b, step("shift_stay", ids.c, `"leave":"2027-03-07"`)]))
      == "B 3-6, C 6-7"
  })
}

test "the manager sends a low measurement with the changes that it forces" {
  with_rotation(ids => {
    move_clock(day)
    steps = [
      step("change_paddock", ids.north, `"cover_kg_per_ha":1600`),
      hold(ids.a, -1),
      step("shift_stay", ids.d, `"leave":"2027-03-07"`),
    ]
    refused = send(steps[..2], manager())
    expect refused.text_at("error") == "short_of_cover" and ids.stay_at(refused, "stay") == "D 6-8"
    expect refused.text_at("shortfall.kg_per_ha") == "200.0" and cover(ids.north) == "2750.0"

    expect send(steps).status() == 403 and dry_run(steps).status() == 403
    expect ids.stays_in(send(steps, manager())) == "A 1-2, B 2-4, C 4-6, D 6-7"
    expect cover(ids.north) == "1600.0" and cover(ids.south) == "3050.0"
  })
}

test "the manager puts a herd that has overstayed back in the plan, by lowering the rest for a day" {
  scene.with_one_stay(rest_days: 4, arrive: 3, leave: 5, (ids, a) => {
    move_clock(day * 5)
    expect refusal(grazier().patch("/stays/{a}", `{"leave":"2027-03-07"}`)) == "409 stay_over"
    again = scene.plan(ids.cows, ids.north, 6, 7)
    expect refusal(again) == "409 short_of_rest" and again.int_at("shortfall.days") == 3

    lower_rest = step("change_paddock", ids.north, `"min_rest_days":1,"cover_kg_per_ha":2500`)
    expect send([lower_rest, add(ids.cows, ids.north, 6, 7)], manager()).status() == 200

    (north, usual_rest) = ("/paddocks/{ids.north}", `{"min_rest_days":4}`)
    too_soon = manager().patch(north, usual_rest)
    expect refusal(too_soon) == "409 short_of_rest" and too_soon.int_at("shortfall.days") == 3
    move_clock(day)
    expect manager().patch(north, usual_rest).status() == 200
  })
}

test "the first step that's refused is named, and those before it aren't saved" {
  with_rotation(ids => {
    move_clock(day * 3)
    for (steps, status, code, number) in [
      ([step("change_herd", ids.cows, `"size":40`), hold(ids.a, 1)], 409, "stay_over", 2),
      ([cancel(ids.d), hold(ids.d, 1)], 404, "not_found", 2),
      ([hold(ids.c, -2), hold(ids.c, 2)], 400, "no_days", 1),
      ([cancel(ids.b), cancel(ids.a)], 409, "stay_under_way", 1),
    ] {
      refused = send(steps)
      expect refused.status() == status and refused.text_at("error") == code
      expect refused.int_at("step") == number
    }

    expect ids.saved() == as_planned and grazier().get("/herds/{ids.cows}").int_at("size") == 50
  })
}

test "a malformed revision gets 400, which comes before 403, and that before a step's refusal" {
  with_rotation(ids => {
    rename = step("change_paddock", ids.north, `"name":"Top"`)
    for malformed in [
      step("remove_herd", ids.cows, `"days":1`),
      hold(ids.a, 0),
      hold(ids.a, 366),
      hold(ids.a, -366),
      step("hold", ids.a, `"days":1,"until":null`),
      step("hold", ids.a, `"until":"2027-03-07"`),
      step("cancel_stay", ids.d, `"days":1`),
      step("shift_stay", ids.d, "\"herd\":\"{ids.cows}\""),
      step("shift_stay", ids.d, `"leave":null`),
      step("change_herd", ids.cows, `"size":0`),
      step("change_paddock", ids.north, `"last_left":null`),
      `{"do":"cancel_stay"}`,
    ] {
      refused = send([rename, malformed])
      expect refused.status() == 400 and refused.text_at("field").starts_with("steps[1]")
    }

    unchanged = step("change_herd", ids.cows, `"size":50`)
    for (count, status) in [(0, 400), (200, 200), (201, 400)] {
      expect send(List.filled(count, unchanged)).status() == status
    }

    forbidden = send([cancel("missing"), rename])
    expect forbidden.status() == 403
    expect forbidden.body == `{"error":"forbidden","message":"only the manager changes a paddock"}`
  })
}

test "an added stay is known by its step, and a later hold moves it" {
  with_rotation(ids => {
    refused = send([cancel(ids.d), add(ids.cows, ids.south, 7, 9)])
    expect refused.text_at("error") == "short_of_rest" and refused.int_at("shortfall.days") == 2
    expect refused.int_at("stay.step") == 2 and not refused.json_at("stay").contains(`"id"`)

    both = send([add(ids.cows, ids.south, 22, 23), add(ids.cows, ids.south, 20, 21)])
    expect both.int_at("stay.step") == 1 and both.int_at("other_stay.step") == 2
    expect not both.body.contains(`"id"`)

    accepted = send([cancel(ids.d), add(ids.cows, ids.south, 9, 11), hold(ids.a, 1)])
    expect ids.stays_in(accepted) == "A 1-4, B 4-6, C 6-8, other 10-12"
    expect accepted.int_at("stays.3.step") == 2 and accepted.body.count("step") == 1
    expect grazier().get("/stays/{accepted.text_at("stays.3.id")}").text_at("leave") == "2027-03-12"
    expect accepted.json_at("canceled") == json.encode([ids.d])

    expect send([cancel(ids.c), cancel(ids.b)]).json_at("canceled") == json.encode([ids.c, ids.b])
  })
}

test "a dry run gives an added stay no id, and reserves neither its place nor the key" {
  with_rotation(ids => {
    steps = [add(ids.cows, ids.south, 9, 11), hold(ids.a, 1)]
    caller = grazier().with_header("idempotency-key", "key-1")
    tried = dry_run(steps, caller)
    made = send(steps, caller)
    expect tried.body == made.body.replace("\"id\":{made.json_at("stays.4.id")},", "")
    expect ids.saved() == "A 1-4, B 4-6, C 6-8, D 8-10, other 10-12"
    expect dry_run(steps, caller).text_at("error") == "key_reused"
  })
}

test "a dry run or a refusal under a clock that's ahead locks no days" {
  with_rotation(ids => {
    move_clock(day * 5)
    expect dry_run([cancel(ids.d)]).status() == 200 and send([hold(ids.d, 9)]).status() == 409
    move_clock(day * -5)
    expect send([cancel(ids.a)]).status() == 200
  })
}
