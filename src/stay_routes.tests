import server/scenarios
import ./scene { grazier, manager, plan, with_farm, with_one_stay }

test "a stay shows in its paddock's projection" with scenarios {
  with_farm(rest_days: 10, ids => {
    added = plan(ids.cows, ids.north, 2, 4)
    expect added.status() == 201
      and grazier().get("/stays/{added.text_at("id")}").body == added.body

    grass = grazier().get("/paddocks/{ids.north}/grass?days=4")
    expect [0, 1, 2, 3].map(i => grass.text_at("days.{i}.evening_kg_per_ha"))
      == ["3050.0", "2800.0", "2550.0", "2600.0"]
    expect grass.text_at("days.2.stay") == added.text_at("id")
      and grass.json_at("days.3.stay") == "null"
    expect grass.text_at("days.2.grown_kg") == "100.000"
      and grass.text_at("days.2.eaten_kg") == "600.000"
  })
}

test "a refusal names the later stay and the cover that it would lack" with scenarios {
  with_farm(rest_days: 10, ids => {
    expect plan(ids.cows, ids.north, 1, 3).status() == 201
    later = plan(ids.heifers, ids.north, 13, 19).text_at("id")

    refused = grazier().patch("/herds/{ids.cows}", `{"size":51}`)
    expect refused.status() == 409 and refused.text_at("error") == "short_of_cover"
    expect refused.text_at("stay.id") == later and refused.text_at("stay.herd") == ids.heifers
    expect refused.json_at("shortfall") == `{"kg":24.000,"kg_per_ha":12.0}`
    expect refused.text_at("message")
      == "The stay of Heifers in North from 2027-03-13 to 2027-03-19 would be 12.0 kg/ha short of the residual cover."
    expect grazier().get("/herds/{ids.cows}").int_at("size") == 50

    // It's measured against the paddock as the edit would leave it, and rounded up.
    smaller = manager().patch("/paddocks/{ids.north}", `{"area_ha":1.99}`)
    expect smaller.json_at("shortfall") == `{"kg":24.000,"kg_per_ha":12.1}`
  })
}

test "a refusal names the later stay and the rest that it would lack" with scenarios {
  with_farm(rest_days: 10, ids => {
    later = plan(ids.heifers, ids.north, 10, 11).text_at("id")
    refused = plan(ids.cows, ids.north, 1, 3)
    expect refused.status() == 409 and refused.text_at("error") == "short_of_rest"
    expect refused.text_at("stay.id") == later and refused.json_at("shortfall") == `{"days":3}`
    expect not refused.json_at("other_stay").contains(`"id"`)  // It was never saved.
    expect grazier().get("/stays").int_at("stays.size") == 1
  })
}

test "a refusal says how many days two stays would share" with scenarios {
  with_farm(rest_days: 10, ids => {
    first = plan(ids.cows, ids.north, 2, 7).text_at("id")
    inside = plan(ids.heifers, ids.north, 3, 5)
    expect inside.text_at("error") == "paddock_occupied" and inside.int_at("shortfall.days") == 2

    elsewhere = plan(ids.cows, ids.south, 6, 9)
    expect elsewhere.text_at("error") == "herd_double_booked"
    expect elsewhere.int_at("shortfall.days") == 1 and elsewhere.text_at("other_stay.id") == first
  })
}

test "any grazier shifts or cancels a stay, until it's locked" with scenarios {
  with_farm(rest_days: 10, ids => {
    first = "/stays/{plan(ids.cows, ids.north, 1, 3).text_at("id")}"
    second = "/stays/{plan(ids.cows, ids.north, 20, 21).text_at("id")}"
    gil = scene.signed_in("gil")
    moved = gil.patch(
      second,
      json.object().put("paddock", ids.south).put("arrive", "2027-03-19").finish(),
    )
    expect moved.text_at("paddock") == ids.south and moved.text_at("status") == "planned"
    expect moved.text_at("arrive") == "2027-03-19" and moved.text_at("leave") == "2027-03-21"
    expect gil.delete(second).status() == 204 and gil.get(second).status() == 404

    scenarios.move_clock(scenarios.day)
    expect gil.patch(first, `{"leave":"2027-03-02"}`).text_at("status") == "under_way"
    scenarios.move_clock(scenarios.day)
    expect gil.get(first).text_at("status") == "over"
    expect manager().delete(first).text_at("error") == "stay_over"
  })
}

test "a stay is locked once it's over, though nothing has been saved since it was planned"
    with scenarios {
  with_farm(rest_days: 10, ids => {
    expect plan(ids.cows, ids.north, 1, 3).status() == 201
    path = "/stays/{plan(ids.heifers, ids.south, 2, 4).text_at("id")}"
    scenarios.move_clock(scenarios.day * 9)
    refused = grazier().delete(path)
    expect refused.status() == 409 and refused.text_at("error") == "stay_over"
  })
}

test "stays are listed by herd, paddock and date, a page at a time" with scenarios {
  with_farm(rest_days: 10, ids => {
    third = plan(ids.heifers, ids.north, 20, 21).text_at("id")
    first = plan(ids.cows, ids.north, 1, 3).text_at("id")
    second = plan(ids.cows, ids.south, 3, 5).text_at("id")

    page = grazier().get("/stays?limit=2")
    expect page.text_at("stays.0.id") == first and page.text_at("stays.1.id") == second
    rest = grazier().get("/stays?limit=2&cursor={page.text_at("next")}")
    expect rest.text_at("stays.0.id") == third and rest.json_at("next") == "null"

    expect grazier().get("/stays?herd={ids.cows}").int_at("stays.size") == 2
    expect grazier().get("/stays?herd={ids.cows}&paddock={ids.north}").int_at("stays.size") == 1

    scenarios.move_clock(scenarios.day * 3)
    expect grazier().get("/stays").text_at("stays.0.id") == second
    expect grazier().get("/stays?from=2027-01-01").text_at("stays.0.id") == first
  })
}

test "of several conflicts, a double booking is named first, and short cover last" with scenarios {
  with_one_stay(rest_days: 4, arrive: 3, leave: 5, (ids, _) => {
    // Each of these would be short of cover.
    for (herd, arrive, code, shortfall) in [
      (ids.cows, 4, "herd_double_booked", `{"days":1}`),
      (ids.heifers, 4, "paddock_occupied", `{"days":1}`),
      (ids.heifers, 7, "short_of_rest", `{"days":2}`),
      (ids.heifers, 9, "short_of_cover", `{"kg":2900.000,"kg_per_ha":1450.0}`),
    ] {
      refused = plan(herd, ids.north, arrive, 20)
      expect refused.status() == 409 and refused.text_at("error") == code
      expect refused.json_at("shortfall") == shortfall
    }
  })
}
