import server/scenarios { day, move_clock }
import ./scene { expect_bad_field, grazier, manager, with_north, with_one_stay }

test "only the manager changes or removes a paddock" with scenarios {
  with_north(rest_days: 10, path => {
    expect grazier().patch(path, `{"min_rest_days":0}`).status() == 403
    expect grazier().delete(path).status() == 403
    expect grazier().get(path).int_at("min_rest_days") == 10

    changed = manager().patch(path, `{"min_rest_days":0}`)
    expect changed.int_at("min_rest_days") == 0
      and changed.text_at("residual_kg_per_ha") == "1500.0"
    expect manager().patch(path, `{"min_rest_days":null}`).status() == 400

    expect manager().delete(path).status() == 204
    expect manager().delete(path).status() == 404
    expect manager().patch(path, `{"name":"South"}`).status() == 404
  })
}

test "a new regrowth applies from today, and not to the days before" with scenarios {
  with_north(rest_days: 10, path => {
    move_clock(day * 2)
    expect manager().patch(path, `{"regrowth_kg_per_ha":0.5}`).text_at("cover_kg_per_ha")
      == "3100.0"
    move_clock(day * 2)
    expect grazier().get(path).text_at("cover_kg_per_ha") == "3101.0"
  })
}

test "a paddock keeps its cover when it's resized, unless that's measured too" with scenarios {
  with_north(rest_days: 10, path => {
    expect manager().patch(path, `{"area_ha":0.07}`).text_at("cover_kg_per_ha") == "3000.0"
    expect manager()
        .patch(path, `{"area_ha":100000,"cover_kg_per_ha":100000}`)
        .text_at("cover_kg_per_ha")
      == "100000.0"
    expect manager().patch(path, `{"area_ha":99999.99}`).text_at("cover_kg_per_ha") == "100000.0"
  })
}

test "a paddock's rest, regrowth and cover go up to their limits, and no further" with scenarios {
  with_one_stay(rest_days: 4, arrive: 3, leave: 5, (ids, _) => {
    path = "/paddocks/{ids.south}"
    for (field, most, too_much) in [
      ("min_rest_days", "3650", "3651"),
      ("regrowth_kg_per_ha", "1000", "1000.1"),
      ("cover_kg_per_ha", "100000", "100000.1"),
    ] {
      expect manager().patch(path, "\{\"{field}\":{most}}").status() == 200
      expect_bad_field(manager().patch(path, "\{\"{field}\":{too_much}}"), field)
    }
  })
}
