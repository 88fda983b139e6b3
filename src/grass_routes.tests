import server/scenarios { day, move_clock }
import ./scene { expect_bad_field, grazier, manager, with_north }

test "a resting paddock grows each day until it reaches its ceiling" with scenarios {
  with_north(rest_days: 10, path => {
    grass = grazier().get("{path}/grass")
    expect grass.int_at("days.size") == 30
    expect grass.json_at("days.0")
      == `{"date":"2027-03-01","stay":null,"morning_kg_per_ha":3000.0,"grown_kg":100.000,"eaten_kg":0.000,"evening_kg_per_ha":3050.0}`
    expect grass.text_at("days.19.evening_kg_per_ha") == "4000.0"
    expect grass.text_at("days.20.grown_kg") == "0.000"
  })
}

test "the grass grows as days pass, and the past can't be asked for" with scenarios {
  with_north(rest_days: 10, path => {
    move_clock(day * 4)
    expect grazier().get(path).text_at("cover_kg_per_ha") == "3200.0"

    // This saves the grass as it is today.
    expect manager().post("/paddocks", scene.paddock("South", rest_days: 10)).status() == 201
    expect grazier().get("/paddocks").text_at("paddocks.0.cover_kg_per_ha") == "3200.0"
    expect grazier().get("/paddocks").text_at("paddocks.1.cover_kg_per_ha") == "3000.0"
    expect grazier().get("{path}/grass?from=2027-03-04").status() == 400
    expect grazier().get("{path}/grass?from=2027-03-06").text_at("days.0.morning_kg_per_ha")
      == "3250.0"
  })
}

test "a projection can reach the last date there is, and no further" with scenarios {
  with_north(rest_days: 10, path => {
    expect grazier().get("{path}/grass?from=9999-12-31&days=1").status() == 200
    expect grazier().get("{path}/grass?from=9999-12-31&days=2").status() == 400
    expect grazier().get("/paddocks/nowhere/grass").status() == 404
  })
}

test "the day changes at midnight in the farm's time zone" with scenarios {
  with_north(rest_days: 10, settings: ["TZ=NZDT-13"], path => {
    expect grazier().get(path).text_at("today") == "2027-03-01"  // It's 22:00 there.
    move_clock(2h)
    expect grazier().get(path).text_at("today") == "2027-03-02"
  })
}

test "a projection has 1 to 366 days" with scenarios {
  with_north(rest_days: 4, path => {
    for days in [1, 366] {
      expect grazier().get("{path}/grass?days={days}").int_at("days.size") == days
    }

    for days in [0, 367] {
      expect_bad_field(grazier().get("{path}/grass?days={days}"), "days")
    }
  })
}
