const pasture = Growth { per_day: 100, ceiling: 1_000 }

test "resting grass grows until it reaches the ceiling" {
  expect pasture.grass_after(750, 2, 0) == 950
  expect pasture.grass_after(750, 3, 0) == 1_000
  expect pasture.grass_after(750, 3_000_000, 0) == 1_000
}

test "grass that's over the ceiling stays, and grows again once it's been eaten down" {
  expect pasture.grass_after(1_500, 30, 0) == 1_500
  expect pasture.grass_after(1_500, 2, 300) == 900
  expect pasture.grass_after(1_500, 3, 300) == 700
}

test "the largest herd can stay for the longest time" {
  bare = Growth { per_day: 0, ceiling: 0 }
  expect bare.grass_after(0, 3_652_424, 1_000_000_000_000) == -3_652_424_000_000_000_000
}

test "in every small case, many days at once give the same as one at a time" {
  growth = Growth { per_day: each(0..5), ceiling: each(0..8) }
  for start in 0..14 {
    for demand in 0..6 {
      var grass = start
      for days in 0..16 {
        expect growth.grass_after(start, days, demand) == grass
        if grass < growth.ceiling { grass = min(grass + growth.per_day, growth.ceiling) }
        grass -= demand
      }
    }
  }
}
