// A small farm, for the tests that need no server.
import time { Date }
import ./farm { Farm, Herd, Paddock, Terms }

// The day may be outside the month, so `march(32)` is April 1.
pub fn march(day: Int) -> Date {
  Date { year: 2027, month: 3, day: 1 }.plus_days(day - 1) else panic("that's a date")
}

// It has 6,000 kg, grows 100 kg a day up to 8,000 kg, and has to be left with 3,000 kg.
pub const north = Paddock {
  terms: Terms {
    name: "North",
    area_ha: 2,
    regrowth_kg_per_ha: 50,
    ceiling_kg_per_ha: 4_000,
    min_rest_days: 10,
    residual_kg_per_ha: 1_500,
  },
  grass: 6_000_000,
}

// It eats 600 kg a day.
pub const cows = Herd { name: "Cows", size: 50, intake_kg_per_head: 12 }

// It's March 10, and there are two paddocks that are alike, and two herds that are alike.
pub fn farm() -> Farm {
  var sample = Farm { today: march(10) }
  for id in ["north", "south"] { sample.paddocks.insert(id, north) }
  for id in ["cows", "steers"] { sample.herds.insert(id, cows) }
  sample
}
