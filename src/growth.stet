// How a paddock's grass changes from day to day. Each day it first grows by a fixed amount, though
// never past a ceiling, and then the herd eats. Grass that's over the ceiling stays, and doesn't
// grow.
import ./units { Grams, GramsPerDay }

pub data Growth { per_day: GramsPerDay, ceiling: Grams }

pub type DayCount = Int where 0 <= it <= 3_652_424  // as many as lie between any two dates

// Returns the grass after this many days, on each of which a herd wants `demand`. It's negative if
// the herd wants more than there is. It takes no longer for a century than for a day.
pub fn Growth.grass_after(self, grass: Grams, days: DayCount, demand: GramsPerDay) -> Int {
  if demand == 0 { return max(grass, min(grass + days * @per_day, @ceiling)) }

  // Nothing grows until the herd has eaten the grass down to the ceiling.
  days_over = min(days, max(grass - @ceiling, 0).ceil_div(demand))
  grazed_down = grass - days_over * demand
  days_left = days - days_over
  if days_left == 0 { return grazed_down }

  // Either the ceiling never holds growth back, or it last does so on some day that ends with
  // `ceiling - demand`. That's the last day if the grass is gaining, and the first if it's losing.
  gain = @per_day - demand
  never_held_back = grazed_down + days_left * gain
  held_back = @ceiling - demand + (days_left - 1) * min(gain, 0)
  min(never_held_back, held_back)
}
