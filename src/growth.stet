// How a paddock's grass changes from day to day. Each day it first grows by a fixed amount, though
// never past a ceiling, and then the herd eats. Grass that's over the ceiling stays, and doesn't
// grow.
import ./units { Grams, GramsPerDay }

pub data Growth { per_day: GramsPerDay, ceiling: Grams }

pub type DayCount = Int where 0 <= it <= 3_652_424  // as many as lie between any two dates

// One day, as the claims see it.
pub spec fn Growth.next_day(self, grass: Int, demand: Int) -> Int {
  grown = if grass >= @ceiling { grass } else { min(grass + @per_day, @ceiling) }
  grown - demand
}

pub spec fn Growth.day_by_day(self, grass: Int, days: Int, demand: Int) -> Int {
  if days <= 0 { grass } else { @next_day(@day_by_day(grass, days - 1, demand), demand) }
}

// Returns the grass after this many days, on each of which a herd wants `demand`. It's negative if
// the herd wants more than there is. It takes no longer for a century than for a day.
pub fn Growth.grass_after(self, grass: Grams, days: DayCount, demand: GramsPerDay) -> Int {
  claim result == @day_by_day(grass, days, demand)

  if demand == 0 { return max(grass, min(grass + days * @per_day, @ceiling)) }

  // Nothing grows until the herd has eaten the grass down to the ceiling.
  days_over = min(days, max(grass - @ceiling, 0).ceil_div(demand))
  grazed_down = grass - days_over * demand
  days_left = days - days_over
  proof over_ceiling(self, grass, days_over, demand)
  if days_left == 0 { return grazed_down }

  // Either the ceiling never holds growth back, or it last does so on some day that ends with
  // `ceiling - demand`. That's the last day if the grass is gaining, and the first if it's losing.
  gain = @per_day - demand
  never_held_back = grazed_down + days_left * gain
  held_back = @ceiling - demand + (days_left - 1) * min(gain, 0)
  proof under_ceiling(self, grass, days_over, days_left, demand)
  min(never_held_back, held_back)
}

proof fn over_ceiling(growth: Growth, grass: Int, days: Int, demand: Int) {
  require days >= 0, demand >= 0, days == 0 or grass - (days - 1) * demand >= growth.ceiling
  claim growth.day_by_day(grass, days, demand) == grass - days * demand

  if days > 0 { over_ceiling(growth, grass, days - 1, demand) }
}

proof fn under_ceiling(growth: Growth, grass: Int, done: Int, days: Int, demand: Int) {
  require done >= 0,
    days >= 1,
    demand >= 0,
    growth.day_by_day(grass, done, demand) <= growth.ceiling

  spec gain = growth.per_day - demand
  claim growth.day_by_day(grass, done + days, demand) == min(
    growth.day_by_day(grass, done, demand) + days * gain,
    growth.ceiling - demand + (days - 1) * min(gain, 0),
  )

  if days > 1 { under_ceiling(growth, grass, done, days - 1, demand) }
}
