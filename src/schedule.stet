// One paddock's stays and grass from today on, and whether they keep its limits.
import time { DayNumber }
import ./growth { Growth }
import ./units { Grams, GramsPerDay, RestDays }

// A stay, as its paddock sees it. The herd grazes on the day that it arrives, and not on the day
// that it leaves.
pub data Visit { stay: Text, arrive: DayNumber, leave: DayNumber, demand: GramsPerDay }
  where arrive < leave

pub data Schedule {
  today: DayNumber,
  grass: Grams,  // this morning
  growth: Growth,
  min_rest: RestDays,
  residual: Grams,
  visits: List<Visit>,  // in order of leaving
}

// A visit that can't go ahead. `after` is the visit that it follows too soon.
pub data Breach { visit: Visit, shortfall: Shortfall }
pub type Shortfall = occupied(after: Visit) | rest(after: Visit, days: Int) | cover(grams: Int)

// Returns the first visit that comes too soon, or else the first that leaves too little grass.
// The past isn't judged: a rest that ended before today, or the grass left before today.
pub fn Schedule.first_breach(self) -> Breach? { @first_too_soon() else @first_overgrazed() }

fn Schedule.first_too_soon(self) -> Breach? {
  for i in 1..@visits.size {
    (earlier, visit) = (@visits[i - 1], @visits[i])
    rest = visit.arrive - earlier.leave
    if rest < 0 { return Breach { visit, shortfall: :occupied(earlier) } }
    if rest < @min_rest and visit.arrive >= @today {
      return Breach { visit, shortfall: :rest(earlier, @min_rest - rest) }
    }
  }

  none
}

fn Schedule.first_overgrazed(self) -> Breach? {
  var day = @today, grass = @grass
  for visit in @visits {
    if visit.leave < @today { continue }
    left = @rest_and_graze(grass, day, visit.leave, visit)
    if left < @residual { return Breach { visit, shortfall: :cover(@residual - left) } }
    day = visit.leave
    grass = left
  }

  none
}

// Takes the grass from one morning to another, between which only this visit grazes.
fn Schedule.rest_and_graze(
  self,
  grass: Grams,
  since: DayNumber,
  until: DayNumber,
  visit: Visit,
) -> Int {
  require since <= until, visit.arrive <= until <= visit.leave

  arrive = max(visit.arrive, since)
  rested = @growth.grass_after(grass, arrive - since, 0)
  @growth.grass_after(rested, until - arrive, visit.demand)
}

// Returns the grass on the morning of `wanted`. It's for a schedule that has no breach.
pub fn Schedule.grass_on(self, wanted: DayNumber) -> Grams {
  require wanted >= @today

  var day = @today, grass = @grass
  for visit in @visits {
    if visit.leave < @today { continue }
    if visit.leave > wanted {
      if visit.arrive > wanted { break }
      return @rest_and_graze(grass, day, wanted, visit)
    }

    grass = @rest_and_graze(grass, day, visit.leave, visit)
    day = visit.leave
  }

  @growth.grass_after(grass, wanted - day, 0)
}
