// One paddock's stays and grass from today on, and whether they keep its limits.
part proofs/schedule

import time { DayNumber }
import ./growth { Growth }
import ./units { Grams, GramsPerDay, RestDays }

// A stay, as its paddock sees it. The herd grazes on the day that it arrives, and not on the day
// that it leaves.
pub data Visit { stay: Text, arrive: DayNumber, leave: DayNumber, demand: GramsPerDay }
  where arrive < leave

pub data Schedule {
  today: DayNumber,
  grass: Grams,  // this morning
  growth: Growth,
  min_rest: RestDays,
  last_left: DayNumber? = none,  // as the manager has recorded it
  residual: Grams,
  visits: List<Visit>,  // in order of leaving
}

// A visit that can't go ahead. `earlier` is the visit that it follows too soon.
pub data Breach { visit: Visit, shortfall: Shortfall }

pub type Shortfall =
  | occupied(earlier: Visit)
  | rest(earlier: Visit, days: Int)
  | rest_since(last_left: DayNumber, days: Int)
  | cover(grams: Int)

pub spec fn Visit.grazes(self, day: Int) -> Bool { @arrive <= day < @leave }

pub spec fn demand_on(visits: [Visit], day: Int) -> Int {
  visits.sum(visit => if visit.grazes(day) { visit.demand } else { 0 })
}

// The grass on the morning of `day`, worked out one day at a time.
pub spec fn Schedule.projected(self, day: Int) -> Int {
  decreases day - @today

  if day <= @today { return @grass }
  @growth.next_day(@projected(day - 1), demand_on(@visits, day - 1))
}

pub spec fn are_apart(visits: [Visit]) -> Bool {
  every j in 0..visits.size {
    every i in 0..j { visits[i].leave <= visits[j].arrive }
  }
}

pub spec fn Schedule.keeps_rest(self) -> Bool {
  every j in 0..@visits.size {
    every i in 0..j {
      if @visits[j].arrive >= @today { @visits[j].arrive - @visits[i].leave >= @min_rest }
    }
  }
}

pub spec fn Schedule.keeps_rest_since_left(self) -> Bool {
  every visit in @visits {
    if visit.arrive >= @today and @last_left is some(left) { visit.arrive - left >= @min_rest }
  }
}

pub spec fn Schedule.keeps_cover(self) -> Bool {
  every visit in @visits {
    if visit.leave > @today { @projected(visit.leave) >= @residual }
  }
}

pub spec fn Schedule.is_sound(self) -> Bool {
  are_apart(@visits) and @keeps_rest() and @keeps_rest_since_left() and @keeps_cover()
}

// The breach names one of the schedule's visits, and exactly what it lacks.
pub spec fn Schedule.has_breach(self, breach: Breach) -> Bool {
  visit = breach.visit
  @visits.has(visit) and match breach.shortfall {
    :occupied(earlier) => @follows(visit, earlier) and visit.arrive < earlier.leave
    :rest(earlier, days) => @follows(visit, earlier)
      and 0 < days <= @min_rest
      and visit.arrive >= @today
      and visit.arrive - earlier.leave + days == @min_rest
      and if @last_left is some(left) { left <= earlier.leave }
    :rest_since(left, days) => @last_left == left
      and days > 0
      and visit.arrive >= @today
      and visit.arrive - left + days == @min_rest
      and (@visits[0] == visit
        or any i in 1..@visits.size { @visits[i] == visit and @visits[i - 1].leave < left })
    :cover(grams) => are_apart(@visits)
      and grams > 0
      and visit.leave > @today
      and @projected(visit.leave) + grams == @residual
  }
}

pub spec fn Schedule.follows(self, visit: Visit, earlier: Visit) -> Bool {
  any i in 1..@visits.size { @visits[i] == visit and @visits[i - 1] == earlier }
}

// Returns the position of the first visit that begins before the one ahead of it has ended.
pub fn first_overlap(visits: [Visit]) -> Size? {
  claim (result is none) == are_apart(visits)
  claim if result is some(i) {
    1 <= i < visits.size and visits[i].arrive < visits[i - 1].leave
  }

  for i in 1..visits.size {
    if visits[i].arrive < visits[i - 1].leave { return i }
  }

  none
}

// Returns the first visit that comes too soon, or else the first that leaves too little grass.
// The past isn't judged: a rest that ended before today, or the grass of a visit that has done its
// grazing, as one that ends today has.
pub fn Schedule.first_breach(self) -> Breach? {
  claim (result is none) == @is_sound()
  claim if result is some(breach) { @has_breach(breach) }

  @first_too_soon() else @first_overgrazed()
}

fn Schedule.first_too_soon(self) -> Breach? {
  claim (result is none) == (are_apart(@visits) and @keeps_rest() and @keeps_rest_since_left())
  claim if result is some(breach) { @has_breach(breach) }

  for i, visit in @visits {
    previous = @visits.get(i - 1)
    if previous is some(earlier) and visit.arrive < earlier.leave {
      return Breach { visit, shortfall: :occupied(earlier) }
    }

    if visit.arrive >= @today and @lacking_rest(visit, previous) is some(shortfall) {
      return Breach { visit, shortfall }
    }
  }

  none
}

// The rest is counted from the later of `last_left` and the previous visit, which wins a tie.
fn Schedule.lacking_rest(self, visit: Visit, previous: Visit?) -> Shortfall? {
  if @last_left is some(left) and not (previous is some(other) and other.leave >= left) {
    days = left + @min_rest - visit.arrive
    return if days > 0 { :rest_since(left, days) } else { none }
  }

  earlier = try previous
  days = earlier.leave + @min_rest - visit.arrive
  if days > 0 { :rest(earlier, days) } else { none }
}

fn Schedule.first_overgrazed(self) -> Breach? {
  proved require are_apart(@visits)
  claim (result is none) == @keeps_cover()
  claim if result is some(breach) { @has_breach(breach) }

  var day = @today, grass = @grass
  for i, visit in @visits {
    invariant @has_reached(i, day, grass)

    if visit.leave <= @today { continue }
    proof through_visit(self, i, day, visit.leave)
    left = @rest_and_graze(grass, day, visit.leave, visit)
    if left < @residual { return Breach { visit, shortfall: :cover(@residual - left) } }
    day = visit.leave
    grass = left
  }

  none
}

// Takes the grass from one morning to another, between which only this visit grazes.
fn Schedule.rest_and_graze(
  self,
  grass: Grams,
  since: DayNumber,
  until: DayNumber,
  visit: Visit,
) -> Int {
  require since <= until, visit.arrive <= until <= visit.leave

  arrive = max(visit.arrive, since)
  rested = @growth.grass_after(grass, arrive - since, 0)
  @growth.grass_after(rested, until - arrive, visit.demand)
}

// Returns the grass on the morning of `wanted`. It's for a schedule that has no breach.
pub fn Schedule.grass_on(self, wanted: DayNumber) -> Grams {
  require wanted >= @today
  claim if are_apart(@visits) { result == @projected(wanted) }

  var day = @today, grass = @grass
  for i, visit in @visits {
    invariant if are_apart(@visits) { @has_reached(i, day, grass) }

    if visit.leave < @today { continue }
    if visit.leave > wanted {
      if visit.arrive > wanted { break }
      proof through_visit(self, i, day, wanted)
      return @rest_and_graze(grass, day, wanted, visit)
    }

    proof through_visit(self, i, day, visit.leave)
    grass = @rest_and_graze(grass, day, visit.leave, visit)
    day = visit.leave
  }

  proof if are_apart(@visits) { empty_days(self, day, wanted) }
  @growth.grass_after(grass, wanted - day, 0)
}

pub data Outlook { day: DayNumber, visit: Visit?, morning: Grams, evening: Grams }

// Returns each day from `first` through `last`. It's for a schedule that has no breach.
pub fn Schedule.outlook(self, first: DayNumber, last: DayNumber) -> List<Outlook> {
  require @today <= first <= last
  claim result.size == last - first + 1
  claim if are_apart(@visits) {
    every i, row in result {
      row.day == first + i
        and row.morning == @projected(row.day)
        and row.evening == @projected(row.day + 1)
        and (row.visit?.demand else 0) == demand_on(@visits, row.day)
    }
  }

  claim every row in result {
    row.visit == @visits.first_where(visit => visit.grazes(row.day))
  }

  var days = List<Outlook>(), morning = @grass_on(first)
  for day in first..last + 1 {
    visit = @visits.first_where(each => each.arrive <= day < each.leave)
    evening: Grams = @growth.grass_after(morning, 1, visit?.demand else 0)
    days.push(Outlook { day, visit, morning, evening })
    morning = evening
  }

  days
}

// **No herd starves.** The cover is only checked as a herd leaves, but that's enough to keep the
// grass from running out on any day.
pub proof fn grass_never_runs_out(schedule: Schedule, day: Int) {
  require schedule.is_sound()
  claim schedule.projected(day) >= 0
  decreases day - schedule.today

  if day > schedule.today {
    if schedule.visits.find_where(visit => visit.grazes(day - 1)) is some(i) {
      visit = schedule.visits[i]
      start = max(visit.arrive, schedule.today)
      grass_never_runs_out(schedule, start)
      grazed_days(schedule, i, start, day)
      grazed_days(schedule, i, start, visit.leave)
      never_turns(
        schedule.growth,
        schedule.projected(start),
        day - start,
        visit.leave - start,
        visit.demand,
      )
    } else {
      grass_never_runs_out(schedule, day - 1)
    }
  }
}
