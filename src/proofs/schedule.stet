// Lemmas that connect a walk from visit to visit with the projection, which goes day by day.
part of schedule

// A walk that has passed the first `count` visits is at the morning of `day`, with this grass.
spec fn Schedule.has_reached(self, count: Int, day: Int, grass: Int) -> Bool {
  day >= @today and grass == @projected(day) and every k in 0..@visits.size {
    if k < count { @visits[k].leave <= day } else { day <= max(@visits[k].arrive, @today) }
  }
}

proof fn empty_days(schedule: Schedule, since: Int, until: Int) {
  require schedule.today <= since <= until
  require since == until
    or every visit in schedule.visits { visit.leave <= since or visit.arrive >= until }
  claim schedule.projected(until)
    == schedule.growth.day_by_day(schedule.projected(since), until - since, 0)
  decreases until - since

  if until > since { empty_days(schedule, since, until - 1) }
}

proof fn grazed_days(schedule: Schedule, i: Int, since: Int, until: Int) {
  require are_apart(schedule.visits), 0 <= i < schedule.visits.size

  spec visit = schedule.visits[i]

  require max(schedule.today, visit.arrive) <= since <= until <= visit.leave

  claim schedule.projected(until)
    == schedule.growth.day_by_day(schedule.projected(since), until - since, visit.demand)

  decreases until - since

  if until > since { grazed_days(schedule, i, since, until - 1) }
}

proof fn through_visit(schedule: Schedule, i: Int, since: Int, until: Int) {
  require 0 <= i < schedule.visits.size

  spec visit = schedule.visits[i]
  spec arrive = max(visit.arrive, since)
  spec rested = schedule.growth.day_by_day(schedule.projected(since), arrive - since, 0)
  spec applies = are_apart(schedule.visits)
    and schedule.has_reached(i, since, schedule.projected(since))
    and arrive <= until <= visit.leave
  claim if applies {
    schedule.projected(until) == schedule.growth.day_by_day(rested, until - arrive, visit.demand)
  }

  // The paddock rests until the herd arrives, and then that herd alone grazes it.
  if applies {
    empty_days(schedule, since, arrive)
    grazed_days(schedule, i, arrive, until)
  }
}

// Under one herd, the grass either keeps rising or keeps falling.
proof fn never_turns(growth: Growth, grass: Int, days: Int, all_days: Int, demand: Int) {
  require 0 <= days <= all_days

  spec at_end = growth.day_by_day(grass, all_days, demand)
  spec on_the_way = growth.day_by_day(grass, days, demand)
  claim if growth.next_day(grass, demand) >= grass {
    grass <= on_the_way <= at_end <= growth.next_day(at_end, demand)
  } else {
    on_the_way >= at_end >= growth.next_day(at_end, demand)
  }

  decreases all_days

  if all_days > 0 {
    never_turns(growth, grass, min(days, all_days - 1), all_days - 1, demand)
  }
}
