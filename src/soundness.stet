// What it means for a farm's stored rows to keep its limits. Only claims use this. It reads the
// rows themselves, and calls none of the code that it judges.
part proofs/soundness

import time { Date }
import ./farm { Conflict, Farm, Herd, Paddock, Stay, Subject }
import ./schedule { Breach, Schedule, Visit, are_apart, demand_on }

pub spec fn grazes(stay: Stay, paddock: Text, day: Int) -> Bool {
  stay.paddock == paddock and stay.arrive.day_number() <= day < stay.leave.day_number()
}

// The stay's herd, even if that has been removed.
pub spec fn herd_of(farm: Farm, stay: Stay) -> Herd? {
  farm.herds.row(stay.herd) else farm.removed_herds.row(stay.herd)
}

// The grams that the stay's herd eats in a day.
pub spec fn appetite(farm: Farm, stay: Stay) -> Int {
  if herd_of(farm, stay) is some(herd) { herd.size * herd.intake_kg_per_head.units * 10 } else { 0 }
}

pub spec fn eaten_on(farm: Farm, paddock: Text, day: Int) -> Int {
  farm.stays.entries()
    .sum(row => if grazes(row.1, paddock, day) { appetite(farm, row.1) } else { 0 })
}

// The grams of grass in a paddock on the morning of `day`, if every stay goes as planned.
pub spec fn grass_on(farm: Farm, id: Text, paddock: Paddock, day: Int) -> Int {
  decreases day - farm.today.day_number()

  if day <= farm.today.day_number() { return paddock.grass }
  terms = paddock.terms
  day_before = grass_on(farm, id, paddock, day - 1)
  room = max(terms.area_ha.units * terms.ceiling_kg_per_ha.units - day_before, 0)
  day_before
    + min(terms.area_ha.units * terms.regrowth_kg_per_ha.units, room)
    - eaten_on(farm, id, day - 1)
}

// The grams that the stay would leave its paddock under the residual, if it's more than 0.
pub spec fn cover_lacking(farm: Farm, stay: Stay, paddock: Paddock) -> Int {
  residual = paddock.terms.area_ha.units * paddock.terms.residual_kg_per_ha.units
  residual - grass_on(farm, stay.paddock, paddock, stay.leave.day_number())
}

// The visit has the dates of a stored stay, and the appetite of that stay's herd.
pub spec fn is_visit(farm: Farm, visit: Visit) -> Bool {
  farm.stays.row(visit.stay) is some(stay)
    and herd_of(farm, stay) is some(herd)
    and visit.arrive == stay.arrive.day_number()
    and visit.leave == stay.leave.day_number()
    and visit.demand == herd.size * herd.intake_kg_per_head.units * 10
}

pub spec fn lists(visits: [Visit], id: Text) -> Bool {
  any visit in visits { visit.stay == id }
}

// The schedule has this paddock's numbers and no other paddock's stays. It has each stay that isn't
// over, or that the paddock is still resting from.
pub spec fn is_schedule(farm: Farm, id: Text, paddock: Paddock, found: Schedule) -> Bool {
  terms = paddock.terms
  area = terms.area_ha.units
  found.today == farm.today.day_number()
    and found.grass == paddock.grass
    and found.growth.per_day == area * terms.regrowth_kg_per_ha.units
    and found.growth.ceiling == area * terms.ceiling_kg_per_ha.units
    and found.residual == area * terms.residual_kg_per_ha.units
    and found.min_rest == terms.min_rest_days
    and found.last_left == terms.last_left.map(day => day.day_number())
    and are_in_order(found.visits, found.today - found.min_rest)
    and (every visit in found.visits {
      is_visit(farm, visit) and farm.stays.row(visit.stay)?.paddock == id
    })
    and every stay_id: Text {
      if farm.stays.row(stay_id) is some(stay)
          and stay.paddock == id
          and stay.leave.day_number() + found.min_rest >= found.today {
        lists(found.visits, stay_id)
      }
    }
}

pub spec fn paddock_is_sound(farm: Farm, id: Text) -> Bool {
  if farm.paddocks.row(id) is some(paddock) {
    any found: Schedule { is_schedule(farm, id, paddock, found) and found.is_sound() }
  } else {
    true
  }
}

pub spec fn is_for(stay: Stay, subject: Subject) -> Bool {
  match subject {
    :herd(id) => stay.herd == id
    :paddock(id) => stay.paddock == id
  }
}

pub spec fn has_stays_of(farm: Farm, herd: Text) -> Bool {
  any id: Text { farm.stays.row(id)?.herd == herd }
}

pub spec fn has_stays_in(farm: Farm, paddock: Text) -> Bool {
  any id: Text { farm.stays.row(id)?.paddock == paddock }
}

// The stay's herd eats there today, or on some later day.
pub spec fn has_grazing_left(farm: Farm, id: Text) -> Bool {
  farm.stays.row(id) is some(stay)
    and max(stay.arrive.day_number(), farm.today.day_number()) < stay.leave.day_number()
}

// All the grazing that's still to come is by herds that are on the farm.
pub spec fn no_removed_herd_grazes(farm: Farm) -> Bool {
  every id: Text {
    if has_grazing_left(farm, id) and farm.stays.row(id) is some(stay) {
      farm.herds.row(stay.herd) is not none
    }
  }
}

spec fn is_open(farm: Farm, stay: Stay) -> Bool {
  stay.leave.day_number() >= farm.today.day_number()
}

// The days from the end of one stay to the start of the other, which is negative if they overlap.
spec fn gap(a: Stay, b: Stay) -> Int {
  max(b.arrive.day_number() - a.leave.day_number(), a.arrive.day_number() - b.leave.day_number())
}

pub spec fn herd_is_in_one_place(farm: Farm, herd: Text) -> Bool {
  every a_id: Text {
    every b_id: Text {
      if a_id != b_id and farm.stays.row(a_id) is some(a) and farm.stays.row(b_id) is some(b) {
        if a.herd == herd and b.herd == herd and is_open(farm, a) and is_open(farm, b) {
          gap(a, b) >= 0
        }
      }
    }
  }
}

pub spec fn is_sound(farm: Farm) -> Bool {
  (every id: Text { paddock_is_sound(farm, id) }) and every id: Text {
    if farm.herds.row(id) is not none { herd_is_in_one_place(farm, id) }
  }
}

// The days that two stays have in common, if that's more than 0.
pub spec fn shared_days(a: Stay, b: Stay) -> Int {
  min(a.leave.day_number(), b.leave.day_number())
    - max(a.arrive.day_number(), b.arrive.day_number())
}

// Two different stays share a day, and `other` isn't the last of them to end.
spec fn overlaps(farm: Farm, id: Text, other_id: Text) -> Bool {
  id != other_id
    and farm.stays.row(id) is some(stay)
    and farm.stays.row(other_id) is some(other)
    and shared_days(stay, other) > 0
    and other.leave.day_number() <= stay.leave.day_number()
}

// No herd leaves the stay's paddock after `earlier` has, until the stay begins.
spec fn comes_next(farm: Farm, stay: Stay, earlier: Stay) -> Bool {
  earlier.paddock == stay.paddock
    and earlier.leave.day_number() <= stay.arrive.day_number()
    and every id: Text {
      if farm.stays.row(id) is some(other) and other.paddock == stay.paddock {
        not (earlier.leave.day_number() < other.leave.day_number() <= stay.arrive.day_number())
      }
    }
}

// No herd leaves the stay's paddock on `day` or later, until the stay begins.
spec fn is_latest_leaving(farm: Farm, stay: Stay, day: Int) -> Bool {
  every id: Text {
    if farm.stays.row(id) is some(other) and other.paddock == stay.paddock {
      not (day <= other.leave.day_number() <= stay.arrive.day_number())
    }
  }
}

pub spec fn has_breach(farm: Farm, breach: Breach) -> Bool {
  id = breach.visit.stay
  today = farm.today.day_number()
  farm.stays.row(id) is some(stay)
    and farm.paddocks.row(stay.paddock) is some(paddock)
    and match breach.shortfall {
      :occupied(earlier) => overlaps(farm, id, earlier.stay)
        and farm.stays.row(earlier.stay) is some(other)
        and other.paddock == stay.paddock
        and other.leave.day_number() + paddock.terms.min_rest_days >= today
      :rest(earlier, days) => farm.stays.row(earlier.stay) is some(other)
        and comes_next(farm, stay, other)
        and stay.arrive.day_number() >= today
        and days > 0
        and days == paddock.terms.min_rest_days - gap(other, stay)
        and if paddock.terms.last_left is some(left) { left <= other.leave }
      :rest_since(day, days) => paddock.terms.last_left is some(left)
        and left.day_number() == day
        and is_latest_leaving(farm, stay, day)
        and stay.arrive.day_number() >= today
        and days > 0
        and days == paddock.terms.min_rest_days - (stay.arrive.day_number() - day)
      :cover(grams) =>
        has_grazing_left(farm, id) and grams > 0 and grams == cover_lacking(farm, stay, paddock)
    }
}

// The conflict names stays that really break a limit, and exactly what they lack.
pub spec fn has_conflict(farm: Farm, conflict: Conflict) -> Bool {
  match conflict {
    :double_booked(visit, earlier) => overlaps(farm, visit.stay, earlier.stay)
      and farm.stays.row(visit.stay) is some(stay)
      and farm.stays.row(earlier.stay) is some(other)
      and other.herd == stay.herd
      and farm.herds.row(stay.herd) is not none
      and is_open(farm, other)
    :in_paddock(breach) => has_breach(farm, breach)
  }
}

// **A sound plan has no conflict,** so a check that only reports real ones lets it through.
pub proof fn a_conflict_is_unsound(farm: Farm, conflict: Conflict) {
  require has_conflict(farm, conflict)

  claim not is_sound(farm)

  if is_sound(farm) and conflict is :in_paddock(breach) {
    match breach.shortfall {
      :occupied(_) => {}
      :rest(earlier, _) => no_paddock_is_grazed_too_soon(farm, earlier.stay, breach.visit.stay)
      :rest_since(_, _) => no_paddock_is_grazed_too_soon_after_last_left(farm, breach.visit.stay)
      :cover(_) => no_paddock_is_overgrazed(farm, breach.visit.stay)
    }
  }
}

// The visits are in order of leaving, none ends before `since`, and none follows itself.
pub spec fn are_in_order(visits: [Visit], since: Int) -> Bool {
  (every visit in visits { visit.leave >= since }) and every i in 1..visits.size {
    visits[i - 1].leave <= visits[i].leave and visits[i - 1].stay != visits[i].stay
  }
}

// `later` is the farm on the day that the clock shows, if the days until then go as planned.
pub spec fn is_caught_up(farm: Farm, clock: Date, later: Farm) -> Bool {
  later.today == max(farm.today, clock)
    and identical(later.herds, farm.herds)
    and identical(later.removed_herds, farm.removed_herds)
    and identical(later.stays, farm.stays)
    and every id: Text { is_carried(farm, id, later.today, later.paddocks.row(id)) }
}

// `row` is the paddock as it was, but with the grass that's projected for `day`.
pub spec fn is_carried(farm: Farm, id: Text, day: Date, row: Paddock?) -> Bool {
  was = farm.paddocks.row(id) else return row is none
  row is some(paddock)
    and paddock.terms == was.terms
    and paddock.corrections == was.corrections
    and paddock.grass == grass_on(farm, id, was, day.day_number())
}

// Each paddock that's in both farms has the grass that `farm` projects for the day of `later`,
// unless it has been measured or resized.
pub spec fn has_planned_grass(farm: Farm, later: Farm) -> Bool {
  every id: Text {
    if farm.paddocks.row(id) is some(was) and later.paddocks.row(id) is some(paddock) {
      paddock.corrections > was.corrections
        or paddock.grass == grass_on(farm, id, was, later.today.day_number())
    }
  }
}

// **No paddock is grazed too soon.** This holds of any two stays, however long ago the first was.
pub proof fn no_paddock_is_grazed_too_soon(farm: Farm, a_id: Text, b_id: Text) {
  require is_sound(farm), a_id != b_id
  claim if farm.stays.row(a_id) is some(a)
      and farm.stays.row(b_id) is some(b)
      and a.paddock == b.paddock
      and farm.paddocks.row(b.paddock) is some(paddock) {
    if b.arrive.day_number() >= max(a.arrive.day_number(), farm.today.day_number()) {
      b.arrive.day_number() - a.leave.day_number() >= paddock.terms.min_rest_days
    }
  }
}

// **Nor is one grazed too soon after the day that the manager says it was last left.**
pub proof fn no_paddock_is_grazed_too_soon_after_last_left(farm: Farm, id: Text) {
  require is_sound(farm)
  claim if farm.stays.row(id) is some(stay)
      and stay.arrive >= farm.today
      and farm.paddocks.row(stay.paddock) is some(paddock)
      and paddock.terms.last_left is some(left) {
    stay.arrive.day_number() - left.day_number() >= paddock.terms.min_rest_days
  }
}

// **No grazing that's still to come takes a paddock under its residual.**
pub proof fn no_paddock_is_overgrazed(farm: Farm, id: Text) {
  require is_sound(farm), has_grazing_left(farm, id)
  claim if farm.stays.row(id) is some(stay) and farm.paddocks.row(stay.paddock) is some(paddock) {
    cover_lacking(farm, stay, paddock) <= 0
  }

  if farm.stays.row(id) is some(stay) and farm.paddocks.row(stay.paddock) is some(paddock) {
    prove every found: Schedule {
      if is_schedule(farm, stay.paddock, paddock, found) and found.is_sound() {
        cover_lacking(farm, stay, paddock) <= 0
      }
    } by {
      same_grass(farm, stay.paddock, paddock, found, stay.leave.day_number())
    }
  }
}

// **Waiting makes no new conflict.** Otherwise a plan that nobody had touched could block every
// edit.
pub proof fn waiting_breaks_nothing(farm: Farm, clock: Date, later: Farm, conflict: Conflict) {
  require is_caught_up(farm, clock, later), has_conflict(later, conflict)
  claim has_conflict(farm, conflict)

  if conflict is :in_paddock(breach) and later.stays.row(breach.visit.stay) is some(stay) {
    prove is_carried(farm, stay.paddock, later.today, later.paddocks.row(stay.paddock))
    waiting_keeps_the_projection(farm, clock, later, stay.paddock, stay.leave.day_number())
  }
}

// **The grass that's projected for a day is the same however many days are saved before it.**
pub proof fn waiting_keeps_the_projection(
  farm: Farm,
  clock: Date,
  later: Farm,
  id: Text,
  day: Int,
) {
  require is_caught_up(farm, clock, later)
  claim if farm.paddocks.row(id) is some(was)
      and later.paddocks.row(id) is some(paddock)
      and day >= later.today.day_number() {
    grass_on(later, id, paddock, day) == grass_on(farm, id, was, day)
  }

  decreases day - later.today.day_number()

  if day > later.today.day_number() {
    waiting_keeps_the_projection(farm, clock, later, id, day - 1)
  }
}
