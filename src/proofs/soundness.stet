// Lemmas that connect a paddock's schedule with the farm's rows.
part of soundness

pub proof fn same_demand(farm: Farm, id: Text, paddock: Paddock, found: Schedule, day: Int) {
  require is_schedule(farm, id, paddock, found), are_apart(found.visits), day >= found.today
  claim demand_on(found.visits, day) == eaten_on(farm, id, day)

  rows = farm.stays.entries()
  if found.visits.find_where(visit => visit.grazes(day)) is some(i) {
    visit = found.visits[i]
    prove every row in rows { grazes(row.1, id, day) == (row.0 == visit.stay) }
    if rows.find_where(row => row.0 == visit.stay) is some(at) {
      prove every k in 0..rows.size { grazes(rows[k].1, id, day) == (k == at) }
      prove eaten_on(farm, id, day) == visit.demand
    }
  }
}

// A paddock's schedule projects the grass that the farm's rows give.
pub proof fn same_grass(farm: Farm, id: Text, paddock: Paddock, found: Schedule, day: Int) {
  require is_schedule(farm, id, paddock, found), are_apart(found.visits)
  claim found.projected(day) == grass_on(farm, id, paddock, day)
  decreases day - found.today

  if day > found.today {
    same_grass(farm, id, paddock, found, day - 1)
    same_demand(farm, id, paddock, found, day - 1)
  }
}

// What's wrong with a paddock's schedule is wrong with the farm's rows.
pub proof fn same_breach(farm: Farm, id: Text, paddock: Paddock, found: Schedule, breach: Breach) {
  require farm.paddocks.row(id) == paddock,
    is_schedule(farm, id, paddock, found),
    found.has_breach(breach)
  claim has_breach(farm, breach)

  prove every j in 0..found.visits.size {
    every i in 0..j { found.visits[i].leave <= found.visits[j].leave }
  }

  if breach.shortfall is :cover(_) { same_grass(farm, id, paddock, found, breach.visit.leave) }
}

// A sound farm's schedules have no overlap.
pub proof fn has_no_overlap(farm: Farm, id: Text, paddock: Paddock, found: Schedule) {
  require is_sound(farm), farm.paddocks.row(id) == paddock, is_schedule(farm, id, paddock, found)
  claim are_apart(found.visits)

  prove paddock_is_sound(farm, id)
  prove every i in 1..found.visits.size { found.visits[i - 1].leave <= found.visits[i].arrive }
}
