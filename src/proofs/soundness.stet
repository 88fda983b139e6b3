// Lemmas that connect a paddock's schedule with the farm's rows.
part of soundness

proof fn same_demand(farm: Farm, id: Text, paddock: Paddock, found: Schedule, day: Int) {
  require is_schedule(farm, id, paddock, found), are_apart(found.visits), day >= found.today
  claim demand_on(found.visits, day) == eaten_on(farm, id, day)

  rows = farm.stays.entries()
  if found.visits.find_where(visit => visit.grazes(day)) is some(i) {
    visit = found.visits[i]
    prove demand_on(found.visits, day) == visit.demand
    prove every row in rows { grazes(row.1, id, day) == (row.0 == visit.stay) }
    if rows.find_where(row => row.0 == visit.stay) is some(at) {
      prove every k in 0..rows.size { grazes(rows[k].1, id, day) == (k == at) }
      prove eaten_on(farm, id, day) == visit.demand
    }
  } else {
    prove every row in rows { not grazes(row.1, id, day) }
  }
}
