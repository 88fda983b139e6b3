// These tests break each rule in `State.rules` on purpose. The routes never do, so nothing else
// would notice if a rule were weakened or removed.
import settings
import zone { Zone }
import ./edits
import ./farm { Herd }
import ./samples { march, north }

fn stay(arrive: Int, leave: Int, paddock: Str = "north") -> Stay {
  Stay { herd: "cows", paddock, arrive: march(arrive), leave: march(leave) }
}

fn broken_rule(
  was: Farm,
  farm: Farm,
  now: Moment,
  role: Int = access.manager_role,
  time_zone: Zone = Zone.new_utc(),
) -> Text? {
  var tx = saved_state.fake_tx("ann", now, role)
  with settings.Given = settings.give(time_zone) {
    saved_state.run_rules(State { farm: copy was }, State { farm: copy farm }, edit tx)
  }

  tx.broken_rule.map(broken => "{broken}")
}

// It's March 10, and the cows are in the north paddock from the 8th to the 12th. The clock shows
// whichever date the edit saves.
fn is_allowed(role: Int = access.manager_role, make_edit: fn(edit Farm)) -> Bool {
  var was = samples.farm()
  was.stays.insert("a", stay(8, 12))
  var farm = copy was
  make_edit(edit farm)
  broken_rule(was, farm, farm.today.start_of_day(), role) is none
}

test "only the manager changes a paddock or its limits" {
  role = each(access.grazier_role, access.manager_role)
  is_manager = role == access.manager_role
  expect is_allowed(role, farm => farm.paddocks.put("east", north)) == is_manager
  expect is_allowed(role, farm => farm.paddocks.remove("south")) == is_manager
  expect is_allowed(role, farm => {
    _ = farm.paddocks.update("north", row => { row.grass += 1 })
  }) == is_manager

  expect is_allowed(role, farm => {
    farm.catch_up(march(11))
    _ = farm.paddocks.update("north", row => { row.terms.min_rest_days = 0 })
  }) == is_manager

  expect is_allowed(role, farm => farm.catch_up(march(11)))
}

fn set_last_left(edit farm: Farm, paddock: Str, day: Int) {
  _ = farm.paddocks.update(paddock, row => { row.terms.last_left = march(day) })
}

test "only the manager sets last_left, and never to a day after today" {
  expect is_allowed(farm => set_last_left(edit farm, "north", 10))
  expect not is_allowed(access.grazier_role, farm => set_last_left(edit farm, "north", 10))
  expect not is_allowed(farm => set_last_left(edit farm, "north", 11))
  expect not is_allowed(farm => {
    farm.paddocks.put("east", north)
    set_last_left(edit farm, "east", 11)
  })
}

test "a grazier's first edit of a day can save only the grass that was projected" {
  extra = each(-1, 1)
  expect not is_allowed(access.grazier_role, farm => {
    farm.catch_up(march(11))
    _ = farm.paddocks.update("south", row => { row.grass += extra })
  })

  // These leave a paddock's row as it was, or every paddock's.
  expect not is_allowed(access.grazier_role, farm => {
    farm.catch_up(march(11))
    farm.paddocks.put("north", north)
  })

  expect not is_allowed(access.grazier_role, farm => { farm.today = march(11) })
}

test "a change to a herd or a stay leaves what has been eaten as it was" {
  role = each(access.grazier_role, access.manager_role)
  fewer = Herd { ..samples.cows, size: 1 }
  expect is_allowed(role, farm => {
    farm.catch_up(march(11))
    farm.herds.put("cows", fewer)
  })

  // In this order, the smaller herd would be the one that ate on the 10th.
  expect not is_allowed(role, farm => {
    farm.herds.put("cows", fewer)
    farm.catch_up(march(11))
  })

  expect is_allowed(role, farm => {
    farm.catch_up(march(12))
    farm.stays.put("b", stay(30, 31))
  })

  expect not is_allowed(role, farm => {
    farm.today = march(12)
    farm.stays.put("b", stay(30, 31))
  })
}

fn measure(edit farm: Farm, paddock: Str) {
  edits.change_paddock(edit farm, paddock, edits.PaddockChanges {
    cover_kg_per_ha: 2_900,
  }) catch _ {
    panic("the paddock is there")
  }
}

test "the manager's measurement may come with a change to a herd, and excuses no other paddock" {
  role = each(access.grazier_role, access.manager_role)
  today = march(each(10, 11))
  extra = each(0, 1)
  allowed = is_allowed(role, farm => {
    farm.catch_up(today)
    farm.herds.put("cows", Herd { ..samples.cows, size: 1 })
    measure(edit farm, "north")
    _ = farm.paddocks.update("south", row => { row.grass += extra })
  })

  expect allowed == (role == access.manager_role and extra == 0)
}

test "where a herd was before today never changes" {
  expect is_allowed(farm => farm.stays.put("a", stay(8, 10)))
  expect not is_allowed(farm => farm.stays.put("a", stay(8, 9)))
  expect not is_allowed(farm => farm.stays.put("a", stay(9, 12)))
  expect not is_allowed(farm => farm.stays.put("a", stay(8, 12, "south")))
  expect not is_allowed(farm => farm.stays.put("b", stay(1, 2, "south")))
  expect not is_allowed(farm => farm.stays.remove("a"))
  expect not is_allowed(farm => { farm.today = march(9) })
}

test "every stay has its herd and its paddock" {
  expect is_allowed(farm => farm.herds.remove("steers"))
  expect not is_allowed(farm => farm.herds.remove("cows"))
  expect not is_allowed(farm => farm.paddocks.remove("north"))
  expect not is_allowed(farm => farm.stays.put("b", stay(20, 21, "west")))
  expect not is_allowed(farm => farm.stays.put("b", Stay {
    ..stay(20, 21, "south"),
    herd: "goats",
  }))
}

fn remove_cows(edit farm: Farm, leave: Int) {
  farm.stays.put("a", stay(8, leave))
  farm.herds.remove("cows")
  farm.removed_herds.put("cows", samples.cows)
}

test "a herd can't be removed while it has grazing to come" {
  expect is_allowed(access.grazier_role, farm => remove_cows(edit farm, leave: 10))
  expect not is_allowed(farm => remove_cows(edit farm, leave: 11))
}

test "a removed herd gets no more grazing, and isn't forgotten" {
  var was = samples.farm()
  remove_cows(edit was, leave: 10)
  now = was.today.start_of_day()

  var extended = copy was, booked = copy was, forgotten = copy was
  extended.stays.put("a", stay(8, 11))
  booked.stays.put("b", stay(20, 21, "south"))
  forgotten.removed_herds.remove("cows")
  expect broken_rule(was, extended, now) == "no grazing is planned for a removed herd"
  expect broken_rule(was, booked, now) == "every stay has its herd and its paddock"
  expect broken_rule(was, forgotten, now) == "every stay has its herd and its paddock"
}

test "the plan keeps every limit" {
  expect is_allowed(farm => farm.stays.put("b", stay(22, 28)))
  expect not is_allowed(farm => farm.stays.put("b", stay(21, 22)))
  expect not is_allowed(farm => farm.stays.put("b", stay(22, 29)))
  expect not is_allowed(farm => farm.stays.put("b", stay(11, 12, "south")))

  last_left = each(2, 3)
  expect is_allowed(farm => {
    farm.stays.put("b", stay(12, 13, "south"))
    set_last_left(edit farm, "south", last_left)
  }) == (last_left == 2)
}

const misdated = "an edit is dated by the clock"

// Nothing has been saved since March 1.
fn idle_farm() -> Farm {
  var farm = Farm { ..samples.farm(), today: march(1) }
  farm.stays.insert("a", stay(1, 3))
  farm.stays.insert("b", Stay { ..stay(2, 4, "south"), herd: "steers" })
  farm
}

test "a route that uses the saved date can't rewrite the days since then" {
  was = idle_farm()
  var farm = copy was
  change: edits.Edit = each(
    :cancel_stay("b"),
    :change_herd("cows", edits.HerdChanges { size: 1 }),
    :change_paddock("north", edits.PaddockChanges { regrowth_kg_per_ha: 60 }),
  )

  edits.apply(edit farm, change, farm.today)
  expect broken_rule(was, farm, march(1).start_of_day()) is none
  expect broken_rule(was, farm, march(each(2, 10)).start_of_day()) == misdated
}

test "an edit's date is the one in the farm's own time zone, and never goes back" {
  was = idle_farm()
  date = each(1..=4)
  var farm = copy was
  farm.catch_up(march(date))
  farm.herds.put("goats", samples.cows)

  midnight = march(3).start_of_day()
  for (name, now, today) in [
    ("UTC0", midnight, 3),
    ("UTC0", midnight - 1ms, 2),
    ("WEST12", midnight, 2),
    ("EAST-12", midnight + 12h, 4),
    ("UTC0", midnight - 240h, 1),
  ] {
    time_zone = zone.parse_posix(name) else panic("that's a zone")
    expect broken_rule(was, farm, now, time_zone: time_zone)
      == if date == today { none } else { misdated }
  }
}

test "a refusal on a later day breaks no rule" {
  expect broken_rule(idle_farm(), idle_farm(), march(10).start_of_day()) is none
}
