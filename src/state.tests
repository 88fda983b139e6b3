// These tests break each rule in `State.rules` on purpose. The routes never do, so nothing else
// would notice if a rule were weakened or removed.
import ./farm { Paddock }

const north = Paddock {
  name: "North",
  area_ha: 2,
  cover_kg_per_ha: 3_000,
  regrowth_kg_per_ha: 50,
  min_rest_days: 20,
  residual_kg_per_ha: 1_500,
}

fn is_allowed(role: Int, make_edit: fn(edit Farm)) -> Bool {
  var before = State {}
  before.farm.paddocks.put("north", north)
  var after = copy before, tx = saved_state.fake_tx("ann", Moment.epoch(), role)
  make_edit(edit after.farm)
  saved_state.run_rules(before, after, edit tx)
  tx.broken_rule is none
}

test "only the manager changes a paddock or its limits" {
  role = each(access.grazier_role, access.manager_role)
  is_manager = role == access.manager_role
  expect is_allowed(role, farm => farm.paddocks.put("south", north)) == is_manager
  expect is_allowed(role, farm => farm.paddocks.remove("north")) == is_manager
  expect is_allowed(role, farm => farm.paddocks.put("north", Paddock { ..north, min_rest_days: 0 }))
    == is_manager
}
