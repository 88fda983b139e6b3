// These tests break each rule in `State.rules` on purpose. The routes never do, so nothing else
// would notice if a rule were weakened or removed.
import ./samples { march, north }

fn is_allowed(role: Int, make_edit: fn(edit Farm)) -> Bool {
  before = State { farm: samples.farm() }
  var after = copy before, tx = saved_state.fake_tx("ann", Moment.epoch(), role)
  make_edit(edit after.farm)
  saved_state.run_rules(before, after, edit tx)
  tx.broken_rule is none
}

test "only the manager changes a paddock or its limits" {
  role = each(access.grazier_role, access.manager_role)
  is_manager = role == access.manager_role
  expect is_allowed(role, farm => farm.paddocks.put("east", north)) == is_manager
  expect is_allowed(role, farm => farm.paddocks.remove("south")) == is_manager
  expect is_allowed(role, farm => {
    _ = farm.paddocks.update("north", row => { row.grass += 1 })
  }) == is_manager

  expect is_allowed(role, farm => {
    farm.catch_up(march(11))
    _ = farm.paddocks.update("north", row => { row.terms.min_rest_days = 0 })
  }) == is_manager

  expect is_allowed(role, farm => farm.catch_up(march(11)))
}
