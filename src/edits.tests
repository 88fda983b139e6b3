import ./samples { cows, march, north }

test "a farm holds 5,000 paddocks" {
  var farm = Farm {}
  for i in 1..5_000 { farm.paddocks.insert("{i}", north) }
  apply(edit farm, :add_paddock("last", north), march(10))
  expect apply(edit farm, :add_paddock("extra", north), march(10)) fails Refusal.too_many_paddocks
}

test "a farm holds 5,000 herds" {
  var farm = Farm {}
  for i in 1..5_000 { farm.herds.insert("{i}", cows) }
  apply(edit farm, :add_herd("last", cows), march(10))
  expect apply(edit farm, :add_herd("extra", cows), march(10)) fails Refusal.too_many_herds
}
