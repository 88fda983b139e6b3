import ./samples { cows, march, north }

fn stay(id: Str, herd: Str, paddock: Str, arrive: Int, leave: Int) -> Edit {
  :add_stay(id, NewStay { herd, paddock, arrive: march(arrive), leave: march(leave) })
}

// Returns "ok", or why the edit was refused.
fn outcome(edit farm: Farm, change: Edit, today: Int = 10) -> Text {
  apply(edit farm, change, march(today)) catch e {
    return match e {
      Refusal(refusal) => refusal.name
      Unsound(unsound) => match unsound.conflict {
        :double_booked(visit, earlier) => "{visit.stay} is during {earlier.stay}"
        :in_paddock(Breach { visit, shortfall }) => match shortfall {
          :occupied(earlier) => "{visit.stay} meets {earlier.stay}"
          :rest(_, days) => "{visit.stay} lacks {days} days"
          :rest_since(_, days) => "{visit.stay} lacks {days} days since it was last left"
          :cover(grams) => "{visit.stay} lacks {grams} g"
        }
      }
    }
  }

  "ok"
}

// The cows leave 5,000 kg on the 12th. The steers find 6,000 kg on the 22nd, and leave 3,000 kg.
fn tight_plan() -> Farm {
  var farm = samples.farm()
  apply(edit farm, stay("a", "cows", "north", 10, 12), march(10))
  apply(edit farm, stay("b", "steers", "north", 22, 28), march(10))
  farm
}

test "an edit is refused if it leaves another herd's later stay short" {
  var farm = tight_plan()
  expect outcome(edit farm, :change_herd("cows", HerdChanges { size: 51 })) == "b lacks 24000 g"
  expect outcome(edit farm, :change_herd("cows", HerdChanges { intake_kg_per_head: 12.01 }))
    == "b lacks 1000 g"
  expect outcome(edit farm, :change_herd("cows", HerdChanges { size: 49 })) == "ok"
}

test "the manager's changes are checked too" {
  var farm = tight_plan()
  cases: List<(PaddockChanges, Text)> = [
    (PaddockChanges { min_rest_days: 11 }, "b lacks 1 days"),
    (PaddockChanges { residual_kg_per_ha: 1_500.1 }, "b lacks 200 g"),
    (PaddockChanges { cover_kg_per_ha: 2_999 }, "b lacks 2000 g"),
    (PaddockChanges { regrowth_kg_per_ha: 49 }, "b lacks 36000 g"),
    (PaddockChanges { ceiling_kg_per_ha: 3_000 }, "b lacks 100000 g"),
    (PaddockChanges { area_ha: 1.99 }, "b lacks 24000 g"),
    (PaddockChanges { name: "Top" }, "ok"),
  ]
  for (changes, expected) in cases {
    expect outcome(edit farm, :change_paddock("north", changes)) == expected
  }
}

test "a paddock holds one herd, and a herd is in one paddock" {
  var farm = tight_plan()
  expect outcome(edit farm, stay("c", "cows", "south", 11, 13)) == "c is during a"
  expect outcome(edit farm, stay("c", "steers", "north", 11, 13)) == "c meets a"
  expect outcome(edit farm, stay("c", "cows", "south", 12, 13)) == "ok"
}

test "a stay that's over still holds its paddock to its rest" {
  var farm = tight_plan()
  expect outcome(edit farm, stay("c", "cows", "north", 37, 38), today: 37) == "c lacks 1 days"
  expect outcome(
    edit farm,
    :change_paddock("north", PaddockChanges { min_rest_days: 30 }),
    today: 50,
  ) == "ok"
  expect outcome(edit farm, stay("c", "cows", "north", 50, 51), today: 50) == "c lacks 8 days"
}

test "a stay needs a herd, a paddock and a day that hasn't passed" {
  var farm = samples.farm()
  expect outcome(edit farm, stay("a", "goats", "north", 10, 11)) == "unknown_herd"
  expect outcome(edit farm, stay("a", "cows", "west", 10, 11)) == "unknown_paddock"
  expect outcome(edit farm, stay("a", "cows", "north", 10, 10)) == "no_days"
  expect outcome(edit farm, stay("a", "cows", "north", 9, 11)) == "in_the_past"
}

test "a herd or a paddock that has had a stay can't be removed" {
  var farm = tight_plan()
  expect outcome(edit farm, :remove_herd("cows"), today: 99) == "has_stays"
  expect outcome(edit farm, :remove_paddock("north"), today: 99) == "has_stays"
  expect outcome(edit farm, :remove_paddock("south")) == "ok"
}

fn shift(id: Str, arrive: Int, leave: Int) -> Edit {
  :shift_stay(id, StayChanges { arrive: march(arrive), leave: march(leave) })
}

test "a shift is checked against later stays, and a canceled stay frees its grass" {
  var farm = tight_plan()
  expect outcome(edit farm, shift("a", 11, 13)) == "b lacks 1 days"
  expect outcome(edit farm, shift("b", 22, 29)) == "b lacks 500000 g"
  expect outcome(edit farm, :cancel_stay("a")) == "ok"
  expect outcome(edit farm, shift("b", 22, 29)) == "ok"
  expect outcome(edit farm, :cancel_stay("a")) == "not_found"
}

test "a stay that has begun can only change its day of leaving" {
  var farm = tight_plan()
  expect outcome(edit farm, :cancel_stay("b"), today: 25) == "stay_under_way"
  expect outcome(edit farm, shift("b", 25, 28), today: 25) == "stay_under_way"
  expect outcome(edit farm, :shift_stay("b", StayChanges { paddock: "south" }), today: 25)
    == "stay_under_way"
  expect outcome(edit farm, shift("b", 22, 24), today: 25) == "in_the_past"
  expect outcome(edit farm, shift("b", 22, 25), today: 25) == "ok"
  expect outcome(edit farm, shift("b", 22, 26), today: 25) == "ok"
}

test "a stay is open all through its first day, and locked after its last" {
  var farm = tight_plan()
  expect outcome(edit farm, shift("a", 10, 11), today: 13) == "stay_over"
  expect outcome(edit farm, :cancel_stay("a"), today: 13) == "stay_over"
  expect outcome(edit farm, shift("b", 21, 23), today: 22) == "in_the_past"
  expect outcome(edit farm, :cancel_stay("b"), today: 22) == "ok"
}

test "setting the clock back doesn't unlock the past" {
  var farm = tight_plan()
  expect outcome(edit farm, stay("c", "cows", "south", 15, 16), today: 15) == "ok"
  expect outcome(edit farm, :cancel_stay("a"), today: 10) == "stay_over"
}

test "a herd's new size doesn't change what it has already eaten" {
  var farm = tight_plan()
  expect outcome(edit farm, :change_herd("cows", HerdChanges { size: 51 }), today: 11)
    == "b lacks 12000 g"
  expect outcome(edit farm, :change_herd("cows", HerdChanges { size: 5_000 }), today: 12) == "ok"
  expect farm.paddock("north").grass == 5_000_000
}

test "on any day, giving up the grazing that's named lets in an edit that's short of cover" {
  var farm = tight_plan()
  today = each(10..=29)
  change: Edit = each(
    :change_paddock("north", PaddockChanges { cover_kg_per_ha: 0 }),
    :change_paddock("north", PaddockChanges { residual_kg_per_ha: 100_000 }),
    :change_paddock("north", PaddockChanges { regrowth_kg_per_ha: 0 }),
    :change_paddock("north", PaddockChanges { ceiling_kg_per_ha: 0 }),
    :change_paddock("north", PaddockChanges { area_ha: 0.01 }),
    :change_herd("cows", HerdChanges { size: 1_000_000 }),
    :change_herd("steers", HerdChanges { intake_kg_per_head: 1_000 }),
  )

  for (id, booked) in farm.stays.all().to_list() {
    if outcome(edit farm, change, today).starts_with("{id} lacks") {
      give_up: Edit = if booked.arrive < march(today) {
        :shift_stay(id, StayChanges { leave: march(today) })
      } else {
        :cancel_stay(id)
      }

      expect outcome(edit farm, give_up, today) == "ok"
    }
  }

  expect outcome(edit farm, change, today) == "ok"
}

test "a plan holds 10,000 stays, besides those that are over" {
  var farm = samples.farm()
  for i in 1..=10_000 {
    farm.stays.insert("{i}", Stay {
      herd: "cows",
      paddock: "north",
      arrive: march(i * 20),
      leave: march(i * 20 + 1),
    })
  }

  expect outcome(edit farm, stay("extra", "steers", "south", 30, 31), today: 21) == "too_many_stays"
  expect outcome(edit farm, stay("extra", "steers", "south", 30, 31), today: 22) == "ok"
}

test "a farm holds 5,000 paddocks" {
  var farm = Farm {}
  for i in 1..5_000 { farm.paddocks.insert("{i}", north) }
  apply(edit farm, :add_paddock("last", north), march(10))
  expect apply(edit farm, :add_paddock("extra", north), march(10)) fails Refusal.too_many_paddocks
}

test "a farm holds 5,000 herds" {
  var farm = Farm {}
  for i in 1..5_000 { farm.herds.insert("{i}", cows) }
  apply(edit farm, :add_herd("last", cows), march(10))
  expect apply(edit farm, :add_herd("extra", cows), march(10)) fails Refusal.too_many_herds
}

test "a removed herd doesn't count toward the 5,000, though its past is kept" {
  var farm = tight_plan()
  for i in 2..5_000 { farm.herds.insert("{i}", cows) }
  expect outcome(edit farm, :add_herd("goats", cows), today: 11) == "too_many_herds"
  expect outcome(edit farm, :remove_herd_with_stays("cows"), today: 11) == "ok"
  expect outcome(edit farm, :add_herd("goats", cows), today: 11) == "ok"
  expect farm.stays.has("a")
}
