import ./samples { march }

fn add(id: Str, herd: Str, paddock: Str, arrive: Int, leave: Int) -> Step {
  :add_stay(id, NewStay { herd, paddock, arrive: march(arrive), leave: march(leave) })
}

fn shift(id: Str, arrive: Int, leave: Int) -> Step {
  :shift_stay(id, StayChanges { arrive: march(arrive), leave: march(leave) })
}

// It's March 10.
fn rotation() -> Farm {
  var farm = samples.farm()
  steps = [
    add("a", "cows", "north", 10, 12),
    add("b", "cows", "south", 12, 14),
    add("c", "steers", "north", 25, 27),
    add("d", "cows", "south", 28, 30),
  ]
  revise(edit farm, steps, march(10))
  farm
}

// Returns every stay's days of the month, or else why the revision was refused.
fn outcome(was: Farm, steps: [Step], today: Int = 10) -> Text {
  var farm = copy was
  revise(edit farm, steps, march(today)) catch e {
    return match e {
      RefusedStep { number, refusal } => "step {number}: {refusal.name}"
      Unsound(_) => "conflict"
    }
  }

  farm.stays.all()
    .to_list()
    .map(((id, stay)) => "{id} {stay.arrive.day}-{stay.leave.day}")
    .join(", ")
}

test "only the final plan has to keep the limits" {
  expect outcome(rotation(), [shift("a", 10, 13)]) == "conflict"
  expect outcome(rotation(), [shift("a", 10, 13), shift("b", 13, 15)])
    == "a 10-13, b 13-15, c 25-27, d 28-30"
  expect outcome(rotation(), [shift("a", 10, 13), :cancel_stay("b")]) == "a 10-13, c 25-27, d 28-30"
}

test "a step is judged on the plan that the earlier ones left, even if a later one would undo it" {
  expect outcome(rotation(), [:cancel_stay("b"), shift("b", 13, 15)]) == "step 2: not_found"
  expect outcome(rotation(), [shift("a", 9, 12), shift("a", 10, 12)]) == "step 1: in_the_past"
}

test "the days before today are locked to a step" {
  expect outcome(rotation(), [:cancel_stay("a")], today: 12) == "step 1: stay_under_way"
  expect outcome(rotation(), [:cancel_stay("a")], today: 13) == "step 1: stay_over"
  expect outcome(rotation(), [:cancel_stay("d")], today: 13) == "a 10-12, b 12-14, c 25-27"
}

test "a full plan has room for a step's stay only after one has been canceled" {
  var farm = samples.farm()
  for i in 1..=10_000 {
    (arrive, leave) = (march(i * 20), march(i * 20 + 1))
    farm.stays.insert("{i}", Stay { herd: "cows", paddock: "north", arrive, leave })
  }

  extra = add("extra", "steers", "south", 30, 31)
  expect outcome(farm, [extra, :cancel_stay("2")], today: 21) == "step 1: too_many_stays"
  expect outcome(farm, [:cancel_stay("2"), extra], today: 21).ends_with("extra 30-31")
  expect outcome(farm, [extra], today: 22).ends_with("extra 30-31")
}

fn hold(id: Str, days: HoldDays, until: Int? = none) -> Step {
  :hold(id, Hold { days, until: until.map(day => march(day)) })
}

test "a hold moves the stay's leaving, and the same herd's later stays" {
  expect outcome(rotation(), [hold("a", 1)]) == "a 10-13, b 13-15, c 25-27, d 29-31"
  expect outcome(rotation(), [hold("b", -1)]) == "a 10-12, b 12-13, c 25-27, d 27-29"
  expect outcome(rotation(), [hold("a", 1)], today: 12) == "a 10-13, b 13-15, c 25-27, d 29-31"
}

test "a hold leaves alone the stays that were to arrive on `until` or after it" {
  expect outcome(rotation(), [hold("a", 1, until: 28)]) == "a 10-13, b 13-15, c 25-27, d 28-30"
  expect outcome(rotation(), [hold("a", 1, until: 29)]) == "a 10-13, b 13-15, c 25-27, d 29-31"
  expect outcome(rotation(), [hold("a", -1, until: 1)]) == "a 10-11, b 12-14, c 25-27, d 28-30"
}

test "between two steps, a later stay is one that arrives later" {
  expect outcome(rotation(), [shift("a", 10, 15), hold("a", 1), shift("a", 10, 13)])
    == "a 10-13, b 13-15, c 25-27, d 29-31"
  expect outcome(rotation(), [shift("b", 10, 14), hold("a", 1), :cancel_stay("a")])
    == "b 10-14, c 25-27, d 29-31"
}

test "a hold is refused for whatever a shift of one of its stays would be, the held one first" {
  expect outcome(rotation(), [hold("e", 1)]) == "step 1: not_found"
  expect outcome(rotation(), [hold("a", -365)]) == "step 1: no_days"
  expect outcome(rotation(), [hold("a", -1)], today: 12) == "step 1: in_the_past"
  expect outcome(rotation(), [hold("a", 1)], today: 13) == "step 1: stay_over"
  expect outcome(rotation(), [shift("a", 10, 20), hold("a", -3)]) == "step 2: in_the_past"
}

test "a hold can't push a date past the year 9999" {
  (arrive, leave) =
    (Date { year: 9999, month: 12, day: 29 }, Date { year: 9999, month: 12, day: 30 })
  last: Step = :shift_stay("d", StayChanges { arrive, leave })
  held = each("a", "d")
  expect outcome(rotation(), [last, hold(held, 1)]).ends_with("-31")
  expect outcome(rotation(), [last, hold(held, 2)]) == "step 2: out_of_range"
}
