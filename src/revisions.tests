import ./samples { march }

fn add(id: Str, herd: Str, paddock: Str, arrive: Int, leave: Int) -> Step {
  :add_stay(id, NewStay { herd, paddock, arrive: march(arrive), leave: march(leave) })
}

fn shift(id: Str, arrive: Int, leave: Int) -> Step {
  :shift_stay(id, StayChanges { arrive: march(arrive), leave: march(leave) })
}

// It's March 10.
fn rotation() -> Farm {
  var farm = samples.farm()
  steps = [
    add("a", "cows", "north", 10, 12),
    add("b", "cows", "south", 12, 14),
    add("c", "steers", "north", 25, 27),
    add("d", "cows", "south", 28, 30),
  ]
  revise(edit farm, steps, march(10))
  farm
}

// Returns every stay's days of the month, or else why the revision was refused.
fn outcome(was: Farm, steps: [Step], today: Int = 10) -> Text {
  var farm = copy was
  revise(edit farm, steps, march(today)) catch e {
    return match e {
      RefusedStep { number, refusal } => "step {number}: {refusal.name}"
      Unsound(_) => "conflict"
    }
  }

  farm.stays.all()
    .to_list()
    .map(((id, stay)) => "{id} {stay.arrive.day}-{stay.leave.day}")
    .join(", ")
}

test "only the final plan has to keep the limits" {
  expect outcome(rotation(), [shift("a", 10, 13)]) == "conflict"
  expect outcome(rotation(), [shift("a", 10, 13), shift("b", 13, 15)])
    == "a 10-13, b 13-15, c 25-27, d 28-30"
  expect outcome(rotation(), [shift("a", 10, 13), :cancel_stay("b")]) == "a 10-13, c 25-27, d 28-30"
}

test "a step is judged on the plan that the earlier ones left, even if a later one would undo it" {
  expect outcome(rotation(), [:cancel_stay("b"), shift("b", 13, 15)]) == "step 2: not_found"
  expect outcome(rotation(), [shift("a", 9, 12), shift("a", 10, 12)]) == "step 1: in_the_past"
}

test "the days before today are locked to a step" {
  expect outcome(rotation(), [:cancel_stay("a")], today: 12) == "step 1: stay_under_way"
  expect outcome(rotation(), [:cancel_stay("a")], today: 13) == "step 1: stay_over"
  expect outcome(rotation(), [:cancel_stay("d")], today: 13) == "a 10-12, b 12-14, c 25-27"
}

test "a full plan has room for a step's stay only after one has been canceled" {
  var farm = samples.farm()
  for i in 1..=10_000 {
    (arrive, leave) = (march(i * 20), march(i * 20 + 1))
    farm.stays.insert("{i}", Stay { herd: "cows", paddock: "north", arrive, leave })
  }

  extra = add("extra", "steers", "south", 30, 31)
  expect outcome(farm, [extra, :cancel_stay("2")], today: 21) == "step 1: too_many_stays"
  expect outcome(farm, [:cancel_stay("2"), extra], today: 21).ends_with("extra 30-31")
  expect outcome(farm, [extra], today: 22).ends_with("extra 30-31")
}
