// Compares revisions with the plain model, which takes their steps one at a time.
import random { Rng }
import ./edits { Edit, StayChanges, Unsound }
import ./model as plain { Model, rows, summary }
import ./random_edits { pick, propose_edit }
import ./refusals
import ./revisions { Hold, RefusedStep, Step }
import ./samples { march }

// `forbidden` is the number of the first step that isn't allowed. If there's none, `plan` is the
// final plan.
pub data Proposal { steps: List<Step> = [], forbidden: Int? = none, plan: Model }

pub fn propose(model: Model, edit rng: Rng, name: Str) -> Proposal {
  var proposal = Proposal { plan: model }
  size = 1 + rng.below(5)
  while proposal.steps.size < size {
    var next = copy proposal.plan
    (step, change) = propose_step(edit next, edit rng, "{name}.{proposal.steps.size}") else continue

    // A client doesn't know the id of a stay that an earlier step adds.
    if change is :shift_stay(id, _) | :cancel_stay(id) and id.starts_with("{name}.") { continue }

    if proposal.plan.forbids(next, change) {
      if rng.below(4) > 0 { continue }  // Otherwise few revisions would get to their last step.
      proposal.forbidden = proposal.forbidden else (proposal.steps.size + 1)
    } else {
      proposal.plan = next
    }

    proposal.steps.push(step)
  }

  proposal
}

// Makes a step without checking it, and returns it with the single edit that it counts as.
fn propose_step(edit model: Model, edit rng: Rng, new_id: Str) -> (Step, Edit)? {
  if rng.below(4) == 0 {
    id = pick(edit rng, model.bookings.keys().last_items(8))
    return (:hold(id, propose_hold(edit model, edit rng, id)), :shift_stay(id, StayChanges {}))
  }

  change = propose_edit(edit model, edit rng, new_id)
  step: Step = match change {
    :add_stay(id, new) => :add_stay(id, new)
    :shift_stay(id, changes) => :shift_stay(id, changes)
    :cancel_stay(id) => :cancel_stay(id)
    :change_herd(id, changes) => :change_herd(id, changes)
    :change_paddock(id, changes) => :change_paddock(id, changes)
    else => return none
  }

  (step, change)
}

fn propose_hold(edit model: Model, edit rng: Rng, id: Str) -> Hold {
  days = [-3, -2, -1, 1, 2, 3][rng.below(6)]
  until = if rng.below(3) == 0 { some(model.today + rng.below(25)) } else { none }
  if copy model.bookings.get(id) is some(held) {
    model.bookings[id].leave += days
    for _, edit other in model.bookings {
      if other.herd != held.herd or other.arrive <= held.arrive { continue }
      if until is some(day) and other.arrive >= day { continue }
      other.arrive += days
      other.leave += days
    }
  }

  Hold { days, until: until.map(day => march(day)) }
}

// Takes both through one history, and returns each outcome that it came to.
fn compare(seed: u32) -> Set<Text> {
  var model = Model.sample(today: 10)
  var rng = random.new(seed), farm = model.as_farm(), seen = Set<Text>()
  for turn in 0..80 {
    if rng.below(4) == 0 { model.wait(1 + rng.below(4)) }

    Proposal { steps, forbidden, plan } = propose(model, edit rng, "new{turn}")
    before = rows(farm)
    revisions.revise(edit farm, steps, march(model.today)) catch e {
      match e {
        RefusedStep { number, refusal } => {
          expect forbidden == number
          seen.add(refusal.name)
        }
        Unsound(unsound) => {
          told = summary(refusals.conflict(farm, unsound, steps).bytes() else [])
          expect forbidden is none and plan.problems().has(told)
          seen.add(told.cut(' ').0)
        }
      }

      expect rows(farm) == before
      continue
    }

    expect forbidden is none and plan.problems().is_empty() and rows(farm) == rows(plan.as_farm())
    for step in steps { seen.add("{step}".cut('(').0) }
    model = plan
  }

  seen
}

test "a revision is accepted, refused and saved just as in the model" (seed: u32) {
  _ = compare(seed)
}

test "the model's revisions save each kind of step, and meet each everyday refusal" {
  var seen = Set<Text>()
  for seed in 0..50 { seen.add_all(compare(u32(seed))) }

  for names in [
    "add_stay shift_stay cancel_stay change_herd change_paddock hold",
    "herd_double_booked paddock_occupied short_of_rest short_of_cover",
    "not_found unknown_herd unknown_paddock no_days",
    "in_the_future in_the_past stay_under_way stay_over",
  ] {
    for name in names.words() { expect seen.has(name) }
  }
}
