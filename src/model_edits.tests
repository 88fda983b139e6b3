// Compares single edits with the plain model, over generated histories.
import random
import ./edits { Edit, Refusal, Unsound }
import ./model as plain { Model, rows, summary }
import ./random_edits { propose_edit }
import ./refusals
import ./samples { march }

// Takes both through one history, and returns each kind of edit and outcome that it came to.
fn compare(seed: u32) -> Set<(Text, Text)> {
  var model = Model.sample(today: 10)
  var rng = random.new(seed), farm = model.as_farm(), seen = Set<(Text, Text)>()
  for step in 0..80 {
    if rng.below(4) == 0 { model.wait(1 + rng.below(4)) }

    var proposed = copy model
    change = propose_edit(edit proposed, edit rng, "new{step}")
    before = rows(farm)
    is_forbidden = model.forbids(proposed, change)
    outcome: Text = {
      edits.apply(edit farm, change, march(model.today))
      "accepted"
    } catch e {
      match e {
        Refusal(refusal) => {
          expect is_forbidden
          refusal.name
        }
        Unsound(unsound) => {
          told = summary(refusals.conflict(farm, unsound).bytes() else [])
          expect not is_forbidden and proposed.problems().has(told)
          if told.contains("last left") { "short_since_left" } else { told.cut(' ').0 }
        }
      }
    }

    seen.add((kind_of(change), outcome))
    expect (outcome == "accepted") == (not is_forbidden and proposed.problems().is_empty())
    if outcome == "accepted" { model = proposed }
    expect rows(farm) == if outcome == "accepted" { rows(model.as_farm()) } else { before }

    first = march(model.today).day_number()
    for id, _ in model.fields {
      for i, day in farm.schedule(id, farm.paddock(id)).outlook(first, first + 30) {
        expect day.evening == model.grass_on(id, model.today + i + 1)
      }
    }
  }

  seen
}

fn kind_of(change: Edit) -> Text { "{change}".cut('(').0 }

test "the farm accepts, refuses, saves and projects just what the model does" (seed: u32) {
  _ = compare(seed)
}

// Without this, a change to `propose_edit` could leave the test above with little to compare.
test "the model's histories reach each outcome of each edit, short of a full farm" {
  var seen = Set<(Text, Text)>()
  for seed in 0..100 { seen.add_all(compare(u32(seed))) }

  conflicts = "herd_double_booked paddock_occupied short_of_rest short_since_left short_of_cover"
  outcomes: List<(Text, Text)> = [
    ("add_paddock", "accepted in_the_future"),
    ("change_paddock", "accepted not_found short_of_rest short_of_cover"),
    ("change_paddock", "in_the_future short_since_left"),
    ("remove_paddock", "accepted not_found has_stays"),
    ("add_herd", "accepted"),
    ("change_herd", "accepted not_found short_of_cover"),
    ("remove_herd", "accepted not_found has_stays"),
    ("remove_herd_with_stays", "accepted not_found"),
    ("add_stay", "accepted unknown_herd unknown_paddock no_days in_the_past {conflicts}"),
    ("shift_stay", "accepted not_found unknown_paddock no_days in_the_past {conflicts}"),
    ("shift_stay", "stay_under_way stay_over unknown_herd"),
    ("cancel_stay", "accepted not_found stay_under_way stay_over"),
  ]
  for (kind, names) in outcomes {
    for name in names.words() { expect seen.has((kind, name)) }
  }
}
