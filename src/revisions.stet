// A revision is several steps that are made as one edit. Only the plan that they end with has to
// keep the limits.
import json { Json }
import time { Date }
import ./edits { HerdChanges, NewStay, PaddockChanges, Refusal, StayChanges, Unsound }
import ./farm { Farm, Stay }
import ./revision_intent {
  cannot_follow, cannot_hold, cannot_move, follows, is_moved, is_reached, is_revised, stay_in,
}
import ./soundness
import ./units { HoldDays }

pub type Step =
  | add_stay(Text, NewStay)
  | shift_stay(Text, StayChanges)
  | cancel_stay(Text)
  | change_herd(Text, HerdChanges)
  | change_paddock(Text, PaddockChanges)
  | hold(Text, Hold)

// Later stays that were to arrive on `until` or after it don't move.
pub data Hold { days: HoldDays, until: Date? = none }
pub Hold is Json { null_is_none = false }

// Steps are numbered from 1.
pub data RefusedStep { number: Int, refusal: Refusal }

pub fn step_that_adds(steps: [Step], id: Str) -> Int? {
  claim revision_intent.is_step_of(steps, id, result)

  steps.find_where(step => step is :add_stay(added, _) and added == id).map(at => at + 1)
}

// Makes every step on the day that the clock shows, or else fails and changes nothing.
pub fn revise(edit farm: Farm, steps: [Step], clock: Date) {
  claim if succeeds { soundness.is_sound(farm) }
  claim if fails { identical(farm, old farm) }
  claim if fails Unsound { proposed, conflict } {
    soundness.has_conflict(proposed, conflict) and not soundness.is_sound(proposed)
  }

  // So it's accepted just when each step is allowed, and the plan that they ask for is sound.
  spec was_sound = soundness.is_sound(old farm)
  claim if was_sound and succeeds { is_revised(old farm, steps, clock, farm) }
  claim if was_sound and fails Unsound { proposed, .. } {
    is_revised(old farm, steps, clock, proposed)
  }

  claim if was_sound and fails RefusedStep { number, refusal } {
    revision_intent.is_refused(old farm, steps, clock, number, refusal)
  }

  // No mix of steps changes where a herd has been, or what it has eaten.
  claim if succeeds {
    farm.today == max(old farm.today, clock) and every id: Text {
      revision_intent.has_same_past((old farm).stays.row(id), farm.stays.row(id), farm.today)
    }
  }

  claim if was_sound and succeeds {
    every id: Text {
      if (old farm).paddocks.row(id) is some(was) {
        farm.paddocks.row(id) is some(paddock)
          and (paddock.grass == soundness.grass_on(old farm, id, was, farm.today.day_number())
            or any step in steps { revision_intent.measures_or_resizes(step, id) })
      }
    }
  }

  // Nor does any leave a stay without its herd or its paddock.
  claim if succeeds { revision_intent.keeps_links(old farm, farm) }

  var caught_up = copy farm
  caught_up.catch_up(clock)

  spec start = caught_up
  var draft = Draft.of(caught_up)
  for done, step in steps {
    invariant if was_sound { is_reached(farm, steps, clock, done, draft) }
    invariant revision_intent.keeps_stays(start, draft)
    invariant revision_intent.keeps_paddocks(start, steps, done, draft.farm)

    spec before = draft
    draft.make(step) catch refusal { fail RefusedStep { number: done + 1, refusal } }
    proof revision_intent.a_step_keeps_stays(start, before, step, draft)
    proof revision_intent.a_step_keeps_paddocks(start, steps, done, before, draft)
  }

  proposed = draft.finish()
  if proposed.first_conflict() is some(conflict) { fail Unsound { proposed, conflict } }
  farm = proposed
}

// The plan between two steps. The stays that aren't over are edited in `ahead`, and `farm` has them
// as they were. Steps can move each stay 200 times, which is too slow in a table that has indexes.
pub data Draft { farm: Farm, ahead: Map<Text, Stay> }

fn Draft.of(take farm: Farm) -> Draft {
  claim identical(result.farm, farm) and revision_intent.is_fresh(result)

  ahead = Map.of_pairs(farm.stays_ahead())
  Draft { farm, ahead }
}

fn Draft.finish(self) -> Farm {
  claim revision_intent.is_same_plan(self, result)

  var farm = copy @farm
  saved = @farm.stays_ahead()
  for done, (id, _) in saved {
    invariant every i in 0..done { @ahead.has(saved[i].0) or farm.stays.row(saved[i].0) is none }
    invariant every key: Text {
      farm.stays.row(key) == @farm.stays.row(key) or farm.stays.row(key) == stay_in(self, key)
    }

    if not @ahead.has(id) { farm.stays.remove(id) }
  }

  for id, stay in @ahead {
    invariant every key: Text { _rest.has(key) or farm.stays.row(key) == stay_in(self, key) }

    if farm.stays.get(id) != stay { farm.stays.put(id, stay) }
  }

  farm
}

fn Draft.find(self, id: Str) -> Stay? {
  claim result == stay_in(self, id)

  if @ahead.get(id) is some(stay) { return stay }
  saved = try @farm.stays.get(id)
  if saved.status(@farm.today) is :over { saved } else { none }
}

// Makes the step, whether or not it breaks a limit.
fn Draft.make(edit self, step: Step) {
  claim if fails Refusal(refusal) { revision_intent.has_reason(old self, step, refusal) }
  claim if succeeds { revision_intent.is_allowed(old self, step) }
  claim if succeeds { revision_intent.is_made(old self, step, self) }

  match step {
    :add_stay(id, new) => @add_stay(id, new)
    :shift_stay(id, changes) => @shift_stay(id, changes)
    :cancel_stay(id) => @cancel_stay(id)
    :change_herd(id, changes) => edits.change_herd(edit @farm, id, changes)
    :change_paddock(id, changes) => edits.change_paddock(edit @farm, id, changes)
    :hold(id, asked) => @hold(id, asked)
  }
}

fn Draft.add_stay(edit self, id: Str, new: NewStay) {
  if @find(id) is not none { panic("a new stay has a new id") }
  @ahead[id] = edits.added_stay(@farm, new, @ahead.size)
}

fn Draft.shift_stay(edit self, id: Str, changes: StayChanges) {
  @ahead[id] = edits.shifted_stay(@farm, @find(id), changes)
}

fn Draft.cancel_stay(edit self, id: Str) {
  edits.check_cancel(@find(id), @farm.today)
  _ = @ahead.swap_remove(id)
}

fn Draft.hold(edit self, id: Str, asked: Hold) {
  claim if fails Refusal(refusal) { cannot_hold(old self, id, asked, refusal) }
  claim if succeeds {
    every refusal: Refusal { not cannot_hold(old self, id, asked, refusal) }
  }

  claim if succeeds { revision_intent.is_held(old self, id, asked, self) }

  held = @find(id) else fail Refusal.not_found
  @shift_stay(id, StayChanges { leave: moved(held.leave, asked.days) })
  move_later_stays(edit @ahead, held, asked, @farm.today)
}

fn move_later_stays(edit stays: Map<Text, Stay>, held: Stay, asked: Hold, today: Date) {
  claim if fails Refusal(refusal) { cannot_follow(old stays, held, asked, today, refusal) }
  claim if succeeds {
    every refusal: Refusal { not cannot_follow(old stays, held, asked, today, refusal) }
  }

  claim if succeeds {
    every id: Text {
      if (old stays).get(id) is some(was) and follows(was, held, asked) {
        is_moved(was, asked.days, asked.days, stays.get(id))
      } else {
        stays.get(id) == (old stays).get(id)
      }
    }
  }

  for _, edit stay in stays {
    invariant every id: Text {
      if not _rest.has(id) and (old stays).get(id) is some(was) and follows(was, held, asked) {
        is_moved(was, asked.days, asked.days, stays.get(id)) and every refusal: Refusal {
          not cannot_move(was, asked.days, asked.days, today, refusal)
        }
      } else {
        stays.get(id) == (old stays).get(id)
      }
    }

    is_later = stay.herd == held.herd and stay.arrive > held.arrive
    is_fixed = asked.until is some(until) and stay.arrive >= until
    if is_later and not is_fixed { move_both_dates(edit stay, asked.days, today) }
  }
}

fn move_both_dates(edit stay: Stay, days: HoldDays, today: Date) {
  claim if fails Refusal(refusal) { cannot_move(old stay, days, days, today, refusal) }
  claim if succeeds {
    every refusal: Refusal { not cannot_move(old stay, days, days, today, refusal) }
  }

  claim if succeeds { is_moved(old stay, days, days, stay) }

  if stay.arrive < today { fail Refusal.stay_under_way }
  (arrive, leave) = (moved(stay.arrive, days), moved(stay.leave, days))
  if arrive < today { fail Refusal.in_the_past }
  stay = Stay { ..stay, arrive, leave }
}

fn moved(date: Date, days: HoldDays) -> Date { date.plus_days(days) else fail Refusal.out_of_range }
