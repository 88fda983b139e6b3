// What a revision asks for, when it may be refused, and what it must never do. Only claims use
// this. A step is judged as intent.stet judges its single edit.
part proofs/revision_intent

import time { Date }
import ./edits { Edit, Refusal }
import ./farm { Farm, Paddock, Stay }
import ./intent
import ./revisions { Draft, Hold, Step }
import ./soundness

// Each step is allowed in its turn, and `revised` is the plan that the last one leaves.
pub spec fn is_revised(farm: Farm, steps: [Step], clock: Date, revised: Farm) -> Bool {
  any draft: Draft {
    is_reached(farm, steps, clock, steps.size, draft) and is_same_plan(draft, revised)
  }
}

// The steps before this one are allowed, and the plan that they leave has this reason to refuse it.
pub spec fn is_refused(
  farm: Farm,
  steps: [Step],
  clock: Date,
  number: Int,
  refusal: Refusal,
) -> Bool {
  1 <= number <= steps.size and any draft: Draft {
    is_reached(farm, steps, clock, number - 1, draft)
      and has_reason(draft, steps[number - 1], refusal)
  }
}

// The first `count` steps are each allowed, and lead from this morning's plan to `draft`.
pub spec fn is_reached(farm: Farm, steps: [Step], clock: Date, count: Int, draft: Draft) -> Bool {
  decreases count

  if count <= 0 {
    return soundness.is_caught_up(farm, clock, draft.farm) and is_fresh(draft)
  }

  count <= steps.size and any before: Draft {
    is_reached(farm, steps, clock, count - 1, before)
      and is_allowed(before, steps[count - 1])
      and is_made(before, steps[count - 1], draft)
  }
}

pub spec fn is_fresh(draft: Draft) -> Bool {
  every id: Text {
    if draft.farm.stays.row(id) is some(stay) and stay.leave >= draft.farm.today {
      draft.ahead.get(id) == stay
    } else {
      draft.ahead.get(id) is none
    }
  }
}

pub spec fn stay_in(draft: Draft, id: Text) -> Stay? {
  if draft.ahead.get(id) is some(stay) { return stay }
  if draft.farm.stays.row(id) is some(saved) and saved.leave < draft.farm.today {
    saved
  } else {
    none
  }
}

pub spec fn is_same_plan(draft: Draft, farm: Farm) -> Bool {
  farm.today == draft.farm.today
    and identical(farm.herds, draft.farm.herds)
    and identical(farm.removed_herds, draft.farm.removed_herds)
    and identical(farm.paddocks, draft.farm.paddocks)
    and every id: Text { farm.stays.row(id) == stay_in(draft, id) }
}

// `after` is `before` with this step, and no other change.
pub spec fn is_made(before: Draft, step: Step, after: Draft) -> Bool {
  opaque

  match step {
    :add_stay(id, asked) =>
      stay_in(before, id) is none and is_edited(before, :add_stay(id, asked), after)
    :shift_stay(id, asked) => is_edited(before, :shift_stay(id, asked), after)
    :cancel_stay(id) => is_edited(before, :cancel_stay(id), after)
    :change_herd(id, asked) => is_edited(before, :change_herd(id, asked), after)
    :change_paddock(id, asked) => is_edited(before, :change_paddock(id, asked), after)
    :hold(id, asked) => is_held(before, id, asked, after)
  }
}

pub spec fn is_edited(before: Draft, change: Edit, after: Draft) -> Bool {
  (was, farm) = (before.farm, after.farm)
  farm.today == was.today
    and identical(farm.stays, was.stays)
    and identical(farm.removed_herds, was.removed_herds)
    and (every id: Text {
      intent.is_herd(was.herds.row(id), change, id, farm.herds.row(id))
    })
    and (every id: Text {
      intent.is_stay(before.ahead.get(id), change, id, was.today, after.ahead.get(id))
    })
    and every id: Text {
      intent.is_paddock(was, change, id, was.today, farm.paddocks.row(id))
    }
}

pub spec fn is_held(before: Draft, target: Text, asked: Hold, after: Draft) -> Bool {
  held = before.ahead.get(target) else return false
  identical(after.farm, before.farm) and every id: Text {
    if id == target {
      is_moved(held, 0, asked.days, after.ahead.get(id))
    } else if before.ahead.get(id) is some(stay) and follows(stay, held, asked) {
      is_moved(stay, asked.days, asked.days, after.ahead.get(id))
    } else {
      after.ahead.get(id) == before.ahead.get(id)
    }
  }
}

// The stay is one of the later ones that the hold takes along.
pub spec fn follows(stay: Stay, held: Stay, asked: Hold) -> Bool {
  stay.herd == held.herd
    and stay.arrive > held.arrive
    and if asked.until is some(until) { stay.arrive < until }
}

pub spec fn is_moved(was: Stay, arrive_by: Int, leave_by: Int, row: Stay?) -> Bool {
  row is some(stay)
    and stay.herd == was.herd
    and stay.paddock == was.paddock
    and stay.arrive.day_number() == was.arrive.day_number() + arrive_by
    and stay.leave.day_number() == was.leave.day_number() + leave_by
}

pub spec fn is_allowed(draft: Draft, step: Step) -> Bool {
  every refusal: Refusal { not has_reason(draft, step, refusal) }
}

// These are all the reasons to refuse a step. Several may apply at once.
pub spec fn has_reason(draft: Draft, step: Step, refusal: Refusal) -> Bool {
  opaque

  farm = draft.farm
  match step {
    :add_stay(_, asked) => intent.cannot_add(farm, asked, draft.ahead.size, farm.today, refusal)
    :shift_stay(id, asked) =>
      intent.cannot_shift(farm, stay_in(draft, id), asked, farm.today, refusal)
    :cancel_stay(id) => intent.cannot_cancel(stay_in(draft, id), farm.today, refusal)
    :change_herd(id, asked) => intent.has_reason(farm, :change_herd(id, asked), farm.today, refusal)
    :change_paddock(id, asked) =>
      intent.has_reason(farm, :change_paddock(id, asked), farm.today, refusal)
    :hold(id, asked) => cannot_hold(draft, id, asked, refusal)
  }
}

pub spec fn cannot_hold(draft: Draft, id: Text, asked: Hold, refusal: Refusal) -> Bool {
  held = stay_in(draft, id) else return refusal is :not_found
  today = draft.farm.today
  match refusal {
    :unknown_herd => draft.farm.herds.row(held.herd) is none
    :unknown_paddock => draft.farm.paddocks.row(held.paddock) is none
    else => cannot_move(held, 0, asked.days, today, refusal)
      or cannot_follow(draft.ahead, held, asked, today, refusal)
  }
}

pub spec fn cannot_follow(
  stays: Map<Text, Stay>,
  held: Stay,
  asked: Hold,
  today: Date,
  refusal: Refusal,
) -> Bool {
  any id: Text {
    stays.get(id) is some(stay)
      and follows(stay, held, asked)
      and cannot_move(stay, asked.days, asked.days, today, refusal)
  }
}

const first_day = Date { year: 0, month: 1, day: 1 }.day_number()
const last_day = Date { year: 9999, month: 12, day: 31 }.day_number()

// The reasons not to shift a stay's two dates by these numbers of days.
pub spec fn cannot_move(
  was: Stay,
  arrive_by: Int,
  leave_by: Int,
  today: Date,
  refusal: Refusal,
) -> Bool {
  (arrive, leave) = (was.arrive.day_number() + arrive_by, was.leave.day_number() + leave_by)
  match refusal {
    :out_of_range => min(arrive, leave) < first_day or max(arrive, leave) > last_day
    :no_days => leave <= arrive
    :in_the_past =>
      leave < today.day_number() or arrive < today.day_number() <= was.arrive.day_number()
    :stay_under_way => was.arrive < today and arrive_by != 0
    :stay_over => was.leave < today
    else => false
  }
}

// The two rows of one stay put the same herd in the same paddock on each day before today.
pub spec fn has_same_past(old_row: Stay?, row: Stay?, today: Date) -> Bool {
  if old_row is some(was) and was.arrive < today {
    row is some(stay)
      and stay.herd == was.herd
      and stay.paddock == was.paddock
      and stay.arrive == was.arrive
      and (stay.leave == was.leave or (stay.leave >= today and was.leave >= today))
  } else {
    if row is some(stay) { stay.arrive >= today }
  }
}

// The farms have the same herds and paddocks, and a stay that's given either one is given one of
// those.
pub spec fn keeps_links(was: Farm, farm: Farm) -> Bool {
  identical(farm.removed_herds, was.removed_herds)
    and (every id: Text { (farm.herds.row(id) is none) == (was.herds.row(id) is none) })
    and (every id: Text {
      (farm.paddocks.row(id) is none) == (was.paddocks.row(id) is none)
    })
    and every id: Text {
      if farm.stays.row(id) is some(stay) {
        (was.stays.row(id) == stay or farm.herds.row(stay.herd) is not none)
          and (was.stays.row(id)?.paddock == stay.paddock
            or farm.paddocks.row(stay.paddock) is not none)
      }
    }
}

// `number` is that of the step which adds this stay, if there is one.
pub spec fn is_step_of(steps: [Step], id: Text, number: Int?) -> Bool {
  opaque

  if number is some(n) {
    1 <= n <= steps.size and adds(steps[n - 1], id)
  } else {
    every step in steps { not adds(step, id) }
  }
}

spec fn adds(step: Step, id: Text) -> Bool { step is :add_stay(target, _) and target == id }

pub spec fn changes_paddock(step: Step, id: Text) -> Bool {
  step is :change_paddock(target, _) and target == id
}

pub spec fn measures_or_resizes(step: Step, id: Text) -> Bool {
  step is :change_paddock(target, asked)
    and target == id
    and (asked.cover_kg_per_ha is not none or asked.area_ha is not none)
}

// What's true after any allowed steps, of a draft that began as `start`.
pub spec fn keeps_stays(start: Farm, draft: Draft) -> Bool {
  draft.farm.today == start.today
    and identical(draft.farm.stays, start.stays)
    and identical(draft.farm.removed_herds, start.removed_herds)
    and (every id: Text {
      (draft.farm.herds.row(id) is none) == (start.herds.row(id) is none)
    })
    and (every id: Text {
      (draft.farm.paddocks.row(id) is none) == (start.paddocks.row(id) is none)
    })
    and every id: Text { keeps_stay(start, start.stays.row(id), stay_in(draft, id)) }
}

pub spec fn keeps_stay(start: Farm, old_row: Stay?, row: Stay?) -> Bool {
  has_same_past(old_row, row, start.today)
    and if row is some(stay) {
      (old_row == stay or start.herds.row(stay.herd) is not none)
        and (old_row?.paddock == stay.paddock or start.paddocks.row(stay.paddock) is not none)
    }
}

pub spec fn keeps_paddocks(start: Farm, steps: [Step], count: Int, farm: Farm) -> Bool {
  0 <= count <= steps.size and every id: Text {
    if start.paddocks.row(id) is some(was) {
      farm.paddocks.row(id) is some(paddock)
        and keeps_paddock(was, paddock, start.today)
        and (paddock == was or any i in 0..count { changes_paddock(steps[i], id) })
        and (paddock.grass == was.grass or any i in 0..count { measures_or_resizes(steps[i], id) })
    }
  }
}

spec fn keeps_paddock(was: Paddock, paddock: Paddock, today: Date) -> Bool {
  paddock.corrections >= was.corrections
    and (paddock.corrections > was.corrections or paddock.grass == was.grass)
    and if paddock.terms.last_left is some(left) { left <= today or was.terms.last_left == left }
}
