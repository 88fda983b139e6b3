// A revision is several steps that are made as one edit. Only the plan that they end with has to
// keep the limits.
import json { Json }
import time { Date }
import ./edits { HerdChanges, NewStay, PaddockChanges, Refusal, StayChanges, Unsound }
import ./farm { Farm, Stay }
import ./units { HoldDays }

pub type Step =
  | add_stay(Text, NewStay)
  | shift_stay(Text, StayChanges)
  | cancel_stay(Text)
  | change_herd(Text, HerdChanges)
  | change_paddock(Text, PaddockChanges)
  | hold(Text, Hold)

// Later stays that were to arrive on `until` or after it don't move.
pub data Hold { days: HoldDays, until: Date? = none }
pub Hold is Json { null_is_none = false }

// Steps are numbered from 1.
pub data RefusedStep { number: Int, refusal: Refusal }

pub fn step_that_adds(steps: [Step], id: Str) -> Int? {
  steps.find_where(step => step is :add_stay(added, _) and added == id).map(at => at + 1)
}

// Makes every step on the day that the clock shows, or else fails and changes nothing.
pub fn revise(edit farm: Farm, steps: [Step], clock: Date) {
  var caught_up = copy farm
  caught_up.catch_up(clock)

  var draft = Draft.of(caught_up)
  for done, step in steps {
    draft.make(step) catch refusal { fail RefusedStep { number: done + 1, refusal } }
  }

  proposed = draft.finish()
  if proposed.first_conflict() is some(conflict) { fail Unsound { proposed, conflict } }
  farm = proposed
}

// The plan between two steps. The stays that aren't over are edited in `ahead`, and `farm` has them
// as they were. Steps can move each stay 200 times, which is too slow in a table that has indexes.
data Draft { farm: Farm, ahead: Map<Text, Stay> }

fn Draft.of(take farm: Farm) -> Draft {
  ahead = farm.stays.all_by(it => it.leave).from(farm.today).to_map()
  Draft { farm, ahead }
}

fn Draft.finish(self) -> Farm {
  var farm = copy @farm
  for id in @farm.stays.all_by(it => it.leave).from(@farm.today).keys() {
    if not @ahead.has(id) { farm.stays.remove(id) }
  }

  for id, stay in @ahead {
    if farm.stays.get(id) != stay { farm.stays.put(id, stay) }
  }

  farm
}

fn Draft.find(self, id: Str) -> Stay? {
  if @ahead.get(id) is some(stay) { return stay }
  saved = try @farm.stays.get(id)
  if saved.status(@farm.today) is :over { saved } else { none }
}

// Makes the step, whether or not it breaks a limit.
fn Draft.make(edit self, step: Step) {
  match step {
    :add_stay(id, new) => @add_stay(id, new)
    :shift_stay(id, changes) => @shift_stay(id, changes)
    :cancel_stay(id) => @cancel_stay(id)
    :change_herd(id, changes) => edits.change_herd(edit @farm, id, changes)
    :change_paddock(id, changes) => edits.change_paddock(edit @farm, id, changes)
    :hold(id, asked) => @hold(id, asked)
  }
}

fn Draft.add_stay(edit self, id: Str, new: NewStay) {
  if @find(id) is not none { panic("a new stay has a new id") }
  @ahead[id] = edits.added_stay(@farm, new, @ahead.size)
}

fn Draft.shift_stay(edit self, id: Str, changes: StayChanges) {
  @ahead[id] = edits.shifted_stay(@farm, @find(id), changes)
}

fn Draft.cancel_stay(edit self, id: Str) {
  edits.check_cancel(@find(id), @farm.today)
  _ = @ahead.swap_remove(id)
}

fn Draft.hold(edit self, id: Str, asked: Hold) {
  held = @find(id) else fail Refusal.not_found
  @shift_stay(id, StayChanges { leave: moved(held.leave, asked.days) })
  for _, edit stay in @ahead {
    is_later = stay.herd == held.herd and stay.arrive > held.arrive
    is_fixed = asked.until is some(until) and stay.arrive >= until
    if is_later and not is_fixed { move_both_dates(edit stay, asked.days, @farm.today) }
  }
}

fn move_both_dates(edit stay: Stay, days: HoldDays, today: Date) {
  if stay.arrive < today { fail Refusal.stay_under_way }
  (arrive, leave) = (moved(stay.arrive, days), moved(stay.leave, days))
  if arrive < today { fail Refusal.in_the_past }
  stay = Stay { ..stay, arrive, leave }
}

fn moved(date: Date, days: HoldDays) -> Date { date.plus_days(days) else fail Refusal.out_of_range }
