// The edits that can be made to a farm, and why one may be refused.
import json { Json }
import time { Date }
import ./farm { Conflict, Farm, Herd, Paddock, Stay, Terms, count_stays_ahead }
import ./intent
import ./schedule { Breach }
import ./soundness
import ./units { Area, Cover, HeadCount, Intake, Name, Regrowth, RestDays }

const max_paddocks = 5_000
const max_herds = 5_000
const max_stays_ahead = 10_000

pub type Edit =
  | add_paddock(Text, Paddock)
  | change_paddock(Text, PaddockChanges)
  | remove_paddock(Text)
  | add_herd(Text, Herd)
  | change_herd(Text, HerdChanges)
  | remove_herd(Text)
  | remove_herd_with_stays(Text)
  | add_stay(Text, NewStay)
  | shift_stay(Text, StayChanges)
  | cancel_stay(Text)

pub data NewStay is Json { herd: Text, paddock: Text, arrive: Date, leave: Date }

// In a record of changes, a field that's left out stays as it is.
pub data PaddockChanges {
  name: Name? = none,
  area_ha: Area? = none,
  cover_kg_per_ha: Cover? = none,  // as measured this morning
  regrowth_kg_per_ha: Regrowth? = none,
  ceiling_kg_per_ha: Cover? = none,
  min_rest_days: RestDays? = none,
  residual_kg_per_ha: Cover? = none,
  last_left: Date? = none,
}

pub PaddockChanges is Json { null_is_none = false }

pub data HerdChanges {
  name: Name? = none,
  size: HeadCount? = none,
  intake_kg_per_head: Intake? = none,
}

pub HerdChanges is Json { null_is_none = false }

pub data StayChanges { paddock: Text? = none, arrive: Date? = none, leave: Date? = none }
pub StayChanges is Json { null_is_none = false }

pub table Refusal   | status: u16 | message: Str {
  not_found         | 404         | "it wasn't found"
  too_many_paddocks | 409         | "The farm has as many paddocks as it can hold."
  too_many_herds    | 409         | "The farm has as many herds as it can hold."
  too_many_stays    | 409         | "The plan has as many stays as it can hold."
  has_stays         | 409         | "It can't be removed, because it has stays."
  unknown_herd      | 400         | "There's no such herd."
  unknown_paddock   | 400         | "There's no such paddock."
  no_days           | 400         | "A herd has to leave on a later day than it arrives."
  in_the_future     | 400         | "The day that a paddock was last left can't be after today."
  out_of_range      | 400         | "A date can't be moved past the year 9999."
  in_the_past       | 409         | "A herd can't be planned to arrive or leave before today."
  stay_under_way    | 409         | "The stay has begun, so only the day of leaving can change."
  stay_over         | 409         | "The stay is over, so it can't change."
}

// The edit would have given this plan, which has this conflict.
pub data Unsound { proposed: Farm, conflict: Conflict }

// Makes the edit on the day that the clock shows, or else fails and changes nothing.
pub fn apply(edit farm: Farm, change: Edit, clock: Date) {
  claim if succeeds { soundness.is_sound(farm) }
  claim if fails { identical(farm, old farm) }
  claim if fails Unsound { proposed, conflict } { soundness.has_conflict(proposed, conflict) }

  // The plan that's saved, or that's refused for a conflict, is the one that was asked for.
  spec was_sound = soundness.is_sound(old farm)
  claim if was_sound and succeeds { intent.is_edited(old farm, change, clock, farm) }
  claim if was_sound and fails Unsound { proposed, .. } {
    intent.is_edited(old farm, change, clock, proposed)
  }

  // So an edit is accepted unless it has a reason to be refused, or that plan breaks a limit.
  spec today = max(old farm.today, clock)
  claim if fails Unsound { proposed, .. } { not soundness.is_sound(proposed) }
  claim if was_sound and fails Refusal(refusal) {
    intent.has_reason(old farm, change, today, refusal)
  }

  claim if was_sound and not fails Refusal(_) {
    every refusal: Refusal { not intent.has_reason(old farm, change, today, refusal) }
  }

  // A refusal for cover can be acted on, since the stay that it names has grazing to give up.
  claim if fails Unsound {
    proposed,
    conflict: :in_paddock(Breach { visit, shortfall: :cover(_) }),
  } {
    soundness.has_grazing_left(proposed, visit.stay)
  }

  var draft = copy farm
  draft.catch_up(clock)
  proof if was_sound { intent.waiting_keeps_the_reasons(farm, clock, draft, change) }
  spec caught_up = draft
  make(edit draft, change)
  proof if was_sound {
    intent.waiting_keeps_the_edit(farm, clock, caught_up, change, draft)
  }

  if draft.first_conflict() is some(conflict) { fail Unsound { proposed: draft, conflict } }
  farm = draft
}

// Makes the edit on the farm's own day, whether or not it breaks a limit.
fn make(edit farm: Farm, change: Edit) {
  claim if succeeds { intent.is_edited(old farm, change, old farm.today, farm) }
  claim if fails Refusal(refusal) { intent.has_reason(old farm, change, old farm.today, refusal) }
  claim if succeeds {
    every refusal: Refusal {
      not intent.has_reason(old farm, change, old farm.today, refusal)
    }
  }

  match change {
    :add_paddock(id, paddock) => add_paddock(edit farm, id, paddock)
    :change_paddock(id, changes) => change_paddock(edit farm, id, changes)
    :remove_paddock(id) => remove_paddock(edit farm, id)
    :add_herd(id, herd) => add_herd(edit farm, id, herd)
    :change_herd(id, changes) => change_herd(edit farm, id, changes)
    :remove_herd(id) => remove_herd(edit farm, id)
    :remove_herd_with_stays(id) => remove_herd_with_stays(edit farm, id)
    :add_stay(id, stay) => add_stay(edit farm, id, stay)
    :shift_stay(id, changes) => shift_stay(edit farm, id, changes)
    :cancel_stay(id) => cancel_stay(edit farm, id)
  }
}

fn add_paddock(edit farm: Farm, id: Str, paddock: Paddock) {
  if farm.paddocks.size() >= max_paddocks { fail Refusal.too_many_paddocks }
  check_last_left(paddock.terms.last_left, farm.today)
  farm.paddocks.insert(id, paddock)
}

pub fn change_paddock(edit farm: Farm, id: Str, changes: PaddockChanges) {
  paddock = farm.paddocks.get(id) else fail Refusal.not_found
  check_last_left(changes.last_left, farm.today)
  was = paddock.terms
  terms = Terms {
    name: changes.name else was.name,
    area_ha: changes.area_ha else was.area_ha,
    regrowth_kg_per_ha: changes.regrowth_kg_per_ha else was.regrowth_kg_per_ha,
    ceiling_kg_per_ha: changes.ceiling_kg_per_ha else was.ceiling_kg_per_ha,
    min_rest_days: changes.min_rest_days else was.min_rest_days,
    residual_kg_per_ha: changes.residual_kg_per_ha else was.residual_kg_per_ha,
    last_left: changes.last_left else was.last_left,
  }

  // A paddock that's resized keeps its cover, and so gains or loses grass along with the land.
  grass = if changes.cover_kg_per_ha is some(cover) {
    units.grams_on(terms.area_ha, cover)
  } else {
    paddock.grass.mul_div(terms.area_ha.units, was.area_ha.units, :down)
      else panic("a cover has a limit")
  }

  is_corrected = changes.cover_kg_per_ha is not none or terms.area_ha != was.area_ha
  corrections = paddock.corrections + if is_corrected { 1 } else { 0 }
  farm.paddocks.put(id, Paddock { terms, grass, corrections })
}

fn check_last_left(last_left: Date?, today: Date) {
  if last_left is some(day) and day > today { fail Refusal.in_the_future }
}

fn remove_paddock(edit farm: Farm, id: Str) {
  if not farm.paddocks.has(id) { fail Refusal.not_found }
  if farm.has_stays_in(id) { fail Refusal.has_stays }
  farm.paddocks.remove(id)
}

fn add_herd(edit farm: Farm, id: Str, herd: Herd) {
  if farm.herds.size() >= max_herds { fail Refusal.too_many_herds }
  farm.herds.insert(id, herd)
}

pub fn change_herd(edit farm: Farm, id: Str, changes: HerdChanges) {
  was = farm.herds.get(id) else fail Refusal.not_found
  farm.herds.put(id, Herd {
    name: changes.name else was.name,
    size: changes.size else was.size,
    intake_kg_per_head: changes.intake_kg_per_head else was.intake_kg_per_head,
  })
}

fn remove_herd(edit farm: Farm, id: Str) {
  if not farm.herds.has(id) { fail Refusal.not_found }
  if farm.has_stays_of(id) { fail Refusal.has_stays }
  farm.herds.remove(id)
}

// The days before today are locked, and paddocks rest from them, so those stay on record.
fn remove_herd_with_stays(edit farm: Farm, id: Str) {
  herd = farm.herds.get(id) else fail Refusal.not_found
  stays = farm.stays_for(:herd(id), farm.today.day_number())
  for done, (stay_id, stay) in stays {
    invariant every i in 0..done {
      intent.is_cut_off(stays[i].1, farm.today, farm.stays.row(stays[i].0))
    }

    invariant every key: Text {
      farm.stays.row(key) == (old farm).stays.row(key) or any i in 0..done { stays[i].0 == key }
    }

    if stay.status(farm.today) is :planned {
      farm.stays.remove(stay_id)
    } else {
      farm.stays.put(stay_id, Stay { ..stay, leave: farm.today })
    }
  }

  farm.herds.remove(id)
  if farm.has_stays_of(id) { farm.removed_herds.put(id, herd) }
}

fn add_stay(edit farm: Farm, id: Str, new: NewStay) {
  farm.stays.insert(id, added_stay(farm, new, count_stays_ahead(farm.stays, farm.today)))
}

pub fn added_stay(farm: Farm, new: NewStay, stays_ahead: Size) -> Stay {
  stay = checked_stay(farm, new)
  if stay.arrive < farm.today { fail Refusal.in_the_past }
  if stays_ahead >= max_stays_ahead { fail Refusal.too_many_stays }
  stay
}

fn shift_stay(edit farm: Farm, id: Str, changes: StayChanges) {
  farm.stays.put(id, shifted_stay(farm, farm.stays.get(id), changes))
}

pub fn shifted_stay(farm: Farm, row: Stay?, changes: StayChanges) -> Stay {
  was = row else fail Refusal.not_found
  if was.status(farm.today) is :over { fail Refusal.stay_over }

  stay = checked_stay(farm, NewStay {
    herd: was.herd,
    paddock: changes.paddock else was.paddock,
    arrive: changes.arrive else was.arrive,
    leave: changes.leave else was.leave,
  })

  if was.status(farm.today) is :under_way {
    if stay.arrive != was.arrive or stay.paddock != was.paddock { fail Refusal.stay_under_way }
    if stay.leave < farm.today { fail Refusal.in_the_past }
  } else if stay.arrive < farm.today {
    fail Refusal.in_the_past
  }

  stay
}

fn cancel_stay(edit farm: Farm, id: Str) {
  check_cancel(farm.stays.get(id), farm.today)
  farm.stays.remove(id)
}

pub fn check_cancel(row: Stay?, today: Date) {
  stay = row else fail Refusal.not_found
  match stay.status(today) {
    :planned => {}
    :under_way => fail Refusal.stay_under_way
    :over => fail Refusal.stay_over
  }
}

fn checked_stay(farm: Farm, new: NewStay) -> Stay {
  NewStay { herd, paddock, arrive, leave } = new
  if not farm.herds.has(herd) { fail Refusal.unknown_herd }
  if not farm.paddocks.has(paddock) { fail Refusal.unknown_paddock }
  if leave <= arrive { fail Refusal.no_days }
  Stay { herd, paddock, arrive, leave }
}
