// What each edit asks for, and when it may be refused. Only claims use this. It reads the rows
// themselves. The only code that it shares with the edits is the count of stays ahead, which a
// proof can't follow.
import time { Date }
import ./edits { Edit, NewStay, PaddockChanges, Refusal, StayChanges }
import ./farm { Farm, Herd, Paddock, Stay, count_stays_ahead }
import ./soundness

// `edited` is the farm on the day that the clock shows, with this edit and no other change. The
// days before that have gone by the old plan, so no edit has a say in what was eaten on them.
pub spec fn is_edited(farm: Farm, change: Edit, clock: Date, edited: Farm) -> Bool {
  edited.today == max(farm.today, clock)
    and (every id: Text {
      is_herd(farm.herds.row(id), change, id, edited.herds.row(id))
    })
    and (every id: Text {
      is_stay(farm.stays.row(id), change, id, edited.today, edited.stays.row(id))
    })
    and (every id: Text { is_removed_herd(farm, change, id, edited) })
    and every id: Text {
      is_paddock(farm, change, id, edited.today, edited.paddocks.row(id))
    }
}

// Each of these four says what the row with this id has to be after the edit.
pub spec fn is_herd(old_row: Herd?, change: Edit, id: Text, row: Herd?) -> Bool {
  match change {
    :add_herd(target, herd) if target == id => old_row is none and row == herd
    :change_herd(target, asked) if target == id => old_row is some(was)
      and row is some(herd)
      and herd.name == (asked.name else was.name)
      and herd.size == (asked.size else was.size)
      and herd.intake_kg_per_head == (asked.intake_kg_per_head else was.intake_kg_per_head)
    :remove_herd(target) | :remove_herd_with_stays(target) if target == id => row is none
    else => row == old_row
  }
}

spec fn is_removed_herd(farm: Farm, change: Edit, id: Text, edited: Farm) -> Bool {
  row = edited.removed_herds.row(id)
  match change {
    :remove_herd_with_stays(target) if target == id and soundness.has_stays_of(edited, id) =>
      row == farm.herds.row(id)
    else => row == farm.removed_herds.row(id)
  }
}

pub spec fn is_stay(old_row: Stay?, change: Edit, id: Text, today: Date, row: Stay?) -> Bool {
  match change {
    :add_stay(target, asked) if target == id => old_row is none
      and row is some(stay)
      and stay.herd == asked.herd
      and stay.paddock == asked.paddock
      and stay.arrive == asked.arrive
      and stay.leave == asked.leave
    :shift_stay(target, asked) if target == id => old_row is some(was)
      and row is some(stay)
      and stay.herd == was.herd
      and stay.paddock == (asked.paddock else was.paddock)
      and stay.arrive == (asked.arrive else was.arrive)
      and stay.leave == (asked.leave else was.leave)
    :cancel_stay(target) if target == id => row is none
    :remove_herd_with_stays(herd) if old_row is some(was) and was.herd == herd =>
      is_cut_off(was, today, row)
    else => row == old_row
  }
}

pub spec fn is_paddock(farm: Farm, change: Edit, id: Text, today: Date, row: Paddock?) -> Bool {
  old_row = farm.paddocks.row(id)
  match change {
    :add_paddock(target, paddock) if target == id => old_row is none and row == paddock
    :change_paddock(target, asked) if target == id => old_row is some(was)
      and row is some(paddock)
      and is_changed(was, soundness.grass_on(farm, id, was, today.day_number()), asked, paddock)
    :remove_paddock(target) if target == id => row is none
    else => soundness.is_carried(farm, id, today, row)
  }
}

// `row` has all of the stay's days before today, and no others.
pub spec fn is_cut_off(was: Stay, today: Date, row: Stay?) -> Bool {
  if was.arrive >= today { return row is none }
  row is some(stay)
    and stay.herd == was.herd
    and stay.paddock == was.paddock
    and stay.arrive == was.arrive
    and stay.leave == min(was.leave, today)
}

// `grass` is what the paddock had this morning. Unless it's measured, its cover stays the same, to
// within a gram of grass that's rounded away.
pub spec fn is_changed(was: Paddock, grass: Int, asked: PaddockChanges, paddock: Paddock) -> Bool {
  (terms, old_terms) = (paddock.terms, was.terms)
  (area, old_area) = (terms.area_ha.units, old_terms.area_ha.units)
  terms.name == (asked.name else old_terms.name)
    and terms.area_ha == (asked.area_ha else old_terms.area_ha)
    and terms.regrowth_kg_per_ha == (asked.regrowth_kg_per_ha else old_terms.regrowth_kg_per_ha)
    and terms.ceiling_kg_per_ha == (asked.ceiling_kg_per_ha else old_terms.ceiling_kg_per_ha)
    and terms.min_rest_days == (asked.min_rest_days else old_terms.min_rest_days)
    and terms.residual_kg_per_ha == (asked.residual_kg_per_ha else old_terms.residual_kg_per_ha)
    and terms.last_left == (asked.last_left else old_terms.last_left)
    and paddock.corrections - was.corrections
      == (if asked.cover_kg_per_ha is none and area == old_area { 0 } else { 1 })
    and if asked.cover_kg_per_ha is some(cover) {
      paddock.grass == area * cover.units
    } else {
      paddock.grass * old_area <= grass * area < (paddock.grass + 1) * old_area
    }
}

// Besides a conflict, these are all the reasons to refuse an edit. Several may apply at once.
pub spec fn has_reason(farm: Farm, change: Edit, today: Date, refusal: Refusal) -> Bool {
  match change {
    :add_paddock(_, asked) => match refusal {
      :too_many_paddocks => farm.paddocks.size() >= 5_000
      :in_the_future => asked.terms.last_left is some(day) and day > today
      else => false
    }
    :change_paddock(id, asked) => match refusal {
      :not_found => farm.paddocks.row(id) is none
      :in_the_future => asked.last_left is some(day) and day > today
      else => false
    }
    :remove_paddock(id) => match refusal {
      :not_found => farm.paddocks.row(id) is none
      :has_stays => soundness.has_stays_in(farm, id)
      else => false
    }
    :add_herd(_, _) => refusal is :too_many_herds and farm.herds.size() >= 5_000
    :change_herd(id, _) | :remove_herd_with_stays(id) =>
      refusal is :not_found and farm.herds.row(id) is none
    :remove_herd(id) => match refusal {
      :not_found => farm.herds.row(id) is none
      :has_stays => soundness.has_stays_of(farm, id)
      else => false
    }
    :add_stay(_, asked) =>
      cannot_add(farm, asked, count_stays_ahead(farm.stays, today), today, refusal)
    :shift_stay(id, asked) => cannot_shift(farm, farm.stays.row(id), asked, today, refusal)
    :cancel_stay(id) => cannot_cancel(farm.stays.row(id), today, refusal)
  }
}

pub spec fn cannot_add(
  farm: Farm,
  asked: NewStay,
  stays_ahead: Int,
  today: Date,
  refusal: Refusal,
) -> Bool {
  match refusal {
    :unknown_herd => farm.herds.row(asked.herd) is none
    :unknown_paddock => farm.paddocks.row(asked.paddock) is none
    :no_days => asked.leave <= asked.arrive
    :in_the_past => asked.arrive < today
    :too_many_stays => stays_ahead >= 10_000
    else => false
  }
}

pub spec fn cannot_shift(
  farm: Farm,
  row: Stay?,
  asked: StayChanges,
  today: Date,
  refusal: Refusal,
) -> Bool {
  was = row else return refusal is :not_found
  paddock = asked.paddock else was.paddock
  (arrive, leave) = (asked.arrive else was.arrive, asked.leave else was.leave)
  match refusal {
    :unknown_herd => farm.herds.row(was.herd) is none
    :unknown_paddock => farm.paddocks.row(paddock) is none
    :no_days => leave <= arrive
    :in_the_past => leave < today or arrive < today <= was.arrive
    :stay_under_way =>
      was.arrive < today <= was.leave and (arrive != was.arrive or paddock != was.paddock)
    :stay_over => was.leave < today
    else => false
  }
}

pub spec fn cannot_cancel(row: Stay?, today: Date, refusal: Refusal) -> Bool {
  stay = row else return refusal is :not_found
  match refusal {
    :stay_under_way => stay.arrive < today <= stay.leave
    :stay_over => stay.leave < today
    else => false
  }
}

pub proof fn waiting_keeps_the_reasons(farm: Farm, clock: Date, later: Farm, change: Edit) {
  require soundness.is_caught_up(farm, clock, later), later.paddocks.size() == farm.paddocks.size()
  claim every refusal: Refusal {
    has_reason(later, change, later.today, refusal)
      == has_reason(farm, change, later.today, refusal)
  }
}

pub proof fn waiting_keeps_the_edit(
  farm: Farm,
  clock: Date,
  later: Farm,
  change: Edit,
  edited: Farm,
) {
  require soundness.is_caught_up(farm, clock, later), is_edited(later, change, later.today, edited)
  claim is_edited(farm, change, clock, edited)
}
