// Draws edits at random, and makes them to the plain model.
import random { Rng }
import ./edits { Edit, HerdChanges, NewStay, PaddockChanges, StayChanges }
import ./model as plain { Booking, Field, Mob, Model }
import ./samples { march }
import ./units { Hectares, KgPerHead, KgPerHectare }

// How often each kind of edit is drawn, compared with the others.
table EditKind           | weight: Size {
  add_stay               | 7
  change_paddock         | 6
  shift_stay             | 4
  add_herd               | 2
  change_herd            | 2
  add_paddock            | 1
  remove_paddock         | 1
  remove_herd            | 1
  remove_herd_with_stays | 1
  cancel_stay            | 1
}

fn draw_kind(edit rng: Rng) -> EditKind {
  lots = EditKind.all.flat_map(kind => List.filled(kind.weight, kind))
  lots[rng.below(lots.size)]
}

// Makes an edit of any kind to the model, without checking it, and returns the same for the farm.
// Each new name is `new_id`, so no two are alike, and a message tells which stay it's about.
pub fn propose_edit(edit model: Model, edit rng: Rng, new_id: Str) -> Edit {
  field = pick(edit rng, model.fields.keys())
  herd = pick(edit rng, model.mobs.keys())
  stay = pick(edit rng, model.bookings.keys().last_items(5))
  match draw_kind(edit rng) {
    :add_paddock => {
      var added = Field { name: new_id }
      _ = change_field(edit added, edit rng, new_id, model.today)
      added.grass = added.grams(amount(edit rng, 56_000))
      added.corrections = 0
      model.fields[new_id] = added
      :add_paddock(new_id, added.row())
    }
    :change_paddock => {
      var changed = model.fields.get(field) else Field {}
      changes = change_field(edit changed, edit rng, new_id, model.today)
      if model.fields.has(field) { model.fields[field] = changed }
      :change_paddock(field, changes)
    }
    :remove_paddock => {
      _ = model.fields.swap_remove(field)
      :remove_paddock(field)
    }
    :add_herd => {
      var added = Mob { name: new_id }
      _ = change_mob(edit added, edit rng, new_id)
      model.mobs[new_id] = added
      :add_herd(new_id, added.row())
    }
    :change_herd => {
      var changed = model.mobs.get(herd) else Mob {}
      changes = change_mob(edit changed, edit rng, new_id)
      if model.mobs.has(herd) { model.mobs[herd] = changed }
      :change_herd(herd, changes)
    }
    :remove_herd => {
      _ = model.mobs.swap_remove(herd)
      :remove_herd(herd)
    }
    :remove_herd_with_stays => {
      model.remove_with_stays(herd)
      :remove_herd_with_stays(herd)
    }
    :add_stay => {
      arrive = model.today - 1 + rng.below(25)
      leave = arrive + rng.below(7)
      model.bookings[new_id] = Booking { herd, field, arrive, leave }
      :add_stay(new_id, NewStay {
        herd,
        paddock: field,
        arrive: march(arrive),
        leave: march(leave),
      })
    }
    :shift_stay => {
      var shifted = model.bookings.get(stay)
        else Booking { herd, field, arrive: model.today, leave: model.today }
      changes = shift_booking(edit shifted, edit rng, field)
      if model.bookings.has(stay) { model.bookings[stay] = shifted }
      :shift_stay(stay, changes)
    }
    :cancel_stay => {
      model.bookings.retain((id, _) => id != stay)
      :cancel_stay(stay)
    }
  }
}

// Now and then it's an id that nothing has.
pub fn pick(edit rng: Rng, ids: [Text]) -> Text {
  if ids.is_empty() or rng.below(20) == 0 { "missing" } else { ids[rng.below(ids.size)] }
}

// Round numbers meet a limit exactly, and others need rounding, so this gives both.
fn amount(edit rng: Rng, most: Int) -> Int {
  if rng.below(3) == 0 { rng.below(17) * (most / 16) } else { rng.below(most + 1) }
}

fn sometimes(edit rng: Rng) -> Bool { rng.below(4) == 0 }

// Each of these three changes any number of its fields.
fn change_field(edit field: Field, edit rng: Rng, name: Str, today: Int) -> PaddockChanges {
  old_area = field.area
  var changes = PaddockChanges {}
  if sometimes(edit rng) {
    field.name = name
    changes.name = name
  }

  if sometimes(edit rng) {
    area = max(1, amount(edit rng, 640))
    field.grass = field.grass * area / field.area
    field.area = area
    changes.area_ha = Hectares.units(area)
  }

  if sometimes(edit rng) {
    cover = amount(edit rng, 56_000)
    field.grass = field.grams(cover)
    changes.cover_kg_per_ha = KgPerHectare.units(cover)
  }

  if field.area != old_area or changes.cover_kg_per_ha is not none { field.corrections += 1 }

  if sometimes(edit rng) {
    field.growth = amount(edit rng, 3_200)
    changes.regrowth_kg_per_ha = KgPerHectare.units(field.growth)
  }

  if sometimes(edit rng) {
    field.ceiling = amount(edit rng, 56_000)
    changes.ceiling_kg_per_ha = KgPerHectare.units(field.ceiling)
  }

  if sometimes(edit rng) {
    field.residual = amount(edit rng, 24_000)
    changes.residual_kg_per_ha = KgPerHectare.units(field.residual)
  }

  if sometimes(edit rng) {
    field.rest_days = rng.below(16)
    changes.min_rest_days = field.rest_days
  }

  if sometimes(edit rng) {
    left = today + 1 - rng.below(10)
    field.last_left = left
    changes.last_left = march(left)
  }

  changes
}

fn change_mob(edit mob: Mob, edit rng: Rng, name: Str) -> HerdChanges {
  var changes = HerdChanges {}
  if sometimes(edit rng) {
    mob.name = name
    changes.name = name
  }

  if rng.below(2) == 0 {
    mob.size = 1 + rng.below(100)
    changes.size = mob.size
  }

  if rng.below(2) == 0 {
    mob.intake = max(1, amount(edit rng, 2_400))
    changes.intake_kg_per_head = KgPerHead.units(mob.intake)
  }

  changes
}

fn shift_booking(edit booking: Booking, edit rng: Rng, field: Str) -> StayChanges {
  var changes = StayChanges {}
  if sometimes(edit rng) {
    booking.field = field
    changes.paddock = field
  }

  if rng.below(2) == 0 {
    booking.arrive += rng.below(7) - 3
    changes.arrive = march(booking.arrive)
  }

  if not sometimes(edit rng) {
    booking.leave += rng.below(7) - 3
    changes.leave = march(booking.leave)
  }

  changes
}
