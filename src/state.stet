// The stored data, and the rules that every change to it has to pass.
import time { Date }
import server/saved_state { Tx }
import server/store
import ./access
import ./calendar
import ./farm { Farm, Stay }
import ./soundness

pub type State { pub farm: Farm = Farm {} }
pub State is store.Tables

pub const database = saved_state.Database<State>.new()

// The part of a stay that came before today.
fn past_part(row: Stay?, today: Date) -> Stay? {
  stay = try row
  if stay.arrive >= today { return none }
  if stay.leave <= today { stay } else { Stay { ..stay, leave: today } }
}

// Each paddock that's in both farms has the grass that `was` projected for the day of `farm`,
// unless it has been measured or resized.
fn has_planned_grass(was: Farm, farm: Farm) -> Bool {
  claim if soundness.is_sound(was) and soundness.has_planned_grass(was, farm) { result }

  if farm.today <= was.today {
    return farm.paddocks.all_changes(was.paddocks, (_, old_row, new_row) => {
      before = old_row else return true
      after = new_row else return true
      after.corrections > before.corrections or after.grass == before.grass
    })
  }

  // On a new day, a row that was left alone can be wrong too.
  was.paddocks.all().to_list().all(((id, old_row)) => {
    new_row = farm.paddocks.get(id) else return true
    new_row.corrections > old_row.corrections
      or new_row.grass == was.grass_on(id, old_row, farm.today)
  })
}

pub State is saved_state.Stored {
  fn rules(before: State, after: State, edit tx: Tx) {
    // A new table won't compile until it's listed here.
    Farm { today, paddocks, herds, stays, former_herds } = after.farm
    was = before.farm

    // Anyone's edit may bring the grass up to a new day.
    grass_as_planned = has_planned_grass(was, after.farm)
    same_terms = paddocks.all_changes(was.paddocks, (_, old_row, new_row) => {
      old_row?.terms == new_row?.terms and old_row?.corrections == new_row?.corrections
    })

    only_manager = access.is_manager(tx.role) or (same_terms and grass_as_planned)
    tx.guard_rule("only the manager changes a paddock or its limits", only_manager)

    // The manager may measure or resize a paddock in the same change as one of these.
    same_grazing = herds.all_changes(was.herds, (_, _, _) => false)
      and former_herds.all_changes(was.former_herds, (_, _, _) => false)
      and stays.all_changes(was.stays, (_, _, _) => false)
    same_eaten = grass_as_planned or same_grazing
    tx.guard_rule("a change to a herd or a stay leaves what has been eaten as it was", same_eaten)

    // The other rules take `today` as given, so an edit with an old date could rewrite the days
    // since then. A refusal changes nothing, and needs no date.
    is_unchanged =
      today == was.today and same_grazing and paddocks.all_changes(was.paddocks, (_, _, _) => false)
    is_dated = is_unchanged or today == max(was.today, calendar.date_at(tx.now))
    kept_date = tx.keeps_rule("an edit is dated by the clock", is_dated)
    proved require kept_date

    same_past = today >= was.today and stays.all_changes(was.stays, (_, old_row, new_row) => {
      past_part(old_row, today) == past_part(new_row, today)
    })

    kept_past = tx.keeps_rule("where a herd was before today never changes", same_past)
    proved require kept_past

    left_by_today = paddocks.all_changes(was.paddocks, (_, old_row, new_row) => {
      left = new_row?.terms.last_left else return true
      left <= today or old_row?.terms.last_left == left
    })

    tx.guard_rule("last_left is never set to a day after today", left_by_today)

    // A herd that has been removed keeps its stays as a former herd, and gets no new one.
    are_linked = stays.all_new_values(was.stays, stay => stay.herd, id => herds.has(id))
      and stays.all_new_values(was.stays, stay => stay.paddock, id => paddocks.has(id))
      and herds.all_changes(
        was.herds,
        (id, _, _) => herds.has(id) or former_herds.has(id) or not after.farm.has_stays_of(id),
      )
      and former_herds.all_changes(was.former_herds, (id, _, _) => former_herds.has(id))
      and paddocks.all_changes(
        was.paddocks,
        (id, _, _) => paddocks.has(id) or not after.farm.has_stays_in(id),
      )
    kept_links = tx.keeps_rule("every stay has its herd and its paddock", are_linked)
    proved require kept_links

    only_herds_graze = stays.all_changes(was.stays, (_, _, new_row) => {
      stay = new_row else return true
      stay.leave <= today or herds.has(stay.herd)
    })

    none_left_grazing = herds.all_changes(was.herds, (id, _, _) => {
      herds.has(id) or not after.farm.has_grazing_for(id)
    })

    kept_grazing = tx.keeps_rule(
      "no grazing is planned for a removed herd",
      only_herds_graze and none_left_grazing,
    )
    proved require kept_grazing

    // Routes refuse a conflict themselves, and name it. This is for one that forgets to.
    is_sound = are_linked and after.farm.first_conflict() is none
    tx.guard_rule("the plan keeps every limit", is_sound)

    if not tx.skips_proof {
      spec was_sound = soundness.is_sound(was)
      proved require if was_sound { soundness.is_sound(after.farm) }
      proved require if was_sound and not access.is_manager(tx.role) {
        every id: Text { soundness.is_carried(was, id, today, paddocks.row(id)) }
      }

      proved require if was_sound and not same_grazing {
        soundness.has_planned_grass(was, after.farm)
      }

      proved require if soundness.no_removed_herd_grazes(was) {
        soundness.no_removed_herd_grazes(after.farm)
      }

      // So no guard above turns away an edit that a route has accepted.
      proved require if was_sound { only_manager and same_eaten and left_by_today and is_sound }
    }
  }
}

pub proof fn a_new_farm_is_sound() {
  claim soundness.is_sound(State {}.farm)
  claim soundness.no_removed_herd_grazes(State {}.farm)
}
