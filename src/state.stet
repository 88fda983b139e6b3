// The stored data, and the rules that every change to it has to pass.
import time { Date }
import server/saved_state { Tx }
import server/store
import ./access
import ./farm { Farm, Stay }
import ./soundness

pub type State { pub farm: Farm = Farm {} }
pub State is store.Tables

pub const database = saved_state.Database<State>.new()

// The part of a stay that came before today.
fn past_part(row: Stay?, today: Date) -> Stay? {
  stay = try row
  if stay.arrive >= today { return none }
  if stay.leave <= today { stay } else { Stay { ..stay, leave: today } }
}

pub State is saved_state.Stored {
  fn rules(before: State, after: State, edit tx: Tx) {
    // A new table won't compile until it's listed here.
    Farm { today, paddocks, herds, stays } = after.farm
    was = before.farm

    // Anyone's edit may bring the grass up to a new day.
    is_new_day = today > was.today
    same_paddocks = paddocks.all_changes(was.paddocks, (_, old_row, new_row) => {
      is_new_day and old_row?.terms == new_row?.terms
    })

    tx.guard_rule(
      "only the manager changes a paddock or its limits",
      access.is_manager(tx.role) or same_paddocks,
    )

    same_past = today >= was.today and stays.all_changes(was.stays, (_, old_row, new_row) => {
      past_part(old_row, today) == past_part(new_row, today)
    })

    kept_past = tx.keeps_rule("where a herd was before today never changes", same_past)
    proved require kept_past

    are_linked = stays.all_new_values(was.stays, stay => stay.herd, id => herds.has(id))
      and stays.all_new_values(was.stays, stay => stay.paddock, id => paddocks.has(id))
      and herds.all_changes(
        was.herds,
        (id, _, _) => herds.has(id) or not after.farm.has_stays_of(id),
      )
      and paddocks.all_changes(
        was.paddocks,
        (id, _, _) => paddocks.has(id) or not after.farm.has_stays_in(id),
      )
    tx.guard_rule("every stay has its herd and its paddock", are_linked)

    // Routes refuse a conflict themselves, and name it. This is for one that forgets to.
    is_sound = are_linked and after.farm.first_conflict() is none
    tx.guard_rule("the plan keeps every limit", is_sound)
    if not tx.skips_proof {
      proved require if soundness.is_sound(was) { soundness.is_sound(after.farm) }
    }
  }
}

pub proof fn a_new_farm_is_sound() { claim soundness.is_sound(State {}.farm) }
