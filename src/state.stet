// The stored data, and the rules that every change to it has to pass.
import server/saved_state { Tx }
import server/store
import ./access
import ./farm { Farm }

pub type State { pub farm: Farm = Farm {} }
pub State is store.Tables

pub const database = saved_state.Database<State>.new()

pub State is saved_state.Stored {
  fn rules(before: State, after: State, edit tx: Tx) {
    // A new table won't compile until it's listed here.
    Farm { today: _, paddocks, herds: _, stays: _ } = after.farm
    was = before.farm

    // Anyone's edit may bring the grass up to a new day.
    is_new_day = after.farm.today > was.today
    same_paddocks = paddocks.all_changes(was.paddocks, (_, old_row, new_row) => {
      is_new_day and old_row?.terms == new_row?.terms
    })

    tx.guard_rule(
      "only the manager changes a paddock or its limits",
      access.is_manager(tx.role) or same_paddocks,
    )
  }
}
