// The stored data, and the rules that every change to it has to pass.
import server/saved_state { Tx }
import server/store
import ./access
import ./farm { Farm }

pub type State { pub farm: Farm = Farm {} }
pub State is store.Tables

pub const database = saved_state.Database<State>.new()

pub State is saved_state.Stored {
  fn rules(before: State, after: State, edit tx: Tx) {
    // A new table won't compile until it's listed here.
    Farm { paddocks } = after.farm

    by_manager =
      access.is_manager(tx.role) or paddocks.all_changes(before.farm.paddocks, (_, _, _) => false)
    tx.guard_rule("only the manager changes a paddock or its limits", by_manager)
  }
}
