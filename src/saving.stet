// How a route makes its edit.
import server/http { Response }
import server/saved_state { Tx }
import ./calendar
import ./edits { Edit, Refusal, Unsound }
import ./farm { Farm }
import ./refusals
import ./state { State }

// Call this inside `database.write`. The store makes one change at a time, so an edit is checked
// against every edit that was accepted before it. `reply` is given the farm after the edit.
pub fn save<E>(
  edit state: State,
  tx: Tx,
  change: Edit,
  reply: fn(Farm) -> Response fails E,
) -> Response {
  edits.apply(edit state.farm, change, calendar.date_at(tx.now)) catch e {
    return match e {
      Refusal(refusal) => refusals.refused(refusal)
      Unsound(unsound) => refusals.conflict(state.farm, unsound)
    }
  }

  reply(state.farm)
}
