// How a route makes its edit or its revision. Call these inside `database.write`. The store makes
// one change at a time, so each is checked against every change that was accepted before it.
import server/http { Response }
import server/saved_state { Tx }
import ./calendar
import ./edits { Edit, Refusal, Unsound }
import ./farm { Farm }
import ./refusals
import ./revisions { RefusedStep, Step }
import ./state { State }

// `reply` is given the farm after the edit.
pub fn save<E>(
  edit state: State,
  tx: Tx,
  change: Edit,
  reply: fn(Farm) -> Response fails E,
) -> Response {
  edits.apply(edit state.farm, change, calendar.date_at(tx.now)) catch e {
    return match e {
      Refusal(refusal) => refusals.refused(refusal)
      Unsound(unsound) => refusals.conflict(state.farm, unsound)
    }
  }

  reply(state.farm)
}

// `reply` is given the farm before the revision, and after it.
pub fn save_revision<E>(
  edit state: State,
  tx: Tx,
  steps: [Step],
  reply: fn(Farm, Farm) -> Response fails E,
) -> Response {
  was = copy state.farm
  revisions.revise(edit state.farm, steps, calendar.date_at(tx.now)) catch e {
    return match e {
      RefusedStep { number, refusal } => refusals.refused(refusal, step: number)
      Unsound(unsound) => refusals.conflict(was, unsound, steps)
    }
  }

  reply(was, state.farm)
}
