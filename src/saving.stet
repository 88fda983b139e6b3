// How a route makes its edit, and what it answers if that's refused.
import json { Json }
import server/http { Response }
import server/saved_state { Tx }
import ./calendar
import ./edits { Edit, Refusal, Unsound }
import ./farm { Farm }
import ./state { State }

// Call this inside `database.write`. The store makes one change at a time, so an edit is checked
// against every edit that was accepted before it. `reply` is given the farm after the edit.
pub fn save<E>(
  edit state: State,
  tx: Tx,
  change: Edit,
  reply: fn(Farm) -> Response fails E,
) -> Response {
  edits.apply(edit state.farm, change, calendar.date_at(tx.now)) catch e {
    return match e {
      Refusal(refusal) => refused(refusal.status, refusal.name, refusal.message)
      Unsound(_) => refused(409, "conflict", "The plan would break a limit.")
    }
  }

  reply(state.farm)
}

data RefusalReply is Json { error: Text, message: Text }

fn refused(status: u16, code: Str, message: Str) -> Response {
  http.json(status, json.encode(RefusalReply { error: code, message }))
}
