// The route that revises the plan in several steps at once.
import error
import format
import json { Json }
import server/http { Request, Response }
import server/saved_state { Tx }
import server/verbs { Verbs }
import ./access { Worker }
import ./edits { HerdChanges, NewStay, PaddockChanges, StayChanges }
import ./farm { Farm }
import ./revisions { Hold, Step }
import ./saving { save_revision }
import ./state { database }
import ./stay_routes { StayView }

pub fn add_routes(edit router: http.Router<Text>) {
  // The longest 200 steps take about 300 KB, and a revision may save every stay.
  limits = http.Options { max_body: 1 << 20, cpu: 10s }
  router.with(limits, group => group.write("POST /revisions", revise))
}

data Revision is Json { steps: AskedSteps, dry_run: Bool = false }

type AskedSteps = List<AskedStep> where 1 <= it.size <= 200, "must have 1 to 200 steps"

type AskedStep =
  | add_stay(NewStay)
  | shift_stay(ShiftStay)
  | cancel_stay(CancelStay)
  | change_herd(ChangeHerd)
  | change_paddock(ChangePaddock)
  | hold(HoldStay)

AskedStep is Json { tag = :member("do") }

data ShiftStay { id: Text, changes: format.Flat<StayChanges> }
data CancelStay { id: Text }
data ChangeHerd { id: Text, changes: format.Flat<HerdChanges> }
data ChangePaddock { id: Text, changes: format.Flat<PaddockChanges> }
data HoldStay { id: Text, hold: format.Flat<Hold> }

fn AskedStep.to_step(self, edit tx: Tx) -> Step {
  match self {
    :add_stay(new) => :add_stay(tx.new_id(), new)
    :shift_stay(asked) => :shift_stay(asked.id, asked.changes.value)
    :cancel_stay(asked) => :cancel_stay(asked.id)
    :change_herd(asked) => :change_herd(asked.id, asked.changes.value)
    :change_paddock(asked) => :change_paddock(asked.id, asked.changes.value)
    :hold(asked) => :hold(asked.id, asked.hold.value)
  }
}

fn revise(caller: Worker, request: Request, revision: Revision) -> Response {
  database.write(request, caller, (state, tx) => {
    steps = revision.steps.map(asked => asked.to_step(edit tx))
    if not access.is_manager(tx.role) and steps.any(step => step is :change_paddock(_, _)) {
      fail error.forbidden("only the manager changes a paddock")
    }

    if revision.dry_run { tx.dry_run() }
    save_revision(edit state, tx, steps, (was, farm) => {
      http.json_of(200, reply_for(was, farm, steps, revision.dry_run))
    })
  })
}

data RevisionReply is Json { stays: List<RevisedStay>, canceled: List<Text> }

// Only an added stay has a `step`, and in a dry run it has no `id`.
data RevisedStay { id: Text?, step: Int?, stay: format.Flat<StayView> }

fn reply_for(was: Farm, farm: Farm, steps: [Step], is_dry_run: Bool) -> RevisionReply {
  var stays = List<RevisedStay>()
  for (id, stay) in farm.stays_ahead() {
    if was.stays.get(id) == stay { continue }
    step = revisions.step_that_adds(steps, id)
    stays.push(RevisedStay {
      id: if is_dry_run and step is not none { none } else { id },
      step,
      stay: format.Flat(StayView.of(stay, farm.today)),
    })
  }

  canceled = steps.filter_map(step => if step is :cancel_stay(id) { some(copy id) } else { none })
  RevisionReply { stays, canceled }
}
