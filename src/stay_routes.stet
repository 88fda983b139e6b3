// The routes for stays.
import error
import format
import json { Json }
import time { Date }
import server/http { Request, Response }
import server/verbs { Verbs }
import ./access { Worker }
import ./calendar
import ./edits { NewStay, StayChanges }
import ./farm { Farm, Status, Stay }
import ./saving { save }
import ./state { database }
import ./stay_pages { Wanted, page_of }

pub fn add_routes(edit router: http.Router<Text>) {
  router.read("GET /stays", list)
  router.read("GET /stays/:id", show)
  router.write("POST /stays", add)
  router.write("PATCH /stays/:id", shift)
  router.write("DELETE /stays/:id", cancel)
}

pub data StayView is Json { herd: Text, paddock: Text, arrive: Date, leave: Date, status: Status }

pub fn StayView.of(stay: Stay, today: Date) -> StayView {
  Stay { herd, paddock, arrive, leave } = stay
  StayView { herd, paddock, arrive, leave, status: stay.status(today) }
}

data StayReply is Json { id: Text, stay: format.Flat<StayView> }

fn reply_for(id: Str, stay: Stay, today: Date) -> StayReply {
  StayReply { id, stay: format.Flat(StayView.of(stay, today)) }
}

fn find(farm: Farm, id: Str, clock: Date) -> StayReply {
  reply_for(id, error.found(farm.stays.get(id)), farm.today_at(clock))
}

data StaysReply { stays: List<StayReply>, next: Text? }
StaysReply is Json { writes_null = true }

fn list(_: Worker, request: Request, wanted: Wanted) -> StaysReply {
  clock = calendar.date_at(Clock.now())
  database.read(request, state => {
    today = state.farm.today_at(clock)
    page = page_of(state.farm, wanted, today, (id, stay) => reply_for(id, stay, today))
    StaysReply { stays: page.items, next: page.next }
  })
}

fn show(_: Worker, request: Request, id: Str) -> StayReply {
  clock = calendar.date_at(Clock.now())
  database.read(request, state => find(state.farm, id, clock))
}

fn add(caller: Worker, request: Request, new: NewStay) -> Response {
  database.write(request, caller, (state, tx) => {
    id = tx.new_id()
    save(edit state, tx, :add_stay(id, new), farm => http.json_of(201, find(farm, id, farm.today)))
  })
}

fn shift(caller: Worker, request: Request, id: Str, changes: StayChanges) -> Response {
  database.write(request, caller, (state, tx) => {
    save(
      edit state,
      tx,
      :shift_stay(id, changes),
      farm => http.json_of(200, find(farm, id, farm.today)),
    )
  })
}

fn cancel(caller: Worker, request: Request, id: Str) -> Response {
  database.write(request, caller, (state, tx) => {
    save(edit state, tx, :cancel_stay(id), _ => http.empty(204))
  })
}
