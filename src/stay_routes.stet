// The routes for stays.
import error
import format
import json { Json }
import time { Date }
import server/http { Request, Response }
import server/verbs { Verbs }
import ./access { Worker }
import ./calendar
import ./edits { NewStay, StayChanges }
import ./farm { Farm, Status, Stay }
import ./saving { save }
import ./state { database }

pub fn add_routes(edit router: http.Router<Text>) {
  router.read("GET /stays", list)
  router.read("GET /stays/:id", show)
  router.write("POST /stays", add)
  router.write("PATCH /stays/:id", shift)
  router.write("DELETE /stays/:id", cancel)
}

pub data StayView is Json { herd: Text, paddock: Text, arrive: Date, leave: Date, status: Status }

pub fn StayView.of(stay: Stay, today: Date) -> StayView {
  Stay { herd, paddock, arrive, leave } = stay
  StayView { herd, paddock, arrive, leave, status: stay.status(today) }
}

data StayReply is Json { id: Text, stay: format.Flat<StayView> }

fn reply_for(id: Str, stay: Stay, today: Date) -> StayReply {
  StayReply { id, stay: format.Flat(StayView.of(stay, today)) }
}

fn find(farm: Farm, id: Str, clock: Date) -> StayReply {
  reply_for(id, error.found(farm.stays.get(id)), farm.today_at(clock))
}

type PageSize = Int where 1 <= it <= 1_000

data Wanted is http.Query {
  herd: Text?,
  paddock: Text?,
  from: Date?,
  cursor: Text = "",
  limit: PageSize = 100,
}

fn Wanted.matches(self, stay: Stay) -> Bool {
  (@herd is none or @herd == stay.herd) and (@paddock is none or @paddock == stay.paddock)
}

data StaysReply { stays: List<StayReply>, next: Text? }
StaysReply is Json { writes_null = true }

// No stay ends this early, since a farm's today is never before 1970.
const before_any_stay = Stay {
  herd: "",
  paddock: "",
  arrive: Date { year: 1969, month: 1, day: 1 },
  leave: Date { year: 1969, month: 1, day: 2 },
}

// The store starts again if it's given text that's no cursor, but doesn't say that it has. So this
// tries the text on a copy, whose first row only a real cursor would skip.
fn is_cursor(farm: Farm, text: Str) -> Bool {
  if text.is_empty() { return false }
  var stays = copy farm.stays

  // allow(lost-edit): The row is only for this trial.
  stays.put("", before_any_stay)
  not stays.all_by(it => it.leave).page(text, 1, (_, stay) => some(stay)).items.has(before_any_stay)
}

// Lists stays in order of leaving. With neither a `from` nor a cursor, it starts at today.
fn list(_: Worker, request: Request, wanted: Wanted) -> StaysReply {
  clock = calendar.date_at(Clock.now())
  database.read(request, state => {
    today = state.farm.today_at(clock)
    earliest = wanted.from
      else (if is_cursor(state.farm, wanted.cursor) { before_any_stay.leave } else { today })
    rows = state.farm.stays.all_by(it => it.leave).from(earliest)
    page = rows.page(wanted.cursor, wanted.limit, (id, stay) => {
      if wanted.matches(stay) { some(reply_for(id, stay, today)) } else { none }
    })

    StaysReply { stays: page.items, next: page.next }
  })
}

fn show(_: Worker, request: Request, id: Str) -> StayReply {
  clock = calendar.date_at(Clock.now())
  database.read(request, state => find(state.farm, id, clock))
}

fn add(caller: Worker, request: Request, new: NewStay) -> Response {
  database.write(request, caller, (state, tx) => {
    id = tx.new_id()
    save(edit state, tx, :add_stay(id, new), farm => http.json_of(201, find(farm, id, farm.today)))
  })
}

fn shift(caller: Worker, request: Request, id: Str, changes: StayChanges) -> Response {
  database.write(request, caller, (state, tx) => {
    save(
      edit state,
      tx,
      :shift_stay(id, changes),
      farm => http.json_of(200, find(farm, id, farm.today)),
    )
  })
}

fn cancel(caller: Worker, request: Request, id: Str) -> Response {
  database.write(request, caller, (state, tx) => {
    save(edit state, tx, :cancel_stay(id), _ => http.empty(204))
  })
}
