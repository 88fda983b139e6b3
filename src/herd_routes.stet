// The routes for herds.
import error
import format
import json { Json }
import server/http { Request, Response }
import server/verbs { Verbs }
import ./access { Worker }
import ./edits { Edit, HerdChanges }
import ./farm { Farm, Herd }
import ./saving { save }
import ./state { database }
import ./strict_writes { RouteOptions }
import ./units { HeadCount, Intake, Name }

const removal_route = "DELETE /herds/:id"

pub fn add_routes(edit router: http.Router<Text>) {
  router.read("GET /herds", list)
  router.read("GET /herds/:id", show)
  router.write("POST /herds", add)
  router.write("PATCH /herds/:id", change)

  // One herd may have every stay in the plan.
  router.with(http.Options { cpu: 10s }, group => group.write(removal_route, remove))
}

data HerdReply is Json { id: Text, herd: format.Flat<Herd> }

fn reply_for(farm: Farm, id: Str) -> HerdReply {
  HerdReply { id, herd: format.Flat(error.found(farm.herds.get(id))) }
}

data HerdsReply is Json { herds: List<HerdReply> }

fn list(_: Worker, request: Request) -> HerdsReply {
  database.read(request, state => {
    HerdsReply { herds: state.farm.herds.all().keys().map(id => reply_for(state.farm, id)) }
  })
}

fn show(_: Worker, request: Request, id: Str) -> HerdReply {
  database.read(request, state => reply_for(state.farm, id))
}

// This repeats the stored `Herd` on purpose, so that a caller can't set a field that a herd
// gains later, unless it's listed here too.
data NewHerd is Json { name: Name, size: HeadCount, intake_kg_per_head: Intake }

fn add(caller: Worker, request: Request, new: NewHerd) -> Response {
  herd = Herd { name: new.name, size: new.size, intake_kg_per_head: new.intake_kg_per_head }
  database.write(request, caller, (state, tx) => {
    id = tx.new_id()
    save(edit state, tx, :add_herd(id, herd), farm => http.json_of(201, reply_for(farm, id)))
  })
}

fn change(caller: Worker, request: Request, id: Str, changes: HerdChanges) -> Response {
  database.write(request, caller, (state, tx) => {
    save(edit state, tx, :change_herd(id, changes), farm => http.json_of(200, reply_for(farm, id)))
  })
}

// In a query, a Bool would take other spellings too, such as 1.
type TrueOrFalse = Text where it == "true" or it == "false", "must be true or false"

data Removal is http.Query { with_stays: TrueOrFalse = "false" }

// A write is refused if it has any option, unless main has passed one of these to StrictWrites.
pub const removal_options = RouteOptions.of<Removal>(removal_route)

fn remove(caller: Worker, request: Request, id: Str, removal: Removal) -> Response {
  with_stays = removal.with_stays == "true"
  database.write(request, caller, (state, tx) => {
    asked: Edit = if with_stays { :remove_herd_with_stays(id) } else { :remove_herd(id) }
    save(edit state, tx, asked, _ => http.empty(204))
  })
}
