// The routes for paddocks and their limits.
import format
import json { Json }
import server/http { Created, Reply, Request, Response }
import server/verbs { Verbs }
import ./access { Manager }
import ./farm { Paddock }
import ./state { database }

pub fn add_routes(edit router: http.Router<Text>) { router.write("POST /paddocks", add) }

data PaddockReply is Json { id: Text, paddock: format.Flat<Paddock> }

fn add(caller: Manager, request: Request, paddock: Paddock) -> Response {
  database.write(request, caller, (state, tx) => {
    id = tx.new_id()
    state.farm.paddocks.insert(id, paddock)
    Created(PaddockReply { id, paddock: format.Flat(paddock) }).respond()
  })
}
