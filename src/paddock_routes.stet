// The routes for paddocks and their limits.
import error
import format
import json { Json }
import time { Date }
import server/http { Request, Response }
import server/verbs { Verbs }
import ./access { Manager, Worker }
import ./calendar
import ./edits { PaddockChanges }
import ./farm { Farm, Paddock, Terms }
import ./saving { save }
import ./soundness
import ./state { database }
import ./units { Area, Cover, KgPerHectare, Name, Regrowth, RestDays }

pub fn add_routes(edit router: http.Router<Text>) {
  router.read("GET /paddocks", list)
  router.read("GET /paddocks/:id", show)
  router.write("POST /paddocks", add)
  router.write("PATCH /paddocks/:id", change)
  router.write("DELETE /paddocks/:id", remove)
}

// The cover is the one on the morning of `today`.
data PaddockReply is Json {
  id: Text,
  terms: format.Flat<Terms>,
  today: Date,
  cover_kg_per_ha: KgPerHectare,
}

fn reply_for(farm: Farm, id: Str, clock: Date) -> PaddockReply {
  claim if succeeds and soundness.is_sound(farm) {
    farm.paddocks.row(id) is some(stored)
      and result.today == max(farm.today, clock)
      and result.cover_kg_per_ha.units
        == soundness.grass_on(farm, id, stored, result.today.day_number())
          / stored.terms.area_ha.units
  }

  paddock = error.found(farm.paddocks.get(id))
  today = farm.today_at(clock)
  grass = farm.grass_on(id, paddock, today)
  cover_kg_per_ha = units.per_hectare(grass, paddock.terms.area_ha)
  PaddockReply { id, terms: format.Flat(paddock.terms), today, cover_kg_per_ha }
}

data PaddocksReply is Json { paddocks: List<PaddockReply> }

fn list(_: Worker, request: Request) -> PaddocksReply {
  clock = calendar.date_at(Clock.now())
  database.read(request, state => {
    ids = state.farm.paddocks.all().keys()
    PaddocksReply { paddocks: ids.map(id => reply_for(state.farm, id, clock)) }
  })
}

fn show(_: Worker, request: Request, id: Str) -> PaddockReply {
  clock = calendar.date_at(Clock.now())
  database.read(request, state => reply_for(state.farm, id, clock))
}

data NewPaddock {
  name: Name,
  area_ha: Area,
  cover_kg_per_ha: Cover,
  regrowth_kg_per_ha: Regrowth,
  ceiling_kg_per_ha: Cover = 4_000,
  min_rest_days: RestDays,
  residual_kg_per_ha: Cover,
  last_left: Date? = none,
}

NewPaddock is Json { null_is_none = false }

fn add(caller: Manager, request: Request, new: NewPaddock) -> Response {
  NewPaddock {
    name,
    area_ha,
    cover_kg_per_ha,
    regrowth_kg_per_ha,
    ceiling_kg_per_ha,
    min_rest_days,
    residual_kg_per_ha,
    last_left,
  } = new

  terms = Terms {
    name,
    area_ha,
    regrowth_kg_per_ha,
    ceiling_kg_per_ha,
    min_rest_days,
    residual_kg_per_ha,
    last_left,
  }

  paddock = Paddock { terms, grass: units.grams_on(area_ha, cover_kg_per_ha) }
  database.write(request, caller, (state, tx) => {
    id = tx.new_id()
    save(
      edit state,
      tx,
      :add_paddock(id, paddock),
      farm => http.json_of(201, reply_for(farm, id, farm.today)),
    )
  })
}

fn change(caller: Manager, request: Request, id: Str, changes: PaddockChanges) -> Response {
  database.write(request, caller, (state, tx) => {
    save(
      edit state,
      tx,
      :change_paddock(id, changes),
      farm => http.json_of(200, reply_for(farm, id, farm.today)),
    )
  })
}

fn remove(caller: Manager, request: Request, id: Str) -> Response {
  database.write(request, caller, (state, tx) => {
    save(edit state, tx, :remove_paddock(id), _ => http.empty(204))
  })
}
