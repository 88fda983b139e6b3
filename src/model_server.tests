// Takes the real server through the plain model's histories. This covers what the claims leave out:
// reading each request, choosing its edit, the clock, and each route's reply.
import json
import random
import server/scenarios { Reply, day, kill, move_clock, start }
import ./edits { Edit, NewStay, Refusal, StayChanges }
import ./main
import ./model as plain { Model, summary }
import ./samples { march }
import ./scene { grazier, manager }
import ./units { KgPerHectare }

// The server chooses its own ids, and this has them under the model's.
type Client { ids: Map<Text, Text> = Map() }

fn Client.id(self, model_id: Str) -> Text { @ids.get(model_id) else model_id }

fn Client.send(edit self, change: Edit) -> Reply {
  reply = match change {
    :add_paddock(_, paddock) => {
      cover = KgPerHectare.units(paddock.grass / paddock.terms.area_ha.units)
      terms = json.encode(paddock.terms).replace(`,"last_left":null`, "")
      manager().post("/paddocks", terms.replace("\{", "\{\"cover_kg_per_ha\":{cover},"))
    }
    :change_paddock(id, changes) => manager().patch("/paddocks/{@id(id)}", json.encode(changes))
    :remove_paddock(id) => manager().delete("/paddocks/{@id(id)}")
    :add_herd(_, herd) => grazier().post("/herds", json.encode(herd))
    :change_herd(id, changes) => grazier().patch("/herds/{@id(id)}", json.encode(changes))
    :remove_herd(id) => grazier().delete("/herds/{@id(id)}")
    :add_stay(_, stay) => grazier().post("/stays", json.encode(NewStay {
      ..stay,
      herd: @id(stay.herd),
      paddock: @id(stay.paddock),
    }))
    :shift_stay(id, changes) => grazier().patch("/stays/{@id(id)}", json.encode(StayChanges {
      ..changes,
      paddock: changes.paddock.map(to => @id(to)),
    }))
    :cancel_stay(id) => grazier().delete("/stays/{@id(id)}")
  }

  if reply.status() == 201 and change is :add_paddock(id, _) | :add_herd(id, _) | :add_stay(id, _) {
    @ids[id] = reply.text_at("id")
  }

  reply
}

fn cover(model: Model, id: Str, morning: Int) -> Text {
  "{KgPerHectare.units(model.grass_on(id, morning) / model.fields[id].area)}"
}

// The fields of a record's JSON, as they appear inside a reply's.
fn members(object: Str) -> Str { object.trim_prefix("\{").trim_suffix("}") }

fn Client.expect_to_read(self, model: Model) {
  expect grazier().get("/paddocks").int_at("paddocks.size") == model.fields.size
  for id, field in model.fields {
    paddock = grazier().get("/paddocks/{@id(id)}")
    expect paddock.body.contains(members(json.encode(field.row().terms)))
    expect paddock.text_at("today") == "{march(model.today)}"
    expect paddock.text_at("cover_kg_per_ha") == cover(model, id, model.today)

    grass = grazier().get("/paddocks/{@id(id)}/grass?from={march(model.today + 5)}&days=3")
    expect grass.text_at("residual_kg_per_ha") == paddock.text_at("residual_kg_per_ha")
    expect grass.text_at("days.2.evening_kg_per_ha") == cover(model, id, model.today + 8)
  }

  herds = grazier().get("/herds")
  expect herds.int_at("herds.size") == model.mobs.size
  for id, mob in model.mobs {
    expect herds.body.contains("\"id\":\"{@id(id)}\",{members(json.encode(mob.row()))}")
  }

  stays = grazier().get("/stays?from={march(1)}")
  expect stays.int_at("stays.size") == model.bookings.size
  for id, booking in model.bookings {
    fields = scene.stay(@id(booking.herd), @id(booking.field), booking.arrive, booking.leave)
    expect stays.body.contains("\"id\":\"{@id(id)}\",{members(fields)}")
  }
}

test "the server accepts, refuses and shows just what the model does" (seed: u32) with scenarios {
  set_time_limit(120s)
  scenarios.run(main.main, settings: scene.tokens, () => {
    ids = scene.set_up_farm()
    var client = Client {
      ids: Map.of_pairs([
        ("north", ids.north),
        ("south", ids.south),
        ("cows", ids.cows),
        ("steers", ids.steers),
      ]),
    }

    var rng = random.new(seed), model = Model.sample(today: 1)
    for step in 0..50 {
      if rng.below(4) == 0 {
        days = 1 + rng.below(4)
        model.wait(days)
        move_clock(day * days)
      }

      var proposed = copy model
      change = proposed.propose(edit rng, "new{step}")
      reply = client.send(change)
      if model.forbids(proposed, change) {
        expect Refusal.from_name(reply.text_at("error")) is some(refusal)
          and reply.status() == refusal.status
      } else if proposed.problems().is_empty() {
        expect reply.status() == match change {
          :add_paddock(_, _) | :add_herd(_, _) | :add_stay(_, _) => 201
          :change_paddock(_, _) | :change_herd(_, _) | :shift_stay(_, _) => 200
          :remove_paddock(_) | :remove_herd(_) | :cancel_stay(_) => 204
        }

        model = proposed
      } else {
        expect reply.status() == 409 and proposed.problems().has(summary(reply.body))
      }

      if rng.below(25) == 0 {
        kill()
        start([])
      }

      client.expect_to_read(model)
    }
  })
}
