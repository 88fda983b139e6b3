// Takes the real server through the plain model's histories. This covers what the claims leave out:
// reading each request, choosing its edit, the clock, and each route's reply.
import json
import random
import server/scenarios { Reply, day, kill, move_clock, start }
import ./edits { Edit, NewStay, Refusal, StayChanges }
import ./model as plain { Model, summary }
import ./model_revisions { Proposal }
import ./random_edits { propose_edit }
import ./revisions { Step }
import ./revision_steps
import ./samples { march }
import ./scene { Ids, grazier, manager, with_farm }
import ./units { KgPerHectare }

// The server chooses its own ids, and this has them under the model's.
type Client { ids: Map<Text, Text> = Map() }

fn Client.of(ids: Ids) -> Client {
  Client {
    ids: Map.of_pairs([
      ("north", ids.north),
      ("south", ids.south),
      ("cows", ids.cows),
      ("heifers", ids.heifers),
    ]),
  }
}

fn Client.id(self, model_id: Str) -> Text { @ids.get(model_id) else model_id }

fn Client.send(edit self, change: Edit) -> Reply {
  reply = match change {
    :add_paddock(_, paddock) => {
      cover = KgPerHectare.units(paddock.grass / paddock.terms.area_ha.units)
      terms = json.encode(paddock.terms).replace(`,"last_left":null`, "")
      manager().post("/paddocks", terms.replace("\{", "\{\"cover_kg_per_ha\":{cover},"))
    }
    :change_paddock(id, changes) => manager().patch("/paddocks/{@id(id)}", json.encode(changes))
    :remove_paddock(id) => manager().delete("/paddocks/{@id(id)}")
    :add_herd(_, herd) => grazier().post("/herds", json.encode(herd))
    :change_herd(id, changes) => grazier().patch("/herds/{@id(id)}", json.encode(changes))
    :remove_herd(id) => grazier().delete("/herds/{@id(id)}")
    :remove_herd_with_stays(id) => grazier().delete("/herds/{@id(id)}?with_stays=true")
    :add_stay(_, stay) => grazier().post("/stays", json.encode(NewStay {
      ..stay,
      herd: @id(stay.herd),
      paddock: @id(stay.paddock),
    }))
    :shift_stay(id, changes) => grazier().patch("/stays/{@id(id)}", json.encode(StayChanges {
      ..changes,
      paddock: changes.paddock.map(to => @id(to)),
    }))
    :cancel_stay(id) => grazier().delete("/stays/{@id(id)}")
  }

  if reply.status() == 201 and change is :add_paddock(id, _) | :add_herd(id, _) | :add_stay(id, _) {
    @ids[id] = reply.text_at("id")
  }

  reply
}

fn cover(model: Model, id: Str, morning: Int) -> Text {
  "{KgPerHectare.units(model.grass_on(id, morning) / model.fields[id].area)}"
}

// The fields of a record's JSON, as they appear inside a reply's.
fn members(object: Str) -> Str { object.trim_prefix("\{").trim_suffix("}") }

fn Client.expect_to_read(self, model: Model) {
  expect grazier().get("/paddocks").int_at("paddocks.size") == model.fields.size
  for id, field in model.fields {
    paddock = grazier().get("/paddocks/{@id(id)}")
    expect paddock.body.contains(members(json.encode(field.row().terms)))
    expect paddock.text_at("today") == "{march(model.today)}"
    expect paddock.text_at("cover_kg_per_ha") == cover(model, id, model.today)

    grass = grazier().get("/paddocks/{@id(id)}/grass?from={march(model.today + 5)}&days=3")
    expect grass.text_at("residual_kg_per_ha") == paddock.text_at("residual_kg_per_ha")
    expect grass.text_at("days.2.evening_kg_per_ha") == cover(model, id, model.today + 8)
  }

  herds = grazier().get("/herds")
  expect herds.int_at("herds.size") == model.mobs.size
  for id, mob in model.mobs {
    expect herds.body.contains("\"id\":\"{@id(id)}\",{members(json.encode(mob.row()))}")
  }

  stays = grazier().get("/stays?from={march(1)}")
  expect stays.int_at("stays.size") == model.bookings.size
  for id, booking in model.bookings {
    fields = scene.stay(@id(booking.herd), @id(booking.field), booking.arrive, booking.leave)
    expect stays.body.contains("\"id\":\"{@id(id)}\",{members(fields)}")
  }
}

test "the server accepts, refuses and shows just what the model does" (seed: u32) with scenarios {
  set_time_limit(120s)
  with_farm(rest_days: 10, ids => {
    var client = Client.of(ids)
    var rng = random.new(seed), model = Model.sample(today: 1)
    for step in 0..50 {
      if rng.below(4) == 0 {
        days = 1 + rng.below(4)
        model.wait(days)
        move_clock(day * days)
      }

      var proposed = copy model
      change = propose_edit(edit proposed, edit rng, "new{step}")
      reply = client.send(change)
      if model.forbids(proposed, change) {
        expect Refusal.from_name(reply.text_at("error")) is some(refusal)
          and reply.status() == refusal.status
      } else if proposed.problems().is_empty() {
        expect reply.status() == match change {
          :add_paddock(_, _) | :add_herd(_, _) | :add_stay(_, _) => 201
          :change_paddock(_, _) | :change_herd(_, _) | :shift_stay(_, _) => 200
          :remove_paddock(_) | :remove_herd(_) | :remove_herd_with_stays(_) | :cancel_stay(_) => 204
        }

        model = proposed
      } else {
        expect reply.status() == 409 and proposed.problems().has(summary(reply.body))
      }

      if rng.below(25) == 0 {
        kill()
        start([])
      }

      client.expect_to_read(model)
    }
  })
}

fn Client.step_json(self, step: Step) -> Text {
  match step {
    :add_stay(_, new) => {
      stay = NewStay { ..new, herd: @id(new.herd), paddock: @id(new.paddock) }
      json.encode(stay).replace("\{", `{"do":"add_stay",`)
    }
    :shift_stay(id, changes) => @step_on(id, "shift_stay", json.encode(StayChanges {
      ..changes,
      paddock: changes.paddock.map(to => @id(to)),
    }))
    :cancel_stay(id) => revision_steps.cancel(@id(id))
    :change_herd(id, changes) => @step_on(id, "change_herd", json.encode(changes))
    :change_paddock(id, changes) => @step_on(id, "change_paddock", json.encode(changes))
    :hold(id, hold) => @step_on(id, "hold", json.encode(hold))
  }
}

fn Client.step_on(self, id: Str, kind: Str, object: Str) -> Text {
  revision_steps.step(kind, @id(id), members(object)).replace(",}", "}")
}

// Checks an accepted revision's two lists, and learns the ids of the stays that it added.
fn Client.read_revision(edit self, reply: Reply, was: Model, proposal: Proposal) {
  var listed = List<Text>()
  for i in 0..reply.int_at("stays.size") {
    listed.push(reply.text_at("stays.{i}.id"))
    if reply.json_at("stays.{i}").contains(`"step"`) {
      :add_stay(id, _) = proposal.steps[reply.int_at("stays.{i}.step") - 1]
        else panic("only an added stay has a step")
      @ids[id] = listed[i]
    }
  }

  var leaving = Map<Text, Int>()
  for id, booking in proposal.plan.bookings {
    if was.bookings.get(id) == booking { continue }
    leaving[@id(id)] = booking.leave
    fields = scene.stay(@id(booking.herd), @id(booking.field), booking.arrive, booking.leave)
    expect listed.find(@id(id)) is some(i) and reply.json_at("stays.{i}").contains(members(fields))
  }

  expect listed.size == leaving.size and listed.map(id => leaving[id]).is_sorted()

  canceled =
    proposal.steps.filter_map(step => if step is :cancel_stay(id) { some(@id(id)) } else { none })
  expect reply.json_at("canceled") == json.encode(canceled)
}

test "the server revises the plan, or tries to, just as the model does" (seed: u32) with scenarios {
  set_time_limit(120s)
  with_farm(rest_days: 10, ids => {
    var client = Client.of(ids)
    var rng = random.new(seed), model = Model.sample(today: 1)
    for turn in 0..40 {
      if rng.below(4) == 0 {
        days = 1 + rng.below(4)
        model.wait(days)
        move_clock(day * days)
      }

      proposal = model_revisions.propose(model, edit rng, "new{turn}")
      steps = proposal.steps.map(step => client.step_json(step))
      tried = revision_steps.dry_run(steps, manager())
      client.expect_to_read(model)

      reply = revision_steps.send(steps, manager())
      adds_a_stay = reply.status() == 200 and proposal.steps.any(step => step is :add_stay(_, _))
      expect tried.status() == reply.status() and (tried.body == reply.body) != adds_a_stay
      if proposal.forbidden is some(number) {
        expect Refusal.from_name(reply.text_at("error"))?.status == reply.status()
        expect reply.int_at("step") == number
      } else if proposal.plan.problems().is_empty() {
        expect reply.status() == 200
        client.read_revision(reply, model, proposal)
        model = proposal.plan
      } else {
        expect reply.status() == 409 and proposal.plan.problems().has(summary(reply.body))
      }
    }

    kill()
    start([])
    client.expect_to_read(model)
  })
}
