// A rotation to revise, and the steps of a revision as JSON. Days are days of March.
import json
import server/scenarios { Reply, TestClient }
import ./samples { march }
import ./scene { day_at, grazier, plan }

pub data Rotation {
  north: Text,
  south: Text,
  east: Text,
  cows: Text,
  heifers: Text,
  a: Text,
  b: Text,
  c: Text,
  d: Text,
}

pub const as_planned = "A 1-3, B 3-5, C 5-7, D 7-9"

// The cows go to North, South, East and North again. Each paddock needs 4 days of rest.
pub fn with_rotation(steps: fn(Rotation)) {
  scene.with_farm(rest_days: 4, farm => {
    scene.Ids { north, south, cows, heifers } = farm
    east = scene.add_paddock("East", rest_days: 4)
    a = plan(cows, north, 1, 3).text_at("id")
    b = plan(cows, south, 3, 5).text_at("id")
    c = plan(cows, east, 5, 7).text_at("id")
    d = plan(cows, north, 7, 9).text_at("id")
    steps(Rotation { north, south, east, cows, heifers, a, b, c, d })
  })
}

// Describes the stay at this path, as in "A 1-3". One that isn't of the four is "other".
pub fn Rotation.stay_at(self, reply: Reply, path: Str) -> Text {
  stay = reply.json_at(path)
  letters = [(@a, "A"), (@b, "B"), (@c, "C"), (@d, "D")]
  letter = letters.first_where(((id, _)) => stay.contains(id))?.1 else "other"
  "{letter} {day_at(reply, "{path}.arrive")}-{day_at(reply, "{path}.leave")}"
}

pub fn Rotation.stays_in(self, reply: Reply) -> Text {
  expect reply.status() == 200
  List.filled_by(reply.int_at("stays.size"), i => @stay_at(reply, "stays.{i}")).join(", ")
}

pub fn Rotation.saved(self) -> Text { @stays_in(grazier().get("/stays?from={march(1)}")) }

pub fn send(steps: [Text], caller: TestClient = grazier()) -> Reply {
  caller.post("/revisions", "\{\"steps\":[{steps.join(",")}]}")
}

pub fn dry_run(steps: [Text], caller: TestClient = grazier()) -> Reply {
  caller.post("/revisions", "\{\"dry_run\":true,\"steps\":[{steps.join(",")}]}")
}

// `fields` are JSON members, such as `"size":40`.
pub fn step(kind: Str, id: Str, fields: Str) -> Text {
  "\{\"do\":\"{kind}\",\"id\":\"{id}\",{fields}}"
}

pub fn hold(id: Str, days: Int) -> Text { step("hold", id, "\"days\":{days}") }

pub fn cancel(id: Str) -> Text {
  json.object().put("id", id).put("do", "cancel_stay").finish()
}

pub fn add(herd: Str, paddock: Str, arrive: Int, leave: Int) -> Text {
  scene.stay(herd, paddock, arrive, leave).replace("\{", `{"do":"add_stay",`)
}
