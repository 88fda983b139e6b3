// Writes a revision's steps as JSON, and sends them. Days are days of March.
import json
import server/scenarios { Reply, TestClient }
import ./scene { grazier }

pub fn send(steps: [Text], caller: TestClient = grazier()) -> Reply {
  caller.post("/revisions", "\{\"steps\":[{steps.join(",")}]}")
}

pub fn dry_run(steps: [Text], caller: TestClient = grazier()) -> Reply {
  caller.post("/revisions", "\{\"dry_run\":true,\"steps\":[{steps.join(",")}]}")
}

// `fields` are JSON members, such as `"size":40`.
pub fn step(kind: Str, id: Str, fields: Str) -> Text {
  "\{\"do\":\"{kind}\",\"id\":\"{id}\",{fields}}"
}

pub fn hold(id: Str, days: Int) -> Text { step("hold", id, "\"days\":{days}") }

pub fn cancel(id: Str) -> Text {
  json.object().put("id", id).put("do", "cancel_stay").finish()
}

pub fn add(herd: Str, paddock: Str, arrive: Int, leave: Int) -> Text {
  scene.stay(herd, paddock, arrive, leave).replace("\{", `{"do":"add_stay",`)
}
