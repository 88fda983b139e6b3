// Helpers for the tests that run the real server on a simulated network, disk and clock. A scene
// starts on 2027-03-01, and its days are days of March.
import json { Json }
import time { Date }
import server/scenarios { Reply, TestClient, as_user }
import ./main
import ./samples { march }

const tokens: List<Text> = [
  "MANAGER_TOKENS=mia:mia-0123456789abcdef",
  "GRAZIER_TOKENS=gus:gus-0123456789abcdef,gil:gil-0123456789abcdef",
]

pub fn signed_in(name: Str) -> TestClient {
  as_user(name).with_header("authorization", "Bearer {name}-0123456789abcdef")
}

pub fn manager() -> TestClient { signed_in("mia") }
pub fn grazier() -> TestClient { signed_in("gus") }

// With these defaults, it starts with 6,000 kg, grows 100 kg a day, and has to be left with
// 3,000 kg. Each test gives its own rest.
pub data PaddockBody is Json {
  name: Text,
  area_ha: Int = 2,
  cover_kg_per_ha: Int = 3_000,
  regrowth_kg_per_ha: Int = 50,
  min_rest_days: Int,
  residual_kg_per_ha: Int = 1_500,
  last_left: Date? = none,
}

// With these defaults, it eats 600 kg a day.
pub data HerdBody is Json { name: Text, size: Int = 50, intake_kg_per_head: Int = 12 }

// These three return the body of a POST.
pub fn paddock(name: Str, rest_days: Int) -> Text {
  json.encode(PaddockBody { name, min_rest_days: rest_days })
}

pub fn herd(name: Str) -> Text { json.encode(HerdBody { name }) }

pub fn stay(herd_id: Str, paddock_id: Str, arrive: Int, leave: Int) -> Text {
  json.object()
    .put("herd", herd_id)
    .put("paddock", paddock_id)
    .put("arrive", "{march(arrive)}")
    .put("leave", "{march(leave)}")
    .finish()
}

// These two return the new id.
pub fn add_paddock(name: Str, rest_days: Int) -> Text {
  manager().post("/paddocks", paddock(name, rest_days)).text_at("id")
}

pub fn add_herd(name: Str) -> Text { grazier().post("/herds", herd(name)).text_at("id") }

pub fn plan(herd_id: Str, paddock_id: Str, arrive: Int, leave: Int) -> Reply {
  grazier().post("/stays", stay(herd_id, paddock_id, arrive, leave))
}

// The farm is empty.
pub fn with_server(settings: [Text] = [], steps: fn()) {
  scenarios.run(main.main, settings: tokens + settings, steps)
}

// The farm has one paddock, whose path `steps` is given.
pub fn with_north(rest_days: Int, settings: [Text] = [], steps: fn(Str)) {
  with_server(settings, () => steps("/paddocks/{add_paddock("North", rest_days)}"))
}

pub data Ids { north: Text, south: Text, cows: Text, heifers: Text }

// The farm has two paddocks that are alike, and two herds that are alike.
pub fn with_farm(rest_days: Int, steps: fn(Ids)) {
  with_server(() => steps(Ids {
    north: add_paddock("North", rest_days),
    south: add_paddock("South", rest_days),
    cows: add_herd("Cows"),
    heifers: add_herd("Heifers"),
  }))
}

// The same farm has one stay, of the cows in North, whose id `steps` is given too.
pub fn with_one_stay(rest_days: Int, arrive: Int, leave: Int, steps: fn(Ids, Str)) {
  with_farm(rest_days, ids => steps(ids, plan(ids.cows, ids.north, arrive, leave).text_at("id")))
}

pub fn expect_bad_field(reply: Reply, field: Str) {
  expect reply.status() == 400 and reply.text_at("field") == field
}

// The status and the error, as in "409 stay_over".
pub fn refusal(reply: Reply) -> Text { "{reply.status()} {reply.text_at("error")}" }

// The day of March at this path in the reply.
pub fn day_at(reply: Reply, path: Str) -> Text {
  reply.text_at(path).trim_prefix("2027-03-").trim_prefix("0")
}

// The ids of a farm whose stays are known by letters.
pub trait Lettered {
  // Each stay's id, with its letter.
  letters(self) -> List<(Text, Text)>
}

// Describes the stay at this path, as in "A 1-3". One that has no letter is "other".
pub fn Lettered.stay_at(self, reply: Reply, path: Str) -> Text {
  stay = reply.json_at(path)
  letters = @letters()
  letter = letters.first_where(((id, _)) => stay.contains("\"id\":\"{id}\""))?.1 else "other"
  "{letter} {day_at(reply, "{path}.arrive")}-{day_at(reply, "{path}.leave")}"
}

pub fn Lettered.stays_in(self, reply: Reply) -> Text {
  expect reply.status() == 200
  List.filled_by(reply.int_at("stays.size"), i => @stay_at(reply, "stays.{i}")).join(", ")
}
