// Helpers for the tests that run the real server on a simulated network, disk and clock. A scene
// starts on 2027-03-01.
import json
import server/scenarios { Reply, TestClient, as_user }
import ./samples { march }

pub const tokens: List<Text> = [
  "MANAGER_TOKENS=mia:mia-0123456789abcdef",
  "GRAZIER_TOKENS=gus:gus-0123456789abcdef,gil:gil-0123456789abcdef",
]

pub fn signed_in(name: Str) -> TestClient {
  as_user(name).with_header("authorization", "Bearer {name}-0123456789abcdef")
}

pub fn manager() -> TestClient { signed_in("mia") }
pub fn grazier() -> TestClient { signed_in("gus") }

// It starts with 6,000 kg, grows 100 kg a day, and has to be left with 3,000 kg.
pub const north = `{"name":"North","area_ha":2,"cover_kg_per_ha":3000,"regrowth_kg_per_ha":50,"min_rest_days":10,"residual_kg_per_ha":1500}`

// It eats 600 kg a day.
pub const cows = `{"name":"Cows","size":50,"intake_kg_per_head":12}`

pub data Ids { north: Text, south: Text, cows: Text, steers: Text }

// Adds two paddocks that are alike, and two herds that are alike.
pub fn set_up_farm() -> Ids {
  Ids {
    north: manager().post("/paddocks", north).text_at("id"),
    south: manager().post("/paddocks", north.replace("North", "South")).text_at("id"),
    cows: grazier().post("/herds", cows).text_at("id"),
    steers: grazier().post("/herds", cows.replace("Cows", "Steers")).text_at("id"),
  }
}

// The days are days of March.
pub fn stay(herd: Str, paddock: Str, arrive: Int, leave: Int) -> Text {
  json.object()
    .put("herd", herd)
    .put("paddock", paddock)
    .put("arrive", "{march(arrive)}")
    .put("leave", "{march(leave)}")
    .finish()
}

pub fn plan(herd: Str, paddock: Str, arrive: Int, leave: Int) -> Reply {
  grazier().post("/stays", stay(herd, paddock, arrive, leave))
}
