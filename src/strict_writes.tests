// Writes that come with something that their route doesn't take. Days are days of March.
import server/scenarios { Reply, anonymous }
import ./main
import ./rotation { add_paddock }
import ./scene { grazier, manager, plan }

with scenarios

data Ids { north: Text, south: Text, cows: Text, a: Text }

// The cows have stay A in North, and South has no stays.
fn with_one_stay(steps: fn(Ids)) {
  scenarios.run(main.main, settings: scene.tokens, () => {
    (north, south) = (add_paddock("North"), add_paddock("South"))
    cows = grazier().post("/herds", scene.cows).text_at("id")
    steps(Ids { north, south, cows, a: plan(cows, north, 3, 5).text_at("id") })
  })
}

fn whole_farm() -> List<Text> {
  ["/paddocks", "/herds", "/stays"].map(path => grazier().get(path).body)
}

fn expect_unknown(reply: Reply, name: Str) {
  expect reply.status() == 400
  expect reply.text_at("error") == "unknown_name" and reply.text_at("field") == name
}

test "a dry run in a revision's query is refused, and one in its body is tried" {
  with_one_stay(ids => {
    was = whole_farm()
    body = "\{\"steps\":[{rotation.cancel(ids.a)}]}"
    for query in ["dry_run=true", "dry_run=false", "dry_run=", "dry_run"] {
      expect_unknown(grazier().post("/revisions?{query}", body), "dry_run")
      expect anonymous().post("/revisions?{query}", body).status() == 401
    }

    tried = rotation.dry_run([rotation.cancel(ids.a)])
    expect tried.status() == 200 and tried.text_at("canceled.0") == ids.a
    expect whole_farm() == was
  })
}

test "a removal refuses an option that it doesn't take, and a read ignores one" {
  with_one_stay(ids => {
    was = whole_farm()
    expect_unknown(grazier().delete("/herds/{ids.cows}?with_stays=true&dry_run=true"), "dry_run")
    expect_unknown(manager().delete("/paddocks/{ids.south}?with_stays=true"), "with_stays")
    expect grazier().delete("/paddocks/{ids.south}?with_stays=true").status() == 403
    expect grazier().get("/stays?dry_run=true").text_at("stays.0.id") == ids.a
    expect whole_farm() == was
  })
}
