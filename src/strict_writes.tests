// Writes that come with something that their route doesn't take. Days are days of March.
import json
import server/scenarios { Reply, TestClient, anonymous }
import ./revision_steps
import ./scene { Ids, expect_bad_field, grazier, manager, with_one_stay }

with scenarios

fn whole_farm() -> List<Text> {
  ["/paddocks", "/herds", "/stays"].map(path => grazier().get(path).body)
}

fn expect_unknown(reply: Reply, name: Str) {
  expect reply.status() == 400
  expect reply.text_at("error") == "unknown_name" and reply.text_at("field") == name
}

test "a dry run in a revision's query is refused, and one in its body is tried" {
  with_one_stay(rest_days: 4, arrive: 3, leave: 5, (ids, a) => {
    was = whole_farm()
    body = "\{\"steps\":[{revision_steps.cancel(a)}]}"
    for query in ["dry_run=true", "dry_run=false", "dry_run=", "dry_run"] {
      expect_unknown(grazier().post("/revisions?{query}", body), "dry_run")
      expect anonymous().post("/revisions?{query}", body).status() == 401
    }

    tried = revision_steps.dry_run([revision_steps.cancel(a)])
    expect tried.status() == 200 and tried.text_at("canceled.0") == a
    expect whole_farm() == was
  })
}

test "a removal refuses an option that it doesn't take, and a read ignores one" {
  with_one_stay(rest_days: 4, arrive: 3, leave: 5, (ids, a) => {
    was = whole_farm()
    expect_unknown(grazier().delete("/herds/{ids.cows}?with_stays=true&dry_run=true"), "dry_run")
    expect_unknown(manager().delete("/paddocks/{ids.south}?with_stays=true"), "with_stays")
    expect grazier().delete("/paddocks/{ids.south}?with_stays=true").status() == 403
    expect grazier().get("/stays?dry_run=true").text_at("stays.0.id") == a
    expect whole_farm() == was
  })
}

test "a DELETE with a body is refused, unless that's an empty object" {
  with_one_stay(rest_days: 4, arrive: 3, leave: 5, (ids, a) => {
    was = whole_farm()
    (keyed, removal) =
      (grazier().with_header("idempotency-key", "removal"), "/herds/{ids.cows}?with_stays=true")
    expect_unknown(keyed.call("DELETE", removal, `{"dry_run": true}`), "dry_run")
    for path in ["/stays/{a}", "/paddocks/{ids.south}"] {
      expect_unknown(manager().call("DELETE", path, `{"dry_run": true}`), "dry_run")
      expect manager().call("DELETE", path, "dry_run=true", :form).status() == 400
    }

    expect whole_farm() == was
    expect grazier().call("DELETE", "/stays/{a}", `{}`).status() == 204
    expect keyed.delete(removal).status() == 204
  })
}

test "the first unknown option is named before the body is judged, and a body has a limit" {
  with_one_stay(rest_days: 4, arrive: 3, leave: 5, (_, a) => {
    path = "/stays/{a}"
    expect_unknown(grazier().call("DELETE", "{path}?b=1&a=2", `{"c": 3}`), "b")
    expect grazier().call("DELETE", path, "\{{" ".repeat(65_535)}}").status() == 413

    revision = "\{\"steps\":[{revision_steps.cancel(a)}],\"dry_run\":null}"
    expect_bad_field(grazier().post("/revisions", revision), "dry_run")
    expect grazier().get(path).status() == 200
    expect grazier().call("DELETE", path, `{ }`).status() == 204
  })
}

// `options` are those that the route takes, with values that work.
data Write { method: Text, route: Text, id: Text = "", body: Text = "", options: List<Text> = [] }

// A request for each route that writes. They all work, if they're sent in this order.
fn every_write(ids: Ids, a: Str) -> List<Write> {
  revision = "\{\"steps\":[{revision_steps.hold(a, 1)}]}"
  writes: List<Write> = [
    Write { method: "POST", route: "/paddocks", body: scene.paddock("East", rest_days: 10) },
    Write { method: "PATCH", route: "/paddocks/:id", id: ids.north, body: `{"name":"Top"}` },
    Write { method: "POST", route: "/herds", body: scene.herd("Ewes") },
    Write { method: "PATCH", route: "/herds/:id", id: ids.cows, body: `{"size":40}` },
    Write { method: "POST", route: "/stays", body: scene.stay(ids.cows, ids.north, 20, 21) },
    Write { method: "PATCH", route: "/stays/:id", id: a, body: `{"leave":"2027-03-04"}` },
    Write { method: "POST", route: "/revisions", body: revision },
    Write { method: "DELETE", route: "/stays/:id", id: a },
    Write { method: "DELETE", route: "/herds/:id", id: ids.cows, options: ["with_stays=true"] },
    Write { method: "DELETE", route: "/paddocks/:id", id: ids.south },
  ]

  // A new route has to be added above.
  served = scenarios.served_routes().filter(((method, _)) => method is not "GET" | "HEAD")
  expect served.sorted() == writes.map(write => (write.method, write.route)).sorted()
  writes
}

// Each route's requests share an idempotency key.
fn Write.send(self, caller: TestClient = manager()) -> Reply {
  query = if @options.is_empty() { "" } else { "?{@options.join("&")}" }
  caller.with_header("idempotency-key", "{@method}{@route}")
    .call(@method, @route.replace(":id", @id) + query, @body)
}

// Has `spoil` send its variants of every write, which may neither save anything nor use up a key.
fn expect_nothing_saved(spoil: fn(Write)) {
  with_one_stay(rest_days: 4, arrive: 3, leave: 5, (ids, a) => {
    (writes, was) = (every_write(ids, a), scenarios.stored_rows())
    for write in writes { spoil(write) }
    expect scenarios.stored_rows() == was
    for write in writes { expect write.send().status() is 200 | 201 | 204 }
  })
}

// These mean something elsewhere, or nearly do.
const likely_names: List<Text> = [
  "dry_run", "with_stays", "WITH_STAYS", "with_stays[]", "size", "id", "from", "cursor",
]

test "no write is saved with an option that its route doesn't take" (drawn: Text, value: Text?) {
  expect_nothing_saved(write => {
    for name in likely_names + [drawn] {
      if write.options.any(taken => taken.starts_with("{name}=")) { continue }
      option = name.percent_encode() + (value.map(text => "={text.percent_encode()}") else "")
      if option.is_empty() { continue }

      for options in [write.options + [option], [option] + write.options] {
        refused = Write { ..write, options }.send()
        expect refused.status() == 400 and refused.text_at("error") == "unknown_name"
        if likely_names.has(name) { expect refused.text_at("field") == name }
      }

      expect Write { ..write, options: [option] }.send(anonymous()).status() == 401
    }
  })
}

test "no write is saved with a field that its route doesn't take" (
  drawn: Text,
  value: json.Sample,
) {
  expect_nothing_saved(write => {
    fields = if write.body.is_empty() { "}" } else { ",{write.body[1..]}" }
    for name in ["with_stays", "id", "Size", "?{drawn}"] {
      spoiled = Write { ..write, body: "\{{json.quote(name)}:{json.encode(value.tree())}{fields}" }
      refused = spoiled.send()
      expect refused.status() == 400 and refused.text_at("error") == "unknown_name"
      expect spoiled.send(anonymous()).status() == 401
    }
  })
}

test "no write is saved with a body that isn't one JSON object" (drawn: Text) {
  expect_nothing_saved(write => {
    object = if write.body.is_empty() { `{}` } else { write.body }
    for body in [
      " ",
      "null",
      "[]",
      "0",
      `""`,
      "\{",
      "[{object}]",
      "{object}{object}",
      "{object}?{drawn}",
      "{drawn}=true",
    ] {
      expect Write { ..write, body }.send().status() == 400
    }
  })
}
