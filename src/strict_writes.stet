// Refuses a write that comes with something that its route would ignore, such as a dry run in the
// wrong place. Every request passes through here, so a new route needs no check of its own.
import error
import json
import url
import server/http

pub data StrictWrites { max_body: Size }

pub StrictWrites is http.Order<Text> {
  fn answer(self, edit arrived: http.Arrived<Text>, steps: http.OrderSteps<Text>) -> http.Response {
    arrived.require_path()
    route = arrived.require_route()
    if route.writes {
      arrived.require_caller()
      (_, query) = arrived.request().target().cut('?')
      for option in url.parse_query(query else "") {
        if not takes(route.method, arrived.pattern(route), option.name) {
          fail unknown_name(option.name, "isn't a known option")
        }
      }

      // Any other write reads its body as a record, which refuses an unknown field.
      if route.method == "DELETE" {
        arrived.read_body(steps, @max_body)
        require_no_fields(arrived.body())
      }
    }

    arrived.run(steps, route)
  }
}

// Whether a route that writes reads this option from its query.
table takes(method: Str, pattern: Str, option: Str) -> Bool {
  "DELETE" | "/herds/:id" | "with_stays" => true
  _        | _            | _            => false
}

fn require_no_fields(body: [u8]) {
  if body.is_empty() { return }
  {
    for field in json.parse(body).root().entries() {
      fail unknown_name(field.name, "isn't a known field")
    }
  } catch json.Error(_) {
    fail error.bad_request("a DELETE's body must be empty or \{}")
  }
}

fn unknown_name(name: Str, reason: error.Sentence) -> error.Error {
  error.with_field(error.bad_request(reason, code: "unknown_name"), name)
}
