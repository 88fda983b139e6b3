// Refuses a write that comes with something that its route would ignore, such as a dry run in the
// wrong place. Every request passes through here, so a new route needs no check of its own.
import error
import url
import server/http

pub data StrictWrites {}

pub StrictWrites is http.Order<Text> {
  fn answer(self, edit arrived: http.Arrived<Text>, steps: http.OrderSteps<Text>) -> http.Response {
    arrived.require_path()
    route = arrived.require_route()
    if route.writes {
      arrived.require_caller()
      (_, query) = arrived.request().target().cut('?')
      for option in url.parse_query(query else "") {
        if not takes(route.method, arrived.pattern(route), option.name) {
          fail unknown_name(option.name)
        }
      }
    }

    arrived.run(steps, route)
  }
}

// Whether a route that writes reads this option from its query.
table takes(method: Str, pattern: Str, option: Str) -> Bool {
  "DELETE" | "/herds/:id" | "with_stays" => true
  _        | _            | _            => false
}

fn unknown_name(name: Str) -> error.Error {
  error.with_field(error.bad_request("isn't a known option", code: "unknown_name"), name)
}
