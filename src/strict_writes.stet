// Refuses a write that comes with something that its route would ignore, such as a dry run in the
// wrong place. Every request passes through here, so a new route needs no check of its own.
import error
import format
import json
import url
import server/http

// A write takes no option in its query, unless its route is in `options`.
pub data StrictWrites { max_body: Size, options: List<RouteOptions> }

pub data RouteOptions { route: Text, names: List<Text> }

// The options are the fields of the record that the route reads its query as.
pub fn RouteOptions.of<Query: http.Query>(route: Str) -> RouteOptions {
  RouteOptions { route, names: format.names_of<Query, http.InQuery>().map(name => copy name) }
}

fn StrictWrites.takes(self, route: Str, option: Str) -> Bool {
  @options.any(taken => taken.route == route and taken.names.has(option))
}

pub StrictWrites is http.Order<Text> {
  fn answer(self, edit arrived: http.Arrived<Text>, steps: http.OrderSteps<Text>) -> http.Response {
    arrived.require_path()
    route = arrived.require_route()
    if route.writes {
      arrived.require_caller()
      (_, query) = arrived.request().target().cut('?')
      for option in url.parse_query(query else "") {
        if not @takes("{route.method} {arrived.pattern(route)}", option.name) {
          fail unknown_name(option.name, "isn't a known option")
        }
      }

      // Any other write reads its body as a record, which refuses an unknown field.
      if route.method == "DELETE" {
        arrived.read_body(steps, @max_body)
        require_no_fields(arrived.body())
      }
    }

    arrived.run(steps, route)
  }
}

fn require_no_fields(body: [u8]) {
  if body.is_empty() { return }
  {
    for field in json.parse(body).root().entries() {
      fail unknown_name(field.name, "isn't a known field")
    }
  } catch json.Error(_) {
    fail error.bad_request("a DELETE's body must be empty or \{}")
  }
}

fn unknown_name(name: Str, reason: error.Sentence) -> error.Error {
  error.with_field(error.bad_request(reason, code: "unknown_name"), name)
}
