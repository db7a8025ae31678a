// Refuses the parts of a request that its route would ignore. The server library skips query names
// that a handler doesn't read, and a body that it doesn't ask for.
import error
import json { Json }
import url
import server/http

// A route that reads a body refuses for itself any field that it doesn't know.
data Inputs { query_names: List<Text> = [], reads_body: Bool = false }

fn list_inputs(filters: List<Text> = []) -> Inputs {
  Inputs { query_names: filters + ["from", "limit"] }
}

// Keep this in step with the parameters of each route's handler. A route that isn't listed takes
// nothing but its path.
table inputs_of(method: Str, pattern: Str) -> Inputs {
  "GET" or "HEAD" | "/developers"           => list_inputs()
  "GET" or "HEAD" | "/tables"               => list_inputs()
  "GET" or "HEAD" | "/tables/:name/indexes" => list_inputs()
  "GET" or "HEAD" | "/proposals"            => list_inputs(filters: ["table", "status"])
  "POST"          | "/developers"           => Inputs { reads_body: true }
  "POST"          | "/tables"               => Inputs { reads_body: true }
  "PATCH"         | "/tables/:name"         => Inputs { reads_body: true }
  "POST"          | "/tables/:name/indexes" => Inputs { reads_body: true }
  "POST"          | "/proposals/:id/done"   => Inputs { reads_body: true }
  _               | _                       => Inputs {}
}

fn check_query(request: http.Request, names: [Text]) {
  query = request.target().cut('?').1 else return
  unknown = url.parse_query(query).first_where(it => not names.has(it.name))?.name else return
  fail error.with_field(error.bad_request("isn't a query name that this route takes"), unknown)
}

data NoFields is Json {}

fn check_is_empty(body: [u8]) {
  if body.is_empty() { return }
  _ = json.decode_strict<NoFields>(body) catch e {
    fail e.copy_path_to(error.bad_request(`this route takes either no body or {}`))
  }
}

pub const max_body = 65_536

// The library's usual order of checks, with these two between the caller's and the route's own.
pub data NothingIgnored {}

pub NothingIgnored is http.Order<Text> {
  fn answer(self, edit arrived: http.Arrived<Text>, steps: http.OrderSteps<Text>) -> http.Response {
    arrived.require_path()
    route = arrived.require_route()
    arrived.require_caller()

    inputs = inputs_of(route.method, arrived.pattern(route))
    check_query(arrived.request(), inputs.query_names)
    if route.writes and not inputs.reads_body {
      arrived.read_body(steps, max_body)
      check_is_empty(arrived.body())
    }

    arrived.run(steps, route)
  }
}
