// Refuses the parts of a request that its route would ignore. The server library skips query names
// that a handler doesn't read, and a body that it doesn't ask for.
import error
import json { Json }
import url
import server/http

// A route that isn't listed takes none.
table query_names(writes: Bool, pattern: Str) -> List<Text> {
  false | "/developers" or "/tables" or "/tables/:name/indexes" => ["from", "limit"]
  false | "/proposals" => ["from", "limit", "table", "status"]
  _     | _            => []
}

// These writes read their own bodies, and refuse any field that they don't know.
const reads_body: List<Text> = [
  "POST /developers",
  "POST /tables",
  "PATCH /tables/:name",
  "POST /tables/:name/indexes",
  "POST /proposals/:id/done",
]

fn check_query(request: http.Request, names: [Text]) {
  query = request.target().cut('?').1 else return
  unknown = url.parse_query(query).first_where(it => not names.has(it.name))?.name else return
  fail error.with_field(error.bad_request("isn't a query name that this route takes"), unknown)
}

data NoFields is Json {}

fn check_is_empty(body: [u8]) {
  if body.is_empty() { return }
  _ = json.decode_strict<NoFields>(body) catch e {
    fail e.copy_path_to(error.bad_request(`this route takes either no body or {}`))
  }
}

pub const max_body = 65_536

// The library's usual order of checks, with these two between the caller's and the route's own.
pub data NothingIgnored {}

pub NothingIgnored is http.Order<Text> {
  fn answer(self, edit arrived: http.Arrived<Text>, steps: http.OrderSteps<Text>) -> http.Response {
    arrived.require_path()
    route = arrived.require_route()
    arrived.require_caller()

    pattern = copy arrived.pattern(route)
    check_query(arrived.request(), query_names(route.writes, pattern))
    if route.writes and not reads_body.has("{route.method} {pattern}") {
      arrived.read_body(steps, max_body)
      check_is_empty(arrived.body())
    }

    arrived.run(steps, route)
  }
}
