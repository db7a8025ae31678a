// Queries and bodies that a route doesn't take.
import server/scenarios { Reply, TestClient, anonymous }
import ./helpers {
  act, admin, after_approval, built, finish_at, listed_ids, propose_drop, proposed, sizes,
  succeeds_in, used_bytes, with_board,
}

with scenarios

fn is_refused_for(reply: Reply, name: Str) -> Bool {
  reply.status() == 400
    and reply.text_at("field") == name
    and reply.text_at("message").starts_with("{name}: ")
}

test "a real size in the query is refused, and can still be sent in the body" {
  with_board(budget_bytes: 1_000, (ann, bo) => {
    id = after_approval(ann, proposed(bo, ["a"], 700))
    path = "/proposals/{id}/done?actual_bytes=900"
    for body in ["", `{}`] { expect is_refused_for(ann.post(path, body), "actual_bytes") }
    expect anonymous().post(path, "").status() == 401
    expect sizes() == "approved 700" and used_bytes() == 700

    expect finish_at(ann, id, 900).status() == 200 and used_bytes() == 900
  })
}

test "a write that needs no body refuses one, before it looks at the owner or the status" {
  with_board(budget_bytes: 1_000, (ann, bo) => {
    id = proposed(bo, ["a"], 100)
    for client in [ann, bo] {
      expect act(client, id, "approve", `{"actual_bytes":90}`).status() == 400
    }

    expect act(ann, id, "approve", "nonsense").status() == 400
    expect act(ann, id, "reject", `{"reason":"too big"}`).status() == 400
    expect act(ann, id, "cancel", `{"reason":"early"}`).status() == 400
    expect ann.get("/proposals/{id}").text_at("status") == "pending"

    expect act(ann, id, "approve", `{}`).status() == 200
    expect act(ann, id, "cancel", `{"reason":"late"}`).status() == 400
    succeeds_in(ann, id, ["done"])

    expect bo.post("/indexes/{id}/drop", `{"size_bytes":100}`).status() == 400
    expect sizes() == "built 100" and propose_drop(bo, id).status() == 201

    for method in ["POST", "DELETE"] {
      expect admin().call(method, "/developers/bo/token", `{"token":"mine"}`).status() == 400
    }

    expect bo.get("/tables").status() == 200
  })
}

test "a misplaced or misspelled query name is refused, except by the health check" {
  with_board(budget_bytes: 1_000, (ann, bo) => {
    a = built(ann, ["a"], 100)
    wider = `{"columns":["a","b"],"size_bytes":200}`
    expect is_refused_for(bo.post("/tables/people/indexes?replaces={a}", wider), "replaces")
    expect sizes() == "built 100"

    change = admin().patch("/tables/people?budget_bytes=5000", `{"owner":"bo"}`)
    expect is_refused_for(change, "budget_bytes")
    expect bo.get("/tables/people").text_at("owner") == "ann"

    expect is_refused_for(bo.get("/proposals?tabel=people"), "tabel")
    expect is_refused_for(bo.get("/tables/people/indexes?stage=built"), "stage")
    expect is_refused_for(bo.get("/tables?owner=bo"), "owner")
    expect is_refused_for(bo.get("/tables/people?limit=1"), "limit")
    expect listed_ids("/proposals?table=people&status=done&limit=1&from=") == [a]
    expect anonymous().get("/healthz?probe=1").status() == 200
  })
}

test "a query is checked after the route and the caller's role, and its names are decoded" {
  with_board((ann, _) => {
    expect ann.get("/nowhere?extra=1").status() == 404
    expect ann.put("/tables?extra=1", "").status() == 405
    expect ann.get("/developers?extra=1").status() == 403
    expect ann.post("/developers/bo/token", "nonsense").status() == 403

    for query in ["?", "?&&", "?%6Cimit=1", "?from=a?b%26c"] {
      expect ann.get("/tables{query}").status() == 200
    }

    expect ann.call("HEAD", "/tables?limit=1", "").status() == 200
    expect ann.call("HEAD", "/tables?extra=1", "").status() == 400
  })
}

test "unwanted input is refused before any lookup, by its first name, and a read's body is ignored" {
  with_board(budget_bytes: 1_000, (ann, _) => {
    expect ann.post("/proposals/nope/approve", "").status() == 404
    expect ann.post("/proposals/nope/approve?x=1", "").status() == 400
    expect ann.post("/proposals/nope/approve", `{"x":1}`).status() == 400
    expect is_refused_for(ann.get("/tables?zebra=1&apple=2"), "zebra")
    expect ann.call("GET", "/tables", "nonsense").status() == 200
  })
}

test "a body can have 65,536 bytes, and no more" {
  with_board(budget_bytes: 1_000, (ann, bo) => {
    id = proposed(bo, ["a"], 100)
    for (size, status) in [(65_537, 413), (65_536, 200)] {
      body = `{` + " ".repeat(size - 2) + `}`
      expect act(ann, id, "approve", body).status() == status
    }
  })
}

// A request that succeeds as it stands, and the query names that README.md gives its route.
data Sample {
  client: TestClient,
  method: Text,
  path: Text,
  body: Text = "",
  query_names: List<Text> = [],
}

fn Sample.send(self, query: Str = "", body: Str? = none) -> Reply {
  @client.call(@method, "{@path}{query}", body else @body)
}

fn sample_for(method: Str, pattern: Str, ann: TestClient) -> Sample {
  column = pattern.replace("/", "_")
  (in_path, body) = match "{method} {pattern}" {
    "POST /developers" => ("", `{"name":"cy"}`)
    "POST /developers/:name/token" | "DELETE /developers/:name/token" => ("bo", "")
    "POST /tables" => ("", `{"name":"orders","owner":"ann","budget_bytes":1}`)
    "PATCH /tables/:name" => ("people", `{"budget_bytes":200}`)
    "POST /tables/:name/indexes" => ("people", `{"columns":["a"],"size_bytes":1}`)
    else => ("people", "")
  }

  var id = ""
  if pattern.contains(":id") {
    id = proposed(ann, [column], 1)
    match pattern.cut_last('/').1 else "" {
      "done" | "cancel" => succeeds_in(ann, id, ["approve"])
      "drop" => succeeds_in(ann, id, ["approve", "done"])
      else => {}
    }
  }

  Sample {
    client: if id.is_empty() and not pattern.ends_with("indexes") { admin() } else { ann },
    method,
    path: pattern.replace(":id", id).replace(":name", in_path),
    body,
    query_names: match "{method} {pattern}" {
      "GET /developers" | "GET /tables" | "GET /tables/:name/indexes" => ["from", "limit"]
      "GET /proposals" => ["from", "limit", "table", "status"]
      else => []
    },
  }
}

// The server says which routes it has, so this covers any that's added later.
fn for_each_route(check: fn(Sample)) {
  with_board((ann, _) => {
    routes = scenarios.served_routes().filter(((_, pattern)) => pattern != "/healthz")
    expect routes.size >= 17
    for (method, pattern) in routes {
      sample = sample_for(method, pattern, ann)
      before = scenarios.stored_rows()
      check(sample)
      expect scenarios.stored_rows() == before
      expect sample.send().status() is 200 | 201 | 204
    }
  })
}

// Each name that any route reads, with a value that suits it, and then some near misses.
const query_pairs: List<(Text, Text)> = [
  ("from", ""),
  ("limit", "1"),
  ("table", "people"),
  ("status", "done"),
  ("id", "1"),
  ("name", "cy"),
  ("owner", "bo"),
  ("budget_bytes", "1"),
  ("columns", "a"),
  ("size_bytes", "1"),
  ("replaces", "1"),
  ("actual_bytes", "1"),
  ("LIMIT", "1"),
  ("limit[]", "1"),
  ("limit ", "1"),
  ("größe", ""),
]

test "every route refuses, by name, each query name but its own" {
  for_each_route(sample => {
    var own = "?"
    for (name, value) in query_pairs {
      pair = "{name.percent_encode()}={value}"
      if sample.query_names.has(name) {
        own.add("{pair}&")
        expect sample.send(own).status() == 200
      } else {
        expect is_refused_for(sample.send("{own}{pair}"), name)
        expect is_refused_for(sample.send("?{name.percent_encode()}&{own[1..]}"), name)
      }
    }

    for query in ["?=1", "??", "?%zz", "?%ff=1", "?;limit=1"] {
      expect sample.send(query).status() == 400
    }

    expect Sample { ..sample, client: anonymous() }.send("?extra=1").status() == 401
  })
}

test "every write refuses a body that has more than it reads" {
  for_each_route(sample => {
    if sample.method == "GET" { return }
    whole = if sample.body.is_empty() { `{}` } else { sample.body }
    with_extra = `{"extra":null` + (if whole == `{}` { "" } else { "," }) + whole[1..]
    expect is_refused_for(sample.send(body: with_extra), "extra")
    for body in ["{whole}{whole}", "[{whole}]", "[]", "null", "0", `""`, " ", "extra=1"] {
      expect sample.send(body: body).status() == 400
    }

    expect Sample { ..sample, client: anonymous() }.send(body: with_extra).status() == 401
  })
}
