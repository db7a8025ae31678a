// Searches that try every route as every kind of caller.
import server/access_test { Customer }
import server/request_search
import server/scenarios { anonymous }
import server/two_worlds
import ./helpers {
  admin, after_approval, built, developer, finish_at, propose, propose_drop, proposed,
  register_table, succeeds_in, with_server,
}

with scenarios

// Takes a table through every route, and leaves a proposal at each step for the searches to use.
fn set_up_team(name: Str) -> Customer {
  (owner, member, leaver) = (developer(name), developer("{name}-member"), developer("{name}-left"))
  expect admin().delete("/developers/{name}-left/token").status() == 204

  table = "{name}-table"
  expect register_table(admin(), table, name, 3).status() == 201
  expect admin().patch("/tables/{table}", `{"budget_bytes":6}`).status() == 200

  ids = ["a", "b", "c", "d", "e", "f"].map(
    column => propose(member, ["{name}_{column}"], 1, table: table).text_at("id")
  )
  succeeds_in(owner, ids[0], ["reject"])
  succeeds_in(owner, ids[1], ["approve", "cancel"])
  for id in ids[2..4] { succeeds_in(owner, id, ["approve", "done"]) }
  succeeds_in(owner, ids[4], ["approve"])
  expect propose_drop(owner, ids[2]).status() == 201

  // The searches repeat this replacement, so it's canceled to leave its old indexes built.
  olds =
    ["g", "h"].map(column => propose(owner, ["{name}_{column}"], 1, table: table).text_at("id"))
  for id in olds {
    expect finish_at(owner, after_approval(owner, id), 1).status() == 200
  }

  swap_id = propose(owner, ["{name}_i"], 3, replaces: olds, table: table).text_at("id")
  succeeds_in(owner, swap_id, ["approve", "cancel"])

  Customer {
    people: [owner, member],
    staff: [admin()],
    staff_only: ["/developers/*", "POST /tables", "PATCH /tables/:name"],
    refused: [(member, "POST /proposals/*"), (leaver, "/* except /healthz")],
  }
}

// The developers share one database, so each may read about any table and make proposals for it.
test "each route refuses those who may not use it" {
  set_time_limit(5m)
  access_test.run(with_server, set_up_team, [
    :shared("GET /*"),
    :shared("POST /tables/:name/indexes"),
    :shared("POST /indexes/:id/drop"),
  ])
}

test "no sequence of requests breaks a rule or causes a panic" (seed: request_search.Seed) {
  request_search.run(with_server, seed, set_up_team)
}

test "only the administrator can tell that someone else's token was revoked" {
  set_time_limit(5m)
  two_worlds.run(with_server, worlds => {
    (ann, bo) = (developer("ann"), developer("bo"))
    expect register_table(admin(), "people", "ann", 100).status() == 201
    expect register_table(admin(), "orders", "bo", 100).status() == 201
    _ = built(ann, ["city"], 10)
    _ = proposed(ann, ["age"], 10)
    expect propose(ann, ["day"], 10, table: "orders").status() == 201
    _ = worlds.secretly(
      owner: admin(),
      outsiders: [bo, anonymous()],
      () => admin().delete("/developers/ann/token"),
    )
  })
}
