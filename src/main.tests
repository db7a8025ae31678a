// These tests run the real server on a simulated network, disk and clock.
import tasks
import server/scenarios { anonymous, count_writes_containing, kill, start, wait }
import ./scenes/helpers {
  act, admin, built, developer, is_conflict, is_covered_by, is_error, listed_ids, propose, proposed,
  register_developer, register_table, succeeds_in, used_bytes, with_board, with_server, with_token,
}

with scenarios

// ## Developers

test "only the administrator registers developers" {
  with_server(() => {
    ann = developer("ann")
    expect register_developer(ann, "bo").status() == 403
    expect register_developer(anonymous(), "bo").status() == 401
    expect register_developer(with_token("eve", "a-token-that-nobody-issued"), "bo").status() == 401
  })
}

test "the server won't start without an administrator's token of 16 bytes" {
  (given, problem) = each<(List<Text>, Str)>(
    ([], "is required"),
    (["ADMIN_TOKEN=fifteen-letters"], "must have at least 16 bytes"),
  )
  scenarios.run(main, autostart: false, settings: given, () => {
    ended = scenarios.run_command("")
    expect ended.exit_code == 2 and ended.stderr.contains(problem)
  })
}

test "the administrator's token can have spaces inside it" {
  token = "correct horse battery staple"
  scenarios.run(main, settings: ["ADMIN_TOKEN={token}"], () => {
    expect with_token("admin", token).get("/developers").status() == 200
  })
}

test "a developer's name is well formed, and stays taken after a crash" {
  with_server(() => {
    for name in ["", "ADMIN_TOKEN", "key:ann", "a/b", "..", "a".repeat(129)] {
      expect register_developer(admin(), name).status() == 400
    }

    expect register_developer(admin(), "ann@example.com").status() == 201
    kill()
    start([])
    expect is_conflict(register_developer(admin(), "ann@example.com"), "name_taken")
  })
}

test "a token is never written to the disk" {
  with_server(() => {
    reply = register_developer(admin().with_header("idempotency-key", "k"), "annabel")
    expect count_writes_containing("annabel") > 0
    expect count_writes_containing(reply.text_at("token")) == 0
  })
}

test "a repeated registration doesn't show its token again, and its key registers nobody else" {
  with_server(() => {
    client = admin().with_header("idempotency-key", "k")
    first = register_developer(client, "cy")
    expect first.status() == 201
    token = first.text_at("token")

    repeat = register_developer(client, "cy")
    expect is_conflict(repeat, "already_done") and not repeat.contains(token)
    expect is_conflict(register_developer(client, "di"), "key_reused")
    expect with_token("cy", token).get("/tables").status() == 200
    expect admin().get("/developers").json_at("items") == `[{"name":"cy","has_token":true}]`
  })
}

test "a token stops working once it's replaced or revoked" {
  with_server(() => {
    // A developer gets 403 from this route, and a stranger gets 401.
    ann = developer("ann")
    expect ann.get("/developers").status() == 403

    new_ann = with_token("ann", admin().post("/developers/ann/token", "").text_at("token"))
    expect ann.get("/developers").status() == 401
    expect new_ann.get("/developers").status() == 403

    expect admin().delete("/developers/ann/token").status() == 204
    expect new_ann.get("/developers").status() == 401
    expect admin().get("/developers").json_at("items") == `[{"name":"ann","has_token":false}]`
    expect admin().post("/developers/bo/token", "").status() == 404
  })
}

test "developers are listed in pages, by name" {
  with_server(() => {
    for name in ["cy", "ann", "bo"] { _ = developer(name) }
    first = admin().get("/developers?limit=2")
    expect first.int_at("items.size") == 2 and first.text_at("items.0.name") == "ann"

    second = admin().get("/developers?limit=2&from={first.text_at("next")}")
    expect second.body == `{"items":[{"name":"cy","has_token":true}],"next":null}`
  })
}

// ## Tables

test "a table is registered once, with a real owner and a budget that's in range" {
  with_board((ann, bo) => {
    expect register_table(ann, "orders", "ann", 100).status() == 403
    expect is_conflict(register_table(admin(), "people", "bo", 5), "name_taken")
    expect register_table(admin(), "orders", "cy", 100).text_at("field") == "owner"
    for budget in [-1, 1_000_000_000_000_001] {
      expect register_table(admin(), "orders", "ann", budget).text_at("field") == "budget_bytes"
    }

    people = `{"name":"people","owner":"ann","budget_bytes":100,"used_bytes":0}`
    expect bo.get("/tables/people").body == people
    expect bo.get("/tables").json_at("items") == "[{people}]"
    expect bo.get("/tables/orders").status() == 404
    expect anonymous().get("/tables").status() == 401
  })
}

test "only the administrator changes an owner or a budget" {
  with_board((ann, _) => {
    expect ann.patch("/tables/people", `{"budget_bytes":500}`).status() == 403
    expect admin().patch("/tables/people", `{"owner":"cy"}`).status() == 400
    expect admin().patch("/tables/people", `{"used_bytes":1}`).status() == 400
    expect admin().patch("/tables/orders", `{"owner":"bo"}`).status() == 404

    expect admin().patch("/tables/people", `{"budget_bytes":500}`).text_at("owner") == "ann"
    expect admin().patch("/tables/people", `{"owner":"bo"}`).int_at("budget_bytes") == 500
    expect ann.get("/tables/people").text_at("owner") == "bo"
  })
}

test "a change of terms may be empty, and one that's refused changes neither term" {
  with_board(budget_bytes: 1_000, (ann, bo) => {
    _ = built(ann, ["a"], 100)
    expect admin().patch("/tables/people", `{}`).status() == 200
    expect admin().patch("/tables/people", `{"owner":null}`).status() == 400

    refusal = admin().patch("/tables/people", `{"owner":"bo","budget_bytes":99}`)
    expect is_error(refusal, 409, "budget_below_use", "The table already uses 100 bytes.")
    expect bo.get("/tables/people").body
      == `{"name":"people","owner":"ann","budget_bytes":1000,"used_bytes":100}`
  })
}

test "a missing table or proposal is refused in the same words by reads and writes" {
  with_board((ann, _) => {
    for refusal in [
      ann.get("/tables/nope"),
      ann.get("/tables/nope/indexes"),
      ann.get("/proposals?table=nope"),
      admin().patch("/tables/nope", `{}`),
      propose(ann, ["a"], 1, table: "nope"),
    ] {
      expect is_error(refusal, 404, "not_found", "There is no such table.")
    }

    for refusal in [ann.get("/proposals/nope"), act(ann, "nope", "approve")] {
      expect is_error(refusal, 404, "not_found", "There is no such proposal.")
    }
  })
}

// ## Proposing an index

test "a proposal is saved as it was written, and anyone who is signed in can read it" {
  with_board((ann, bo) => {
    id = proposed(bo, ["lastName", "city"], 500)
    shown = ann.get("/proposals/{id}")
    expect shown.json_at("columns") == `["lastName","city"]` and shown.int_at("size_bytes") == 500
    expect shown.text_at("status") == "pending" and shown.text_at("proposer") == "bo"
    expect ann.get("/tables/people").int_at("used_bytes") == 0
    expect anonymous().get("/proposals/{id}").status() == 401
    expect ann.get("/proposals/other").status() == 404
  })
}

test "a proposal needs a developer, a table, columns and a size" {
  with_board((_, bo) => {
    expect propose(admin(), ["city"], 1).status() == 403
    expect propose(bo, ["city"], 1, table: "orders").status() == 404
    expect propose(bo, [], 1).text_at("field") == "columns"
    expect propose(bo, ["city", "CITY"], 1).text_at("field") == "columns"
    expect propose(bo, ["city "], 1).text_at("field") == "columns[0]"
    for size in [-1, 0, 1_000_000_000_000_001] {
      expect propose(bo, ["city"], size).text_at("field") == "size_bytes"
    }
  })
}

test "a quota's refusal says which it was, and a covered proposal still gets its cover" {
  set_time_limit(120s)
  with_board((ann, bo) => {
    first = proposed(bo, ["first"], 1)
    for number in 1..100 { _ = proposed(bo, ["c{number}"], 1) }
    expect is_conflict(propose(bo, ["extra"], 1), "too_many_pending")

    for team in 1..10 {
      client = developer("developer{team}")
      for number in 0..100 { _ = proposed(client, ["c{team}_{number}"], 1) }
    }

    expect is_conflict(propose(ann, ["extra"], 1), "table_is_full")
    expect is_covered_by(propose(bo, ["first"], 1), first)
  })
}

// ## Deciding

test "the owner approves a proposal once, and later marks it done" {
  with_board((ann, bo) => {
    id = proposed(bo, ["surname", "city"], 60)
    expect is_conflict(act(ann, id, "done"), "wrong_status")
    expect act(ann, id, "approve").text_at("status") == "approved"
    expect used_bytes() == 60 and is_covered_by(propose(bo, ["surname"], 1), id)
    for action in ["approve", "reject"] { expect is_conflict(act(ann, id, action), "wrong_status") }

    done = act(ann, id, "done")
    expect done.text_at("status") == "done" and done.int_at("decisions.size") == 2
    expect done.text_at("decisions.0.status") == "approved"
      and done.text_at("decisions.0.by") == "ann"
    expect used_bytes() == 60 and is_covered_by(propose(bo, ["surname"], 1), id)
    expect act(ann, id, "done").text_at("message") == "The proposal is done."
    expect act(ann, "other", "approve").status() == 404
  })
}

test "a proposal shows when it was made, and when each decision was" {
  with_board((ann, bo) => {
    id = proposed(bo, ["city"], 60)
    for action in ["approve", "done"] {
      wait(1h)
      succeeds_in(ann, id, [action])
    }

    wait(1h)
    shown = bo.get("/proposals/{id}")
    expect shown.text_at("proposed_at").starts_with("2027-03-01T09:00:")
    expect shown.text_at("decisions.0.at").starts_with("2027-03-01T10:00:")
    expect shown.text_at("decisions.1.at").starts_with("2027-03-01T11:00:")
  })
}

test "only the table's present owner decides" {
  with_board((ann, bo) => {
    id = proposed(bo, ["city"], 60)
    for action in ["approve", "reject", "cancel", "done"] {
      expect act(bo, id, action).status() == 403 and act(admin(), id, action).status() == 403
    }

    expect admin().patch("/tables/people", `{"owner":"bo"}`).status() == 200
    expect act(ann, id, "approve").status() == 403
    succeeds_in(bo, id, ["approve"])
  })
}

test "of two decisions on one proposal that arrive together, one is recorded" {
  (earlier, actions) =
    each<(List<Text>, List<Text>)>(([], ["approve", "reject"]), (["approve"], ["done", "cancel"]))
  with_board((ann, bo) => {
    id = proposed(bo, ["a"], 60)
    for action in earlier { succeeds_in(ann, id, [action]) }
    replies = simulate(only: [], () => tasks.map_index(2, i => act(ann, id, actions[i])))
    winner = replies.find_where(reply => reply.status() == 200) else panic("both were refused")
    expect is_conflict(replies[1 - winner], "wrong_status")

    shown = ann.get("/proposals/{id}")
    expect shown.body == replies[winner].body and shown.int_at("decisions.size") == earlier.size + 1
    expect used_bytes() == if winner == 0 { 60 } else { 0 }
  })
}

// An empty object that's long enough to send slowly.
const padded_body = `{                          }`

test "an approval that's still arriving when the table changes hands isn't saved" {
  with_board((ann, bo) => {
    id = proposed(bo, ["a"], 60)
    (approval, _) = tasks.all(
      () => ann.with_slow_body(4s).post("/proposals/{id}/approve", padded_body),
      () => {
        wait(2s)
        admin().patch("/tables/people", `{"owner":"bo"}`)
      },
    )

    expect approval.status() == 403 and used_bytes() == 0
  })
}

test "an approval that's still arriving when its token is revoked isn't saved" {
  with_board((ann, bo) => {
    id = proposed(bo, ["a"], 60)
    (approval, _) = tasks.all(
      () => ann.with_slow_body(4s).post("/proposals/{id}/approve", padded_body),
      () => {
        wait(2s)
        admin().delete("/developers/ann/token")
      },
    )

    // The server library turns it away before it reaches the route, and tells it to try again.
    expect approval.status() == 503 and used_bytes() == 0
    expect act(ann, id, "approve").status() == 401
  })
}

test "an approval that signs in while its token's revocation is being saved isn't saved" {
  with_board((ann, bo) => {
    id = proposed(bo, ["a"], 60)
    scenarios.set_disk_fault(:slow(2s))
    (_, approval) = tasks.all(
      () => admin().delete("/developers/ann/token"),
      () => {
        wait(1s)
        act(ann, id, "approve")
      },
    )

    expect approval.status() == 401 and approval.text_at("error") == "token_revoked"
    expect used_bytes() == 0
  })
}

// ## Canceling

test "canceling an approved index gives back its space, and ends its cover" {
  with_board((ann, bo) => {
    id = proposed(bo, ["city"], 80)
    expect is_conflict(act(ann, id, "cancel"), "wrong_status")
    succeeds_in(ann, id, ["approve", "cancel"])
    expect used_bytes() == 0 and is_conflict(act(ann, id, "done"), "wrong_status")
    expect is_conflict(act(ann, built(ann, ["city"], 100), "cancel"), "wrong_status")
  })
}

// ## Finding proposals

test "proposals are listed oldest first, by table and by status" {
  with_board((ann, bo) => {
    expect register_table(admin(), "orders", "bo", 100).status() == 201
    (first, second) = (built(ann, ["a"], 1), proposed(bo, ["b"], 1))
    other = propose(bo, ["a"], 1, table: "orders").text_at("id")

    expect listed_ids("/proposals") == [first, second, other]
    expect listed_ids("/proposals?table=people") == [first, second]
    expect listed_ids("/proposals?status=pending") == [second, other]
    expect listed_ids("/proposals?table=people&status=pending") == [second]
    expect listed_ids("/proposals?from={bo.get("/proposals?limit=2").text_at("next")}") == [other]
    expect bo.get("/proposals?status=lost").status() == 400
    expect bo.get("/proposals?table=lost").status() == 404
  })
}

test "a page has 50 items unless it asks for 1 to 200, and a query name is given once" {
  with_board(budget_bytes: 1_000, (_, bo) => {
    ids = List.filled_by(51, at => proposed(bo, ["c{at}"], 1))
    expect listed_ids("/proposals") == ids[..50]
    expect listed_ids("/proposals?from={bo.get("/proposals").text_at("next")}") == [ids[50]]

    for path in ["/proposals?limit=200", "/proposals?limit=200&table=&status="] {
      expect listed_ids(path) == ids and bo.get(path).json_at("next") == "null"
    }

    for query in [
      "limit=0", "limit=201", "limit=x", "limit=1&limit=2", "status=pending&status=done",
    ] {
      expect bo.get("/proposals?{query}").status() == 400
    }
  })
}

test "following `next` reaches each item of a list once, in order" {
  with_board((_, bo) => {
    _ = developer("cy")
    for name in ["orders", "visits"] {
      expect register_table(admin(), name, "bo", 1).status() == 201
    }

    for column in ["a", "b", "c"] { _ = proposed(bo, [column], 1) }

    for path in ["/developers", "/tables", "/tables/people/indexes", "/proposals"] {
      whole = admin().get(path)
      var from = ""
      for at in 0..3 {
        page = admin().get("{path}?limit=1&from={from}")
        expect page.json_at("items") == "[{whole.json_at("items.{at}")}]"
        if at < 2 { from = page.text_at("next") } else { expect page.json_at("next") == "null" }
      }
    }
  })
}
