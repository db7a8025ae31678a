// These tests run the real server on a simulated network, disk and clock.
import json
import tasks
import server/scenarios { anonymous, count_writes_containing, kill, start, wait }
import ./scenes/helpers {
  act, admin, after_approval, built, developer, finish_at, ids_named, is_conflict, is_covered_by,
  is_error, is_over_budget, listed_ids, makes_redundant, old_indexes, propose, propose_drop,
  proposed, register_developer, register_table, set_budget, ShownOldIndex, sizes, standings,
  succeeds_in, used_bytes, with_board, with_server, with_token,
}

with scenarios

// ## Developers

test "only the administrator registers developers" {
  with_server(() => {
    ann = developer("ann")
    expect register_developer(ann, "bo").status() == 403
    expect register_developer(anonymous(), "bo").status() == 401
    expect register_developer(with_token("eve", "a-token-that-nobody-issued"), "bo").status() == 401
  })
}

test "the server won't start without an administrator's token of 16 bytes" {
  (given, problem) = each<(List<Text>, Str)>(
    ([], "is required"),
    (["ADMIN_TOKEN=fifteen-letters"], "must have at least 16 bytes"),
  )
  scenarios.run(main, autostart: false, settings: given, () => {
    ended = scenarios.run_command("")
    expect ended.exit_code == 2 and ended.stderr.contains(problem)
  })
}

test "the administrator's token can have spaces inside it" {
  token = "correct horse battery staple"
  scenarios.run(main, settings: ["ADMIN_TOKEN={token}"], () => {
    expect with_token("admin", token).get("/developers").status() == 200
  })
}

test "a developer's name is well formed, and stays taken after a crash" {
  with_server(() => {
    for name in ["", "ADMIN_TOKEN", "key:ann", "a/b", "..", "a".repeat(129)] {
      expect register_developer(admin(), name).status() == 400
    }

    expect register_developer(admin(), "ann@example.com").status() == 201
    kill()
    start([])
    expect is_conflict(register_developer(admin(), "ann@example.com"), "name_taken")
  })
}

test "a token is never written to the disk" {
  with_server(() => {
    reply = register_developer(admin().with_header("idempotency-key", "k"), "annabel")
    expect count_writes_containing("annabel") > 0
    expect count_writes_containing(reply.text_at("token")) == 0
  })
}

test "a repeated registration doesn't show its token again, and its key registers nobody else" {
  with_server(() => {
    client = admin().with_header("idempotency-key", "k")
    first = register_developer(client, "cy")
    expect first.status() == 201
    token = first.text_at("token")

    repeat = register_developer(client, "cy")
    expect is_conflict(repeat, "already_done") and not repeat.contains(token)
    expect is_conflict(register_developer(client, "di"), "key_reused")
    expect with_token("cy", token).get("/tables").status() == 200
    expect admin().get("/developers").json_at("items") == `[{"name":"cy","has_token":true}]`
  })
}

test "a token stops working once it's replaced or revoked" {
  with_server(() => {
    // A developer gets 403 from this route, and a stranger gets 401.
    ann = developer("ann")
    expect ann.get("/developers").status() == 403

    new_ann = with_token("ann", admin().post("/developers/ann/token", "").text_at("token"))
    expect ann.get("/developers").status() == 401
    expect new_ann.get("/developers").status() == 403

    expect admin().delete("/developers/ann/token").status() == 204
    expect new_ann.get("/developers").status() == 401
    expect admin().get("/developers").json_at("items") == `[{"name":"ann","has_token":false}]`
    expect admin().post("/developers/bo/token", "").status() == 404
  })
}

test "developers are listed in pages, by name" {
  with_server(() => {
    for name in ["cy", "ann", "bo"] { _ = developer(name) }
    first = admin().get("/developers?limit=2")
    expect first.int_at("items.size") == 2 and first.text_at("items.0.name") == "ann"

    second = admin().get("/developers?limit=2&from={first.text_at("next")}")
    expect second.body == `{"items":[{"name":"cy","has_token":true}],"next":null}`
  })
}

// ## Tables

test "a table is registered once, with a real owner and a budget that's in range" {
  with_board((ann, bo) => {
    expect register_table(ann, "orders", "ann", 100).status() == 403
    expect is_conflict(register_table(admin(), "people", "bo", 5), "name_taken")
    expect register_table(admin(), "orders", "cy", 100).text_at("field") == "owner"
    for budget in [-1, 1_000_000_000_000_001] {
      expect register_table(admin(), "orders", "ann", budget).text_at("field") == "budget_bytes"
    }

    people = `{"name":"people","owner":"ann","budget_bytes":100,"used_bytes":0}`
    expect bo.get("/tables/people").body == people
    expect bo.get("/tables").json_at("items") == "[{people}]"
    expect bo.get("/tables/orders").status() == 404
    expect anonymous().get("/tables").status() == 401
  })
}

test "only the administrator changes an owner or a budget" {
  with_board((ann, _) => {
    expect ann.patch("/tables/people", `{"budget_bytes":500}`).status() == 403
    expect admin().patch("/tables/people", `{"owner":"cy"}`).status() == 400
    expect admin().patch("/tables/people", `{"used_bytes":1}`).status() == 400
    expect admin().patch("/tables/orders", `{"owner":"bo"}`).status() == 404

    expect admin().patch("/tables/people", `{"budget_bytes":500}`).text_at("owner") == "ann"
    expect admin().patch("/tables/people", `{"owner":"bo"}`).int_at("budget_bytes") == 500
    expect ann.get("/tables/people").text_at("owner") == "bo"
  })
}

test "a change of terms may be empty, and one that's refused changes neither term" {
  with_board(budget_bytes: 1_000, (ann, bo) => {
    _ = built(ann, ["a"], 100)
    expect admin().patch("/tables/people", `{}`).status() == 200
    expect admin().patch("/tables/people", `{"owner":null}`).status() == 400

    refusal = admin().patch("/tables/people", `{"owner":"bo","budget_bytes":99}`)
    expect is_error(refusal, 409, "budget_below_use", "The table already uses 100 bytes.")
    expect bo.get("/tables/people").body
      == `{"name":"people","owner":"ann","budget_bytes":1000,"used_bytes":100}`
  })
}

test "a missing table or proposal is refused in the same words by reads and writes" {
  with_board((ann, _) => {
    for refusal in [
      ann.get("/tables/nope"),
      ann.get("/tables/nope/indexes"),
      ann.get("/proposals?table=nope"),
      admin().patch("/tables/nope", `{}`),
      propose(ann, ["a"], 1, table: "nope"),
    ] {
      expect is_error(refusal, 404, "not_found", "There is no such table.")
    }

    for refusal in [ann.get("/proposals/nope"), act(ann, "nope", "approve")] {
      expect is_error(refusal, 404, "not_found", "There is no such proposal.")
    }
  })
}

// ## Proposing an index

test "a proposal is saved as it was written, and anyone who is signed in can read it" {
  with_board((ann, bo) => {
    id = proposed(bo, ["lastName", "city"], 500)
    shown = ann.get("/proposals/{id}")
    expect shown.json_at("columns") == `["lastName","city"]` and shown.int_at("size_bytes") == 500
    expect shown.text_at("status") == "pending" and shown.text_at("proposer") == "bo"
    expect ann.get("/tables/people").int_at("used_bytes") == 0
    expect anonymous().get("/proposals/{id}").status() == 401
    expect ann.get("/proposals/other").status() == 404
  })
}

test "a proposal needs a developer, a table, columns and a size" {
  with_board((_, bo) => {
    expect propose(admin(), ["city"], 1).status() == 403
    expect propose(bo, ["city"], 1, table: "orders").status() == 404
    expect propose(bo, [], 1).text_at("field") == "columns"
    expect propose(bo, ["city", "CITY"], 1).text_at("field") == "columns"
    expect propose(bo, ["city "], 1).text_at("field") == "columns[0]"
    for size in [-1, 0, 1_000_000_000_000_001] {
      expect propose(bo, ["city"], size).text_at("field") == "size_bytes"
    }
  })
}

test "a quota's refusal says which it was, and a covered proposal still gets its cover" {
  set_time_limit(120s)
  with_board((ann, bo) => {
    first = proposed(bo, ["first"], 1)
    for number in 1..100 { _ = proposed(bo, ["c{number}"], 1) }
    expect is_conflict(propose(bo, ["extra"], 1), "too_many_pending")

    for team in 1..10 {
      client = developer("developer{team}")
      for number in 0..100 { _ = proposed(client, ["c{team}_{number}"], 1) }
    }

    expect is_conflict(propose(ann, ["extra"], 1), "table_is_full")
    expect is_covered_by(propose(bo, ["first"], 1), first)
  })
}

// ## Deciding

test "the owner approves a proposal once, and later marks it done" {
  with_board((ann, bo) => {
    id = proposed(bo, ["surname", "city"], 60)
    expect is_conflict(act(ann, id, "done"), "wrong_status")
    expect act(ann, id, "approve").text_at("status") == "approved"
    expect used_bytes() == 60 and is_covered_by(propose(bo, ["surname"], 1), id)
    for action in ["approve", "reject"] { expect is_conflict(act(ann, id, action), "wrong_status") }

    done = act(ann, id, "done")
    expect done.text_at("status") == "done" and done.int_at("decisions.size") == 2
    expect done.text_at("decisions.0.status") == "approved"
      and done.text_at("decisions.0.by") == "ann"
    expect used_bytes() == 60 and is_covered_by(propose(bo, ["surname"], 1), id)
    expect act(ann, id, "done").text_at("message") == "The proposal is done."
    expect act(ann, "other", "approve").status() == 404
  })
}

test "a proposal shows when it was made, and when each decision was" {
  with_board((ann, bo) => {
    id = proposed(bo, ["city"], 60)
    for action in ["approve", "done"] {
      wait(1h)
      succeeds_in(ann, id, [action])
    }

    wait(1h)
    shown = bo.get("/proposals/{id}")
    expect shown.text_at("proposed_at").starts_with("2027-03-01T09:00:")
    expect shown.text_at("decisions.0.at").starts_with("2027-03-01T10:00:")
    expect shown.text_at("decisions.1.at").starts_with("2027-03-01T11:00:")
  })
}

test "only the table's present owner decides" {
  with_board((ann, bo) => {
    id = proposed(bo, ["city"], 60)
    for action in ["approve", "reject", "cancel", "done"] {
      expect act(bo, id, action).status() == 403 and act(admin(), id, action).status() == 403
    }

    expect admin().patch("/tables/people", `{"owner":"bo"}`).status() == 200
    expect act(ann, id, "approve").status() == 403
    succeeds_in(bo, id, ["approve"])
  })
}

test "approvals can fill a budget exactly, and no more" {
  with_board((ann, bo) => {
    succeeds_in(ann, proposed(bo, ["a"], 60), ["approve"])
    large = proposed(bo, ["b"], 41)
    expect is_over_budget(act(ann, large, "approve"), 41, 40)
    succeeds_in(ann, proposed(bo, ["c"], 40), ["approve"])

    // A budget can't go below what's in use. Raising it lets the refused proposal through.
    expect is_conflict(admin().patch("/tables/people", `{"budget_bytes":99}`), "budget_below_use")
    expect admin().patch("/tables/people", `{"budget_bytes":100}`).status() == 200
    expect admin().patch("/tables/people", `{"budget_bytes":141}`).status() == 200
    succeeds_in(ann, large, ["approve"])
    expect used_bytes() == 141
  })
}

test "of three approvals that arrive together, only those that fit succeed" {
  with_board((ann, bo) => {
    ids = ["a", "b", "c"].map(column => proposed(bo, [column], 40))
    replies = simulate(only: [], () => tasks.map_index(3, i => act(ann, ids[i], "approve")))
    expect replies.count(reply => reply.status() == 200) == 2
    expect replies.count(reply => is_conflict(reply, "over_budget")) == 1
    expect used_bytes() == 80
  })
}

test "an approval and a cut in the budget that arrive together can't both succeed" {
  with_board((ann, bo) => {
    id = proposed(bo, ["a"], 60)
    (approval, cut) = simulate(
      only: [],
      () => tasks.all(
        () => act(ann, id, "approve"),
        () => admin().patch("/tables/people", `{"budget_bytes":50}`),
      ),
    )

    expect (approval.status(), cut.status(), used_bytes()) is (200, 409, 60) | (409, 200, 0)
  })
}

test "of two decisions on one proposal that arrive together, one is recorded" {
  (earlier, actions) =
    each<(List<Text>, List<Text>)>(([], ["approve", "reject"]), (["approve"], ["done", "cancel"]))
  with_board((ann, bo) => {
    id = proposed(bo, ["a"], 60)
    for action in earlier { succeeds_in(ann, id, [action]) }
    replies = simulate(only: [], () => tasks.map_index(2, i => act(ann, id, actions[i])))
    winner = replies.find_where(reply => reply.status() == 200) else panic("both were refused")
    expect is_conflict(replies[1 - winner], "wrong_status")

    shown = ann.get("/proposals/{id}")
    expect shown.body == replies[winner].body and shown.int_at("decisions.size") == earlier.size + 1
    expect used_bytes() == if winner == 0 { 60 } else { 0 }
  })
}

// An empty object that's long enough to send slowly.
const padded_body = `{                          }`

test "an approval that's still arriving when the table changes hands isn't saved" {
  with_board((ann, bo) => {
    id = proposed(bo, ["a"], 60)
    (approval, _) = tasks.all(
      () => ann.with_slow_body(4s).post("/proposals/{id}/approve", padded_body),
      () => {
        wait(2s)
        admin().patch("/tables/people", `{"owner":"bo"}`)
      },
    )

    expect approval.status() == 403 and used_bytes() == 0
  })
}

test "an approval that's still arriving when its token is revoked isn't saved" {
  with_board((ann, bo) => {
    id = proposed(bo, ["a"], 60)
    (approval, _) = tasks.all(
      () => ann.with_slow_body(4s).post("/proposals/{id}/approve", padded_body),
      () => {
        wait(2s)
        admin().delete("/developers/ann/token")
      },
    )

    // The server library turns it away before it reaches the route, and tells it to try again.
    expect approval.status() == 503 and used_bytes() == 0
    expect act(ann, id, "approve").status() == 401
  })
}

test "an approval that signs in while its token's revocation is being saved isn't saved" {
  with_board((ann, bo) => {
    id = proposed(bo, ["a"], 60)
    scenarios.set_disk_fault(:slow(2s))
    (_, approval) = tasks.all(
      () => admin().delete("/developers/ann/token"),
      () => {
        wait(1s)
        act(ann, id, "approve")
      },
    )

    expect approval.status() == 401 and approval.text_at("error") == "token_revoked"
    expect used_bytes() == 0
  })
}

// ## Dropping an index

test "a drop ends cover when it's approved, and frees space when it's done" {
  with_board((ann, bo) => {
    wide = built(ann, ["surname", "city"], 80)
    drop = propose_drop(bo, wide).text_at("id")
    expect is_covered_by(propose(bo, ["surname"], 50), wide)
    expect act(bo, drop, "approve").status() == 403

    succeeds_in(ann, drop, ["approve"])
    expect bo.get("/tables/people/indexes").text_at("items.0.stage") == "drop_approved"
    narrow = proposed(bo, ["surname"], 50)
    expect is_conflict(act(ann, narrow, "approve"), "over_budget") and used_bytes() == 80

    succeeds_in(ann, drop, ["done"])
    expect used_bytes() == 0 and propose_drop(bo, wide).status() == 404
    succeeds_in(ann, narrow, ["approve"])
    expect bo.get("/tables/people/indexes").int_at("items.size") == 1
    expect bo.get("/proposals/{drop}").json_at("columns") == `["surname","city"]`
  })
}

test "a rejected drop leaves the index as it was" {
  with_board((ann, bo) => {
    index = built(ann, ["city"], 80)
    succeeds_in(ann, propose_drop(bo, index).text_at("id"), ["reject"])
    expect used_bytes() == 80 and is_covered_by(propose(bo, ["city"], 1), index)
    expect propose_drop(bo, index).status() == 201
  })
}

test "only a built index can be dropped, and by one proposal at a time" {
  with_board((ann, bo) => {
    index = proposed(bo, ["city"], 80)
    for action in ["approve", "done"] {
      expect is_conflict(propose_drop(bo, index), "not_droppable")
      succeeds_in(ann, index, [action])
    }

    expect propose_drop(admin(), index).status() == 403
    statuses = simulate(only: [], () => tasks.map_index(2, _ => propose_drop(bo, index).status()))
    expect statuses.sorted() == [201, 409]
  })
}

// ## Canceling

test "canceling an approved index gives back its space, and ends its cover" {
  with_board((ann, bo) => {
    id = proposed(bo, ["city"], 80)
    expect is_conflict(act(ann, id, "cancel"), "wrong_status")
    succeeds_in(ann, id, ["approve", "cancel"])
    expect used_bytes() == 0 and is_conflict(act(ann, id, "done"), "wrong_status")
    expect is_conflict(act(ann, built(ann, ["city"], 100), "cancel"), "wrong_status")
  })
}

test "canceling an approved drop keeps the index, which covers again" {
  with_board((ann, bo) => {
    index = built(ann, ["city"], 80)
    succeeds_in(ann, propose_drop(bo, index).text_at("id"), ["approve", "cancel"])
    expect used_bytes() == 80 and is_covered_by(propose(bo, ["city"], 1), index)
  })
}

// ## Finding proposals

test "proposals are listed oldest first, by table and by status" {
  with_board((ann, bo) => {
    expect register_table(admin(), "orders", "bo", 100).status() == 201
    (first, second) = (built(ann, ["a"], 1), proposed(bo, ["b"], 1))
    other = propose(bo, ["a"], 1, table: "orders").text_at("id")

    expect listed_ids("/proposals") == [first, second, other]
    expect listed_ids("/proposals?table=people") == [first, second]
    expect listed_ids("/proposals?status=pending") == [second, other]
    expect listed_ids("/proposals?table=people&status=pending") == [second]
    expect listed_ids("/proposals?from={bo.get("/proposals?limit=2").text_at("next")}") == [other]
    expect bo.get("/proposals?status=lost").status() == 400
    expect bo.get("/proposals?table=lost").status() == 404
  })
}

test "a page has 50 items unless it asks for 1 to 200, and a query name is given once" {
  with_board(budget_bytes: 1_000, (_, bo) => {
    ids = List.filled_by(51, at => proposed(bo, ["c{at}"], 1))
    expect listed_ids("/proposals") == ids[..50]
    expect listed_ids("/proposals?from={bo.get("/proposals").text_at("next")}") == [ids[50]]

    for path in ["/proposals?limit=200", "/proposals?limit=200&table=&status="] {
      expect listed_ids(path) == ids and bo.get(path).json_at("next") == "null"
    }

    for query in [
      "limit=0", "limit=201", "limit=x", "limit=1&limit=2", "status=pending&status=done",
    ] {
      expect bo.get("/proposals?{query}").status() == 400
    }
  })
}

test "following `next` reaches each item of a list once, in order" {
  with_board((_, bo) => {
    _ = developer("cy")
    for name in ["orders", "visits"] {
      expect register_table(admin(), name, "bo", 1).status() == 201
    }

    for column in ["a", "b", "c"] { _ = proposed(bo, [column], 1) }

    for path in ["/developers", "/tables", "/tables/people/indexes", "/proposals"] {
      whole = admin().get(path)
      var from = ""
      for at in 0..3 {
        page = admin().get("{path}?limit=1&from={from}")
        expect page.json_at("items") == "[{whole.json_at("items.{at}")}]"
        if at < 2 { from = page.text_at("next") } else { expect page.json_at("next") == "null" }
      }
    }
  })
}

// ## Replacing indexes

test "a wider index replaces a narrow one, and needs only its growth" {
  with_board(budget_bytes: 1_000, (ann, bo) => {
    narrow = built(ann, ["surname"], 600)
    reply = propose(bo, ["surname", "city"], 700, replaces: [narrow])
    expect reply.status() == 201 and reply.text_at("kind") == "replace"
    wide = reply.text_at("id")
    listed = [
      ShownOldIndex { id: narrow, columns: ["surname"], size_bytes: 600, covered_by_new: true },
    ]
    expect reply.json_at("replaces") == json.encode(listed) and used_bytes() == 600
    expect standings() == [(narrow, "drop_proposed", wide), (wide, "proposed", none)]

    expect act(bo, wide, "approve").status() == 403
    succeeds_in(ann, wide, ["approve"])
    expect used_bytes() == 700
      and standings() == [(narrow, "drop_approved", wide), (wide, "approved", none)]

    email = proposed(bo, ["email"], 400)
    expect is_conflict(act(ann, email, "approve"), "over_budget")

    succeeds_in(ann, wide, ["done"])
    expect standings() == [(wide, "built", none), (email, "proposed", none)]
    expect used_bytes() == 700 and old_indexes(wide) == listed
  })
}

test "the space that a replacement saves is freed only when it's done" {
  with_board(budget_bytes: 1_000, (ann, bo) => {
    (a, ab, _) = (built(ann, ["a"], 300), built(ann, ["a", "b"], 400), built(ann, ["c"], 200))
    id = proposed(bo, ["a", "b", "d"], 500, replaces: [ab, a])
    expect old_indexes(id).map(it => it.id) == [ab, a]

    succeeds_in(ann, id, ["approve"])
    other = proposed(bo, ["e"], 200)
    expect used_bytes() == 900 and is_conflict(act(ann, other, "approve"), "over_budget")

    succeeds_in(ann, id, ["done"])
    expect used_bytes() == 700
    succeeds_in(ann, other, ["approve"])
    expect used_bytes() == 900
  })
}

test "an index can be narrowed, and that can be finished or canceled on a full table" {
  with_board(budget_bytes: 1_000, (ann, bo) => {
    wide = built(ann, ["a", "b"], 800)
    expect is_covered_by(propose(bo, ["a"], 300), wide)
    reply = propose(bo, ["a"], 300, replaces: [wide])
    expect reply.status() == 201 and not reply.contains(`"covered_by"`)
    expect reply.json_at("replaces.0.covered_by_new") == "false"

    narrow = reply.text_at("id")
    refusal = propose(bo, ["a", "b"], 200)
    expect is_covered_by(refusal, wide) and refusal.text_at("covered_by.replaced_by") == narrow

    succeeds_in(ann, narrow, ["approve"])
    expect used_bytes() == 800
    succeeds_in(ann, proposed(bo, ["a", "b"], 200), ["approve"])
    expect used_bytes() == 1_000

    (action, left) = each(("done", 500), ("cancel", 1_000))
    succeeds_in(ann, narrow, [action])
    expect used_bytes() == left
  })
}

test "a replacement that's rejected, or canceled after a crash, leaves its old index built" {
  with_board(budget_bytes: 1_000, (ann, bo) => {
    a = built(ann, ["a"], 600)
    too_large = proposed(bo, ["a", "b"], 1_001, replaces: [a])
    expect is_over_budget(act(ann, too_large, "approve"), 401, 400)
    succeeds_in(ann, too_large, ["reject"])
    expect standings() == [(a, "built", none)]

    id = proposed(bo, ["a", "b"], 1_000, replaces: [a])
    succeeds_in(ann, id, ["approve"])
    expect used_bytes() == 1_000
    expect is_conflict(admin().patch("/tables/people", `{"budget_bytes":999}`), "budget_below_use")

    kill()
    start([])
    succeeds_in(ann, id, ["cancel"])
    expect standings() == [(a, "built", none)] and used_bytes() == 600
    expect not bo.get("/tables/people/indexes").contains("replaced_by")
  })
}

test "canceling a replacement can leave two equal indexes, which both use the budget" {
  with_board(budget_bytes: 1_000, (ann, bo) => {
    first = built(ann, ["a"], 100)
    id = after_approval(ann, proposed(bo, ["b"], 150, replaces: [first]))
    second = built(ann, ["a"], 200)
    expect used_bytes() == 350

    succeeds_in(ann, id, ["cancel"])
    expect listed_ids("/tables/people/indexes") == [first, second]
    expect sizes() == "built 100, built 200" and used_bytes() == 300
  })
}

test "a proposal replaces up to 16 different built indexes of its table, and holds them" {
  with_board(budget_bytes: 1_000, (ann, bo) => {
    (a, b) = (built(ann, ["a"], 100), proposed(bo, ["b"], 100))
    expect register_table(admin(), "orders", "ann", 100).status() == 201
    elsewhere = propose(bo, ["a"], 1, table: "orders").text_at("id")
    expect propose(bo, ["a", "c"], 100, replaces: [elsewhere]).status() == 404
    succeeds_in(ann, elsewhere, ["approve", "done"])

    for (status, ids) in List<(Int, List<Text>)>() + [
      (400, [a, a]),
      (400, [a, b, a]),
      (400, List.filled_by(17, at => "{at}")),
      (404, List.filled_by(16, at => "{at}")),
      (404, ["unknown", b]),
      (404, [elsewhere]),
      (404, [""]),
      (404, ["x".repeat(60_000)]),
    ] {
      expect propose(bo, ["a", "c"], 100, replaces: ids).status() == status
    }

    expect is_conflict(propose(bo, ["a", "c"], 100, replaces: [b, "unknown"]), "not_droppable")
    expect is_conflict(propose(bo, ["a", "c"], 100, replaces: [a, b]), "not_droppable")
    expect standings()[0] == (a, "built", none)

    // The caller and the table come before that.
    expect propose(admin(), ["a", "c"], 100, replaces: [b]).status() == 403
    expect propose(bo, ["a", "c"], 100, replaces: [b], table: "lost").text_at("message")
      == "There is no such table."

    id = proposed(bo, ["a", "c"], 100, replaces: [a])
    if each(false, true) { succeeds_in(ann, id, ["approve"]) }
    expect is_conflict(propose_drop(bo, a), "not_droppable")
    expect is_conflict(propose(bo, ["a", "c"], 100, replaces: [a]), "not_droppable")
  })
}

test "a refused replacement gives the id that decided the answer, and no other" {
  with_board(budget_bytes: 1_000, (ann, bo) => {
    (a, b) = (built(ann, ["a"], 100), built(ann, ["b"], 100))
    drop = propose_drop(bo, b).text_at("id")
    client = bo.with_header("idempotency-key", "k")

    busy = propose(client, ["c"], 100, replaces: [a, b])
    expect is_conflict(busy, "not_droppable") and ids_named(busy, [a, b, drop]) == [b]

    missing = propose(client, ["c"], 100, replaces: [a, "nope", b])
    expect missing.status() == 404 and missing.text_at("error") == "not_found"
    expect ids_named(missing, [a, "nope", b]) == ["nope"]
    expect sizes() == "built 100, drop_proposed 100"

    for odd in [`"\`, "two\nlines", "名".repeat(20_000)] {
      expect ids_named(propose(client, ["c"], 100, replaces: [odd]), [odd]) == [odd]
    }

    // None of those refusals has used up the idempotency key.
    expect propose(client, ["c"], 100, replaces: [a]).status() == 201
  })
}

test "a drop and a replacement each have their own words for a busy or a missing index" {
  with_board(budget_bytes: 1_000, (ann, bo) => {
    a = built(ann, ["a"], 100)
    expect propose_drop(bo, a).status() == 201

    not_dropped =
      "Only an index at the stage built can be dropped, and this one is at drop_proposed."
    expect is_error(propose_drop(bo, a), 409, "not_droppable", not_dropped)
    not_replaced = "Only an index at the stage built can be replaced, and {a} is at drop_proposed."
    expect is_error(propose(bo, ["b"], 100, replaces: [a]), 409, "not_droppable", not_replaced)

    expect is_error(propose_drop(bo, "nope"), 404, "not_found", "There is no such index.")
    missing = propose(bo, ["b"], 100, replaces: ["nope"])
    expect is_error(missing, 404, "not_found", "This table has no index with the id nope.")
  })
}

test "any index that a replacement leaves out can cover it" {
  with_board(budget_bytes: 1_000, (ann, bo) => {
    (a, ab) = (built(ann, ["a"], 100), built(ann, ["a", "b"], 200))
    expect is_covered_by(propose(bo, ["A"], 50, replaces: [a]), ab)
    id = proposed(bo, ["A"], 50, replaces: [a, ab])
    expect old_indexes(id).map(it => it.covered_by_new) == [true, false]

    ac = proposed(bo, ["a", "c"], 100)
    expect bo.get("/proposals/{id}").text_at("covered_by.id") == ac
    expect is_covered_by(act(ann, id, "approve"), ac)

    succeeds_in(ann, ac, ["reject"])
    succeeds_in(ann, id, ["approve"])
    expect used_bytes() == 300
    succeeds_in(ann, id, ["done"])
    expect used_bytes() == 50
  })
}

test "a replacement doesn't list its old index as redundant, and an empty one is ordinary" {
  with_board(budget_bytes: 1_000, (ann, bo) => {
    (a, ab, _) = (built(ann, ["a"], 100), built(ann, ["a", "b"], 100), built(ann, ["b"], 100))
    succeeds_in(ann, proposed(bo, ["a", "b", "c"], 100), ["reject"])
    expect makes_redundant(propose(bo, ["a", "b", "c"], 100, replaces: [a])) == [ab]

    ordinary = propose(bo, ["z"], 100, replaces: [])
    expect ordinary.text_at("kind") == "create" and not ordinary.contains("replaces")
    expect makes_redundant(ordinary) == []
  })
}

test "of a drop and two replacements of one index that arrive together, one is accepted" {
  with_board((ann, bo) => {
    index = built(ann, ["a"], 10)
    replies = simulate(only: [], () => tasks.map_index(3, i => if i == 0 {
      propose_drop(bo, index)
    } else {
      propose(bo, ["a", "c{i}"], 10, replaces: [index])
    }))

    expect replies.count(reply => reply.status() == 201) == 1
    expect replies.count(reply => is_conflict(reply, "not_droppable")) == 2
  })
}

test "of two replacements whose approvals arrive together, only the one that fits succeeds" {
  with_board(budget_bytes: 1_000, (ann, bo) => {
    olds = [built(ann, ["a"], 300), built(ann, ["b"], 300)]
    ids = [
      proposed(bo, ["a", "x"], 600, replaces: [olds[0]]),
      proposed(bo, ["b", "x"], 600, replaces: [olds[1]]),
    ]
    replies = simulate(only: [], () => tasks.map_index(2, i => act(ann, ids[i], "approve")))
    loser = replies.find_where(reply => is_conflict(reply, "over_budget")) else panic("both fit")
    expect replies[1 - loser].status() == 200 and used_bytes() == 900
    expect bo.get("/proposals/{ids[loser]}").text_at("status") == "pending"
    expect standings()[loser] == (olds[loser], "drop_proposed", ids[loser])
  })
}

// ## Real sizes

test "a real size that's under the estimate is shown, and frees the difference" {
  with_board(budget_bytes: 1_000, (ann, bo) => {
    id = after_approval(ann, proposed(bo, ["surname", "city"], 700))
    done = finish_at(ann, id, 450)
    expect done.status() == 200 and done.text_at("status") == "done"
    expect done.int_at("size_bytes") == 700 and done.int_at("actual_bytes") == 450
    expect sizes() == "built 450" and used_bytes() == 450

    refusal = propose(bo, ["surname"], 100)
    expect is_covered_by(refusal, id) and refusal.int_at("covered_by.size_bytes") == 450
    _ = after_approval(ann, proposed(bo, ["email"], 400))
    expect used_bytes() == 850
  })
}

test "a real size that's over the estimate outlasts a kill, and is what a drop frees" {
  with_board(budget_bytes: 1_000, (ann, bo) => {
    (a, _) =
      (after_approval(ann, proposed(bo, ["a"], 200)), after_approval(ann, proposed(bo, ["b"], 100)))
    expect finish_at(ann, a, 350).status() == 200 and used_bytes() == 450
    kill()
    start([])
    expect sizes() == "built 350, approved 100"

    drop = propose_drop(bo, a)
    expect drop.int_at("size_bytes") == 350 and not drop.contains("actual_bytes")
    succeeds_in(ann, drop.text_at("id"), ["approve", "done"])
    expect used_bytes() == 100

    shown = bo.get("/proposals/{a}")
    expect shown.int_at("size_bytes") == 200 and shown.int_at("actual_bytes") == 350
  })
}

test "a replacement takes a real size, and a later one counts it in the old total" {
  with_board(budget_bytes: 1_000, (ann, bo) => {
    ab = after_approval(ann, proposed(bo, ["a", "b"], 400, replaces: [built(ann, ["a"], 600)]))
    expect used_bytes() == 600
    expect finish_at(ann, ab, 550).status() == 200
    expect standings() == [(ab, "built", none)]
    expect sizes() == "built 550" and used_bytes() == 550

    abc = proposed(bo, ["a", "b", "c"], 700, replaces: [ab])
    expect old_indexes(abc).map(it => it.size_bytes) == [550]
    succeeds_in(ann, abc, ["approve"])
    expect used_bytes() == 700
    succeeds_in(ann, abc, ["cancel"])
    expect sizes() == "built 550" and used_bytes() == 550
  })
}

test "without a real size, an index keeps its estimate and its proposal shows none" {
  with_board(budget_bytes: 1_000, (ann, bo) => {
    ids = ["a", "b", "c"].map(column => after_approval(ann, proposed(bo, [column], 100)))
    for at, body in ["", `{}`, `{"actual_bytes":100}`] {
      expect act(ann, ids[at], "done", body).status() == 200
    }

    expect sizes() == "built 100, built 100, built 100" and used_bytes() == 300
    listed = bo.get("/proposals")
    for at, id in ids {
      shown = bo.get("/proposals/{id}")
      expect shown.contains("actual_bytes") == (at == 2)
      expect listed.json_at("items.{at}") == shown.body
    }
  })
}

test "a real size is a whole number in range, which the owner gives once it's approved" {
  with_board(budget_bytes: 1_000, (ann, bo) => {
    id = proposed(bo, ["a"], 100)
    expect is_conflict(finish_at(ann, id, 50), "wrong_status")
    succeeds_in(ann, id, ["approve"])
    for value in ["0", "-1", "1.5", `"50"`, "null", "true", "[50]", "1000000000000001", "1e99"] {
      expect act(ann, id, "done", "\{\"actual_bytes\":{value}}").status() == 400
    }

    for body in [
      `{"size_bytes": 50}`,
      `{"actual_bytes":50,"size_bytes":50}`,
      `{"actual_bytes":50,"actual_bytes":60}`,
      "[]",
      "[50]",
      "null",
      "50",
      `""`,
      " ",
      `{`,
      "actual_bytes=50",
    ] {
      expect act(ann, id, "done", body).status() == 400
    }

    expect finish_at(bo, id, 50).status() == 403
    expect ann.get("/proposals/{id}").text_at("status") == "approved" and used_bytes() == 100

    expect finish_at(ann, id, 50).status() == 200
    expect is_conflict(finish_at(ann, id, 60), "wrong_status")
    expect sizes() == "built 50" and ann.get("/proposals/{id}").int_at("actual_bytes") == 50
  })
}

test "a drop takes no real size, which is checked after the owner and the status" {
  with_board(budget_bytes: 1_000, (ann, bo) => {
    drop = propose_drop(bo, built(ann, ["a"], 300)).text_at("id")
    expect is_conflict(finish_at(ann, drop, 300), "wrong_status")
    succeeds_in(ann, drop, ["approve"])
    expect finish_at(bo, drop, 300).status() == 403 and finish_at(ann, drop, 300).status() == 400
    expect sizes() == "drop_approved 300" and used_bytes() == 300

    expect act(ann, drop, "done", each("", `{}`)).status() == 200 and used_bytes() == 0
  })
}

test "a real size that doesn't fit is refused, and can be sent again once there's room" {
  with_board(budget_bytes: 1_000, (ann, bo) => {
    (a, b) =
      (after_approval(ann, proposed(bo, ["a"], 200)), after_approval(ann, proposed(bo, ["b"], 700)))
    before = bo.get("/proposals/{a}").body
    expect is_over_budget(finish_at(ann, a, 301), 101, 100)
    expect is_conflict(finish_at(ann, a, 1_000_000_000_000_000), "over_budget")
    expect bo.get("/proposals/{a}").body == before
    expect sizes() == "approved 200, approved 700" and used_bytes() == 900

    expect finish_at(ann, b, 699).status() == 200 and finish_at(ann, a, 301).status() == 200
    expect sizes() == "built 301, built 699" and used_bytes() == 1_000
  })
}

test "a real size, an index or a replacement that doesn't fit is told what it would add" {
  with_board(budget_bytes: 1_000, (ann, bo) => {
    (z, a) = (built(ann, ["z"], 300), after_approval(ann, proposed(bo, ["a"], 600)))
    expect is_over_budget(finish_at(ann, a, 701), 101, 100)
    expect is_over_budget(act(ann, proposed(bo, ["b"], 250), "approve"), 250, 100)
    expect is_over_budget(
      act(ann, proposed(bo, ["z", "y"], 450, replaces: [z]), "approve"),
      150,
      100,
    )
    expect used_bytes() == 900
    expect finish_at(ann, a, 700).status() == 200 and used_bytes() == 1_000
  })
}

type SmallSize = Int where 1 <= it <= 1_000

// This doesn't work the figures out. It raises the budget, and sees what the same step then adds.
test "over_budget gives what the refused step goes on to add, and the room that there was" (
  old_bytes: SmallSize?,
  estimate: SmallSize?,
  free_bytes: u8,
  excess: SmallSize,
) {
  with_board(budget_bytes: 10_000, (ann, bo) => {
    olds = if old_bytes is some(size) { [built(ann, ["a"], size)] } else { List<Text>() }

    // With an estimate, it's the real size that's too large.
    too_large = max(old_bytes else 0, estimate else 0) + Int(free_bytes) + excess
    id = proposed(bo, ["b"], estimate else too_large, replaces: olds)
    if estimate is not none { succeeds_in(ann, id, ["approve"]) }
    (action, body) = if estimate is none {
      ("approve", "")
    } else {
      ("done", json.object().put("actual_bytes", too_large).finish())
    }

    before = used_bytes()
    set_budget(before + Int(free_bytes))
    refusal = act(ann, id, action, body)

    set_budget(10_000)
    expect act(ann, id, action, body).status() == 200
    expect is_over_budget(refusal, used_bytes() - before, free_bytes)
  })
}

test "on a full table, a replacement can be built in its old index's space, and no more" {
  with_board(budget_bytes: 1_000, (ann, bo) => {
    id = after_approval(ann, proposed(bo, ["a", "b"], 400, replaces: [built(ann, ["a"], 600)]))
    _ = built(ann, ["c"], 400)
    expect is_conflict(finish_at(ann, id, 601), "over_budget")
    expect sizes() == "drop_approved 600, approved 400, built 400" and used_bytes() == 1_000

    (action, body, left, left_bytes) = each(
      ("done", `{"actual_bytes":600}`, "built 600, built 400", 1_000),
      ("done", "", "built 400, built 400", 800),
      ("cancel", "", "built 600, built 400", 1_000),
    )
    expect act(ann, id, action, body).status() == 200
    expect sizes() == left and used_bytes() == left_bytes
  })
}

test "of two real sizes and an approval that arrive together, only one gets the last space" {
  with_board((ann, bo) => {
    ids = ["a", "b", "c"].map(column => proposed(bo, [column], 30))
    for id in ids[..2] { succeeds_in(ann, id, ["approve"]) }
    replies = simulate(only: [], () => tasks.map_index(3, i => if i < 2 {
      finish_at(ann, ids[i], 60)
    } else {
      act(ann, ids[i], "approve")
    }))

    winner = replies.find_where(reply => reply.status() == 200) else panic("all were refused")
    expect replies.count(reply => is_conflict(reply, "over_budget")) == 2 and used_bytes() == 90
    expect (winner, sizes()[..]) is (0, "built 60, approved 30, proposed 30")
      | (1, "approved 30, built 60, proposed 30")
      | (2, "approved 30, approved 30, approved 30")
  })
}

test "of two real sizes for one index that arrive together, one is recorded" {
  with_board((ann, bo) => {
    (id, given) = (after_approval(ann, proposed(bo, ["a"], 50)), [40, 60])
    replies = simulate(only: [], () => tasks.map_index(2, i => finish_at(ann, id, given[i])))
    winner = replies.find_where(reply => reply.status() == 200) else panic("both were refused")
    expect is_conflict(replies[1 - winner], "wrong_status")
    expect bo.get("/proposals/{id}").int_at("actual_bytes") == given[winner]
    expect sizes() == "built {given[winner]}" and used_bytes() == given[winner]
  })
}
