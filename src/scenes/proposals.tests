// Making a proposal, and deciding it.
import tasks
import server/scenarios { anonymous, wait }
import ./helpers {
  act, admin, built, developer, is_conflict, is_covered_by, propose, proposed, succeeds_in,
  used_bytes, with_board,
}

with scenarios

// ## Proposing

test "a proposal is saved as it was written, and anyone who is signed in can read it" {
  with_board((ann, bo) => {
    id = proposed(bo, ["lastName", "city"], 500)
    shown = ann.get("/proposals/{id}")
    expect shown.json_at("columns") == `["lastName","city"]` and shown.int_at("size_bytes") == 500
    expect shown.text_at("status") == "pending" and shown.text_at("proposer") == "bo"
    expect ann.get("/tables/people").int_at("used_bytes") == 0
    expect anonymous().get("/proposals/{id}").status() == 401
    expect ann.get("/proposals/other").status() == 404
  })
}

test "a proposal needs a developer, a table, columns and a size" {
  with_board((_, bo) => {
    expect propose(admin(), ["city"], 1).status() == 403
    expect propose(bo, ["city"], 1, table: "orders").status() == 404
    expect propose(bo, [], 1).text_at("field") == "columns"
    expect propose(bo, ["city", "CITY"], 1).text_at("field") == "columns"
    expect propose(bo, ["city "], 1).text_at("field") == "columns[0]"
    for size in [-1, 0, 1_000_000_000_000_001] {
      expect propose(bo, ["city"], size).text_at("field") == "size_bytes"
    }
  })
}

test "a quota's refusal says which it was, and a covered proposal still gets its cover" {
  set_time_limit(120s)
  with_board((ann, bo) => {
    first = proposed(bo, ["first"], 1)
    for number in 1..100 { _ = proposed(bo, ["c{number}"], 1) }
    expect is_conflict(propose(bo, ["extra"], 1), "too_many_pending")

    for team in 1..10 {
      client = developer("developer{team}")
      for number in 0..100 { _ = proposed(client, ["c{team}_{number}"], 1) }
    }

    expect is_conflict(propose(ann, ["extra"], 1), "table_is_full")
    expect is_covered_by(propose(bo, ["first"], 1), first)
  })
}

// ## Deciding

test "the owner approves a proposal once, and later marks it done" {
  with_board((ann, bo) => {
    id = proposed(bo, ["surname", "city"], 60)
    expect is_conflict(act(ann, id, "done"), "wrong_status")
    expect act(ann, id, "approve").text_at("status") == "approved"
    expect used_bytes() == 60 and is_covered_by(propose(bo, ["surname"], 1), id)
    for action in ["approve", "reject"] { expect is_conflict(act(ann, id, action), "wrong_status") }

    done = act(ann, id, "done")
    expect done.text_at("status") == "done" and done.int_at("decisions.size") == 2
    expect done.text_at("decisions.0.status") == "approved"
      and done.text_at("decisions.0.by") == "ann"
    expect used_bytes() == 60 and is_covered_by(propose(bo, ["surname"], 1), id)
    expect act(ann, id, "done").text_at("message") == "The proposal is done."
    expect act(ann, "other", "approve").status() == 404
  })
}

test "a proposal shows when it was made, and when each decision was" {
  with_board((ann, bo) => {
    id = proposed(bo, ["city"], 60)
    for action in ["approve", "done"] {
      wait(1h)
      succeeds_in(ann, id, [action])
    }

    wait(1h)
    shown = bo.get("/proposals/{id}")
    expect shown.text_at("proposed_at").starts_with("2027-03-01T09:00:")
    expect shown.text_at("decisions.0.at").starts_with("2027-03-01T10:00:")
    expect shown.text_at("decisions.1.at").starts_with("2027-03-01T11:00:")
  })
}

test "only the table's present owner decides" {
  with_board((ann, bo) => {
    id = proposed(bo, ["city"], 60)
    for action in ["approve", "reject", "cancel", "done"] {
      expect act(bo, id, action).status() == 403 and act(admin(), id, action).status() == 403
    }

    expect admin().patch("/tables/people", `{"owner":"bo"}`).status() == 200
    expect act(ann, id, "approve").status() == 403
    succeeds_in(bo, id, ["approve"])
  })
}

test "canceling an approved index gives back its space, and ends its cover" {
  with_board((ann, bo) => {
    id = proposed(bo, ["city"], 80)
    expect is_conflict(act(ann, id, "cancel"), "wrong_status")
    succeeds_in(ann, id, ["approve", "cancel"])
    expect used_bytes() == 0 and is_conflict(act(ann, id, "done"), "wrong_status")
    expect is_conflict(act(ann, built(ann, ["city"], 100), "cancel"), "wrong_status")
  })
}

// ## Requests that arrive together

test "of two decisions on one proposal that arrive together, one is recorded" {
  (earlier, actions) =
    each<(List<Text>, List<Text>)>(([], ["approve", "reject"]), (["approve"], ["done", "cancel"]))
  with_board((ann, bo) => {
    id = proposed(bo, ["a"], 60)
    for action in earlier { succeeds_in(ann, id, [action]) }
    replies = simulate(only: [], () => tasks.map_index(2, i => act(ann, id, actions[i])))
    winner = replies.find_where(reply => reply.status() == 200) else panic("both were refused")
    expect is_conflict(replies[1 - winner], "wrong_status")

    shown = ann.get("/proposals/{id}")
    expect shown.body == replies[winner].body and shown.int_at("decisions.size") == earlier.size + 1
    expect used_bytes() == if winner == 0 { 60 } else { 0 }
  })
}

// An empty object that's long enough to send slowly.
const padded_body = `{                          }`

test "an approval that's still arriving when the table changes hands isn't saved" {
  with_board((ann, bo) => {
    id = proposed(bo, ["a"], 60)
    (approval, _) = tasks.all(
      () => ann.with_slow_body(4s).post("/proposals/{id}/approve", padded_body),
      () => {
        wait(2s)
        admin().patch("/tables/people", `{"owner":"bo"}`)
      },
    )

    expect approval.status() == 403 and used_bytes() == 0
  })
}

test "an approval that's still arriving when its token is revoked isn't saved" {
  with_board((ann, bo) => {
    id = proposed(bo, ["a"], 60)
    (approval, _) = tasks.all(
      () => ann.with_slow_body(4s).post("/proposals/{id}/approve", padded_body),
      () => {
        wait(2s)
        admin().delete("/developers/ann/token")
      },
    )

    // The server library turns it away before it reaches the route, and tells it to try again.
    expect approval.status() == 503 and used_bytes() == 0
    expect act(ann, id, "approve").status() == 401
  })
}

test "an approval that signs in while its token's revocation is being saved isn't saved" {
  with_board((ann, bo) => {
    id = proposed(bo, ["a"], 60)
    scenarios.set_disk_fault(:slow(2s))
    (_, approval) = tasks.all(
      () => admin().delete("/developers/ann/token"),
      () => {
        wait(1s)
        act(ann, id, "approve")
      },
    )

    expect approval.status() == 401 and approval.text_at("error") == "token_revoked"
    expect used_bytes() == 0
  })
}
