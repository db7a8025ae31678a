// The real size that an owner may give as they mark a proposal done.
import tasks
import server/scenarios { kill, start }
import ./helpers {
  act, after_approval, built, finish_at, is_conflict, is_covered_by, old_indexes, propose,
  propose_drop, proposed, sizes, standings, succeeds_in, used_bytes, with_board,
}

with scenarios

test "a real size that's under the estimate is shown, and frees the difference" {
  with_board(budget_bytes: 1_000, (ann, bo) => {
    id = after_approval(ann, proposed(bo, ["surname", "city"], 700))
    done = finish_at(ann, id, 450)
    expect done.status() == 200 and done.text_at("status") == "done"
    expect done.int_at("size_bytes") == 700 and done.int_at("actual_bytes") == 450
    expect sizes() == "built 450" and used_bytes() == 450

    refusal = propose(bo, ["surname"], 100)
    expect is_covered_by(refusal, id) and refusal.int_at("covered_by.size_bytes") == 450
    _ = after_approval(ann, proposed(bo, ["email"], 400))
    expect used_bytes() == 850
  })
}

test "a real size that's over the estimate outlasts a kill, and is what a drop frees" {
  with_board(budget_bytes: 1_000, (ann, bo) => {
    (a, _) =
      (after_approval(ann, proposed(bo, ["a"], 200)), after_approval(ann, proposed(bo, ["b"], 100)))
    expect finish_at(ann, a, 350).status() == 200 and used_bytes() == 450
    kill()
    start([])
    expect sizes() == "built 350, approved 100"

    drop = propose_drop(bo, a)
    expect drop.int_at("size_bytes") == 350 and not drop.contains("actual_bytes")
    succeeds_in(ann, drop.text_at("id"), ["approve", "done"])
    expect used_bytes() == 100

    shown = bo.get("/proposals/{a}")
    expect shown.int_at("size_bytes") == 200 and shown.int_at("actual_bytes") == 350
  })
}

test "a replacement takes a real size, and a later one counts it in the old total" {
  with_board(budget_bytes: 1_000, (ann, bo) => {
    ab = after_approval(ann, proposed(bo, ["a", "b"], 400, replaces: [built(ann, ["a"], 600)]))
    expect used_bytes() == 600
    expect finish_at(ann, ab, 550).status() == 200
    expect standings() == [(ab, "built", none)]
    expect sizes() == "built 550" and used_bytes() == 550

    abc = proposed(bo, ["a", "b", "c"], 700, replaces: [ab])
    expect old_indexes(abc).map(it => it.size_bytes) == [550]
    succeeds_in(ann, abc, ["approve"])
    expect used_bytes() == 700
    succeeds_in(ann, abc, ["cancel"])
    expect sizes() == "built 550" and used_bytes() == 550
  })
}

test "without a real size, an index keeps its estimate and its proposal shows none" {
  with_board(budget_bytes: 1_000, (ann, bo) => {
    ids = ["a", "b", "c"].map(column => after_approval(ann, proposed(bo, [column], 100)))
    for at, body in ["", `{}`, `{"actual_bytes":100}`] {
      expect act(ann, ids[at], "done", body).status() == 200
    }

    expect sizes() == "built 100, built 100, built 100" and used_bytes() == 300
    listed = bo.get("/proposals")
    for at, id in ids {
      shown = bo.get("/proposals/{id}")
      expect shown.contains("actual_bytes") == (at == 2)
      expect listed.json_at("items.{at}") == shown.body
    }
  })
}

test "a real size is a whole number in range, which the owner gives once it's approved" {
  with_board(budget_bytes: 1_000, (ann, bo) => {
    id = proposed(bo, ["a"], 100)
    expect is_conflict(finish_at(ann, id, 50), "wrong_status")
    succeeds_in(ann, id, ["approve"])
    for value in ["0", "-1", "1.5", `"50"`, "null", "true", "[50]", "1000000000000001", "1e99"] {
      expect act(ann, id, "done", "\{\"actual_bytes\":{value}}").status() == 400
    }

    for body in [
      `{"size_bytes": 50}`,
      `{"actual_bytes":50,"size_bytes":50}`,
      `{"actual_bytes":50,"actual_bytes":60}`,
      "[]",
      "[50]",
      "null",
      "50",
      `""`,
      " ",
      `{`,
      "actual_bytes=50",
    ] {
      expect act(ann, id, "done", body).status() == 400
    }

    expect finish_at(bo, id, 50).status() == 403
    expect ann.get("/proposals/{id}").text_at("status") == "approved" and used_bytes() == 100

    expect finish_at(ann, id, 50).status() == 200
    expect is_conflict(finish_at(ann, id, 60), "wrong_status")
    expect sizes() == "built 50" and ann.get("/proposals/{id}").int_at("actual_bytes") == 50
  })
}

test "a drop takes no real size, which is checked after the owner and the status" {
  with_board(budget_bytes: 1_000, (ann, bo) => {
    drop = propose_drop(bo, built(ann, ["a"], 300)).text_at("id")
    expect is_conflict(finish_at(ann, drop, 300), "wrong_status")
    succeeds_in(ann, drop, ["approve"])
    expect finish_at(bo, drop, 300).status() == 403 and finish_at(ann, drop, 300).status() == 400
    expect sizes() == "drop_approved 300" and used_bytes() == 300

    expect act(ann, drop, "done", each("", `{}`)).status() == 200 and used_bytes() == 0
  })
}

test "of two real sizes for one index that arrive together, one is recorded" {
  with_board((ann, bo) => {
    (id, given) = (after_approval(ann, proposed(bo, ["a"], 50)), [40, 60])
    replies = simulate(only: [], () => tasks.map_index(2, i => finish_at(ann, id, given[i])))
    winner = replies.find_where(reply => reply.status() == 200) else panic("both were refused")
    expect is_conflict(replies[1 - winner], "wrong_status")
    expect bo.get("/proposals/{id}").int_at("actual_bytes") == given[winner]
    expect sizes() == "built {given[winner]}" and used_bytes() == given[winner]
  })
}
