// Swapping old indexes for a new one in a single proposal.
import json
import tasks
import server/scenarios { kill, start }
import ./helpers {
  act, admin, after_approval, built, ids_named, is_conflict, is_covered_by, is_error,
  is_over_budget, listed_ids, makes_redundant, old_indexes, propose, propose_drop, proposed,
  register_table, ShownOldIndex, sizes, standings, succeeds_in, used_bytes, with_board,
}

with scenarios

test "a wider index replaces a narrow one, and needs only its growth" {
  with_board(budget_bytes: 1_000, (ann, bo) => {
    narrow = built(ann, ["surname"], 600)
    reply = propose(bo, ["surname", "city"], 700, replaces: [narrow])
    expect reply.status() == 201 and reply.text_at("kind") == "replace"
    wide = reply.text_at("id")
    listed = [
      ShownOldIndex { id: narrow, columns: ["surname"], size_bytes: 600, covered_by_new: true },
    ]
    expect reply.json_at("replaces") == json.encode(listed) and used_bytes() == 600
    expect standings() == [(narrow, "drop_proposed", wide), (wide, "proposed", none)]

    expect act(bo, wide, "approve").status() == 403
    succeeds_in(ann, wide, ["approve"])
    expect used_bytes() == 700
      and standings() == [(narrow, "drop_approved", wide), (wide, "approved", none)]

    email = proposed(bo, ["email"], 400)
    expect is_conflict(act(ann, email, "approve"), "over_budget")

    succeeds_in(ann, wide, ["done"])
    expect standings() == [(wide, "built", none), (email, "proposed", none)]
    expect used_bytes() == 700 and old_indexes(wide) == listed
  })
}

test "the space that a replacement saves is freed only when it's done" {
  with_board(budget_bytes: 1_000, (ann, bo) => {
    (a, ab, _) = (built(ann, ["a"], 300), built(ann, ["a", "b"], 400), built(ann, ["c"], 200))
    id = proposed(bo, ["a", "b", "d"], 500, replaces: [ab, a])
    expect old_indexes(id).map(it => it.id) == [ab, a]

    succeeds_in(ann, id, ["approve"])
    other = proposed(bo, ["e"], 200)
    expect used_bytes() == 900 and is_conflict(act(ann, other, "approve"), "over_budget")

    succeeds_in(ann, id, ["done"])
    expect used_bytes() == 700
    succeeds_in(ann, other, ["approve"])
    expect used_bytes() == 900
  })
}

test "an index can be narrowed, and that can be finished or canceled on a full table" {
  with_board(budget_bytes: 1_000, (ann, bo) => {
    wide = built(ann, ["a", "b"], 800)
    expect is_covered_by(propose(bo, ["a"], 300), wide)
    reply = propose(bo, ["a"], 300, replaces: [wide])
    expect reply.status() == 201 and not reply.contains(`"covered_by"`)
    expect reply.json_at("replaces.0.covered_by_new") == "false"

    narrow = reply.text_at("id")
    refusal = propose(bo, ["a", "b"], 200)
    expect is_covered_by(refusal, wide) and refusal.text_at("covered_by.replaced_by") == narrow

    succeeds_in(ann, narrow, ["approve"])
    expect used_bytes() == 800
    succeeds_in(ann, proposed(bo, ["a", "b"], 200), ["approve"])
    expect used_bytes() == 1_000

    (action, left) = each(("done", 500), ("cancel", 1_000))
    succeeds_in(ann, narrow, [action])
    expect used_bytes() == left
  })
}

test "a replacement that's rejected, or canceled after a crash, leaves its old index built" {
  with_board(budget_bytes: 1_000, (ann, bo) => {
    a = built(ann, ["a"], 600)
    too_large = proposed(bo, ["a", "b"], 1_001, replaces: [a])
    expect is_over_budget(act(ann, too_large, "approve"), 401, 400)
    succeeds_in(ann, too_large, ["reject"])
    expect standings() == [(a, "built", none)]

    id = proposed(bo, ["a", "b"], 1_000, replaces: [a])
    succeeds_in(ann, id, ["approve"])
    expect used_bytes() == 1_000
    expect is_conflict(admin().patch("/tables/people", `{"budget_bytes":999}`), "budget_below_use")

    kill()
    start([])
    succeeds_in(ann, id, ["cancel"])
    expect standings() == [(a, "built", none)] and used_bytes() == 600
    expect not bo.get("/tables/people/indexes").contains("replaced_by")
  })
}

test "canceling a replacement can leave two equal indexes, which both use the budget" {
  with_board(budget_bytes: 1_000, (ann, bo) => {
    first = built(ann, ["a"], 100)
    id = after_approval(ann, proposed(bo, ["b"], 150, replaces: [first]))
    second = built(ann, ["a"], 200)
    expect used_bytes() == 350

    succeeds_in(ann, id, ["cancel"])
    expect listed_ids("/tables/people/indexes") == [first, second]
    expect sizes() == "built 100, built 200" and used_bytes() == 300
  })
}

test "a proposal replaces up to 16 different built indexes of its table, and holds them" {
  with_board(budget_bytes: 1_000, (ann, bo) => {
    (a, b) = (built(ann, ["a"], 100), proposed(bo, ["b"], 100))
    expect register_table(admin(), "orders", "ann", 100).status() == 201
    elsewhere = propose(bo, ["a"], 1, table: "orders").text_at("id")
    expect propose(bo, ["a", "c"], 100, replaces: [elsewhere]).status() == 404
    succeeds_in(ann, elsewhere, ["approve", "done"])

    for (status, ids) in List<(Int, List<Text>)>() + [
      (400, [a, a]),
      (400, [a, b, a]),
      (400, List.filled_by(17, at => "{at}")),
      (404, List.filled_by(16, at => "{at}")),
      (404, ["unknown", b]),
      (404, [elsewhere]),
      (404, [""]),
      (404, ["x".repeat(60_000)]),
    ] {
      expect propose(bo, ["a", "c"], 100, replaces: ids).status() == status
    }

    expect is_conflict(propose(bo, ["a", "c"], 100, replaces: [b, "unknown"]), "not_droppable")
    expect is_conflict(propose(bo, ["a", "c"], 100, replaces: [a, b]), "not_droppable")
    expect standings()[0] == (a, "built", none)

    // The caller and the table come before that.
    expect propose(admin(), ["a", "c"], 100, replaces: [b]).status() == 403
    expect propose(bo, ["a", "c"], 100, replaces: [b], table: "lost").text_at("message")
      == "There is no such table."

    id = proposed(bo, ["a", "c"], 100, replaces: [a])
    if each(false, true) { succeeds_in(ann, id, ["approve"]) }
    expect is_conflict(propose_drop(bo, a), "not_droppable")
    expect is_conflict(propose(bo, ["a", "c"], 100, replaces: [a]), "not_droppable")
  })
}

test "a refused replacement gives the id that decided the answer, and no other" {
  with_board(budget_bytes: 1_000, (ann, bo) => {
    (a, b) = (built(ann, ["a"], 100), built(ann, ["b"], 100))
    drop = propose_drop(bo, b).text_at("id")
    client = bo.with_header("idempotency-key", "k")

    busy = propose(client, ["c"], 100, replaces: [a, b])
    expect is_conflict(busy, "not_droppable") and ids_named(busy, [a, b, drop]) == [b]

    missing = propose(client, ["c"], 100, replaces: [a, "nope", b])
    expect missing.status() == 404 and missing.text_at("error") == "not_found"
    expect ids_named(missing, [a, "nope", b]) == ["nope"]
    expect sizes() == "built 100, drop_proposed 100"

    for odd in [`"\`, "two\nlines", "名".repeat(20_000)] {
      expect ids_named(propose(client, ["c"], 100, replaces: [odd]), [odd]) == [odd]
    }

    // None of those refusals has used up the idempotency key.
    expect propose(client, ["c"], 100, replaces: [a]).status() == 201
  })
}

test "a drop and a replacement each have their own words for a busy or a missing index" {
  with_board(budget_bytes: 1_000, (ann, bo) => {
    a = built(ann, ["a"], 100)
    expect propose_drop(bo, a).status() == 201

    not_dropped =
      "Only an index at the stage built can be dropped, and this one is at drop_proposed."
    expect is_error(propose_drop(bo, a), 409, "not_droppable", not_dropped)
    not_replaced = "Only an index at the stage built can be replaced, and {a} is at drop_proposed."
    expect is_error(propose(bo, ["b"], 100, replaces: [a]), 409, "not_droppable", not_replaced)

    expect is_error(propose_drop(bo, "nope"), 404, "not_found", "There is no such index.")
    missing = propose(bo, ["b"], 100, replaces: ["nope"])
    expect is_error(missing, 404, "not_found", "This table has no index with the id nope.")
  })
}

test "any index that a replacement leaves out can cover it" {
  with_board(budget_bytes: 1_000, (ann, bo) => {
    (a, ab) = (built(ann, ["a"], 100), built(ann, ["a", "b"], 200))
    expect is_covered_by(propose(bo, ["A"], 50, replaces: [a]), ab)
    id = proposed(bo, ["A"], 50, replaces: [a, ab])
    expect old_indexes(id).map(it => it.covered_by_new) == [true, false]

    ac = proposed(bo, ["a", "c"], 100)
    expect bo.get("/proposals/{id}").text_at("covered_by.id") == ac
    expect is_covered_by(act(ann, id, "approve"), ac)

    succeeds_in(ann, ac, ["reject"])
    succeeds_in(ann, id, ["approve"])
    expect used_bytes() == 300
    succeeds_in(ann, id, ["done"])
    expect used_bytes() == 50
  })
}

test "a replacement doesn't list its old index as redundant, and an empty one is ordinary" {
  with_board(budget_bytes: 1_000, (ann, bo) => {
    (a, ab, _) = (built(ann, ["a"], 100), built(ann, ["a", "b"], 100), built(ann, ["b"], 100))
    succeeds_in(ann, proposed(bo, ["a", "b", "c"], 100), ["reject"])
    expect makes_redundant(propose(bo, ["a", "b", "c"], 100, replaces: [a])) == [ab]

    ordinary = propose(bo, ["z"], 100, replaces: [])
    expect ordinary.text_at("kind") == "create" and not ordinary.contains("replaces")
    expect makes_redundant(ordinary) == []
  })
}

test "of a drop and two replacements of one index that arrive together, one is accepted" {
  with_board((ann, bo) => {
    index = built(ann, ["a"], 10)
    replies = simulate(only: [], () => tasks.map_index(3, i => if i == 0 {
      propose_drop(bo, index)
    } else {
      propose(bo, ["a", "c{i}"], 10, replaces: [index])
    }))

    expect replies.count(reply => reply.status() == 201) == 1
    expect replies.count(reply => is_conflict(reply, "not_droppable")) == 2
  })
}
