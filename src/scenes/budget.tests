// That no step takes a table over its budget.
import json
import tasks
import server/scenarios
import ./helpers {
  act, admin, after_approval, built, finish_at, is_conflict, is_over_budget, proposed, set_budget,
  sizes, standings, succeeds_in, used_bytes, with_board,
}

with scenarios

// ## What fits

test "approvals can fill a budget exactly, and no more" {
  with_board((ann, bo) => {
    succeeds_in(ann, proposed(bo, ["a"], 60), ["approve"])
    large = proposed(bo, ["b"], 41)
    expect is_over_budget(act(ann, large, "approve"), 41, 40)
    succeeds_in(ann, proposed(bo, ["c"], 40), ["approve"])

    // A budget can't go below what's in use. Raising it lets the refused proposal through.
    expect is_conflict(admin().patch("/tables/people", `{"budget_bytes":99}`), "budget_below_use")
    expect admin().patch("/tables/people", `{"budget_bytes":100}`).status() == 200
    expect admin().patch("/tables/people", `{"budget_bytes":141}`).status() == 200
    succeeds_in(ann, large, ["approve"])
    expect used_bytes() == 141
  })
}

test "a real size that doesn't fit is refused, and can be sent again once there's room" {
  with_board(budget_bytes: 1_000, (ann, bo) => {
    (a, b) =
      (after_approval(ann, proposed(bo, ["a"], 200)), after_approval(ann, proposed(bo, ["b"], 700)))
    before = bo.get("/proposals/{a}").body
    expect is_over_budget(finish_at(ann, a, 301), 101, 100)
    expect is_conflict(finish_at(ann, a, 1_000_000_000_000_000), "over_budget")
    expect bo.get("/proposals/{a}").body == before
    expect sizes() == "approved 200, approved 700" and used_bytes() == 900

    expect finish_at(ann, b, 699).status() == 200 and finish_at(ann, a, 301).status() == 200
    expect sizes() == "built 301, built 699" and used_bytes() == 1_000
  })
}

test "on a full table, a replacement can be built in its old index's space, and no more" {
  with_board(budget_bytes: 1_000, (ann, bo) => {
    id = after_approval(ann, proposed(bo, ["a", "b"], 400, replaces: [built(ann, ["a"], 600)]))
    _ = built(ann, ["c"], 400)
    expect is_conflict(finish_at(ann, id, 601), "over_budget")
    expect sizes() == "drop_approved 600, approved 400, built 400" and used_bytes() == 1_000

    (action, body, left, left_bytes) = each(
      ("done", `{"actual_bytes":600}`, "built 600, built 400", 1_000),
      ("done", "", "built 400, built 400", 800),
      ("cancel", "", "built 600, built 400", 1_000),
    )
    expect act(ann, id, action, body).status() == 200
    expect sizes() == left and used_bytes() == left_bytes
  })
}

// ## What `over_budget` says

test "a real size, an index or a replacement that doesn't fit is told what it would add" {
  with_board(budget_bytes: 1_000, (ann, bo) => {
    (z, a) = (built(ann, ["z"], 300), after_approval(ann, proposed(bo, ["a"], 600)))
    expect is_over_budget(finish_at(ann, a, 701), 101, 100)
    expect is_over_budget(act(ann, proposed(bo, ["b"], 250), "approve"), 250, 100)
    expect is_over_budget(
      act(ann, proposed(bo, ["z", "y"], 450, replaces: [z]), "approve"),
      150,
      100,
    )
    expect used_bytes() == 900
    expect finish_at(ann, a, 700).status() == 200 and used_bytes() == 1_000
  })
}

type SmallSize = Int where 1 <= it <= 1_000

// This doesn't work the figures out. It raises the budget, and sees what the same step then adds.
test "over_budget gives what the refused step goes on to add, and the room that there was" (
  old_bytes: SmallSize?,
  estimate: SmallSize?,
  free_bytes: u8,
  excess: SmallSize,
) {
  with_board(budget_bytes: 10_000, (ann, bo) => {
    olds = if old_bytes is some(size) { [built(ann, ["a"], size)] } else { List<Text>() }

    // With an estimate, it's the real size that's too large.
    too_large = max(old_bytes else 0, estimate else 0) + Int(free_bytes) + excess
    id = proposed(bo, ["b"], estimate else too_large, replaces: olds)
    if estimate is not none { succeeds_in(ann, id, ["approve"]) }
    (action, body) = if estimate is none {
      ("approve", "")
    } else {
      ("done", json.object().put("actual_bytes", too_large).finish())
    }

    before = used_bytes()
    set_budget(before + Int(free_bytes))
    refusal = act(ann, id, action, body)

    set_budget(10_000)
    expect act(ann, id, action, body).status() == 200
    expect is_over_budget(refusal, used_bytes() - before, free_bytes)
  })
}

// ## Requests that arrive together

test "of three approvals that arrive together, only those that fit succeed" {
  with_board((ann, bo) => {
    ids = ["a", "b", "c"].map(column => proposed(bo, [column], 40))
    replies = simulate(only: [], () => tasks.map_index(3, i => act(ann, ids[i], "approve")))
    expect replies.count(reply => reply.status() == 200) == 2
    expect replies.count(reply => is_conflict(reply, "over_budget")) == 1
    expect used_bytes() == 80
  })
}

test "an approval and a cut in the budget that arrive together can't both succeed" {
  with_board((ann, bo) => {
    id = proposed(bo, ["a"], 60)
    (approval, cut) = simulate(
      only: [],
      () => tasks.all(
        () => act(ann, id, "approve"),
        () => admin().patch("/tables/people", `{"budget_bytes":50}`),
      ),
    )

    expect (approval.status(), cut.status(), used_bytes()) is (200, 409, 60) | (409, 200, 0)
  })
}

test "of two replacements whose approvals arrive together, only the one that fits succeeds" {
  with_board(budget_bytes: 1_000, (ann, bo) => {
    olds = [built(ann, ["a"], 300), built(ann, ["b"], 300)]
    ids = [
      proposed(bo, ["a", "x"], 600, replaces: [olds[0]]),
      proposed(bo, ["b", "x"], 600, replaces: [olds[1]]),
    ]
    replies = simulate(only: [], () => tasks.map_index(2, i => act(ann, ids[i], "approve")))
    loser = replies.find_where(reply => is_conflict(reply, "over_budget")) else panic("both fit")
    expect replies[1 - loser].status() == 200 and used_bytes() == 900
    expect bo.get("/proposals/{ids[loser]}").text_at("status") == "pending"
    expect standings()[loser] == (olds[loser], "drop_proposed", ids[loser])
  })
}

test "of two real sizes and an approval that arrive together, only one gets the last space" {
  with_board((ann, bo) => {
    ids = ["a", "b", "c"].map(column => proposed(bo, [column], 30))
    for id in ids[..2] { succeeds_in(ann, id, ["approve"]) }
    replies = simulate(only: [], () => tasks.map_index(3, i => if i < 2 {
      finish_at(ann, ids[i], 60)
    } else {
      act(ann, ids[i], "approve")
    }))

    winner = replies.find_where(reply => reply.status() == 200) else panic("all were refused")
    expect replies.count(reply => is_conflict(reply, "over_budget")) == 2 and used_bytes() == 90
    expect (winner, sizes()[..]) is (0, "built 60, approved 30, proposed 30")
      | (1, "approved 30, built 60, proposed 30")
      | (2, "approved 30, approved 30, approved 30")
  })
}
