// Dropping an index.
import tasks
import server/scenarios
import ./helpers {
  act, admin, built, is_conflict, is_covered_by, propose, propose_drop, proposed, succeeds_in,
  used_bytes, with_board,
}

with scenarios

test "a drop ends cover when it's approved, and frees space when it's done" {
  with_board((ann, bo) => {
    wide = built(ann, ["surname", "city"], 80)
    drop = propose_drop(bo, wide).text_at("id")
    expect is_covered_by(propose(bo, ["surname"], 50), wide)
    expect act(bo, drop, "approve").status() == 403

    succeeds_in(ann, drop, ["approve"])
    expect bo.get("/tables/people/indexes").text_at("items.0.stage") == "drop_approved"
    narrow = proposed(bo, ["surname"], 50)
    expect is_conflict(act(ann, narrow, "approve"), "over_budget") and used_bytes() == 80

    succeeds_in(ann, drop, ["done"])
    expect used_bytes() == 0 and propose_drop(bo, wide).status() == 404
    succeeds_in(ann, narrow, ["approve"])
    expect bo.get("/tables/people/indexes").int_at("items.size") == 1
    expect bo.get("/proposals/{drop}").json_at("columns") == `["surname","city"]`
  })
}

test "a rejected drop leaves the index as it was" {
  with_board((ann, bo) => {
    index = built(ann, ["city"], 80)
    succeeds_in(ann, propose_drop(bo, index).text_at("id"), ["reject"])
    expect used_bytes() == 80 and is_covered_by(propose(bo, ["city"], 1), index)
    expect propose_drop(bo, index).status() == 201
  })
}

test "only a built index can be dropped, and by one proposal at a time" {
  with_board((ann, bo) => {
    index = proposed(bo, ["city"], 80)
    for action in ["approve", "done"] {
      expect is_conflict(propose_drop(bo, index), "not_droppable")
      succeeds_in(ann, index, [action])
    }

    expect propose_drop(admin(), index).status() == 403
    statuses = simulate(only: [], () => tasks.map_index(2, _ => propose_drop(bo, index).status()))
    expect statuses.sorted() == [201, 409]
  })
}

test "canceling an approved drop keeps the index, which covers again" {
  with_board((ann, bo) => {
    index = built(ann, ["city"], 80)
    succeeds_in(ann, propose_drop(bo, index).text_at("id"), ["approve", "cancel"])
    expect used_bytes() == 80 and is_covered_by(propose(bo, ["city"], 1), index)
  })
}
