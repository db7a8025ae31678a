// What's saved when the server crashes, the power fails or the disk does.
import tasks
import server/scenarios
import ./helpers {
  act, admin, after_approval, approve_once, built, finish_at, indexes, is_conflict, listed_ids,
  propose, propose_drop, proposed, sizes, succeeds_in, used_bytes, with_board,
}

with scenarios

// This runs many times, with a crash, a power loss or a disk fault at each write in turn.
test "whatever fails, an acknowledged approval is kept and the budget holds" {
  with_board((ann, bo) => {
    ids = ["a", "b", "c"].map(column => proposed(bo, [column], 40))
    replies = simulate(() => tasks.map_index(3, i => approve_once(ann, ids[i])))

    approved = listed_ids("/proposals?status=approved")
    expect approved.size <= 2 and used_bytes() == 40 * approved.size
    for i, reply in replies {
      if reply.end is :status(200) { expect approved.has(ids[i]) }
    }

    // A client that got no reply tries again with the same key.
    expect ids.map(id => approve_once(ann, id).status()).sorted() == [200, 200, 409]
    expect used_bytes() == 80
  })
}

test "whatever fails, a revocation that was acknowledged is kept" {
  with_board((ann, _) => {
    reply = simulate(() => admin().delete("/developers/ann/token"))
    has_token = admin().get("/developers").json_at("items.0.has_token") == "true"
    if reply.end is :status(204) { expect not has_token }
    expect ann.get("/tables").status() == if has_token { 200 } else { 401 }
  })
}

test "whatever fails, a proposal and its index are saved together, and once" {
  with_board((_, bo) => {
    client = bo.with_header("idempotency-key", "k")
    reply = simulate(() => propose(client, ["city"], 10))
    saved = listed_ids("/proposals")
    expect listed_ids("/tables/people/indexes") == saved
    if reply.end is :status(201) { expect saved == [reply.text_at("id")] }

    // Trying again mustn't be refused as covered by the first try.
    id = proposed(client, ["city"], 10)
    expect listed_ids("/proposals") == [id] and saved.all(it => it == id)
  })
}

test "whatever fails, a drop is done, its index removed and its space freed together" {
  with_board((ann, bo) => {
    index = built(ann, ["city"], 80)
    drop = propose_drop(bo, index).text_at("id")
    succeeds_in(ann, drop, ["approve"])
    reply = simulate(() => act(ann, drop, "done"))

    status = ann.get("/proposals/{drop}").text_at("status")
    if reply.end is :status(200) { expect status == "done" }
    expect (status[..], listed_ids("/tables/people/indexes").size, used_bytes()) is ("done", 0, 0)
      | ("approved", 1, 80)
  })
}

test "whatever fails, a replacement takes each step for all of its indexes or for none" {
  action = each("propose", "approve", "reject", "done", "cancel")
  with_board((ann, bo) => {
    olds = [built(ann, ["a"], 30), built(ann, ["b"], 30)]
    id = if action == "propose" { "" } else { proposed(bo, ["a", "b"], 80, replaces: olds) }
    if action is "done" | "cancel" { succeeds_in(ann, id, ["approve"]) }
    before = admin().get("/proposals").body

    reply = simulate(() => if action == "propose" {
      propose(bo, ["a", "b"], 80, replaces: olds)
    } else {
      act(ann, id, action)
    })

    after = admin().get("/proposals")
    if reply.end is :status(200 | 201) { expect after.body != before }
    status = if after.int_at("items.size") == 2 {
      "unsaved"
    } else {
      after.text_at("items.2.status")
    }

    stages = indexes().map(it => "{it.stage}{if olds.has(it.id) { "" } else { " new" }}").join(", ")
    expect (status[..], stages[..], used_bytes()) is (
      "unsaved" | "rejected" | "canceled",
      "built, built",
      60,
    )
      | ("pending", "drop_proposed, drop_proposed, proposed new", 60)
      | ("approved", "drop_approved, drop_approved, approved new", 80)
      | ("done", "built new", 80)
  })
}

test "whatever fails, a real size is saved in its proposal, index and table together, and once" {
  with_board((ann, bo) => {
    id = after_approval(ann, proposed(bo, ["a", "b"], 60, replaces: [built(ann, ["a"], 30)]))
    client = ann.with_header("idempotency-key", "k")
    reply = simulate(() => finish_at(client, id, 45))

    is_saved = bo.get("/proposals/{id}").contains("actual_bytes")
    if reply.end is :status(200) { expect is_saved }
    expect (is_saved, sizes()[..], used_bytes()) is (true, "built 45", 45)
      | (false, "drop_approved 30, approved 60", 60)

    // A client that got no reply tries again with the same key, which no other size can use.
    expect finish_at(client, id, 45).int_at("actual_bytes") == 45
    expect is_conflict(finish_at(client, id, 50), "key_reused")
    expect sizes() == "built 45" and used_bytes() == 45
  })
}
