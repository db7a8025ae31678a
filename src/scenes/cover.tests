// When one index covers another.
import json
import tasks
import server/scenarios { TestClient, kill, start }
import ./helpers {
  act, admin, approve_once, built, is_conflict, is_covered_by, makes_redundant, propose,
  propose_drop, proposed, register_table, sizes, succeeds_in, used_bytes, with_board,
}

with scenarios

// ## Cover when an index is proposed

test "surname and city covers surname on the same table, and the refusal names it" {
  with_board((ann, bo) => {
    _ = proposed(bo, ["age"], 10)
    wide = proposed(bo, ["surname", "city"], 10)
    refusal = propose(ann, ["Surname"], 10)
    expect is_covered_by(refusal, wide)
    expect refusal.text_at("message")
      == "Index {wide}, on (surname, city), already covers these columns."
    expect is_covered_by(propose(ann, ["surname", "city"], 10), wide)

    expect propose(ann, ["city"], 10).status() == 201
    expect propose(ann, ["city", "surname"], 10).status() == 201
    expect propose(ann, ["surname", "city", "age"], 10).status() == 201
    expect register_table(admin(), "people2", "ann", 100).status() == 201
    expect propose(ann, ["surname"], 10, table: "people2").status() == 201
  })
}

test "an invisible character doesn't get a covered index past the board" {
  with_board((_, bo) => {
    _ = proposed(bo, ["city"], 10)

    // These are format controls, and symbols, letters and a mark that are drawn as nothing.
    for hidden in "\u{fff9}\u{13430}\u{2800}\u{fffc}\u{1d159}\u{13441}\u{13442}\u{16fe4}".chars {
      for name in ["city{hidden}", "ci{hidden}ty", "{hidden}"] {
        expect propose(bo, [name], 10).status() == 400
      }
    }
  })
}

test "a column that's copied from SQL doesn't get a covered index past the board" {
  with_board(budget_bytes: 1_000, (ann, bo) => {
    city = built(ann, ["city"], 100)
    refusals = [
      `"city"`,
      "`city`",
      "[city]",
      "city ASC",
      "city asc",
      "surname,city",
      "surname, city",
    ].map(name => propose(bo, [name], 100))
      + [propose(bo, ["surname", "[city]"], 100), propose(bo, ["[city]"], 100, replaces: [city])]

    for refusal in refusals {
      expect refusal.status() == 400
      expect refusal.text_at("message").contains("give each column's bare name separately")
    }

    expect sizes() == "built 100" and is_covered_by(propose(bo, ["CITY"], 100), city)
    for name in ["city DESC", "people.city", "first name", "lower(email)", "asc", "data_nasc"] {
      expect propose(bo, [name], 100).status() == 201
    }
  })
}

test "the refusal names the oldest cover, even if the clock went back before a restart" {
  with_board((_, bo) => {
    oldest = proposed(bo, ["surname", "town"], 10)
    kill()
    scenarios.move_clock(-48h)
    start([])
    for column in ["age", "city", "zone"] { _ = proposed(bo, ["surname", column], 10) }
    expect is_covered_by(propose(bo, ["surname"], 10), oldest)
  })
}

test "of two equal proposals that arrive together, one covers the other" {
  with_board((ann, bo) => {
    clients = [ann, bo]
    replies = simulate(only: [], () => tasks.map_index(2, i => propose(clients[i], ["city"], 10)))
    winner = replies.first_where(reply => reply.status() == 201) else panic("both were refused")
    expect replies.any(reply => is_covered_by(reply, winner.text_at("id")))
  })
}

test "a rejected proposal stops covering, and stays rejected" {
  with_board((ann, bo) => {
    wide = proposed(bo, ["surname", "city"], 60)
    expect act(ann, wide, "reject").text_at("status") == "rejected"
    expect is_conflict(act(ann, wide, "approve"), "wrong_status")
    expect propose(bo, ["surname"], 10).status() == 201 and used_bytes() == 0
  })
}

// ## Cover at approval

test "a pending proposal shows a wider one that came later, which its approval names too" {
  with_board((ann, bo) => {
    narrow = proposed(bo, ["surname"], 10)
    expect not ann.get("/proposals/{narrow}").contains("covered_by")

    wide = proposed(bo, ["surname", "city"], 10)
    expect ann.get("/proposals/{narrow}").text_at("covered_by.id") == wide
    expect act(ann, narrow, "approve").json_at("covered_by")
      == ann.get("/proposals/{narrow}").json_at("covered_by")
  })
}

fn narrow_and_wide(client: TestClient) -> (Text, Text) {
  (proposed(client, ["surname"], 300), proposed(client, ["surname", "city"], 500))
}

test "an index that a built one has come to cover isn't approved, and takes no space" {
  with_board(budget_bytes: 1_000, (ann, bo) => {
    (narrow, wide) = narrow_and_wide(bo)
    succeeds_in(ann, wide, ["approve", "done"])
    refusal = act(ann, narrow, "approve")
    expect is_covered_by(refusal, wide) and refusal.text_at("covered_by.stage") == "built"
    expect refusal.body == propose(bo, ["surname", "city"], 500).body

    shown = ann.get("/proposals/{narrow}")
    expect shown.text_at("status") == "pending" and shown.int_at("decisions.size") == 0
    expect used_bytes() == 500
    succeeds_in(ann, proposed(bo, ["email"], 400), ["approve"])
    expect used_bytes() == 900
  })
}

test "an owner who prefers the narrow index first rejects the wider proposal" {
  with_board(budget_bytes: 1_000, (ann, bo) => {
    (narrow, wide) = narrow_and_wide(bo)
    refusal = approve_once(ann, narrow)
    expect is_covered_by(refusal, wide) and refusal.text_at("covered_by.stage") == "proposed"

    // The refusal doesn't use up its idempotency key.
    succeeds_in(ann, wide, ["reject"])
    expect approve_once(ann, narrow).status() == 200 and used_bytes() == 300
  })
}

test "an exact copy is approved only while the original's drop is, which can still be canceled" {
  with_board(budget_bytes: 1_000, (ann, bo) => {
    original = proposed(bo, ["email"], 400)
    succeeds_in(ann, original, ["approve", "done"])
    first_drop = propose_drop(bo, original).text_at("id")
    succeeds_in(ann, first_drop, ["approve"])
    twin = proposed(bo, ["EMAIL"], 400)
    succeeds_in(ann, first_drop, ["cancel"])
    expect is_covered_by(act(ann, twin, "approve"), original)

    second_drop = propose_drop(bo, original).text_at("id")
    expect is_covered_by(act(ann, twin, "approve"), original)
    succeeds_in(ann, second_drop, ["approve"])
    succeeds_in(ann, twin, ["approve"])

    succeeds_in(ann, second_drop, ["cancel"])
    succeeds_in(ann, twin, ["done"])
    indexes = bo.get("/tables/people/indexes")
    for at in 0..2 { expect indexes.text_at("items.{at}.stage") == "built" }
    expect used_bytes() == 800
  })
}

test "an approval is refused for its caller, its status, the oldest cover and then the budget" {
  with_board(budget_bytes: 1_000, (ann, bo) => {
    narrow = proposed(bo, ["a"], 2_000)
    (older, newer) = (proposed(bo, ["a", "b"], 100), proposed(bo, ["a", "c"], 100))
    succeeds_in(ann, newer, ["approve"])
    expect act(bo, narrow, "approve").status() == 403
    expect is_covered_by(act(ann, narrow, "approve"), older)

    succeeds_in(ann, older, ["reject"])
    expect is_covered_by(act(ann, narrow, "approve"), newer)
    succeeds_in(ann, newer, ["cancel"])
    expect is_conflict(act(ann, narrow, "approve"), "over_budget")
    succeeds_in(ann, narrow, ["reject"])
    expect is_conflict(act(ann, narrow, "approve"), "wrong_status")
  })
}

test "a covered proposal can be rejected or canceled, and one that isn't pending says so" {
  with_board(budget_bytes: 1_000, (ann, bo) => {
    narrow = proposed(bo, ["surname"], 300)
    is_approved = each(false, true)
    if is_approved { succeeds_in(ann, narrow, ["approve"]) }
    _ = proposed(bo, ["surname", "city"], 500)

    if is_approved {
      expect is_conflict(act(ann, narrow, "approve"), "wrong_status")
    }

    succeeds_in(ann, narrow, [if is_approved { "cancel" } else { "reject" }])
    expect is_conflict(act(ann, narrow, "approve"), "wrong_status") and used_bytes() == 0
  })
}

test "a wider index is approved beside a narrower one, which can be finished and dropped" {
  with_board(budget_bytes: 1_000, (ann, bo) => {
    narrow = proposed(bo, ["surname"], 300)
    succeeds_in(ann, narrow, ["approve"])
    wide = proposed(bo, ["surname", "city"], 500)
    succeeds_in(ann, wide, ["approve"])
    for id in [narrow, wide] { succeeds_in(ann, id, ["done"]) }
    expect used_bytes() == 800

    succeeds_in(ann, propose_drop(bo, narrow).text_at("id"), ["approve", "done"])
    expect used_bytes() == 500
  })
}

test "of a narrow and a wide index whose approvals arrive together, only the wide one gets it" {
  with_board(budget_bytes: 1_000, (ann, bo) => {
    (narrow, wide) = narrow_and_wide(bo)
    (refusal, approval) = simulate(
      only: [],
      () => tasks.all(() => act(ann, narrow, "approve"), () => act(ann, wide, "approve")),
    )

    expect approval.status() == 200 and is_covered_by(refusal, wide) and used_bytes() == 500
  })
}

test "an approval that arrives along with a cover succeeds only if it's taken first" {
  with_board(budget_bytes: 1_000, (ann, bo) => {
    narrow = proposed(bo, ["surname"], 300)
    (approval, wide) = simulate(
      only: [],
      () => tasks.all(
        () => act(ann, narrow, "approve"),
        () => propose(bo, ["surname", "city"], 500),
      ),
    )

    expect wide.status() == 201
    if approval.status() == 200 {
      approved_at = json.decode<Moment>(approval.json_at("decisions.0.at"))
      expect approved_at <= json.decode<Moment>(wide.json_at("proposed_at"))
      expect used_bytes() == 300
    } else {
      expect is_covered_by(approval, wide.text_at("id")) and used_bytes() == 0
    }
  })
}

// ## Indexes that a proposal makes redundant

test "a pending index lists the built ones that it covers, oldest first" {
  with_board(budget_bytes: 1_000, (ann, bo) => {
    (a, ab, _) = (built(ann, ["a"], 100), built(ann, ["a", "b"], 100), built(ann, ["b"], 100))
    wide = propose(bo, ["a", "b", "c"], 100)
    expect makes_redundant(wide) == [a, ab]
    expect not act(ann, wide.text_at("id"), each("reject", "approve")).contains("makes_redundant")
    expect makes_redundant(propose(bo, ["z"], 100)) == []
  })
}

test "an index is listed as redundant only while it's simply built" {
  with_board((ann, bo) => {
    narrow = proposed(bo, ["SURNAME"], 10)
    succeeds_in(ann, narrow, ["approve"])
    wide = proposed(bo, ["surname", "city"], 10)
    expect makes_redundant(bo.get("/proposals/{wide}")) == []

    succeeds_in(ann, narrow, ["done"])
    expect makes_redundant(bo.get("/proposals/{wide}")) == [narrow]

    expect not propose_drop(bo, narrow).contains("makes_redundant")
    expect makes_redundant(bo.get("/proposals/{wide}")) == []
  })
}
