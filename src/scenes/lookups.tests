// Lists, their pages and filters, and looking for what isn't there.
import server/scenarios
import ./helpers {
  act, admin, built, developer, is_error, listed_ids, propose, proposed, register_table, with_board,
  with_server,
}

with scenarios

test "developers are listed in pages, by name" {
  with_server(() => {
    for name in ["cy", "ann", "bo"] { _ = developer(name) }
    first = admin().get("/developers?limit=2")
    expect first.int_at("items.size") == 2 and first.text_at("items.0.name") == "ann"

    second = admin().get("/developers?limit=2&from={first.text_at("next")}")
    expect second.body == `{"items":[{"name":"cy","has_token":true}],"next":null}`
  })
}

test "proposals are listed oldest first, by table and by status" {
  with_board((ann, bo) => {
    expect register_table(admin(), "orders", "bo", 100).status() == 201
    (first, second) = (built(ann, ["a"], 1), proposed(bo, ["b"], 1))
    other = propose(bo, ["a"], 1, table: "orders").text_at("id")

    expect listed_ids("/proposals") == [first, second, other]
    expect listed_ids("/proposals?table=people") == [first, second]
    expect listed_ids("/proposals?status=pending") == [second, other]
    expect listed_ids("/proposals?table=people&status=pending") == [second]
    expect listed_ids("/proposals?from={bo.get("/proposals?limit=2").text_at("next")}") == [other]
    expect bo.get("/proposals?status=lost").status() == 400
    expect bo.get("/proposals?table=lost").status() == 404
  })
}

test "a page has 50 items unless it asks for 1 to 200, and a query name is given once" {
  with_board(budget_bytes: 1_000, (_, bo) => {
    ids = List.filled_by(51, at => proposed(bo, ["c{at}"], 1))
    expect listed_ids("/proposals") == ids[..50]
    expect listed_ids("/proposals?from={bo.get("/proposals").text_at("next")}") == [ids[50]]

    for path in ["/proposals?limit=200", "/proposals?limit=200&table=&status="] {
      expect listed_ids(path) == ids and bo.get(path).json_at("next") == "null"
    }

    for query in [
      "limit=0", "limit=201", "limit=x", "limit=1&limit=2", "status=pending&status=done",
    ] {
      expect bo.get("/proposals?{query}").status() == 400
    }
  })
}

test "following `next` reaches each item of a list once, in order" {
  with_board((_, bo) => {
    _ = developer("cy")
    for name in ["orders", "visits"] {
      expect register_table(admin(), name, "bo", 1).status() == 201
    }

    for column in ["a", "b", "c"] { _ = proposed(bo, [column], 1) }

    for path in ["/developers", "/tables", "/tables/people/indexes", "/proposals"] {
      whole = admin().get(path)
      var from = ""
      for at in 0..3 {
        page = admin().get("{path}?limit=1&from={from}")
        expect page.json_at("items") == "[{whole.json_at("items.{at}")}]"
        if at < 2 { from = page.text_at("next") } else { expect page.json_at("next") == "null" }
      }
    }
  })
}

test "a missing table or proposal is refused in the same words by reads and writes" {
  with_board((ann, _) => {
    for refusal in [
      ann.get("/tables/nope"),
      ann.get("/tables/nope/indexes"),
      ann.get("/proposals?table=nope"),
      admin().patch("/tables/nope", `{}`),
      propose(ann, ["a"], 1, table: "nope"),
    ] {
      expect is_error(refusal, 404, "not_found", "There is no such table.")
    }

    for refusal in [ann.get("/proposals/nope"), act(ann, "nope", "approve")] {
      expect is_error(refusal, 404, "not_found", "There is no such proposal.")
    }
  })
}
