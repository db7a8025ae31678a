// What the administrator registers and changes.
import server/scenarios { anonymous, count_writes_containing, kill, start }
import ./helpers {
  admin, built, developer, is_conflict, is_error, register_developer, register_table, with_board,
  with_server, with_token,
}

with scenarios

// ## Developers and their tokens

test "only the administrator registers developers" {
  with_server(() => {
    ann = developer("ann")
    expect register_developer(ann, "bo").status() == 403
    expect register_developer(anonymous(), "bo").status() == 401
    expect register_developer(with_token("eve", "a-token-that-nobody-issued"), "bo").status() == 401
  })
}

test "a developer's name is well formed, and stays taken after a crash" {
  with_server(() => {
    for name in ["", "ADMIN_TOKEN", "key:ann", "a/b", "..", "a".repeat(129)] {
      expect register_developer(admin(), name).status() == 400
    }

    expect register_developer(admin(), "ann@example.com").status() == 201
    kill()
    start([])
    expect is_conflict(register_developer(admin(), "ann@example.com"), "name_taken")
  })
}

test "a token is never written to the disk" {
  with_server(() => {
    reply = register_developer(admin().with_header("idempotency-key", "k"), "annabel")
    expect count_writes_containing("annabel") > 0
    expect count_writes_containing(reply.text_at("token")) == 0
  })
}

test "a repeated registration doesn't show its token again, and its key registers nobody else" {
  with_server(() => {
    client = admin().with_header("idempotency-key", "k")
    first = register_developer(client, "cy")
    expect first.status() == 201
    token = first.text_at("token")

    repeat = register_developer(client, "cy")
    expect is_conflict(repeat, "already_done") and not repeat.contains(token)
    expect is_conflict(register_developer(client, "di"), "key_reused")
    expect with_token("cy", token).get("/tables").status() == 200
    expect admin().get("/developers").json_at("items") == `[{"name":"cy","has_token":true}]`
  })
}

test "a token stops working once it's replaced or revoked" {
  with_server(() => {
    // A developer gets 403 from this route, and a stranger gets 401.
    ann = developer("ann")
    expect ann.get("/developers").status() == 403

    new_ann = with_token("ann", admin().post("/developers/ann/token", "").text_at("token"))
    expect ann.get("/developers").status() == 401
    expect new_ann.get("/developers").status() == 403

    expect admin().delete("/developers/ann/token").status() == 204
    expect new_ann.get("/developers").status() == 401
    expect admin().get("/developers").json_at("items") == `[{"name":"ann","has_token":false}]`
    expect admin().post("/developers/bo/token", "").status() == 404
  })
}

// ## Tables

test "a table is registered once, with a real owner and a budget that's in range" {
  with_board((ann, bo) => {
    expect register_table(ann, "orders", "ann", 100).status() == 403
    expect is_conflict(register_table(admin(), "people", "bo", 5), "name_taken")
    expect register_table(admin(), "orders", "cy", 100).text_at("field") == "owner"
    for budget in [-1, 1_000_000_000_000_001] {
      expect register_table(admin(), "orders", "ann", budget).text_at("field") == "budget_bytes"
    }

    people = `{"name":"people","owner":"ann","budget_bytes":100,"used_bytes":0}`
    expect bo.get("/tables/people").body == people
    expect bo.get("/tables").json_at("items") == "[{people}]"
    expect bo.get("/tables/orders").status() == 404
    expect anonymous().get("/tables").status() == 401
  })
}

test "only the administrator changes an owner or a budget" {
  with_board((ann, _) => {
    expect ann.patch("/tables/people", `{"budget_bytes":500}`).status() == 403
    expect admin().patch("/tables/people", `{"owner":"cy"}`).status() == 400
    expect admin().patch("/tables/people", `{"used_bytes":1}`).status() == 400
    expect admin().patch("/tables/orders", `{"owner":"bo"}`).status() == 404

    expect admin().patch("/tables/people", `{"budget_bytes":500}`).text_at("owner") == "ann"
    expect admin().patch("/tables/people", `{"owner":"bo"}`).int_at("budget_bytes") == 500
    expect ann.get("/tables/people").text_at("owner") == "bo"
  })
}

test "a change of terms may be empty, and one that's refused changes neither term" {
  with_board(budget_bytes: 1_000, (ann, bo) => {
    _ = built(ann, ["a"], 100)
    expect admin().patch("/tables/people", `{}`).status() == 200
    expect admin().patch("/tables/people", `{"owner":null}`).status() == 400

    refusal = admin().patch("/tables/people", `{"owner":"bo","budget_bytes":99}`)
    expect is_error(refusal, 409, "budget_below_use", "The table already uses 100 bytes.")
    expect bo.get("/tables/people").body
      == `{"name":"people","owner":"ann","budget_bytes":1000,"used_bytes":100}`
  })
}
