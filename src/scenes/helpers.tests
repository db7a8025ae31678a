// What the scenes share. A scene runs the real server on a simulated network, disk and clock.
// Unless it's given another table, each helper is about "people".
import json { Json }
import server/scenarios { Reply, TestClient, as_user }
import ../main

// ## Setting up

pub const admin_token = "the-administrators-token"

pub fn with_server(scene: fn()) {
  scenarios.run(main.main, settings: ["ADMIN_TOKEN={admin_token}"], scene)
}

// Registers Ann, Bo and the table "people", which Ann owns.
pub fn with_board(budget_bytes: Int = 100, scene: fn(TestClient, TestClient)) {
  with_server(() => {
    (ann, bo) = (developer("ann"), developer("bo"))
    expect register_table(admin(), "people", "ann", budget_bytes).status() == 201
    scene(ann, bo)
  })
}

pub fn with_token(name: Str, token: Str) -> TestClient {
  as_user(name).with_header("authorization", "Bearer {token}")
}

pub fn admin() -> TestClient { with_token("admin", admin_token) }

pub fn register_developer(client: TestClient, name: Str) -> Reply {
  client.post("/developers", json.object().put("name", name).finish())
}

pub fn developer(name: Str) -> TestClient {
  with_token(name, register_developer(admin(), name).text_at("token"))
}

pub fn register_table(client: TestClient, name: Str, owner: Str, budget_bytes: Int) -> Reply {
  body = json.object().put("name", name).put("owner", owner).put("budget_bytes", budget_bytes)
  client.post("/tables", body.finish())
}

pub fn set_budget(budget_bytes: Int) {
  body = json.object().put("budget_bytes", budget_bytes).finish()
  expect admin().patch("/tables/people", body).status() == 200
}

// ## Proposing and deciding

pub fn propose(
  client: TestClient,
  columns: List<Text>,
  size_bytes: Int,
  replaces: List<Text>? = none,
  table: Str = "people",
) -> Reply {
  var body = json.object().put("columns", columns).put("size_bytes", size_bytes)
  if replaces is some(ids) { body = body.put("replaces", ids) }
  client.post("/tables/{table}/indexes", body.finish())
}

// Makes a proposal that has to be accepted, and returns its id.
pub fn proposed(
  client: TestClient,
  columns: List<Text>,
  size_bytes: Int,
  replaces: List<Text>? = none,
) -> Text {
  reply = propose(client, columns, size_bytes, replaces)
  expect reply.status() == 201
  reply.text_at("id")
}

pub fn propose_drop(client: TestClient, index_id: Str) -> Reply {
  client.post("/indexes/{index_id}/drop", "")
}

pub fn act(client: TestClient, id: Str, action: Str, body: Str = "") -> Reply {
  client.post("/proposals/{id}/{action}", body)
}

pub fn succeeds_in(client: TestClient, id: Str, actions: [Str]) {
  for action in actions { expect act(client, id, action).status() == 200 }
}

// Approves a proposal, and returns its id.
pub fn after_approval(owner: TestClient, id: Str) -> Text {
  succeeds_in(owner, id, ["approve"])
  id
}

// Every call for the same proposal has the same idempotency key.
pub fn approve_once(owner: TestClient, id: Str) -> Reply {
  act(owner.with_header("idempotency-key", "approve-{id}"), id, "approve")
}

pub fn finish_at(client: TestClient, id: Str, actual_bytes: Int) -> Reply {
  act(client, id, "done", json.object().put("actual_bytes", actual_bytes).finish())
}

// Proposes, approves and finishes an index, and returns its id.
pub fn built(owner: TestClient, columns: List<Text>, size_bytes: Int) -> Text {
  id = proposed(owner, columns, size_bytes)
  succeeds_in(owner, id, ["approve", "done"])
  id
}

// ## Reading the board

pub fn used_bytes() -> Int { admin().get("/tables/people").int_at("used_bytes") }

pub fn listed_ids(path: Str) -> List<Text> {
  reply = admin().get(path)
  List.filled_by(reply.int_at("items.size"), at => reply.text_at("items.{at}.id"))
}

pub data ShownIndex is Json {
  id: Text,
  table: Text,
  columns: List<Text>,
  size_bytes: Int,
  stage: Text,
  replaced_by: Text? = none,
}

pub fn indexes(table: Str = "people") -> List<ShownIndex> {
  json.decode<List<ShownIndex>>(admin().get("/tables/{table}/indexes").json_at("items"))
}

// Each index's id, its stage and the proposal that would replace it, oldest first.
pub fn standings() -> List<(Text, Text, Text?)> {
  indexes().map(it => (it.id, it.stage, it.replaced_by))
}

// Each index's stage and size, oldest first.
pub fn sizes() -> Text { indexes().map(it => "{it.stage} {it.size_bytes}").join(", ") }

pub data ShownOldIndex is Json {
  id: Text,
  columns: List<Text>,
  size_bytes: Int,
  covered_by_new: Bool,
}

pub fn old_indexes(id: Str) -> List<ShownOldIndex> {
  json.decode<List<ShownOldIndex>>(admin().get("/proposals/{id}").json_at("replaces"))
}

pub fn makes_redundant(reply: Reply) -> List<Text> {
  json.decode<List<Text>>(reply.json_at("makes_redundant"))
}

// ## Recognizing refusals

// Whether the reply is just this error, with no other field.
pub fn is_error(reply: Reply, status: Int, code: Str, message: Str) -> Bool {
  reply.status() == status
    and reply.body == json.object().put("error", code).put("message", message).finish()
}

pub fn is_conflict(reply: Reply, code: Str) -> Bool {
  reply.status() == 409 and reply.text_at("error") == code
}

pub fn is_covered_by(reply: Reply, id: Str) -> Bool {
  is_conflict(reply, "covered") and reply.text_at("covered_by.id") == id
}

pub fn is_over_budget(reply: Reply, added_bytes: Int, free_bytes: Int) -> Bool {
  is_conflict(reply, "over_budget")
    and reply.text_at("message")
      == "This would add {added_bytes} bytes to the table, which has {free_bytes} free."
}

// Which of these ids a refusal's message has.
pub fn ids_named(refusal: Reply, ids: [Text]) -> List<Text> {
  ids.filter(id => refusal.text_at("message").contains(id))
}
