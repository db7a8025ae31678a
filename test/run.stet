// Runs the built server with the largest table that its limits allow, races approvals on real
// cores, makes the largest replacement at the largest real size that fits, and kills it. Tests of
// behavior and faults go in src/scenes/.
import exec
import json { Json }
import settings
import tasks
import web

data Named is Json { name: Text }
data Registered is Json { token: Text }
data NewTable is Json { name: Text, owner: Text, budget_bytes: Int }
data Table is Json { used_bytes: Int }
data NewIndex is Json { columns: List<Text>, size_bytes: Int, replaces: List<Text> = [] }
data Finished is Json { actual_bytes: Int }
data Item is Json { id: Text }
data Listing is Json { items: List<Item>, next: Text? }

const admin_token = "a-token-for-this-script-only"
const budget_bytes = 1_000_000_000_000_000

// Starts the server, and waits until it says that it's ready.
fn start() -> exec.Child {
  program = settings.program("PROGRAM") else panic("PROGRAM isn't set")
  options = exec.Start {
    output: :pipe,
    settings: [exec.EnvVar { name: "ADMIN_TOKEN", value: admin_token }],
    overrides: exec.any_environment(),
  }

  :started(server) = exec.start(program, options) else panic("the server didn't start")
  if Exec.stream(server, :output)?.next() is none { panic("the server didn't start") }
  server
}

fn client_with(token: Str) -> web.Client {
  url = settings.url("URL") else panic("URL isn't set")
  web.Client { site: web.site(url), auth: web.bearer_from_secret(copy token, url) }
}

fn register_developer(admin: web.Client, name: Str) -> web.Client {
  client_with(admin.post_json<Registered>("/developers", json.encode(Named { name })).token)
}

// These have the longest names, and differ only at the very end, so they're the slowest to compare.
fn widest_columns(number: Int) -> List<Text> {
  List.filled_by(
    32,
    at => "𝔵".repeat(124) + (if at < 31 { at } else { 1_000 + number }).zero_pad(4),
  )
}

// Proposes 1,000 indexes, of which ten fit in the budget.
fn fill_table(admin: web.Client) {
  for team in 0..10 {
    developer = register_developer(admin, "developer{team}")
    for number in 0..100 {
      index = NewIndex {
        columns: widest_columns(team * 100 + number),
        size_bytes: budget_bytes / 10,
      }

      _ = developer.post_json<Item>("/tables/people/indexes", json.encode(index))
    }
  }
}

fn ids_with_status(client: web.Client, status: Str) -> List<Text> {
  var ids = List<Text>(), page = client.get_json<Listing>("/proposals?limit=200&status={status}")
  loop {
    ids.append(page.items.map(item => item.id))
    next = page.next else return ids
    page = client.get_json<Listing>("/proposals?limit=200&status={status}&from={next}")
  }
}

fn decide(owner: web.Client, id: Str, action: Str) {
  _ = owner.request("/proposals/{id}/{action}", web.Request { method: "POST" })
}

// Builds 16 small indexes in place of these pending ones, and proposes one to replace them all.
fn propose_largest_replacement(owner: web.Client, pending: [Text]) -> Text {
  for id in pending { decide(owner, id, "reject") }

  var replaces = List<Text>()
  for number in 0..16 {
    index = NewIndex { columns: widest_columns(1_000 + number), size_bytes: 1 }
    id = owner.post_json<Item>("/tables/people/indexes", json.encode(index)).id
    for action in ["approve", "done"] { decide(owner, id, action) }
    replaces.push(id)
  }

  index = NewIndex { columns: widest_columns(1_015), size_bytes: 10, replaces }
  owner.post_json<Item>("/tables/people/indexes", json.encode(index)).id
}

fn main() {
  var server = start()
  admin = client_with(admin_token)
  owner = register_developer(admin, "ann")
  table = NewTable { name: "people", owner: "ann", budget_bytes }
  _ = admin.post_json<Table>("/tables", json.encode(table))
  fill_table(admin)

  ids = ids_with_status(owner, "pending")
  if ids.size != 1_000 { panic("a proposal isn't listed") }
  if owner.get_json<Listing>("/tables/people/indexes?limit=200").items.is_empty() {
    panic("no index is listed")
  }

  statuses = tasks.map_index(
    40,
    at => owner.send("/proposals/{ids[at]}/approve", web.Request { method: "POST" }).status(),
  )
  if statuses.count(it => it == 200) != 10 or statuses.count(it => it == 409) != 30 {
    panic("approvals didn't fill the budget exactly")
  }

  _ = exec.stop(server, :kill, 0s)
  server = start()
  used_bytes = owner.get_json<Table>("/tables/people").used_bytes
  if used_bytes != budget_bytes or ids_with_status(owner, "approved").size != 10 {
    panic("an approval is lost")
  }

  decide(owner, ids_with_status(owner, "approved")[0], "cancel")
  replacement = propose_largest_replacement(owner, ids[40..56])
  if not ids_with_status(owner, "pending").has(replacement) { panic("a replacement isn't listed") }
  decide(owner, replacement, "approve")

  _ = exec.stop(server, :kill, 0s)
  server = start()
  finished = Finished { actual_bytes: budget_bytes / 10 }
  _ = owner.post_json<Item>("/proposals/{replacement}/done", json.encode(finished))
  if owner.get_json<Table>("/tables/people").used_bytes != budget_bytes {
    panic("a replacement didn't swap its indexes' space")
  }

  if exec.stop(server, :term, 10s) is not :exited(0) { panic("the server didn't stop cleanly") }
}
