// The whole server against a plain model.
// The proofs stop at the routes, so this checks what each passes on, and all that it shows. The
// model is written from README.md, and works everything out afresh from the list of proposals.
import json { Json }
import server/scenarios { Reply, TestClient, start }
import ./helpers {
  act, admin, finish_at, ids_named, indexes, is_conflict, is_over_budget, propose, propose_drop,
  register_table, ShownIndex, ShownOldIndex, with_board,
}

with scenarios

data ShownTable is Json { name: Text, owner: Text, budget_bytes: Int, used_bytes: Int = 0 }

data ShownDecision is Json { status: Text, by: Text }

data ShownProposal is Json {
  id: Text = "",
  kind: Text,
  table: Text,
  index_id: Text = "",
  columns: List<Text>,
  size_bytes: Int,
  actual_bytes: Int? = none,
  replaces: List<ShownOldIndex>? = none,
  proposer: Text,
  status: Text = "pending",
  decisions: List<ShownDecision> = [],
  covered_by: ShownIndex? = none,
  makes_redundant: List<Text>? = none,
}

data Model { tables: List<ShownTable>, proposals: List<ShownProposal> = [] }

fn ShownProposal.old_ids(self) -> List<Text> { (@replaces else []).map(it => it.id) }

fn Model.indexes(self, table: Str) -> List<ShownIndex> {
  @proposals.filter(it => it.table == table and it.kind != "drop").filter_map(create => {
    latest =
      try @proposals.last_where(it => it.index_id == create.id or it.old_ids().has(create.id))
    stage = match (if latest.id == create.id { "new" } else { "old" }, latest.status[..]) {
      ("new", "pending") => "proposed"
      ("new", "approved") => "approved"
      ("new", "done") | ("old", "rejected" | "canceled") => "built"
      ("old", "pending") => "drop_proposed"
      ("old", "approved") => "drop_approved"
      _ => return none
    }

    ShownIndex {
      id: create.id,
      table,
      columns: create.columns,
      size_bytes: create.actual_bytes else create.size_bytes,
      stage,
      replaced_by: if latest.kind == "replace" and stage.starts_with("drop") {
        latest.id
      } else {
        none
      },
    }
  })
}

fn Model.used(self, table: Str) -> Int {
  indexes = @indexes(table)
  indexes.filter(it => it.replaced_by is none).sum(index => {
    old_bytes = indexes.filter(it => it.replaced_by == index.id).sum(it => it.size_bytes)
    if index.stage == "proposed" { old_bytes } else { max(old_bytes, index.size_bytes) }
  })
}

// Each column's name is one letter.
fn Model.cover(self, asked: ShownProposal) -> ShownIndex? {
  @indexes(asked.table).first_where(it => {
    it.id != asked.id
      and not asked.old_ids().has(it.id)
      and it.stage != "drop_approved"
      and it.columns.join("").starts_with(asked.columns.join(""))
  })
}

fn Model.shown(self, proposal: ShownProposal) -> ShownProposal {
  if proposal.kind == "drop" or proposal.status != "pending" { return proposal }
  redundant = @indexes(proposal.table).filter(
    it => it.stage == "built" and proposal.columns.join("").starts_with(it.columns.join(""))
  )

  ShownProposal {
    ..proposal,
    covered_by: @cover(proposal),
    makes_redundant: redundant.map(it => it.id),
  }
}

fn Model.expect_agreement(self) {
  expect json.decode<List<ShownTable>>(admin().get("/tables").json_at("items"))
    == @tables.map(it => ShownTable { ..it, used_bytes: @used(it.name) })
  expect json.decode<List<ShownProposal>>(admin().get("/proposals?limit=200").json_at("items"))
    == @proposals.map(it => @shown(it))
  for table in @tables {
    expect indexes(table.name) == @indexes(table.name)
    expect @used(table.name) <= table.budget_bytes
  }
}

fn Model.record(edit self, reply: Reply, take asked: ShownProposal) {
  expect reply.status() == 201
  asked.id = reply.text_at("id")
  if asked.kind != "drop" { asked.index_id = asked.id }
  @proposals.push(asked)
  expect json.decode<ShownProposal>(reply.body) == @shown(asked)
}

fn Model.propose(
  edit self,
  client: TestClient,
  take asked: ShownProposal,
  old_ids: List<Text> = [],
) {
  replaces: List<Text>? = if old_ids.is_empty() { none } else { old_ids }
  reply = propose(client, asked.columns, asked.size_bytes, replaces, asked.table)

  for id in old_ids {
    index = @indexes(asked.table).first_where(it => it.id == id) else {
      expect reply.status() == 404 and ids_named(reply, old_ids) == [id]
      return
    }

    if index.stage != "built" {
      expect is_conflict(reply, "not_droppable") and ids_named(reply, old_ids) == [id]
      return
    }

    covered_by_new = asked.columns.join("").starts_with(index.columns.join(""))
    shown = ShownOldIndex {
      id,
      columns: index.columns,
      size_bytes: index.size_bytes,
      covered_by_new,
    }

    asked.kind = "replace"
    asked.replaces = (asked.replaces else []) + [shown]
  }

  cover = @cover(asked) else return @record(reply, asked)
  expect is_conflict(reply, "covered")
    and json.decode<ShownIndex>(reply.json_at("covered_by")) == cover
}

fn Model.propose_drop(edit self, client: TestClient, user: Str, at: Int) {
  target = @proposals[at]
  reply = propose_drop(client, target.index_id)
  match @indexes(target.table).first_where(it => it.id == target.index_id) {
    none => expect reply.status() == 404
    some(index) if index.stage != "built" => expect is_conflict(reply, "not_droppable")
    some(index) => @record(reply, ShownProposal {
      ..target,
      kind: "drop",
      size_bytes: index.size_bytes,
      actual_bytes: none,
      replaces: none,
      proposer: user,
      status: "pending",
      decisions: [],
    })
  }
}

table Verb | needs: Str | leaves: Str {
  approve  | "pending"  | "approved"
  reject   | "pending"  | "rejected"
  cancel   | "approved" | "canceled"
  done     | "approved" | "done"
}

fn Model.table_of(self, at: Int) -> ShownTable {
  @tables.first_where(it => it.name == @proposals[at].table) else panic("it has both tables")
}

fn Model.decide(edit self, client: TestClient, user: Str, at: Int, verb: Verb) {
  (proposal, table) = (@proposals[at], @table_of(at))
  reply = act(client, proposal.id, verb.name)
  takes_space = proposal.kind != "drop" and verb is :approve
  growth = proposal.size_bytes - (proposal.replaces else []).sum(it => it.size_bytes)
  if user != table.owner {
    expect reply.status() == 403
  } else if proposal.status != verb.needs {
    expect is_conflict(reply, "wrong_status")
  } else if takes_space and @cover(proposal) is some(cover) {
    expect is_conflict(reply, "covered")
      and json.decode<ShownIndex>(reply.json_at("covered_by")) == cover
  } else if takes_space and @used(table.name) + growth > table.budget_bytes {
    expect is_over_budget(reply, growth, table.budget_bytes - @used(table.name))
  } else {
    @proposals[at].status = verb.leaves
    @proposals[at].decisions.push(ShownDecision { status: verb.leaves, by: user })
    expect reply.status() == 200 and json.decode<ShownProposal>(reply.body) == @proposals[at]
  }
}

fn Model.finish_at(edit self, client: TestClient, user: Str, at: Int, actual_bytes: Int) {
  (proposal, table) = (@proposals[at], @table_of(at))
  reply = finish_at(client, proposal.id, actual_bytes)
  decisions = proposal.decisions + [ShownDecision { status: "done", by: user }]
  var finished = copy self
  finished.proposals[at] = ShownProposal { ..proposal, status: "done", decisions, actual_bytes }
  if user != table.owner {
    expect reply.status() == 403
  } else if proposal.status != "approved" {
    expect is_conflict(reply, "wrong_status")
  } else if proposal.kind == "drop" {
    expect reply.status() == 400
  } else if finished.used(table.name) > table.budget_bytes {
    used = @used(table.name)
    expect is_over_budget(reply, finished.used(table.name) - used, table.budget_bytes - used)
  } else {
    self = finished
    expect reply.status() == 200 and json.decode<ShownProposal>(reply.body) == @proposals[at]
  }
}

fn Model.set_terms(edit self, place: Place, owner: Str, budget_bytes: Int) {
  body = json.object().put("owner", owner).put("budget_bytes", budget_bytes).finish()
  reply = admin().patch("/tables/{place}", body)
  if budget_bytes < @used(place.name) {
    expect is_conflict(reply, "budget_below_use")
  } else {
    expect reply.status() == 200
    @tables[Int(place)] = ShownTable { name: place.name, owner, budget_bytes }
  }
}

type Person = ann | bo
type Place = orders | people
type Shape = a | b | ab | ba | abc

// A number picks a proposal, counting back from the latest.
type Step =
  | propose(Person, Place, Shape, is_large: Bool)
  | replace(Person, Shape, size: u8, u8, u8)
  | drop(Person, u8)
  | decide(Person, u8, Verb)
  | carry_out(u8)
  | carry_out_at(Person, u8, size: u8)
  | set_terms(Place, Person, is_large: Bool)
  | lose_power

type Steps = List<Step> where it.size <= 30

fn Model.pick(self, number: u8) -> Int { @proposals.size - 1 - Int(number) % @proposals.size }

fn Model.take_step(edit self, clients: [TestClient], step: Step) {
  match step {
    :propose(person, place, shape, is_large) => @propose(clients[Int(person)], ShownProposal {
      kind: "create",
      table: place.name,
      columns: shape.name.char_list().map(letter => "{letter}"),
      size_bytes: if is_large { 60 } else { 40 },
      proposer: person.name,
    })
    :replace(person, shape, size, first, second) => {
      built = @proposals.filter(it => it.kind != "drop" and it.status == "done").reversed()
      olds = [first, second].map(number => built[Int(number) % built.size])
      asked = ShownProposal {
        kind: "create",
        table: olds[0].table,
        columns: shape.name.char_list().map(letter => "{letter}"),
        size_bytes: 1 + Int(size) % 100,
        proposer: person.name,
      }

      @propose(clients[Int(person)], asked, Set.of(olds.map(it => it.id)).keys())
    }
    :drop(person, number) => @propose_drop(clients[Int(person)], person.name, @pick(number))
    :decide(person, number, verb) => @decide(clients[Int(person)], person.name, @pick(number), verb)
    :carry_out(number) => for verb in [Verb.approve, :done] {
      owner = Person.from_name(@table_of(@pick(number)).owner) else panic("an owner is a Person")
      @decide(clients[Int(owner)], owner.name, @pick(number), verb)
    }
    :carry_out_at(person, number, size) => {
      @decide(clients[Int(person)], person.name, @pick(number), :approve)
      @finish_at(clients[Int(person)], person.name, @pick(number), 1 + Int(size) % 100)
    }
    :set_terms(place, owner, is_large) =>
      @set_terms(place, owner.name, if is_large { 100 } else { 40 })
    :lose_power => {
      scenarios.power_loss()
      start([])
    }
  }
}

// This leaves a built index and a pending drop, which random steps would seldom reach.
const opening: List<Step> = [
  :propose(:bo, :people, :ab, true),
  :carry_out(0),
  :propose(:ann, :orders, :ab, false),
  :carry_out(0),
  :drop(:ann, 0),
]

// After that, this leaves a pending replacement of two indexes.
const two_replaced: List<Step> = [
  :propose(:bo, :people, :b, false),
  :carry_out(0),
  :replace(:bo, :a, 49, 0, 2),
]

test "the server agrees with a plain list of proposals, through power losses" (
  steps: Steps,
  is_replacing: Bool,
) {
  with_board((ann, bo) => {
    expect register_table(admin(), "orders", "bo", 100).status() == 201
    var model = Model {
      tables: [
        ShownTable { name: "orders", owner: "bo", budget_bytes: 100 },
        ShownTable { name: "people", owner: "ann", budget_bytes: 100 },
      ],
    }

    for step in opening + (if is_replacing { two_replaced } else { [] }) + steps {
      model.take_step([ann, bo], step)
      model.expect_agreement()
    }
  })
}
