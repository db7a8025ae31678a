// These tests break each rule in `State.rules` on purpose. The routes never do, so nothing else
// would notice if a rule were weakened or removed.

// Ann owns the table, and Bo has proposed an index on it.
fn sample_state() -> State {
  var sample = State {}
  for name in ["ann", "bo"] {
    sample.developers.insert(name, Developer { token_hash: name })
  }

  sample.tables.insert("people", Table { owner: "ann", budget_bytes: 100 })
  sample.indexes.insert("wide", index_on(["surname", "city"]))
  sample.proposals.insert("wide", proposal_for("wide", "bo"))
  sample
}

fn index_on(columns: Columns) -> Index {
  Index { table: "people", columns, size_bytes: 60, stage: :proposed }
}

fn proposal_for(index_id: Str, proposer: Str) -> Proposal {
  ask = Ask {
    kind: :create,
    table: "people",
    index_id,
    columns: ["surname", "city"],
    size_bytes: 60,
    proposer,
    at: Moment.epoch(),
  }

  Proposal { ask }
}

// Returns the name of the rule that `user` would break by this edit of the sample, if any.
fn broken_rule(user: Str, make_edit: fn(edit State)) -> Text? {
  before = sample_state()
  role = if user == "admin" { admin_role } else { developer_role }
  var after = copy before, tx = saved_state.fake_tx(user, Moment.epoch(), role)
  make_edit(edit after)
  saved_state.run_rules(before, after, edit tx)
  tx.broken_rule.map(rule => "{rule.text()}")
}

test "only the administrator registers developers" {
  developer = Developer { token_hash: "new" }
  name = each("bo", "cy")
  expect broken_rule("admin", state => state.developers.put(name, developer)) is none
  expect broken_rule("ann", state => state.developers.put(name, developer))
    == "only the administrator registers developers"
}

fn State.edit_table(edit self, change: fn(edit Table)) { expect @tables.update("people", change) }

test "only the administrator sets owners and budgets" {
  user = each("admin", "ann")
  rule: Text? = if user == "admin" {
    none
  } else {
    "only the administrator sets owners and budgets"
  }

  orders = Table { owner: "ann", budget_bytes: 1 }
  expect broken_rule(user, state => state.tables.insert("orders", orders)) == rule
  expect broken_rule(user, state => state.edit_table(it => { it.owner = "bo" })) == rule
  expect broken_rule(user, state => state.edit_table(it => { it.budget_bytes = 101 })) == rule
}

test "developers and tables are never removed" {
  rule = "developers and tables are never removed"
  expect broken_rule("admin", state => state.developers.remove(each("ann", "bo"))) == rule
  expect broken_rule("admin", state => state.tables.remove("people")) == rule
}

test "a table's owner is a registered developer" {
  rule = "a table's owner is a registered developer"
  orders = Table { owner: "cy", budget_bytes: 1 }
  expect broken_rule("admin", state => state.tables.insert("orders", orders)) == rule
  expect broken_rule("admin", state => state.edit_table(it => { it.owner = "cy" })) == rule
}

test "a new index isn't covered by another" {
  expect broken_rule("bo", state => state.indexes.insert("new", index_on(["city"]))) is none
  expect broken_rule("bo", state => state.indexes.insert("new", index_on(["surname"])))
    == "a new index isn't covered by another"
}

test "a proposal is made by the developer that it names" {
  (user, proposer) = each(("bo", "ann"), ("admin", "admin"))
  expect broken_rule(user, state => state.proposals.insert("new", proposal_for("wide", proposer)))
    == "a proposal is made by the developer that it names"
}

fn State.set_status(edit self, status: Status) {
  expect @proposals.update("wide", proposal => { proposal.status = status })
}

fn State.set_stage(edit self, stage: Stage) {
  expect @indexes.update("wide", index => { index.stage = stage })
}

fn State.force_approval(edit self, used_bytes: ByteCount) {
  @set_status(:approved)
  @set_stage(:approved)
  @edit_table(it => { it.used_bytes = used_bytes })
}

test "a table uses the space of its approved and built indexes" {
  expect broken_rule("ann", state => state.force_approval(60)) is none
  expect broken_rule("ann", state => state.force_approval(each(0, 59, 61)))
    == "a table uses the space of its approved and built indexes"
}

test "only a table's owner decides its proposals" {
  rule = "only a table's owner decides its proposals"
  user = each("bo", "admin")
  expect broken_rule(user, state => state.force_approval(60)) == rule
  expect broken_rule(user, state => state.set_status(:rejected)) == rule
  expect broken_rule(user, state => state.indexes.remove("wide")) == rule
}

test "a proposal moves forward a step at a time, and asks for the same thing" {
  rule = "a proposal moves forward a step at a time, and asks for the same thing"
  expect broken_rule("ann", state => state.set_status(:done)) == rule
  expect broken_rule("ann", state => state.proposals.remove("wide")) == rule
  expect broken_rule("ann", state => {
    state.force_approval(60)
    expect state.proposals.update("wide", proposal => { proposal.ask.size_bytes = 1 })
  }) == rule
}

test "an index follows its proposal" {
  expect broken_rule("ann", state => state.set_status(each(Status.approved, :rejected)))
    == "an index follows its proposal"
}
