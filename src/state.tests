// These tests break each rule in `State.rules` on purpose. The routes never do, so nothing else
// would notice if a rule were weakened or removed.

// Ann owns the table, and Bo has proposed an index on it.
fn sample_state() -> State {
  var sample = State {}
  for name in ["ann", "bo"] {
    sample.developers.insert(name, Developer { token_hash: name })
  }

  sample.tables.insert("people", Table { owner: "ann", budget_bytes: 100 })
  sample.indexes.insert("wide", index_on(["surname", "city"]))
  sample.proposals.insert("wide", proposal_for("wide", "bo"))
  sample
}

fn index_on(columns: Columns) -> Index {
  Index { table: "people", columns, size_bytes: 60, stage: :proposed }
}

fn proposal_for(index_id: Str, proposer: Str) -> Proposal {
  ask = Ask {
    kind: :create,
    table: "people",
    index_id,
    columns: ["surname", "city"],
    size_bytes: 60,
    proposer,
    at: Moment.epoch(),
  }

  Proposal { ask }
}

// Returns the name of the rule that `user` would break by this edit of the sample, if any.
fn broken_rule(user: Str, make_edit: fn(edit State)) -> Text? {
  before = sample_state()
  role = if user == "admin" { admin_role } else { developer_role }
  var after = copy before, tx = saved_state.fake_tx(user, Moment.epoch(), role)
  make_edit(edit after)
  saved_state.run_rules(before, after, edit tx)
  tx.broken_rule.map(rule => "{rule.text()}")
}

test "only the administrator registers developers" {
  developer = Developer { token_hash: "new" }
  name = each("bo", "cy")
  expect broken_rule("admin", state => state.developers.put(name, developer)) is none
  expect broken_rule("ann", state => state.developers.put(name, developer))
    == "only the administrator registers developers"
}

fn State.edit_table(edit self, change: fn(edit Table)) { expect @tables.update("people", change) }

test "only the administrator sets owners and budgets" {
  user = each("admin", "ann")
  rule: Text? = if user == "admin" {
    none
  } else {
    "only the administrator sets owners and budgets"
  }

  orders = Table { owner: "ann", budget_bytes: 1 }
  expect broken_rule(user, state => state.tables.insert("orders", orders)) == rule
  expect broken_rule(user, state => state.edit_table(it => { it.owner = "bo" })) == rule
  expect broken_rule(user, state => state.edit_table(it => { it.budget_bytes = 101 })) == rule
}

test "a new index isn't covered by another" {
  expect broken_rule("bo", state => state.indexes.insert("new", index_on(["city"]))) is none
  expect broken_rule("bo", state => state.indexes.insert("new", index_on(["surname"])))
    == "a new index isn't covered by another"
}

test "a proposal is made by the developer that it names" {
  (user, proposer) = each(("bo", "ann"), ("admin", "admin"))
  expect broken_rule(user, state => state.proposals.insert("new", proposal_for("wide", proposer)))
    == "a proposal is made by the developer that it names"
}
