// These tests break each rule in `State.rules` on purpose. The routes never do, so nothing else
// would notice if a rule were weakened or removed.
import ./columns { ColumnName }

// Ann owns the table, and Bo has proposed an index on it.
fn sample_state() -> State {
  var sample = State {}
  for name in ["ann", "bo"] {
    sample.developers.insert(name, Developer { token_hash: name })
  }

  sample.tables.insert("people", Table { owner: "ann", budget_bytes: 100 })
  sample.indexes.insert("wide", index_on(["surname", "city"]))
  sample.proposals.insert("wide", proposal_for("wide", "bo"))
  sample
}

fn index_on(columns: Columns) -> Index {
  Index { table: "people", columns, size_bytes: 60, stage: :proposed }
}

fn proposal_for(index_id: Str, proposer: Str) -> Proposal {
  ask = Ask {
    kind: :create,
    table: "people",
    index_id,
    columns: ["surname", "city"],
    size_bytes: 60,
    proposer,
    at: Moment.epoch(),
  }

  Proposal { ask }
}

// Returns the name of the rule that `user` would break by this edit of the sample, if any.
fn broken_rule(user: Str, make_edit: fn(edit State)) -> Text? {
  broken_rule_from(sample_state(), user, make_edit)
}

fn broken_rule_from(before: State, user: Str, make_edit: fn(edit State)) -> Text? {
  role = if user == "admin" { admin_role } else { developer_role }
  var after = copy before, tx = saved_state.fake_tx(user, Moment.epoch(), role)
  make_edit(edit after)
  saved_state.run_rules(before, after, edit tx)
  tx.broken_rule.map(rule => "{rule.text()}")
}

test "only the administrator registers developers" {
  developer = Developer { token_hash: "new" }
  name = each("bo", "cy")
  expect broken_rule("admin", state => state.developers.put(name, developer)) is none
  expect broken_rule("ann", state => state.developers.put(name, developer))
    == "only the administrator registers developers"
}

fn State.edit_table(edit self, change: fn(edit Table)) { expect @tables.update("people", change) }

test "only the administrator sets owners and budgets" {
  user = each("admin", "ann")
  rule: Text? = if user == "admin" {
    none
  } else {
    "only the administrator sets owners and budgets"
  }

  orders = Table { owner: "ann", budget_bytes: 1 }
  expect broken_rule(user, state => state.tables.insert("orders", orders)) == rule
  expect broken_rule(user, state => state.edit_table(it => { it.owner = "bo" })) == rule
  expect broken_rule(user, state => state.edit_table(it => { it.budget_bytes = 101 })) == rule
}

test "developers and tables are never removed" {
  rule = "developers and tables are never removed"
  expect broken_rule("admin", state => state.developers.remove(each("ann", "bo"))) == rule
  expect broken_rule("admin", state => state.tables.remove("people")) == rule
}

test "a table's owner is a registered developer" {
  rule = "a table's owner is a registered developer"
  orders = Table { owner: "cy", budget_bytes: 1 }
  expect broken_rule("admin", state => state.tables.insert("orders", orders)) == rule
  expect broken_rule("admin", state => state.edit_table(it => { it.owner = "cy" })) == rule
}

test "a new index isn't covered by another" {
  expect broken_rule("bo", state => state.force_proposal("new", ["city"])) is none
  expect broken_rule("bo", state => state.force_proposal("new", ["surname"]))
    == "a new index isn't covered by another"
}

test "one change can't add an index along with one that covers it" {
  expect broken_rule("bo", state => {
    state.force_proposal("first", ["age", "height"])
    state.force_proposal("second", each<Columns>(["age"], ["age", "height"]))
  }) == "a new index isn't covered by another"
}

test "a new index's columns have nothing invisible" {
  expect broken_rule("bo", state => state.force_proposal("new", ["age", "city\u{2800}"]))
    == "a new index's columns have nothing invisible"
}

test "a new index's columns are bare names" {
  expect broken_rule("bo", state => state.force_proposal("new", ["age", "[city]"]))
    == "a new index's columns are bare names"
}

test "a proposal is made by the developer that it names" {
  (user, proposer) = each(("bo", "ann"), ("admin", "admin"))
  expect broken_rule(user, state => state.proposals.insert("new", proposal_for("wide", proposer)))
    == "a proposal is made by the developer that it names"
}

fn State.edit_proposal(edit self, id: Str, change: fn(edit Proposal)) {
  expect @proposals.update(id, change)
}

fn State.set_status(edit self, status: Status, id: Str = "wide") {
  @edit_proposal(id, proposal => {
    proposal.status = status
    proposal.decisions.push(Decision { status, by: "ann", at: Moment.epoch() })
  })
}

fn State.set_stage(edit self, stage: Stage) {
  expect @indexes.update("wide", index => { index.stage = stage })
}

fn State.force_approval(edit self, used_bytes: ByteCount) {
  @set_status(:approved)
  @set_stage(:approved)
  @edit_table(it => { it.used_bytes = used_bytes })
}

test "a table uses the space of its approved and built indexes" {
  expect broken_rule("ann", state => state.force_approval(60)) is none
  expect broken_rule("ann", state => state.force_approval(each(0, 59, 61)))
    == "a table uses the space of its approved and built indexes"
}

test "a table's total can't move without its indexes, or stay when one goes" {
  rule = "a table uses the space of its approved and built indexes"
  expect broken_rule("ann", state => state.edit_table(it => { it.used_bytes = 1 })) == rule
  expect broken_rule_from(built_state(), "ann", state => state.indexes.remove("wide")) == rule
  expect broken_rule("ann", state => {
    state.indexes.insert("new", Index { ..index_on(["age"]), stage: :built })
  }) == rule
}

const approved_uncovered_rule = "an index isn't approved while another covers it"

test "an index isn't approved while another covers it" {
  var state = sample_state()
  columns = each<Columns>(["SURNAME", "city"], ["surname", "city", "age"])
  stage = each(Stage.all)
  state.indexes.insert("other", Index { ..index_on(columns), stage })
  rule: Text? = if stage is :drop_approved { none } else { approved_uncovered_rule }
  expect broken_rule_from(state, "ann", it => it.force_approval(60)) == rule
}

test "an index can be approved beside a narrower one, or an equal one on another table" {
  var state = sample_state()
  state.indexes.insert("narrow", index_on(["surname"]))
  state.indexes.insert("elsewhere", Index { ..index_on(["surname", "city"]), table: "orders" })
  expect broken_rule_from(state, "ann", it => it.force_approval(60)) is none
}

test "one change can't approve an index and add one that covers it" {
  expect broken_rule("ann", state => {
    state.force_approval(60)
    state.force_proposal("new", ["surname", "city", "age"])
  }) == approved_uncovered_rule
}

test "only a table's owner decides its proposals" {
  rule = "only a table's owner decides its proposals"
  user = each("bo", "admin")
  expect broken_rule(user, state => state.force_approval(60)) == rule
  expect broken_rule(user, state => state.set_status(:rejected)) == rule
  expect broken_rule(user, state => state.indexes.remove("wide")) == rule
}

test "a proposal moves forward a step at a time, and asks for the same thing" {
  rule = "a proposal moves forward a step at a time, and asks for the same thing"
  expect broken_rule("ann", state => state.set_status(:done)) == rule
  expect broken_rule("ann", state => state.proposals.remove("wide")) == rule
  expect broken_rule("ann", state => {
    state.force_approval(60)
    expect state.proposals.update("wide", proposal => { proposal.ask.size_bytes = 1 })
  }) == rule
}

fn approved_state() -> State {
  var state = sample_state()
  state.force_approval(60)
  state
}

fn State.force_finish(edit self) {
  @set_status(:done)
  @set_stage(:built)
}

// Adds a proposal and its index, as Bo would.
fn State.force_proposal(edit self, id: Str, columns: Columns) {
  var proposal = proposal_for(id, "bo")
  proposal.ask.columns = columns
  @proposals.insert(id, proposal)
  @indexes.insert(id, index_on(columns))
}

const true_history_rule = "a proposal keeps a true record of who decided, and when"

test "a new proposal has the true time, and no decisions" {
  expect broken_rule("bo", state => state.force_proposal("new", ["age"])) is none
  expect broken_rule("bo", state => {
    state.force_proposal("new", ["age"])
    state.edit_proposal("new", it => match each(0..2) {
      0 => it.ask.at += 1s
      else => it.decisions.push(Decision { status: :approved, by: "ann", at: Moment.epoch() })
    })
  }) == true_history_rule
}

type Forgery = other_name | other_time | other_status | left_out | doubled | rewritten | erased

test "a decision is recorded once, as it was made, and earlier ones are kept" {
  expect broken_rule_from(approved_state(), "ann", state => state.force_finish()) is none
  expect broken_rule_from(approved_state(), "ann", state => {
    state.force_finish()
    state.edit_proposal("wide", it => match each(Forgery.all) {
      :other_name => it.decisions[1].by = "bo"
      :other_time => it.decisions[1].at += 1s
      :other_status => it.decisions[1].status = :canceled
      :left_out => it.decisions.remove(1)
      :doubled => it.decisions.push(it.decisions[1])
      :rewritten => it.decisions[0].by = "bo"
      :erased => it.decisions.remove(0)
    })
  }) == true_history_rule
}

test "an index follows its proposal" {
  expect broken_rule("ann", state => state.set_status(each(Status.approved, :rejected)))
    == "an index follows its proposal"
}

// Changes one of the things that an index was proposed with.
fn State.rewrite_index(edit self, id: Str) {
  expect @indexes.update(id, index => match each(0..4) {
    0 => index.columns = ["height"]
    1 => index.columns = index.columns.map<ColumnName>(name => name.upper_ascii())
    2 => index.size_bytes = 59
    else => index.table = "orders"
  })
}

test "a new index is the one that its proposal asks for" {
  expect broken_rule("bo", state => {
    state.force_proposal("new", ["age"])
    state.rewrite_index("new")
  }) == "an index follows its proposal"
}

const index_is_fixed_rule =
  "an index keeps its table, its columns and, except as it's built, its size"

test "an index keeps its table, its columns and its size" {
  expect broken_rule("ann", state => state.rewrite_index("wide")) == index_is_fixed_rule
}

fn built_state() -> State {
  var state = approved_state()
  state.force_finish()
  state
}

const has_proposal_rule = "an index changes only with its proposal"

test "not even the owner can add, move or remove an index without its proposal" {
  expect broken_rule("ann", state => state.indexes.insert("new", index_on(["age"])))
    == has_proposal_rule
  expect broken_rule("ann", state => state.indexes.remove("wide")) == has_proposal_rule
  expect broken_rule_from(built_state(), "ann", state => {
    state.set_stage(each(Stage.approved, :drop_proposed, :drop_approved))
  }) == has_proposal_rule
}

test "a proposal for one index doesn't excuse a change to another" {
  expect broken_rule_from(built_state(), "bo", state => {
    state.force_proposal("new", ["age"])
    state.set_stage(:drop_proposed)
  }) == has_proposal_rule
}

// Adds a proposal to drop the sample's index, as Bo would.
fn State.force_drop(edit self, id: Str) {
  var proposal = proposal_for("wide", "bo")
  proposal.ask.kind = :drop
  @proposals.insert(id, proposal)
  @set_stage(:drop_proposed)
}

fn dropping_state() -> State {
  var state = built_state()
  state.force_drop("drop")
  state
}

test "an index that was saved with an invisible character can still be dropped" {
  columns: Columns = ["city\u{2800}"]
  var saved = built_state()
  expect saved.indexes.update("wide", index => { index.columns = columns })
  expect broken_rule_from(saved, "bo", state => {
    state.force_drop("drop")
    state.edit_proposal("drop", it => { it.ask.columns = columns })
  }) is none
}

const starts_right_rule =
  "a proposal is for a new index on a registered table, or to drop a built one"

test "a proposal for a new index has that index's id, and a registered table" {
  expect broken_rule("bo", state => state.proposals.insert("again", proposal_for("wide", "bo")))
    == starts_right_rule
  expect broken_rule("bo", state => {
    state.force_proposal("new", ["age"])
    state.edit_proposal("new", it => { it.ask.table = "orders" })
    expect state.indexes.update("new", index => { index.table = "orders" })
  }) == starts_right_rule

  expect broken_rule("bo", state => {
    state.force_proposal("new", ["age"])
    state.proposals.insert("other", state.proposals.get("new") else panic("it was just added"))
    state.proposals.remove("new")
  }) == starts_right_rule
}

test "an index that's already being dropped can't get a second proposal" {
  expect broken_rule_from(built_state(), "bo", state => state.force_drop("drop")) is none
  expect broken_rule_from(dropping_state(), "bo", state => state.force_drop("again"))
    == starts_right_rule
}

test "one change can't make two proposals for an index" {
  expect broken_rule_from(built_state(), "bo", state => {
    for id in ["drop", "again"] { state.force_drop(id) }
  }) == "an index has one proposal at a time"
}

// Adds a proposal, "new", to replace the sample's index, as Bo would.
fn State.force_replacement(edit self, id: Str = "new", columns: Columns = ["surname"]) {
  @force_proposal(id, columns)
  wide = OldIndex { id: "wide", columns: ["surname", "city"], size_bytes: 60 }
  @edit_proposal(id, it => { it.ask = Ask { ..it.ask, kind: :replace, replaces: [wide] } })
  @edit_index("wide", it => { it = Index { ..it, stage: :drop_proposed, replaced_by: id } })
}

fn State.edit_index(edit self, id: Str, change: fn(edit Index)) {
  expect @indexes.update(id, change)
}

fn replacing_state() -> State {
  var state = built_state()
  state.force_replacement()
  state
}

// Both indexes have 60 bytes, so the new one needs no space of its own.
fn State.force_replacement_approval(edit self) {
  @set_status(:approved, "new")
  @set_stage(:drop_approved)
  @edit_index("new", it => { it = Index { ..it, stage: :approved, reused_bytes: 60 } })
}

test "a replacement is excused only the cover of the indexes that it replaces" {
  var state = built_state()
  expect broken_rule_from(state, "bo", it => it.force_replacement()) is none

  state.force_proposal("other", ["surname", "age"])
  expect broken_rule_from(state, "bo", it => it.force_replacement())
    == "a new index isn't covered by another"
}

test "a replacement reuses just as much space as its old indexes have" {
  expect broken_rule_from(replacing_state(), "ann", it => it.force_replacement_approval()) is none
  expect broken_rule_from(replacing_state(), "ann", state => {
    state.force_replacement_approval()
    state.edit_index("new", it => { it.reused_bytes = 59 })
    state.edit_table(it => { it.used_bytes = 61 })
  }) == "an index follows its proposal"

  expect broken_rule("ann", state => {
    state.force_approval(0)
    state.edit_index("wide", it => { it.reused_bytes = 60 })
  }) == "an index follows its proposal"
}

test "a replacement's old index goes exactly when its new one is built" {
  var approved = replacing_state()
  approved.force_replacement_approval()
  (status, has_old, has_new) = (each(Status.done, :canceled), each(false, true), each(false, true))
  is_right = has_new == (status is :done) and has_old != has_new
  rule: Text? = if is_right { none } else { "an index follows its proposal" }

  // The larger budget lets the table's total be right even if both are kept.
  approved.edit_table(it => { it.budget_bytes = 120 })
  expect broken_rule_from(approved, "ann", state => {
    state.set_status(status, "new")
    state.edit_table(it => {
      it.used_bytes = 60 * [has_old, has_new].count(is_kept => is_kept)
    })

    for (id, is_kept) in [("wide", has_old), ("new", has_new)] {
      state.edit_index(id, it => {
        it = Index { ..it, stage: :built, replaced_by: none, reused_bytes: 0 }
      })

      if not is_kept { state.indexes.remove(id) }
    }
  }) == rule
}

test "a replacement describes its old index truly, and that index names it" {
  expect broken_rule_from(built_state(), "bo", state => {
    state.force_replacement()
    match each(0..4) {
      0 => state.edit_index("wide", it => { it.replaced_by = none })
      1 => state.edit_index("wide", it => { it.replaced_by = "other" })
      2 => state.edit_proposal("new", it => { it.ask.replaces[0].size_bytes = 61 })
      else => state.edit_proposal("new", it => { it.ask.replaces[0].columns = ["surname"] })
    }
  }) == "an index follows its proposal"
}

test "only built indexes are replaced" {
  expect broken_rule_from(dropping_state(), "ann", state => {
    state.force_replacement()
    state.edit_proposal("new", it => { it.ask.proposer = "ann" })
  }) == "only built indexes are replaced"
}

test "a proposal can't be saved with an old index twice" {
  wide = OldIndex { id: "wide", columns: ["surname", "city"], size_bytes: 60 }
  expect OldIndexes.of([wide, OldIndex { ..wide, id: "other" }]) is not none
  expect OldIndexes.of([wide, OldIndex { ..wide, id: "other" }, wide]) is none
}

// Changes the size of the sample's index, which has to take space, and its table's total with it.
fn State.resize_index(edit self, size_bytes: IndexSize) {
  @edit_index("wide", it => { it.size_bytes = size_bytes })
  @edit_table(it => { it.used_bytes = size_bytes })
}

fn State.force_real_size(edit self, actual_bytes: IndexSize?, size_bytes: IndexSize) {
  @edit_proposal("wide", it => { it.actual_bytes = actual_bytes })
  @resize_index(size_bytes)
}

test "an index is built at the real size that its proposal records, or else at its estimate" {
  (actual_bytes, size_bytes) = (each<IndexSize?>(none, 45, 70), each<IndexSize>(45, 60, 70))
  is_right = size_bytes == (actual_bytes else 60)
  rule: Text? = if is_right { none } else { "an index follows its proposal" }
  expect broken_rule_from(approved_state(), "ann", state => {
    state.force_finish()
    state.force_real_size(actual_bytes, size_bytes)
  }) == rule
}

test "a table counts a real size in place of the estimate" {
  expect broken_rule_from(approved_state(), "ann", state => {
    state.force_finish()
    state.force_real_size(45, 45)
    state.edit_table(it => { it.used_bytes = 60 })
  }) == "a table uses the space of its approved and built indexes"
}

test "a real size can't be added, changed or erased once its proposal is done" {
  (first, second) = each<(IndexSize?, IndexSize?)>((none, 45), (45, 50), (45, none))
  var done = built_state()
  done.force_real_size(first, first else 60)
  expect broken_rule_from(done, "ann", state => state.force_real_size(second, second else 60))
    == "a proposal moves forward a step at a time, and asks for the same thing"
}

test "an index's size can't change before it's built, or afterward" {
  before = match each(0..3) {
    0 => approved_state()
    1 => built_state()
    else => dropping_state()
  }

  expect broken_rule_from(before, "ann", state => state.resize_index(45)) == index_is_fixed_rule
  expect broken_rule_from(built_state(), "ann", state => {
    state.force_drop("drop")
    state.edit_proposal("drop", it => {
      it.ask = Ask { ..it.ask, size_bytes: 45, proposer: "ann" }
    })

    state.resize_index(45)
  }) == index_is_fixed_rule
}

test "a developer's 101st pending index is over the quota" {
  var state = sample_state()
  for number in 1..99 { state.force_proposal("{number}", ["c{number}"]) }
  expect broken_rule_from(state, "bo", it => it.force_proposal("last", ["last"])) is none

  state.force_proposal("last", ["last"])
  expect broken_rule_from(state, "bo", it => it.force_proposal("extra", ["extra"]))
    == "a new index is within the quotas"
}

test "a table's 1,001st index is over the quota" {
  var state = sample_state()
  for number in 1..999 { state.indexes.insert("{number}", index_on(["c{number}"])) }
  expect broken_rule_from(state, "bo", it => it.force_proposal("last", ["last"])) is none

  state.force_proposal("last", ["last"])
  expect broken_rule_from(state, "bo", it => it.force_proposal("extra", ["extra"]))
    == "a new index is within the quotas"
}
