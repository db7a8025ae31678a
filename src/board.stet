// What developers and owners do, as changes to a State. Nothing here knows about HTTP.
import server/saved_state { Tx }
import ./columns { begins_with, Columns, match_start_of, NewColumns }
import ./lifecycle { Action, Kind, Stage, stage_for, Status }
import ./soundness {
  charge, concerns, is_replaced, is_sound, old_total, space_taken_is_never_negative,
}
import ./state {
  Ask, Decision, developer_role, Index, IndexSize, is_covered, is_covered_by, max_indexes_per_table,
  max_pending_per_developer, max_replaced, OldIndex, OldIndexes, Proposal, State, Table,
}

pub type Refusal =
  | not_a_developer
  | no_such_table
  | covered(Text)  // This has the id of the index that's responsible.
  | table_is_full
  | too_many_pending
  | no_such_index
  | not_droppable(Stage)
  | no_such_old_index(id: Text)
  | not_replaceable(id: Text, stage: Stage)
  | no_such_proposal
  | not_the_owner
  | wrong_status(Status)
  | drop_has_no_size
  | over_budget(needed_bytes: Int, free_bytes: Int)

// ## Cover

// Ids sort by age, as `Tx.new_id` promises.
spec fn is_oldest_cover(
  state: State,
  found: Str,
  table: Str,
  wanted: Columns,
  other_than: [Text],
) -> Bool {
  every id: Text {
    other_than.has(id) or not is_covered_by(state, id, table, wanted) or found <= id
  }
}

// Returns the id of the oldest index on the table that covers these columns. An index isn't
// covered by itself or by those that it replaces, so pass their ids as `other_than`.
pub fn find_cover(state: State, table: Str, wanted: Columns, other_than: [Text]) -> Text? {
  claim if result is some(id) {
    not other_than.has(id) and is_covered_by(state, id, table, wanted)
  }

  claim if result is some(id) { is_oldest_cover(state, id, table, wanted, other_than) }
  claim if result is none {
    every id: Text {
      other_than.has(id) or not is_covered_by(state, id, table, wanted)
    }
  }

  for row in state.indexes.all_with_key(it => it.table, table) {
    index = row.value()
    if index.stage.gives_cover
        and begins_with(index.columns, wanted)
        and not other_than.has(row.key()) {
      return row.key()
    }
  }

  none
}

spec fn is_redundant(state: State, id: Str, table: Str, columns: Columns) -> Bool {
  state.indexes.row(id) is some(index)
    and index.table == table
    and index.stage is :built
    and match_start_of(index.columns, columns)
}

// Returns the ids of the table's built indexes that these columns cover, oldest first.
pub fn find_redundant(state: State, table: Str, columns: Columns) -> List<Text> {
  claim every id: Text { result.has(id) == is_redundant(state, id, table, columns) }

  var ids = List<Text>()
  for row in state.indexes.all_with_key(it => it.table, table) {
    invariant every id: Text {
      if is_redundant(state, id, table, columns) { ids.has(id) or _rest.rows_left().has(id) }
    }

    index = row.value()
    if index.stage is :built and begins_with(columns, index.columns) { ids.push(row.key()) }
  }

  ids
}

// ## Proposing

// The claims on quotas write out NOTES.md's numbers. If they used the code's constants, a slip in
// one of those would change the claim too, and it would still be proved.
spec fn is_full(state: State, table: Str) -> Bool {
  state.indexes.rows_with(it => it.table, table).size() >= 1_000
}

spec fn has_too_many_pending(state: State, table: Str, proposer: Str) -> Bool {
  state.proposals.rows_with(it => it.pending_indexes, (table, proposer)).size() >= 100
}

// No row counts toward a quota that NOTES.md doesn't say it should.
pub proof fn quotas_count_no_other_rows(state: State, id: Text, table: Text, proposer: Text) {
  claim if state.indexes.rows_with(it => it.table, table).has(id) {
    state.indexes.row(id)?.table == table
  }

  claim if state.proposals.rows_with(it => it.pending_indexes, (table, proposer)).has(id) {
    state.proposals.row(id) is some(Proposal { ask, status: :pending, .. })
      and ask.kind is :create | :replace
      and ask.table == table
      and ask.proposer == proposer
  }
}

fn quota_refusal(state: State, table: Str, proposer: Str) -> Refusal? {
  if state.indexes.count_by(it => it.table, table) >= max_indexes_per_table {
    return :table_is_full
  }

  pending = state.proposals.count_by(it => it.pending_indexes, (table, proposer))
  if pending >= max_pending_per_developer { :too_many_pending } else { none }
}

spec fn leaves_other_indexes(before: State, after: State, ask: Ask) -> Bool {
  every id: Text {
    concerns(ask, id) or after.indexes.row(id) == before.indexes.row(id)
  }
}

// Whether each table's total has moved by as much as its indexes' space.
spec fn keeps_totals(before: State, after: State) -> Bool {
  every name: Text {
    after.indexes.sum_change(before.indexes, index => charge(index, name))
      == (after.tables.row(name)?.used_bytes else 0) - (before.tables.row(name)?.used_bytes else 0)
  }
}

// Whether a change added one pending proposal, by its caller, that asks this of an index. It has to
// leave everything else alone, apart from that index and those that it replaces.
spec fn is_new_proposal(
  before: State,
  after: State,
  tx: Tx,
  id: Str,
  kind: Kind,
  index_id: Str,
  index: Index,
  replaced_ids: [Text],
) -> Bool {
  before.proposals.row(id) is none
    and after.proposals.row(id) is some(Proposal { ask, status: :pending, decisions: [], .. })
    and (ask.kind == kind and ask.index_id == index_id)
    and (ask.table == index.table
      and ask.columns == index.columns
      and ask.size_bytes == index.size_bytes)
    and (ask.proposer == tx.user_id and ask.at == tx.now)
    and after.proposals.differs_only_at(before.proposals, id)
    and ask.replaces.map(it => it.id) == replaced_ids
    and leaves_other_indexes(before, after, ask)
    and identical(after.tables, before.tables)
    and identical(after.developers, before.developers)
}

pub type ReplacedIds = List<Text>
  where it.size <= max_replaced, "can have at most 16 ids",
    every at in 0..it.size {
      every earlier in 0..at { it[earlier] != it[at] }
    }, "can't have an id twice"

spec fn can_replace(state: State, table: Str, ids: [Text]) -> Bool {
  every id in ids {
    state.indexes.row(id) is some(index) and index.table == table and index.stage is :built
  }
}

spec fn is_first_at_fault(state: State, table: Str, ids: [Text], id: Str) -> Bool {
  any at in 0..ids.size {
    ids[at] == id and can_replace(state, table, ids[..at]) and not can_replace(state, table, [id])
  }
}

// Describes the indexes that a proposal would replace, or refuses the first that it can't.
fn find_replaced(state: State, table: Str, ids: ReplacedIds) -> OldIndexes {
  claim succeeds == can_replace(state, table, ids)
  claim if fails {
    fails Refusal.no_such_old_index(_) or fails Refusal.not_replaceable(_, _)
  }

  claim if fails Refusal.no_such_old_index(id) {
    is_first_at_fault(state, table, ids, id) and state.indexes.row(id)?.table != table
  }

  claim if fails Refusal.not_replaceable(id, stage) {
    is_first_at_fault(state, table, ids, id)
      and state.indexes.row(id) is some(index)
      and (index.table == table and index.stage == stage)
  }

  claim if succeeds { result.map(it => it.id) == ids }
  claim if succeeds {
    every replaced in result {
      state.indexes.row(replaced.id) == Index {
        table,
        columns: replaced.columns,
        size_bytes: replaced.size_bytes,
        stage: :built,
      }
    }
  }

  var found = List<OldIndex>()
  for id in ids {
    index = state.indexes.get(id) else fail Refusal.no_such_old_index(id)
    if index.table != table { fail Refusal.no_such_old_index(id) }
    if index.stage is not :built { fail Refusal.not_replaceable(id, index.stage) }
    found.push(OldIndex { id, columns: index.columns, size_bytes: index.size_bytes })
  }

  found
}

// Returns the proposal's id, which is also the new index's.
pub fn propose_index(
  edit state: State,
  edit tx: Tx,
  table: Str,
  columns: NewColumns,
  size_bytes: IndexSize,
  replaced_ids: ReplacedIds = [],
) -> Text {
  claim succeeds
    == (tx.role == developer_role
      and (old state).tables.has(table)
      and can_replace(old state, table, replaced_ids)
      and not is_covered(old state, table, columns, replaced_ids)
      and not is_full(old state, table)
      and not has_too_many_pending(old state, table, tx.user_id))

  claim if fails Refusal.covered(other) {
    not replaced_ids.has(other) and is_covered_by(old state, other, table, columns)
  }

  claim if fails Refusal.covered(other) {
    is_oldest_cover(old state, other, table, columns, replaced_ids)
  }

  // No quota hides that answer.
  claim if tx.role == developer_role
      and (old state).tables.has(table)
      and can_replace(old state, table, replaced_ids)
      and is_covered(old state, table, columns, replaced_ids) {
    fails Refusal.covered(_)
  }

  claim if succeeds {
    (old state).indexes.row(result) is none
      and state.indexes.row(result) is some(index)
      and index == Index { table, columns, size_bytes, stage: :proposed }
      and is_new_proposal(
        old state,
        state,
        tx,
        result,
        if replaced_ids.is_empty() { :create } else { :replace },
        result,
        index,
        replaced_ids,
      )
  }

  claim if succeeds {
    every id in replaced_ids {
      (old state).indexes.row(id) is some(index)
        and state.indexes.row(id) == Index { ..index, stage: :drop_proposed, replaced_by: result }
    }
  }

  claim if fails { identical(state, old state) }

  claim if is_sound(old state) { is_sound(state) }
  claim keeps_totals(old state, state)

  claim if succeeds {
    state.indexes.rows_with(it => it.table, table).size() <= 1_000
  }

  // The same index can't be asked for twice in a row.
  claim if succeeds { is_covered_by(state, result, table, columns) }

  if tx.role != developer_role { fail Refusal.not_a_developer }
  if not state.tables.has(table) { fail Refusal.no_such_table }
  replaces = find_replaced(state, table, replaced_ids)
  if find_cover(state, table, columns, other_than: replaced_ids) is some(other) {
    fail Refusal.covered(other)
  }

  if quota_refusal(state, table, tx.user_id) is some(refusal) { fail refusal }

  id = tx.new_id()
  ask = Ask {
    kind: if replaces.is_empty() { :create } else { :replace },
    table,
    index_id: id,
    columns,
    size_bytes,
    proposer: tx.user_id,
    at: tx.now,
    replaces,
  }

  proposal = Proposal { ask }
  state.proposals.insert(id, proposal)
  state.indexes.insert(id, Index { table, columns, size_bytes, stage: :proposed })
  move_old_indexes(edit state, proposal)
  id
}

// Returns the proposal's id. Only a built index can be dropped, so an index never has two open
// proposals.
pub fn propose_drop(edit state: State, edit tx: Tx, index_id: Str) -> Text {
  claim succeeds
    == (tx.role == developer_role and (old state).indexes.row(index_id)?.stage == Stage.built)

  claim if succeeds and (old state).indexes.row(index_id) is some(index) {
    state.indexes.row(index_id) == Index { ..index, stage: :drop_proposed }
      and is_new_proposal(old state, state, tx, result, :drop, index_id, index, [])
  }

  claim if fails { identical(state, old state) }

  if tx.role != developer_role { fail Refusal.not_a_developer }
  index = state.indexes.get(index_id) else fail Refusal.no_such_index
  Index { table, columns, size_bytes, stage, .. } = index
  if stage is not :built { fail Refusal.not_droppable(stage) }

  id = tx.new_id()
  ask = Ask { kind: :drop, table, index_id, columns, size_bytes, proposer: tx.user_id, at: tx.now }
  state.proposals.insert(id, Proposal { ask })
  state.indexes.put(index_id, Index { ..index, stage: :drop_proposed })
  id
}

// ## Deciding

// The claims use this in place of `Kind.builds_index`, so that they'd catch a slip in that column.
spec fn asks_for_new_index(ask: Ask) -> Bool { ask.kind is :create | :replace }

// How an action changes the space that a table uses. A drop frees nothing until it's done, and nor
// does a replacement. A real size takes the place of all that was held for the proposal.
spec fn change_in_space(ask: Ask, action: Action, actual_bytes: IndexSize?) -> Int {
  built_bytes = actual_bytes else ask.size_bytes
  match (ask.kind, action) {
    (:create, :approve) => ask.size_bytes
    (:create, :finish) => built_bytes - ask.size_bytes
    (:create, :cancel) | (:drop, :finish) => -ask.size_bytes
    (:replace, :approve) => max(ask.size_bytes - old_total(ask), 0)
    (:replace, :cancel) => -max(ask.size_bytes - old_total(ask), 0)
    (:replace, :finish) => built_bytes - max(old_total(ask), ask.size_bytes)
    _ => 0
  }
}

// Whether a proposal's index covers others once the action is taken.
spec fn covers_after(ask: Ask, action: Action) -> Bool {
  match ask.kind {
    :create | :replace => action is :approve | :finish
    :drop => action is :reject | :cancel
  }
}

// Whether the action would approve a new index that another one covers.
spec fn approves_covered(state: State, ask: Ask, action: Action) -> Bool {
  (ask.kind, action) is (:create | :replace, :approve) and any id: Text {
    not concerns(ask, id) and is_covered_by(state, id, ask.table, ask.columns)
  }
}

// Whether the action was taken for a replacement's new index and for every old one. So a table is
// never left with both sides built, or with neither.
spec fn moves_both_sides(before: State, after: State, ask: Ask, action: Action) -> Bool {
  every replaced in ask.replaces {
    before.indexes.row(replaced.id) is some(was) and match action {
      :approve => after.indexes.row(replaced.id) == Index { ..was, stage: :drop_approved }
        and after.indexes.row(ask.index_id)?.stage == Stage.approved
      :finish => after.indexes.row(replaced.id) is none
        and after.indexes.row(ask.index_id)?.stage == Stage.built
      :reject | :cancel => after.indexes.row(ask.index_id) is none
        and after.indexes.row(replaced.id) == Index { ..was, stage: :built, replaced_by: none }
    }
  }
}

// Whether a change touched only this proposal, its indexes and its table.
spec fn leaves_other_rows(before: State, after: State, id: Str, ask: Ask) -> Bool {
  after.proposals.differs_only_at(before.proposals, id)
    and leaves_other_indexes(before, after, ask)
    and after.tables.differs_only_at(before.tables, ask.table)
    and identical(after.developers, before.developers)
}

// Takes an owner's action on a proposal. `actual_bytes` is the real size of a new index that's
// being marked done.
pub fn decide(edit state: State, tx: Tx, id: Str, action: Action, actual_bytes: IndexSize? = none) {
  require actual_bytes is none or action is :finish

  // ### When it's refused

  // It succeeds just when the caller owns the table, the status suits the action, no covered index
  // would be approved, any real size is for a new index, and the result fits in the budget. The
  // stored rules can't say this, since they'd all hold if every decision were refused.
  claim succeeds
    == ((old state).proposals.row(id) is some(was)
      and (old state).tables.row(was.ask.table) is some(table)
      and table.owner == tx.user_id
      and was.status == (if action is :approve | :reject { Status.pending } else { :approved })
      and not approves_covered(old state, was.ask, action)
      and (actual_bytes is none or asks_for_new_index(was.ask))
      and table.used_bytes + change_in_space(was.ask, action, actual_bytes) <= table.budget_bytes)

  // Nothing that has happened since its approval keeps an owner from closing a proposal, unless
  // they say that its index is larger than was approved.
  claim if (old state).proposals.row(id) is some(Proposal { ask, status: :approved, .. })
      and (old state).tables.row(ask.table)?.owner == tx.user_id
      and action is :finish | :cancel
      and (if actual_bytes is some(size) { asks_for_new_index(ask) and size <= ask.size_bytes }) {
    succeeds
  }

  // An owner is told of cover just when there is some, whether or not the index would fit.
  claim (fails Refusal.covered(_))
    == ((old state).proposals.row(id) is some(was)
      and (old state).tables.row(was.ask.table)?.owner == tx.user_id
      and was.status is :pending
      and approves_covered(old state, was.ask, action))

  // A refusal for cover names the oldest covering index, apart from the proposal's own.
  claim if fails Refusal.covered(other) {
    (old state).proposals.row(id) is some(Proposal { ask, .. })
      and not concerns(ask, other)
      and is_covered_by(old state, other, ask.table, ask.columns)
      and is_oldest_cover(old state, other, ask.table, ask.columns, ask.index_ids())
  }

  // A refusal changes nothing.
  claim if fails { identical(state, old state) }

  // ### Space

  // The table's `used_bytes` moves by `change_in_space`, and its owner and budget stay the same.
  claim if succeeds and (old state).proposals.row(id) is some(was) {
    (old state).tables.row(was.ask.table) is some(before)
      and state.tables.row(was.ask.table) is some(after)
      and after.used_bytes == before.used_bytes + change_in_space(was.ask, action, actual_bytes)
      and after == Table { ..before, used_bytes: after.used_bytes }
  }

  // Every table's `used_bytes` moves by as much as the space of its indexes.
  claim keeps_totals(old state, state)

  // An index is built at the size that its owner gave, or else at its estimate.
  claim if succeeds
      and action is :finish
      and (old state).proposals.row(id) is some(Proposal { ask, .. })
      and asks_for_new_index(ask) {
    state.indexes.row(ask.index_id)?.size_bytes == (actual_bytes else ask.size_bytes)
  }

  // A drop frees the size that its index was shown with, whatever was first estimated.
  claim if succeeds
      and action is :finish
      and (old state).proposals.row(id) is some(Proposal { ask, .. })
      and ask.kind is :drop {
    (old state).indexes.row(ask.index_id) is some(gone)
      and (old state).tables.row(gone.table) is some(before)
      and state.tables.row(gone.table)?.used_bytes == before.used_bytes - gone.size_bytes
  }

  // ### The proposal and its indexes

  // The proposal gets the action's status and any real size, records the decision, and still asks
  // for the same thing. Its indexes agree with it both before and after.
  claim if succeeds and (old state).proposals.row(id) is some(was) {
    state.proposals.row(id) is some(now)
      and (now.ask == was.ask and now.actual_bytes == actual_bytes)
      and ((old state).agrees_with(was) and state.agrees_with(now))
      and (action, now.status) is (:approve, :approved)
        | (:reject, :rejected)
        | (:cancel, :canceled)
        | (:finish, :done)
      and now.decisions
        == was.decisions + [Decision { status: now.status, by: tx.user_id, at: tx.now }]
  }

  // The proposal's index goes on covering others just when `covers_after` says so.
  claim if succeeds and (old state).proposals.row(id) is some(was) {
    covers_after(was.ask, action)
      == (state.indexes.row(was.ask.index_id) is some(index) and index.stage is not :drop_approved)
  }

  // A replacement is all or nothing.
  claim if succeeds and (old state).proposals.row(id) is some(was) {
    moves_both_sides(old state, state, was.ask, action)
  }

  // ### The rest of the store

  // No other row changes.
  claim if succeeds and (old state).proposals.row(id) is some(was) {
    leaves_other_rows(old state, state, id, was.ask)
  }

  // Sound rows stay sound, and are never taken for damaged ones.
  claim if is_sound(old state) { is_sound(state) }
  claim before damaged(_) { not is_sound(old state) }

  // ### The decision itself

  proposal = state.proposals.get(id) else fail Refusal.no_such_proposal
  var table = state.tables.get(proposal.ask.table) else damaged("a table is never removed")
  if table.owner != tx.user_id { fail Refusal.not_the_owner }
  if proposal.status != action.needs { fail Refusal.wrong_status(proposal.status) }
  if actual_bytes is not none and not proposal.ask.kind.builds_index {
    fail Refusal.drop_has_no_size
  }

  if not state.agrees_with(proposal) { damaged("an open proposal agrees with its indexes") }

  ask = proposal.ask
  if ask.kind.builds_index
      and action is :approve
      and find_cover(state, ask.table, ask.columns, other_than: ask.index_ids()) is some(other) {
    fail Refusal.covered(other)
  }

  decision = Decision { status: action.leaves, by: tx.user_id, at: tx.now }
  decisions = proposal.decisions + [decision]
  decided = Proposal { ask, status: action.leaves, decisions, actual_bytes }
  needed_bytes = space_held(decided) - space_held(proposal)
  free_bytes = table.budget_bytes - table.used_bytes
  if needed_bytes > free_bytes { fail Refusal.over_budget(needed_bytes, free_bytes) }

  set_index(edit state, ask.index_id, decided.expected_index())
  move_old_indexes(edit state, decided)

  // Freeing space never takes the total below zero, which would panic.
  prove if is_sound(old state) { table.used_bytes + needed_bytes >= 0 } by {
    space_taken_is_never_negative(state, ask.table)
  }

  table.used_bytes += needed_bytes
  state.tables.put(ask.table, table)
  state.proposals.put(id, decided)
}

// The space that a table holds for the indexes that a proposal would remove and build. An approved
// replacement holds room for one side or the other, and never for both together.
fn space_held(proposal: Proposal) -> Int {
  ask = proposal.ask
  old_bytes = if ask.kind.builds_index { ask.replaced_bytes() } else { ask.size_bytes }
  new_bytes: Int = if ask.kind.builds_index { ask.size_bytes } else { 0 }
  match proposal.status {
    :pending | :rejected | :canceled => old_bytes
    :approved => max(old_bytes, new_bytes)
    :done => proposal.actual_bytes else new_bytes
  }
}

// Leaves each index that a proposal replaces as its status says.
fn move_old_indexes(edit state: State, proposal: Proposal) {
  proved require every replaced in proposal.ask.replaces {
    state.indexes.row(replaced.id) is some(index)
      and index.table == proposal.ask.table
      and charge(index, index.table) == replaced.size_bytes
  }

  claim identical(state, State { ..old state, indexes: state.indexes })
  claim every replaced in proposal.ask.replaces {
    state.indexes.row(replaced.id) == proposal.expected_old_index(replaced)
  }

  claim every id: Text {
    is_replaced(proposal.ask, id) or state.indexes.row(id) == (old state).indexes.row(id)
  }

  claim every name: Text {
    state.indexes.sum_change((old state).indexes, index => charge(index, name))
      == if proposal.status is :done and name == proposal.ask.table {
        -old_total(proposal.ask)
      } else {
        0
      }
  }

  claim state.indexes.rows_with(it => it.table, proposal.ask.table).size()
    <= (old state).indexes.rows_with(it => it.table, proposal.ask.table).size()

  for at, replaced in proposal.ask.replaces {
    invariant every name: Text {
      state.indexes.sum_change((old state).indexes, index => charge(index, name))
        == if proposal.status is :done and name == proposal.ask.table {
          -proposal.ask.replaces[..at].sum(it => it.size_bytes)
        } else {
          0
        }
    }

    invariant state.indexes.rows_with(it => it.table, proposal.ask.table).size()
      <= (old state).indexes.rows_with(it => it.table, proposal.ask.table).size()

    invariant every later in at..proposal.ask.replaces.size {
      state.indexes.row(proposal.ask.replaces[later].id)
        == (old state).indexes.row(proposal.ask.replaces[later].id)
    }

    set_index(edit state, replaced.id, proposal.expected_old_index(replaced))
  }
}

fn set_index(edit state: State, id: Str, index: Index?) {
  match index {
    some(row) => state.indexes.put(id, row)
    none => state.indexes.remove(id)
  }
}

// Ends a request that met rows which this service couldn't have saved.
fn damaged(expected: Literal) -> never { panic(expected) }
