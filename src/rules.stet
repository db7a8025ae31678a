// The rules that every change has to follow, by subject. `State.rules` calls each group.
//
// Each rule ends with two lines. `keeps_rule` stops a change that breaks the rule from being saved,
// and `proved require` has `stet prove` show that no route makes such a change. Nothing inside a
// `proved require` runs, so the call has its own line, and a `kept_` variable joins the two.
//
// A change has to pass every rule, so their order makes no difference to what's saved. It only
// decides which one is named if several are broken, which is the first. Some tests in state.tests
// break several, and expect that name.
part of state

// ## Developers and tables

fn registration_rules(before: State, after: State, edit tx: Tx) {
  only_admin = after.developers.all_changes(before.developers, (_, _, _) => is_admin(tx))
  kept_only_admin = tx.keeps_rule("only the administrator registers developers", only_admin)
  proved require kept_only_admin

  admin_sets_terms = after.tables.all_changes(before.tables, (_, was, now) => {
    is_admin(tx) or (was?.owner == now?.owner and was?.budget_bytes == now?.budget_bytes)
  })

  kept_admin_sets_terms =
    tx.keeps_rule("only the administrator sets owners and budgets", admin_sets_terms)
  proved require kept_admin_sets_terms

  never_removed = after.developers.all_changes(before.developers, (_, _, now) => now is not none)
    and after.tables.all_changes(before.tables, (_, _, now) => now is not none)

  kept_never_removed = tx.keeps_rule("developers and tables are never removed", never_removed)
  proved require kept_never_removed

  owner_exists = after.tables.all_new_values(
    before.tables,
    table => table.owner,
    owner => after.developers.has(owner),
  )

  kept_owner_exists = tx.keeps_rule("a table's owner is a registered developer", owner_exists)
  proved require kept_owner_exists
}

// ## Cover

fn cover_rules(before: State, after: State, edit tx: Tx) {
  not_covered = after.all_new_indexes(before, (id, index) => {
    // The second test is for a change that adds or restores the covering index as well.
    own_ids = after.proposals.get(id)?.ask.index_ids() else [id]
    not before.has_cover_for(index, other_than: own_ids)
      and after.indexes.all_changes(
        before.indexes,
        (other_id, _, other) => own_ids.has(other_id) or other?.covers(index) != true,
      )
  })

  kept_not_covered = tx.keeps_rule("a new index isn't covered by another", not_covered)
  proved require kept_not_covered

  approved_uncovered = after.indexes.all_changes(before.indexes, (id, was, now) => {
    (some(Index { stage: :proposed, .. }), some(index)) = (was, now) else return true
    index.stage is :proposed or not after.has_cover_for(index, other_than: [id])
  })

  kept_approved_uncovered =
    tx.keeps_rule("an index isn't approved while another covers it", approved_uncovered)
  proved require kept_approved_uncovered
}

fn Index.covers(self, other: Index) -> Bool {
  claim result == covers(self, other.table, other.columns)

  @table == other.table and @stage is not :drop_approved and begins_with(@columns, other.columns)
}

fn State.has_cover_for(self, index: Index, other_than: [Text]) -> Bool {
  claim result == any id: Text {
    not other_than.has(id) and is_covered_by(self, id, index.table, index.columns)
  }

  for row in @indexes.all_with_key(it => it.table, index.table) {
    if row.value().covers(index) and not other_than.has(row.key()) { return true }
  }

  false
}

// ## Column names

// These apply only to new indexes, since earlier versions saved names that they'd refuse.
fn column_rules(before: State, after: State, edit tx: Tx) {
  names_show = after.all_new_indexes(before, (_, index) => are_visible(index.columns))
  kept_names_show = tx.keeps_rule("a new index's columns have nothing invisible", names_show)
  proved require kept_names_show

  names_bare = after.all_new_indexes(before, (_, index) => are_bare(index.columns))
  kept_names_bare = tx.keeps_rule("a new index's columns are bare names", names_bare)
  proved require kept_names_bare
}

// ## Space

// A Table's type keeps `used_bytes` within the budget. This keeps that amount honest.
fn space_rules(before: State, after: State, edit tx: Tx) {
  space_adds_up = after.tables.all_changes(
    before.tables,
    (name, _, _) => after.keeps_total(name, before),
  )
    and after.indexes.all_changes(before.indexes, (_, was, now) => {
      if was is some(index) and not after.keeps_total(index.table, before) { return false }
      index = now else return true
      after.keeps_total(index.table, before)
    })

  kept_space_adds_up =
    tx.keeps_rule("a table uses the space of its approved and built indexes", space_adds_up)
  proved require kept_space_adds_up
}

// Whether a table's `used_bytes` has moved by as much as the space of its indexes. It takes one
// table at a time, so that a proof can follow it through the loop over a replacement's indexes.
fn State.keeps_total(self, name: Str, before: State) -> Bool {
  claim if @indexes.sum_change(before.indexes, index => charge(index, name)) is some(change) {
    result
      == (change
        == (@tables.row(name)?.used_bytes else 0) - (before.tables.row(name)?.used_bytes else 0))
  }

  change = @indexes.total_change(before.indexes, index => {
    if index.table == name and index.stage is not :proposed {
      index.size_bytes - index.reused_bytes
    } else {
      0
    }
  })

  change == i128(@used_bytes(name) - before.used_bytes(name))
}

fn State.used_bytes(self, table: Str) -> Int { @tables.get(table)?.used_bytes else 0 }

// ## Who may propose and decide

fn permission_rules(before: State, after: State, edit tx: Tx) {
  own_proposals = after.proposals.all_changes(before.proposals, (_, was, now) => {
    was is not none or (now?.ask.proposer == tx.user_id and not is_admin(tx))
  })

  kept_own_proposals =
    tx.keeps_rule("a proposal is made by the developer that it names", own_proposals)
  proved require kept_own_proposals

  owner_decides = after.proposals.all_old_rows(
    before.proposals,
    proposal => before.is_owner(tx.user_id, proposal.ask.table),
  )
    and after.indexes.all_changes(before.indexes, (_, was, now) => match (was, now) {
      (none, some(index)) => index.stage is :proposed
      (some(index), _) => before.is_owner(tx.user_id, index.table)
        or (index.stage is :built
          and now == Index { ..index, stage: :drop_proposed, replaced_by: now?.replaced_by })
      (none, none) => true
    })

  kept_owner_decides = tx.keeps_rule("only a table's owner decides its proposals", owner_decides)
  proved require kept_owner_decides
}

fn State.is_owner(self, user: Str, table: Str) -> Bool { @tables.get(table)?.owner == user }

// ## A proposal's history

fn history_rules(before: State, after: State, edit tx: Tx) {
  in_order = after.proposals.all_changes(
    before.proposals,
    (_, was, now) => match (was?.status, now?.status) {
      (none, some(:pending)) => true
      (some(:pending), some(:approved | :rejected)) | (some(:approved), some(:canceled | :done)) =>
        was?.ask == now?.ask
      _ => false
    },
  )

  kept_in_order = tx.keeps_rule(
    "a proposal moves forward a step at a time, and asks for the same thing",
    in_order,
  )
  proved require kept_in_order

  true_history = after.proposals.all_changes(before.proposals, (_, was, now) => match (was, now) {
    (none, some(new)) => new.decisions.is_empty() and new.ask.at == tx.now
    (some(earlier), some(later)) => later.decisions
      == earlier.decisions + [Decision { status: later.status, by: tx.user_id, at: tx.now }]
    (_, none) => false
  })

  kept_true_history =
    tx.keeps_rule("a proposal keeps a true record of who decided, and when", true_history)
  proved require kept_true_history
}

// ## How an index may change

fn index_rules(before: State, after: State, edit tx: Tx) {
  index_follows = after.proposals.all_changes(before.proposals, (_, _, now) => {
    proposal = now else return true
    after.agrees_with(proposal)
  })

  kept_index_follows = tx.keeps_rule("an index follows its proposal", index_follows)
  proved require kept_index_follows

  // As an index is built, `index_follows` holds it to the size that its proposal records.
  index_is_fixed = after.indexes.all_changes(before.indexes, (_, was, now) => {
    (some(earlier), some(later)) = (was, now) else return true
    Index { stage, replaced_by, reused_bytes, .. } = later
    is_being_built = (earlier.stage, stage) is (:approved, :built)
    size_bytes = if is_being_built { later.size_bytes } else { earlier.size_bytes }
    later == Index { ..earlier, size_bytes, stage, replaced_by, reused_bytes }
  })

  kept_index_is_fixed = tx.keeps_rule(
    "an index keeps its table, its columns and, except as it's built, its size",
    index_is_fixed,
  )
  proved require kept_index_is_fixed

  has_proposal = after.indexes.all_changes(
    before.indexes,
    (id, _, _) => after.has_changed_proposal_for(id, before),
  )

  kept_has_proposal = tx.keeps_rule("an index changes only with its proposal", has_proposal)
  proved require kept_has_proposal
}

// ## Which indexes a proposal may be about

// Together, these keep an index from having two open proposals.
fn open_proposal_rules(before: State, after: State, edit tx: Tx) {
  starts_right = after.all_new_asks(before, (id, ask) => {
    stage = before.indexes.get(ask.index_id)?.stage
    match ask.kind {
      :create | :replace => ask.index_id == id and stage is none and after.tables.has(ask.table)
      :drop => stage is some(:built)
    }
  })

  kept_starts_right = tx.keeps_rule(
    "a proposal is for a new index on a registered table, or to drop a built one",
    starts_right,
  )
  proved require kept_starts_right

  replaces_built = after.all_new_asks(before, (_, ask) => {
    ask.replaces.all(it => before.indexes.get(it.id)?.stage == Stage.built)
  })

  kept_replaces_built = tx.keeps_rule("only built indexes are replaced", replaces_built)
  proved require kept_replaces_built

  one_at_a_time = after.proposals.all_changes(before.proposals, (id, _, now) => {
    proposal = now else return true
    not proposal.ask.index_ids()
      .any(it => after.has_changed_proposal_for(it, before, other_than: id))
  })

  kept_one_at_a_time = tx.keeps_rule("an index has one proposal at a time", one_at_a_time)
  proved require kept_one_at_a_time
}

// ## Quotas

fn quota_rules(before: State, after: State, edit tx: Tx) {
  within_quotas = after.indexes.all_new_values(
    before.indexes,
    index => index.table,
    table => after.indexes.count_by(it => it.table, table) <= max_indexes_per_table,
  )
    and after.all_new_asks(before, (_, ask) => {
      ask.kind is :drop
        or after.proposals.count_by(it => it.pending_indexes, (ask.table, ask.proposer))
          <= max_pending_per_developer
    })

  kept_within_quotas = tx.keeps_rule("a new index is within the quotas", within_quotas)
  proved require kept_within_quotas
}

// ## What several groups ask about a change

fn is_admin(tx: Tx) -> Bool { tx.role >= admin_role }

// Whether each index that the change added passes the test, which is also given its id.
fn State.all_new_indexes(self, before: State, passes: fn(Text, Index) -> Bool) -> Bool {
  @indexes.all_changes(before.indexes, (id, was, now) => {
    (none, some(index)) = (was, now) else return true
    passes(id, index)
  })
}

// Whether what each new proposal asks for passes the test, which is also given the proposal's id.
fn State.all_new_asks(self, before: State, passes: fn(Text, Ask) -> Bool) -> Bool {
  @proposals.all_changes(before.proposals, (id, was, now) => {
    (none, some(Proposal { ask, .. })) = (was, now) else return true
    passes(id, ask)
  })
}

fn State.has_changed_proposal_for(
  self,
  index_id: Str,
  before: State,
  other_than: Text? = none,
) -> Bool {
  not @proposals.all_changes(
    before.proposals,
    (id, _, now) => other_than == id or now?.ask.is_about(index_id) != true,
  )
}

fn Ask.is_about(self, index_id: Str) -> Bool {
  claim result == concerns(self, index_id)

  @index_id == index_id or @replaces.any(it => it.id == index_id)
}
