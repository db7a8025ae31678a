// The stored data, and the rules that every change to it has to follow.
import error
import server/saved_state { Tx }
import server/store
import ./columns { are_bare, are_visible, begins_with, Columns, match_start_of }
import ./lifecycle { Kind, Stage, stage_for, Status }
import ./soundness { charge, concerns, is_sound }

pub const developer_role = 0
pub const admin_role = 1

// Names have no capitals, so no two differ only in case, and no developer can have the
// administrator's id, which is ADMIN_TOKEN.
pub type Name = Text
  where is_name(it), "must be 1 to 128 of a-z, 0-9 and _ - . @ $, and not begin with a dot"

const name_characters = ascii_set("abcdefghijklmnopqrstuvwxyz0123456789_-.@$")

fn is_name(text: Str) -> Bool {
  1 <= text.size <= 128
    and not text.starts_with(".")
    and text.bytes.all(byte => name_characters.has(byte))
}

// The hash is in hex. A developer whose token was revoked has none, and keeps their name.
pub data Developer { token_hash: Text? }

pub data DeveloperKeys { token_hash: store.Index<Text> }

pub DeveloperKeys is store.Indexes<Text, Developer> {
  fn add_keys(edit self, _name: Text, developer: Developer) {
    if developer.token_hash is some(hash) { @token_hash.add_unique(hash) }
  }
}

// A petabyte. Any JSON reader holds a number of this size exactly.
pub const max_bytes = 1_000_000_000_000_000
pub type ByteCount = Int where 0 <= it <= max_bytes
pub type IndexSize = Int where 1 <= it <= max_bytes

// One of the real database's tables.
pub data Table { owner: Name, budget_bytes: ByteCount, used_bytes: ByteCount = 0 }
  where used_bytes <= budget_bytes

// An index that the real database has, or may come to have. Its id is that of the proposal that
// asked for it. Its row is removed when it's turned down or dropped.
pub data Index {
  table: Text,
  columns: Columns,
  size_bytes: IndexSize,
  stage: Stage,
  replaced_by: Text? = none,  // the open proposal that would replace it
  // While a replacement is approved, this much of its new index is in the old ones' space.
  reused_bytes: ByteCount = 0,
}
  where replaced_by is none or stage is :drop_proposed | :drop_approved,
    reused_bytes == 0 or (stage is :approved and reused_bytes <= size_bytes)

pub data IndexKeys { table: store.Index<Text> }

pub IndexKeys is store.Indexes<Text, Index> {
  fn add_keys(edit self, _id: Text, index: Index) { @table.add(index.table) }
}

// An index that a proposal replaces.
pub data OldIndex { id: Text, columns: Columns, size_bytes: IndexSize }

pub const max_replaced = 16

// An index that was listed twice would lend its space twice.
pub type OldIndexes = List<OldIndex>
  where it.size <= max_replaced,
    every at in 0..it.size {
      every earlier in 0..at { it[earlier].id != it[at].id }
    }

// What a proposal asks for. It describes its indexes, so that it makes sense once they're gone.
pub data Ask {
  kind: Kind,
  table: Text,
  index_id: Text,
  columns: Columns,
  size_bytes: IndexSize,
  proposer: Text,
  at: Moment,
  replaces: OldIndexes = [],
} where (kind is :replace) == (replaces.size > 0)

fn Ask.is_about(self, index_id: Str) -> Bool {
  claim result == concerns(self, index_id)

  @index_id == index_id or @replaces.any(it => it.id == index_id)
}

// The ids of all the indexes that it's about.
pub fn Ask.index_ids(self) -> List<Text> {
  claim every id: Text { result.has(id) == concerns(self, id) }

  [@index_id] + @replaces.map(it => it.id)
}

pub fn Ask.replaced_bytes(self) -> Int { @replaces.sum(it => it.size_bytes) }

// Who gave a proposal a status, and when.
pub data Decision { status: Status, by: Text, at: Moment }

pub data Proposal {
  ask: Ask,
  status: Status = :pending,
  decisions: List<Decision> = [],
  actual_bytes: IndexSize? = none,  // the new index's real size, if its owner gave one
} where actual_bytes is none or (status is :done and ask.kind is not :drop)

// The index as this proposal leaves it, or none if that's gone.
pub fn Proposal.expected_index(self) -> Index? {
  stage = try stage_for(@ask.kind, @status)
  Index {
    table: @ask.table,
    columns: @ask.columns,
    size_bytes: @actual_bytes else @ask.size_bytes,
    stage,
    reused_bytes: if stage is :approved { min(@ask.size_bytes, @ask.replaced_bytes()) } else { 0 },
  }
}

// The same for one of the indexes that it replaces.
pub fn Proposal.expected_old_index(self, replaced: OldIndex) -> Index? {
  stage = try stage_for(:drop, @status)
  Index {
    table: @ask.table,
    columns: replaced.columns,
    size_bytes: replaced.size_bytes,
    stage,
    replaced_by: if stage is :built { none } else { @ask.index_id },
  }
}

pub data ProposalKeys {
  table_and_status: store.Index<(Text, Text)>,
  pending_indexes: store.Index<(Text, Text)>,  // by table and proposer
}

// In a key of `table_and_status`, this stands for any table or any status.
pub const wildcard = ""

pub ProposalKeys is store.Indexes<Text, Proposal> {
  fn add_keys(edit self, _id: Text, proposal: Proposal) {
    @table_and_status.add((proposal.ask.table, proposal.status.name))
    @table_and_status.add((proposal.ask.table, wildcard))
    @table_and_status.add((wildcard, proposal.status.name))
    @table_and_status.add((wildcard, wildcard))
    if proposal.ask.kind is not :drop and proposal.status is :pending {
      @pending_indexes.add((proposal.ask.table, proposal.ask.proposer))
    }
  }
}

// Each proposal is compared with all of its table's indexes, so their number is limited. The second
// limit keeps one developer from taking all of those places.
pub const max_indexes_per_table = 1_000
pub const max_pending_per_developer = 100

pub type State {
  pub developers: store.Table<Text, Developer, store.InMemory, DeveloperKeys> = store.Table(),
  pub tables: store.Table<Text, Table> = store.Table(),  // by name
  pub indexes: store.Table<Text, Index, store.InMemory, IndexKeys> = store.Table(),
  pub proposals: store.Table<Text, Proposal, store.InMemory, ProposalKeys> = store.Table(),
}

pub State is store.Tables

pub const database = saved_state.Database<State>.new()

pub State is saved_state.Stored {
  // A token may be revoked while a request that used it is waiting for its turn.
  fn check_caller(self, user: saved_state.AppUser, _now: Moment) {
    hash = user.key_hash else return
    if @developers.get(user.id)?.token_hash != hash { fail error.new(401, code: "token_revoked") }
  }

  fn rules(before: State, after: State, edit tx: Tx) {
    // A new table won't compile until it's listed here.
    State { developers, tables, indexes, proposals } = after
    is_admin = tx.role >= admin_role

    only_admin = developers.all_changes(before.developers, (_, _, _) => is_admin)
    kept_only_admin = tx.keeps_rule("only the administrator registers developers", only_admin)
    proved require kept_only_admin

    admin_sets_terms = tables.all_changes(before.tables, (_, was, now) => {
      is_admin or (was?.owner == now?.owner and was?.budget_bytes == now?.budget_bytes)
    })

    kept_admin_sets_terms =
      tx.keeps_rule("only the administrator sets owners and budgets", admin_sets_terms)
    proved require kept_admin_sets_terms

    never_removed = developers.all_changes(before.developers, (_, _, now) => now is not none)
      and tables.all_changes(before.tables, (_, _, now) => now is not none)

    kept_never_removed = tx.keeps_rule("developers and tables are never removed", never_removed)
    proved require kept_never_removed

    owner_exists =
      tables.all_new_values(before.tables, table => table.owner, owner => developers.has(owner))

    kept_owner_exists = tx.keeps_rule("a table's owner is a registered developer", owner_exists)
    proved require kept_owner_exists

    not_covered = indexes.all_changes(before.indexes, (id, was, now) => {
      (none, some(index)) = (was, now) else return true

      // The second test is for a change that adds or restores the covering index as well.
      own_ids = proposals.get(id)?.ask.index_ids() else [id]
      not before.has_cover_for(index, other_than: own_ids)
        and indexes.all_changes(
          before.indexes,
          (other_id, _, other) => own_ids.has(other_id) or other?.covers(index) != true,
        )
    })

    kept_not_covered = tx.keeps_rule("a new index isn't covered by another", not_covered)
    proved require kept_not_covered

    approved_uncovered = indexes.all_changes(before.indexes, (id, was, now) => {
      (some(Index { stage: :proposed, .. }), some(index)) = (was, now) else return true
      index.stage is :proposed or not after.has_cover_for(index, other_than: [id])
    })

    kept_approved_uncovered =
      tx.keeps_rule("an index isn't approved while another covers it", approved_uncovered)
    proved require kept_approved_uncovered

    names_show = indexes.all_changes(before.indexes, (_, was, now) => {
      (none, some(index)) = (was, now) else return true
      are_visible(index.columns)
    })

    kept_names_show = tx.keeps_rule("a new index's columns have nothing invisible", names_show)
    proved require kept_names_show

    names_bare = indexes.all_changes(before.indexes, (_, was, now) => {
      (none, some(index)) = (was, now) else return true
      are_bare(index.columns)
    })

    kept_names_bare = tx.keeps_rule("a new index's columns are bare names", names_bare)
    proved require kept_names_bare

    own_proposals = proposals.all_changes(before.proposals, (_, was, now) => {
      was is not none or (now?.ask.proposer == tx.user_id and not is_admin)
    })

    kept_own_proposals =
      tx.keeps_rule("a proposal is made by the developer that it names", own_proposals)
    proved require kept_own_proposals

    // No table can be over its budget, by its type. This rule keeps the amount honest.
    space_adds_up = tables.all_changes(
      before.tables,
      (name, _, _) => after.keeps_total(name, before),
    )
      and indexes.all_changes(before.indexes, (_, was, now) => {
        if was is some(index) and not after.keeps_total(index.table, before) { return false }
        index = now else return true
        after.keeps_total(index.table, before)
      })

    kept_space_adds_up =
      tx.keeps_rule("a table uses the space of its approved and built indexes", space_adds_up)
    proved require kept_space_adds_up

    owner_decides = proposals.all_old_rows(
      before.proposals,
      proposal => before.is_owner(tx.user_id, proposal.ask.table),
    )
      and indexes.all_changes(before.indexes, (_, was, now) => match (was, now) {
        (none, some(index)) => index.stage is :proposed
        (some(index), _) => before.is_owner(tx.user_id, index.table)
          or (index.stage is :built
            and now == Index { ..index, stage: :drop_proposed, replaced_by: now?.replaced_by })
        (none, none) => true
      })

    kept_owner_decides = tx.keeps_rule("only a table's owner decides its proposals", owner_decides)
    proved require kept_owner_decides

    in_order = proposals.all_changes(
      before.proposals,
      (_, was, now) => match (was?.status, now?.status) {
        (none, some(:pending)) => true
        (some(:pending), some(:approved | :rejected))
          | (some(:approved), some(:canceled | :done)) => was?.ask == now?.ask
        _ => false
      },
    )

    kept_in_order = tx.keeps_rule(
      "a proposal moves forward a step at a time, and asks for the same thing",
      in_order,
    )
    proved require kept_in_order

    true_history = proposals.all_changes(before.proposals, (_, was, now) => match (was, now) {
      (none, some(new)) => new.decisions.is_empty() and new.ask.at == tx.now
      (some(earlier), some(later)) => later.decisions
        == earlier.decisions + [Decision { status: later.status, by: tx.user_id, at: tx.now }]
      (_, none) => false
    })

    kept_true_history =
      tx.keeps_rule("a proposal keeps a true record of who decided, and when", true_history)
    proved require kept_true_history

    index_follows = proposals.all_changes(before.proposals, (_, _, now) => {
      proposal = now else return true
      after.agrees_with(proposal)
    })

    kept_index_follows = tx.keeps_rule("an index follows its proposal", index_follows)
    proved require kept_index_follows

    // As an index is built, the rule above gives it the size that its proposal records.
    index_is_fixed = indexes.all_changes(before.indexes, (_, was, now) => {
      (some(earlier), some(later)) = (was, now) else return true
      Index { stage, replaced_by, reused_bytes, .. } = later
      is_being_built = (earlier.stage, stage) is (:approved, :built)
      size_bytes = if is_being_built { later.size_bytes } else { earlier.size_bytes }
      later == Index { ..earlier, size_bytes, stage, replaced_by, reused_bytes }
    })

    kept_index_is_fixed = tx.keeps_rule(
      "an index keeps its table, its columns and, except as it's built, its size",
      index_is_fixed,
    )
    proved require kept_index_is_fixed

    has_proposal =
      indexes.all_changes(before.indexes, (id, _, _) => after.has_changed_proposal_for(id, before))

    kept_has_proposal = tx.keeps_rule("an index changes only with its proposal", has_proposal)
    proved require kept_has_proposal

    starts_right = proposals.all_changes(before.proposals, (id, was, now) => {
      (none, some(Proposal { ask, .. })) = (was, now) else return true
      stage = before.indexes.get(ask.index_id)?.stage
      match ask.kind {
        :create | :replace => ask.index_id == id and stage is none and tables.has(ask.table)
        :drop => stage is some(:built)
      }
    })

    kept_starts_right = tx.keeps_rule(
      "a proposal is for a new index on a registered table, or to drop a built one",
      starts_right,
    )
    proved require kept_starts_right

    replaces_built = proposals.all_changes(before.proposals, (_, was, now) => {
      (none, some(Proposal { ask, .. })) = (was, now) else return true
      ask.replaces.all(it => before.indexes.get(it.id)?.stage == Stage.built)
    })

    kept_replaces_built = tx.keeps_rule("only built indexes are replaced", replaces_built)
    proved require kept_replaces_built

    // With the two rules above, this keeps an index from having two open proposals.
    one_at_a_time = proposals.all_changes(before.proposals, (id, _, now) => {
      proposal = now else return true
      not proposal.ask.index_ids()
        .any(it => after.has_changed_proposal_for(it, before, other_than: id))
    })

    kept_one_at_a_time = tx.keeps_rule("an index has one proposal at a time", one_at_a_time)
    proved require kept_one_at_a_time

    within_quotas = indexes.all_new_values(
      before.indexes,
      index => index.table,
      table => indexes.count_by(it => it.table, table) <= max_indexes_per_table,
    )
      and proposals.all_changes(before.proposals, (_, was, now) => {
        (none, some(Proposal { ask, .. })) = (was, now) else return true
        ask.kind is :drop
          or proposals.count_by(it => it.pending_indexes, (ask.table, ask.proposer))
            <= max_pending_per_developer
      })

    kept_within_quotas = tx.keeps_rule("a new index is within the quotas", within_quotas)
    proved require kept_within_quotas

    // Only the tests that break a rule on purpose skip this, as package.stet makes sure.
    if not tx.skips_proof {
      proved require if is_sound(before) { is_sound(after) }
    }
  }
}

// Whether all of a proposal's indexes are as it leaves them.
pub fn State.agrees_with(self, proposal: Proposal) -> Bool {
  @indexes.get(proposal.ask.index_id) == proposal.expected_index()
    and proposal.ask.replaces.all(it => @indexes.get(it.id) == proposal.expected_old_index(it))
}

// Whether a table's `used_bytes` has moved by as much as the space of its indexes. This stands in
// for `totals_match`, which a proof can't follow through the loop over a replacement's indexes.
fn State.keeps_total(self, name: Str, before: State) -> Bool {
  claim if @indexes.sum_change(before.indexes, index => charge(index, name)) is some(change) {
    result
      == (change
        == (@tables.row(name)?.used_bytes else 0) - (before.tables.row(name)?.used_bytes else 0))
  }

  change = @indexes.total_change(before.indexes, index => {
    if index.table == name and index.stage is not :proposed {
      index.size_bytes - index.reused_bytes
    } else {
      0
    }
  })

  change == i128(@used_bytes(name) - before.used_bytes(name))
}

fn State.used_bytes(self, table: Str) -> Int { @tables.get(table)?.used_bytes else 0 }

fn State.has_changed_proposal_for(
  self,
  index_id: Str,
  before: State,
  other_than: Text? = none,
) -> Bool {
  not @proposals.all_changes(
    before.proposals,
    (id, _, now) => other_than == id or now?.ask.is_about(index_id) != true,
  )
}

fn State.is_owner(self, user: Str, table: Str) -> Bool { @tables.get(table)?.owner == user }

// ## Cover

// The spec's rule, worded apart from the code that applies it.
spec fn covers(index: Index, table: Str, wanted: Columns) -> Bool {
  index.table == table
    and index.stage is not :drop_approved
    and match_start_of(wanted, index.columns)
}

pub spec fn is_covered_by(state: State, id: Str, table: Str, wanted: Columns) -> Bool {
  state.indexes.row(id) is some(index) and covers(index, table, wanted)
}

pub spec fn is_covered(state: State, table: Str, wanted: Columns, other_than: [Text]) -> Bool {
  any id: Text {
    not other_than.has(id) and is_covered_by(state, id, table, wanted)
  }
}

fn Index.covers(self, other: Index) -> Bool {
  claim result == covers(self, other.table, other.columns)

  @table == other.table and @stage is not :drop_approved and begins_with(@columns, other.columns)
}

fn State.has_cover_for(self, index: Index, other_than: [Text]) -> Bool {
  claim result == any id: Text {
    not other_than.has(id) and is_covered_by(self, id, index.table, index.columns)
  }

  for row in @indexes.all_with_key(it => it.table, index.table) {
    if row.value().covers(index) and not other_than.has(row.key()) { return true }
  }

  false
}
