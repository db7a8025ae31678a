// The stored data. The rules that every change to it has to follow are in rules.stet.
part rules

import error
import server/saved_state { Tx }
import server/store
import ./columns { are_bare, are_visible, begins_with, Columns, match_start_of }
import ./lifecycle { Kind, Stage, stage_for, Status }
import ./soundness { charge, concerns, is_sound }

pub const developer_role = 0
pub const admin_role = 1

// Names have no capitals, so no two differ only in case, and no developer can have the
// administrator's id, which is ADMIN_TOKEN.
pub type Name = Text
  where is_name(it), "must be 1 to 128 of a-z, 0-9 and _ - . @ $, and not begin with a dot"

const name_characters = ascii_set("abcdefghijklmnopqrstuvwxyz0123456789_-.@$")

fn is_name(text: Str) -> Bool {
  1 <= text.size <= 128
    and not text.starts_with(".")
    and text.bytes.all(byte => name_characters.has(byte))
}

// The hash is in hex. A developer whose token was revoked has none, and keeps their name.
pub data Developer { token_hash: Text? }

pub data DeveloperKeys { token_hash: store.Index<Text> }

pub DeveloperKeys is store.Indexes<Text, Developer> {
  fn add_keys(edit self, _name: Text, developer: Developer) {
    if developer.token_hash is some(hash) { @token_hash.add_unique(hash) }
  }
}

// A petabyte. Any JSON reader holds a number of this size exactly.
pub const max_bytes = 1_000_000_000_000_000
pub type ByteCount = Int where 0 <= it <= max_bytes
pub type IndexSize = Int where 1 <= it <= max_bytes

// One of the real database's tables.
pub data Table { owner: Name, budget_bytes: ByteCount, used_bytes: ByteCount = 0 }
  where used_bytes <= budget_bytes

// An index that the real database has, or may come to have. Its id is that of the proposal that
// asked for it. Its row is removed when it's turned down or dropped.
pub data Index {
  table: Text,
  columns: Columns,
  size_bytes: IndexSize,
  stage: Stage,
  replaced_by: Text? = none,  // the open proposal that would replace it
  // While a replacement is approved, this much of its new index is in the old ones' space. It lets
  // the stored rules check `used_bytes` from the indexes alone, without board's `space_held`.
  reused_bytes: ByteCount = 0,
}
  where replaced_by is none or stage is :drop_proposed | :drop_approved,
    reused_bytes == 0 or (stage is :approved and reused_bytes <= size_bytes)

pub data IndexKeys { table: store.Index<Text> }

pub IndexKeys is store.Indexes<Text, Index> {
  fn add_keys(edit self, _id: Text, index: Index) { @table.add(index.table) }
}

// An index that a proposal replaces.
pub data OldIndex { id: Text, columns: Columns, size_bytes: IndexSize }

pub const max_replaced = 16

// An index that was listed twice would lend its space twice.
pub type OldIndexes = List<OldIndex>
  where it.size <= max_replaced,
    every at in 0..it.size {
      every earlier in 0..at { it[earlier].id != it[at].id }
    }

// What a proposal asks for. It describes its indexes, so that it makes sense once they're gone.
pub data Ask {
  kind: Kind,
  table: Text,
  index_id: Text,
  columns: Columns,
  size_bytes: IndexSize,
  proposer: Text,
  at: Moment,
  replaces: OldIndexes = [],
} where (kind is :replace) == (replaces.size > 0)

// The ids of all the indexes that it's about.
pub fn Ask.index_ids(self) -> List<Text> {
  claim every id: Text { result.has(id) == concerns(self, id) }

  [@index_id] + @replaces.map(it => it.id)
}

pub fn Ask.replaced_bytes(self) -> Int { @replaces.sum(it => it.size_bytes) }

// Who gave a proposal a status, and when.
pub data Decision { status: Status, by: Text, at: Moment }

// A real size is recorded only when a proposal is done, and never for a drop.
pub data Proposal {
  ask: Ask,
  status: Status = :pending,
  decisions: List<Decision> = [],
  actual_bytes: IndexSize? = none,  // the new index's real size, if its owner gave one
} where actual_bytes is none or (status is :done and ask.kind is not :drop)

// The index as this proposal leaves it, or none if that's gone.
pub fn Proposal.expected_index(self) -> Index? {
  stage = try stage_for(@ask.kind, @status)
  Index {
    table: @ask.table,
    columns: @ask.columns,
    size_bytes: @actual_bytes else @ask.size_bytes,
    stage,
    reused_bytes: if stage is :approved { min(@ask.size_bytes, @ask.replaced_bytes()) } else { 0 },
  }
}

// The same for one of the indexes that it replaces.
pub fn Proposal.expected_old_index(self, replaced: OldIndex) -> Index? {
  stage = try stage_for(:drop, @status)
  Index {
    table: @ask.table,
    columns: replaced.columns,
    size_bytes: replaced.size_bytes,
    stage,
    replaced_by: if stage is :built { none } else { @ask.index_id },
  }
}

pub data ProposalKeys {
  table_and_status: store.Index<(Text, Text)>,
  pending_indexes: store.Index<(Text, Text)>,  // by table and proposer
}

// In a key of `table_and_status`, this stands for any table or any status.
pub const wildcard = ""

pub ProposalKeys is store.Indexes<Text, Proposal> {
  fn add_keys(edit self, _id: Text, proposal: Proposal) {
    @table_and_status.add((proposal.ask.table, proposal.status.name))
    @table_and_status.add((proposal.ask.table, wildcard))
    @table_and_status.add((wildcard, proposal.status.name))
    @table_and_status.add((wildcard, wildcard))
    if proposal.ask.kind.builds_index and proposal.status is :pending {
      @pending_indexes.add((proposal.ask.table, proposal.ask.proposer))
    }
  }
}

// Each proposal is compared with all of its table's indexes, so their number is limited. The second
// limit keeps one developer from taking all of those places.
pub const max_indexes_per_table = 1_000
pub const max_pending_per_developer = 100

pub type State {
  pub developers: store.Table<Text, Developer, store.InMemory, DeveloperKeys> = store.Table(),
  pub tables: store.Table<Text, Table> = store.Table(),  // by name
  pub indexes: store.Table<Text, Index, store.InMemory, IndexKeys> = store.Table(),
  pub proposals: store.Table<Text, Proposal, store.InMemory, ProposalKeys> = store.Table(),
}

pub State is store.Tables

pub const database = saved_state.Database<State>.new()

pub State is saved_state.Stored {
  // A token may be revoked while a request that used it is waiting for its turn.
  fn check_caller(self, user: saved_state.AppUser, _now: Moment) {
    hash = user.key_hash else return
    if @developers.get(user.id)?.token_hash != hash { fail error.new(401, code: "token_revoked") }
  }

  fn rules(before: State, after: State, edit tx: Tx) {
    // A new table won't compile until it's listed here, as a reminder to give it rules.
    State { developers: _, tables: _, indexes: _, proposals: _ } = after

    registration_rules(before, after, edit tx)
    cover_rules(before, after, edit tx)
    column_rules(before, after, edit tx)
    space_rules(before, after, edit tx)
    permission_rules(before, after, edit tx)
    history_rules(before, after, edit tx)
    index_rules(before, after, edit tx)
    open_proposal_rules(before, after, edit tx)
    quota_rules(before, after, edit tx)

    // Only the tests that break a rule on purpose skip this, as package.stet makes sure.
    if not tx.skips_proof {
      proved require if is_sound(before) { is_sound(after) }
    }
  }
}

// Whether all of a proposal's indexes are as it leaves them.
pub fn State.agrees_with(self, proposal: Proposal) -> Bool {
  @indexes.get(proposal.ask.index_id) == proposal.expected_index()
    and proposal.ask.replaces.all(it => @indexes.get(it.id) == proposal.expected_old_index(it))
}

// ## Cover

// The spec's rule, worded apart from the code that applies it.
spec fn covers(index: Index, table: Str, wanted: Columns) -> Bool {
  index.table == table
    and index.stage is not :drop_approved
    and match_start_of(wanted, index.columns)
}

pub spec fn is_covered_by(state: State, id: Str, table: Str, wanted: Columns) -> Bool {
  state.indexes.row(id) is some(index) and covers(index, table, wanted)
}

pub spec fn is_covered(state: State, table: Str, wanted: Columns, other_than: [Text]) -> Bool {
  any id: Text {
    not other_than.has(id) and is_covered_by(state, id, table, wanted)
  }
}
