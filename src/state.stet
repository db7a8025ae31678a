// The stored data, and the rules that every change to it has to follow.
import error
import server/saved_state { Tx }
import server/store

pub const developer_role = 0
pub const admin_role = 1

// Names have no capitals, so no two differ only in case, and no developer can have the
// administrator's id, which is ADMIN_TOKEN.
pub type Name = Text
  where is_name(it), "must be 1 to 128 of a-z, 0-9 and _ - . @ $, and not begin with a dot"

const name_characters = ascii_set("abcdefghijklmnopqrstuvwxyz0123456789_-.@$")

fn is_name(text: Str) -> Bool {
  1 <= text.size <= 128
    and not text.starts_with(".")
    and text.bytes.all(byte => name_characters.has(byte))
}

// The hash is in hex. A developer whose token was revoked has none, and keeps their name.
pub data Developer { token_hash: Text? }

pub data DeveloperKeys { token_hash: store.Index<Text> }

pub DeveloperKeys is store.Indexes<Text, Developer> {
  fn add_keys(edit self, _name: Text, developer: Developer) {
    if developer.token_hash is some(hash) { @token_hash.add_unique(hash) }
  }
}

// A petabyte. Any JSON reader holds a number of this size exactly.
pub const max_bytes = 1_000_000_000_000_000
pub type ByteCount = Int where 0 <= it <= max_bytes

// One of the real database's tables.
pub data Table { owner: Name, budget_bytes: ByteCount, used_bytes: ByteCount = 0 }
  where used_bytes <= budget_bytes

pub type State {
  pub developers: store.Table<Text, Developer, store.InMemory, DeveloperKeys> = store.Table(),
  pub tables: store.Table<Text, Table> = store.Table(),  // by name
}

pub State is store.Tables

pub const database = saved_state.Database<State>.new()

pub State is saved_state.Stored {
  // A token may be revoked while a request that used it is waiting for its turn.
  fn check_caller(self, user: saved_state.AppUser, _now: Moment) {
    hash = user.key_hash else return
    if @developers.get(user.id)?.token_hash != hash { fail error.new(401, code: "token_revoked") }
  }

  fn rules(before: State, after: State, edit tx: Tx) {
    // A new table won't compile until it's listed here.
    State { developers, tables } = after
    is_admin = tx.role >= admin_role

    only_admin = developers.all_changes(before.developers, (_, _, _) => is_admin)
    kept_only_admin = tx.keeps_rule("only the administrator registers developers", only_admin)
    proved require kept_only_admin

    admin_sets_terms = tables.all_changes(before.tables, (_, was, now) => {
      is_admin or (was?.owner == now?.owner and was?.budget_bytes == now?.budget_bytes)
    })

    kept_admin_sets_terms =
      tx.keeps_rule("only the administrator sets owners and budgets", admin_sets_terms)
    proved require kept_admin_sets_terms
  }
}
