// Proves that what developers read says nothing about anyone's token. Nothing calls this code.
import error
import ./paging { PageWanted }
import ./proposals { ProposalsWanted }
import ./state { Developer, State }
import ./tables

type Outcome<T> = replied(T) | refused(error.Error)

fn outcome<T: Owned>(reply: fn() -> T fails error.Error) -> Outcome<T> {
  :replied(reply() catch refusal { return :refused(refusal) })
}

// Whether a reply, or its refusal, stays the same when a developer's token is replaced or revoked.
inline fn ignores_token<T: Owned>(
  edit state: State,
  name: Str,
  hash: Text?,
  reply: fn(State) -> T fails error.Error,
) -> ProofOnly<Bool> {
  before = outcome(() => reply(state))
  _ = state.developers.update(name, developer => { developer.token_hash = hash })
  after = outcome(() => reply(state))
  proof_only(identical(before, after))
}

// Every GET route that a developer may call. Add a case for each new one.
pub type Get =
  | tables(PageWanted)
  | table(name: Text)
  | indexes(table: Text, PageWanted)
  | proposals(ProposalsWanted)
  | proposal(id: Text)

pub fn no_reply_depends_on_a_token(
  edit state: State,
  get: Get,
  name: Str,
  hash: Text?,
) -> ProofOnly<Bool> fails nothing {
  claim result

  match get {
    :tables(wanted) => ignores_token(edit state, name, hash, it => tables.table_page(it, wanted))
    :table(table) => ignores_token(edit state, name, hash, it => tables.table_view(it, table))
    :indexes(table, wanted) =>
      ignores_token(edit state, name, hash, it => proposals.index_page(it, table, wanted))
    :proposals(wanted) =>
      ignores_token(edit state, name, hash, it => proposals.proposal_page(it, wanted))
    :proposal(id) => ignores_token(edit state, name, hash, it => proposals.proposal_view(it, id))
  }
}
