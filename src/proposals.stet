// The routes for proposals, and for the indexes that they're about.
import error
import json { Json }
import server/http { Request, Response, SignedIn }
import server/saved_state { Tx }
import server/verbs { Verbs }
import ./board { Refusal, ReplacedIds }
import ./columns { begins_with, Columns, NewColumns }
import ./lifecycle { Action, Kind, Stage, Status }
import ./paging { Listing, PageSize, PageWanted }
import ./state {
  Ask, database, IndexSize, max_indexes_per_table, max_pending_per_developer, Name, Proposal, State,
  wildcard,
}
import ./tables

// A route that reads a query or a body also needs a row in `inputs_of`, in inputs.stet. Whatever
// isn't listed there is refused before the handler runs.
pub fn add_routes(edit router: http.Router<Text>) {
  router.write("POST /tables/:name/indexes", propose_index)
  router.read("GET /tables/:name/indexes", list_indexes)
  router.write("POST /indexes/:id/drop", propose_drop)
  router.read("GET /proposals", list)
  router.read("GET /proposals/:id", show)
  router.write("POST /proposals/:id/approve", approve)
  router.write("POST /proposals/:id/reject", reject)
  router.write("POST /proposals/:id/cancel", cancel)
  router.write("POST /proposals/:id/done", finish)
}

// ## Replies

pub data IndexView is Json {
  id: Text,
  table: Text,
  columns: Columns,
  size_bytes: Int,
  stage: Stage,
  replaced_by: Text?,
}

fn index_view(state: State, id: Str) -> IndexView {
  index = state.indexes.get(id) else panic("the id came from this state")
  IndexView {
    id,
    table: index.table,
    columns: index.columns,
    size_bytes: index.size_bytes,
    stage: index.stage,
    replaced_by: index.replaced_by,
  }
}

pub data OldIndexView is Json { id: Text, columns: Columns, size_bytes: Int, covered_by_new: Bool }

fn old_index_views(ask: Ask) -> List<OldIndexView> {
  ask.replaces.map(it => OldIndexView {
    id: it.id,
    columns: it.columns,
    size_bytes: it.size_bytes,
    covered_by_new: begins_with(ask.columns, it.columns),
  })
}

pub data DecisionView is Json { status: Status, by: Text, at: Moment }

pub data ProposalView is Json {
  id: Text,
  kind: Kind,
  table: Text,
  index_id: Text,
  columns: Columns,
  size_bytes: Int,
  actual_bytes: Int?,
  replaces: List<OldIndexView>?,
  proposer: Text,
  proposed_at: Moment,
  status: Status,
  decisions: List<DecisionView>,
  covered_by: IndexView?,
  makes_redundant: List<Text>?,
}

pub fn proposal_view(state: State, id: Str) -> ProposalView {
  Proposal { ask, status, decisions, actual_bytes } =
    state.proposals.get(id) else fail no_such_proposal()

  // It may have become covered since it was proposed, and then it can't be approved.
  is_pending_new_index = ask.kind.builds_index and status is :pending
  cover = if is_pending_new_index {
    board.find_cover(state, ask.table, ask.columns, other_than: ask.index_ids())
  } else {
    none
  }

  ProposalView {
    id,
    kind: ask.kind,
    table: ask.table,
    index_id: ask.index_id,
    columns: ask.columns,
    size_bytes: ask.size_bytes,
    actual_bytes,
    replaces: if ask.kind is :replace { old_index_views(ask) } else { none },
    proposer: ask.proposer,
    proposed_at: ask.at,
    status,
    decisions: decisions.map(it => DecisionView { status: it.status, by: it.by, at: it.at }),
    covered_by: cover.map(other => index_view(state, other)),
    makes_redundant: if is_pending_new_index {
      board.find_redundant(state, ask.table, ask.columns)
    } else {
      none
    },
  }
}

// ## Refusals

fn no_such_proposal() -> error.Error { error.not_found("There is no such proposal.") }

// This has the shape of every other error. Only a refusal for cover has `covered_by`.
data ErrorReply is Json { error: Text, message: Text, covered_by: IndexView? }

fn error_reply(
  status: u16,
  code: Str,
  take message: Text,
  take covered_by: IndexView? = none,
) -> Response {
  http.json(status, json.encode(ErrorReply { error: code, message, covered_by }))
}

fn refuse(state: State, refusal: Refusal) -> Response {
  match refusal {
    // An `error.Error` is logged, so it can't quote an id or a column that a caller sent. The
    // refusals that quote one make their own replies.
    :covered(id) => {
      index = index_view(state, id)
      message = "Index {id}, on ({index.columns.join(", ")}), already covers these columns."
      error_reply(409, "covered", message, covered_by: index)
    }
    :no_such_old_index(id) =>
      error_reply(404, "not_found", "This table has no index with the id {id}.")
    :not_replaceable(id, stage) => error_reply(
      409,
      "not_droppable",
      "Only an index at the stage built can be replaced, and {id} is at {stage}.",
    )

    // The rest fail, and the server makes the reply.
    :not_a_developer =>
      fail error.forbidden("Only a developer can make a proposal.", code: "not_a_developer")
    :no_such_table => fail tables.no_such_table()
    :table_is_full => fail error.conflict(
      "A table can have {max_indexes_per_table} indexes, counting proposed ones.",
      code: "table_is_full",
    )
    :too_many_pending => fail error.conflict(
      "You can have {max_pending_per_developer} indexes pending on one table.",
      code: "too_many_pending",
    )
    :no_such_index => fail error.not_found("There is no such index.")
    :not_droppable(stage) => fail error.conflict(
      "Only an index at the stage built can be dropped, and this one is at {stage}.",
      code: "not_droppable",
    )
    :no_such_proposal => fail no_such_proposal()
    :not_the_owner =>
      fail error.forbidden("Only the table's owner can do that.", code: "not_the_owner")
    :wrong_status(status) => fail error.conflict("The proposal is {status}.", code: "wrong_status")
    :drop_has_no_size =>
      fail error.bad_request("A drop builds nothing, so it takes no actual_bytes.")
    :over_budget(needed_bytes, free_bytes) => fail error.conflict(
      "This would add {needed_bytes} bytes to the table, which has {free_bytes} free.",
      code: "over_budget",
    )
  }
}

// ## Writes

// Makes a change, which returns a proposal's id, and replies with that proposal. Whatever `change`
// checks still holds when it's saved, since changes take effect one at a time.
fn save(
  caller: SignedIn<Text>,
  request: Request,
  status: http.Success,
  change: fn(edit State, edit Tx) -> Text fails Refusal,
) -> Response {
  database.write(request, caller, (state, tx) => {
    id = change(edit state, edit tx) catch refusal { return refuse(state, refusal) }
    http.json_of(status, proposal_view(state, id))
  })
}

pub data NewIndex is Json { columns: NewColumns, size_bytes: IndexSize, replaces: ReplacedIds = [] }

fn propose_index(caller: SignedIn<Text>, request: Request, name: Name, new: NewIndex) -> Response {
  save(
    caller,
    request,
    201,
    (state, tx) => board.propose_index(
      edit state,
      edit tx,
      name,
      new.columns,
      new.size_bytes,
      new.replaces,
    ),
  )
}

fn propose_drop(caller: SignedIn<Text>, request: Request, id: Str) -> Response {
  save(caller, request, 201, (state, tx) => board.propose_drop(edit state, edit tx, id))
}

fn approve(caller: SignedIn<Text>, request: Request, id: Str) -> Response {
  decide(caller, request, id, :approve)
}

fn reject(caller: SignedIn<Text>, request: Request, id: Str) -> Response {
  decide(caller, request, id, :reject)
}

fn cancel(caller: SignedIn<Text>, request: Request, id: Str) -> Response {
  decide(caller, request, id, :cancel)
}

data Finished { actual_bytes: IndexSize? }
Finished is Json { null_is_none = false }

// The body is optional, so it's read as JSON only if there is one.
fn finish(
  caller: SignedIn<Text>,
  request: Request,
  id: Str,
  body: http.Body,
  finished: http.Later<Finished>,
) -> Response {
  actual_bytes = if body.bytes.is_empty() { none } else { finished.read().actual_bytes }
  decide(caller, request, id, :finish, actual_bytes)
}

fn decide(
  caller: SignedIn<Text>,
  request: Request,
  id: Str,
  action: Action,
  actual_bytes: IndexSize? = none,
) -> Response {
  save(caller, request, 200, (state, tx) => {
    board.decide(edit state, tx, id, action, actual_bytes)
    id
  })
}

// ## Reads

fn list_indexes(
  _: SignedIn<Text>,
  request: Request,
  name: Name,
  wanted: PageWanted,
) -> Listing<IndexView> {
  database.read(request, state => index_page(state, name, wanted))
}

pub fn index_page(state: State, table: Str, wanted: PageWanted) -> Listing<IndexView> {
  _ = tables.find(state, table)
  rows = state.indexes.all_with_key(it => it.table, table)
  paging.listing(rows.page(wanted.from, wanted.limit, (id, _) => index_view(state, id)))
}

pub data ProposalsWanted is http.Query {
  table: Name?,
  status: Status?,
  from: Text = "",
  limit: PageSize = paging.usual_page_size,
}

fn list(_: SignedIn<Text>, request: Request, wanted: ProposalsWanted) -> Listing<ProposalView> {
  database.read(request, state => proposal_page(state, wanted))
}

pub fn proposal_page(state: State, wanted: ProposalsWanted) -> Listing<ProposalView> {
  if wanted.table is some(name) { _ = tables.find(state, name) }
  key: (Text, Text) = (wanted.table else wildcard, wanted.status?.name else wildcard)
  rows = state.proposals.all_with_key(it => it.table_and_status, key)
  paging.listing(rows.page(wanted.from, wanted.limit, (id, _) => proposal_view(state, id)))
}

fn show(_: SignedIn<Text>, request: Request, id: Str) -> ProposalView {
  database.read(request, state => proposal_view(state, id))
}
