import server/saved_state
import ./columns { ColumnName }
import ./state { Table }

fn state_with_table() -> State {
  var state = State {}
  state.tables.insert("people", Table { owner: "ann", budget_bytes: 100 })
  state
}

// Fake changes that have the same time make the same ids, so each proposal gets a time of its own.
fn tx_for(state: State, user: Str) -> Tx {
  saved_state.fake_tx(user, Moment.from_seconds(state.proposals.size()))
}

fn propose(edit state: State, user: Str, column: Str, replaces: ReplacedIds = []) -> Text {
  var tx = tx_for(state, user)
  propose_index(edit state, edit tx, "people", [column], 1, replaces)
}

test "a developer can have 100 indexes pending on a table" {
  var state = state_with_table()
  first = propose(edit state, "bo", "first")
  for number in 1..100 { _ = propose(edit state, "bo", "c{number}") }
  expect propose(edit state, "bo", "extra") fails :too_many_pending
  _ = propose(edit state, "cy", "other")

  decide(edit state, tx_for(state, "ann"), first, each(Action.approve, :reject))
  _ = propose(edit state, "bo", "extra")
}

test "a replacement counts toward the quotas, which are checked after its old indexes" {
  var state = state_with_table()
  (first, second) = (propose(edit state, "ann", "a"), propose(edit state, "ann", "b"))
  for id in [first, second] {
    for action in [Action.approve, :finish] { decide(edit state, tx_for(state, "ann"), id, action) }
  }

  _ = propose(edit state, "bo", "a", [first])
  for number in 1..100 { _ = propose(edit state, "bo", "c{number}") }
  expect propose(edit state, "bo", "extra") fails :too_many_pending
  expect propose(edit state, "bo", "b", [second]) fails :too_many_pending
  expect propose(edit state, "bo", "b", [first]) fails e
    and e == :not_replaceable(first, :drop_proposed)

  for number in 102..1_000 { _ = propose(edit state, "developer{number}", "c{number}") }
  expect propose(edit state, "cy", "b", [second]) fails :table_is_full
}

test "a table can have 1,000 indexes, and a full one can still drop them" {
  var state = state_with_table()
  first = propose(edit state, "ann", "first")
  for number in 1..1_000 { _ = propose(edit state, "developer{number}", "c{number}") }
  expect propose(edit state, "bo", "extra") fails :table_is_full

  var tx = tx_for(state, "ann")
  for action in [Action.approve, :finish] { decide(edit state, tx, first, action) }
  drop = propose_drop(edit state, edit tx, first)
  for action in [Action.approve, :finish] { decide(edit state, tx, drop, action) }
  _ = propose(edit state, "bo", "extra")
}

// ## A plain model
// It's written from the spec, and works everything out afresh from the list of proposals.

data Request {
  id: Text,
  letters: Text,
  size: Int,
  creates: Bool = true,
  drops: List<Text> = [],
  status: Text = "pending",
  real_size: Int? = none,
}

fn Request.built_size(self) -> Int { @real_size else @size }

data Model { requests: List<Request> = [] }

fn Model.has_drop(self, index: Request, statuses: [Str]) -> Bool {
  @requests.any(drop => drop.drops.has(index.id) and statuses.has(drop.status))
}

fn Model.indexes(self, statuses: [Str]) -> List<Request> {
  @requests.filter(it => it.creates and statuses.has(it.status) and not @has_drop(it, ["done"]))
}

// An approved replacement holds its old indexes' total or its own size, whichever is larger.
fn Model.growth(self, request: Request) -> Int {
  old_total = @requests.filter(it => request.drops.has(it.id)).sum(it => it.built_size())
  max(request.size - old_total, 0)
}

fn Model.used(self) -> Int {
  @indexes(["done"]).sum(index => index.built_size())
    + @indexes(["approved"]).sum(index => @growth(index))
}

fn Model.cover(self, request: Request) -> Text? {
  @indexes(["pending", "approved", "done"])
    .filter(it => it.id != request.id and not request.drops.has(it.id))
    .first_where(
      it => it.letters.starts_with(request.letters) and not @has_drop(it, ["approved"])
    )?.id
}

fn Model.can_drop(self, id: Str) -> Bool {
  @indexes(["done"]).any(it => it.id == id and not @has_drop(it, ["pending", "approved"]))
}

fn Model.status_after(self, request: Request, action: Action) -> Text? {
  fits = not request.creates or @used() + @growth(request) <= 100
  match (request.status[..], action) {
    ("pending", :approve) if fits => "approved"
    ("pending", :reject) => "rejected"
    ("approved", :cancel) => "canceled"
    ("approved", :finish) => "done"
    _ => none
  }
}

// Each letter of a shape is a column.
type Shape = a | b | ab | ba | abc

type Step =
  | propose(Shape, is_large: Bool)
  | replace(Shape, size: u8, u8, u8)
  | drop(u8)
  | act(u8, Action)
  | carry_out(u8)
  | carry_out_at(u8, size: u8)

fn Model.pick(self, number: u8) -> Int? {
  if @requests.is_empty() { none } else { Int(number) % @requests.size }
}

fn propose_in_both(
  edit state: State,
  edit model: Model,
  letters: Str,
  size: IndexSize,
  drops: ReplacedIds = [],
) {
  var tx = tx_for(state, "bo")
  columns: Columns = letters.char_list().map<ColumnName>(letter => "{letter}")
  if drops.first_where(id => not model.can_drop(id)) is some(at_fault) {
    expect propose_index(edit state, edit tx, "people", columns, size, drops) fails e
      and e is :no_such_old_index(id) | :not_replaceable(id, _)
      and id == at_fault
    return
  }

  request = Request { id: "", letters, size, drops }
  if model.cover(request) is some(cover) {
    expect propose_index(edit state, edit tx, "people", columns, size, drops) fails e
      and e == :covered(cover)
    return
  }

  id = propose_index(edit state, edit tx, "people", columns, size, drops)
  model.requests.push(Request { ..request, id })
}

// Picks one or two of the indexes that have been built, whether or not they can still be dropped.
fn Model.pick_built(self, first: u8, second: u8) -> List<Text> {
  built = @requests.filter(it => it.creates and it.status == "done")
  if built.is_empty() { return [] }
  Set.of([first, second].map(number => built[Int(number) % built.size].id)).keys()
}

fn drop_in_both(edit state: State, edit model: Model, at: Int) {
  var tx = tx_for(state, "bo")
  index = model.requests[at]
  if not model.can_drop(index.id) {
    expect propose_drop(edit state, edit tx, index.id) fails :no_such_index | :not_droppable(_)
    return
  }

  id = propose_drop(edit state, edit tx, index.id)
  model.requests.push(Request { ..index, id, creates: false, drops: [index.id], status: "pending" })
}

fn act_in_both(edit state: State, edit model: Model, at: Int, action: Action) {
  tx = tx_for(state, "ann")
  request = model.requests[at]
  approves_index = request.creates and request.status == "pending" and action is :approve
  if approves_index and model.cover(request) is some(cover) {
    expect decide(edit state, tx, request.id, action) fails e and e == :covered(cover)
    return
  }

  status = model.status_after(request, action) else {
    expect decide(edit state, tx, request.id, action) fails :wrong_status(_) | :over_budget(_, _)
    return
  }

  decide(edit state, tx, request.id, action)
  model.requests[at].status = status
}

fn finish_in_both(edit state: State, edit model: Model, at: Int, size: IndexSize) {
  tx = tx_for(state, "ann")
  request = model.requests[at]
  var finished = copy model
  finished.requests[at] = Request { ..request, status: "done", real_size: size }
  if request.status != "approved" {
    expect decide(edit state, tx, request.id, :finish, size) fails :wrong_status(_)
  } else if not request.creates {
    expect decide(edit state, tx, request.id, :finish, size) fails :drop_has_no_size
  } else if finished.used() > 100 {
    expect decide(edit state, tx, request.id, :finish, size) fails e
      and e == :over_budget(finished.used() - model.used(), 100 - model.used())
  } else {
    decide(edit state, tx, request.id, :finish, size)
    model = finished
  }
}

// This leaves two indexes to replace.
const two_built: List<Step> = [
  :propose(:ab, false),
  :carry_out(0),
  :propose(:b, false),
  :carry_out(1),
]

test "the board agrees with a plain list of proposals" (steps: List<Step>, starts_empty: Bool) {
  var state = state_with_table(), model = Model {}
  for step in if starts_empty { steps } else { two_built + steps } {
    match step {
      :propose(shape, is_large) =>
        propose_in_both(edit state, edit model, shape.name, if is_large { 60 } else { 40 })
      :replace(shape, size, first, second) => propose_in_both(
        edit state,
        edit model,
        shape.name,
        1 + Int(size) % 100,
        model.pick_built(first, second),
      )
      :drop(number) => drop_in_both(edit state, edit model, model.pick(number) else continue)
      :act(number, action) =>
        act_in_both(edit state, edit model, model.pick(number) else continue, action)
      :carry_out(number) => for action in [Action.approve, :finish] {
        act_in_both(edit state, edit model, model.pick(number) else break, action)
      }
      :carry_out_at(number, size) => {
        at = model.pick(number) else continue
        act_in_both(edit state, edit model, at, :approve)
        finish_in_both(edit state, edit model, at, 1 + Int(size) % 100)
      }
    }

    expect state.tables.get("people")?.used_bytes == model.used()
    expect state.indexes.all().keys()
      == model.indexes(["pending", "approved", "done"]).map(it => it.id)
    expect state.indexes.all().values().map(it => Int(it.size_bytes))
      == model.indexes(["pending", "approved", "done"]).map(it => it.built_size())
    expect state.proposals.all().values().map(it => "{it.status}")
      == model.requests.map(it => it.status)
  }
}
