import server/saved_state
import ./columns { ColumnName }
import ./state { Table }

fn state_with_table() -> State {
  var state = State {}
  state.tables.insert("people", Table { owner: "ann", budget_bytes: 100 })
  state
}

// Fake changes that have the same time make the same ids, so each proposal gets a time of its own.
fn tx_for(state: State, user: Str) -> Tx {
  saved_state.fake_tx(user, Moment.from_seconds(state.proposals.size()))
}

fn propose(edit state: State, user: Str, column: Str) -> Text {
  var tx = tx_for(state, user)
  propose_index(edit state, edit tx, "people", [column], 1)
}

test "a developer can have 100 indexes pending on a table" {
  var state = state_with_table()
  first = propose(edit state, "bo", "first")
  for number in 1..100 { _ = propose(edit state, "bo", "c{number}") }
  expect propose(edit state, "bo", "extra") fails :too_many_pending
  _ = propose(edit state, "cy", "other")

  decide(edit state, tx_for(state, "ann"), first, each(Action.approve, :reject))
  _ = propose(edit state, "bo", "extra")
}

test "a table can have 1,000 indexes, and a full one can still drop them" {
  var state = state_with_table()
  first = propose(edit state, "ann", "first")
  for number in 1..1_000 { _ = propose(edit state, "developer{number}", "c{number}") }
  expect propose(edit state, "bo", "extra") fails :table_is_full

  var tx = tx_for(state, "ann")
  for action in [Action.approve, :finish] { decide(edit state, tx, first, action) }
  drop = propose_drop(edit state, edit tx, first)
  for action in [Action.approve, :finish] { decide(edit state, tx, drop, action) }
  _ = propose(edit state, "bo", "extra")
}

// ## A plain model
// It's written from the spec, and works everything out afresh from the list of proposals.

data Request { id: Text, letters: Text, size: Int, drops: Text?, status: Text = "pending" }
data Model { requests: List<Request> = [] }

fn Model.has_drop(self, index: Request, statuses: [Str]) -> Bool {
  @requests.any(drop => drop.drops == index.id and statuses.has(drop.status))
}

fn Model.indexes(self, statuses: [Str]) -> List<Request> {
  @requests.filter(
    it => it.drops is none and statuses.has(it.status) and not @has_drop(it, ["done"])
  )
}

fn Model.used(self) -> Int { @indexes(["approved", "done"]).sum(index => index.size) }

fn Model.cover(self, letters: Str, own_id: Str = "") -> Text? {
  @indexes(["pending", "approved", "done"])
    .filter(it => it.id != own_id)
    .first_where(it => it.letters.starts_with(letters) and not @has_drop(it, ["approved"]))?.id
}

fn Model.can_drop(self, id: Str) -> Bool {
  @indexes(["done"]).any(it => it.id == id and not @has_drop(it, ["pending", "approved"]))
}

fn Model.status_after(self, request: Request, action: Action) -> Text? {
  fits = request.drops is not none or @used() + request.size <= 100
  match (request.status[..], action) {
    ("pending", :approve) if fits => "approved"
    ("pending", :reject) => "rejected"
    ("approved", :cancel) => "canceled"
    ("approved", :finish) => "done"
    _ => none
  }
}

// Each letter of a shape is a column.
type Shape = a | b | ab | ba | abc
type Step = propose(Shape, is_large: Bool) | drop(u8) | act(u8, Action) | carry_out(u8)

fn Model.pick(self, number: u8) -> Int? {
  if @requests.is_empty() { none } else { Int(number) % @requests.size }
}

fn propose_in_both(edit state: State, edit model: Model, letters: Str, size: IndexSize) {
  var tx = tx_for(state, "bo")
  columns: Columns = letters.char_list().map<ColumnName>(letter => "{letter}")
  if model.cover(letters) is some(cover) {
    expect propose_index(edit state, edit tx, "people", columns, size) fails e
      and e == :covered(cover)
    return
  }

  id = propose_index(edit state, edit tx, "people", columns, size)
  model.requests.push(Request { id, letters, size, drops: none })
}

fn drop_in_both(edit state: State, edit model: Model, at: Int) {
  var tx = tx_for(state, "bo")
  index = model.requests[at]
  if not model.can_drop(index.id) {
    expect propose_drop(edit state, edit tx, index.id) fails :no_such_index | :not_droppable(_)
    return
  }

  id = propose_drop(edit state, edit tx, index.id)
  model.requests.push(Request { ..index, id, drops: index.id, status: "pending" })
}

fn act_in_both(edit state: State, edit model: Model, at: Int, action: Action) {
  tx = tx_for(state, "ann")
  request = model.requests[at]
  approves_index = request.drops is none and request.status == "pending" and action is :approve
  if approves_index and model.cover(request.letters, request.id) is some(cover) {
    expect decide(edit state, tx, request.id, action) fails e and e == :covered(cover)
    return
  }

  status = model.status_after(request, action) else {
    expect decide(edit state, tx, request.id, action) fails :wrong_status(_) | :over_budget(_, _)
    return
  }

  decide(edit state, tx, request.id, action)
  model.requests[at].status = status
}

test "the board agrees with a plain list of proposals" (steps: List<Step>) {
  var state = state_with_table(), model = Model {}
  for step in steps {
    match step {
      :propose(shape, is_large) =>
        propose_in_both(edit state, edit model, shape.name, if is_large { 60 } else { 40 })
      :drop(number) => drop_in_both(edit state, edit model, model.pick(number) else continue)
      :act(number, action) =>
        act_in_both(edit state, edit model, model.pick(number) else continue, action)
      :carry_out(number) => for action in [Action.approve, :finish] {
        act_in_both(edit state, edit model, model.pick(number) else break, action)
      }
    }

    expect state.tables.get("people")?.used_bytes == model.used()
    expect state.indexes.all().keys()
      == model.indexes(["pending", "approved", "done"]).map(it => it.id)
    expect state.proposals.all().values().map(it => "{it.status}")
      == model.requests.map(it => it.status)
  }
}
