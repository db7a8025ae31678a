import server/saved_state
import ./state { Table }

fn state_with_table() -> State {
  var state = State {}
  state.tables.insert("people", Table { owner: "ann", budget_bytes: 100 })
  state
}

// Fake changes that have the same time make the same ids, so each proposal gets a time of its own.
fn tx_for(state: State, user: Str) -> Tx {
  saved_state.fake_tx(user, Moment.from_seconds(state.proposals.size()))
}

fn propose(edit state: State, user: Str, column: Str) -> Text {
  var tx = tx_for(state, user)
  propose_index(edit state, edit tx, "people", [column], 1)
}

test "a developer can have 100 indexes pending on a table" {
  var state = state_with_table()
  first = propose(edit state, "bo", "first")
  for number in 1..100 { _ = propose(edit state, "bo", "c{number}") }
  expect propose(edit state, "bo", "extra") fails :too_many_pending
  _ = propose(edit state, "cy", "other")

  decide(edit state, tx_for(state, "ann"), first, each(Action.approve, :reject))
  _ = propose(edit state, "bo", "extra")
}

test "a table can have 1,000 indexes, and a full one can still drop them" {
  var state = state_with_table()
  first = propose(edit state, "ann", "first")
  for number in 1..1_000 { _ = propose(edit state, "developer{number}", "c{number}") }
  expect propose(edit state, "bo", "extra") fails :table_is_full

  var tx = tx_for(state, "ann")
  for action in [Action.approve, :finish] { decide(edit state, tx, first, action) }
  drop = propose_drop(edit state, edit tx, first)
  for action in [Action.approve, :finish] { decide(edit state, tx, drop, action) }
  _ = propose(edit state, "bo", "extra")
}
