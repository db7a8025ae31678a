// What's true of the stored rows as a whole. `State.rules` proves that every change keeps it true,
// so it holds of any data that this service has saved. None of this runs.
import ./state { Ask, Index, OldIndex, Proposal, State }

pub spec fn is_sound(state: State) -> Bool {
  refers_to_real_rows(state)
    and open_proposals_match(state)
    and has_one_open_proposal_each(state)
    and no_index_is_stuck(state)
    and space_adds_up(state)
}

pub proof fn new_state_is_sound() { claim is_sound(State {}) }

spec fn refers_to_real_rows(state: State) -> Bool {
  (every name: Text {
    if state.tables.row(name) is some(table) { state.developers.row(table.owner) is not none }
  })
    and (every id: Text {
      if state.indexes.row(id) is some(index) { state.tables.row(index.table) is not none }
    })
    and every id: Text {
      if state.proposals.row(id) is some(proposal) {
        state.tables.row(proposal.ask.table) is not none
      }
    }
}

pub spec fn is_replaced(ask: Ask, index_id: Str) -> Bool {
  any replaced in ask.replaces { replaced.id == index_id }
}

// Whether a proposal would create, drop or replace this index.
pub spec fn concerns(ask: Ask, index_id: Str) -> Bool {
  ask.index_id == index_id or is_replaced(ask, index_id)
}

pub spec fn old_total(ask: Ask) -> Int { ask.replaces.sum(it => it.size_bytes) }

spec fn is_open_for(state: State, id: Str, index_id: Str) -> Bool {
  state.proposals.row(id) is some(proposal)
    and proposal.status is :pending | :approved
    and concerns(proposal.ask, index_id)
}

// This is README.md's table of stages, worded apart from `stage_for`.
spec fn matches(index: Index, proposal: Proposal) -> Bool {
  index.table == proposal.ask.table
    and index.columns == proposal.ask.columns
    and index.size_bytes == proposal.ask.size_bytes
    and (proposal.ask.kind, proposal.status, index.stage) is (
      :create | :replace,
      :pending,
      :proposed,
    )
      | (:create | :replace, :approved, :approved)
      | (:drop, :pending, :drop_proposed)
      | (:drop, :approved, :drop_approved)
    and index.replaced_by is none
    and if index.stage is :approved {
      // So with its old indexes, it holds their total or its own size, whichever is larger.
      index.size_bytes - index.reused_bytes == max(index.size_bytes - old_total(proposal.ask), 0)
    }
}

spec fn matches_old(index: Index, proposal: Proposal, replaced: OldIndex) -> Bool {
  index.table == proposal.ask.table
    and index.columns == replaced.columns
    and index.size_bytes == replaced.size_bytes
    and (proposal.status, index.stage) is (:pending, :drop_proposed) | (:approved, :drop_approved)
    and index.replaced_by == proposal.ask.index_id
}

// What an owner approves or finishes is the indexes that the proposal shows them.
spec fn open_proposals_match(state: State) -> Bool {
  every id: Text {
    if state.proposals.row(id) is some(proposal) and proposal.status is :pending | :approved {
      state.indexes.row(proposal.ask.index_id) is some(index)
        and matches(index, proposal)
        and every replaced in proposal.ask.replaces {
          state.indexes.row(replaced.id) is some(row) and matches_old(row, proposal, replaced)
        }
    }
  }
}

spec fn has_one_open_proposal_each(state: State) -> Bool {
  every id: Text {
    every other: Text {
      every index_id: Text {
        if is_open_for(state, id, index_id) and is_open_for(state, other, index_id) { id == other }
      }
    }
  }
}

// An index that isn't simply built has a proposal by which its owner can move it on. Otherwise it
// would hold its space, or cover others, for ever.
spec fn no_index_is_stuck(state: State) -> Bool {
  every index_id: Text {
    if state.indexes.row(index_id) is some(index) and index.stage is not :built {
      any id: Text { is_open_for(state, id, index_id) }
    }
  }
}

// An index takes space from its approval until its drop is done, apart from what it reuses.
pub spec fn charge(index: Index, table: Str) -> Int {
  if index.table == table and index.stage is not :proposed {
    index.size_bytes - index.reused_bytes
  } else {
    0
  }
}

spec fn space_taken(state: State, name: Str) -> Int {
  state.indexes.sum(index => charge(index, name))
}

spec fn space_adds_up(state: State) -> Bool {
  every name: Text {
    space_taken(state, name) == (state.tables.row(name)?.used_bytes else 0)
  }
}

// The spec's promise, which doesn't mention the total that the code keeps.
pub proof fn indexes_fit_the_budget(state: State, name: Str) {
  require is_sound(state)
  claim if state.tables.row(name) is some(table) { space_taken(state, name) <= table.budget_bytes }
}

// `decide` uses this to prove that freeing space never takes a table's total below zero.
pub proof fn space_taken_is_never_negative(state: State, name: Str) {
  claim space_taken(state, name) >= 0

  prove space_taken(state, name)
    == state.indexes.contents().entry_list().sum(entry => charge(entry.value, name))
}
