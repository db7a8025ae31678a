// How a proposal moves along, and what that does to its index.

// A replacement creates one index and drops others.
pub table Kind | builds_index: Bool {
  create       | true
  drop         | false
  replace      | true
}

pub type Status = pending | approved | rejected | canceled | done

// What an owner can do to a proposal, with the status that it needs and the one that it leaves.
pub table Action | needs: Status | leaves: Status {
  approve        | :pending      | :approved
  reject         | :pending      | :rejected
  cancel         | :approved     | :canceled
  finish         | :approved     | :done
}

// An index stops covering others as soon as its drop is approved. It keeps its space until that's
// done, since the real database may still hold it.
pub table Stage | gives_cover: Bool {
  proposed      | true
  approved      | true
  built         | true
  drop_proposed | true
  drop_approved | false
}

// The stage that a proposal puts its index in. With none, there is no longer an index. A
// replacement's old indexes take the stages of a drop.
pub table stage_for(kind: Kind, status: Status) -> Stage? {
  :create or :replace | :pending               => :proposed
  :create or :replace | :approved              => :approved
  :create or :replace | :rejected or :canceled => none
  :create or :replace | :done                  => :built
  :drop               | :pending               => :drop_proposed
  :drop               | :approved              => :drop_approved
  :drop               | :rejected or :canceled => :built
  :drop               | :done                  => none
}
