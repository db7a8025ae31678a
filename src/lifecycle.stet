// How a proposal moves along, and what that does to its index.

pub type Kind = create | drop
pub type Status = pending | approved | rejected | done

// An index takes its space from its approval until its drop is done, since until then the real
// database may hold it. It stops covering others earlier, as soon as its drop is approved.
pub table Stage | takes_space: Bool | gives_cover: Bool {
  proposed      | false             | true
  approved      | true              | true
  built         | true              | true
  drop_proposed | true              | true
  drop_approved | true              | false
}
