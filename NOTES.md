# Notes

## Rules that must always hold
1. A table is never over its budget, even when two approvals or real sizes arrive together.
2. A table's `used_bytes` is the sum of the sizes that its approved and built indexes are shown with, so a drop frees exactly that size, and only when it's marked done. An approved replacement and its old indexes count once, as the old ones' total or the new size, whichever is larger.
3. No index is proposed or approved while another pending, approved or built one on its table covers it, even when requests arrive together, and the refusal names that index. A rejected index, or one that's approved for dropping, covers nothing. The one exception is that the indexes which a proposal replaces never count as cover against it.
4. Only a table's owner approves, rejects, cancels or finishes its proposals.
5. An owner's approval of a pending proposal is refused only for cover or for the budget.
6. A proposal is decided once, is done only after it's approved, and never changes what it asks for, including its estimate. Nor does its real size change once that's recorded.
7. A proposal records who made it and each decision, and when. That record is only ever added to.
8. An index has the table and columns that were proposed. It has its estimated size, unless it's given a real one as it's marked done, which is the one time that its size can change. It changes only along with a proposal. It has one open proposal, or none if it's simply built.
9. A replacement is all or nothing, even across a crash. Its old indexes go exactly when its new one is built, and if it's rejected or canceled they're all built as before.
10. An approved replacement can always be marked done or canceled, whatever else has been approved since. Only a real size that doesn't fit in the budget is refused, and it can still be marked done without one.
11. Only the administrator registers developers, tables, owners and budgets. Developers and tables are never removed, and a table's owner is a registered developer.
12. A token is shown once, to the administrator, and only its hash is saved. No other developer can tell that it was replaced or revoked.
13. A write is never accepted with part of its query or body ignored, and a refused write changes nothing.
14. Whatever the service has acknowledged survives a crash.
15. Whatever is already saved still opens, and every saved index can still be decided, dropped and replaced, even if its columns couldn't be proposed today.

## Other rules
These are the ones that neither SPEC.md nor README.md gives.

### People
- The administrator isn't a developer, and can't propose or decide.
- A table's new owner takes over its open proposals.
- An owner may approve their own proposal.
- A developer can't withdraw a proposal, and asks the owner to reject it.
- Revoking a token leaves that developer's proposals and tables as they are.

### Names
- A developer's or a table's name is 1 to 128 of `a-z 0-9 _ - . @ $`, and doesn't begin with a dot.
- An index has 1 to 32 different columns. A column's name has 1 to 128 characters, none of them control or invisible ones, and no space at either end. It's kept as written.
- Invisible characters are Unicode's format and default-ignorable ones, and the few blanks that src/columns.stet lists.
- The space before a refused `ASC` is a plain one. A name with a no-break space there is accepted.
- The service doesn't know a table's columns, so a misspelled one is for the owner to reject.

### Cover, space and quotas
- An index covers one with exactly the same columns. If several cover a proposal, the refusal names the oldest.
- A pending proposal that has become covered shows `covered_by`, with the index that its refused approval would name.
- Sizes are whole bytes, up to 10^15. An index has at least 1, and a budget may be 0.
- An index that wouldn't fit can still be proposed. Its approval is refused, and it stays pending.
- A budget can't be lowered below what the table uses.
- A table has at most 1,000 indexes, counting proposed ones, and a developer at most 100 pending on one table. A replacement's new index counts toward both quotas, and its old ones count until they're gone, so a full table has to drop an index before it can replace one.

### The order of checks and lists
- A request's query names, and the body of a write that needs none, are checked after its sign-in and role, and before anything is looked up. Of several unknown names, the refusal gives the first. A read's body is ignored.
- A proposal for a new index is checked for its caller, its table, the indexes that it replaces, cover and the quotas, in that order.
- An approval is checked for its owner, its status, cover and the budget, in that order.
- Marking a proposal done is checked for its query, its body's form, its owner, its status, a real size on a drop and the budget, in that order.
- Developers and tables are listed by name, and indexes and proposals oldest first.
