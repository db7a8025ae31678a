# Notes

## Open questions about the spec
None.

## Rules that must always hold
1. A table is never over its budget, even when two approvals or real sizes arrive together.
2. The space that a table is said to use is the sum of its approved and built indexes. A drop frees its space only when it's marked done. An approved replacement and its old indexes count once, as the old ones' total or the new size, whichever is larger.
3. Nobody can propose an index that a pending, approved or built one covers, and the refusal names that index. A rejected index, or one that's approved for dropping, covers nothing. The one exception is that the indexes which a proposal replaces never count as cover against it.
4. Only a table's owner approves, rejects, cancels or finishes its proposals.
5. A proposal is decided once, is done only after it's approved, and never changes what it asks for, including its estimate. Nor does its real size change once that's recorded.
6. Only the administrator registers developers, tables, owners and budgets.
7. Whatever the service has acknowledged survives a crash.
8. An index has the table and columns that were proposed. It has its estimated size, unless it's given a real one as it's marked done, which is the one time that its size can change. It changes only along with a proposal. It has one open proposal, or none if it's simply built.
9. A proposal records who made it and each decision, and when. That record is only ever added to.
10. Developers and tables are never removed, and a table's owner is a registered developer.
11. A token is shown once, to the administrator, and only its hash is saved. No other developer can tell that it was replaced or revoked.
12. No index is approved while another on its table covers it, even when requests arrive together. Cover means what it does in rule 3, and an index never covers itself.
13. An owner's approval of a pending proposal is refused only for cover or for the budget, and a refusal changes nothing.
14. A replacement is all or nothing, even across a crash. Its old indexes go exactly when its new one is built, and if it's rejected or canceled they're all built as before.
15. An approved replacement can always be marked done or canceled, whatever else has been approved since. Only a real size that would break rule 1 is refused, and it can still be marked done without one.
16. When a built index goes, the size that it was shown with stops counting toward `used_bytes`, no more and no less.
17. A write is never accepted with part of its query or body ignored, and a refused one changes nothing.
18. Whatever is already saved still opens, and every saved index can still be decided, dropped and replaced, even if its columns couldn't be proposed today.

## Other rules
- The administrator isn't a developer, and can't propose or decide. They can give a table a new owner, who takes over its open proposals.
- An owner may approve their own proposal, and may cancel approved work.
- A developer can't withdraw a proposal, and asks the owner to reject it.
- Closed proposals are kept for ever, since they're the record of who decided what.
- Existing indexes are recorded by proposing, approving and finishing each in turn, narrowest first. One that's already covered can't be recorded.
- The service doesn't know a table's columns, so a misspelled one is for the owner to reject.
- Everyone who is signed in can read every table, index and proposal.
- Revoking a token leaves that developer's proposals and tables as they are.
- A developer's or a table's name is 1 to 128 of `a-z 0-9 _ - . @ $`, and doesn't begin with a dot.
- An index has 1 to 32 different columns. A column's name has 1 to 128 characters, none of them control or invisible ones, and no space at either end. It's kept as written. Only the case of A to Z is ignored when columns are compared.
- Invisible characters are Unicode's format and default-ignorable ones, and the few blanks that src/columns.stet lists. An index that's already saved with one can still be decided and dropped.
- The space before a refused `ASC` is a plain one. A name with a no-break space there is accepted, as a different column.
- An index covers one with exactly the same columns. If several cover a proposal, the refusal names the oldest.
- Approving a covered index gets 409 `covered`, which names the same index that the pending proposal shows. It stays pending, and can be rejected, or approved once nothing covers it.
- An approval is checked for its owner, its status, cover and the budget, in that order. So one that's both covered and too large gets `covered`.
- No other decision is refused for cover. An index that's already approved stays, and can be marked done, whatever covers it.
- A proposal replaces up to 16 different indexes, each built and on its own table. They're checked in the order given, after the caller and the table, and before cover and the quotas.
- A replacement's old indexes cover other proposals until it's approved, and again if it's canceled, as with a drop. While it's open, they can't be dropped or replaced by another proposal.
- Approving a replacement needs only its growth, if it has any. Space that it saves is freed when it's done.
- A replacement's new index counts toward both quotas, and its old ones count until they're gone. So a full table has to drop an index before it can replace one.
- `makes_redundant` lists only indexes at the stage `built`, so never the ones that an open proposal would drop or replace.
- Sizes are whole bytes, up to 10^15. An index has at least 1, and a budget may be 0.
- A request's query names, and the body of a write that needs none, are checked after its sign-in and role, and before anything is looked up. Of several unknown names, the refusal gives the first. A read's body is ignored.
- Marking a proposal done is checked for its query, its body's form, its owner, its status, a real size on a drop and the budget, in that order. An `actual_bytes` of null gets 400, like any other value that isn't a size.
- A real size that doesn't fit gets 409 `over_budget`, and changes nothing. The owner can send it again once there's room, cancel, or mark it done without a size, and the index then keeps its estimate for good.
- A real size needs only what it has beyond the space that's already held for the proposal, and that's what `over_budget` says it would add.
- An index that wouldn't fit can still be proposed. Its approval is refused, and it stays pending.
- A budget can't be lowered below what the table uses.
- Canceling an approved drop makes the index cover again, even if an equal one was proposed or approved meanwhile. That one stays, but if it's still pending, it can't be approved while it's covered.
- A table has at most 1,000 indexes, counting proposed ones, and a developer at most 100 pending on one table.
- Developers and tables are listed by name, and indexes and proposals oldest first.
