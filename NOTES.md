# Notes

## Open questions about the spec
- **Is cover checked again at approval?** It's checked when an index is proposed. If a wider index is proposed afterward, the narrower proposal stays pending and shows `covered_by`, and the owner chooses between them. So a redundant index can be approved, even once the wider one is built. An exact copy can too: approve a drop, propose the same columns, and cancel the drop. The approval's reply doesn't warn of either. The alternative is to refuse such an approval as `covered`.
- **How long are closed proposals kept?** For ever, and no quota counts them. So an owner who proposes and rejects in a loop can fill the server's memory, and then others' proposals get 507. With 256 MB, that takes about 10,000 of the largest proposals. The alternatives are to expire them, to limit each developer's rate, or to keep them on disk.
- **Are columns that only look alike the same?** No. Only the case of A to Z is ignored, since databases differ on the rest. So `É` and `é`, an accent typed as one character or two, and a plain or a no-break space all make different columns, and neither covers the other. The alternative is to compare names by their Unicode normal form, without case.
- **How are the database's existing indexes recorded?** By proposing each, approving it and marking it done, narrowest first. One that's already covered is refused, as an exact copy always is, so its space isn't counted and its drop can't be proposed. The alternative is a route by which the administrator records them.
- **May a developer withdraw a proposal?** No. One with a wrong size covers its own correction, until the owner rejects it.
- **May an owner approve their own proposal?** Yes. A table has one owner, so nobody else could.
- **What if approved work is never carried out?** The owner can cancel it. Otherwise an index that failed to build would hold its space, and cover others, for ever.
- **Does the service know a table's columns?** No. The spec has the administrator register only tables, owners and budgets, so a misspelled column is for the owner to reject.

## Rules that must always hold
1. A table is never over its budget, even when two approvals arrive together.
2. The space that a table is said to use is the sum of its approved and built indexes. A drop frees its space only when it's marked done.
3. Nobody can propose an index that a pending, approved or built one covers, and the refusal names that index. A rejected index, or one that's approved for dropping, covers nothing.
4. Only a table's owner approves, rejects, cancels or finishes its proposals.
5. A proposal is decided once, is done only after it's approved, and never changes what it asks for.
6. Only the administrator registers developers, tables, owners and budgets.
7. Whatever the service has acknowledged survives a crash.
8. An index has the table, columns and size that were proposed, and changes only along with a proposal. It has one open proposal, or none if it's simply built.
9. A proposal records who made it and each decision, and when. That record is only ever added to.
10. Developers and tables are never removed, and a table's owner is a registered developer.
11. A token is shown once, to the administrator, and only its hash is saved. No other developer can tell that it was replaced or revoked.

## Other rules
- The administrator isn't a developer, and can't propose or decide. They can give a table a new owner, who takes over its open proposals.
- Everyone who is signed in can read every table, index and proposal.
- Revoking a token leaves that developer's proposals and tables as they are.
- A developer's or a table's name is 1 to 128 of `a-z 0-9 _ - . @ $`, and doesn't begin with a dot.
- An index has 1 to 32 different columns. A column's name has 1 to 128 characters, none of them control or invisible ones, and no space at either end. It's kept as written, and compared without regard to the case of A to Z.
- Invisible characters are Unicode's format and default-ignorable ones, and the few blanks that src/columns.stet lists. An index that's already saved with one can still be decided and dropped.
- An index covers one with exactly the same columns. If several cover a proposal, the refusal names the oldest.
- Sizes are whole bytes, up to 10^15. An index has at least 1, and a budget may be 0. An index keeps its estimated size once it's built.
- An index that wouldn't fit can still be proposed. Its approval is refused, and it stays pending.
- A budget can't be lowered below what the table uses.
- Canceling an approved drop makes the index cover again, even if an equal one was proposed meanwhile. That one stays.
- A table has at most 1,000 indexes, counting proposed ones, and a developer at most 100 pending on one table.
- Developers and tables are listed by name, and indexes and proposals oldest first.
