# Notes

## Open questions about the spec
- **Is cover checked again at approval?** It's checked when an index is proposed. If a wider index is proposed afterward, the narrower proposal stays pending and shows `covered_by`, and the owner chooses between them.
- **May an owner approve their own proposal?** Yes. A table has one owner, so nobody else could.
- **What if approved work is never carried out?** The owner can cancel it. Otherwise an index that failed to build would hold its space, and cover others, for ever.
- **Does the service know a table's columns?** No. The spec has the administrator register only tables, owners and budgets, so a misspelled column is for the owner to reject.

## Rules that must always hold
1. A table is never over its budget, even when two approvals arrive together.
2. The space that a table is said to use is the sum of its approved and built indexes. A drop frees its space only when it's marked done.
3. Nobody can propose an index that a pending, approved or built one covers, and the refusal names that index. A rejected index, or one that's approved for dropping, covers nothing.
4. Only a table's owner approves, rejects, cancels or finishes its proposals.
5. A proposal is decided once, is done only after it's approved, and never changes what it asks for.
6. Only the administrator registers developers, tables, owners and budgets.
7. Whatever the service has acknowledged survives a crash.
