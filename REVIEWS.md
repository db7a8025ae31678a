# Reviews

## 2027-01-06, at 1d8215b: no bug found

All of this ran against the built server.

- **The rules.** About 36,000 random proposals, drops, replacements, real sizes and changes of owner or budget, with 37 kills, agreed with a model written from README.md and NOTES.md. That compared each answer, `used_bytes`, `covered_by`, `makes_redundant` and the paged lists. README.md's examples work as written.
- **Callers at once.** 16 callers on one table, through 10 kills, made about 16,000 acknowledged writes. None was lost or done twice, and the total always added up and fit the budget.
- **Strangers, repeats and odd input.** Missing, wrong and another person's tokens. Idempotency keys repeated with the same body, another body, another caller and after a kill. About 45 forms of `/done`'s body, including one that's cut off, and odd names, ids, filters and cursors.
- **The largest input.** With 1,000 indexes of the longest columns and 30 replacements of 16 each, paging through every proposal took under 3 s and skipped none. With 100,000 closed proposals, a restart took 0.6 s. With memory full, owners could still decide, and finished 2,700 replacements.
- **Saved data.** An earlier version's data opens and takes a real size. The server refuses to start on a journal that's cut in half, damaged or missing, or on a folder that's in use. A linked folder works. I didn't try a full disk or a power loss.

### For the owner to decide
Each follows from what README.md or NOTES.md says, so none is a bug, but each could hurt a user. The worst is first.

1. **A real size that doesn't fit is forgotten, so later approvals use space that isn't there.** With a budget of 1,000, approve (a) at 700, and mark it done with 1,200. That gets 409 `over_budget`. Mark it done without a size, and (b) at 300 is approved. The table shows 1,000 used, and the real database would hold 1,500. Leaving (a) approved doesn't hold back (b) either. Should a table in that position be flagged, or take no more approvals? This is NOTES.md's open question.
2. **A mistyped real size can't always be corrected.** Mark (a) done with 45 where 450 was meant, and build (a, b). Sending 450 gets 409 `wrong_status`, and replacing (a) with (a) at 450 gets 409 `covered`. The table is counted 405 short while both indexes stay. Should an owner be able to correct a size?
3. **One developer can fill the server, and stop everyone's proposals.** With a limit of 256 MB, proposing the largest replacement and having it rejected about 610 times took 14 s. After that, a one-column proposal on another table got 507. An owner can do both halves alone, and nothing removes closed proposals. Should they have a quota, or be kept on disk?
4. **Canceling a replacement can leave two equal indexes, with no warning.** Build (a), approve (b) replacing it, build a second (a), and cancel the replacement. Both copies are `built`, both use the budget, and no reply says that either is redundant. Should the cancel's reply or the list of indexes say so?
5. **An approved replacement holds no room for its old and new indexes together.** With a budget of 1,000 and (a) built at 900, (b) at 900 replacing it is approved, and `used_bytes` stays 900. An owner who builds the new one before dropping the old has 1,800 for a while. Only a comment in README.md's example gives the order. Is dropping first what you expect of owners?
6. **Another spelling of a column escapes cover.** With (city) built, (CITY) is refused, but `"city"` with its quotes, `[city]` and `city ASC` all get 201, as does (é) beside (É). Only the owner's eye catches these. Should quotes and brackets be refused?
