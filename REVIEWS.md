# Reviews

## 2027-01-06, at 1d8215b: no bug found

All of this ran against the built server.

- **The rules.** About 36,000 random proposals, drops, replacements, real sizes and changes of owner or budget, with 37 kills, agreed with a model written from README.md and NOTES.md. That compared each answer, `used_bytes`, `covered_by`, `makes_redundant` and the paged lists. README.md's examples work as written.
- **Callers at once.** 16 callers on one table, through 10 kills, made about 16,000 acknowledged writes. None was lost or done twice, and the total always added up and fit the budget.
- **Strangers, repeats and odd input.** Missing, wrong and another person's tokens. Idempotency keys repeated with the same body, another body, another caller and after a kill. About 45 forms of `/done`'s body, including one that's cut off, and odd names, ids, filters and cursors.
- **The largest input.** With 1,000 indexes of the longest columns and 30 replacements of 16 each, paging through every proposal took under 3 s and skipped none. With 100,000 closed proposals, a restart took 0.6 s. With memory full, owners could still decide, and finished 2,700 replacements.
- **Saved data.** An earlier version's data opens and takes a real size. The server refuses to start on a journal that's cut in half, damaged or missing, or on a folder that's in use. A linked folder works. I didn't try a full disk or a power loss.

### For the owner to decide
Each follows from what README.md or NOTES.md says, so none is a bug, but each could hurt a user. The worst is first.

1. **A real size that doesn't fit is forgotten, so later approvals use space that isn't there.** With a budget of 1,000, approve (a) at 700, and mark it done with 1,200. That gets 409 `over_budget`. Mark it done without a size, and (b) at 300 is approved. The table shows 1,000 used, and the real database would hold 1,500. Leaving (a) approved doesn't hold back (b) either. Should a table in that position be flagged, or take no more approvals? This is NOTES.md's open question.
2. **A mistyped real size can't always be corrected.** Mark (a) done with 45 where 450 was meant, and build (a, b). Sending 450 gets 409 `wrong_status`, and replacing (a) with (a) at 450 gets 409 `covered`. The table is counted 405 short while both indexes stay. Should an owner be able to correct a size?
3. **One developer can fill the server, and stop everyone's proposals.** With a limit of 256 MB, proposing the largest replacement and having it rejected about 610 times took 14 s. After that, a one-column proposal on another table got 507. An owner can do both halves alone, and nothing removes closed proposals. Should they have a quota, or be kept on disk?
4. **Canceling a replacement can leave two equal indexes, with no warning.** Build (a), approve (b) replacing it, build a second (a), and cancel the replacement. Both copies are `built`, both use the budget, and no reply says that either is redundant. Should the cancel's reply or the list of indexes say so?
5. **An approved replacement holds no room for its old and new indexes together.** With a budget of 1,000 and (a) built at 900, (b) at 900 replacing it is approved, and `used_bytes` stays 900. An owner who builds the new one before dropping the old has 1,800 for a while. Only a comment in README.md's example gives the order. Is dropping first what you expect of owners?
6. **Another spelling of a column escapes cover.** With (city) built, (CITY) is refused, but `"city"` with its quotes, `[city]` and `city ASC` all get 201, as does (é) beside (É). Only the owner's eye catches these. Should quotes and brackets be refused?

## 2027-01-06, at bbb539c: a second review, and no bug found

This looked where the review above didn't. All of it ran against the built server.

- **A full or failing disk.** Four callers made chains of replacements with real sizes, while a limit on file size, or errors injected into writes and syncs, failed the saves in 12 ways. They got 507 or 503. After a kill, nothing acknowledged was lost, no replacement was half done, and `used_bytes` added up. Three SIGTERMs under that load lost nothing either. I didn't fill a real disk or cut the power.
- **Data that's changed under the server.** With the folder removed, moved or swapped, or the journal replaced or cut short, writes got 503. A few writes in the first 10 ms after a swap were acknowledged, and were in the old folder.
- **Upgrading and going back.** I built the two earlier releases, and took 20,000 proposals, an approved drop, an approved replacement and an idempotency key forward to this one. 40 kills during its startup changed nothing. The last release starts again until a real size is recorded. Then both refuse, and leave the data whole.
- **Full memory.** At limits of 256 MB and 1 GB, a full server still lists its largest proposals, restarts under the same limit, and replaces and revokes tokens. At 256 MB, 3 of 16 readers at once got 503. With too low a limit it refuses to start, and says what it needs.
- **The slowest comparisons.** With 1,000 indexes of the longest columns, which match only when case is ignored, a write took at most 31 ms and a page 0.7 s. With 16 readers at once, a page took up to 3 s, and writes weren't held up.
- **Lists and repeats.** Paging skipped and repeated nothing when the rows on either side of the cursor were rejected and the server was killed between pages. 32 requests at once with one idempotency key made one proposal. A refused real size can be sent again under its key.
- **Odd input.** Every control, format and space character of Unicode 14 at the start, middle and end of a column. 19 odd names, plain and percent-encoded, in paths and filters. 13 bodies for `PATCH /tables/:name`. `/done` with chunks, gzip, HTTP/1.0 and other content types. No token was in the log.

### For the owner to decide
None breaks a stated rule, but each could hurt a user. The worst is first, and the six above still stand.

7. **A real size that's sent in the wrong place gets 200, and is ignored.** With (a) approved at 700, `POST /proposals/:id/done?actual_bytes=900` gets 200, and (a) is built at 700. Sending it properly then gets 409 `wrong_status`. `/approve` with `{"actual_bytes":900}` also gets 200 and drops it, as `/reject` does a `reason`. This is much like the complaint in the ticket on real sizes. Should a write refuse a body or a query that it doesn't read?
8. **`/healthz` says 200 while nothing can be saved.** With the data folder removed, every write got 503 and the check stayed at 200 for the 36 s that I watched. With no room to write, proposals and approvals get 507, and it's 200 then too. Should it report that?
9. **A missing data folder starts an empty board.** Move the folder or mistype `DATA`, and the server starts with a warning in its log, and every developer gets 401. The log says that `DATA_THERE=1` makes it refuse, which works. README.md mentions neither that nor backups. Should it?
10. **One developer can keep an owner from approving.** With a budget of 1,000 and (a) pending at 100, bo proposes (a, b) at 10^15, which can't fit. Approving (a) gets 409. ann rejects (a, b), bo proposes it again, and (a) is refused again. A drop that's proposed again holds off a replacement in the same way. Only the administrator can end it, by revoking bo's token, and what bo has pending must still be rejected one at a time. Is that enough?
11. **Two columns typed as one escape cover.** With `["surname","city"]` pending, `["surname,city"]` and `["surname, city"]` both get 201. This is like 6. Should a comma be refused?
12. **An `ADMIN_TOKEN` that ends in a space or a newline locks the administrator out.** A secret that's read from a file often has one. The server starts, and the token without its ending gets 401. Should it refuse to start?
