# Index Change Review Board

This is an HTTP service for developers who share a database, and need to agree on its indexes. An index is an ordered list of a table's columns, which speeds up lookups and takes up space. A developer proposes adding, dropping or replacing one, and the table's owner decides. The service keeps these records, and never touches the real database.

It refuses an approval that would take a table over its storage budget. It also refuses an index that another one *covers*, which means that the other begins with the same columns in the same order. So an index on (surname, city) covers one on (surname).

## Getting started

Build the service, make a token for its administrator, and start it. The examples use bash and curl, and begin with an empty board.

    stet build
    export ADMIN_TOKEN=$(head -c 24 /dev/urandom | base64)
    tmp/main &
    curl -s --retry 5 --retry-connrefused 127.0.0.1:8080/healthz  # prints ok once it's up

Here `api` sends a request with someone's token, and `field` picks a value out of the reply.

    api() { curl -s -H "Authorization: Bearer $1" "127.0.0.1:8080$2" "${@:3}"; echo; }
    field() { grep -o "\"$1\":\"[^\"]*" | head -1 | cut -d'"' -f4; }

The administrator registers two developers, Ann and Bo, who each get a token. They then register the table `people`, with Ann as its owner and a budget of 1,000,000 bytes for its indexes.

    ANN=$(api $ADMIN_TOKEN /developers --json '{"name":"ann"}' | field token)
    BO=$(api $ADMIN_TOKEN /developers --json '{"name":"bo"}' | field token)
    api $ADMIN_TOKEN /tables --json '{"name":"people","owner":"ann","budget_bytes":1000000}'

Bo proposes an index on surname and city, which he estimates at 600,000 bytes. His second proposal, on surname alone, is refused because the first one covers it.

    ID=$(api $BO /tables/people/indexes --json '{"columns":["surname","city"],"size_bytes":600000}' | field id)
    api $BO /tables/people/indexes --json '{"columns":["surname"],"size_bytes":200000}'  # 409, names $ID

Ann approves the first, which sets its space aside. Once she has built the index in the real database, she marks the proposal done.

    api $ANN /proposals/$ID/approve -X POST
    api $ANN /proposals/$ID/done -X POST
    api $BO /tables/people          # used_bytes is 600000

## Replacing indexes

One proposal can swap old indexes for a new one. Going on from above, a wider index of 700,000 bytes wouldn't fit beside the one that's built, but it can take its place:

    WIDER='{"columns":["surname","city","age"],"size_bytes":700000,"replaces":["'$ID'"]}'
    NEW=$(api $BO /tables/people/indexes --json "$WIDER" | field id)
    api $BO /proposals/$NEW         # kind is replace, and replaces lists (surname, city)
    api $BO /tables/people/indexes  # the old index is drop_proposed, and replaced_by is $NEW

    api $ANN /proposals/$NEW/approve -X POST
    api $BO /tables/people          # used_bytes has gone from 600000 to 700000

    # Ann drops the old index in the real database, and builds the new one.
    api $ANN /proposals/$NEW/done -X POST
    api $BO /tables/people/indexes  # only the new index is left, and it's built

| Its status | The new index | The old ones | Space held for them all |
|-|-|-|-|
| pending | `proposed` | `drop_proposed` | the old ones' total |
| approved | `approved` | `drop_approved` | the old ones' total or the new size, whichever is larger |
| done | `built` | gone | the new size, or its real one if that's given |
| rejected or canceled | gone | `built` | the old ones' total |

- **`replaces` takes up to 16 different ids.** Each has to be an index of this table (else 404) that's `built` (else 409 `not_droppable`), and the first that isn't decides the answer. The message gives that id. Left out or empty, the proposal is an ordinary one.
- **The old indexes never cover the new one,** so it may be narrower than they are, or have the same columns. Any other index can still cover it.
- **Approval needs only the growth,** which is what `over_budget` says it would add. Space that's saved is freed when it's done.
- **The proposal's `replaces`** lists each old index's `id`, `columns`, `size_bytes` and `covered_by_new`, even after it closes. If `covered_by_new` is false, some lookups may lose their index.
- **An index has `replaced_by`,** the proposal's id, while an open replacement would remove it.
- **Every pending proposal for a new index has `makes_redundant`,** whether or not it replaces any. That lists the ids of the `built` indexes that the new one covers, oldest first.

## Recording a real size

A proposal's `size_bytes` is an estimate, and the owner can give the real size when they mark it done. Going on from above:

    EMAIL=$(api $BO /tables/people/indexes --json '{"columns":["email"],"size_bytes":250000}' | field id)
    api $ANN /proposals/$EMAIL/approve -X POST
    api $BO /tables/people          # used_bytes has gone from 700000 to 950000

    api $ANN /proposals/$EMAIL/done --json '{"actual_bytes":400000}'  # 409, since it doesn't fit
    api $ANN /proposals/$EMAIL/done --json '{"actual_bytes":180000}'
    api $BO /proposals/$EMAIL       # size_bytes is still 250000, and actual_bytes is 180000
    api $BO /tables/people/indexes  # (email) is built, and its size_bytes is 180000
    api $BO /tables/people          # used_bytes is 880000

- **`actual_bytes` is a whole number from 1 to 10^15,** for an ordinary index or a replacement's new one. Any other value, an unknown field or a body that isn't a JSON object gets 400. So does giving it for a drop, which is checked after the owner and the status.
- **It becomes the index's size,** in `used_bytes` and in any later drop or replacement. The proposal keeps its estimate, and shows `actual_bytes` beside it.
- **It can only be given then.** With no body, or `{}`, the index keeps its estimate for good.
- **It has to fit in the budget.** One that doesn't gets 409 `over_budget`, and the proposal stays approved. Send it again once space is freed or the administrator raises the budget.

## Settings

| Environment variable | Default | What it sets |
|-|-|-|
| `ADMIN_TOKEN` | none | The administrator's token, which has to have at least 16 bytes |
| `HOST`, `PORT` | 127.0.0.1, 8080 | Where the service listens |
| `DATA` | data | The folder where it saves its data |

**Make sure that `ADMIN_TOKEN` has no line break, and no space or tab at either end.** Nobody can send such a token, and the service can't check for it, so it starts and gives the administrator 401 for everything. If the token is in a file, `ADMIN_TOKEN=$(cat FILE)` drops its final newline. Spaces inside a token are fine.

## Routes

| Route | Who | What it does |
|-|-|-|
| `POST /developers` | administrator | Takes `name`, and shows the new token once |
| `GET /developers` | administrator | Lists them |
| `POST`, `DELETE /developers/:name/token` | administrator | Replaces or revokes a token |
| `POST /tables` | administrator | Takes `name`, `owner` and `budget_bytes` |
| `PATCH /tables/:name` | administrator | Changes `owner`, `budget_bytes` or both |
| `GET /tables`, `/tables/:name` | signed in | Shows the owner, the budget and `used_bytes` |
| `GET /tables/:name/indexes` | signed in | Lists a table's indexes, each with its `stage` |
| `POST /tables/:name/indexes` | developer | Proposes an index, with `columns`, `size_bytes` and, optionally, `replaces`. The index gets the proposal's id |
| `POST /indexes/:id/drop` | developer | Proposes dropping a built index |
| `GET /proposals`, `/proposals/:id` | signed in | Shows who asked and who decided. Filter by `?table=` and `?status=` |
| `POST /proposals/:id/approve`, `/reject` | table's owner | Decides a pending proposal |
| `POST /proposals/:id/done`, `/cancel` | table's owner | Says that an approved one was carried out, or won't be. `/done` optionally takes `actual_bytes` |
| `GET /healthz` | anyone | Says that the service is up |

A list is `{"items": […], "next": …}`. A page has up to 50 items, unless `?limit=` gives another number from 1 to 200. Pass `next` as `?from=` for the following page, until it's null.

A request's body can have up to 65,536 bytes, and a larger one gets 413.

A write that repeats an `idempotency-key` header isn't done twice. It gets the first reply again, or 409 `already_done` if that wasn't kept, as a reply with a token never is. A different request with the same key gets 409 `key_reused`.

Input that a route doesn't take gets 400, and changes nothing:
- **Query names.** Lists take `from` and `limit`, and the list of proposals also takes `table` and `status`. Any other name is refused, and the error's `field` gives it. Only `/healthz` ignores its query.
- **Bodies.** A write takes only the fields above. Approving, rejecting, canceling, proposing a drop, and replacing or revoking a token take either no body or `{}`.
- **Columns.** Give each column's bare name separately, as in `["surname","city"]`. In a new proposal, a name can't have a double quote, a backquote, a square bracket or a comma, or end in a space and `ASC`, in any case. An index that was saved with such a name can still be decided, dropped and replaced.

An error is `{"error": code, "message": …}`. A 409's code is `covered`, which has the responsible index in `covered_by`, or `over_budget`, `wrong_status`, `not_droppable`, `budget_below_use`, `name_taken`, `table_is_full`, `too_many_pending`, `key_reused` or `already_done`. An `over_budget` reads "This would add 101 bytes to the table, which has 100 free.", where the first figure is how much `used_bytes` would grow.

## Cover and space

| Latest proposal | The index's `stage` | Covers others | Uses the budget |
|-|-|-|-|
| create, pending | `proposed` | yes | no |
| create, approved | `approved` | yes | yes |
| create, done; or drop, rejected or canceled | `built` | yes | yes |
| drop, pending | `drop_proposed` | yes | yes |
| drop, approved | `drop_approved` | no | yes |
| create, rejected or canceled; or drop, done | it's gone | no | no |

A replacement's new index takes the stages of a create, and its old ones those of a drop. They cover others in the same way, but share their space while it's approved.

- **A drop frees its space when it's marked done,** since the real database holds the index until then.
- **When a covering proposal is rejected,** it stops covering at once. Proposals that it caused to be refused weren't stored, and can be sent again.
- **Cover is checked again at approval.** An index that has become covered gets 409 `covered`, even if it's also too large, and stays pending. The owner can reject it, or approve it once nothing covers it, as after rejecting the wider proposal. No other decision is refused for cover, so an index that's covered after its approval stays.

## Limits

- **Closed proposals are kept for ever,** in memory as well as on disk, and no quota counts them. An ordinary one takes about 0.5 KB of memory, so 100,000 take about 50 MB. Those with the most and longest columns are far bigger, and about 10,000 of them fill a server with 256 MB. New proposals then get 507. A replacement also keeps its old indexes' columns, so the largest takes about 300 KB, and fewer than 1,000 of those would fill it.
- **Only the case of A to Z is ignored when columns are compared.** So `É` and `é`, an accent typed as one character or two, and a plain or a no-break space all make different columns, and neither covers the other.
- **A column's name isn't read as SQL.** So `city DESC` and `people.city` are different columns from `city`, and neither covers it or is covered by it. The same goes for a name such as `[city]` that an earlier version saved.
- **Existing indexes are recorded by proposing, approving and finishing each in turn, narrowest first.** One that's already covered, as an exact copy always is, can't be recorded. Its space isn't counted, and its drop can't be proposed.

NOTES.md has the smaller rules.

## How it's checked

**Proved of every route,** including any that's added later (`State.rules` in src/state.stet, and src/soundness.stet):
- A table's `used_bytes` fits in its budget, and is the total size of its approved and built indexes, including any that are waiting to be dropped. An approved replacement and its old indexes count once, as the old ones' total or the new size, whichever is larger.
- When an index is proposed, no other covers it, apart from those that it replaces.
- A new index is within the quotas, as the service counts them. That the count misses no index is only tested.
- No index is approved while another on its table covers it. It may become covered afterward, and one that an earlier version approved may be covered already.
- A new index's columns pass the checks for invisible characters and for bare names. Which names those catch is only tested.
- An index keeps the table, columns and size that were proposed. The one exception is that it takes its real size, if one is given, as it's built.
- An index is added, removed or given a new stage only along with its proposal.
- An index at the stage `built` has no open (pending or approved) proposal. Any other index has exactly one, and is at the stage that the tables above give.
- A replacement takes only built indexes of its own table, and each of its steps is taken for all of its indexes at once.
- Only a table's owner can decide its proposals. A proposal never goes back to an earlier status, and never changes what it asks for, including its estimate. Once it's done, nothing in it changes, including its real size.
- A proposal records who made it and who made each decision, with the times. Earlier decisions are kept.
- Only the administrator can change developers, owners and budgets. No developer or table is removed, and each owner is a registered developer.

**Proved of the functions that today's routes call** (src/board.stet and src/privacy.stet):
- A developer's proposal for a registered table is refused only for cover, a full quota, or replacing something that isn't a built index of that table. A refusal for cover picks the oldest covering index. Here and below, the indexes that a proposal replaces don't count as cover against it.
- The check on a replacement's old indexes picks the first id that isn't a built index of the table.
- A proposal to drop is accepted exactly when a developer makes it and the index is built.
- An owner can always reject a pending proposal, and can approve it unless its new index is covered or wouldn't fit. A replacement needs room only for its growth.
- An approval of a pending index is refused as `covered` exactly when another covers it, whether or not it would fit. That refusal also picks the oldest.
- An owner can always cancel an approved proposal or mark it done, whatever has been approved since. Only a real size can be refused, if it wouldn't fit or is for a drop. One that's no larger than the estimate always fits.
- A replacement is all or nothing. Marking it done builds its new index and removes every old one. Rejecting or canceling it removes the new one, and leaves every old one built as before.
- A new index is built at the real size that its owner gave, or else at its estimate. `used_bytes` then counts that size in place of the space that was held for the proposal.
- A drop or a replacement records the size of each index that it would remove. That space is freed when it's marked done, and no earlier.
- The search behind `makes_redundant` finds exactly the table's built indexes that the new one covers.
- A proposal or a decision saves what was asked for, and touches only that proposal, its indexes and, for a decision, its table. One that's refused changes nothing.
- What a signed-in developer reads about tables, indexes and proposals doesn't depend on anyone's saved token. This says nothing of timing. That replacing or revoking a token changes nothing else isn't proved, and one test tries it for revoking.

**Where the proofs stop:**
- They're about the sizes that people report. The real database can be over a budget, as when an index that outgrew its estimate is marked done without its real size.
- They begin once the caller is signed in and the request is read. Who the caller is, that each route passes the request's own values to those functions, and that it sends their answer, are only tested.
- "Always" and "only" are about the board's own rules. A request can still be refused for bad input, or because the server's memory or disk is full.
- They don't rule out a panic, which would give a 500 and save nothing. Two causes are ruled out: a decision's finding stored rows that disagree, and its taking `used_bytes` below zero.
- They take the libraries' word for how rows are kept, found and counted, and that later ids sort after earlier ones, which is how the oldest index is found.
- They start from an empty store, and follow each change that the service makes. Nothing checks the whole store, so they don't cover data that was edited by other means.

**Checked as it runs:** each named rule in `State.rules` is also tested on the rows that a change touches, before it's saved. A table's type refuses any edit that would leave it over its budget, and the budget's proof relies on that for a budget that's lowered.

**Only tested:**
- Sign-in, replacing and revoking tokens, that no token is written to disk, and that a developer's writes reveal nothing of another's token.
- Who may read, the checks on input, that the administrator's valid requests are accepted and saved as sent, and which error a refusal other than `covered` gets. That includes the id in a refused replacement's message, and the bytes that `over_budget` gives.
- That no route but `/healthz` ignores a query name, and no write ignores part of its body. Those tests try every route that the server has.
- The JSON of replies and lists, which is compared with a plain model. That includes a pending proposal's showing the same `covered_by` as its refused approval, `covered_by_new`, and the order of `makes_redundant`.
- That data which was saved before replacements, and before cover was checked at approval, still opens. Its redundant index can be marked done, with or without a real size, and its built one replaced. test/redundant-index-data/ has those files.
- That saved indexes whose columns have brackets or commas still open, and can be decided, dropped and replaced. test/sql-column-data/ has those files.
- That requests which arrive together take effect one at a time, which the rules on cover and budgets rely on, and that what was acknowledged survives a crash, a power loss or a full disk.
- That a crash during a replacement's step, or while a real size is recorded, leaves all of that step saved, or none of it.

test/run.stet tries the built server on the largest table and the largest replacement that the limits allow, which it marks done with a real size.
