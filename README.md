# Index Change Review Board

This is an HTTP service for developers who share a database, and need to agree on its indexes. An index is an ordered list of a table's columns, which speeds up lookups and takes up space. A developer proposes adding, dropping or replacing one, and the table's owner decides. The service keeps these records, and never touches the real database.

It refuses an approval that would take a table over its storage budget. It also refuses an index that another one *covers*, which means that the other begins with the same columns in the same order. So an index on (surname, city) covers one on (surname).

## Getting started

Build the service, make a token for its administrator, and start it with its log in board.log. The examples use bash and curl, and begin with an empty board.

    stet build
    export ADMIN_TOKEN=$(head -c 24 /dev/urandom | base64)
    tmp/main 2> board.log &
    curl -s --retry 5 --retry-connrefused 127.0.0.1:8080/healthz  # prints ok once it's up

Here `api` sends a request with someone's token, and `field` picks a value out of the reply.

    api() { curl -s -H "Authorization: Bearer $1" "127.0.0.1:8080$2" "${@:3}"; echo; }
    field() { grep -o "\"$1\":\"[^\"]*" | head -1 | cut -d'"' -f4; }

The administrator registers two developers, Ann and Bo, who each get a token. They then register the table `people`, with Ann as its owner and a budget of 1,000,000 bytes for its indexes.

    ANN=$(api $ADMIN_TOKEN /developers --json '{"name":"ann"}' | field token)
    BO=$(api $ADMIN_TOKEN /developers --json '{"name":"bo"}' | field token)
    api $ADMIN_TOKEN /tables --json '{"name":"people","owner":"ann","budget_bytes":1000000}'

Bo proposes an index on surname and city, which he estimates at 600,000 bytes. His second proposal, on surname alone, is refused because the first one covers it.

    ID=$(api $BO /tables/people/indexes --json '{"columns":["surname","city"],"size_bytes":600000}' | field id)
    api $BO /tables/people/indexes --json '{"columns":["surname"],"size_bytes":200000}'  # 409, names $ID

Ann approves the first, which sets its space aside. Once she has built the index in the real database, she marks the proposal done.

    api $ANN /proposals/$ID/approve -X POST
    api $ANN /proposals/$ID/done -X POST
    api $BO /tables/people          # used_bytes is 600000

## Replacing indexes

One proposal can swap old indexes for a new one. Going on from above, a wider index of 700,000 bytes wouldn't fit beside the one that's built, but it can take its place:

    WIDER='{"columns":["surname","city","age"],"size_bytes":700000,"replaces":["'$ID'"]}'
    NEW=$(api $BO /tables/people/indexes --json "$WIDER" | field id)
    api $BO /proposals/$NEW         # kind is replace, and replaces lists (surname, city)
    api $BO /tables/people/indexes  # the old index is drop_proposed, and replaced_by is $NEW

    api $ANN /proposals/$NEW/approve -X POST
    api $BO /tables/people          # used_bytes has gone from 600000 to 700000

    # Ann drops the old index in the real database, and builds the new one.
    api $ANN /proposals/$NEW/done -X POST
    api $BO /tables/people/indexes  # only the new index is left, and it's built

| Its status | The new index | The old ones | Space held for them all |
|-|-|-|-|
| pending | `proposed` | `drop_proposed` | the old ones' total |
| approved | `approved` | `drop_approved` | the old ones' total or the new size, whichever is larger |
| done | `built` | gone | the new size, or its real one if that's given |
| rejected or canceled | gone | `built` | the old ones' total |

- **`replaces` takes up to 16 different ids.** Each has to be an index of this table (else 404) that's `built` (else 409 `not_droppable`), and the first that isn't decides the answer. The message gives that id. Left out or empty, the proposal is an ordinary one.
- **The old indexes never cover the new one,** so it may be narrower than they are, or have the same columns. Any other index can still cover it.
- **Approval needs only the growth,** which is what `over_budget` says it would add. Space that's saved is freed when it's done.
- **The proposal's `replaces`** lists each old index's `id`, `columns`, `size_bytes` and `covered_by_new`, even after it closes. If `covered_by_new` is false, some lookups may lose their index.
- **An index has `replaced_by`,** the proposal's id, while an open replacement would remove it.
- **Every pending proposal for a new index has `makes_redundant`,** whether or not it replaces any. That lists the ids of the `built` indexes that the new one covers, oldest first.

## Recording a real size

A proposal's `size_bytes` is an estimate, and the owner can give the real size when they mark it done. Going on from above:

    EMAIL=$(api $BO /tables/people/indexes --json '{"columns":["email"],"size_bytes":250000}' | field id)
    api $ANN /proposals/$EMAIL/approve -X POST
    api $BO /tables/people          # used_bytes has gone from 700000 to 950000

    api $ANN /proposals/$EMAIL/done --json '{"actual_bytes":400000}'  # 409, since it doesn't fit
    api $ANN /proposals/$EMAIL/done --json '{"actual_bytes":180000}'
    api $BO /proposals/$EMAIL       # size_bytes is still 250000, and actual_bytes is 180000
    api $BO /tables/people/indexes  # (email) is built, and its size_bytes is 180000
    api $BO /tables/people          # used_bytes is 880000

- **`actual_bytes` is a whole number from 1 to 10^15,** for an ordinary index or a replacement's new one. Any other value, an unknown field or a body that isn't a JSON object gets 400. So does giving it for a drop, which is checked after the owner and the status.
- **It becomes the index's size,** in `used_bytes` and in any later drop or replacement. The proposal keeps its estimate, and shows `actual_bytes` beside it.
- **It can only be given then.** With no body, or `{}`, the index keeps its estimate for good.
- **It has to fit in the budget.** One that doesn't gets 409 `over_budget`, and the proposal stays approved. Send it again once space is freed or the administrator raises the budget.

## Settings

| Environment variable | Default | What it sets |
|-|-|-|
| `ADMIN_TOKEN` | none | The administrator's token, which has to have at least 16 bytes |
| `HOST`, `PORT` | 127.0.0.1, 8080 | Where the service listens |
| `DATA` | data | The folder where it saves its data |

**Make sure that `ADMIN_TOKEN` has no line break, and no space or tab at either end.** Nobody can send such a token, and the service can't check for it, so it starts and gives the administrator 401 for everything. If the token is in a file, `ADMIN_TOKEN=$(cat FILE)` drops its final newline. Spaces inside a token are fine.

## Routes

| Route | Who | What it does |
|-|-|-|
| `POST /developers` | administrator | Takes `name`, and shows the new token once |
| `GET /developers` | administrator | Lists them |
| `POST`, `DELETE /developers/:name/token` | administrator | Replaces or revokes a token |
| `POST /tables` | administrator | Takes `name`, `owner` and `budget_bytes` |
| `PATCH /tables/:name` | administrator | Changes `owner`, `budget_bytes` or both |
| `GET /tables`, `/tables/:name` | signed in | Shows the owner, the budget and `used_bytes` |
| `GET /tables/:name/indexes` | signed in | Lists a table's indexes, each with its `stage` |
| `POST /tables/:name/indexes` | developer | Proposes an index, with `columns`, `size_bytes` and, optionally, `replaces`. The index gets the proposal's id |
| `POST /indexes/:id/drop` | developer | Proposes dropping a built index |
| `GET /proposals`, `/proposals/:id` | signed in | Shows who asked and who decided. Filter by `?table=` and `?status=` |
| `POST /proposals/:id/approve`, `/reject` | table's owner | Decides a pending proposal |
| `POST /proposals/:id/done`, `/cancel` | table's owner | Says that an approved one was carried out, or won't be. `/done` optionally takes `actual_bytes` |
| `GET /healthz` | anyone | Says that the service is up |

A list is `{"items": […], "next": …}`. A page has up to 50 items, unless `?limit=` gives another number from 1 to 200. Pass `next` as `?from=` for the following page, until it's null.

A request's body can have up to 65,536 bytes, and a larger one gets 413.

A write that repeats an `idempotency-key` header isn't done twice. It gets the first reply again, or 409 `already_done` if that wasn't kept, as a reply with a token never is. A different request with the same key gets 409 `key_reused`.

Input that a route doesn't take gets 400, and changes nothing:
- **Query names.** Lists take `from` and `limit`, and the list of proposals also takes `table` and `status`. Any other name is refused, and the error's `field` gives it. Only `/healthz` ignores its query.
- **Bodies.** A write takes only the fields above. Approving, rejecting, canceling, proposing a drop, and replacing or revoking a token take either no body or `{}`.
- **Columns.** Give each column's bare name separately, as in `["surname","city"]`. In a new proposal, a name can't have a double quote, a backquote, a square bracket or a comma, or end in a space and `ASC`, in any case. An index that was saved with such a name can still be decided, dropped and replaced.

An error is `{"error": code, "message": …}`. A 409's code is `covered`, which has the responsible index in `covered_by`, or `over_budget`, `wrong_status`, `not_droppable`, `budget_below_use`, `name_taken`, `table_is_full`, `too_many_pending`, `key_reused` or `already_done`. An `over_budget` reads "This would add 101 bytes to the table, which has 100 free.", where the first figure is how much `used_bytes` would grow.

## Cover and space

| Latest proposal | The index's `stage` | Covers others | Uses the budget |
|-|-|-|-|
| create, pending | `proposed` | yes | no |
| create, approved | `approved` | yes | yes |
| create, done; or drop, rejected or canceled | `built` | yes | yes |
| drop, pending | `drop_proposed` | yes | yes |
| drop, approved | `drop_approved` | no | yes |
| create, rejected or canceled; or drop, done | it's gone | no | no |

A replacement's new index takes the stages of a create, and its old ones those of a drop. They cover others in the same way, but share their space while it's approved.

- **A drop frees its space when it's marked done,** since the real database holds the index until then.
- **When a covering proposal is rejected,** it stops covering at once. Proposals that it caused to be refused weren't stored, and can be sent again.
- **Cover is checked again at approval.** An index that has become covered gets 409 `covered`, even if it's also too large, and stays pending. The owner can reject it, or approve it once nothing covers it, as after rejecting the wider proposal. No other decision is refused for cover, so an index that's covered after its approval stays.

## Limits

- **A missing data folder starts an empty board,** as when `DATA` is mistyped. Once the folder exists, set `DATA_THERE=1`, and the service refuses to start without it. The folder is the board's only copy, so back it up.
- **`/healthz` says that the service is up, and not that it can save.** It can answer 200 while every write fails.
- **A real size that doesn't fit isn't remembered,** so later approvals may count on space that's gone.
- **A mistyped real size can be mended by a replacement on the same columns,** but not while another index covers them.
- **Canceling a drop or a replacement can leave two equal indexes,** if the second was proposed while the first gave no cover.
- **A replacement holds no room for its old and new indexes together,** so the owner drops the old ones before building the new one.
- **A wider pending proposal holds off a narrower one's approval until it's rejected,** and it can then be proposed again.
- **Closed proposals are kept for ever,** in memory as well as on disk, and no quota counts them. An ordinary one takes about 0.5 KB of memory, so 100,000 take about 50 MB. Those with the most and longest columns are far bigger, and about 10,000 of them fill a server with 256 MB. New proposals then get 507. A replacement also keeps its old indexes' columns, so the largest takes about 300 KB, and fewer than 1,000 of those would fill it.
- **Only the case of A to Z is ignored when columns are compared.** So `É` and `é`, an accent typed as one character or two, and a plain or a no-break space all make different columns, and neither covers the other.
- **A column's name isn't read as SQL.** So `city DESC` and `people.city` are different columns from `city`, and neither covers it or is covered by it. The same goes for a name such as `[city]` that an earlier version saved.
- **Existing indexes are recorded by proposing, approving and finishing each in turn, narrowest first.** One that's already covered, as an exact copy always is, can't be recorded. Its space isn't counted, and its drop can't be proposed.

NOTES.md has the smaller rules.

## How it's checked

`stet prove --thorough` checks the proofs, and `stet test --thorough --scripts` runs the tests.

**These are proved of every change that the service saves,** even by a route that's added later (src/rules.stet and src/soundness.stet):
- A table's `used_bytes` is the space that its indexes hold, as the tables above count it. That this fits in the budget is checked on every write.
- No index is proposed or approved while another covers it, apart from those that it replaces.
- Only a table's owner decides its proposals, and only the administrator changes developers, owners and budgets.
- A proposal only moves forward, never changes what it asks for, and records who decided it and when.
- An index changes only along with its proposal, and each step of a replacement is taken for all of its indexes at once.

**These are proved of the functions that today's routes call** (src/board.stet and src/privacy.stet):
- A developer's proposal for a registered table is refused only for cover, a full quota, or removing something that isn't a built index of that table.
- An owner's decision on a proposal with the right status is refused only for cover, the budget, or giving a drop a real size.
- A refused proposal or decision changes nothing, and a refusal for cover picks the oldest covering index.
- What a developer reads about tables, indexes and proposals doesn't depend on anyone's saved token.

**The rest is only tested** (mostly in src/scenes/). That includes:
- Signing in, who may read, and keeping tokens off the disk.
- Reading requests, refusing bad input, counting toward the quotas, and what replies say.
- That requests which arrive together take effect one at a time, which the proofs rely on.
- That whatever was acknowledged survives a crash, a power loss or a full disk, and that no change is half saved.
- That earlier versions' data still opens, and that the largest table works.

The proofs are about the sizes that people report, which may not be the real database's. They trust the storage library, and don't cover data that was edited by other means. A request can still fail if memory or the disk is full, or if a bug causes a panic, which gets 500 and saves nothing.
