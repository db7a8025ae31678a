# Index Change Review Board

An HTTP service where developers propose database indexes, or dropping or replacing them, and each table's owner approves them within a storage budget. An index that another one covers is refused, both when it's proposed and when it's approved. The service keeps these records, and never touches the real database.

## Running it

    stet build
    export ADMIN_TOKEN=$(head -c 24 /dev/urandom | base64)
    tmp/main &

`ADMIN_TOKEN` is the administrator's token, of at least 16 bytes. It listens on `HOST` and `PORT` (127.0.0.1:8080), and saves its data in the folder `DATA` (data/).

    api() { curl -s -H "Authorization: Bearer $1" "127.0.0.1:8080$2" "${@:3}"; echo; }
    field() { grep -o "\"$1\":\"[^\"]*" | head -1 | cut -d'"' -f4; }

    ANN=$(api $ADMIN_TOKEN /developers --json '{"name":"ann"}' | field token)
    BO=$(api $ADMIN_TOKEN /developers --json '{"name":"bo"}' | field token)
    api $ADMIN_TOKEN /tables --json '{"name":"people","owner":"ann","budget_bytes":1000000}'

    ID=$(api $BO /tables/people/indexes --json '{"columns":["surname","city"],"size_bytes":600000}' | field id)
    api $BO /tables/people/indexes --json '{"columns":["surname"],"size_bytes":200000}'  # 409, names $ID
    api $ANN /proposals/$ID/approve -X POST
    api $ANN /proposals/$ID/done -X POST

## Replacing indexes

One proposal can swap old indexes for a new one. Going on from above, a wider index of 700,000 bytes wouldn't fit beside the one that's built, but it can take its place:

    WIDER='{"columns":["surname","city","age"],"size_bytes":700000,"replaces":["'$ID'"]}'
    NEW=$(api $BO /tables/people/indexes --json "$WIDER" | field id)
    api $BO /proposals/$NEW         # kind is replace, and replaces lists (surname, city)
    api $BO /tables/people/indexes  # the old index is drop_proposed, and replaced_by is $NEW

    api $ANN /proposals/$NEW/approve -X POST
    api $BO /tables/people          # used_bytes has gone from 600000 to 700000

    # Ann drops the old index in the real database, and builds the new one.
    api $ANN /proposals/$NEW/done -X POST
    api $BO /tables/people/indexes  # only the new index is left, and it's built

| Its status | The new index | The old ones | Space held for them all |
|-|-|-|-|
| pending | `proposed` | `drop_proposed` | the old ones' total |
| approved | `approved` | `drop_approved` | the old ones' total or the new size, whichever is larger |
| done | `built` | gone | the new size, or its real one if that's given |
| rejected or canceled | gone | `built` | the old ones' total |

- **`replaces` takes up to 16 different ids.** Each has to be an index of this table (else 404) that's `built` (else 409 `not_droppable`), and the first that isn't decides the answer. Left out or empty, the proposal is an ordinary one.
- **The old indexes never cover the new one,** so it may be narrower than they are, or have the same columns. Any other index can still cover it.
- **Approval needs only the growth,** which is what `over_budget` gives as the bytes needed. Space that's saved is freed when it's done.
- **The proposal's `replaces`** lists each old index's `id`, `columns`, `size_bytes` and `covered_by_new`, even after it closes. If `covered_by_new` is false, some lookups may lose their index.
- **An index has `replaced_by`,** the proposal's id, while an open replacement would remove it.
- **Every pending proposal for a new index has `makes_redundant`,** whether or not it replaces any. That lists the ids of the `built` indexes that the new one covers, oldest first.

## Recording a real size

A proposal's `size_bytes` is an estimate, and the owner can give the real size when they mark it done. Going on from above:

    EMAIL=$(api $BO /tables/people/indexes --json '{"columns":["email"],"size_bytes":250000}' | field id)
    api $ANN /proposals/$EMAIL/approve -X POST
    api $BO /tables/people          # used_bytes has gone from 700000 to 950000

    api $ANN /proposals/$EMAIL/done --json '{"actual_bytes":400000}'  # 409, since it doesn't fit
    api $ANN /proposals/$EMAIL/done --json '{"actual_bytes":180000}'
    api $BO /proposals/$EMAIL       # size_bytes is still 250000, and actual_bytes is 180000
    api $BO /tables/people/indexes  # (email) is built, and its size_bytes is 180000
    api $BO /tables/people          # used_bytes is 880000

- **`actual_bytes` is a whole number from 1 to 10^15,** for an ordinary index or a replacement's new one. Any other value, an unknown field or a body that isn't a JSON object gets 400. So does giving it for a drop, which is checked after the owner and the status.
- **It becomes the index's size,** in `used_bytes` and in any later drop or replacement. The proposal keeps its estimate, and shows `actual_bytes` beside it.
- **It can only be given then.** With no body, or `{}`, the index keeps its estimate for good.
- **It has to fit in the budget.** One that doesn't gets 409 `over_budget`, and the proposal stays approved. Send it again once space is freed or the administrator raises the budget.

## Routes

| Route | Who | What it does |
|-|-|-|
| `POST /developers` | administrator | Takes `name`, and shows the new token once |
| `GET /developers` | administrator | Lists them |
| `POST`, `DELETE /developers/:name/token` | administrator | Replaces or revokes a token |
| `POST /tables` | administrator | Takes `name`, `owner` and `budget_bytes` |
| `PATCH /tables/:name` | administrator | Changes `owner`, `budget_bytes` or both |
| `GET /tables`, `/tables/:name` | signed in | Shows the owner, the budget and `used_bytes` |
| `GET /tables/:name/indexes` | signed in | Lists a table's indexes, each with its `stage` |
| `POST /tables/:name/indexes` | developer | Proposes an index, with `columns`, `size_bytes` and, optionally, `replaces`. The index gets the proposal's id |
| `POST /indexes/:id/drop` | developer | Proposes dropping a built index |
| `GET /proposals`, `/proposals/:id` | signed in | Shows who asked and who decided. Filter by `?table=` and `?status=` |
| `POST /proposals/:id/approve`, `/reject` | table's owner | Decides a pending proposal |
| `POST /proposals/:id/done`, `/cancel` | table's owner | Says that an approved one was carried out, or won't be. `/done` optionally takes `actual_bytes` |
| `GET /healthz` | anyone | Says that the service is up |

A list is `{"items": […], "next": …}`. Pass `next` as `?from=` for the following page, and `?limit=` for up to 200 items. A write that repeats an `idempotency-key` header isn't done twice.

An error is `{"error": code, "message": …}`. A 409's code is `covered`, which has the responsible index in `covered_by`, or `over_budget`, `wrong_status`, `not_droppable`, `budget_below_use`, `name_taken`, `table_is_full` or `too_many_pending`.

## Cover and space

| Latest proposal | The index's `stage` | Covers others | Uses the budget |
|-|-|-|-|
| create, pending | `proposed` | yes | no |
| create, approved | `approved` | yes | yes |
| create, done; or drop, rejected or canceled | `built` | yes | yes |
| drop, pending | `drop_proposed` | yes | yes |
| drop, approved | `drop_approved` | no | yes |
| create, rejected or canceled; or drop, done | it's gone | no | no |

A replacement's new index takes the stages of a create, and its old ones those of a drop. They cover others in the same way, but share their space while it's approved.

- **A drop frees its space when it's marked done,** since the real database holds the index until then.
- **When a covering proposal is rejected,** it stops covering at once. Proposals that it caused to be refused weren't stored, and can be sent again.
- **Cover is checked again at approval.** An index that has become covered gets 409 `covered`, even if it's also too large, and stays pending. The owner can reject it, or approve it once nothing covers it, as after rejecting the wider proposal. No other decision is refused for cover, so an index that's covered after its approval stays.

## Limits

- **Closed proposals are kept for ever,** in memory as well as on disk, and no quota counts them. An ordinary one takes about 0.5 KB of memory, so 100,000 take about 50 MB. Those with the most and longest columns are far bigger, and about 10,000 of them fill a server with 256 MB. New proposals then get 507. A replacement also keeps its old indexes' columns, so the largest takes about 300 KB, and fewer than 1,000 of those would fill it.
- **Only the case of A to Z is ignored when columns are compared.** So `É` and `é`, an accent typed as one character or two, and a plain or a no-break space all make different columns, and neither covers the other.
- **Existing indexes are recorded by proposing, approving and finishing each in turn, narrowest first.** One that's already covered, as an exact copy always is, can't be recorded. Its space isn't counted, and its drop can't be proposed.

NOTES.md has the smaller rules.

## How it's checked

**Proved of every route,** including any that's added later (`State.rules` in src/state.stet, and src/soundness.stet):
- The indexes that use a table's budget add up to its `used_bytes`, and fit in that budget. An approved replacement's new index counts only for what it has beyond its old ones' total.
- When an index is proposed, it isn't over a quota, or covered by any index but those that it replaces.
- No index is approved while another on its table covers it. It may become covered afterward, and one that an earlier version approved may be covered already.
- A new index's columns pass the check for invisible characters. Which characters that catches is only tested.
- An index has the table, columns and size that its proposal asked for, and keeps them, except that it takes the real size that its proposal records as it's built. It's added, moved or removed only along with a proposal.
- An index that's simply built has no open proposal. Any other has exactly one, which agrees with it as the tables above say.
- A replacement takes only built indexes of its own table, and the change that moves it moves all of its indexes.
- Only a table's owner can change a proposal. A proposal only moves forward, and never changes what it asks for, including its estimate. Once it's done, nothing in it changes, including its real size.
- A proposal records the caller who made it, and the caller who made each decision, with the times. Earlier decisions are kept.
- Only the administrator's role can change developers, owners and budgets. No developer or table is removed, and each owner is a registered developer.

**Proved of the functions that today's routes call** (src/board.stet and src/privacy.stet):
- A developer's proposal for a registered table is refused only for cover, a full quota, or replacing something that isn't a built index of that table. If it's covered, the refusal picks the covering index with the lowest id, which is the oldest. Here and below, the indexes that it replaces don't count as cover.
- A proposal to drop is accepted exactly when a developer makes it and the index is built.
- An owner's decision is refused only if the proposal has the wrong status, if it approves a new index that's covered or wouldn't fit in the budget, or if it gives a real size that wouldn't fit or is for a drop. A replacement needs only its growth, and neither it nor a drop frees its old space until it's done.
- A decision is refused as `covered` exactly when an owner approves a pending new index that another covers, whether or not it would fit. The refusal picks the oldest of those others.
- A replacement is all or nothing. Marking it done builds its new index and removes every old one. Rejecting or canceling it removes the new one, and leaves every old one built as before.
- An owner is never refused when they cancel an approved proposal or mark it done, whatever has been approved since, unless they give a real size that's over its estimate or is for a drop.
- A new index is built at the real size that its owner gave, or else at its estimate. `used_bytes` counts that in place of all that was held for the proposal.
- A drop shows its index's size, and marking it done frees exactly that. A replacement lists each old index at its size, and they stop counting when it's done.
- The search behind `makes_redundant` finds exactly the table's built indexes that the new one covers.
- A proposal or a decision saves what was asked for, and touches only that proposal, its indexes and, for a decision, its table. One that's refused changes nothing.
- Replacing or revoking a token makes no difference to what the five GET routes that are open to developers show or refuse. This says nothing of timing.

**Where the proofs stop:**
- They take the libraries' word for how rows are kept, found and counted, for who the caller is, and that later ids sort after earlier ones.
- They're about calls that return. A panic would give a 500 and save nothing. It's proved that a decision's checks on the stored rows can't cause one, and that the space it frees can't take `used_bytes` below zero, but not that nothing else can.
- What's said of the rows as a whole is proved of an empty store, and to be kept by every change. Nothing reads the whole store to confirm it, so it doesn't cover data that was edited by other means.
- That each route passes the request's own values to those functions, and sends their answer, is only tested.

**Checked as it runs:** each named rule in `State.rules` is also tested on the rows that a change touches, before it's saved. A table's type refuses any edit that would leave it over its budget, and the budget's proof relies on that for a budget that's lowered.

**Only tested:**
- Sign-in, replacing and revoking tokens, that no token is written to disk, and that a developer's writes reveal nothing of another's token.
- Who may read, the checks on input, that the administrator's valid requests are accepted, and which error a refusal other than `covered` gets. That includes which of a replacement's old indexes decides the answer, and the bytes that `over_budget` gives.
- That no index is missed in counting toward a quota.
- The JSON of replies and lists, which is compared with a plain model. That includes a pending proposal's showing the same `covered_by` as its refused approval, `covered_by_new`, and the order of `makes_redundant`.
- That data which was saved before replacements, and before cover was checked at approval, still opens. Its redundant index can be marked done, with or without a real size, and its built one replaced. test/redundant-index-data/ has those files.
- That requests which arrive together take effect one at a time, which the rules on cover and budgets rely on, and that what was acknowledged survives a crash, a power loss or a full disk.
- That a crash during a replacement's step, or while a real size is recorded, leaves all of that step saved, or none of it.

test/run.stet tries the built server on the largest table and the largest replacement that the limits allow, which it marks done with a real size.
