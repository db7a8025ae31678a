// Data that earlier versions saved.
import server/scenarios { TestClient, kill, start }
import ../main
import ./helpers {
  act, admin, admin_token, finish_at, listed_ids, old_indexes, propose_drop, proposed, sizes,
  standings, succeeds_in, used_bytes, with_token,
}

with scenarios

// A build that didn't check cover at approval saved these files. On Ann's table, (surname, city) is
// built at 500 bytes, and (surname) was approved after it at 300.
const redundant_index_data = embed "../../test/redundant-index-data/"

fn with_old_data(files: [(Str, [u8])], scene: fn(TestClient)) {
  scenarios.run(main.main, autostart: false, settings: ["ADMIN_TOKEN={admin_token}"], () => {
    for (name, bytes) in files { scenarios.write_file("data/{name}", bytes) }
    start([])
    scene(with_token("ann", admin().post("/developers/ann/token", "").text_at("token")))
  })
}

test "a redundant index that was already approved stays, and can be marked done" {
  with_old_data(redundant_index_data, ann => {
    expect used_bytes() == 800

    [narrow] = listed_ids("/proposals?status=approved") else panic("one is approved")
    done = act(ann, narrow, "done")
    expect done.status() == 200 and done.json_at("columns") == `["surname"]`
    expect used_bytes() == 800
  })
}

test "an index that's approved in saved data can be given a real size" {
  with_old_data(redundant_index_data, ann => {
    expect not ann.get("/proposals").contains("actual_bytes")
    [narrow] = listed_ids("/proposals?status=approved") else panic("one is approved")
    expect finish_at(ann, narrow, 250).status() == 200

    kill()
    start([])
    shown = ann.get("/proposals/{narrow}")
    expect shown.int_at("size_bytes") == 300 and shown.int_at("actual_bytes") == 250
    expect sizes() == "built 250, built 500" and used_bytes() == 750
  })
}

test "a built index in saved data can be replaced" {
  with_old_data(redundant_index_data, ann => {
    [narrow, wide] = listed_ids("/tables/people/indexes") else panic("it has two indexes")
    id = proposed(ann, ["surname", "town"], 600, replaces: [wide])
    succeeds_in(ann, id, ["approve", "done"])

    kill()
    start([])
    expect standings() == [(narrow, "approved", none), (id, "built", none)]
    expect used_bytes() == 900 and old_indexes(id).map(it => it.columns) == [["surname", "city"]]
  })
}

// A build that took any punctuation in a column saved these files. On Ann's table, `[city]` is
// built at 100 bytes, and the single column `a,b` is pending at 50.
const sql_column_data = embed "../../test/sql-column-data/"

test "saved indexes whose columns aren't bare names can be decided, dropped and replaced" {
  with_old_data(sql_column_data, ann => {
    bo = with_token("bo", admin().post("/developers/bo/token", "").text_at("token"))
    [bracketed, joined] = listed_ids("/tables/people/indexes") else panic("it has two indexes")
    succeeds_in(ann, joined, ["approve", "done"])
    expect used_bytes() == 150

    drop = propose_drop(bo, joined)
    expect drop.json_at("columns") == `["a,b"]`
    succeeds_in(ann, drop.text_at("id"), ["approve", "done"])

    id = proposed(bo, ["city"], 120, replaces: [bracketed])
    succeeds_in(ann, id, ["approve", "done"])

    kill()
    start([])
    expect standings() == [(id, "built", none)] and used_bytes() == 120
    expect old_indexes(id).map(it => it.columns) == [["[city]"]]
  })
}

test "saved proposals about columns that aren't bare names can be rejected or canceled" {
  with_old_data(sql_column_data, ann => {
    [bracketed, joined] = listed_ids("/tables/people/indexes") else panic("it has two indexes")
    actions = each<List<Str>>(["reject"], ["approve", "cancel"])
    succeeds_in(ann, joined, actions)
    succeeds_in(ann, propose_drop(ann, bracketed).text_at("id"), actions)
    succeeds_in(ann, proposed(ann, ["city"], 120, replaces: [bracketed]), actions)
    expect sizes() == "built 100" and used_bytes() == 100
  })
}
