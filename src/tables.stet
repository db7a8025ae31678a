// The routes for tables, which the administrator registers and everyone may read.
import error
import json { Json }
import server/http { Created, Reply, Request, Response, SignedIn, Staff }
import server/verbs { Verbs }
import ./paging { Listing, PageWanted }
import ./state { ByteCount, database, Name, State, Table }

// A route that reads a query or a body also needs a row in `inputs_of`, in inputs.stet. Whatever
// isn't listed there is refused before the handler runs.
pub fn add_routes(edit router: http.Router<Text>) {
  router.write("POST /tables", register)
  router.write("PATCH /tables/:name", change_terms)
  router.read("GET /tables", list)
  router.read("GET /tables/:name", show)
}

pub data TableView is Json { name: Text, owner: Text, budget_bytes: Int, used_bytes: Int }

fn view(name: Str, table: Table) -> TableView {
  TableView {
    name,
    owner: table.owner,
    budget_bytes: table.budget_bytes,
    used_bytes: table.used_bytes,
  }
}

pub fn no_such_table() -> error.Error { error.not_found("There is no such table.") }

pub fn find(state: State, name: Str) -> Table { state.tables.get(name) else fail no_such_table() }

fn check_is_developer(state: State, owner: Str) {
  _ = error.check_field("owner", state.developers.get(owner), "must be a registered developer")
}

data NewTable is Json { name: Name, owner: Name, budget_bytes: ByteCount }

fn register(admin: Staff<Text>, request: Request, new: NewTable) -> Response {
  database.write(request, admin, (state, _) => {
    check_is_developer(state, new.owner)
    if state.tables.has(new.name) {
      fail error.conflict("There is already a table with that name.", code: "name_taken")
    }

    table = Table { owner: new.owner, budget_bytes: new.budget_bytes }
    state.tables.insert(new.name, table)
    Created(view(new.name, table)).respond()
  })
}

data Terms is Json { owner: Name, budget_bytes: ByteCount }

fn change_terms(
  admin: Staff<Text>,
  request: Request,
  name: Name,
  patch: http.Patch<Terms>,
) -> Response {
  database.write(request, admin, (state, _) => {
    Table { owner, budget_bytes, used_bytes } = find(state, name)
    terms = patch.applied_to(Terms { owner, budget_bytes })
    check_is_developer(state, terms.owner)
    if terms.budget_bytes < used_bytes {
      fail error.conflict("The table already uses {used_bytes} bytes.", code: "budget_below_use")
    }

    table = Table { owner: terms.owner, budget_bytes: terms.budget_bytes, used_bytes }
    state.tables.put(name, table)
    http.json_of(200, view(name, table))
  })
}

fn list(_: SignedIn<Text>, request: Request, wanted: PageWanted) -> Listing<TableView> {
  database.read(request, state => table_page(state, wanted))
}

pub fn table_page(state: State, wanted: PageWanted) -> Listing<TableView> {
  paging.listing(
    state.tables.all().page(wanted.from, wanted.limit, (name, table) => view(name, table))
  )
}

fn show(_: SignedIn<Text>, name: Name) -> TableView { table_view(database.state(), name) }

pub fn table_view(state: State, name: Str) -> TableView { view(name, find(state, name)) }
