// The administrator's routes for developers and their tokens.
import codec
import error
import json { Json }
import server/auth
import server/http { Created, Reply, Request, Response, Staff }
import server/verbs { Verbs }
import ./paging { Listing, PageWanted }
import ./state { database, Developer, Name, State }

// A route that reads a query or a body also needs a row in `inputs_of`, in inputs.stet. Whatever
// isn't listed there is refused before the handler runs.
pub fn add_routes(edit router: http.Router<Text>) {
  router.write("POST /developers", register)
  router.read("GET /developers", list)
  router.write("POST /developers/:name/token", replace_token)
  router.write("DELETE /developers/:name/token", revoke_token)
}

data Named is Json { name: Name }

fn register(admin: Staff<Text>, request: Request, new: Named) -> Response {
  token = auth.new_token()
  database.write(request, admin, (state, _) => {
    if state.developers.has(new.name) {
      fail error.conflict("There is already a developer with that name.", code: "name_taken")
    }

    state.developers.insert(new.name, Developer { token_hash: codec.hex(token.hash) })
    Created(new).respond().with_token("token", token)
  })
}

data DeveloperView is Json { name: Text, has_token: Bool }

fn list(_: Staff<Text>, request: Request, wanted: PageWanted) -> Listing<DeveloperView> {
  database.read(request, state => {
    paging.listing(state.developers.all().page(wanted.from, wanted.limit, (name, developer) => {
      DeveloperView { name, has_token: developer.token_hash is not none }
    }))
  })
}

fn replace_token(admin: Staff<Text>, request: Request, name: Name) -> Response {
  token = auth.new_token()
  database.write(request, admin, (state, _) => {
    set_token_hash(edit state, name, codec.hex(token.hash))
    Created(Named { name }).respond().with_token("token", token)
  })
}

fn revoke_token(admin: Staff<Text>, request: Request, name: Name) -> Response {
  database.write(request, admin, (state, tx) => {
    tx.allow_when_full()
    set_token_hash(edit state, name, none)
    http.empty(204)
  })
}

fn set_token_hash(edit state: State, name: Str, hash: Text?) {
  if not state.developers.update(name, developer => { developer.token_hash = hash }) {
    fail error.not_found("There is no such developer.")
  }
}
