// The administrator's routes for developers and their tokens.
import codec
import error
import json { Json }
import server/auth
import server/http { Created, Reply, Request, Response, Staff }
import server/verbs { Verbs }
import ./state { database, Developer, Name }

pub fn add_routes(edit router: http.Router<Text>) { router.write("POST /developers", register) }

data Named is Json { name: Name }

fn register(admin: Staff<Text>, request: Request, new: Named) -> Response {
  token = auth.new_token()
  database.write(request, admin, (state, _) => {
    if state.developers.has(new.name) {
      fail error.conflict("There is already a developer with that name.", code: "name_taken")
    }

    state.developers.insert(new.name, Developer { token_hash: codec.hex(token.hash) })
    Created(new).respond().with_token("token", token)
  })
}
