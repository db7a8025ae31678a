// A review board for database indexes. NOTES.md lists the rules that must always hold, and
// `State.rules`, in state.stet, holds every change to them.
import codec
import cores
import keys { Keys }
import settings
import system
import server/auth
import server/config
import server/http
import server/saved_state
import ./developers
import ./inputs
import ./privacy
import ./proposals
import ./state { admin_role, database, developer_role }
import ./tables

fn add_routes(edit router: http.Router<Text>) {
  developers.add_routes(edit router)
  tables.add_routes(edit router)
  proposals.add_routes(edit router)
  router.health("/healthz", () => true)
}

fn sign_in(admin_token: keys.Key, request: http.SignInRequest) -> auth.SignIn<Text> {
  admin = auth.verify_key("ADMIN_TOKEN", request.bearer(), admin_token) catch e {
    return auth.key_unavailable(e)
  }

  if admin is not none { return auth.by_proof(admin, admin_role) }

  auth.by_hash(request.bearer(), hash => {
    (name, _) =
      database.state().developers.find(it => it.token_hash, codec.hex(hash)) else return :unknown
    :found(name, developer_role)
  })
}

fn read_admin_token() -> keys.Key {
  token = Keys.get("ADMIN_TOKEN") else fail settings.invalid("ADMIN_TOKEN", "is required")
  if not keys.has_min_size(token, 16) {
    fail settings.invalid("ADMIN_TOKEN", "must have at least 16 bytes")
  }

  token
}

pub fn main() {
  system.private_file_modes()  // so that this machine's other users can't read what it saves
  host = settings.host("HOST") else "127.0.0.1"
  port = settings.port("PORT") else 8080
  admin_token = read_admin_token()
  http_config = http.Config { max_body: inputs.max_body, staff_role: admin_role }

  // Check the settings first, since opening the data may upgrade it, and that can't be undone.
  http_config.validate(host)
  with saved_state.Store = database.open() {
    cores.each(config.core_count(port), _ => {
      http.serve(
        host,
        port,
        http_config,
        request => sign_in(admin_token, request),
        http.coded_errors,
        add_routes,
        store: database.upkeep(),
        order: inputs.NothingIgnored {},
      )
    })
  }
}
