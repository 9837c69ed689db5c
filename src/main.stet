// An attachment store that works out which file a broken link meant. NOTES.md lists the rules that
// must always hold, and README.md says what checks each of them.
import cores
import settings
import system
import server/attachments
import server/auth
import server/config
import server/http
import server/members
import server/saved_state
import ./access
import ./accounts
import ./dismissing
import ./downloads
import ./editing
import ./pinning
import ./privacy
import ./publishing
import ./state { database }
import ./tally { Tally, Unsaved }
import ./unreadable

fn add_routes(edit router: http.Router<Text>) {
  accounts.add_routes(edit router)
  dismissing.add_routes(edit router)
  downloads.add_routes(edit router)
  editing.add_routes(edit router)
  pinning.add_routes(edit router)
  publishing.add_routes(edit router)
  router.background(tally.keep_saving)
  router.health("/healthz", () => true)
}

fn sign_in(request: http.SignInRequest) -> auth.SignIn<Text> {
  members.identify_caller(request, database.members())
}

fn main() {
  system.private_file_modes()  // so that this machine's other users can't read what it saves
  host = settings.host("HOST") else "127.0.0.1"
  port = settings.port("PORT") else 8080
  http_config = http.Config {
    max_body: 65_536,
    staff_role: access.admin_level,
    logged_params: ["id"],
  }

  // A session is a cookie, since that's all that a browser sends when it follows a link.
  store_options = saved_state.Options {
    members: members.Options { token_transport: :cookie },
    files: attachments.Options { max_bytes_per_owner: 100 << 30 },
  }

  // Check the settings first, since opening the data may upgrade it, and that can't be undone.
  http_config.validate(host)
  with saved_state.Store = database.open(store_options), Tally = Unsaved() {
    members.add_admin_from_env("ADMIN_NAME", "ADMIN_PASSWORD", database, role: access.admin_level)
    cores.each(config.core_count(port), _ => {
      http.serve(
        host,
        port,
        http_config,
        sign_in,
        http.coded_errors,
        add_routes,
        store: database.upkeep(),
        order: unreadable.Escaping {},
      )
    })
  }
}
