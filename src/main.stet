// A service that assembles and releases issues of a picture crossword magazine. NOTES.md lists what
// must never happen, and README.md says what stops each of those things.

import cores
import settings
import system
import server/auth
import server/config
import server/http
import server/members
import server/private_rows
import server/saved_state
import server/saved_state_disk
import ./access
import ./accounts
import ./draws
import ./entries
import ./images
import ./magazine
import ./planning
import ./privacy
import ./puzzles
import ./releases
import ./roles { Role }
import ./state { database }
import ./unfinished
import ./warnings

// A private row can only be opened by these functions, each of which claims whom it's opened for,
// and by the store's rules, which show it to nobody.
claim never uses private_rows.read_as except [
  access.entry,
  access.read_draft,
  access.Released.blank,
  access.Released.image,
  access.Released.solved,
  access.Released.winners,
  access.winners,
  state.State.rules,
]

fn add_routes(edit router: http.Router<Text>) {
  // Only the start may change a role without outranking its holder.
  claim never uses members.allowed_by_app

  accounts.add_routes(edit router)
  puzzles.add_routes(edit router)
  images.add_routes(edit router)
  planning.add_routes(edit router)
  releases.add_routes(edit router)
  warnings.add_routes(edit router)
  magazine.add_routes(edit router)
  entries.add_routes(edit router)
  draws.add_routes(edit router)
  router.health("/healthz", () => true)
}

fn sign_in(request: http.SignInRequest) -> auth.SignIn<Text> {
  members.identify_caller(request, database.members())
}

fn main() {
  serve(images.Quota { bytes: 1 << 30 }, max_unfinished_bytes: 1 << 30)
}

// Tests pass limits that are small enough to fill.
pub fn serve(quota: images.Quota, max_unfinished_bytes: Size) {
  system.private_file_modes()  // so that this machine's other users can't read the answers
  host = settings.host("HOST") else "127.0.0.1"
  port = settings.port("PORT") else 8080
  only_publisher = settings.text("ONLY_PUBLISHER")
  http_config = http.Config {
    max_body: 65_536,
    staff_role: Role.editor.rank,
    logged_params: ["id", "puzzle"],
  }

  // Check the settings first, since opening the data may upgrade it, and that can't be undone.
  http_config.validate(host)
  options = saved_state.Options { files: images.file_limits }
  with saved_state.Store = saved_state_disk.open(database, options),
      settings.Given = settings.give(quota),
      unfinished.Uploads = unfinished.Arriving(max_unfinished_bytes) {
    members.add_admin_from_env(
      "PUBLISHER_NAME",
      "PUBLISHER_PASSWORD",
      database,
      Role.publisher.rank,
    )
    if only_publisher is some(name) { accounts.demote_other_publishers(name) }
    cores.each(config.core_count(port), _ => {
      http.serve(
        host,
        port,
        http_config,
        sign_in,
        http.coded_errors,
        add_routes,
        store: database.upkeep(),
      )
    })
  }
}
