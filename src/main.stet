// A clan book committee's service, which checks each printer's proof against the corrections that
// were requested. NOTES.md lists the rules that must always hold.

import cores
import keys
import settings
import system
import server/config
import server/db { Db }
import server/http
import ./access { Role }
import ./accounts
import ./bills
import ./changes
import ./corrections
import ./database
import ./proofs
import ./rulings
import ./volumes

fn add_routes(edit router: http.Router<Text>) {
  // Everything that a client adds has a name or a number of its own, so a retry can't add it twice.
  // A ruling can't be made twice either, since it ends the conflict or the corrections that it
  // names.
  router.ignore_idempotency_keys()
  accounts.add_routes(edit router)
  volumes.add_routes(edit router)
  corrections.add_routes(edit router)
  rulings.add_routes(edit router)
  proofs.add_routes(edit router)
  changes.add_routes(edit router)
  bills.add_routes(edit router)
  router.health("/healthz", () => true)
}

// HOSTS lists the names that the server answers to, and DATABASE_URL names the database.
fn main() {
  system.private_file_modes()  // so that this machine's other users can't read what it saves
  host = settings.host("HOST") else "127.0.0.1"
  port = settings.port("PORT") else 8080
  admin_token = Keys.get("ADMIN_TOKEN") else fail config.invalid("ADMIN_TOKEN", "it isn't set")
  if not keys.has_min_size(admin_token, 16) {
    fail config.invalid("ADMIN_TOKEN", "it's under 16 bytes, so it could be guessed")
  }

  http_config = http.Config { max_body: 65_536, staff_role: Int(Role.editor) }

  // Check the settings first, since a migration can't be undone.
  http_config.validate(host)

  // access.stet has the lock that keeps a handler's checks true until it commits.
  var opened = db.open_from_settings(db.all_read_committed())
  opened.migrate<database.Migrations>()

  // Up to four cores serve requests. They share what's created above, and the database's
  // connections. Each has its own copy of anything that's created inside this call
  // (`stet doc SERVICE.cores`).
  cores.each(config.core_count(port), _ => {
    with Db = opened {
      http.serve(
        host,
        port,
        http_config,
        request => access.sign_in(request, admin_token),
        http.json_errors,
        add_routes,
      )
    }
  })
}
