// An HTTP service that estimates what's in a chip plant's plating baths. Any number of copies can
// share the database. NOTES.md lists the rules that must always hold.

import cores
import keys
import settings
import system
import server/config
import server/db { Db, Tx }
import server/http
import server/slots { SlotTable, Slots }
import ./access { Role }
import ./accounts
import ./catalog
import ./database
import ./query
import ./tanks
import ./entries
import ./reports
import ./batches
import ./batch_search
import ./voids
import ./write_queue { WriteQueue }

// A route that saves nothing only answers once its query has been checked.
claim before http.route_answers(_, _, answer) inside http.run_route {
  if answer is :passed(_) { query.allow_only returned _ or db.change called }
}

fn add_routes(edit router: http.Router<Text>) {
  accounts.add_routes(edit router)
  catalog.add_reads(edit router)
  reports.add_routes(edit router)
  router.with(http.Options { cpu: 1s }, group => {
    batch_search.add_routes(edit group)
    tanks.add_reads(edit group)
  })

  // Routes with a time limit share a number of slots, which waiting writes can fill. So no read
  // goes in this group.
  router.with(http.Options { time_limit: write_queue.time_limit, cpu: 1s }, group => {
    catalog.add_writes(edit group)
    tanks.add_writes(edit group)
    entries.add_routes(edit group)
    batches.add_routes(edit group)
    voids.add_routes(edit group)
  })

  router.health("/healthz", () => true)
}

// HOSTS lists the names that the server answers to, and DATABASE_URL names the database.
fn main() {
  system.private_file_modes()  // so that this machine's other users can't read what it saves
  host = settings.host("HOST") else "127.0.0.1"
  port = settings.port("PORT") else 8080
  admin_token = Keys.get("ADMIN_TOKEN") else fail config.invalid("ADMIN_TOKEN", "it isn't set")
  if not keys.has_min_size(admin_token, 16) {
    fail config.invalid("ADMIN_TOKEN", "it's under 16 bytes, so it could be guessed")
  }

  queue = WriteQueue.from_settings()
  http_config = http.Config {
    max_body: write_queue.max_body,
    staff_role: Int(Role.admin),
    time_limit: write_queue.time_limit,  // A route's own doesn't cover the wait in the queue.
  }

  // Check the settings first, since a migration can't be undone.
  http_config.validate(host)

  // Each write to the plant's records begins by waiting for its `access.Turn`. So what a handler
  // has checked is still true when it commits, across all copies of the server.
  var opened = db.open_from_settings(db.all_read_committed())
  opened.migrate<database.Migrations>()

  // Up to four cores serve requests. They share what's created above, and the database's
  // connections. Each has its own copy of anything that's created inside this call
  // (`stet doc SERVICE.cores`).
  with Db = opened, Slots = SlotTable.new() {
    cores.each(config.core_count(port), _ => {
      http.serve(
        host,
        port,
        http_config,
        request => access.sign_in(request, admin_token),
        http.json_errors,
        add_routes,
        order: queue,
      )
    })
  }
}
