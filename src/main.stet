// The timetable conflict register: an HTTP service on Postgres. Any number of copies can share the
// database. NOTES.md lists the rules that must always hold, and README.md says what checks each.

import cores
import keys
import settings
import system
import server/config
import server/db { Db, Tx }
import server/http
import ./access { Role }
import ./accounts
import ./database
import ./report_routes
import ./stations
import ./stored_reports
import ./train_edits
import ./trains
import ./versions
import ./write_queues

// ## Rules for every route, including any that's added later

// Nothing else writes to the database. So a train is only written by an edit, or by a copy.
claim never uses Db.write except [
  train_edits.apply,
  versions.add_version,
  versions.publish,
  stations.put_station,
  accounts.add_account,
  accounts.replace_token,
]

// A train is only saved in a version that this transaction has locked, and found to be a draft.
claim before train_edits.save(_, version_id, _, _) inside db.change {
  any versions.lock(_, id) returned version { id == version_id and version.status is :draft }
}

// An edit is only judged by a window that this transaction has locked.
claim before stored_reports.follow_edit(_, _, station, _, _, _) inside db.change {
  any stations.lock(_, _) returned locked { locked.has(station) }
}

// A version is only copied while it's locked.
claim before versions.copy_trains(_, source_id, _) inside db.change {
  versions.lock(_, source_id) returned _
}

fn add_routes(edit router: http.Router<Text>) {
  // Only the health check is open to strangers.
  claim before http.Router.adds(_, route, _) {
    route.entry is :credential | :staff or route.text == "GET /healthz"
  }

  accounts.add_routes(edit router)
  stations.add_routes(edit router)
  versions.add_routes(edit router)
  trains.add_routes(edit router)
  report_routes.add_routes(edit router)
  router.health("/healthz", () => true)
}

// HOSTS lists the names that the server answers to, and DATABASE_URL names the database.
fn main() {
  system.private_file_modes()  // so that this machine's other users can't read what it saves
  host = settings.host("HOST") else "127.0.0.1"
  port = settings.port("PORT") else 8080
  admin_token = Keys.get("ADMIN_TOKEN") else fail config.invalid("ADMIN_TOKEN", "it isn't set")
  if not keys.has_min_size(admin_token, 16) {
    fail config.invalid("ADMIN_TOKEN", "it's under 16 bytes, so it could be guessed")
  }

  http_config = http.Config { max_body: 65_536, staff_role: Int(Role.staff) }

  // Check the settings first, since a migration can't be undone.
  http_config.validate(host)

  // Planners edit the same busy stations at once, where serializable transactions would keep being
  // run again. So edits take turns by locks instead, in train_edits.stet.
  var opened = db.open_from_settings(db.all_read_committed())
  opened.migrate<database.Migrations>()
  opened.track_changes()

  // Up to four cores serve requests. They share what's created above, and the database's
  // connections. Each has its own copy of anything that's created inside this call
  // (`stet doc SERVICE.cores`).
  with write_queues.Queues = write_queues.OpenQueues.new() {
    cores.each(config.core_count(port), _ => {
      with Db = opened {
        http.serve(
          host,
          port,
          http_config,
          request => write_queues.join_and_sign_in(
            request,
            () => access.sign_in(request, admin_token),
          ),
          http.json_errors,
          add_routes,
          order: write_queues.InTurn { max_body: http_config.max_body },
        )
      }
    })
  }
}
