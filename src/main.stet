// Follows goods sold between a group's own companies, and finds the internal markup that's still in
// stock. Any number of copies can share the database. NOTES.md lists the rules that must hold.

import cores
import error
import json
import keys
import settings
import system
import server/config
import server/db { Db, Tx }
import server/http
import ./access { Credential }
import ./accounts
import ./companies
import ./database
import ./entries
import ./history
import ./journal
import ./periods
import ./report
import ./stock

// These hold for every route, including any that's added later. No entry is written unless its
// dates, before and after, were found to be open in the same transaction.
claim before journal.insert_row(_, _, draft) inside db.change {
  periods.check_open(date: draft.date) returned _
}

claim before journal.update_row(_, _, stored, draft) inside db.change {
  periods.check_open(date: stored.date) returned _
    and periods.check_open(date: draft.date) returned _
}

claim before journal.delete_row(_, _, stored) inside db.change {
  periods.check_open(date: stored.date) returned _
}

claim never uses access.own_entries except [
  journal.find_row,
  journal.insert_row,
  journal.update_row,
  journal.delete_row,
]

// Entries, layers and closed periods are only checked and changed under the journal's lock, so a
// period can't close between a check and its write.
claim before periods.check_open(_, _) inside db.change { journal.lock returned _ }
claim before access.own_entries(_) inside db.change { journal.lock returned _ }
claim before access.layers_for_posting() inside db.change { journal.lock returned _ }
claim before access.sold_layers_for_posting() inside db.change { journal.lock returned _ }
claim before access.editable_closed_periods(_) inside db.change { journal.lock returned _ }

// So are the companies' totals, so that two writers can't both take the last of the quota.
claim before access.own_total(_) inside db.change { journal.lock returned _ }
claim before access.company_totals(_) inside db.change { journal.lock returned _ }

fn add_routes(edit router: http.Router<Credential>) {
  accounts.add_routes(edit router)
  companies.add_routes(edit router)
  entries.add_routes(edit router)
  history.add_routes(edit router)
  periods.add_routes(edit router)
  report.add_routes(edit router)
  stock.add_routes(edit router)
  router.health("/healthz", () => true)
}

// If an error has a sentence, as journal.breaks_later's does, the client gets that in place of its
// message.
fn error_reply(request: http.Request, e: error.Error) -> http.Response {
  (sentence, values) = e.sentence() else return http.json_errors(request, e)
  var message = sentence
  for (name, value) in values { message = message.replace("\{{name}}", value) }
  http.json(e.status, json.object().put("error", message).put("code", e.client_code()).finish())
}

// HOSTS lists the names that the server answers to, and DATABASE_URL names the database.
pub fn main() {
  system.private_file_modes()  // so that this machine's other users can't read what it saves
  host = settings.host("HOST") else "127.0.0.1"
  port = settings.port("PORT") else 8080
  admin_token = Keys.get("ADMIN_TOKEN") else fail config.invalid("ADMIN_TOKEN", "it isn't set")
  if not keys.has_min_size(admin_token, 16) {
    fail config.invalid("ADMIN_TOKEN", "it's under 16 bytes, so it could be guessed")
  }

  http_config = http.Config { max_body: 262_144 }

  // Check the settings first, since a migration can't be undone.
  http_config.validate(host)

  // Writers to the journal take turns by a lock of their own, in journal.stet.
  var opened = db.open_from_settings(db.all_read_committed())
  opened.migrate<database.Migrations>()

  // A writer that's waiting for its turn holds a connection. Behind a long repost it gives up with
  // 503, so that reads can go on.
  opened.lock_timeout = 5s
  opened.idle_transaction_timeout = 30s

  // Up to four cores serve requests. They share what's created above, and the database's
  // connections. Each has its own copy of anything that's created inside this call.
  cores.each(config.core_count(port), _ => {
    with Db = opened {
      http.serve(
        host,
        port,
        http_config,
        request => access.sign_in(request, admin_token),
        error_reply,
        add_routes,
      )
    }
  })
}
