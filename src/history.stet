// Every version of every entry, with who made it, so that an auditor can see what was changed.
import error
import format
import json { Json }
import sql { Row }
import time { Date }
import server/db { Page, Tx }
import server/http
import server/owned
import server/verbs { Verbs }
import ./access { Accountant, Credential, Reader }
import ./journal { EntryRow }
import ./movement { Movement }

pub fn add_routes(edit router: http.Router<Credential>) {
  router.query("GET /entries/:id/history", list_revisions)
}

pub type Action = recorded | corrected | deleted
pub Action is Row

// `entry` is as the action left it, or as it was when it was deleted.
pub fn add(edit tx: Tx, accountant: Accountant, action: Action, entry: EntryRow) {
  tx.execute("""
    insert into {access.own_revisions(accountant)}
      (entry, company, action, account, date, reference, movement)
    values ({entry.id}, {entry.company}, {action}, {accountant.account}, {entry.date},
      {entry.reference}, {entry.movement})
    """)
}

data RevisionRow is Row {
  id: Int,
  action: Action,
  account: Int,
  at: Moment,
  date: Date,
  reference: Text,
  movement: json.AsText<Movement>,
}

data Revision is Json { action: Action, account: Int, at: Moment, entry: Version }
data Version { date: Date, reference: Text, movement: format.Flat<Movement> }

fn list_revisions(
  reader: Reader,
  edit tx: Tx,
  id: Int,
  paging: owned.Wanted<100>,
) -> Page<Revision> {
  rows = access.visible_revisions(reader).where("entry = {id}")
  _ = error.found(tx.one<Int>("select id from {rows} limit 1"))
  page = tx.page<RevisionRow>(rows, "id", paging.page())
  Page { items: page.items.map(view), next: page.next }
}

fn view(row: RevisionRow) -> Revision {
  entry = Version {
    date: row.date,
    reference: row.reference,
    movement: format.Flat(row.movement.value),
  }

  Revision { action: row.action, account: row.account, at: row.at, entry }
}
