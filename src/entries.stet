// The routes by which accountants record what happens to their goods.
import error
import format
import json { Json }
import server/db { Tx }
import server/http { Created }
import server/verbs { Verbs }
import ./access { Accountant }
import ./companies
import ./journal
import ./movement { Day, Movement }

pub fn add_routes(edit router: http.Router<Text>) { router.change("POST /entries", record) }

type Reference = Text where it.char_count() <= 200

// `reference` is the accountant's own, such as an invoice's number.
data NewEntry is Json { date: Day, reference: Reference = "", movement: format.Flat<Movement> }
data Recorded is Json { id: Int }

fn record(accountant: Accountant, edit tx: Tx, new: NewEntry) -> Created<Recorded> {
  if new.movement.value.counterparty() is some(to) {
    companies.check_exists(edit tx, "to", to)
    error.check(to != accountant.company, "a company can't send goods to itself")
  }

  id = journal.record(edit tx, accountant, new.date, new.reference, new.movement.value)
  Created(Recorded { id })
}
