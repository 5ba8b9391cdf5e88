// Finds the entries that have to be posted again when an earlier one changes.
import sql { Row }
import time { Date }
import server/db { Tx }
import ./access
import ./movement { Entry }

data Link is Row { entry: Int, date: Date, company: Text, item: Text }

// Records which stocks the entry touches, in place of any that it touched before.
pub fn link(edit tx: Tx, entry: Entry) {
  tx.execute("delete from {access.entry_stocks_for_posting()} where entry = {entry.id}")
  links = entry.stocks().map(stock => {
    Link { entry: entry.id, date: entry.date, company: stock.company, item: stock.item }
  })

  _ = tx.insert_all(access.entry_stocks_for_posting(), links)
}

// Returns these entries, the next entry on each stock that they touch, the next after those and so
// on, in order of posting.
pub fn of(edit tx: Tx, ids: [Int]) -> List<Int> {
  links = access.entry_stocks_for_posting().read_only()

  // `offset 0` keeps Postgres from making that a hash join, which reads every link at every step.
  tx.all<Int>("""
    with recursive reached (entry, date) as (
      select entry, date from {links} where entry = any({ids})
      union
      select next.entry, next.date
      from reached
      cross join lateral (select * from {links} where entry = reached.entry offset 0) own
      cross join lateral (
        select later.entry, later.date from {links} later
        where later.company = own.company and later.item = own.item
          and (later.date, later.entry) > (own.date, own.entry)
        order by later.date, later.entry limit 1) next)
    select entry from reached order by date, entry
    """)
}
