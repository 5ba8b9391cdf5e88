// The tax team closes a period, so that the profit reported for it stays as it is.
import error
import json { Json }
import sql { Row }
import time { Date }
import server/db { Page, Tx }
import server/http
import server/verbs { Verbs }
import ./access { Credential, ListReader, TaxTeam }
import ./horizon
import ./journal
import ./movement { Day }

pub fn add_routes(edit router: http.Router<Credential>) {
  router.read("GET /closed-periods", list_closed)
  router.change("PUT /closed-periods/:period_end", close)
  router.change("DELETE /closed-periods/:period_end", reopen)
}

data ClosedPeriod is Json, Row { period_end: Date, closed_at: Moment }

fn list_closed(reader: ListReader) -> Page<ClosedPeriod> {
  db.page<ClosedPeriod>(access.closed_periods(), "period_end desc", reader.paging.page())
}

// This closes every earlier date too.
fn close(tax: TaxTeam, edit tx: Tx, period_end: Day) {
  horizon.check_date("period_end", period_end)
  journal.lock(edit tx)
  tx.execute("""
    insert into {access.editable_closed_periods(tax)} (period_end) values ({period_end})
    on conflict (period_end) do nothing
    """)
}

fn reopen(tax: TaxTeam, edit tx: Tx, period_end: Day) {
  journal.lock(edit tx)
  tx.must_change(
    "delete from {access.editable_closed_periods(tax)} where period_end = {period_end}"
  )
  if is_closed(edit tx, period_end) {
    fail error.conflict("reopen the later periods first", code: "period_closed")
  }
}

pub fn is_closed(edit tx: Tx, date: Date) -> Bool {
  tx.one<Date>(
    "select period_end from {access.closed_periods()} where period_end >= {date} limit 1"
  ) is not none
}

// The caller has to hold the journal's lock, or the period could close before it commits.
pub fn check_open(edit tx: Tx, date: Date) {
  claim if succeeds { is_closed(date: date) returned false }

  if is_closed(edit tx, date) {
    fail error.conflict("the entry is in a closed period", code: "period_closed")
  }
}
