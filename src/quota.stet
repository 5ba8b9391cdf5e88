// Limits the journal's amounts, so that no sum can overflow.
//
// Each company gets an equal share. If they all drew on one quota, an accountant could fill it, and
// work out the other companies' costs and prices from which entries were refused.
import error
import sql { Row }
import server/db { Tx }
import server/row
import ./access { Accountant, Admin }
import ./layer { Money }

// The costs and markups in stock, added up without their signs, never come to more than twice the
// amounts in the journal. So under this quota, no layer or report can overflow Money.
const group_quota: Money = 10_000_000_000_000_000

fn is_within_share(amount: Money, companies: Int) -> Bool {
  require companies >= 1
  claim result == (amount.units * companies <= group_quota.units)

  amount <= group_quota.div(companies, :down)
}

data Usage is Row { amount: Money, companies: Int }

// Adds to the company's total, or takes from it if `amount` is negative. The caller has to hold the
// journal's lock.
pub fn add(edit tx: Tx, accountant: Accountant, amount: Money) {
  usage = row.required(tx.execute_one<Usage>("""
    insert into {access.own_total(accountant)} (company, amount)
    values ({accountant.company}, {amount})
    on conflict (company) do update set amount = company_total.amount + excluded.amount
    returning amount, (select count(*) from {access.companies()}) as companies
    """))
  if amount > 0 and not is_within_share(usage.amount, usage.companies) {
    fail error.conflict("the company's amounts would add up to too much", code: "journal_full")
  }
}

// Another company makes every share smaller. The caller has to hold the journal's lock.
pub fn check_room_for_company(edit tx: Tx, admin: Admin) {
  largest = row.required(tx.one<Usage>("""
    select coalesce(max(amount), 0) as amount,
      (select count(*) from {access.companies()}) as companies
    from {access.company_totals(admin)}
    """))
  if not is_within_share(largest.amount, largest.companies + 1) {
    fail error.conflict("one company's amounts leave no room for another", code: "journal_full")
  }
}
