// The companies that make up the group.
import error
import json { Json }
import sql { Row }
import server/db { Page, Tx }
import server/http
import server/verbs { Verbs }
import ./access { Admin, Credential, ListReader }
import ./code { Code }
import ./journal
import ./quota

pub fn add_routes(edit router: http.Router<Credential>) {
  router.change("PUT /companies/:company", put_company)
  router.read("GET /companies", list_companies)
}

pub type Name = Text where 1 <= it.char_count() <= 200
data Details is Json { name: Name }

// Adds the company, or renames it.
fn put_company(admin: Admin, edit tx: Tx, company: Code, details: Details) {
  if find(edit tx, company) is none {
    journal.lock(edit tx)
    quota.check_room_for_company(edit tx, admin)
  }

  tx.execute("""
    insert into {access.editable_companies(admin)} (code, name) values ({company}, {details.name})
    on conflict (code) do update set name = excluded.name
    """)
}

data Company is Json, Row { code: Text, name: Text }

fn list_companies(reader: ListReader) -> Page<Company> {
  db.page<Company>(access.companies(), "code", reader.paging.page())
}

// Refuses a request whose `field` names a company that the group doesn't have.
pub fn check_exists(edit tx: Tx, field: Str, company: Str) {
  _ = error.check_field(field, find(edit tx, company), "isn't one of the group's companies")
}

fn find(edit tx: Tx, company: Str) -> Company? {
  tx.one<Company>("select * from {access.companies()} where code = {company}")
}
