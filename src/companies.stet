// The companies that make up the group.
import error
import json { Json }
import sql { Row }
import server/db { Page, Tx }
import server/http { SignedIn }
import server/owned
import server/verbs { Verbs }
import ./access { Admin }
import ./code { Code }

pub fn add_routes(edit router: http.Router<Text>) {
  router.change("PUT /companies/:company", put_company)
  router.read("GET /companies", list_companies)
}

pub type Name = Text where 1 <= it.char_count() <= 200
data Details is Json { name: Name }

// Adds the company, or renames it.
fn put_company(admin: Admin, edit tx: Tx, company: Code, details: Details) {
  tx.execute("""
    insert into {access.editable_companies(admin)} (code, name) values ({company}, {details.name})
    on conflict (code) do update set name = excluded.name
    """)
}

data Company is Json, Row { code: Text, name: Text }

fn list_companies(_: SignedIn<Text>, paging: owned.Wanted<100>) -> Page<Company> {
  db.page<Company>(access.companies(), "code", paging.page())
}

// Refuses a request whose `field` names a company that the group doesn't have.
pub fn check_exists(edit tx: Tx, field: Str, company: Str) {
  found = tx.one<Company>("select * from {access.companies()} where code = {company}")
  _ = error.check_field(field, found, "isn't one of the group's companies")
}
