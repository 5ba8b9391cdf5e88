// The companies that make up the group.
import json { Json }
import server/db { Tx }
import server/http
import server/verbs { Verbs }
import ./access { Admin }
import ./code { Code }

pub fn add_routes(edit router: http.Router<Text>) {
  router.change("PUT /companies/:company", put_company)
}

pub type Name = Text where 1 <= it.char_count() <= 200
data Details is Json { name: Name }

// Adds the company, or renames it.
fn put_company(admin: Admin, edit tx: Tx, company: Code, details: Details) {
  tx.execute("""
    insert into {access.editable_companies(admin)} (code, name) values ({company}, {details.name})
    on conflict (code) do update set name = excluded.name
    """)
}
