// The admin adds accounts for accountants and the tax team, and hands out their tokens.
import error
import json { Json }
import sql { Row }
import server/auth
import server/db { Page, Tx }
import server/http { Created }
import server/owned
import server/row
import server/verbs { Verbs }
import ./access { Admin, Credential, Role }
import ./code { Code }
import ./companies { Name }

pub fn add_routes(edit router: http.Router<Credential>) {
  router.query("GET /accounts", list_accounts)
  router.change("POST /accounts", add_account)

  // A token is never stored, so a retry can't be sent the same one. It gets a new one.
  router.change("POST /accounts/:id/token", replace_token, key: :ignored)
  router.change("DELETE /accounts/:id/token", revoke_token)
}

data Account is Json, Row { id: Int, name: Text, role: Role, company: Text? }

fn list_accounts(admin: Admin, edit tx: Tx, paging: owned.Wanted<100>) -> Page<Account> {
  tx.page<Account>(access.accounts(admin), "id", paging.page())
}

data NewAccount is Json { name: Name, role: Role, company: Code? = none }
data Added is Json, Row { id: Int }

fn add_account(admin: Admin, edit tx: Tx, new: NewAccount) -> Created<Added> {
  error.check(
    (new.role is :accountant) == (new.company is not none),
    "an accountant needs a company, and no other role has one",
  )
  if new.company is some(company) { companies.check_exists(edit tx, "company", company) }

  accounts = access.editable_accounts(edit tx, admin)
  Created(row.required(tx.execute_one<Added>("""
    insert into {accounts} (name, role, company)
    values ({new.name}, {new.role}, {new.company}) returning *
    """)))
}

// The account's last token stops working.
fn replace_token(admin: Admin, edit tx: Tx, id: Int) -> http.Response {
  token = auth.new_token()
  set_token_hash(edit tx, admin, id, token.hash)
  http.json_with_token(201, "token", token)
}

fn revoke_token(admin: Admin, edit tx: Tx, id: Int) { set_token_hash(edit tx, admin, id, none) }

fn set_token_hash(edit tx: Tx, admin: Admin, id: Int, hash: [u8; 32]?) {
  if id == access.admin_id {
    fail error.conflict("change the ADMIN_TOKEN setting instead", code: "token_is_setting")
  }

  accounts = access.editable_accounts(edit tx, admin)
  tx.must_change("update {accounts} set token_hash = {hash} where id = {id}")
}
