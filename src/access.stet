// Who is calling, and which rows they may reach. A statement takes each table from one of these
// functions, so a handler can't forget the rule.

import json { Json }
import keys
import sql { Row }
import server/auth
import server/http { Staff }
import server/tables

// ## Callers

// In order of rank, since the library knows a role by its number.
pub type Role = accountant | tax | admin
pub Role is Json
pub Role is Row

pub type Admin = Staff<Text>

const admin_id: Str = "1"

// The admin's token is a setting.
pub fn sign_in(request: http.SignInRequest, admin_token: keys.Key) -> auth.SignIn<Text> {
  proof = auth.verify_key("ADMIN_TOKEN", request.bearer(), admin_token) catch e {
    return auth.key_unavailable(e)
  }

  auth.by_proof_lookup(proof, _ => :found(copy admin_id, Int(Role.admin)))
}

// ## Tables

pub type Writable<T> = sql.Writable<T, sql.Everyone>

pub type Companies {}

Companies is tables.Shared {
  name = "company"
  fixed = ["code"]
}

pub fn editable_companies(_: Admin) -> Writable<Companies> { Companies.rows() }
