// Who is calling, and which rows they may reach. A statement takes each table from one of these
// functions, so a handler can't forget the rule.

import error
import json { Json }
import keys
import sql { Row }
import time { Date }
import server/auth
import server/db { Tx }
import server/http { SignedIn }
import server/owned
import server/tables
import server/verbs
import ./query_names

// ## Callers

// In order of rank, since the library knows a role by its number.
pub type Role = accountant | tax | admin
pub Role is Json
pub Role is Row

// What a caller signed in with. ADMIN_TOKEN has no hash, since it isn't stored.
pub type Credential { account: Int, token_hash: [u8; 32]? }

// Every handler takes one of the callers below, and package.stet refuses the library's own. Each
// checks the query's names as the last step of `admit`, so that a 401 or a 403 comes first.
pub data Given { request: http.Request }

pub check Admin { credential: Credential }

pub Admin is verbs.Caller<Credential> {
  checks = ["admin"]
  role = Int(Role.admin)

  fn admit(take by: SignedIn<Credential>, given: Given, edit tx: Tx) -> Admin {
    _ = account_of(edit tx, by.id)
    query_names.check_known(given.request)
    Admin { credential: by.id }
  }
}

// The admin may do all that the tax team may.
pub check TaxTeam {}

pub TaxTeam is verbs.Caller<Credential> {
  checks = ["tax"]
  role = Int(Role.tax)

  fn admit(take by: SignedIn<Credential>, given: Given, edit tx: Tx) -> TaxTeam {
    _ = account_of(edit tx, by.id)
    query_names.check_known(given.request)
    TaxTeam {}
  }
}

pub check Accountant { pub readonly account: Int, pub readonly company: Text }

pub Accountant is verbs.Caller<Credential> {
  checks = ["accountant"]

  fn admit(take by: SignedIn<Credential>, given: Given, edit tx: Tx) -> Accountant {
    account = account_of(edit tx, by.id)
    company = account.company else fail error.forbidden("only an accountant may do that")
    query_names.check_known(given.request)
    Accountant { account: account.id, company }
  }
}

// For a page of a list that's the same for every account. It looks nothing up, so it's quicker than
// a Reader. It has the paging, since these lists refuse a bad `limit` before an unknown name.
pub check ListReader { pub readonly paging: owned.Wanted<100> }
pub data GivenPage { request: http.Request, paging: owned.Wanted<100> }

pub ListReader is verbs.Caller<Credential> {
  checks = []

  fn admit(
    take _by: SignedIn<Credential>,
    given: GivenPage,
    edit _tx: verbs.NoDatabase,
  ) -> ListReader {
    query_names.check_known(given.request)
    ListReader { paging: given.paging }
  }
}

// For reading the companies' books. An accountant is limited to their own, and the others aren't.
pub check Reader { pub readonly company: Text? }

pub Reader is verbs.Caller<Credential> {
  checks = []

  fn admit(take by: SignedIn<Credential>, given: Given, edit tx: Tx) -> Reader {
    account = account_of(edit tx, by.id)
    query_names.check_known(given.request)
    Reader { company: account.company }
  }
}

pub fn Reader.sees_markups(self) -> Bool { @company is none }

// Whether they may know that company's book values, and the markups that it has booked.
pub fn Reader.sees_books_of(self, company: Str) -> Bool { @company is none or @company == company }

// A constraint makes sure that accountants have a company, and that nobody else does.
data Account is Row { id: Int, company: Text? }

// A request signs in before its body has arrived, so its token may have been revoked since.
fn account_of(edit tx: Tx, credential: Credential) -> Account {
  tx.find<Account>(accounts_with(credential), credential.account) else fail error.new(401)
}

fn accounts_with(credential: Credential) -> Writable<Accounts> {
  hash = credential.token_hash else return Accounts.rows()
  Accounts.rows().where("token_hash = {hash}")
}

// The migrations add this account, whose only token is ADMIN_TOKEN.
pub const admin_id = 1

data TokenOwner is Row { id: Int, role: Role }

// The admin's token is a setting. Every other is stored, as its hash.
pub fn sign_in(request: http.SignInRequest, admin_token: keys.Key) -> auth.SignIn<Credential> {
  proof = auth.verify_key("ADMIN_TOKEN", request.bearer(), admin_token) catch e {
    return auth.key_unavailable(e)
  }

  if proof is not none {
    admin = Credential { account: admin_id, token_hash: none }
    return auth.by_proof_lookup_with_id(proof, _ => :found(admin, Int(Role.admin)), caller_name)
  }

  auth.by_hash_with_id(request.bearer(), hash => {
    owner = Accounts.whole().find_by_token<TokenOwner>("token_hash", hash) else return :unknown
    :found(Credential { account: owner.id, token_hash: hash }, Int(owner.role))
  }, caller_name)
}

// Idempotency keys belong to this name, so a retry with a newer token is still a repeat.
fn caller_name(credential: Credential) -> Text { "{credential.account}" }

// ## Tables

pub type Writable<T> = sql.Writable<T, sql.Everyone>

pub type Companies {}

Companies is tables.Shared {
  name = "company"
  fixed = ["code"]
}

pub fn companies() -> sql.Rows<Companies> { Companies.rows().read_only() }
pub fn editable_companies(_: Admin) -> Writable<Companies> { Companies.rows() }

pub type Accounts {}

Accounts is tables.Shared {
  name = "account"
  fixed = ["role", "company"]
}

pub fn accounts(_: Admin) -> sql.Rows<Accounts> { Accounts.rows().read_only() }

// This locks the admin's own account. Revoking their token then either comes first and stops this
// change, or comes second and can't be undone by it.
pub fn editable_accounts(edit tx: Tx, admin: Admin) -> Writable<Accounts> {
  _ = tx.find_for_update<Account>(accounts_with(admin.credential), admin.credential.account)
    else fail error.new(401)
  Accounts.rows()
}

pub type Entries {}

Entries is tables.Shared {
  name = "entry"
  fixed = ["company"]
}

pub fn own_entries(accountant: Accountant) -> Writable<Entries> {
  Entries.rows().restrict_to("company = {accountant.company}")
}

// An accountant sees their company's entries, and those that send goods to it.
pub fn visible_entries(reader: Reader) -> sql.Rows<Entries> {
  company = reader.company else return Entries.rows().read_only()
  Entries.rows().where_any(["company = {company}", "counterparty = {company}"]).read_only()
}

pub type Revisions {}
Revisions is tables.Shared { name = "revision" }

pub fn own_revisions(accountant: Accountant) -> Writable<Revisions> {
  Revisions.rows().restrict_to("company = {accountant.company}")
}

pub fn visible_revisions(reader: Reader) -> sql.Rows<Revisions> {
  company = reader.company else return Revisions.rows().read_only()
  Revisions.rows().read_only().where("company = {company}")
}

pub type EntryStocks {}
EntryStocks is tables.Shared { name = "entry_stock" }

pub type Effects {}
Effects is tables.Shared { name = "effect" }

// A row has other companies' costs and markups, so an accountant mustn't be sent it whole.
pub fn visible_effects(reader: Reader) -> sql.Rows<Effects> {
  Effects.rows().read_only().where("entry in (select id from {visible_entries(reader)})")
}

pub type Layers {}
Layers is tables.Shared { name = "layer" }

// The layers as they stood at the end of `date`.
fn layers_on(date: Date) -> sql.Rows<Layers> {
  Layers.rows()
    .read_only()
    .where("from_date <= {date} and (until_date is null or until_date > {date})")
}

pub fn layers_held_by_anyone(_: TaxTeam, date: Date) -> sql.Rows<Layers> { layers_on(date) }

pub fn visible_layers(reader: Reader, date: Date?) -> sql.Rows<Layers> {
  layers = match date {
    some(day) => layers_on(day)
    none => Layers.rows().read_only().where("until_entry is null")
  }

  company = reader.company else return layers
  layers.where("company = {company}")
}

pub type SoldLayers {}
SoldLayers is tables.Shared { name = "sold_layer" }

pub type ClosedPeriods {}
ClosedPeriods is tables.Shared { name = "closed_period" }

pub fn closed_periods() -> sql.Rows<ClosedPeriods> { ClosedPeriods.rows().read_only() }
pub fn editable_closed_periods(_: TaxTeam) -> Writable<ClosedPeriods> { ClosedPeriods.rows() }

pub type CompanyTotals {}

CompanyTotals is tables.Shared {
  name = "company_total"
  fixed = ["company"]
}

pub fn own_total(accountant: Accountant) -> Writable<CompanyTotals> {
  CompanyTotals.rows().restrict_to("company = {accountant.company}")
}

pub fn company_totals(_: Admin) -> sql.Rows<CompanyTotals> { CompanyTotals.rows().read_only() }

pub type JournalState {}
JournalState is tables.Shared { name = "journal_state" }

// ## Every company's rows
// Posting an entry needs these, whoever recorded it. package.stet says which modules may call them.

pub fn journal_state() -> Writable<JournalState> { JournalState.rows() }
pub fn entries_for_posting() -> sql.Rows<Entries> { Entries.rows().read_only() }
pub fn layers_for_posting() -> Writable<Layers> { Layers.rows() }
pub fn sold_layers_for_posting() -> Writable<SoldLayers> { SoldLayers.rows() }
pub fn effects_for_posting() -> Writable<Effects> { Effects.rows() }
pub fn entry_stocks_for_posting() -> Writable<EntryStocks> { EntryStocks.rows() }
