// What the server's tests share. Each runs main beside an empty database, on a simulated network
// and a clock that starts on 2027-03-01.
import json
import keys { FakeKeys }
import sql
import server/db { Schema }
import server/scenarios { Reply, TestClient, as_user, wait }
import server/test_db
import ./database
import ./layer { Money }
import ./main

const admin_token: Str = "the admin's token for tests"

// The test database accepts any client, so its password is empty.
pub fn test_keys() -> FakeKeys {
  FakeKeys.with_keys([("DATABASE_URL", "".bytes), ("ADMIN_TOKEN", admin_token.bytes)])
}

pub fn with_server(scene: fn()) { test_db.run(main.main, database.Migrations.steps, scene) }

// Starts the server on an older build's database, which has `old_rows`. It has had the migrations
// before the one whose statement has `first_new` in it, since a step's name can't be read.
pub fn with_upgraded_server(first_new: Str, old_rows: Sql, scene: fn()) {
  steps = database.Migrations.steps
  at = steps.find_where(step => step.statement().with_placeholders().contains(first_new))
    else panic("no migration has that")
  test_db.run(main.main, steps[..at], inserts: [old_rows], scene)
}

pub fn with_token(name: Str, token: Str) -> TestClient {
  as_user(name).with_header("authorization", "Bearer {token}")
}

pub fn admin() -> TestClient { with_token("admin", admin_token) }

fn add_account(name: Str, body: Str) -> TestClient {
  id = admin().post("/accounts", body).int_at("id")
  with_token(name, admin().post("/accounts/{id}/token", "").text_at("token"))
}

// Adds a company, and returns its accountant.
pub fn add_company(code: Str) -> TestClient {
  expect admin().put("/companies/{code}", `{"name":"A subsidiary"}`).status() == 204
  body = json.object().put("name", "Ann").put("role", "accountant").put("company", code).finish()
  add_account(code, body)
}

pub fn add_tax_team() -> TestClient { add_account("tax", `{"name":"Tom","role":"tax"}`) }
pub fn add_admin() -> TestClient { add_account("Al", `{"name":"Al","role":"admin"}`) }

// Writes to the scene's database, behind the server's back.
pub fn run_sql(statement: sql.Statement) {
  with db.Pool = db.new_pool(), db.Db = test_db.of_scene() {
    db.transaction(tx => tx.execute(statement))
  }
}

// The items whose layers were written by the latest change to an entry.
pub fn items_written() -> List<Text> {
  rows = test_db.rows("""
    select distinct item from layer
    where xmin = (select xmin from revision order by id desc limit 1) order by 1
    """)
  rows.map(row => row[0] else panic("a layer has an item"))
}

// The most markups that Postgres has to parse and add up to save any one layer.
pub fn most_markups_in_json() -> Int {
  rows = test_db.rows("""
    select coalesce(max(jsonb_array_length(markups -> 'list')), 0)
    from (select markups from layer union all select markups from sold_layer) saved
    """)
  rows[0][0]?.to_int() else panic("it's a number")
}

// A request whose connection to the database stalled can leave its transaction open for 30 s, and a
// repeat of it is told to retry after waiting for 10 s. Postgres times that wait by the real clock,
// so whether it runs out in a test depends on the machine. This does as a client would.
pub fn repeat_after_fault(send: fn() -> Reply) -> Reply {
  reply = send()
  if reply.status() != 503 { return reply }
  expect reply.header("retry-after") == "1"
  wait(30s)
  send()
}

// A conflict's code, or else the status.
pub fn outcome(reply: Reply) -> Text {
  if reply.status() == 409 { reply.text_at("code") } else { "{reply.status()}" }
}

data ReportLine is json.Json { booked_by: Text, held_by: Text, profit: Money }

// The report's lines for a day of 2027, each like "DE in FR: 50.00".
pub fn profit(tax: TestClient, day: Str) -> List<Text> {
  lines = tax.get("/profit-in-stock?period_end=2027-{day}").json_at("lines")
  json.decode<List<ReportLine>>(lines)
    .map(line => "{line.booked_by} in {line.held_by}: {line.profit}")
}

// The report's total for a day of 2027.
pub fn total(tax: TestClient, day: Str) -> Text {
  tax.get("/profit-in-stock?period_end=2027-{day}").json_at("total")
}

data HeldLayer is json.Json { quantity: Int, book_value: Money }

// An accountant's layers on a day of 2027, each like "2 for 50.00".
pub fn held(by: TestClient, day: Str) -> List<Text> {
  layers = json.decode<List<HeldLayer>>(by.get("/stock?date=2027-{day}").json_at("items"))
  layers.map(layer => "{layer.quantity} for {layer.book_value}")
}

// ## Entries
// These build a request's body, which a test may add fields to. `day` is a whole date, or a day of
// 2027 such as "01-31".

pub fn entry(kind: Str, day: Str, quantity: Int, item: Str = "PUMP") -> json.Writer {
  date = if day.size == "01-31".size { "2027-{day}" } else { "{day}" }
  json.object().put("type", kind).put("date", date).put("item", item).put("quantity", quantity)
}

pub fn purchase(day: Str, quantity: Int, cost: Money, item: Str = "PUMP") -> json.Writer {
  entry("purchase", day, quantity, item).put("cost", cost)
}

pub fn shipment(day: Str, to: Str, quantity: Int, price: Money, item: Str = "PUMP") -> json.Writer {
  entry("internal_sale", day, quantity, item).put("to", to).put("price", price)
}

pub fn internal_return(day: Str, to: Str, shipment_id: Int, quantity: Int) -> json.Writer {
  entry("internal_return", day, quantity).put("to", to).put("shipment", shipment_id)
}

pub fn outside_return(day: Str, sale: Int, quantity: Int, item: Str = "PUMP") -> json.Writer {
  entry("outside_return", day, quantity, item).put("sale", sale)
}

pub data Part is json.Json { item: Text, quantity: Int }

// Makes `item` out of these quantities of others.
pub fn assembly(day: Str, item: Str, parts: [(Text, Int)], quantity: Int = 1) -> json.Writer {
  entry("assembly", day, quantity, item)
    .put("parts", parts.map(part => Part { item: part.0, quantity: part.1 }))
}

// An entry of each kind, which DE can record after `prepare_for_one_of_each`.
pub fn one_of_each(day: Str) -> List<json.Writer> {
  [
    purchase(day, 10, 100),
    shipment(day, "FR", 10, 1),
    internal_return(day, "FR", 2, 10),
    assembly(day, "PUMP", [("PUMP", 1)], quantity: 10),
    entry("outside_sale", day, 10),
    entry("write_off", day, 10),
    outside_return(day, 3, 10),
  ]
}

// ## Recording them

pub fn post_entry(by: TestClient, take body: json.Writer) -> Reply {
  by.post("/entries", body.finish())
}

pub fn buy(by: TestClient, day: Str, quantity: Int, cost: Money) -> Reply {
  post_entry(by, purchase(day, quantity, cost))
}

pub fn ship(by: TestClient, day: Str, to: Str, quantity: Int, price: Money) -> Reply {
  post_entry(by, shipment(day, to, quantity, price))
}

pub fn sell(by: TestClient, day: Str, quantity: Int) -> Reply {
  post_entry(by, entry("outside_sale", day, quantity))
}

// Records the shipment and the sale that the returns in `one_of_each` name.
pub fn prepare_for_one_of_each(de: TestClient, fr: TestClient) {
  _ = buy(fr, "01-04", 1000, 1000)
  expect ship(fr, "01-04", "DE", 1000, 1000).int_at("id") == 2
  expect sell(de, "01-04", 100).int_at("id") == 3
}
