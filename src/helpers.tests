// What the server's tests share. Each runs main beside an empty database, on a simulated network
// and a clock that starts on 2027-03-01.
import json
import keys { FakeKeys }
import sql
import server/db { Schema }
import server/scenarios { Reply, TestClient, as_user, wait }
import server/test_db
import ./database
import ./layer { Money }
import ./main

const admin_token: Str = "the admin's token for tests"

// The test database accepts any client, so its password is empty.
pub fn test_keys() -> FakeKeys {
  FakeKeys.with_keys([("DATABASE_URL", "".bytes), ("ADMIN_TOKEN", admin_token.bytes)])
}

pub fn with_server(scene: fn()) { test_db.run(main.main, database.Migrations.steps, scene) }

// Starts the server on an older build's database, which has `old_rows`. It has had the migrations
// before the one whose statement has `first_new` in it, since a step's name can't be read.
pub fn with_upgraded_server(first_new: Str, old_rows: Sql, scene: fn()) {
  steps = database.Migrations.steps
  at = steps.find_where(step => step.statement().with_placeholders().contains(first_new))
    else panic("no migration has that")
  test_db.run(main.main, steps[..at], inserts: [old_rows], scene)
}

pub fn with_token(name: Str, token: Str) -> TestClient {
  as_user(name).with_header("authorization", "Bearer {token}")
}

pub fn admin() -> TestClient { with_token("admin", admin_token) }

fn add_account(name: Str, body: Str) -> TestClient {
  id = admin().post("/accounts", body).int_at("id")
  with_token(name, admin().post("/accounts/{id}/token", "").text_at("token"))
}

// Adds a company, and returns its accountant.
pub fn add_company(code: Str) -> TestClient {
  expect admin().put("/companies/{code}", `{"name":"A subsidiary"}`).status() == 204
  body = json.object().put("name", "Ann").put("role", "accountant").put("company", code).finish()
  add_account(code, body)
}

pub fn add_tax_team() -> TestClient { add_account("tax", `{"name":"Tom","role":"tax"}`) }
pub fn add_admin() -> TestClient { add_account("Al", `{"name":"Al","role":"admin"}`) }

// Writes to the scene's database, behind the server's back.
pub fn run_sql(statement: sql.Statement) {
  with db.Pool = db.new_pool(), db.Db = test_db.of_scene() {
    db.transaction(tx => tx.execute(statement))
  }
}

// The items whose layers were written by the latest change to an entry.
pub fn items_written() -> List<Text> {
  rows = test_db.rows("""
    select distinct item from layer
    where xmin = (select xmin from revision order by id desc limit 1) order by 1
    """)
  rows.map(row => row[0] else panic("a layer has an item"))
}

// The most markups that Postgres has to parse and add up to save any one layer.
pub fn most_markups_in_json() -> Int {
  rows = test_db.rows("""
    select coalesce(max(jsonb_array_length(markups -> 'list')), 0)
    from (select markups from layer union all select markups from sold_layer) saved
    """)
  rows[0][0]?.to_int() else panic("it's a number")
}

// A request whose connection to the database stalled can leave its transaction open for 30 s, and a
// repeat of it is told to retry after waiting for 10 s. Postgres times that wait by the real clock,
// so whether it runs out in a test depends on the machine. This does as a client would.
pub fn repeat_after_fault(send: fn() -> Reply) -> Reply {
  reply = send()
  if reply.status() != 503 { return reply }
  expect reply.header("retry-after") == "1"
  wait(30s)
  send()
}

// A conflict's code, or else the status.
pub fn outcome(reply: Reply) -> Text {
  if reply.status() == 409 { reply.text_at("code") } else { "{reply.status()}" }
}

data ReportLine is json.Json { booked_by: Text, held_by: Text, profit: Money }

// The report's lines for a day of 2027, each like "DE in FR: 50.00".
pub fn profit(tax: TestClient, day: Str) -> List<Text> {
  lines = tax.get("/profit-in-stock?period_end=2027-{day}").json_at("lines")
  json.decode<List<ReportLine>>(lines)
    .map(line => "{line.booked_by} in {line.held_by}: {line.profit}")
}

// The report's total for a day of 2027.
pub fn total(tax: TestClient, day: Str) -> Text {
  tax.get("/profit-in-stock?period_end=2027-{day}").json_at("total")
}

data HeldLayer is json.Json { quantity: Int, book_value: Money }

// An accountant's layers on a day of 2027, each like "2 for 50.00".
pub fn held(by: TestClient, day: Str) -> List<Text> {
  layers = json.decode<List<HeldLayer>>(by.get("/stock?date=2027-{day}").json_at("items"))
  layers.map(layer => "{layer.quantity} for {layer.book_value}")
}

// ## Entries
// These are on a day of 2027 such as "01-31". Those that take no item are for PUMP.

pub fn goods(kind: Str, day: Str, item: Str, quantity: Int) -> json.Writer {
  json.object()
    .put("type", kind)
    .put("date", "2027-{day}")
    .put("item", item)
    .put("quantity", quantity)
}

pub fn pumps(kind: Str, day: Str, quantity: Int) -> json.Writer {
  goods(kind, day, "PUMP", quantity)
}

pub fn purchase(day: Str, quantity: Int, cost: Money) -> Text {
  pumps("purchase", day, quantity).put("cost", cost).finish()
}

pub fn shipment(day: Str, to: Str, quantity: Int, price: Money) -> Text {
  pumps("internal_sale", day, quantity).put("to", to).put("price", price).finish()
}

pub fn buy(by: TestClient, day: Str, quantity: Int, cost: Money) -> Reply {
  by.post("/entries", purchase(day, quantity, cost))
}

pub fn ship(by: TestClient, day: Str, to: Str, quantity: Int, price: Money) -> Reply {
  by.post("/entries", shipment(day, to, quantity, price))
}

pub fn send_back(by: TestClient, day: Str, to: Str, id: Int, quantity: Int) -> Reply {
  by.post(
    "/entries",
    pumps("internal_return", day, quantity).put("to", to).put("shipment", id).finish(),
  )
}

pub fn customer_return(day: Str, sale: Int, quantity: Int) -> Text {
  pumps("outside_return", day, quantity).put("sale", sale).finish()
}

pub fn take_back(by: TestClient, day: Str, sale: Int, quantity: Int) -> Reply {
  by.post("/entries", customer_return(day, sale, quantity))
}

pub fn sell(by: TestClient, day: Str, quantity: Int) -> Reply {
  by.post("/entries", pumps("outside_sale", day, quantity).finish())
}

pub data Part is json.Json { item: Text, quantity: Int }

// Makes one `item` out of these quantities of others.
pub fn assembly(day: Str, item: Str, parts: [(Text, Int)]) -> json.Writer {
  goods("assembly", day, item, 1)
    .put("parts", parts.map(part => Part { item: part.0, quantity: part.1 }))
}
