import json
import keys
import server/access_test { Customer }
import server/scenarios { TestClient, anonymous }
import ./helpers { add_company, add_tax_team, admin, pumps, with_server }

with scenarios
with Keys, keys.KeyChecks = helpers.test_keys()

test "the admin adds a company, and can rename it" {
  with_server(() => {
    expect anonymous().put("/companies/DE", `{"name":"Werk"}`).status() == 401
    expect admin().put("/companies/DE", `{"name":"Werk"}`).status() == 204
    expect admin().put("/companies/DE", `{"name":"Werk GmbH"}`).status() == 204
    expect admin().put("/companies/de", `{"name":"Werk"}`).status() == 404
    expect add_tax_team().get("/companies").json_at("items") == `[{"code":"DE","name":"Werk GmbH"}]`
  })
}

test "only the admin manages companies and accounts" {
  with_server(() => {
    for user in [add_company("DE"), add_tax_team()] {
      expect user.put("/companies/FR", `{"name":"Usine"}`).status() == 403
      expect user.get("/accounts").status() == 403
      expect user.post("/accounts", `{"name":"Eve","role":"admin"}`).status() == 403
      expect user.post("/accounts/2/token", "").status() == 403
      expect user.delete("/accounts/2/token").status() == 403
    }

    expect admin().get("/accounts").json_at("items.1")
      == `{"id":2,"name":"Ann","role":"accountant","company":"DE"}`
  })
}

test "a token stops working once it's replaced or revoked" {
  with_server(() => {
    (de, tax) = (add_company("DE"), add_tax_team())
    expect de.get("/companies").status() == 200 and tax.get("/companies").status() == 200
    expect admin().post("/accounts/2/token", "").status() == 201
    expect admin().delete("/accounts/3/token").status() == 204
    expect de.get("/companies").status() == 401 and tax.get("/companies").status() == 401
  })
}

test "an accountant works for a company of the group, and nobody else has one" {
  with_server(() => {
    _ = add_company("DE")
    for body in [
      `{"name":"Bo","role":"accountant"}`,
      `{"name":"Bo","role":"accountant","company":"FR"}`,
      `{"name":"Bo","role":"tax","company":"DE"}`,
    ] {
      expect admin().post("/accounts", body).status() == 400
    }
  })
}

// Two companies that trade only with each other, and record and correct one entry of each kind.
// entries.tests and stock.tests cover what those two may see of each other.
fn set_up_pair(name: Str) -> Customer {
  (seller_code, buyer_code) = (name.upper_ascii(), "{name.upper_ascii()}-2")
  (seller, buyer) = (add_company(seller_code), add_company(buyer_code))

  // Nothing depends on these late ones, so that they can be deleted.
  spare = [0, 1].map(_ => record(seller, name, pumps("purchase", "02-01", 1).put("cost", 1)))
  expect seller.delete("/entries/{spare[1]}").status() == 204

  _ = record(seller, name, pumps("purchase", "01-04", 500).put("cost", 5000))
  shipment = record(
    seller,
    name,
    pumps("internal_sale", "01-04", 20).put("to", buyer_code).put("price", 300),
  )
  _ = record(
    buyer,
    name,
    pumps("internal_return", "01-04", 1).put("to", seller_code).put("shipment", shipment),
  )
  _ = record(seller, name, pumps("assembly", "01-04", 1)
    .put("parts", [Part { item: "PUMP", quantity: 1 }]))
  for kind in ["outside_sale", "write_off"] { _ = record(seller, name, pumps(kind, "01-04", 1)) }
  Customer { people: [seller, buyer] }
}

data Part is json.Json { item: Text, quantity: Int }

fn record(by: TestClient, reference: Str, take entry: json.Writer) -> Int {
  body = entry.put("reference", reference).finish()
  id = by.post("/entries", body).int_at("id")
  expect by.put("/entries/{id}", body).status() == 204
  id
}

// This finds each route by itself, including any that are added later.
test "each route keeps companies apart" {
  set_time_limit(5m)
  access_test.run(with_server, set_up_pair, [
    :shared_input("/entries/*", "to"),  // Any company may ship to any other in the group.
    :shared("/companies/*"),
    :shared("/closed-periods/*"),
    :untested("/accounts/*"),  // No accountant may call these, as other tests check.
    :untested("/profit-in-stock"),
    :untested("/entries/:id/effect"),
  ])
}
