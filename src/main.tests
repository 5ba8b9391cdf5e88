import json
import keys
import server/access_test { Customer }
import server/scenarios { TestClient, anonymous }
import ./helpers {
  add_company, add_tax_team, admin, assembly, entry, internal_return, outside_return, purchase,
  shipment, with_server,
}

with scenarios
with Keys, keys.KeyChecks = helpers.test_keys()

test "the admin adds a company, and can rename it" {
  with_server(() => {
    expect anonymous().put("/companies/DE", `{"name":"Werk"}`).status() == 401
    expect admin().put("/companies/DE", `{"name":"Werk"}`).status() == 204
    expect admin().put("/companies/DE", `{"name":"Werk GmbH"}`).status() == 204
    expect admin().put("/companies/de", `{"name":"Werk"}`).status() == 404
    expect add_tax_team().get("/companies").json_at("items") == `[{"code":"DE","name":"Werk GmbH"}]`
  })
}

test "only the admin manages companies and accounts" {
  with_server(() => {
    for user in [add_company("DE"), add_tax_team()] {
      expect user.put("/companies/FR", `{"name":"Usine"}`).status() == 403
      expect user.get("/accounts").status() == 403
      expect user.post("/accounts", `{"name":"Eve","role":"admin"}`).status() == 403
      expect user.post("/accounts/2/token", "").status() == 403
      expect user.delete("/accounts/2/token").status() == 403
    }

    expect admin().get("/accounts").json_at("items.1")
      == `{"id":2,"name":"Ann","role":"accountant","company":"DE"}`
  })
}

test "a token stops working once it's replaced or revoked" {
  with_server(() => {
    (de, tax) = (add_company("DE"), add_tax_team())
    expect de.get("/companies").status() == 200 and tax.get("/companies").status() == 200
    expect admin().post("/accounts/2/token", "").status() == 201
    expect admin().delete("/accounts/3/token").status() == 204
    expect de.get("/companies").status() == 401 and tax.get("/companies").status() == 401
  })
}

test "an accountant works for a company of the group, and nobody else has one" {
  with_server(() => {
    _ = add_company("DE")
    for body in [
      `{"name":"Bo","role":"accountant"}`,
      `{"name":"Bo","role":"accountant","company":"FR"}`,
      `{"name":"Bo","role":"tax","company":"DE"}`,
    ] {
      expect admin().post("/accounts", body).status() == 400
    }
  })
}

// Two companies that trade only with each other, and record and correct one entry of each kind.
// entries.tests and stock.tests cover what those two may see of each other.
//
// The access test makes a return out of the first request to each route, by changing its type, and
// sends it as the first person. So that person has to have a shipment to return, the first POST has
// to have a `to`, and the first PUT has to be of an entry that may become a return.
fn set_up_pair(name: Str) -> Customer {
  (seller_code, buyer_code) = codes_of(name)
  (seller, buyer) = (add_company(seller_code), add_company(buyer_code))
  first = shipment("01-04", buyer_code, 1, 300).put("reference", name).finish()
  expect seller.post("/entries", first).status() == 201

  // Nothing depends on these late ones, so that they can be deleted.
  spare = [0, 1].map(_ => record_and_correct(seller, name, purchase("02-01", 1, 1)))
  expect seller.delete("/entries/{spare[1]}").status() == 204

  sent = record_and_correct(seller, name, shipment("01-04", buyer_code, 20, 300))
  _ = record_and_correct(buyer, name, internal_return("01-04", seller_code, sent, 1))
  received = record_and_correct(buyer, name, shipment("01-04", seller_code, 100, 300))
  _ = record_and_correct(seller, name, internal_return("01-04", buyer_code, received, 1))
  _ = record_and_correct(seller, name, assembly("01-04", "PUMP", [("PUMP", 1)]))
  _ = record_and_correct(seller, name, entry("write_off", "01-04", 1))
  sold = record_and_correct(seller, name, entry("outside_sale", "01-04", 20))
  _ = record_and_correct(seller, name, outside_return("01-04", sold, 1))

  // These show the test how to use the staff's routes, and the lists' later pages.
  tax = add_tax_team()
  expect admin().post("/accounts", `{"name":"Al","role":"admin"}`).status() == 201
  for day in ["2026-10-31", "2026-11-30", "2026-12-31"] {
    expect tax.put("/closed-periods/{day}", "").status() == 204
  }

  expect tax.delete("/closed-periods/2026-12-31").status() == 204
  for list in ["/closed-periods", "/entries/{spare[0]}/history"] {
    next = seller.get("{list}?limit=1").text_at("next")
    expect seller.get("{list}?after={next}").status() == 200
  }

  Customer {
    people: [seller, buyer],
    staff: [admin(), tax],
    staff_only: [
      "/accounts/*",
      "PUT /companies/*",
      "PUT DELETE /closed-periods/*",
      "/profit-in-stock",
    ],
  }
}

fn codes_of(name: Str) -> (Text, Text) { (name.upper_ascii(), "{name.upper_ascii()}-2") }

fn record_and_correct(by: TestClient, reference: Str, take fields: json.Writer) -> Int {
  body = fields.put("reference", reference).finish()
  id = by.post("/entries", body).int_at("id")
  expect by.put("/entries/{id}", body).status() == 204
  id
}

// The stock is bought beforehand, so that a set-up can begin with a sale.
fn with_stock(scene: fn()) {
  with_server(() => {
    for name in access_test.names {
      (seller_code, buyer_code) = codes_of(name)
      for code in [seller_code, buyer_code] {
        expect helpers.buy(add_company(code), "01-01", 100_000, 5000).status() == 201
      }
    }

    scene()
  })
}

// This finds each route by itself, including any that are added later.
test "each route keeps companies apart" {
  set_time_limit(5m)
  access_test.run(with_stock, set_up_pair, [
    :shared_input("/entries/*", "to"),  // Any company may ship to any other in the group.
    :shared("GET /companies"),
    :shared("GET /closed-periods"),
  ])
}
