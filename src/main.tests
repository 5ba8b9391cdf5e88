import keys
import server/scenarios { anonymous }
import ./helpers { add_company, add_tax_team, admin, with_server }

with scenarios
with Keys, keys.KeyChecks = helpers.test_keys()

test "the admin adds a company, and can rename it" {
  with_server(() => {
    expect anonymous().put("/companies/DE", `{"name":"Werk"}`).status() == 401
    expect admin().put("/companies/DE", `{"name":"Werk"}`).status() == 204
    expect admin().put("/companies/DE", `{"name":"Werk GmbH"}`).status() == 204
    expect admin().put("/companies/de", `{"name":"Werk"}`).status() == 404
    expect add_tax_team().get("/companies").json_at("items") == `[{"code":"DE","name":"Werk GmbH"}]`
  })
}

test "only the admin manages companies and accounts" {
  with_server(() => {
    for user in [add_company("DE"), add_tax_team()] {
      expect user.put("/companies/FR", `{"name":"Usine"}`).status() == 403
      expect user.get("/accounts").status() == 403
      expect user.post("/accounts", `{"name":"Eve","role":"admin"}`).status() == 403
      expect user.post("/accounts/2/token", "").status() == 403
      expect user.delete("/accounts/2/token").status() == 403
    }

    expect admin().get("/accounts").json_at("items.1")
      == `{"id":2,"name":"Ann","role":"accountant","company":"DE"}`
  })
}

test "a token stops working once it's replaced or revoked" {
  with_server(() => {
    (de, tax) = (add_company("DE"), add_tax_team())
    expect de.get("/companies").status() == 200 and tax.get("/companies").status() == 200
    expect admin().post("/accounts/2/token", "").status() == 201
    expect admin().delete("/accounts/3/token").status() == 204
    expect de.get("/companies").status() == 401 and tax.get("/companies").status() == 401
  })
}

test "an accountant works for a company of the group, and nobody else has one" {
  with_server(() => {
    _ = add_company("DE")
    for body in [
      `{"name":"Bo","role":"accountant"}`,
      `{"name":"Bo","role":"accountant","company":"FR"}`,
      `{"name":"Bo","role":"tax","company":"DE"}`,
    ] {
      expect admin().post("/accounts", body).status() == 400
    }
  })
}
