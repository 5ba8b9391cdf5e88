import keys
import server/scenarios { Reply, anonymous }
import ./helpers { add_company, add_tax_team, buy, with_server }

with scenarios
with Keys, keys.KeyChecks = helpers.test_keys()

fn expect_unknown(reply: Reply, name: Str) {
  expect reply.status() == 400
  expect reply.text_at("code") == "unknown_name" and reply.text_at("field") == name
}

test "a misnamed filter is refused, and so is a dry run" {
  with_server(() => {
    (us, tax) = (add_company("US"), add_tax_team())
    _ = buy(us, "02-05", 10, 100)

    expect_unknown(us.get("/stock?period_end=2027-01-31"), "period_end")
    expect anonymous().get("/stock?period_end=2027-01-31").status() == 401
    expect us.get("/stock?date=2027-01-31&limit=1").int_at("items.size") == 0
    expect_unknown(tax.get("/profit-in-stock?period_end=2027-01-31&company=US"), "company")
    expect_unknown(us.post("/entries?dry_run=1", helpers.purchase("02-05", 1, 10)), "dry_run")
    expect us.get("/entries").int_at("items.size") == 1
    expect anonymous().get("/healthz?x=1").status() == 200
  })
}
