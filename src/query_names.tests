import keys
import server/scenarios { Reply, anonymous }
import ./helpers { add_company, add_tax_team, buy, with_server }

with scenarios
with Keys, keys.KeyChecks = helpers.test_keys()

fn expect_unknown(reply: Reply, name: Str) {
  expect reply.status() == 400
  expect reply.text_at("code") == "unknown_name" and reply.text_at("field") == name
}

test "a misnamed filter is refused, and so is a dry run" {
  with_server(() => {
    (us, tax) = (add_company("US"), add_tax_team())
    _ = buy(us, "02-05", 10, 100)

    expect_unknown(us.get("/stock?period_end=2027-01-31"), "period_end")
    expect anonymous().get("/stock?period_end=2027-01-31").status() == 401
    expect us.get("/stock?date=2027-01-31&limit=1").int_at("items.size") == 0
    expect_unknown(tax.get("/profit-in-stock?period_end=2027-01-31&company=US"), "company")
    expect_unknown(
      us.post("/entries?dry_run=1", helpers.purchase("02-05", 1, 10).finish()),
      "dry_run",
    )
    expect us.get("/entries").int_at("items.size") == 1
    expect anonymous().get("/healthz?x=1").status() == 200
  })
}

// Every name that any route reads, and one that none does.
const names: List<Text> = [
  "after", "limit", "company", "item", "date", "from", "through", "period_end", "id",
]

// These are from README.md.
table documented(route: Str) -> Str {
  "GET /entries"             => "after limit company from through"
  "GET /stock"               => "after limit date company item"
  "GET /profit-in-stock"     => "period_end"
  "GET /entries/:id/history" => "after limit"
  "GET /closed-periods"      => "after limit"
  "GET /companies"           => "after limit"
  "GET /accounts"            => "after limit"
  else                       => ""
}

// This finds each route by itself, including any that are added later. No name can have the value
// that's sent, so a route that ignored one wouldn't refuse it.
test "each route either reads a query name or refuses it as unknown" {
  with_server(() => {
    de = add_company("DE")
    _ = buy(de, "02-05", 10, 100)
    for (method, pattern) in scenarios.served_routes() {
      if pattern == "/healthz" { continue }
      path =
        pattern.replace(":id", "1").replace(":company", "DE").replace(":period_end", "2027-01-31")
      by = if pattern.starts_with("/entries") { de } else { helpers.admin() }
      for name in names {
        reply = by.call(method, "{path}?{name}=!", "")
        if documented("{method} {pattern}").words().has(name) {
          expect reply.status() == 400 and not reply.contains("unknown_name")
        } else {
          expect_unknown(reply, name)
        }
      }

      expect anonymous().call(method, "{path}?id=1", "").status() == 401
    }
  })
}

test "a query name is judged however it's written" {
  with_server(() => {
    de = add_company("DE")
    for (query, name) in [
      ("x", "x"),
      ("x=", "x"),
      ("limit=1&x=1&y=2", "x"),
      ("Date=2027-01-31", "Date"),
      ("item%5B%5D=PUMP", "item[]"),
    ] {
      expect_unknown(de.get("/stock?{query}"), name)
    }

    for query in ["", "date=", "&limit=1&", "d%61te=2027-01-31"] {
      expect de.get("/stock?{query}").status() == 200
    }

    expect de.call("HEAD", "/stock?limit=1", "").status() == 200
    expect de.call("HEAD", "/stock?x=1", "").status() == 400
  })
}

test "an unknown query name doesn't hide a wrong path, method or role" {
  with_server(() => {
    (de, tax) = (add_company("DE"), add_tax_team())
    expect de.get("/stocks?x=1").status() == 404 and de.delete("/stock?x=1").status() == 405
    expect de.get("/accounts?x=1").status() == 403
    expect tax.post("/entries?x=1", helpers.purchase("02-05", 1, 10).finish()).status() == 403
  })
}

test "the lists that everyone shares refuse an unknown name, but a bad limit or a revoked token first" {
  list = each("/companies", "/closed-periods")
  with_server(() => {
    de = add_company("DE")
    expect de.get("{list}?limit=1").status() == 200
    expect_unknown(de.get("{list}?x=1"), "x")
    expect de.get("{list}?limit=0&x=1").text_at("field") == "limit"

    expect helpers.admin().delete("/accounts/2/token").status() == 204
    expect de.get("{list}?x=1").status() == 401
  })
}
