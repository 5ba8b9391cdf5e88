import keys
import tasks
import server/scenarios { Reply, TestClient, anonymous, kill, start }
import ./helpers {
  add_company, add_tax_team, admin, assembly, buy, internal_return, outcome, post_entry, sell, ship,
  with_server,
}

with scenarios
with Keys, keys.KeyChecks = helpers.test_keys()

test "goods can be used once they're in stock, even after a restart, and only once" {
  with_server(() => {
    (de, fr) = (add_company("DE"), add_company("FR"))
    expect outcome(sell(de, "01-04", 1)) == "not_enough_stock"
    expect outcome(buy(de, "01-04", 5, 500)) == "201"
    shipment = ship(de, "01-05", "FR", 3, 450).int_at("id")
    kill()
    start([])

    expect sell(de, "01-06", 3).text_at("error") == "needs 3, with 2 in stock on that date"
    expect outcome(sell(fr, "01-06", 1)) == "201"
    expect outcome(post_entry(fr, internal_return("01-07", "DE", shipment, 3))) == "not_returnable"
    expect outcome(post_entry(fr, internal_return("01-07", "DE", shipment, 2))) == "201"
    expect outcome(sell(de, "01-08", 4)) == "201"
  })
}

test "an assembly that lacks a part names it, and uses none of the others" {
  with_server(() => {
    de = add_company("DE")
    _ = buy(de, "01-04", 2, 200)
    refused = post_entry(de, assembly("01-05", "RIG", [("PUMP", 2), ("HOSE", 1)]))
    expect outcome(refused) == "not_enough_stock" and refused.text_at("field") == "parts[1]"
    expect outcome(sell(de, "01-05", 2)) == "201"
  })
}

fn assemble_pumps(by: TestClient, quantities: [Int]) -> Reply {
  parts: List<(Text, Int)> = quantities.map(quantity => ("PUMP", quantity))
  post_entry(by, assembly("01-05", "PUMP", parts))
}

test "an assembly that lists an item twice is told which line is short" {
  with_server(() => {
    de = add_company("DE")
    _ = buy(de, "01-04", 4, 400)
    expect assemble_pumps(de, [5, 1]).text_at("error")
      == "parts[0]: needs 5, with 4 in stock on that date"
  })
}

test "a refused assembly names the first line that the stock doesn't cover, and what was left for it" {
  with_server(() => {
    de = add_company("DE")
    _ = buy(de, "01-04", 2, 200)
    for choice in 0..27 {
      quantities = [1 + choice % 3, 1 + choice / 3 % 3, 1 + choice / 9]
      var at = 0, left = 2
      while quantities[at] <= left {
        left -= quantities[at]
        at += 1
      }

      expect assemble_pumps(de, quantities).text_at("error")
        == "parts[{at}]: needs {quantities[at]}, with {left} in stock on that date"
    }
  })
}

test "only an accountant records entries" {
  with_server(() => {
    expect buy(anonymous(), "01-04", 1, 1).status() == 401
    expect buy(add_tax_team(), "01-04", 1, 1).status() == 403
    expect buy(admin(), "01-04", 1, 1).status() == 403
  })
}

test "an entry that makes no sense is refused" {
  with_server(() => {
    de = add_company("DE")
    _ = buy(de, "01-04", 5, 500)
    expect ship(de, "01-04", "DE", 1, 1).status() == 400
    expect ship(de, "01-04", "XX", 1, 1).status() == 400
    for body in [
      `{"type":"purchase","date":"2027-01-04","item":"PUMP","quantity":0,"cost":1}`,
      `{"type":"purchase","date":"2027-01-04","item":"PUMP","quantity":1,"cost":-1}`,
      `{"type":"purchase","date":"2027-01-04","item":"PUMP","quantity":1,"cost":1.005}`,
      `{"type":"purchase","date":"2027-01-04","item":"PUMP","quantity":1,"cost":10000000000000}`,
      `{"type":"purchase","date":"2027-01-04","item":"PUMP","quantity":1,"cost":1,"freight":1}`,
      `{"type":"purchase","date":"2027-01-04","item":"pump","quantity":1,"cost":1}`,
      `{"type":"purchase","date":"0000-01-04","item":"PUMP","quantity":1,"cost":1}`,
      `{"type":"write_off","date":"2027-01-04","item":"PUMP","quantity":1,"reference":"\u0000"}`,
      `{"type":"assembly","date":"2027-01-04","item":"RIG","quantity":1,"parts":[]}`,
      `{"type":"gift","date":"2027-01-04","item":"PUMP","quantity":1}`,
    ] {
      expect de.post("/entries", body).status() == 400
    }
  })
}

test "when several entries want the same goods at once, only one gets them" {
  with_server(() => {
    (de, fr) = (add_company("DE"), add_company("FR"))
    _ = buy(de, "01-04", 3, 300)
    shipment = ship(de, "01-04", "FR", 3, 450).int_at("id")
    statuses = tasks.map_index(3, at => match at {
      0 => sell(fr, "01-05", 2).status()
      1 => ship(fr, "01-05", "DE", 2, 400).status()
      else => post_entry(fr, internal_return("01-05", "DE", shipment, 2)).status()
    })

    expect statuses.sorted() == [201, 409, 409]
  })
}

test "a retry doesn't record an entry twice, even if a reply is lost" {
  with_server(() => {
    de = add_company("DE")
    retrying = de.with_header("idempotency-key", "invoice-17")
    _ = simulate(only: [:lost_reply], () => buy(retrying, "01-04", 1, 100))
    expect outcome(helpers.repeat_after_fault(() => buy(retrying, "01-04", 1, 100))) == "201"
    expect sell(de, "01-05", 2).text_at("error") == "needs 2, with 1 in stock on that date"
  })
}

test "an idempotency key belongs to one account, and to one request of theirs" {
  with_server(() => {
    de = add_company("DE").with_header("idempotency-key", "17")
    fr = add_company("FR").with_header("idempotency-key", "17")
    id = buy(de, "01-04", 1, 100).int_at("id")
    again = buy(de, "01-04", 1, 100)
    expect again.status() == 201 and again.int_at("id") == id
    expect outcome(buy(de, "01-04", 1, 101)) == "key_reused"

    dry_run = de.post("/entries?dry_run=1", helpers.purchase("01-04", 1, 100).finish())
    expect dry_run.status() == 400 and dry_run.text_at("code") == "unknown_name"

    expect outcome(buy(fr, "01-04", 1, 100)) == "201"
    for by in [de, fr] { expect by.get("/entries").int_at("items.size") == 1 }
  })
}

test "an accountant reads their own entries, and those that send them goods" {
  with_server(() => {
    (de, fr, us, tax) = (add_company("DE"), add_company("FR"), add_company("US"), add_tax_team())
    _ = buy(de, "01-04", 3, 300)
    _ = ship(de, "01-05", "FR", 2, 260)

    expect fr.get("/entries").json_at("items")
      == `[{"type":"internal_sale","id":2,"company":"DE","date":"2027-01-05","reference":"","to":"FR","item":"PUMP","quantity":2,"price":260.00,"added_cost":0.00}]`
    expect fr.get("/entries/1").status() == 404
      and de.get("/entries/1").text_at("type") == "purchase"
    expect us.get("/entries/2").status() == 404 and us.get("/entries").int_at("items.size") == 0

    expect tax.get("/entries?company=DE").int_at("items.size") == 2
    expect tax.get("/entries?company=FR").int_at("items.size") == 0
    expect tax.get("/entries?from=2027-01-05&through=2027-01-05").json_at("items")
      == fr.get("/entries").json_at("items")
  })
}

test "the tax team sees the markup that each entry booked, reversed or released" {
  with_server(() => {
    (de, fr, tax) = (add_company("DE"), add_company("FR"), add_tax_team())
    _ = buy(de, "01-04", 3, 300)
    _ = ship(de, "01-05", "FR", 3, 390)
    _ = post_entry(fr, internal_return("01-06", "DE", 2, 1))
    _ = sell(fr, "01-07", 2)

    expect tax.get("/entries/2/effect").json_at("markup_booked") == "90.00"
    expect tax.get("/entries/3/effect").json_at("markup_reversed") == "30.00"
    expect tax.get("/entries/4/effect").json_at("goods_out.breakdown.markups")
      == `[{"booked_by":"DE","amount":60.00}]`
    expect fr.get("/entries/4/effect").json_at("goods_out") == `{"book_value":260.00}`
  })
}
