import json
import keys
import server/scenarios
import ./helpers {
  add_company, add_tax_team, buy, held, internal_return, post_entry, sell, ship, with_server,
}

with scenarios
with Keys, keys.KeyChecks = helpers.test_keys()

test "an accountant sees their own layers' book values, and the tax team sees how they're made up" {
  with_server(() => {
    (de, fr, tax) = (add_company("DE"), add_company("FR"), add_tax_team())
    _ = buy(de, "01-04", 3, 300)
    _ = ship(de, "01-05", "FR", 2, 260)

    shown = `"company":"FR","item":"PUMP","entry":2,"in_stock_since":"2027-01-05","quantity":2,"book_value":260.00`
    breakdown = `{"original_cost":200.00,"added_cost":0.00,"markups":[{"booked_by":"DE","amount":60.00,"shipment":2}]}`
    expect fr.get("/stock").json_at("items") == "[\{{shown}}]"
    expect tax.get("/stock?company=FR").json_at("items") == "[\{{shown},\"breakdown\":{breakdown}}]"
    expect fr.get("/stock?company=DE").int_at("items.size") == 0
    expect tax.get("/stock?item=PUMP").int_at("items.size") == 2
    expect tax.get("/stock?item=HOSE").int_at("items.size") == 0
  })
}

test "the stock can be listed for any date, in the order that it will be used" {
  with_server(() => {
    (de, fr) = (add_company("DE"), add_company("FR"))
    _ = buy(de, "01-04", 3, 300)
    shipment = ship(de, "01-05", "FR", 3, 450).int_at("id")
    _ = buy(de, "01-06", 1, 120)
    _ = post_entry(fr, internal_return("01-07", "DE", shipment, 2))
    _ = sell(de, "01-08", 1)

    expect held(de, "01-05").is_empty()
    expect held(de, "01-07") == ["2 for 200.00", "1 for 120.00"]
    expect held(de, "01-08") == ["1 for 100.00", "1 for 120.00"]

    next = de.get("/stock?limit=1").text_at("next")
    expect de.get("/stock?after={next}").json_at("items.0.book_value") == "120.00"
  })
}

test "pages of stock keep layers of one age in the order that they came back" {
  with_server(() => {
    (de, fr) = (add_company("DE"), add_company("FR"))
    first = buy(de, "01-01", 3, 300).int_at("id")
    second = buy(de, "01-02", 1, 120).int_at("id")
    shipment = ship(de, "01-03", "FR", 2, 300).int_at("id")
    on_5th = post_entry(fr, internal_return("01-05", "DE", shipment, 1)).int_at("id")
    on_4th = post_entry(fr, internal_return("01-04", "DE", shipment, 1)).int_at("id")

    var path = "/stock?limit=1"
    for (id, since) in [(first, "01"), (on_4th, "01"), (on_5th, "01"), (second, "02")] {
      page = de.get(path)
      expect page.int_at("items.size") == 1 and page.int_at("items.0.entry") == id
      expect page.text_at("items.0.in_stock_since") == "2027-01-{since}"
      next = json.parse(page.body).at("next").opt_text()
      expect (next is none) == (id == second)
      if next is some(after) { path = "/stock?limit=1&after={after}" }
    }
  })
}
