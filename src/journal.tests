import keys
import server/scenarios
import ./helpers {
  add_company, add_tax_team, buy, held, outcome, profit, sell, send_back, ship, with_server,
}

with scenarios
with Keys, keys.KeyChecks = helpers.test_keys()

test "a purchase that's recorded late changes the markups of the shipments after it" {
  with_server(() => {
    (de, fr, us, tax) = (add_company("DE"), add_company("FR"), add_company("US"), add_tax_team())
    _ = buy(de, "01-10", 1, 100)
    _ = ship(de, "01-11", "FR", 1, 150)
    _ = ship(fr, "01-12", "US", 1, 170)
    _ = sell(us, "02-01", 1)
    expect profit(tax, "01-31") == ["DE in US: 50.00", "FR in US: 20.00"]

    expect outcome(buy(de, "01-02", 1, 80)) == "201"
    expect profit(tax, "01-31") == ["DE in US: 70.00", "FR in US: 20.00"]
    expect held(de, "01-31") == ["1 for 100.00"]
    expect tax.get("/entries/4/effect").json_at("goods_out.breakdown.original_cost") == "80.00"
  })
}

test "a sale can't be dated before its goods came in" {
  with_server(() => {
    de = add_company("DE")
    _ = buy(de, "01-10", 1, 100)
    expect outcome(sell(de, "01-09", 1)) == "not_enough_stock"
  })
}

test "a late entry is refused if it takes the goods that a later one needs" {
  with_server(() => {
    (de, fr, tax) = (add_company("DE"), add_company("FR"), add_tax_team())
    _ = buy(de, "01-04", 2, 200)
    first = ship(de, "01-05", "FR", 1, 150).int_at("id")
    _ = ship(de, "01-06", "FR", 1, 130)
    _ = send_back(fr, "01-20", "DE", first, 1)

    expect sell(fr, "01-10", 1).text_at("error") == "entry 4 would be left without its goods"
    expect outcome(sell(de, "01-04", 1)) == "breaks_later_entry"
    expect profit(tax, "01-10") == ["DE in FR: 80.00"]
      and profit(tax, "01-31") == ["DE in FR: 30.00"]
  })
}
