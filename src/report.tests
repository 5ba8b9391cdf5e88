import keys
import server/scenarios
import ./helpers {
  add_company, add_tax_team, buy, entry, internal_return, post_entry, profit, sell, ship,
  with_server,
}

with scenarios
with Keys, keys.KeyChecks = helpers.test_keys()

test "the profit is broken down by who booked it and who holds the goods" {
  with_server(() => {
    (de, fr, us, tax) = (add_company("DE"), add_company("FR"), add_company("US"), add_tax_team())
    _ = buy(de, "01-04", 10, 1000)
    _ = ship(de, "01-05", "FR", 10, 1500)
    _ = ship(fr, "01-06", "US", 4, 720)
    _ = sell(us, "01-07", 1)

    report = tax.get("/profit-in-stock?period_end=2027-01-31")
    expect report.json_at("total") == "540.00"
    expect report.json_at("booked_by") == `{"DE":450.00,"FR":90.00}`
    expect report.json_at("held_by") == `{"FR":300.00,"US":240.00}`
    expect profit(tax, "01-31") == ["DE in FR: 300.00", "DE in US: 150.00", "FR in US: 90.00"]
  })
}

test "a report has the entries of its last day, and none that came later" {
  with_server(() => {
    (de, fr, tax) = (add_company("DE"), add_company("FR"), add_tax_team())
    _ = buy(de, "01-04", 4, 400)
    shipment = ship(de, "01-31", "FR", 4, 600).int_at("id")
    _ = sell(fr, "02-01", 1)
    _ = post_entry(fr, internal_return("02-02", "DE", shipment, 2))
    _ = post_entry(fr, entry("write_off", "02-03", 1))

    expect profit(tax, "01-30").is_empty()
    expect profit(tax, "01-31") == ["DE in FR: 200.00"]
    expect profit(tax, "02-01") == ["DE in FR: 150.00"]
    expect profit(tax, "02-02") == ["DE in FR: 50.00"]
    expect profit(tax, "02-03").is_empty()
  })
}

test "goods that are sold back keep both companies' markups, even if one is a loss" {
  with_server(() => {
    (de, fr, tax) = (add_company("DE"), add_company("FR"), add_tax_team())
    _ = buy(de, "01-04", 1, 100)
    _ = ship(de, "01-05", "FR", 1, 150)
    _ = ship(fr, "01-06", "DE", 1, 140)
    expect profit(tax, "01-31") == ["DE in DE: 50.00", "FR in DE: -10.00"]
  })
}

test "the report is for the tax team, and needs a date" {
  with_server(() => {
    expect add_company("DE").get("/profit-in-stock?period_end=2027-01-31").status() == 403
    expect add_tax_team().get("/profit-in-stock").status() == 400
  })
}

test "half a cent of a cost or a loss is rounded away from zero, and the report has the rest" {
  with_server(() => {
    (de, fr, tax) = (add_company("DE"), add_company("FR"), add_tax_team())
    _ = buy(de, "01-01", 2, 10.01)
    _ = ship(de, "01-02", "FR", 2, 5)
    sale = sell(fr, "01-03", 1).int_at("id")

    expect tax.get("/entries/{sale}/effect").json_at("goods_out")
      == `{"book_value":2.50,"breakdown":{"original_cost":5.01,"added_cost":0.00,"markups":[{"booked_by":"DE","amount":-2.51}]}}`
    expect helpers.total(tax, "01-31") == "-2.50"
  })
}
