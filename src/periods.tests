import keys
import tasks
import server/scenarios
import ./helpers {
  add_company, add_tax_team, buy, outcome, profit, purchase, sell, ship, with_server,
}

with scenarios
with Keys, keys.KeyChecks = helpers.test_keys()

test "nothing can be put into a closed period, changed in it or moved out of it" {
  with_server(() => {
    (de, fr, tax) = (add_company("DE"), add_company("FR"), add_tax_team())
    _ = buy(de, "01-04", 2, 200)
    _ = ship(de, "01-05", "FR", 1, 150)
    _ = buy(de, "02-01", 1, 90)
    expect outcome(tax.put("/closed-periods/2027-01-31", "")) == "204"

    expect outcome(sell(fr, "01-31", 1)) == "period_closed"
    expect outcome(de.put("/entries/1", purchase("01-04", 2, 220))) == "period_closed"
    expect outcome(de.put("/entries/2", purchase("02-04", 2, 220))) == "period_closed"
    expect outcome(de.put("/entries/3", purchase("01-02", 1, 90))) == "period_closed"
    expect outcome(de.delete("/entries/2")) == "period_closed"
    expect outcome(sell(fr, "02-01", 1)) == "201"

    expect profit(tax, "01-31") == ["DE in FR: 50.00"]
    expect tax.get("/profit-in-stock?period_end=2027-01-31").json_at("is_closed") == "true"
    expect tax.get("/profit-in-stock?period_end=2027-02-01").json_at("is_closed") == "false"
  })
}

test "the tax team alone closes periods, and reopens them from the latest back" {
  with_server(() => {
    (de, tax) = (add_company("DE"), add_tax_team())
    expect de.put("/closed-periods/2027-01-31", "").status() == 403
    for day in ["01-31", "02-28"] { _ = tax.put("/closed-periods/2027-{day}", "") }
    expect de.get("/closed-periods").text_at("items.0.period_end") == "2027-02-28"

    expect de.delete("/closed-periods/2027-02-28").status() == 403
    expect outcome(tax.delete("/closed-periods/2027-01-31")) == "period_closed"
    expect outcome(tax.delete("/closed-periods/2027-02-27")) == "404"
    expect outcome(tax.delete("/closed-periods/2027-02-28")) == "204"
    expect outcome(buy(de, "02-01", 1, 1)) == "201"
      and outcome(buy(de, "01-31", 1, 1)) == "period_closed"
  })
}

test "an entry that races a closing is either in the closed report or refused" {
  with_server(() => {
    (de, fr, tax) = (add_company("DE"), add_company("FR"), add_tax_team())
    _ = buy(de, "01-04", 1, 100)
    _ = ship(de, "01-05", "FR", 1, 150)

    results = simulate(only: [], () => tasks.map_index(2, at => {
      if at == 0 { return [outcome(sell(fr, "01-06", 1))] }
      expect outcome(tax.put("/closed-periods/2027-01-31", "")) == "204"
      profit(tax, "01-31")
    }))

    expect results == [["201"], []] or results == [["period_closed"], ["DE in FR: 50.00"]]
    expect profit(tax, "01-31") == results[1]
  })
}
