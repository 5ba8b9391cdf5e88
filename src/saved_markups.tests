import keys
import server/scenarios
import ./helpers { add_company, add_tax_team, buy, outcome, profit, send_back, ship, with_server }

with scenarios
with Keys, keys.KeyChecks = helpers.test_keys()

test "a purchase is corrected under many sales back and forth, and each can still be returned" {
  with_server(() => {
    (de, fr, tax) = (add_company("DE"), add_company("FR"), add_tax_team())
    _ = buy(de, "01-01", 5, 50)
    for _ in 0..20 {
      _ = ship(de, "01-02", "FR", 5, 70)
      _ = ship(fr, "01-02", "DE", 5, 60)
    }

    expect outcome(de.put("/entries/1", helpers.purchase("01-01", 5, 40))) == "204"
    expect profit(tax, "01-31") == ["DE in DE: 220.00", "FR in DE: -200.00"]
    expect tax.get("/stock").int_at("items.0.breakdown.markups.size") == 40
    expect helpers.most_markups_in_json() <= 10

    for trip in reverse 1..=20 {
      expect outcome(send_back(de, "01-03", "FR", 2 * trip + 1, 5)) == "201"
      expect outcome(send_back(fr, "01-03", "DE", 2 * trip, 5)) == "201"
    }

    expect helpers.held(de, "01-31") == ["5 for 40.00"]
  })
}
