import keys
import server/scenarios { TestClient }
import ./helpers {
  add_company, add_tax_team, assembly, goods, items_written, outcome, profit, total, with_server,
}
import ./layer { Money }

with scenarios
with Keys, keys.KeyChecks = helpers.test_keys()

const parts: List<(Text, Int)> = [("P0", 1), ("P1", 1), ("P2", 1)]

fn shipment(item: Str, price: Money) -> Text {
  goods("internal_sale", "01-02", item, 20).put("to", "FR").put("price", price).finish()
}

// Entry 6 ships P2, and entries 7 to 18 are the assemblies.
fn build_rigs(de: TestClient, fr: TestClient) {
  for (item, _) in parts {
    _ = de.post("/entries", goods("purchase", "01-01", item, 20).put("cost", 200).finish())
    _ = de.post("/entries", shipment(item, 240))
  }

  for month in 1..=12 {
    expect outcome(fr.post("/entries", assembly("{month.zero_pad(2)}-15", "RIG", parts).finish()))
      == "201"
  }
}

test "correcting one part's price leaves the layers of the other parts alone" {
  with_server(() => {
    (de, fr, tax) = (add_company("DE"), add_company("FR"), add_tax_team())
    build_rigs(de, fr)
    expect profit(tax, "12-31") == ["DE in FR: 120.00"]

    expect outcome(de.put("/entries/6", shipment("P2", 250))) == "204"
    expect profit(tax, "12-31") == ["DE in FR: 130.00"]
    expect tax.get("/entries/18/effect").json_at("goods_out.book_value") == "36.50"
    expect items_written() == ["P2", "RIG"]
  })
}

test "correcting an assembly leaves the layers of the parts that it takes as before alone" {
  with_server(() => {
    (de, fr) = (add_company("DE"), add_company("FR"))
    build_rigs(de, fr)

    with_labor = assembly("01-15", "RIG", parts).put("added_cost", 5).finish()
    expect outcome(fr.put("/entries/7", with_labor)) == "204"
    expect fr.get("/entries/7/effect").json_at("goods_out.book_value") == "36.00"
    expect items_written() == ["RIG"]

    with_spare = assembly("01-15", "RIG", [("P2", 1), ("P1", 2), ("P0", 1)]).finish()
    expect outcome(fr.put("/entries/7", with_spare)) == "204"
    expect fr.get("/entries/7/effect").json_at("goods_out.book_value") == "48.00"
    expect items_written() == ["P1", "RIG"]
  })
}

test "a correction reaches through two assemblies, one of which names an unaffected part twice" {
  with_server(() => {
    (de, fr, tax) = (add_company("DE"), add_company("FR"), add_tax_team())
    bolts = goods("internal_sale", "01-02", "BOLT", 3).put("to", "FR")
    _ = de.post("/entries", goods("purchase", "01-01", "BOLT", 3).put("cost", 10).finish())
    shipped = de.post("/entries", bolts.put("price", 20).finish()).int_at("id")
    _ = fr.post("/entries", goods("purchase", "01-02", "CASE", 3).put("cost", 10).finish())
    made = [
      assembly("01-03", "PUMP", [("CASE", 1), ("BOLT", 1), ("CASE", 1)]),
      assembly("01-04", "SKID", [("PUMP", 1), ("CASE", 1)]),
    ].map(each => fr.post("/entries", each.finish()).int_at("id"))
    expect tax.get("/entries/{made[1]}/effect").json_at("goods_out.book_value") == "16.67"
    expect total(tax, "01-31") == "10.00"

    expect outcome(de.put("/entries/{shipped}", bolts.put("price", 26).finish())) == "204"
    for (id, book_value) in [(made[0], "15.34"), (made[1], "18.67")] {
      effect = tax.get("/entries/{id}/effect")
      expect effect.json_at("goods_out.book_value") == book_value
      expect effect.json_at("goods_out.breakdown.markups") == `[{"booked_by":"DE","amount":5.34}]`
    }

    expect total(tax, "01-31") == "16.00"
  })
}
