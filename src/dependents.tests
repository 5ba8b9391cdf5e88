import json
import keys
import server/scenarios { TestClient }
import ./helpers {
  add_company, add_tax_team, assembly, items_written, outcome, post_entry, profit, purchase,
  shipment, total, with_server,
}
import ./layer { Money }

with scenarios
with Keys, keys.KeyChecks = helpers.test_keys()

const parts: List<(Text, Int)> = [("P0", 1), ("P1", 1), ("P2", 1)]

fn ship_part(item: Str, price: Money) -> json.Writer { shipment("01-02", "FR", 20, price, item) }

// Entry 6 ships P2, and entries 7 to 18 are the assemblies.
fn build_rigs(de: TestClient, fr: TestClient) {
  for (item, _) in parts {
    _ = post_entry(de, purchase("01-01", 20, 200, item))
    _ = post_entry(de, ship_part(item, 240))
  }

  for month in 1..=12 {
    expect outcome(post_entry(fr, assembly("{month.zero_pad(2)}-15", "RIG", parts))) == "201"
  }
}

test "correcting one part's price leaves the layers of the other parts alone" {
  with_server(() => {
    (de, fr, tax) = (add_company("DE"), add_company("FR"), add_tax_team())
    build_rigs(de, fr)
    expect profit(tax, "12-31") == ["DE in FR: 120.00"]

    expect outcome(de.put("/entries/6", ship_part("P2", 250).finish())) == "204"
    expect profit(tax, "12-31") == ["DE in FR: 130.00"]
    expect tax.get("/entries/18/effect").json_at("goods_out.book_value") == "36.50"
    expect items_written() == ["P2", "RIG"]
  })
}

test "correcting an assembly leaves the layers of the parts that it takes as before alone" {
  with_server(() => {
    (de, fr) = (add_company("DE"), add_company("FR"))
    build_rigs(de, fr)

    with_labor = assembly("01-15", "RIG", parts).put("added_cost", 5).finish()
    expect outcome(fr.put("/entries/7", with_labor)) == "204"
    expect fr.get("/entries/7/effect").json_at("goods_out.book_value") == "36.00"
    expect items_written() == ["RIG"]

    with_spare = assembly("01-15", "RIG", [("P2", 1), ("P1", 2), ("P0", 1)]).finish()
    expect outcome(fr.put("/entries/7", with_spare)) == "204"
    expect fr.get("/entries/7/effect").json_at("goods_out.book_value") == "48.00"
    expect items_written() == ["P1", "RIG"]
  })
}

test "a correction reaches through two assemblies, one of which names an unaffected part twice" {
  with_server(() => {
    (de, fr, tax) = (add_company("DE"), add_company("FR"), add_tax_team())
    _ = post_entry(de, purchase("01-01", 3, 10, item: "BOLT"))
    shipped = post_entry(de, shipment("01-02", "FR", 3, 20, item: "BOLT")).int_at("id")
    _ = post_entry(fr, purchase("01-02", 3, 10, item: "CASE"))
    made = [
      assembly("01-03", "PUMP", [("CASE", 1), ("BOLT", 1), ("CASE", 1)]),
      assembly("01-04", "SKID", [("PUMP", 1), ("CASE", 1)]),
    ].map(each => post_entry(fr, each).int_at("id"))
    expect tax.get("/entries/{made[1]}/effect").json_at("goods_out.book_value") == "16.67"
    expect total(tax, "01-31") == "10.00"

    dearer = shipment("01-02", "FR", 3, 26, item: "BOLT")
    expect outcome(de.put("/entries/{shipped}", dearer.finish())) == "204"
    for (id, book_value) in [(made[0], "15.34"), (made[1], "18.67")] {
      effect = tax.get("/entries/{id}/effect")
      expect effect.json_at("goods_out.book_value") == book_value
      expect effect.json_at("goods_out.breakdown.markups") == `[{"booked_by":"DE","amount":5.34}]`
    }

    expect total(tax, "01-31") == "16.00"
  })
}
