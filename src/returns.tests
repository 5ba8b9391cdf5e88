// Goods that come back after an outside sale.
import json
import keys
import tasks
import server/scenarios { TestClient }
import ./helpers {
  add_company, add_tax_team, buy, entry, held, internal_return, outcome, outside_return, post_entry,
  profit, purchase, sell, ship, with_server,
}
import ./layer { Money }

with scenarios
with Keys, keys.KeyChecks = helpers.test_keys()

// The ids of the entries that every case begins with.
const shipment_a = 2
const shipment_b = 3
const sale_s = 4

// Returns DE's accountant, FR's and the tax team, once January is closed.
fn january(disposal: Str = "outside_sale") -> (TestClient, TestClient, TestClient) {
  (de, fr, tax) = (add_company("DE"), add_company("FR"), add_tax_team())
  _ = buy(de, "01-04", 20, 2000)
  _ = ship(de, "01-05", "FR", 10, 1500)
  _ = ship(de, "01-10", "FR", 10, 1800)
  expect post_entry(fr, entry(disposal, "01-20", 12)).int_at("id") == sale_s
  expect outcome(tax.put("/closed-periods/2027-01-31", "")) == "204"
  expect_totals(tax, 640, 640)
  (de, fr, tax)
}

fn expect_totals(tax: TestClient, in_january: Money, in_february: Money) {
  expect profit(tax, "01-31") == ["DE in FR: {in_january}"]
  expect profit(tax, "02-28") == ["DE in FR: {in_february}"]
}

// Goods in an entry's effect, like "150.00 = 100.00 + DE 50.00".
fn goods_in_effect(tax: TestClient, id: Int, field: Str) -> Text {
  effect = json.parse(tax.get("/entries/{id}/effect").body)
  breakdown = effect.at(field).at("breakdown")
  expect breakdown.at("added_cost").decode<Money>() == 0
  var text = "{effect.at(field).at("book_value").decode<Money>()} = "
  text.add("{breakdown.at("original_cost").decode<Money>()}")
  for markup in breakdown.at("markups").items() {
    text.add(" + {markup.at("booked_by").text()} {markup.at("amount").decode<Money>()}")
  }

  text
}

// ## An outside return

test "the last units that a sale took come back first, to their old places" {
  with_server(() => {
    (_, fr, tax) = january()
    id = post_entry(fr, outside_return("02-03", sale_s, 3)).int_at("id")
    expect goods_in_effect(tax, id, "goods_back") == "510.00 = 300.00 + DE 210.00"
    expect goods_in_effect(tax, id, "goods_out") == "0.00 = 0.00"
    expect not tax.get("/entries/{id}/effect").contains("goods_exchanged")
    expect not tax.get("/entries/{sale_s}/effect").contains("goods_back")

    expect held(fr, "02-02") == ["8 for 1440.00"]
    expect held(fr, "02-03") == ["1 for 150.00", "8 for 1440.00", "2 for 360.00"]
    stock = fr.get("/stock")
    expect [0, 1, 2].map(at => stock.text_at("items.{at}.in_stock_since"))
      == ["2027-01-05", "2027-01-10", "2027-01-10"]
    expect_totals(tax, 640, 850)
  })
}

test "an outside return needs an earlier sale of the company's own, with enough still sold" {
  with_server(() => {
    (de, fr, tax) = january()
    _ = post_entry(fr, outside_return("02-03", sale_s, 3))
    later = sell(fr, "02-05", 1).int_at("id")
    for (by, sale, quantity) in [
      (fr, sale_s, 10),
      (fr, shipment_a, 1),
      (de, sale_s, 1),
      (fr, 999, 1),
      (fr, later, 1),
    ] {
      expect outcome(post_entry(by, outside_return("02-04", sale, quantity))) == "not_returnable"
    }

    hoses = outside_return("02-04", sale_s, 1, item: "HOSE")
    expect outcome(post_entry(fr, hoses)) == "not_returnable"
    expect post_entry(de, outside_return("02-04", sale_s, 10)).text_at("error")
      == "needs 10, with 0 of that item still sold on that date by this company's outside sale 4"

    expect outcome(fr.delete("/entries/{later}")) == "204"
    expect outcome(post_entry(fr, outside_return("02-04", sale_s, 9))) == "201"
    expect_totals(tax, 640, 1300)
  })
}

test "an outside return is worked out again when an earlier entry changes" {
  with_server(() => {
    (de, fr, tax) = january()
    id = post_entry(fr, outside_return("02-03", sale_s, 3)).int_at("id")
    expect outcome(tax.delete("/closed-periods/2027-01-31")) == "204"

    smaller = entry("outside_sale", "01-20", 2).finish()
    expect outcome(fr.put("/entries/{sale_s}", smaller)) == "breaks_later_entry"
    expect outcome(fr.delete("/entries/{sale_s}")) == "breaks_later_entry"
    dearer = helpers.shipment("01-10", "FR", 10, 2000).finish()
    expect outcome(de.put("/entries/{shipment_b}", dearer)) == "204"
    expect_totals(tax, 800, 1050)
    expect goods_in_effect(tax, id, "goods_back") == "550.00 = 300.00 + DE 250.00"
  })
}

test "goods that were written off don't come back" {
  with_server(() => {
    (_, fr, _) = january("write_off")
    expect outcome(post_entry(fr, outside_return("02-05", sale_s, 1))) == "not_returnable"
    expect outcome(post_entry(fr, internal_return("02-05", "DE", shipment_a, 3)))
      == "not_returnable"
  })
}

test "a layer that comes back a unit at a time keeps every cent" {
  with_server(() => {
    (de, fr, tax) = january()
    _ = post_entry(de, purchase("02-01", 3, 10, item: "VALVE"))
    _ = post_entry(de, helpers.shipment("02-01", "FR", 3, 20, item: "VALVE"))
    sale = post_entry(fr, entry("outside_sale", "02-01", 3, item: "VALVE")).int_at("id")
    for expected in ["6.67 = 3.33 + DE 3.34", "6.67 = 3.34 + DE 3.33", "6.66 = 3.33 + DE 3.33"] {
      id = post_entry(fr, outside_return("02-02", sale, 1, item: "VALVE")).int_at("id")
      expect goods_in_effect(tax, id, "goods_back") == expected
    }

    expect_totals(tax, 640, 650)
  })
}

test "when several returns want the same sold units at once, only one gets them" {
  with_server(() => {
    (_, fr, tax) = january()
    outcomes = tasks.map_index(3, _ => outcome(post_entry(fr, outside_return("02-03", sale_s, 7))))
    expect outcomes.sorted() == ["201", "not_returnable", "not_returnable"]
    expect_totals(tax, 640, 1050)
  })
}

// ## A late internal return

fn reversed(tax: TestClient, id: Int) -> Text {
  tax.get("/entries/{id}/effect").json_at("markup_reversed")
}

test "a return of units that have been sold exchanges them for the buyer's others" {
  with_server(() => {
    (de, fr, tax) = january()
    refused = post_entry(fr, internal_return("02-05", "DE", shipment_a, 9))
    expect outcome(refused) == "not_returnable"
    expect refused.text_at("error")
      == "needs 9, with 8 on that date that can go back to that company against shipment 2"

    id = post_entry(fr, internal_return("02-05", "DE", shipment_a, 3)).int_at("id")
    expect reversed(tax, id) == "150.00"
    expect goods_in_effect(tax, id, "goods_out") == "450.00 = 300.00 + DE 150.00"
    expect goods_in_effect(tax, id, "goods_back") == "450.00 = 300.00 + DE 150.00"
    expect goods_in_effect(tax, id, "goods_exchanged") == "540.00 = 300.00 + DE 240.00"
    expect held(de, "02-05") == ["3 for 300.00"] and held(fr, "02-05") == ["5 for 900.00"]
    expect_totals(tax, 640, 400)
    expect goods_in_effect(tax, sale_s, "goods_out") == "1860.00 = 1200.00 + DE 660.00"

    // The outside return finds the sale as the exchange left it.
    later = post_entry(fr, outside_return("02-06", sale_s, 6)).int_at("id")
    expect goods_in_effect(tax, later, "goods_back") == "1050.00 = 600.00 + DE 450.00"
    expect_totals(tax, 640, 850)

    expect outcome(fr.delete("/entries/{id}")) == "204"
    expect goods_in_effect(tax, later, "goods_back") == "960.00 = 600.00 + DE 360.00"
  })
}

test "a return takes its shipment's units in stock before it exchanges any" {
  with_server(() => {
    (_, fr, tax) = january()
    _ = post_entry(fr, outside_return("02-03", sale_s, 3))
    id = post_entry(fr, internal_return("02-05", "DE", shipment_a, 4)).int_at("id")
    expect reversed(tax, id) == "200.00"
    expect goods_in_effect(tax, id, "goods_out") == "600.00 = 400.00 + DE 200.00"
    expect goods_in_effect(tax, id, "goods_back") == "450.00 = 300.00 + DE 150.00"
    expect goods_in_effect(tax, id, "goods_exchanged") == "540.00 = 300.00 + DE 240.00"
    expect held(fr, "02-05") == ["5 for 900.00", "2 for 360.00"]
    expect_totals(tax, 640, 560)

    from_stock = post_entry(fr, internal_return("02-06", "DE", shipment_b, 1)).int_at("id")
    plain = tax.get("/entries/{from_stock}/effect")
    expect not plain.contains("goods_back") and not plain.contains("goods_exchanged")
  })
}

test "the latest sale is exchanged first, and takes the oldest of the other units" {
  with_server(() => {
    (de, fr, tax) = (add_company("DE"), add_company("FR"), add_tax_team())
    _ = buy(de, "01-04", 3, 300)
    shipment = ship(de, "01-05", "FR", 3, 450).int_at("id")
    sales = ["01-12", "01-10", "01-11"].map(day => sell(fr, day, 1).int_at("id"))
    _ = buy(fr, "01-13", 1, 10)
    _ = buy(fr, "01-14", 1, 20)
    expect outcome(post_entry(fr, internal_return("01-20", "DE", shipment, 2))) == "201"

    returns = sales.map(sale => post_entry(fr, outside_return("01-21", sale, 1)).int_at("id"))
    back = returns.map(id => goods_in_effect(tax, id, "goods_back"))
    expect back == ["10.00 = 10.00", "150.00 = 100.00 + DE 50.00", "20.00 = 20.00"]
  })
}

test "units that were sold on within the group aren't exchanged, whoever sold them outside" {
  with_server(() => {
    (de, fr, us) = (add_company("DE"), add_company("FR"), add_company("US"))
    _ = buy(de, "01-04", 1, 100)
    first = ship(de, "01-05", "FR", 1, 150).int_at("id")
    second = ship(fr, "01-06", "US", 1, 170).int_at("id")
    _ = sell(us, "01-07", 1)
    for by in [fr, us] {
      _ = buy(by, "01-08", 1, 10)
      expect outcome(post_entry(by, internal_return("01-09", "DE", first, 1))) == "not_returnable"
    }

    expect outcome(post_entry(us, internal_return("01-09", "FR", second, 1))) == "201"
    expect outcome(post_entry(fr, internal_return("01-09", "DE", first, 1))) == "201"
    expect held(de, "01-09") == ["1 for 100.00"]
  })
}

// Posting several entries loads only some of the sold layers, and has to allow for this.
test "an exchange that's posted again reaches past the units that customers have brought back" {
  with_server(() => {
    (de, fr, tax) = (add_company("DE"), add_company("FR"), add_tax_team())
    _ = buy(de, "01-04", 3, 300)
    shipment = ship(de, "01-05", "FR", 3, 450).int_at("id")
    sales = ["01-10", "01-11", "01-12"].map(day => sell(fr, day, 1).int_at("id"))
    _ = post_entry(fr, outside_return("01-20", sales[2], 1))
    _ = post_entry(fr, entry("write_off", "01-21", 1))
    _ = buy(fr, "01-22", 1, 10)
    id = post_entry(fr, internal_return("01-23", "DE", shipment, 1)).int_at("id")

    expect outcome(buy(fr, "01-19", 1, 20)) == "201"
    expect goods_in_effect(tax, id, "goods_exchanged") == "20.00 = 20.00"
  })
}

test "when an exchange and an outside return want the same sold unit, it comes back once" {
  with_server(() => {
    (de, fr, tax) = (add_company("DE"), add_company("FR"), add_tax_team())
    _ = buy(de, "01-04", 1, 100)
    shipment = ship(de, "01-05", "FR", 1, 150).int_at("id")
    sale = sell(fr, "01-06", 1).int_at("id")
    _ = buy(fr, "01-07", 1, 10)
    outcomes = simulate(only: [], () => tasks.map_index(2, at => {
      outcome(
        if at == 0 {
          post_entry(fr, outside_return("01-08", sale, 1))
        } else {
          post_entry(fr, internal_return("01-08", "DE", shipment, 1))
        }
      )
    }))

    expect outcomes == ["201", "201"] and profit(tax, "01-08").is_empty()
    expect held(de, "01-08") == ["1 for 100.00"] and held(fr, "01-08") == ["1 for 10.00"]
  })
}

test "a write-off that's corrected to a sale can be exchanged, and then can't be corrected back" {
  with_server(() => {
    (de, fr, tax) = (add_company("DE"), add_company("FR"), add_tax_team())
    _ = buy(de, "01-01", 2, 200)
    shipment = ship(de, "01-02", "FR", 2, 300).int_at("id")
    write_off = entry("write_off", "01-03", 2).finish()
    path = "/entries/{fr.post("/entries", write_off).int_at("id")}"
    _ = buy(fr, "01-04", 1, 80)
    expect outcome(post_entry(fr, internal_return("01-05", "DE", shipment, 1))) == "not_returnable"

    expect outcome(fr.put(path, entry("outside_sale", "01-03", 2).finish())) == "204"
    id = post_entry(fr, internal_return("01-05", "DE", shipment, 1)).int_at("id")
    expect reversed(tax, id) == "50.00"
      and goods_in_effect(tax, id, "goods_exchanged") == "80.00 = 80.00"

    refused = fr.put(path, write_off)
    expect outcome(refused) == "breaks_later_entry"
    expect refused.text_at("error")
      == "entry {id} (internal_return, recorded by FR) would be left without its goods"
  })
}
