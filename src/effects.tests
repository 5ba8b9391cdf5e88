// What an accountant gets of an entry's effect. Replies are compared whole, so that nothing more
// can be in them.
import json
import keys
import server/scenarios { TestClient, anonymous }
import ./helpers {
  add_company, add_tax_team, admin, assembly, buy, entry, internal_return, outcome, outside_return,
  post_entry, purchase, sell, ship, with_server,
}
import ./layer { Money }

with scenarios
with Keys, keys.KeyChecks = helpers.test_keys()

fn first_purchase(cost: Money) -> json.Writer { purchase("01-04", 10, cost).put("added_cost", 50) }

// Returns DE's accountant, once DE has made the purchases that every case begins with.
fn stocked() -> TestClient {
  de = add_company("DE")
  expect post_entry(de, first_purchase(1000)).int_at("id") == 1
  expect outcome(buy(de, "01-06", 10, 1300)) == "201"
  de
}

fn effect(by: TestClient, id: Int) -> Text {
  reply = by.get("/entries/{id}/effect")
  expect reply.status() == 200
  reply.body
}

// The effect of an entry that only takes goods out.
fn taking_out(book_value: Money) -> Text {
  json
    .object()
    .object("goods_out", json.object().put("book_value", book_value))
    .put("markup_booked", Money.units(0))
    .put("markup_reversed", Money.units(0))
    .finish()
}

test "an accountant gets the cost of a sale, and of what comes back out of it" {
  with_server(() => {
    de = stocked()
    expect effect(de, 1) == taking_out(0)
    sale = sell(de, "01-10", 12).int_at("id")
    expect effect(de, sale) == taking_out(1310)

    expect effect(de, post_entry(de, outside_return("01-12", sale, 3)).int_at("id"))
      == `{"goods_out":{"book_value":0.00},"markup_booked":0.00,"markup_reversed":0.00,"goods_back":{"book_value":365.00}}`
    expect effect(de, sale) == taking_out(1310)
  })
}

test "an effect follows a correction, and can be read once its period is closed" {
  with_server(() => {
    de = stocked()
    sale = sell(de, "01-10", 12).int_at("id")
    expect outcome(de.put("/entries/1", first_purchase(900).finish())) == "204"
    expect effect(de, sale) == taking_out(1210)
    expect outcome(add_tax_team().put("/closed-periods/2027-01-31", "")) == "204"
    expect effect(de, sale) == taking_out(1210)
  })
}

test "an effect follows a late entry" {
  with_server(() => {
    de = stocked()
    sale = sell(de, "01-10", 12).int_at("id")
    expect outcome(buy(de, "01-02", 2, 20)) == "201"
    expect effect(de, sale) == taking_out(1070)
  })
}

test "an accountant gets the cost of an assembly's parts, and of a write-off until it's deleted" {
  with_server(() => {
    de = stocked()
    skid = assembly("01-10", "SKID", [("PUMP", 11)]).put("added_cost", 70)
    expect effect(de, post_entry(de, skid).int_at("id")) == taking_out(1180)

    id = post_entry(de, entry("write_off", "01-11", 1, item: "SKID")).int_at("id")
    expect effect(de, id) == taking_out(1250)
    expect outcome(de.delete("/entries/{id}")) == "204"
    expect de.get("/entries/{id}/effect").status() == 404
  })
}

test "the seller gets the markup that it booked and that was reversed, and the buyer doesn't" {
  with_server(() => {
    (de, fr) = (stocked(), add_company("FR"))
    shipment = ship(de, "01-10", "FR", 4, 600).int_at("id")
    expect effect(de, shipment)
      == `{"goods_out":{"book_value":420.00},"markup_booked":180.00,"markup_reversed":0.00}`
    expect effect(fr, shipment) == `{"markup_reversed":0.00}`

    return_id = post_entry(fr, internal_return("01-15", "DE", shipment, 1)).int_at("id")
    expect effect(de, return_id)
      == `{"goods_out":{"book_value":150.00},"markup_booked":0.00,"markup_reversed":45.00}`
    expect effect(fr, return_id) == `{"goods_out":{"book_value":150.00},"markup_booked":0.00}`
  })
}

test "in an exchange, the seller doesn't get the cost of the buyer's other goods" {
  with_server(() => {
    (de, fr) = (stocked(), add_company("FR"))
    shipment = ship(de, "01-10", "FR", 4, 600).int_at("id")
    _ = buy(fr, "01-11", 5, 385)
    _ = sell(fr, "01-12", 3)
    return_id = post_entry(fr, internal_return("01-15", "DE", shipment, 3)).int_at("id")
    expect effect(fr, return_id)
      == `{"goods_out":{"book_value":450.00},"markup_booked":0.00,"goods_back":{"book_value":300.00},"goods_exchanged":{"book_value":154.00}}`
    expect effect(de, return_id)
      == `{"goods_out":{"book_value":450.00},"markup_booked":0.00,"markup_reversed":135.00,"goods_back":{"book_value":300.00}}`

    for staff in [add_tax_team(), admin()] {
      expect effect(staff, return_id)
        == `{"goods_out":{"book_value":450.00,"breakdown":{"original_cost":300.00,"added_cost":15.00,"markups":[{"booked_by":"DE","amount":135.00}]}},`
          + `"markup_booked":0.00,"markup_reversed":135.00,`
          + `"goods_back":{"book_value":300.00,"breakdown":{"original_cost":200.00,"added_cost":10.00,"markups":[{"booked_by":"DE","amount":90.00}]}},`
          + `"goods_exchanged":{"book_value":154.00,"breakdown":{"original_cost":154.00,"added_cost":0.00,"markups":[]}}}`
    }
  })
}

test "an entry that an accountant can't see has no effect for them, as if it didn't exist" {
  with_server(() => {
    (de, fr, us) = (stocked(), add_company("FR"), add_company("US"))
    shipment = ship(de, "01-10", "FR", 4, 600).int_at("id")
    path = "/entries/{shipment}/effect"
    missing = us.get("/entries/99/effect")
    expect missing.status() == 404
    for hidden in [us.get(path), fr.get("/entries/1/effect")] {
      expect hidden.status() == 404 and hidden.body == missing.body
    }

    expect anonymous().get(path).status() == 401
    expect de.get("/profit-in-stock?period_end=2027-01-31").status() == 403

    expect outcome(de.put("/entries/{shipment}", helpers.shipment("01-10", "US", 4, 600).finish()))
      == "204"
    expect fr.get(path).status() == 404 and us.get(path).status() == 200
  })
}
