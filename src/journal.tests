import keys
import server/scenarios
import server/test_db
import ./helpers {
  add_company, add_tax_team, buy, entry, held, internal_return, outcome, post_entry, profit,
  purchase, sell, ship, with_server,
}
import ./layer { Money }

with scenarios
with Keys, keys.KeyChecks = helpers.test_keys()

test "a purchase that's recorded late changes the markups of the shipments after it" {
  with_server(() => {
    (de, fr, us, tax) = (add_company("DE"), add_company("FR"), add_company("US"), add_tax_team())
    _ = buy(de, "01-10", 1, 100)
    _ = ship(de, "01-11", "FR", 1, 150)
    _ = ship(fr, "01-12", "US", 1, 170)
    _ = sell(us, "02-01", 1)
    expect profit(tax, "01-31") == ["DE in US: 50.00", "FR in US: 20.00"]

    expect outcome(buy(de, "01-02", 1, 80)) == "201"
    expect profit(tax, "01-31") == ["DE in US: 70.00", "FR in US: 20.00"]
    expect held(de, "01-31") == ["1 for 100.00"]
    expect tax.get("/entries/4/effect").json_at("goods_out.breakdown.original_cost") == "80.00"
  })
}

test "a sale can't be dated before its goods came in" {
  with_server(() => {
    de = add_company("DE")
    _ = buy(de, "01-10", 1, 100)
    expect outcome(sell(de, "01-09", 1)) == "not_enough_stock"
  })
}

test "a late entry is refused if it takes the goods that a later one needs" {
  with_server(() => {
    (de, fr, tax) = (add_company("DE"), add_company("FR"), add_tax_team())
    _ = buy(de, "01-04", 2, 200)
    first = ship(de, "01-05", "FR", 1, 150).int_at("id")
    _ = ship(de, "01-06", "FR", 1, 130)
    _ = post_entry(fr, internal_return("01-20", "DE", first, 1))

    write_off = entry("write_off", "01-10", 1).finish()
    expect fr.post("/entries", write_off).text_at("error")
      == "entry 4 (internal_return, recorded by FR) would be left without its goods"
    expect outcome(sell(de, "01-04", 1)) == "breaks_later_entry"
    expect profit(tax, "01-10") == ["DE in FR: 80.00"]
      and profit(tax, "01-31") == ["DE in FR: 30.00"]

    // A sale leaves the return something to exchange, until it takes the other pump too.
    expect outcome(sell(fr, "01-10", 2)) == "breaks_later_entry"
    expect outcome(sell(fr, "01-10", 1)) == "201"
    expect tax.get("/entries/4/effect").json_at("markup_reversed") == "50.00"
  })
}

test "correcting a price carries through to the goods that have moved on" {
  with_server(() => {
    (de, fr, tax) = (add_company("DE"), add_company("FR"), add_tax_team())
    _ = add_company("US")
    _ = buy(de, "01-04", 2, 200)
    _ = ship(de, "01-04", "FR", 2, 300)
    _ = ship(fr, "01-04", "US", 1, 180)
    _ = post_entry(fr, internal_return("01-04", "DE", 2, 1))

    expect outcome(de.put("/entries/2", helpers.shipment("01-04", "FR", 2, 320).finish())) == "204"
    expect outcome(de.put("/entries/1", purchase("01-04", 2, 220).finish())) == "204"
    expect profit(tax, "01-31") == ["DE in US: 50.00", "FR in US: 20.00"]
    expect held(de, "01-31") == ["1 for 110.00"]
  })
}

test "moving or deleting a purchase gives its sale the next oldest goods" {
  with_server(() => {
    de = add_company("DE")
    for (day, cost) in [("01-04", 10), ("01-05", 20), ("01-06", 30)] {
      _ = buy(de, day, 1, Money(cost))
    }

    _ = sell(de, "01-10", 1)

    expect outcome(de.put("/entries/1", purchase("01-20", 1, 10).finish())) == "204"
    expect held(de, "01-31") == ["1 for 30.00", "1 for 10.00"]
    expect outcome(de.delete("/entries/2")) == "204"
    expect held(de, "01-31") == ["1 for 10.00"]
    expect outcome(de.delete("/entries/3")) == "breaks_later_entry"
    expect outcome(de.delete("/entries/2")) == "404"
  })
}

test "a shipment can't be taken away from under its return" {
  with_server(() => {
    (de, fr, tax) = (add_company("DE"), add_company("FR"), add_tax_team())
    _ = add_company("US")
    _ = buy(de, "01-04", 2, 200)
    _ = ship(de, "01-05", "FR", 2, 300)
    _ = post_entry(fr, internal_return("01-06", "DE", 2, 1))

    for body in [
      helpers.shipment("01-07", "FR", 2, 300).finish(),
      helpers.shipment("01-05", "US", 2, 300).finish(),
    ] {
      expect outcome(de.put("/entries/2", body)) == "breaks_later_entry"
    }

    expect outcome(de.delete("/entries/2")) == "breaks_later_entry"
    expect profit(tax, "01-31") == ["DE in FR: 50.00"]
  })
}

test "only the company that recorded an entry can change it" {
  with_server(() => {
    (de, fr, tax) = (add_company("DE"), add_company("FR"), add_tax_team())
    _ = buy(de, "01-04", 2, 200)
    _ = ship(de, "01-05", "FR", 2, 300)
    body = purchase("01-05", 1, 1).finish()
    expect fr.put("/entries/2", body).status() == 404 and fr.delete("/entries/2").status() == 404
    expect tax.put("/entries/2", body).status() == 403 and tax.delete("/entries/2").status() == 403
  })
}

test "every version of an entry is kept, even once it's deleted" {
  with_server(() => {
    (de, fr, tax) = (add_company("DE"), add_company("FR"), add_tax_team())
    _ = buy(de, "01-04", 2, 200)
    _ = de.put("/entries/1", purchase("01-04", 2, 220).finish())
    _ = de.delete("/entries/1")

    versions = tax.get("/entries/1/history")
    expect [0, 1, 2].map(at => versions.text_at("items.{at}.action"))
      == ["recorded", "corrected", "deleted"]
    expect versions.json_at("items.0.entry.cost") == "200.00"
      and versions.int_at("items.0.account") == 2
    expect de.get("/entries/1/history").body == versions.body
    expect fr.get("/entries/1/history").status() == 404
  })
}

test "the database refuses a layer that doesn't add up, and a change to the history" {
  with_server(() => {
    (de, _) = (add_company("DE"), add_company("FR"))
    _ = buy(de, "01-04", 1, 100)
    _ = ship(de, "01-05", "FR", 1, 150)
    helpers.run_sql("update layer set added_cost = added_cost + 1, book_value = book_value + 1")

    expect helpers.run_sql("update layer set book_value = book_value + 0.01") fails
    expect helpers.run_sql(
      "update layer set markups = jsonb_build_object('list', jsonb_build_array())"
    ) fails
    expect helpers.run_sql("update revision set reference = 'tidied'") fails
    expect helpers.run_sql("delete from revision") fails
  })
}

test "whatever fails, a late entry is posted in full or not at all" {
  set_time_limit(5m)
  with_server(() => {
    (de, tax) = (add_company("DE"), add_tax_team())
    _ = add_company("FR")
    _ = buy(de, "01-10", 1, 100)
    _ = ship(de, "01-11", "FR", 1, 150)

    retrying = de.with_header("idempotency-key", "late")
    reply = simulate(() => buy(retrying, "01-02", 1, 80))
    is_recorded = de.get("/entries").int_at("items.size") == 3
    expect is_recorded or reply.end is not :status(201)
    expect profit(tax, "01-31") == [if is_recorded { "DE in FR: 70.00" } else { "DE in FR: 50.00" }]

    expect outcome(helpers.repeat_after_fault(() => buy(retrying, "01-02", 1, 80))) == "201"
    expect profit(tax, "01-31") == ["DE in FR: 70.00"] and held(de, "01-31") == ["1 for 100.00"]
  })
}

// Which transaction last wrote each row that posting writes.
fn postings() -> List<List<Text?>> {
  test_db.rows("select xmin::text from layer union all select xmin::text from effect order by 1")
}

test "correcting a purchase's reference posts nothing again" {
  with_server(() => {
    de = add_company("DE")
    _ = buy(de, "01-04", 2, 200)
    _ = sell(de, "01-05", 1)

    before = postings()
    body = purchase("01-04", 2, 200).put("reference", "R-17").finish()
    expect outcome(de.put("/entries/1", body)) == "204"
    expect postings() == before
    expect de.get("/entries/1").text_at("reference") == "R-17"
    expect de.get("/entries/1/history").text_at("items.1.entry.reference") == "R-17"
  })
}

test "no correction posts anything again if it leaves the date, the goods and the amounts alone" {
  with_server(() => {
    (de, fr) = (add_company("DE"), add_company("FR"))
    helpers.prepare_for_one_of_each(de, fr)
    bodies = helpers.one_of_each("01-04")
    ids = bodies.map(body => post_entry(de, body).int_at("id"))

    before = postings()
    for at, body in bodies {
      for reference in ["", "R-17"] {
        expect outcome(de.put("/entries/{ids[at]}", body.put("reference", reference).finish()))
          == "204"
        expect postings() == before
      }
    }
  })
}

// With one more pump ahead of them, the last of the returned ones would have been assembled.
test "a late entry that a return can't bear is told whose return it is, and there's a way round" {
  with_server(() => {
    (de, fr, us, tax) = (add_company("DE"), add_company("FR"), add_company("US"), add_tax_team())
    _ = buy(de, "01-01", 10, 1000)
    _ = ship(de, "01-04", "FR", 10, 1500)
    _ = sell(fr, "01-06", 10)
    _ = buy(fr, "01-07", 100, 12_000)
    _ = post_entry(fr, helpers.assembly("01-08", "SKID", [("PUMP", 10)]))
    expect post_entry(fr, internal_return("01-09", "DE", 2, 10)).int_at("id") == 6
    _ = buy(us, "01-01", 1, 90)

    for reply in [buy(fr, "01-02", 1, 110), ship(us, "01-02", "FR", 1, 95)] {
      expect outcome(reply) == "breaks_later_entry"
      expect reply.text_at("error")
        == "entry 6 (internal_return, recorded by FR) would be left without its goods"
    }

    fewer = internal_return("01-09", "DE", 2, 9)
    expect outcome(fr.put("/entries/6", fewer.finish())) == "204"
    expect outcome(buy(fr, "01-02", 1, 110)) == "201"
    expect outcome(ship(fr, "01-09", "DE", 1, 150)) == "201"
    expect profit(tax, "01-31") == ["DE in FR: 50.00", "FR in DE: 30.00"]
    expect held(de, "01-31") == ["9 for 900.00", "1 for 150.00"]
    expect held(fr, "01-31") == ["81 for 9720.00", "1 for 1230.00"]
  })
}

test "an upgrade drops the journal's unused total, and keeps the row that writers lock" {
  old_total: Sql = "update journal_state set amount_recorded = 100"
  helpers.with_upgraded_server("drop amount_recorded", old_total, () => {
    expect test_db.rows("select * from journal_state") == [["t"]]
    expect outcome(buy(add_company("DE"), "01-04", 1, 100)) == "201"
  })
}
