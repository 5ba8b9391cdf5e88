import keys
import sql
import server/db
import server/scenarios
import server/test_db
import ./helpers {
  add_company, add_tax_team, buy, internal_return, outcome, outside_return, post_entry, profit,
  ship, with_server,
}

with scenarios
with Keys, keys.KeyChecks = helpers.test_keys()

test "a purchase is corrected under many sales back and forth, and each can still be returned" {
  with_server(() => {
    (de, fr, tax) = (add_company("DE"), add_company("FR"), add_tax_team())
    _ = buy(de, "01-01", 5, 50)
    for _ in 0..20 {
      _ = ship(de, "01-02", "FR", 5, 70)
      _ = ship(fr, "01-02", "DE", 5, 60)
    }

    expect outcome(de.put("/entries/1", helpers.purchase("01-01", 5, 40).finish())) == "204"
    expect profit(tax, "01-31") == ["DE in DE: 220.00", "FR in DE: -200.00"]
    expect tax.get("/stock").int_at("items.0.breakdown.markups.size") == 40
    expect helpers.most_markups_in_json() <= 10

    for trip in reverse 1..=20 {
      expect outcome(post_entry(de, internal_return("01-03", "FR", 2 * trip + 1, 5))) == "201"
      expect outcome(post_entry(fr, internal_return("01-03", "DE", 2 * trip, 5))) == "201"
    }

    expect helpers.held(de, "01-31") == ["5 for 40.00"]
  })
}

data SavedRow is sql.Row { place: Text, markups: json.AsText<Markups> }

// Leaves every row as an older build would have, with each of its markups in the JSON.
fn save_as_older_build() {
  with db.Pool = db.new_pool(), db.Db = test_db.of_scene() {
    db.transaction(tx => {
      for row in tx.all<SavedRow>("select ctid::text as place, markups from layer") {
        plain = json.AsText(Markups { list: row.markups.value.unpacked() })
        tx.execute("update layer set markups = {plain} where ctid::text = {row.place}")
      }

      for row in tx.all<SavedRow>("select ctid::text as place, markups from sold_layer") {
        plain = json.AsText(Markups { list: row.markups.value.unpacked() })
        tx.execute("update sold_layer set markups = {plain} where ctid::text = {row.place}")
      }
    })
  }
}

test "a long list of markups comes back from a sale, even if an older build saved it" {
  is_older = each(false, true)
  with_server(() => {
    (de, fr, tax) = (add_company("DE"), add_company("FR"), add_tax_team())
    _ = buy(de, "01-01", 5, 50)
    for _ in 0..6 {
      _ = ship(de, "01-02", "FR", 5, 70)
      _ = ship(fr, "01-02", "DE", 5, 60)
    }

    sale = helpers.sell(de, "01-03", 4).int_at("id")
    _ = buy(de, "01-03", 1, 7)
    if is_older { save_as_older_build() }
    expect helpers.most_markups_in_json() == if is_older { 12 } else { 10 }
    expect outcome(tax.put("/closed-periods/2027-01-03", "")) == "204"

    expect outcome(post_entry(de, internal_return("01-04", "FR", 13, 2))) == "201"
    expect outcome(post_entry(de, outside_return("01-04", sale, 2))) == "201"
    expect profit(tax, "01-03") == ["DE in DE: 14.00", "FR in DE: -12.00"]
    expect profit(tax, "01-04")
      == ["DE in DE: 14.00", "DE in FR: 28.00", "FR in DE: -12.00", "FR in FR: -20.00"]
    expect tax.get("/stock?company=DE").int_at("items.0.breakdown.markups.size") == 12
    expect tax.get("/stock?company=FR").int_at("items.1.breakdown.markups.10.shipment") == 12
  })
}

test "an assembly adds up a long list of markups by company, and follows a correction" {
  with_server(() => {
    (de, fr, tax) = (add_company("DE"), add_company("FR"), add_tax_team())
    _ = buy(de, "01-01", 2, 20)
    for _ in 0..6 {
      _ = ship(de, "01-02", "FR", 2, 30)
      _ = ship(fr, "01-02", "DE", 2, 24)
    }

    _ = post_entry(de, helpers.assembly("01-03", "SKID", [("PUMP", 1)]))
    expect outcome(de.put("/entries/1", helpers.purchase("01-01", 2, 10).finish())) == "204"

    expect tax.get("/stock?item=PUMP").int_at("items.0.breakdown.markups.size") == 12
    skid = tax.get("/stock?item=SKID")
    expect skid.json_at("items.0.book_value") == "12.00"
    expect skid.json_at("items.0.breakdown")
      == `{"original_cost":5.00,"added_cost":0.00,"markups":[{"booked_by":"DE","amount":25.00},{"booked_by":"FR","amount":-18.00}]}`
    expect helpers.total(tax, "01-31") == "14.00"
  })
}
