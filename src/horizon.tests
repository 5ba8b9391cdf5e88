// How far ahead an entry or a closing may be dated.
import keys
import time
import server/scenarios { Reply, move_clock }
import ./helpers {
  add_company, add_tax_team, buy, entry, held, one_of_each, outcome, post_entry, purchase, run_sql,
  with_server,
}

with scenarios
with Keys, keys.KeyChecks = helpers.test_keys()

// The field that a 400 names, or else the status.
fn verdict(reply: Reply) -> Text {
  if reply.status() == 400 { reply.text_at("field") } else { outcome(reply) }
}

test "an entry, a correction or a closing with a mistyped year is refused" {
  with_server(() => {
    move_clock(24h * -51)  // to 2027-01-09
    (fr, tax) = (add_company("FR"), add_tax_team())
    expect verdict(post_entry(fr, purchase("2028-01-10", 10, 100))) == "201"
    expect verdict(post_entry(fr, purchase("2028-01-11", 10, 100))) == "date"
    expect verdict(fr.put("/entries/1", purchase("9027-01-10", 10, 100).finish())) == "date"
    expect fr.get("/entries").int_at("items.size") == 1
    expect fr.get("/entries/1").text_at("date") == "2028-01-10"

    expect verdict(tax.put("/closed-periods/2028-01-11", "")) == "period_end"
    expect tax.get("/closed-periods").int_at("items.size") == 0
    for read in ["/profit-in-stock?period_end", "/stock?date", "/entries?through"] {
      expect tax.get("{read}=9999-12-31").status() == 200
    }
  })
}

// An older build took any date. This leaves the sale that's entry 2, and a closing, as it would
// have.
fn mistype_years() {
  run_sql("update entry set date = '9027-01-10' where id = 2")
  run_sql("update entry_stock set date = '9027-01-10' where entry = 2")
  run_sql("update layer set until_date = '9027-01-10' where until_entry = 2")
  run_sql(
    "update sold_layer set sale_date = '9027-01-10', arrival_date = '9027-01-10', from_date = '9027-01-10'"
  )
  run_sql("insert into closed_period (period_end) values ('9027-01-31')")
}

test "what's already dated too far ahead still counts, and can be put right" {
  is_deleted = each(false, true)
  with_server(() => {
    (fr, tax) = (add_company("FR"), add_tax_team())
    _ = buy(fr, "01-04", 10, 100)
    _ = helpers.sell(fr, "01-20", 10)
    mistype_years()

    expect verdict(buy(fr, "01-05", 1, 1)) == "period_closed"
    expect verdict(tax.delete("/closed-periods/9027-01-31")) == "204"
    expect verdict(helpers.sell(fr, "01-12", 1)) == "breaks_later_entry"
    expect verdict(fr.put("/entries/1", purchase("01-04", 10, 120).finish())) == "204"
    expect fr.get("/entries/2/effect").json_at("goods_out.book_value") == "120.00"

    if is_deleted {
      expect verdict(fr.delete("/entries/2")) == "204"
      expect fr.get("/stock").int_at("items.0.quantity") == 10
    } else {
      expect verdict(fr.put("/entries/2", entry("outside_sale", "01-10", 10).finish())) == "204"
      expect held(fr, "01-31").is_empty()
    }
  })
}

test "every write takes dates up to 366 days after today in UTC, and no later" {
  set_time_limit(2m)
  (now, last, too_late) = each(
    ("2027-01-09T00:00:00Z", "2028-01-10", "2028-01-11"),
    ("2027-01-09T23:59:00Z", "2028-01-10", "2028-01-11"),
    ("2027-02-28T12:00:00Z", "2028-02-29", "2028-03-01"),
    ("2027-12-31T12:00:00Z", "2028-12-31", "2029-01-01"),
  )
  with_server(() => {
    (de, fr, tax) = (add_company("DE"), add_company("FR"), add_tax_team())
    helpers.prepare_for_one_of_each(de, fr)
    path = "/entries/{buy(de, "01-04", 1, 1).int_at("id")}"
    move_clock((time.parse(now) else panic("that's a time")) - Clock.now())

    for date in [too_late, "9999-12-31"] {
      before = tax.get("/entries").body
      for body in one_of_each(date).map(each => each.finish()) {
        expect verdict(de.post("/entries", body)) == "date"
          and verdict(de.put(path, body)) == "date"
      }

      expect verdict(tax.put("/closed-periods/{date}", "")) == "period_end"
      expect tax.get("/entries").body == before
    }

    for body in one_of_each(last).map(each => each.finish()) {
      expect verdict(de.post("/entries", body)) == "201" and verdict(de.put(path, body)) == "204"
    }

    expect verdict(tax.put("/closed-periods/{last}", "")) == "204"
  })
}
