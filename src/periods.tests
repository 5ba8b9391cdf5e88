import keys
import sql
import tasks
import server/scenarios
import ./helpers {
  add_company, add_tax_team, buy, outcome, profit, purchase, run_sql, sell, ship, with_server,
}

with scenarios
with Keys, keys.KeyChecks = helpers.test_keys()

test "nothing can be put into a closed period, changed in it or moved out of it" {
  with_server(() => {
    (de, fr, tax) = (add_company("DE"), add_company("FR"), add_tax_team())
    _ = buy(de, "01-04", 2, 200)
    _ = ship(de, "01-05", "FR", 1, 150)
    _ = buy(de, "02-01", 1, 90)
    expect outcome(tax.put("/closed-periods/2027-01-31", "")) == "204"

    expect outcome(sell(fr, "01-31", 1)) == "period_closed"
    expect outcome(de.put("/entries/1", purchase("01-04", 2, 220).finish())) == "period_closed"
    expect outcome(de.put("/entries/2", purchase("02-04", 2, 220).finish())) == "period_closed"
    expect outcome(de.put("/entries/3", purchase("01-02", 1, 90).finish())) == "period_closed"
    expect outcome(de.delete("/entries/2")) == "period_closed"
    expect outcome(sell(fr, "02-01", 1)) == "201"

    expect profit(tax, "01-31") == ["DE in FR: 50.00"]
    expect tax.get("/profit-in-stock?period_end=2027-01-31").json_at("is_closed") == "true"
    expect tax.get("/profit-in-stock?period_end=2027-02-01").json_at("is_closed") == "false"
  })
}

test "the tax team alone closes periods, and reopens them from the latest back" {
  with_server(() => {
    (de, tax) = (add_company("DE"), add_tax_team())
    expect de.put("/closed-periods/2027-01-31", "").status() == 403
    for day in ["01-31", "02-28"] { _ = tax.put("/closed-periods/2027-{day}", "") }
    expect de.get("/closed-periods").text_at("items.0.period_end") == "2027-02-28"

    expect de.delete("/closed-periods/2027-02-28").status() == 403
    expect outcome(tax.delete("/closed-periods/2027-01-31")) == "period_closed"
    expect outcome(tax.delete("/closed-periods/2027-02-27")) == "404"
    expect outcome(tax.delete("/closed-periods/2027-02-28")) == "204"
    expect outcome(buy(de, "02-01", 1, 1)) == "201"
      and outcome(buy(de, "01-31", 1, 1)) == "period_closed"
  })
}

type LayerChange {}

fn expect_broken(rule: Str, statement: sql.Statement) {
  run_sql(statement) catch e {
    expect e.detail().contains(rule)
    return
  }

  panic("the database took that write")
}

test "the database refuses a change to a closed period, whoever sends it" {
  with_server(() => {
    (de, fr, tax) = (add_company("DE"), add_company("FR"), add_tax_team())
    _ = buy(de, "01-04", 2, 200)
    _ = ship(de, "01-31", "FR", 2, 300)
    _ = sell(fr, "02-01", 1)
    expect outcome(tax.put("/closed-periods/2027-01-31", "")) == "204"

    // FR's layer from entry 2 was in stock at the close, and the one from entry 3 wasn't.
    expect_broken(
      "new_entry_is_open",
      """
        insert into entry (company, date, reference, movement)
        select company, date, reference, movement from entry where id = 2
        """,
    )
    expect_broken("changed_entry_is_open", "update entry set reference = 'tidied' where id = 2")
    expect_broken("changed_entry_is_open", "update entry set date = '2027-02-01' where id = 2")
    expect_broken("changed_entry_is_open", "update entry set date = '2027-01-31' where id = 3")
    expect_broken("deleted_entry_is_open", "delete from entry where id = 2")
    expect_broken(
      "new_layer_is_open",
      """
        insert into layer
        select company, item, arrival_date, arrival_entry, 9, age_date, age_entry, age_part, quantity,
          original_cost, added_cost, markups, book_value, from_date, from_entry
        from layer where from_entry = 2
        """,
    )
    expect_broken("deleted_layer_is_open", "delete from layer where from_entry = 2")

    changes: List<sql.Fragment<LayerChange>> = [
      "company = 'DE' where from_entry = 2",
      "markups = replace(markups::text, 'DE', 'FR')::jsonb where from_entry = 2",
      "from_date = '2027-02-01' where from_entry = 2",
      "from_date = '2027-01-31' where from_entry = 3",
      "until_date = '2027-01-31' where from_entry = 2",
      "until_date = null, until_entry = null where from_entry = 1",
    ]
    for change in changes {
      expect_broken("changed_layer_is_open", "update layer set {change}")
    }

    expect profit(tax, "01-31") == ["DE in FR: 100.00"]

    // The closed layer can still be put back and used up on another open day.
    expect outcome(fr.delete("/entries/3")) == "204" and outcome(sell(fr, "02-02", 2)) == "201"
    expect profit(tax, "01-31") == ["DE in FR: 100.00"] and profit(tax, "02-02").is_empty()
  })
}

test "an entry that races a closing is either in the closed report or refused" {
  with_server(() => {
    (de, fr, tax) = (add_company("DE"), add_company("FR"), add_tax_team())
    _ = buy(de, "01-04", 1, 100)
    _ = ship(de, "01-05", "FR", 1, 150)

    results = simulate(only: [], () => tasks.map_index(2, at => {
      if at == 0 { return [outcome(sell(fr, "01-06", 1))] }
      expect outcome(tax.put("/closed-periods/2027-01-31", "")) == "204"
      profit(tax, "01-31")
    }))

    expect results == [["201"], []] or results == [["period_closed"], ["DE in FR: 50.00"]]
    expect profit(tax, "01-31") == results[1]
  })
}

type Write = record | correct | delete

// A write takes about 100 ms of simulated time. Each round closes a new day 3 ms later than the
// last did, from before the write begins until after it has ended.
test "wherever a closing falls in a write, the write is in the closed report or is refused" {
  set_time_limit(5m)
  write = each(Write.all)
  with_server(() => {
    (de, _, tax) = (add_company("DE"), add_company("FR"), add_tax_team())
    _ = buy(de, "01-01", 200, 20_000)

    var total = 0, were_refused = List<Bool>()
    for round in 0..60 {
      day = "0{1 + round / 28}-{(1 + round % 28).zero_pad(2)}"
      path = "/entries/{ship(de, day, "FR", 1, 150).int_at("id")}"
      results = tasks.map_index(2, at => {
        _ = tasks.sleep(if at == 0 { 40ms } else { 3ms * round })
        if at == 0 {
          return [
            outcome(match write {
              :record => ship(de, day, "FR", 1, 130)
              :correct => de.put(path, helpers.shipment(day, "FR", 1, 160).finish())
              :delete => de.delete(path)
            }),
          ]
        }

        expect outcome(tax.put("/closed-periods/2027-{day}", "")) == "204"
        profit(tax, day)
      })

      (success, gain) = match write {
        :record => ("201", 30)
        :correct => ("204", 10)
        :delete => ("204", -50)
      }

      is_refused = results[0] == ["period_closed"]
      expect is_refused or results[0] == [success]
      total += if is_refused { 50 } else { 50 + gain }
      expect results[1] == ["DE in FR: {total}.00"] and profit(tax, day) == results[1]
      were_refused.push(is_refused)
    }

    expect were_refused.first() == true and were_refused.last() == false
  })
}
