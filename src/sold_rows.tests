import keys
import server/scenarios { kill, start }
import server/test_db
import ./helpers {
  add_company, buy, entry, internal_return, outcome, outside_return, post_entry, run_sql, sell,
  ship, with_server,
}

with scenarios
with Keys, keys.KeyChecks = helpers.test_keys()

fn sold_layers() -> List<Text> {
  rows = test_db.rows("""
    select concat(sale, ': ', quantity, ' for ', book_value) from sold_layer
    order by sale, arrival_part
    """)
  rows.map(row => row[0] else panic("concat is never null"))
}

test "an outside sale keeps the layers that it took, in order, until it's corrected or deleted" {
  with_server(() => {
    (de, fr) = (add_company("DE"), add_company("FR"))
    _ = buy(de, "01-04", 4, 400)
    _ = ship(de, "01-05", "FR", 2, 300)
    _ = ship(de, "01-06", "FR", 2, 360)
    _ = sell(fr, "01-20", 3)
    expect sold_layers() == ["4: 2 for 300.00", "4: 1 for 180.00"]

    expect outcome(post_entry(fr, entry("write_off", "01-19", 1))) == "201"
    expect sold_layers() == ["4: 1 for 150.00", "4: 2 for 360.00"]
    expect outcome(fr.delete("/entries/4")) == "204" and sold_layers().is_empty()
  })
}

// Takes the database back to before it had sold layers, and has the server migrate it again.
fn migrate_again() {
  kill()
  run_sql("drop table sold_layer")
  run_sql("delete from st_step where name = 'create_sold_layer'")
  start([])
}

fn all_rows() -> List<List<Text?>> {
  test_db.rows("select sold_layer::text from sold_layer order by 1")
}

// The sales take whole layers and parts of layers, with odd cents, and with up to two markups. Some
// of those layers were returned, and so share their age with another.
test "the migration gives earlier sales just the layers that posting them does" {
  with_server(() => {
    (de, fr, us) = (add_company("DE"), add_company("FR"), add_company("US"))
    for day in ["01-04", "01-05", "01-06"] {
      expect outcome(buy(de, day, 7, 10.01)) == "201" and outcome(buy(de, day, 7, 0.07)) == "201"
      first = ship(de, day, "FR", 12, 100.03).int_at("id")
      onward = helpers.shipment(day, "US", 8, 5).put("added_cost", 1)
      second = post_entry(fr, onward).int_at("id")
      expect outcome(post_entry(us, internal_return(day, "FR", second, 2))) == "201"
      expect outcome(post_entry(fr, internal_return(day, "DE", first, 1))) == "201"
      expect outcome(post_entry(us, entry("write_off", day, 1))) == "201"
      for (by, quantity) in [(de, 2), (fr, 4), (us, 1), (us, 3)] {
        expect outcome(sell(by, day, quantity)) == "201"
      }
    }

    expect outcome(helpers.admin().put("/closed-periods/2027-01-05", "")) == "204"
    posted = all_rows()
    expect posted.size >= 20
    migrate_again()
    expect all_rows() == posted
  })
}

// The older rows are made unreadable, so a return that loaded any of them would fail.
test "a return loads none of the sales before those that it needs" {
  with_server(() => {
    (de, fr) = (add_company("DE"), add_company("FR"))
    _ = buy(de, "01-04", 9, 900)
    shipment = ship(de, "01-05", "FR", 9, 1350).int_at("id")
    older = sell(fr, "01-06", 3).int_at("id")
    run_sql("update sold_layer set markups = markups #- array['list', '0', 'seller']")
    expect outcome(post_entry(fr, internal_return("01-07", "DE", shipment, 3))) == "201"

    recent = sell(fr, "01-08", 3).int_at("id")
    _ = buy(fr, "01-09", 9, 90)
    expect outcome(post_entry(fr, outside_return("01-10", recent, 2))) == "201"
    expect outcome(post_entry(fr, internal_return("01-11", "DE", shipment, 3))) == "201"
    expect post_entry(fr, outside_return("01-12", older, 1)).status() == 500
  })
}
