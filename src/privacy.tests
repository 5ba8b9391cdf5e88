// Each test plays one scene twice, with a different amount in one entry, and fails if another
// company's accountant is sent anything different, even in a refusal.
import keys
import server/scenarios { TestClient, anonymous }
import server/two_worlds
import ./helpers {
  add_company, assembly, buy, held, internal_return, outcome, outside_return, post_entry, sell,
  ship, with_server,
}

with scenarios
with Keys, keys.KeyChecks = helpers.test_keys()

// The goods have gone from DE to FR to US. Some go all the way back, in shares that have to be
// rounded, and then each company makes a correction and is refused.
fn pass_goods_on(de: TestClient, fr: TestClient, us: TestClient, first: Int, second: Int) {
  expect outcome(sell(us, "01-05", 1)) == "201"
  expect outcome(post_entry(us, internal_return("01-05", "FR", second, 2))) == "201"
  expect outcome(post_entry(fr, internal_return("01-05", "DE", first, 5))) == "201"
  expect outcome(post_entry(us, internal_return("01-05", "FR", second, 9))) == "not_returnable"
  expect outcome(fr.delete("/entries/{second}")) == "breaks_later_entry"

  for by in [de, fr, us] {
    path = "/entries/{by.post("/entries", rework(2)).int_at("id")}"
    expect outcome(by.put(path, rework(3))) == "204"
    expect outcome(sell(by, "01-06", 99)) == "not_enough_stock"
    expect outcome(sell(by, "01-06", 1)) == "201"
    expect not held(by, "01-05").is_empty()
  }
}

fn rework(quantity: Int) -> Text { assembly("01-06", "PUMP", [("PUMP", 1)], quantity).finish() }

test "a buyer can't tell what the seller paid, or whether it made a profit" {
  set_time_limit(10m)
  two_worlds.run(with_server, worlds => {
    (de, fr, us) = (add_company("DE"), add_company("FR"), add_company("US"))
    _ = worlds.secretly_either(
      owner: de,
      outsiders: [fr, us, anonymous()],
      () => buy(de, "01-05", 13, 100.01),
      () => buy(de, "01-05", 13, 7777.77),
    )
    first = ship(de, "01-05", "FR", 11, 1000).int_at("id")
    pass_goods_on(de, fr, us, first, ship(fr, "01-05", "US", 7, 900.01).int_at("id"))
  })
}

test "a company further down the chain can't tell an earlier price" {
  set_time_limit(10m)
  two_worlds.run(with_server, worlds => {
    (de, fr, us) = (add_company("DE"), add_company("FR"), add_company("US"))
    _ = buy(de, "01-05", 13, 100.01)
    first = worlds.secretly_either(
      owner: fr,
      outsiders: [us],
      () => ship(de, "01-05", "FR", 11, 1000),
      () => ship(de, "01-05", "FR", 11, 0.05),
    )
    pass_goods_on(de, fr, us, first.int_at("id"), ship(fr, "01-05", "US", 7, 900.01).int_at("id"))
  })
}

test "a seller that gets its goods back can't tell what they were sold on for" {
  set_time_limit(10m)
  two_worlds.run(with_server, worlds => {
    (de, fr, us) = (add_company("DE"), add_company("FR"), add_company("US"))
    _ = buy(de, "01-05", 13, 100.01)
    first = ship(de, "01-05", "FR", 11, 1000).int_at("id")
    second = worlds.secretly_either(
      owner: fr,
      outsiders: [de],
      () => ship(fr, "01-05", "US", 7, 900.01),
      () => ship(fr, "01-05", "US", 7, 0.05),
    )
    pass_goods_on(de, fr, us, first, second.int_at("id"))
  })
}

test "a buyer that takes back sold goods can't tell what the seller paid" {
  set_time_limit(10m)
  two_worlds.run(with_server, worlds => {
    (de, fr) = (add_company("DE"), add_company("FR"))
    _ = worlds.secretly_either(
      owner: de,
      outsiders: [fr],
      () => buy(de, "01-05", 13, 100.01),
      () => buy(de, "01-05", 13, 7777.77),
    )
    first = ship(de, "01-05", "FR", 7, 1000).int_at("id")
    _ = ship(de, "01-05", "FR", 6, 900.01)
    sale = sell(fr, "01-05", 9).int_at("id")
    path = "/entries/{post_entry(fr, outside_return("01-05", sale, 2)).int_at("id")}"
    expect outcome(fr.put(path, outside_return("01-05", sale, 3).finish())) == "204"
    expect outcome(post_entry(fr, internal_return("01-05", "DE", first, 8))) == "not_returnable"
    expect outcome(post_entry(fr, internal_return("01-05", "DE", first, 3))) == "201"
    expect outcome(post_entry(fr, outside_return("01-05", sale, 7))) == "not_returnable"
    expect outcome(post_entry(fr, outside_return("01-05", sale, 3))) == "201"
    expect not held(fr, "01-05").is_empty()
  })
}

test "a seller whose goods are exchanged can't tell what the buyer paid for the others" {
  set_time_limit(10m)
  two_worlds.run(with_server, worlds => {
    (de, fr) = (add_company("DE"), add_company("FR"))
    _ = buy(de, "01-05", 13, 100.01)
    first = ship(de, "01-05", "FR", 7, 1000).int_at("id")
    _ = worlds.secretly_either(
      owner: fr,
      outsiders: [de],
      () => buy(fr, "01-05", 11, 100.01),
      () => buy(fr, "01-05", 11, 7777.77),
    )
    expect outcome(sell(fr, "01-05", 5)) == "201"
    return_id = post_entry(fr, internal_return("01-05", "DE", first, 6)).int_at("id")
    expect de.get("/entries/{return_id}/effect").contains("goods_back")
    expect outcome(de.delete("/entries/{sell(de, "01-06", 9).int_at("id")}")) == "204"
  })
}

test "a company that's close to its quota can't tell what another has recorded" {
  set_time_limit(10m)
  two_worlds.run(with_server, worlds => {
    (de, fr) = (add_company("DE"), add_company("FR"))
    helpers.run_sql("insert into company_total values ('DE', 5e15 - 1000), ('FR', 5e15 - 1000)")
    _ = worlds.secretly_either(
      owner: de,
      outsiders: [fr],
      () => buy(de, "01-05", 1, 1),
      () => buy(de, "01-05", 1, 1000),
    )
    path = "/entries/{buy(fr, "01-05", 1, 900).int_at("id")}"
    _ = fr.put(path, helpers.purchase("01-05", 1, 1000).finish())
    _ = buy(fr, "01-05", 1, 0.01)
  })
}
