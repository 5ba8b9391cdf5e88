import time { Date }
import ./code { Code }
import ./movement { Amount, Movement }

// Posts entries in the order that they come, all on one day.
type Journal { books: Books = Books(), last_id: Int = 0 }

fn Journal.post(edit self, company: Str, movement: Movement) -> Effect {
  @last_id += 1
  date = Date.of(2027, 1, 4) else panic("that's a date")
  @books.post(Entry { id: @last_id, date, company, movement })
}

fn Journal.buy(edit self, company: Str, item: Code, quantity: Quantity, cost: Amount) {
  _ = @post(company, :purchase(Purchase { item, quantity, cost }))
}

fn Journal.sell(edit self, company: Str, item: Code, quantity: Quantity) -> Text {
  describe(@post(company, :outside_sale(Goods { item, quantity })).goods_out)
}

fn Journal.held(self, company: Str, item: Str) -> List<Text> {
  shelf = @books.shelves.get(Stock { company, item }) else return []
  shelf.layers.map(layer => "{layer.quantity} for {describe(layer.value)}")
}

fn describe(value: Value) -> Text {
  markups = value.markups.map(markup => " + {markup.seller} {markup.amount}").join("")
  "{value.book_value} = {value.original_cost} + {value.added_cost}{markups}"
}

test "a purchase brings in a layer at its cost and added cost" {
  var journal = Journal {}
  _ = journal.post("DE", :purchase(Purchase { item: "BOLT", quantity: 4, cost: 40, added_cost: 2 }))
  expect journal.held("DE", "BOLT") == ["4 for 42.00 = 40.00 + 2.00"]
}

test "a sale and a write-off take the oldest goods" {
  var journal = Journal {}
  journal.buy("DE", "BOLT", 2, 20)
  journal.buy("DE", "BOLT", 3, 60)
  expect journal.sell("DE", "BOLT", 3) == "40.00 = 40.00 + 0.00"
  _ = journal.post("DE", :write_off(Goods { item: "BOLT", quantity: 1 }))
  expect journal.held("DE", "BOLT") == ["1 for 20.00 = 20.00 + 0.00"]
}

test "a company can't use another's stock, or another item" {
  var journal = Journal {}
  journal.buy("DE", "BOLT", 2, 20)
  expect journal.sell("FR", "BOLT", 1) fails NotEnough { available: 0, .. }
  expect journal.sell("DE", "NUT", 1) fails NotEnough { available: 0, .. }
  expect journal.sell("DE", "BOLT", 3) fails NotEnough { entry: 4, needed: 3, available: 2, .. }
}
