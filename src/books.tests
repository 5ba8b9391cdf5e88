import time { Date }
import ./code { Code }
import ./movement { Amount, Movement }

// Posts entries in the order that they come, all on one day.
type Journal { books: Books = Books(), last_id: Int = 0 }

fn Journal.post(edit self, company: Str, movement: Movement) -> Effect {
  @last_id += 1
  date = Date.of(2027, 1, 4) else panic("that's a date")
  @books.post(Entry { id: @last_id, date, company, movement })
}

fn Journal.buy(edit self, company: Str, item: Code, quantity: Quantity, cost: Amount) {
  _ = @post(company, :purchase(Purchase { item, quantity, cost }))
}

// Returns the shipment's id.
fn Journal.ship(
  edit self,
  from: Str,
  to: Code,
  item: Code,
  quantity: Quantity,
  price: Amount,
) -> Int {
  _ = @post(from, :internal_sale(Shipment { to, item, quantity, price }))
  @last_id
}

// Returns the markup that was reversed.
fn Journal.internal_return(
  edit self,
  from: Str,
  to: Code,
  shipment: Int,
  quantity: Quantity,
) -> Money {
  @post(from, :internal_return(InternalReturn {
    shipment,
    to,
    item: "PUMP",
    quantity,
  })).markup_reversed
}

fn Journal.sell(edit self, company: Str, item: Code, quantity: Quantity) -> Text {
  describe(@post(company, :outside_sale(Goods { item, quantity })).goods_out)
}

fn Journal.held(self, company: Str, item: Str) -> List<Text> {
  shelf = @books.shelves.get(Stock { company, item }) else return []
  shelf.layers.map(layer => "{layer.quantity} for {describe(layer.value)}")
}

fn describe(value: Value) -> Text {
  markups = value.markups.map(markup => " + {markup.seller} {markup.amount}").join("")
  "{value.book_value} = {value.original_cost} + {value.added_cost}{markups}"
}

test "a purchase brings in a layer at its cost and added cost" {
  var journal = Journal {}
  _ = journal.post("DE", :purchase(Purchase { item: "BOLT", quantity: 4, cost: 40, added_cost: 2 }))
  expect journal.held("DE", "BOLT") == ["4 for 42.00 = 40.00 + 2.00"]
}

test "a sale and a write-off take the oldest goods" {
  var journal = Journal {}
  journal.buy("DE", "BOLT", 2, 20)
  journal.buy("DE", "BOLT", 3, 60)
  expect journal.sell("DE", "BOLT", 3) == "40.00 = 40.00 + 0.00"
  _ = journal.post("DE", :write_off(Goods { item: "BOLT", quantity: 1 }))
  expect journal.held("DE", "BOLT") == ["1 for 20.00 = 20.00 + 0.00"]
}

test "a company can't use another's stock, or another item" {
  var journal = Journal {}
  journal.buy("DE", "BOLT", 2, 20)
  expect journal.sell("FR", "BOLT", 1) fails NotEnough { available: 0, .. }
  expect journal.sell("DE", "NUT", 1) fails NotEnough { available: 0, .. }
  expect journal.sell("DE", "BOLT", 3) fails NotEnough { entry: 4, needed: 3, available: 2, .. }
}

test "each company's markup is carried down a chain, until an outsider buys the goods" {
  var journal = Journal {}
  journal.buy("DE", "PUMP", 10, 1000)
  _ = journal.ship("DE", "FR", "PUMP", 10, 1500)
  onward = Shipment { to: "US", item: "PUMP", quantity: 4, price: 800, added_cost: 20 }
  expect journal.post("FR", :internal_sale(onward)).markup_booked == 200

  expect journal.sell("US", "PUMP", 1) == "205.00 = 100.00 + 5.00 + DE 50.00 + FR 50.00"
  expect journal.held("US", "PUMP") == ["3 for 615.00 = 300.00 + 15.00 + DE 150.00 + FR 150.00"]
  expect journal.held("FR", "PUMP") == ["6 for 900.00 = 600.00 + 0.00 + DE 300.00"]
}

test "a shipment's price is shared by its units, and a loss is a negative markup" {
  var journal = Journal {}
  for cost in [10, 30, 50] { journal.buy("DE", "PUMP", 1, Money(cost)) }
  _ = journal.ship("DE", "FR", "PUMP", 3, 100)
  expect journal.held("FR", "PUMP") == [
    "1 for 33.33 = 10.00 + 0.00 + DE 23.33",
    "1 for 33.34 = 30.00 + 0.00 + DE 3.34",
    "1 for 33.33 = 50.00 + 0.00 + DE -16.67",
  ]
}

test "shipped goods queue behind the buyer's own, however old they were" {
  var journal = Journal {}
  journal.buy("DE", "PUMP", 1, 10)
  journal.buy("FR", "PUMP", 1, 12)
  _ = journal.ship("DE", "FR", "PUMP", 1, 15)
  expect journal.sell("FR", "PUMP", 1) == "12.00 = 12.00 + 0.00"
}

test "an assembly keeps the markup in its parts, in each company's name" {
  var journal = Journal {}
  journal.buy("DE", "MOTOR", 4, 400)
  journal.buy("FR", "CASE", 2, 20)
  for price in [120, 150] { _ = journal.ship("DE", "US", "MOTOR", 1, Money(price)) }
  _ = journal.ship("FR", "US", "CASE", 2, 26)

  parts: List<Goods> = [Goods { item: "MOTOR", quantity: 2 }, Goods { item: "CASE", quantity: 2 }]
  _ = journal.post("US", :assembly(Assembly { item: "PUMP", quantity: 2, parts, added_cost: 30 }))
  expect journal.held("US", "MOTOR").is_empty() and journal.held("US", "CASE").is_empty()
  expect journal.held("US", "PUMP") == ["2 for 326.00 = 220.00 + 30.00 + DE 70.00 + FR 6.00"]
  expect journal.sell("US", "PUMP", 1) == "163.00 = 110.00 + 15.00 + DE 35.00 + FR 3.00"
}

test "an assembly can't use what it makes" {
  var journal = Journal {}
  journal.buy("DE", "PUMP", 1, 100)
  rework = Assembly { item: "PUMP", quantity: 2, parts: [Goods { item: "PUMP", quantity: 2 }] }
  expect journal.post("DE", :assembly(rework)) fails NotEnough { available: 1, .. }
}

test "a return reverses its own shipment's markup, and not the oldest" {
  var journal = Journal {}
  journal.buy("DE", "PUMP", 4, 400)
  _ = journal.ship("DE", "FR", "PUMP", 2, 220)
  dearer = journal.ship("DE", "FR", "PUMP", 2, 300)
  expect journal.internal_return("FR", "DE", dearer, 1) == 50
  expect journal.held("DE", "PUMP") == ["1 for 100.00 = 100.00 + 0.00"]
  expect journal.held("FR", "PUMP")
    == ["2 for 220.00 = 200.00 + 0.00 + DE 20.00", "1 for 150.00 = 100.00 + 0.00 + DE 50.00"]
}

test "returns can go back up a chain, a step at a time, and the freight stays" {
  var journal = Journal {}
  journal.buy("DE", "PUMP", 1, 100)
  first = journal.ship("DE", "FR", "PUMP", 1, 150)
  onward = Shipment { to: "US", item: "PUMP", quantity: 1, price: 180, added_cost: 5 }
  _ = journal.post("FR", :internal_sale(onward))
  second = journal.last_id

  expect journal.internal_return("US", "DE", first, 1) fails NotEnough { available: 0, .. }
  expect journal.internal_return("US", "DE", second, 1) fails NotEnough { available: 0, .. }
  expect journal.internal_return("US", "FR", second, 1) == 30
  expect journal.internal_return("FR", "DE", first, 1) == 50
  expect journal.held("DE", "PUMP") == ["1 for 105.00 = 100.00 + 5.00"]
}

test "returned goods get their old place in the queue" {
  var journal = Journal {}
  journal.buy("DE", "PUMP", 1, 100)
  shipment = journal.ship("DE", "FR", "PUMP", 1, 150)
  journal.buy("DE", "PUMP", 1, 120)
  _ = journal.internal_return("FR", "DE", shipment, 1)
  expect journal.sell("DE", "PUMP", 1) == "100.00 = 100.00 + 0.00"
}

test "goods that have been written off or assembled can't be returned, but sold ones can" {
  var journal = Journal {}
  journal.buy("DE", "PUMP", 4, 400)
  shipment = journal.ship("DE", "FR", "PUMP", 4, 600)
  journal.buy("FR", "PUMP", 4, 40)
  _ = journal.post("FR", :write_off(Goods { item: "PUMP", quantity: 1 }))
  _ = journal.sell("FR", "PUMP", 1)
  rework = Assembly { item: "PUMP", quantity: 1, parts: [Goods { item: "PUMP", quantity: 1 }] }
  _ = journal.post("FR", :assembly(rework))
  expect journal.internal_return("FR", "DE", shipment, 3) fails NotEnough { available: 2, .. }
  expect journal.internal_return("FR", "DE", shipment, 2) == 100
}

type Few = Int where 1 <= it <= 7

test "returning a shipment in pieces reverses all of its markup, to the cent" (
  costs: [Amount; 2],
  price: Amount,
  pieces: [Few; 3],
) {
  var journal = Journal {}
  quantity = pieces.sum()
  journal.buy("DE", "PUMP", 1, costs[0])
  journal.buy("DE", "PUMP", quantity - 1, costs[1])
  shipment = journal.ship("DE", "FR", "PUMP", quantity, price)

  var reversed: Money = 0
  for piece in pieces {
    reversed += journal.internal_return("FR", "DE", shipment, piece)
  }

  cost = costs[0] + costs[1]
  expect reversed == price - cost
  expect journal.sell("DE", "PUMP", quantity) == "{cost} = {cost} + 0.00"
}

type Odd = Money where 0 <= it <= 0.11

type Step =
  | buy(Few, Odd)
  | ship(Few, Odd, Odd)
  | internal_return(Few, Few)
  | assemble(Few, Few)
  | sell(Few)
  | outside_return(Few, Few)

// A few cents over a few units is where rounding matters most.
test "no layer is ever worth less than nothing" (steps: List<(Bool, Step)>) {
  var journal = Journal {}
  journal.buy("DE", "PUMP", 29, 0.17)
  _ = journal.ship("DE", "FR", "PUMP", 17, 0.03)
  for (is_de, step) in steps {
    (company, to) = if is_de { ("DE", "FR") } else { ("FR", "DE") }
    movement: Movement = match step {
      :buy(quantity, cost) => :purchase(Purchase { item: "PUMP", quantity, cost })
      :ship(quantity, price, added_cost) =>
        :internal_sale(Shipment { to, item: "PUMP", quantity, price, added_cost })
      :internal_return(quantity, id) =>
        :internal_return(InternalReturn { shipment: id, to, item: "PUMP", quantity })
      :assemble(quantity, used) => :assembly(Assembly {
        item: "PUMP",
        quantity,
        parts: [Goods { item: "PUMP", quantity: used }],
      })
      :sell(quantity) => :outside_sale(Goods { item: "PUMP", quantity })
      :outside_return(quantity, sale) =>
        :outside_return(OutsideReturn { sale, item: "PUMP", quantity })
    }

    _ = journal.post(company, movement) catch NotEnough(_) { continue }
    for _, shelf in journal.books.shelves {
      for held in shelf.layers {
        expect held.value.book_value >= 0
          and held.value.original_cost >= 0
          and held.value.added_cost >= 0
      }
    }
  }
}
