// What an accountant records. Each amount is for the whole quantity, and not for each unit.
import json { Json }
import time { Date }
import ./code { Code }
import ./layer { Money, Quantity }

// Fifteen digits is the most that every JSON reader keeps exactly.
pub type Amount = Money where 0 <= it <= 9_999_999_999_999.99

// Postgres has no year 0.
pub type Day = Date where it.year >= 1, "can't be in the year 0"

pub data Goods { item: Code, quantity: Quantity }
pub data Purchase { item: Code, quantity: Quantity, cost: Amount, added_cost: Amount = 0 }

// `added_cost` is what outsiders are paid to get the goods there, such as freight and duty.
pub data Shipment {
  to: Code,
  item: Code,
  quantity: Quantity,
  price: Amount,
  added_cost: Amount = 0,
}

// Uses up `parts` to make `quantity` of `item`. `added_cost` is labor and overhead.
pub data Assembly { item: Code, quantity: Quantity, parts: Parts, added_cost: Amount = 0 }
pub type Parts = List<Goods> where not it.is_empty(), "can't be empty"

// `shipment` is the id of the internal sale. `to` and `item` have to agree with it, which catches a
// mistyped id.
pub data InternalReturn { shipment: Int, to: Code, item: Code, quantity: Quantity }

// `sale` is the id of the outside sale that a customer's goods come back from.
pub data OutsideReturn { sale: Int, item: Code, quantity: Quantity }

pub type Movement =
  | purchase(Purchase)
  | internal_sale(Shipment)
  | internal_return(InternalReturn)
  | assembly(Assembly)
  | outside_sale(Goods)
  | write_off(Goods)
  | outside_return(OutsideReturn)

pub Movement is Json {
  tag = :member("type")
  is_saved = true
}

// Its `type` in the API.
pub fn Movement.type_name(self) -> Text {
  match self {
    :purchase(_) => "purchase"
    :internal_sale(_) => "internal_sale"
    :internal_return(_) => "internal_return"
    :assembly(_) => "assembly"
    :outside_sale(_) => "outside_sale"
    :write_off(_) => "write_off"
    :outside_return(_) => "outside_return"
  }
}

// The company that the goods go to.
pub fn Movement.counterparty(self) -> Text? {
  match self {
    :internal_sale(shipment) => shipment.to
    :internal_return(returned) => returned.to
    :purchase(_) | :assembly(_) | :outside_sale(_) | :write_off(_) | :outside_return(_) => none
  }
}

// All of the money that it names.
pub fn Movement.amount(self) -> Money {
  match self {
    :purchase(purchase) => purchase.cost + purchase.added_cost
    :internal_sale(shipment) => shipment.price + shipment.added_cost
    :assembly(assembly) => assembly.added_cost
    :internal_return(_) | :outside_sale(_) | :write_off(_) | :outside_return(_) => 0
  }
}

// What it takes from the stock of the company that records it.
pub fn Movement.goods_out(self) -> List<Goods> {
  match self {
    :purchase(_) | :outside_return(_) => []
    :internal_sale(shipment) => [Goods { item: shipment.item, quantity: shipment.quantity }]
    :internal_return(returned) => [Goods { item: returned.item, quantity: returned.quantity }]
    :assembly(assembly) => assembly.parts
    :outside_sale(goods) | :write_off(goods) => [goods]
  }
}

// Entries take effect in order of date, and then of id.
pub data Entry { id: Int, date: Date, company: Text, movement: Movement }

// The units that these entries take from each stock.
pub fn units_out(entries: [Entry]) -> Map<Stock, Int> {
  var units = Map<Stock, Int>()
  for entry in entries {
    for goods in entry.movement.goods_out() {
      units.get_or_insert(Stock { company: entry.company, item: goods.item }, 0) += goods.quantity
    }
  }

  units
}

// What one company holds of one item.
pub data Stock { company: Text, item: Text }

// The stocks that it takes from or adds to.
pub fn Entry.stocks(self) -> Set<Stock> {
  claim every stock: Stock {
    result.has(stock) == (@units_given(stock) > 0 or @units_received(stock) > 0)
  }

  var stocks =
    Set.of(@movement.goods_out().map(goods => Stock { company: @company, item: goods.item }))
  match @movement {
    :purchase(purchase) => stocks.add(Stock { company: @company, item: purchase.item })
    :internal_sale(shipment) => stocks.add(Stock { company: shipment.to, item: shipment.item })
    :internal_return(returned) => stocks.add(Stock { company: returned.to, item: returned.item })
    :assembly(assembly) => stocks.add(Stock { company: @company, item: assembly.item })
    :outside_return(returned) => stocks.add(Stock { company: @company, item: returned.item })
    :outside_sale(_) | :write_off(_) => {}
  }

  stocks
}

// ## For claims
// These are written from the spec, and share nothing with the code that moves the goods.

pub spec fn Entry.receiver(self) -> Str? {
  match @movement {
    :purchase(_) | :assembly(_) | :outside_return(_) => @company
    :internal_sale(shipment) => shipment.to
    :internal_return(returned) => returned.to
    :outside_sale(_) | :write_off(_) => none
  }
}

pub spec fn Entry.units_received(self, stock: Stock) -> Int {
  if @receiver() != stock.company { return 0 }
  match @movement {
    :purchase(purchase) => if purchase.item == stock.item { purchase.quantity } else { 0 }
    :internal_sale(shipment) => if shipment.item == stock.item { shipment.quantity } else { 0 }
    :internal_return(returned) => if returned.item == stock.item { returned.quantity } else { 0 }
    :assembly(assembly) => if assembly.item == stock.item { assembly.quantity } else { 0 }
    :outside_return(returned) => if returned.item == stock.item { returned.quantity } else { 0 }
    :outside_sale(_) | :write_off(_) => 0
  }
}

pub spec fn Entry.units_given(self, stock: Stock) -> Int {
  if @company != stock.company { return 0 }
  match @movement {
    :purchase(_) | :outside_return(_) => 0
    :internal_sale(shipment) => if shipment.item == stock.item { shipment.quantity } else { 0 }
    :internal_return(returned) => if returned.item == stock.item { returned.quantity } else { 0 }
    :assembly(assembly) => units_of(stock.item, assembly.parts)
    :outside_sale(goods) | :write_off(goods) => if goods.item == stock.item {
      goods.quantity
    } else {
      0
    }
  }
}

pub spec fn units_of(item: Str, parts: [Goods]) -> Int {
  parts.sum(part => if part.item == item { part.quantity } else { 0 })
}
