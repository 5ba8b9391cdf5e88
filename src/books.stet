// What each kind of entry does to the group's stock.
import ./layer { Arrival, Layer, Measure, Money, Origin, Quantity, Value, cents_in, units_in }
import ./movement { Assembly, Entry, Goods, Purchase, Shipment, Stock }
import ./shelf { Shelf }

// The shelves that some entries need, and not always all of the group's.
pub type Books { shelves: Map<Stock, Shelf> }

// What an entry did.
pub data Effect {
  goods_out: Value,          // The goods that it took from its company's stock.
  markup_booked: Money = 0,  // By the seller in an internal sale.
}

pub data NotEnough { entry: Int, item: Text, needed: Int, available: Int }

pub fn Books.new() -> Books { Books { shelves: Map() } }

// The total over all of the companies and items.
spec fn Books.cents(self, measure: Measure) -> Int {
  @shelves.values().sum(shelf => cents_in(shelf.layers, measure))
}

// If this fails, part of the entry may have been applied, so the books have to be thrown away.
pub fn Books.post(edit self, entry: Entry) -> Effect {
  claim every measure: Measure {
    if succeeds {
      @cents(measure) == old @cents(measure) + change(entry, result, measure)
    }
  }

  claim if succeeds and entry.movement is :internal_sale(shipment) {
    result.markup_booked == shipment.price - result.goods_out.book_value
  }

  match entry.movement {
    :purchase(purchase) => @buy(entry, purchase)
    :internal_sale(shipment) => @ship(entry, shipment)
    :assembly(assembly) => @assemble(entry, assembly)
    :outside_sale(goods) | :write_off(goods) => @dispose_of(entry, goods)
  }
}

// The rules: all that an entry may do to the group's totals.
spec fn change(entry: Entry, effect: Effect, measure: Measure) -> Int {
  match entry.movement {
    :purchase(purchase) => match measure {
      :original_cost => purchase.cost.units
      :added_cost => purchase.added_cost.units
      :book_value => purchase.cost.units + purchase.added_cost.units
      :markup_by(_) => 0
    }
    :internal_sale(shipment) => match measure {
      :original_cost => 0
      :added_cost => shipment.added_cost.units
      :book_value => effect.markup_booked.units + shipment.added_cost.units
      :markup_by(company) => if company == entry.company { effect.markup_booked.units } else { 0 }
    }
    :assembly(assembly) => match measure {
      :added_cost | :book_value => assembly.added_cost.units
      :original_cost | :markup_by(_) => 0
    }
    :outside_sale(_) | :write_off(_) => -effect.goods_out.cents(measure)
  }
}

fn Books.buy(edit self, entry: Entry, purchase: Purchase) -> Effect {
  value = Value(purchase.cost, purchase.added_cost)
  @put(entry.company, purchase.item, [new_layer(entry, 0, purchase.quantity, value)])
  Effect { goods_out: Value(0, 0) }
}

fn Books.ship(edit self, entry: Entry, shipment: Shipment) -> Effect {
  goods = @draw(entry, shipment.item, shipment.quantity)
  @put(shipment.to, shipment.item, resell(goods, entry, shipment))
  goods_out = layer.combine(goods)
  Effect { goods_out, markup_booked: shipment.price - goods_out.book_value }
}

// Each layer that the seller draws on stays a layer of its own at the buyer, with the same price
// for each unit.
fn resell(goods: [Layer], entry: Entry, shipment: Shipment) -> List<Layer> {
  proved require units_in(goods) == shipment.quantity
  claim units_in(result) == shipment.quantity
  claim every measure: Measure {
    is_resale(result, goods, measure, entry.company, shipment.price, shipment.added_cost)
  }

  // Rounding the running totals leaves no cent out.
  var received = List<Layer>(), units = 0, priced: Money = 0, added: Money = 0
  for part, sent in goods {
    invariant units == units_in(received) == units_in(goods[..part])
    invariant if units == shipment.quantity {
      priced == shipment.price and added == shipment.added_cost
    }

    invariant every measure: Measure {
      is_resale(received, goods[..part], measure, entry.company, priced, added)
    }

    units += sent.quantity
    price = layer.share(shipment.price, units, shipment.quantity) - priced
    added_cost = layer.share(shipment.added_cost, units, shipment.quantity) - added
    priced += price
    added += added_cost

    origin = Origin { shipment: entry.id, age: sent.age }
    value = sent.value.resold(entry.company, origin, price, added_cost)
    received.push(new_layer(entry, part, sent.quantity, value))
  }

  received
}

spec fn is_resale(
  received: [Layer],
  sent: [Layer],
  measure: Measure,
  seller: Str,
  price: Money,
  added_cost: Money,
) -> Bool {
  markup = price.units - cents_in(sent, :book_value)
  cents_in(received, measure)
    == cents_in(sent, measure) + match measure {
      :original_cost => 0
      :added_cost => added_cost.units
      :book_value => markup + added_cost.units
      :markup_by(company) => if company == seller { markup } else { 0 }
    }
}

// The product is one layer, which has all of its parts' costs and markups.
fn Books.assemble(edit self, entry: Entry, assembly: Assembly) -> Effect {
  var used = List<Layer>()
  for part in assembly.parts {
    invariant every measure: Measure {
      @cents(measure) + cents_in(used, measure) == old @cents(measure)
    }

    used.append(@draw(entry, part.item, part.quantity))
  }

  goods_out = layer.combine(used)
  var value = goods_out
  value.add_cost(assembly.added_cost)
  @put(entry.company, assembly.item, [new_layer(entry, 0, assembly.quantity, value)])
  Effect { goods_out }
}

fn Books.dispose_of(edit self, entry: Entry, goods: Goods) -> Effect {
  Effect { goods_out: layer.combine(@draw(entry, goods.item, goods.quantity)) }
}

fn new_layer(entry: Entry, part: Int, quantity: Quantity, take value: Value) -> Layer {
  arrival = Arrival { date: entry.date, entry: entry.id, part }
  Layer { arrival, age: arrival, quantity, value }
}

fn Books.put(edit self, company: Str, item: Str, layers: [Layer]) {
  claim every measure: Measure {
    @cents(measure) == old @cents(measure) + cents_in(layers, measure)
  }

  for new in layers {
    @shelves.get_or_insert(Stock { company, item }, Shelf()).put(new)
  }
}

// Takes goods from the stock of the entry's company.
fn Books.draw(edit self, entry: Entry, item: Str, quantity: Quantity) -> List<Layer> {
  claim if succeeds { units_in(result) == quantity }
  claim every measure: Measure {
    if succeeds {
      @cents(measure) == old @cents(measure) - cents_in(result, measure)
    }
  }

  edit shelf = @shelves.get_or_insert(Stock { company: entry.company, item }, Shelf())
  draw = shelf.draw(quantity) catch e {
    fail NotEnough { entry: entry.id, item, needed: quantity, available: e.available }
  }

  draw.taken
}
