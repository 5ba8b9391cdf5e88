// What each kind of entry does to the group's stock.
import ./layer { Arrival, Layer, Measure, Quantity, Value, cents_in }
import ./movement { Entry, Goods, Purchase, Stock }
import ./shelf { Shelf }

// The shelves that some entries need, and not always all of the group's.
pub type Books { shelves: Map<Stock, Shelf> }

// What an entry did.
pub data Effect {
  goods_out: Value,  // The goods that it took from its company's stock.
}

pub data NotEnough { entry: Int, item: Text, needed: Int, available: Int }

pub fn Books.new() -> Books { Books { shelves: Map() } }

// The total over all of the companies and items.
spec fn Books.cents(self, measure: Measure) -> Int {
  @shelves.values().sum(shelf => cents_in(shelf.layers, measure))
}

// If this fails, part of the entry may have been applied, so the books have to be thrown away.
pub fn Books.post(edit self, entry: Entry) -> Effect {
  claim every measure: Measure {
    if succeeds {
      @cents(measure) == old @cents(measure) + change(entry, result, measure)
    }
  }

  match entry.movement {
    :purchase(purchase) => @buy(entry, purchase)
    :outside_sale(goods) | :write_off(goods) => @dispose_of(entry, goods)
  }
}

// The rules: all that an entry may do to the group's totals.
spec fn change(entry: Entry, effect: Effect, measure: Measure) -> Int {
  match entry.movement {
    :purchase(purchase) => match measure {
      :original_cost => purchase.cost.units
      :added_cost => purchase.added_cost.units
      :book_value => purchase.cost.units + purchase.added_cost.units
      :markup_by(_) => 0
    }
    :outside_sale(_) | :write_off(_) => -effect.goods_out.cents(measure)
  }
}

fn Books.buy(edit self, entry: Entry, purchase: Purchase) -> Effect {
  value = Value(purchase.cost, purchase.added_cost)
  @put(entry.company, purchase.item, new_layer(entry, 0, purchase.quantity, value))
  Effect { goods_out: Value(0, 0) }
}

fn Books.dispose_of(edit self, entry: Entry, goods: Goods) -> Effect {
  Effect { goods_out: layer.combine(@draw(entry, goods.item, goods.quantity)) }
}

fn new_layer(entry: Entry, part: Int, quantity: Quantity, take value: Value) -> Layer {
  arrival = Arrival { date: entry.date, entry: entry.id, part }
  Layer { arrival, age: arrival, quantity, value }
}

fn Books.put(edit self, company: Str, item: Str, take new: Layer) {
  claim every measure: Measure {
    @cents(measure) == old @cents(measure) + new.value.cents(measure)
  }

  @shelves.get_or_insert(Stock { company, item }, Shelf()).put(new)
}

// Takes goods from the stock of the entry's company.
fn Books.draw(edit self, entry: Entry, item: Str, quantity: Quantity) -> List<Layer> {
  claim if succeeds { layer.units_in(result) == quantity }
  claim every measure: Measure {
    if succeeds {
      @cents(measure) == old @cents(measure) - cents_in(result, measure)
    }
  }

  edit shelf = @shelves.get_or_insert(Stock { company: entry.company, item }, Shelf())
  draw = shelf.draw(quantity) catch e {
    fail NotEnough { entry: entry.id, item, needed: quantity, available: e.available }
  }

  draw.taken
}
