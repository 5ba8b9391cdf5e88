// An internal return sends a shipment's goods back to their seller, and reverses its markup. Any
// that have been sold to outsiders come back by an exchange, which is in exchanges.stet.
part of books

fn Books.internal_return(edit self, entry: Entry, returned: InternalReturn) -> Effect {
  proved require entry.movement == :internal_return(returned)
  claim if succeeds {
    moves_units(old self, self, entry) and moves_sold_units(old self, self, entry)
  }

  claim fails == (returnable_units(old self, entry, returned) < returned.quantity)
  claim if succeeds and returned.to != entry.company {
    is_returned(old self, self, entry, returned, result.markup_reversed)
  }

  Gathered { goods, goods_back, goods_exchanged } = @gather(entry, returned)
  Restored { layers, markup_reversed } = restore(goods, entry, returned)
  @put(returned.to, returned.item, layers)
  Effect { goods_out: layer.combine(goods), markup_reversed, goods_back, goods_exchanged }
}

// `goods` is all that goes back to the seller. The values are as in an Effect, and are only there
// after an exchange.
data Gathered { goods: List<Layer>, goods_back: Value? = none, goods_exchanged: Value? = none }

// Takes a return's goods from stock, and any more by an exchange.
fn Books.gather(edit self, entry: Entry, returned: InternalReturn) -> Gathered {
  spec own = Stock { company: entry.company, item: returned.item }
  spec returnable = Trace.returnable_units(returned.shipment, returned.to)
  spec from_stock = min(returned.quantity, (old @traced(own, returnable)))
  claim fails == (returnable_units(old self, entry, returned) < returned.quantity)
  claim if succeeds {
    units_in(result.goods) == returned.quantity
      and every held in result.goods { held.value.came_by(returned.shipment, returned.to) }
  }

  claim if succeeds {
    (result.goods_back is none) == (from_stock == returned.quantity)
      and (result.goods_exchanged is none) == (from_stock == returned.quantity)
      and (from_stock < returned.quantity or @sold(own) == old @sold(own))
  }

  claim every measure: Measure {
    if succeeds {
      net = (result.goods_back?.cents(measure) else 0)
        - (result.goods_exchanged?.cents(measure) else 0)
      @cents(measure) == old @cents(measure) - cents_in(result.goods, measure) + net
        and @cents_outside(measure) == old @cents_outside(measure) - net
        and every holder: Text {
          @cents_at(holder, measure)
            == old @cents_at(holder, measure)
              - if holder == entry.company { cents_in(result.goods, measure) - net } else { 0 }
        }
    }
  }

  claim every other: Stock {
    if other != own {
      @layers(other) == old @layers(other) and @sold(other) == old @sold(other)
    }
  }

  claim if succeeds { @units(own) == old @units(own) - returned.quantity }
  claim if succeeds {
    @traced(own, returnable) == old @traced(own, returnable) - from_stock
  }

  claim every id: Int {
    if succeeds {
      units_of_sale(@sold(own), id) == units_of_sale(old @sold(own), id)
    }
  }

  claim every trace: Trace {
    if succeeds {
      @traced(own, trace) + traced_sold(@sold(own), trace) + traced_in(result.goods, trace)
        == old @traced(own, trace) + traced_sold(old @sold(own), trace)
    }
  }

  (item, quantity) = (returned.item, returned.quantity)
  stock = Stock { company: entry.company, item }
  source = Source.shipment(returned.shipment, returned.to)
  in_stock = @available(stock, source)
  prove in_stock == @traced(own, returnable) and in_stock <= @units(own)
  prove traced_sold(@sold(own), returnable) >= 0
  if in_stock >= quantity {
    return Gathered { goods: @draw(entry, item, quantity, source) }
  }

  wanted = Wanted.shipment(returned.shipment, returned.to)
  available = min(in_stock + @still_sold(stock, wanted), @available(stock, :any_layer))
  prove available == returnable_units(self, entry, returned)
  if available < quantity {
    fail NotEnough { entry: entry.id, needed: quantity, available }
  }

  goods = if in_stock > 0 { @draw(entry, item, in_stock, source) } else { List<Layer>() }
  prove traced_in(goods, returnable) == in_stock
  prove @traced(own, returnable) == 0
  Exchange { back, exchanged } = @exchange(entry, item, quantity - in_stock, wanted)
  prove traced_in(exchanged, returnable) >= 0 and @traced(own, returnable) >= 0
  (goods_back, goods_exchanged) = (layer.combine(back), layer.combine(exchanged))
  Gathered { goods: goods + back, goods_back, goods_exchanged }
}

fn Books.still_sold(self, stock: Stock, wanted: Wanted) -> Int {
  claim result == units_wanted(@sold(stock), wanted)

  goods = @sales.get(stock) else return 0
  sold.available(goods, wanted)
}

// The goods as the seller gets them back, and the markup that has come off them.
data Restored { layers: List<Layer>, markup_reversed: Money }

fn restore(goods: [Layer], entry: Entry, returned: InternalReturn) -> Restored {
  proved require every held in goods { held.value.came_by(returned.shipment, returned.to) }
  claim result.layers.size == goods.size
  claim every at, held in goods { is_restored(result.layers[at], held, returned.shipment) }
  claim every measure: Measure {
    is_reversal(result.layers, goods, measure, returned.to, result.markup_reversed)
  }

  claim is_traced_reversal(result.layers, goods, returned, result.markup_reversed)

  var restored = List<Layer>(), reversed: Money = 0
  for part, held in goods {
    invariant restored.size == part
    invariant every measure: Measure {
      is_reversal(restored, goods[..part], measure, returned.to, reversed)
    }

    invariant is_traced_reversal(restored, goods[..part], returned, reversed)

    var value = held.value
    markup = value.reverse_markup()
    origin = markup.origin else never
    restored.push(Layer { ..new_layer(entry, part, held.quantity, value), age: origin.age })
    reversed += markup.amount
  }

  Restored { layers: restored, markup_reversed: reversed }
}

// ## For claims

spec fn returnable_units(books: Books, entry: Entry, returned: InternalReturn) -> Int {
  stock = Stock { company: entry.company, item: returned.item }
  trace = Trace.returnable_units(returned.shipment, returned.to)
  min(books.traced(stock, trace) + traced_sold(books.sold(stock), trace), books.units(stock))
}

spec fn needs_exchange(books: Books, entry: Entry) -> Bool {
  :internal_return(returned) = entry.movement else return false
  stock = Stock { company: entry.company, item: returned.item }
  books.traced(stock, :returnable_units(returned.shipment, returned.to)) < returned.quantity
}

// The units that leave are that shipment's, and `reversed` is all of its markup on them. It's gone
// from the two companies' stock and the buyer's sales, and every other shipment's markup is still
// there. Those in stock go first, and the sales only change if there are too few of them.
spec fn is_returned(
  before: Books,
  after: Books,
  entry: Entry,
  returned: InternalReturn,
  reversed: Money,
) -> Bool {
  (seller, buyer, item) = (returned.to, entry.company, returned.item)
  units = Trace.returnable_units(returned.shipment, seller)
  markup = Trace.returnable_markup(returned.shipment, seller)
  stock = Stock { company: buyer, item }
  from_stock = min(returned.quantity, before.traced(stock, units))
  gain(before, after, buyer, item, units) == -from_stock
    and gain_outside(before, after, buyer, item, units) == from_stock - returned.quantity
    and (from_stock < returned.quantity or after.sold(stock) == before.sold(stock))
    and gain(before, after, buyer, item, markup) + gain_outside(before, after, buyer, item, markup)
      == -reversed.units
    and every id: Int {
      gain(before, after, seller, item, :markup_on(id))
          + gain(before, after, buyer, item, :markup_on(id))
          + gain_outside(before, after, buyer, item, :markup_on(id))
        == if id == returned.shipment { -reversed.units } else { 0 }
    }
}

// The goods have lost that shipment's markup and nothing else, and have their old age back.
spec fn is_restored(restored: Layer, held: Layer, shipment: Int) -> Bool {
  latest = held.value.markups.last() else return false
  origin = latest.origin else return false
  origin.shipment == shipment
    and restored.value.markups + [latest] == held.value.markups
    and restored.value.original_cost == held.value.original_cost
    and restored.value.added_cost == held.value.added_cost
    and restored.quantity == held.quantity
    and restored.age == origin.age
}

spec fn is_reversal(
  restored: [Layer],
  held: [Layer],
  measure: Measure,
  seller: Str,
  reversed: Money,
) -> Bool {
  cents_in(restored, measure)
    == cents_in(held, measure) - match measure {
      :original_cost | :added_cost => 0
      :book_value => reversed.units
      :markup_by(company) => if company == seller { reversed.units } else { 0 }
    }
}

spec fn is_traced_reversal(
  restored: [Layer],
  held: [Layer],
  returned: InternalReturn,
  reversed: Money,
) -> Bool {
  traced_in(held, :returnable_units(returned.shipment, returned.to)) == units_in(held)
    and traced_in(held, :returnable_markup(returned.shipment, returned.to)) == reversed.units
    and every id: Int {
      traced_in(restored, :markup_on(id))
        == traced_in(held, :markup_on(id))
          - if id == returned.shipment { reversed.units } else { 0 }
    }
}
