// An internal return sends a shipment's goods back to their seller, and reverses its markup. Any
// that have been sold to outsiders come back by an exchange, which is in exchanges.stet.
part of books

fn Books.take_back(edit self, entry: Entry, sent_back: Return) -> Effect {
  proved require entry.movement == :internal_return(sent_back)
  claim if succeeds {
    moves_units(old self, self, entry) and moves_sold_units(old self, self, entry)
  }

  claim fails == (returnable_units(old self, entry, sent_back) < sent_back.quantity)
  claim if succeeds and sent_back.to != entry.company {
    is_returned(old self, self, entry, sent_back, result.markup_reversed)
  }

  (goods, goods_back, goods_exchanged) = @gather(entry, sent_back)
  (restored, markup_reversed) = restore(goods, entry, sent_back)
  @put(sent_back.to, sent_back.item, restored)
  Effect { goods_out: layer.combine(goods), markup_reversed, goods_back, goods_exchanged }
}

// Takes a return's goods from stock, and any more by an exchange. It returns them all, and for an
// exchange, the value of those that came out of sales and of what went instead.
fn Books.gather(edit self, entry: Entry, sent_back: Return) -> (List<Layer>, Value?, Value?) {
  spec own = Stock { company: entry.company, item: sent_back.item }
  spec returnable = Trace.returnable_units(sent_back.shipment, sent_back.to)
  spec from_stock = min(sent_back.quantity, (old @traced(own, returnable)))
  claim fails == (returnable_units(old self, entry, sent_back) < sent_back.quantity)
  claim if succeeds {
    units_in(result.0) == sent_back.quantity
      and every held in result.0 { held.value.came_by(sent_back.shipment, sent_back.to) }
  }

  claim if succeeds {
    (result.1 is none) == (from_stock == sent_back.quantity)
      and (result.2 is none) == (from_stock == sent_back.quantity)
      and (from_stock < sent_back.quantity or @sold(own) == old @sold(own))
  }

  claim every measure: Measure {
    if succeeds {
      net = (result.1?.cents(measure) else 0) - (result.2?.cents(measure) else 0)
      @cents(measure) == old @cents(measure) - cents_in(result.0, measure) + net
        and @cents_outside(measure) == old @cents_outside(measure) - net
        and every holder: Text {
          @cents_at(holder, measure)
            == old @cents_at(holder, measure)
              - if holder == entry.company { cents_in(result.0, measure) - net } else { 0 }
        }
    }
  }

  claim every other: Stock {
    if other != own {
      @layers(other) == old @layers(other) and @sold(other) == old @sold(other)
    }
  }

  claim if succeeds { @units(own) == old @units(own) - sent_back.quantity }
  claim if succeeds {
    @traced(own, returnable) == old @traced(own, returnable) - from_stock
  }

  claim every id: Int {
    if succeeds {
      units_of_sale(@sold(own), id) == units_of_sale(old @sold(own), id)
    }
  }

  claim every trace: Trace {
    if succeeds {
      @traced(own, trace) + traced_sold(@sold(own), trace) + traced_in(result.0, trace)
        == old @traced(own, trace) + traced_sold(old @sold(own), trace)
    }
  }

  (item, quantity) = (sent_back.item, sent_back.quantity)
  stock = Stock { company: entry.company, item }
  source = Source.shipment(sent_back.shipment, sent_back.to)
  in_stock = @available(stock, source)
  prove in_stock == @traced(own, returnable) and in_stock <= @units(own)
  prove traced_sold(@sold(own), returnable) >= 0
  if in_stock >= quantity { return (@draw(entry, item, quantity, source), none, none) }

  wanted = Wanted.shipment(sent_back.shipment, sent_back.to)
  available = min(in_stock + @still_sold(stock, wanted), @available(stock, :any_layer))
  prove available == returnable_units(self, entry, sent_back)
  if available < quantity {
    fail NotEnough { entry: entry.id, needed: quantity, available }
  }

  goods = if in_stock > 0 { @draw(entry, item, in_stock, source) } else { List<Layer>() }
  prove traced_in(goods, returnable) == in_stock
  prove @traced(own, returnable) == 0
  (back, exchanged) = @exchange(entry, item, quantity - in_stock, wanted)
  prove traced_in(exchanged, returnable) >= 0 and @traced(own, returnable) >= 0
  (goods_back, goods_exchanged) = (layer.combine(back), layer.combine(exchanged))
  (goods + back, goods_back, goods_exchanged)
}

fn Books.still_sold(self, stock: Stock, wanted: Wanted) -> Int {
  claim result == units_wanted(@sold(stock), wanted)

  goods = @sales.get(stock) else return 0
  sold.available(goods, wanted)
}

// Returns the goods as the seller gets them back, and the markup that has come off them.
fn restore(goods: [Layer], entry: Entry, sent_back: Return) -> (List<Layer>, Money) {
  proved require every held in goods { held.value.came_by(sent_back.shipment, sent_back.to) }
  claim result.0.size == goods.size
  claim every at, held in goods { is_restored(result.0[at], held, sent_back.shipment) }
  claim every measure: Measure {
    is_reversal(result.0, goods, measure, sent_back.to, result.1)
  }

  claim is_traced_reversal(result.0, goods, sent_back, result.1)

  var restored = List<Layer>(), reversed: Money = 0
  for part, held in goods {
    invariant restored.size == part
    invariant every measure: Measure {
      is_reversal(restored, goods[..part], measure, sent_back.to, reversed)
    }

    invariant is_traced_reversal(restored, goods[..part], sent_back, reversed)

    var value = held.value
    markup = value.reverse_markup()
    origin = markup.origin else never
    restored.push(Layer { ..new_layer(entry, part, held.quantity, value), age: origin.age })
    reversed += markup.amount
  }

  (restored, reversed)
}

// ## For claims

spec fn returnable_units(books: Books, entry: Entry, sent_back: Return) -> Int {
  stock = Stock { company: entry.company, item: sent_back.item }
  trace = Trace.returnable_units(sent_back.shipment, sent_back.to)
  min(books.traced(stock, trace) + traced_sold(books.sold(stock), trace), books.units(stock))
}

spec fn needs_exchange(books: Books, entry: Entry) -> Bool {
  :internal_return(sent_back) = entry.movement else return false
  stock = Stock { company: entry.company, item: sent_back.item }
  books.traced(stock, :returnable_units(sent_back.shipment, sent_back.to)) < sent_back.quantity
}

// The units that leave are that shipment's, and `reversed` is all of its markup on them. It's gone
// from the two companies' stock and the buyer's sales, and every other shipment's markup is still
// there. Those in stock go first, and the sales only change if there are too few of them.
spec fn is_returned(
  before: Books,
  after: Books,
  entry: Entry,
  sent_back: Return,
  reversed: Money,
) -> Bool {
  (seller, buyer, item) = (sent_back.to, entry.company, sent_back.item)
  units = Trace.returnable_units(sent_back.shipment, seller)
  markup = Trace.returnable_markup(sent_back.shipment, seller)
  stock = Stock { company: buyer, item }
  from_stock = min(sent_back.quantity, before.traced(stock, units))
  gain(before, after, buyer, item, units) == -from_stock
    and gain_outside(before, after, buyer, item, units) == from_stock - sent_back.quantity
    and (from_stock < sent_back.quantity or after.sold(stock) == before.sold(stock))
    and gain(before, after, buyer, item, markup) + gain_outside(before, after, buyer, item, markup)
      == -reversed.units
    and every id: Int {
      gain(before, after, seller, item, :markup_on(id))
          + gain(before, after, buyer, item, :markup_on(id))
          + gain_outside(before, after, buyer, item, :markup_on(id))
        == if id == sent_back.shipment { -reversed.units } else { 0 }
    }
}

// The goods have lost that shipment's markup and nothing else, and have their old age back.
spec fn is_restored(restored: Layer, held: Layer, shipment: Int) -> Bool {
  latest = held.value.markups.last() else return false
  origin = latest.origin else return false
  origin.shipment == shipment
    and restored.value.markups + [latest] == held.value.markups
    and restored.value.original_cost == held.value.original_cost
    and restored.value.added_cost == held.value.added_cost
    and restored.quantity == held.quantity
    and restored.age == origin.age
}

spec fn is_reversal(
  restored: [Layer],
  held: [Layer],
  measure: Measure,
  seller: Str,
  reversed: Money,
) -> Bool {
  cents_in(restored, measure)
    == cents_in(held, measure) - match measure {
      :original_cost | :added_cost => 0
      :book_value => reversed.units
      :markup_by(company) => if company == seller { reversed.units } else { 0 }
    }
}

spec fn is_traced_reversal(
  restored: [Layer],
  held: [Layer],
  sent_back: Return,
  reversed: Money,
) -> Bool {
  traced_in(held, :returnable_units(sent_back.shipment, sent_back.to)) == units_in(held)
    and traced_in(held, :returnable_markup(sent_back.shipment, sent_back.to)) == reversed.units
    and every id: Int {
      traced_in(restored, :markup_on(id))
        == traced_in(held, :markup_on(id))
          - if id == sent_back.shipment { reversed.units } else { 0 }
    }
}
