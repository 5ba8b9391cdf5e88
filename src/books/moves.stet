// The steps that entries are made of, which move goods into and out of stock and outside sales.
// Each notes the changes that have to be saved.
part of books

// ## Stock

fn new_layer(entry: Entry, part: Int, quantity: Quantity, take value: Value) -> Layer {
  Layer { arrival: arrival(entry, part), age: arrival(entry, part), quantity, value }
}

fn arrival(entry: Entry, part: Int) -> Arrival {
  Arrival { date: entry.date, entry: entry.id, part }
}

pub fn Books.available(self, stock: Stock, source: Source) -> Int {
  claim result == units_from(source, @layers(stock))

  @shelves.get(stock)?.available(source) else 0
}

fn Books.put(edit self, company: Str, item: Str, layers: [Layer]) {
  claim every measure: Measure {
    @cents(measure) == old @cents(measure) + cents_in(layers, measure)
  }

  claim every holder: Text {
    every measure: Measure {
      @cents_at(holder, measure)
        == old @cents_at(holder, measure)
          + if holder == company { cents_in(layers, measure) } else { 0 }
    }
  }

  claim every stock: Stock {
    if stock.company == company and stock.item == item {
      @units(stock) == old @units(stock) + units_in(layers) and every trace: Trace {
        @traced(stock, trace) == old @traced(stock, trace) + traced_in(layers, trace)
      }
    } else {
      @layers(stock) == old @layers(stock)
    }
  }

  stock = Stock { company, item }
  @shelves.get_or_insert(stock, Shelf()).put_all(layers)
  for new in layers { @changes.push(:added(stock, new)) }
}

// Takes goods from the stock of the entry's company.
fn Books.draw(
  edit self,
  entry: Entry,
  item: Str,
  quantity: Quantity,
  source: Source = :any_layer,
) -> List<Layer> {
  claim if succeeds {
    every gone in result { source.includes(gone) }
  }

  claim if succeeds { units_in(result) == quantity }
  claim every measure: Measure {
    if succeeds {
      @cents(measure) == old @cents(measure) - cents_in(result, measure)
    }
  }

  claim every holder: Text {
    every measure: Measure {
      if succeeds {
        @cents_at(holder, measure)
          == old @cents_at(holder, measure)
            - if holder == entry.company { cents_in(result, measure) } else { 0 }
      }
    }
  }

  claim every stock: Stock {
    if stock.company == entry.company and stock.item == item {
      fails == (units_from(source, old @layers(stock)) < quantity)
        and @units(stock) == old @units(stock) - if succeeds { quantity } else { 0 }
        and every trace: Trace {
          if succeeds {
            @traced(stock, trace) == old @traced(stock, trace) - traced_in(result, trace)
          }
        }
    } else {
      @layers(stock) == old @layers(stock)
    }
  }

  claim every stock: Stock {
    if succeeds and source is :any_layer {
      is_newest_part(@layers(stock), old @layers(stock))
        and keeps_its_share(@layers(stock), old @layers(stock))
    }
  }

  stock = Stock { company: entry.company, item }
  edit shelf = @shelves.get_or_insert(stock, Shelf())
  draw = shelf.draw(quantity, source) catch e {
    fail NotEnough { entry: entry.id, needed: quantity, available: e.available }
  }

  note_draw(edit @changes, stock, draw)
  draw.taken
}

fn note_draw(edit changes: List<Change>, stock: Stock, draw: Draw) {
  for gone in draw.taken { changes.push(:removed(gone.arrival)) }
  if draw.rest is some(rest) { changes.push(:added(stock, rest)) }
}

// ## Sold goods

// Records that sales have taken these goods, in this order, from the entry's company.
fn Books.hand_over(edit self, entry: Entry, item: Str, take goods: List<Sold>) {
  claim every measure: Measure {
    @cents_outside(measure) == old @cents_outside(measure) + cents_sold(old goods, measure)
  }

  claim every stock: Stock {
    if stock.company == entry.company and stock.item == item {
      sold.is_divided(@sold(stock), old @sold(stock), old goods)
    } else {
      @sold(stock) == old @sold(stock)
    }
  }

  stock = Stock { company: entry.company, item }
  for part in 0..goods.size {
    invariant goods.size == (old goods).size and sold.is_divided(old goods, goods, [])

    goods[part].layer.arrival = arrival(entry, part)
  }

  @changes.push(:sold(stock, goods))
  @sales.get_or_insert(stock, []).append(goods)
}

// Takes goods back out of the outside sales of the entry's company.
fn Books.recall(
  edit self,
  entry: Entry,
  item: Str,
  quantity: Quantity,
  wanted: Wanted,
) -> List<Sold> {
  claim if succeeds {
    units_sold(result) == quantity and every back in result { wanted.includes(back) }
  }

  claim every measure: Measure {
    if succeeds {
      @cents_outside(measure) == old @cents_outside(measure) - cents_sold(result, measure)
    }
  }

  claim every stock: Stock {
    if stock.company == entry.company and stock.item == item {
      fails == (units_wanted(old @sold(stock), wanted) < quantity)
        and if succeeds { sold.is_divided(old @sold(stock), result, @sold(stock)) }
    } else {
      @sold(stock) == old @sold(stock)
    }
  }

  stock = Stock { company: entry.company, item }
  edit goods = @sales.get_or_insert(stock, [])
  recalled = sold.recall(edit goods, quantity, wanted) catch e {
    fail NotEnough { entry: entry.id, needed: quantity, available: e.available }
  }

  for back in recalled.taken { @changes.push(:recalled(back.layer.arrival)) }
  if recalled.rest is some(rest) { @changes.push(:sold(stock, [rest])) }
  recalled.taken
}
