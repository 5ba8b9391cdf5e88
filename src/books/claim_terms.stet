// The terms that the claims about every kind of entry are written in. None of them ever runs.
part of books

// ## What the books hold

// The total over all of the companies and items.
spec fn Books.cents(self, measure: Measure) -> Int {
  @shelves.values().sum(shelf => cents_in(shelf.layers, measure))
}

// The total over one company's items. For a markup, that's a line of the tax team's report.
spec fn Books.cents_at(self, holder: Str, measure: Measure) -> Int {
  @shelves.entry_list()
    .sum(each => if each.key.company == holder { cents_in(each.value.layers, measure) } else { 0 })
}

spec fn Books.layers(self, stock: Stock) -> [Layer] {
  shelf = @shelves.get(stock) else return []
  shelf.layers
}

spec fn Books.units(self, stock: Stock) -> Int { units_in(@layers(stock)) }

spec fn Books.traced(self, stock: Stock, trace: Trace) -> Int { traced_in(@layers(stock), trace) }

spec fn Books.sold(self, stock: Stock) -> [Sold] {
  goods = @sales.get(stock) else return []
  goods
}

// The total that outside customers hold.
spec fn Books.cents_outside(self, measure: Measure) -> Int {
  @sales.values().sum(goods => cents_sold(goods, measure))
}

spec fn gain(before: Books, after: Books, company: Text, item: Text, trace: Trace) -> Int {
  stock = Stock { company, item }
  after.traced(stock, trace) - before.traced(stock, trace)
}

spec fn gain_outside(before: Books, after: Books, company: Text, item: Text, trace: Trace) -> Int {
  stock = Stock { company, item }
  traced_sold(after.sold(stock), trace) - traced_sold(before.sold(stock), trace)
}

// ## What an entry may do to the amounts

// The rules: all that an entry may do to the group's totals, apart from what it regains from sales.
spec fn net_inflow(entry: Entry, effect: Effect, measure: Measure) -> Int {
  match entry.movement {
    :purchase(purchase) => match measure {
      :original_cost => purchase.cost.units
      :added_cost => purchase.added_cost.units
      :book_value => purchase.cost.units + purchase.added_cost.units
      :markup_by(_) => 0
    }
    :internal_sale(shipment) => match measure {
      :original_cost => 0
      :added_cost => shipment.added_cost.units
      :book_value => effect.markup_booked.units + shipment.added_cost.units
      :markup_by(company) => if company == entry.company { effect.markup_booked.units } else { 0 }
    }
    :internal_return(returned) => match measure {
      :original_cost | :added_cost => 0
      :book_value => -effect.markup_reversed.units
      :markup_by(company) => if company == returned.to { -effect.markup_reversed.units } else { 0 }
    }
    :assembly(assembly) => match measure {
      :added_cost | :book_value => assembly.added_cost.units
      :original_cost | :markup_by(_) => 0
    }
    :outside_sale(_) | :write_off(_) => -effect.goods_out.cents(measure)
    :outside_return(_) => 0
  }
}

spec fn net_inflow_at(holder: Str, entry: Entry, effect: Effect, measure: Measure) -> Int {
  moved = effect.goods_out.cents(measure)
  given = if entry.company == holder { moved - regained(effect, measure) } else { 0 }
  received = if entry.receiver() == holder { moved + net_inflow(entry, effect, measure) } else { 0 }
  received - given
}

// What came back out of outside sales, less what they took instead.
spec fn regained(effect: Effect, measure: Measure) -> Int {
  (effect.goods_back?.cents(measure) else 0) - (effect.goods_exchanged?.cents(measure) else 0)
}

spec fn accounts_for_markup(
  before: Books,
  after: Books,
  entry: Entry,
  effect: Effect,
  company: Text,
) -> Bool {
  markup = Measure.markup_by(company)
  booked = if is_seller(company, entry) {
    effect.markup_booked.units - effect.markup_reversed.units
  } else {
    0
  }

  written_off = if entry.movement is :write_off(_) { effect.goods_out.cents(markup) } else { 0 }
  after.cents(markup) + after.cents_outside(markup) + written_off
    == before.cents(markup) + before.cents_outside(markup) + booked
}

spec fn is_seller(company: Str, entry: Entry) -> Bool {
  (entry.movement is :internal_sale(_) and company == entry.company)
    or (entry.movement is :internal_return(returned) and company == returned.to)
}

// ## What an entry may do to the units

spec fn moves_units(before: Books, after: Books, entry: Entry) -> Bool {
  every stock: Stock {
    after.units(stock)
      == before.units(stock) + entry.units_received(stock) - entry.units_given(stock)
  }
}

// An assembly may name a part twice, and so round twice.
spec fn takes_oldest(before: Books, after: Books, entry: Entry) -> Bool {
  every stock: Stock {
    if entry.units_received(stock) == 0 {
      is_newest_part(after.layers(stock), before.layers(stock))
        and (entry.movement is :assembly(_)
          or keeps_its_share(after.layers(stock), before.layers(stock)))
    }
  }
}

spec fn queues_by_date(before: Books, after: Books, entry: Entry) -> Bool {
  trace = Trace.units_queued(entry.date, entry.id)
  every stock: Stock {
    if entry.units_given(stock) == 0 {
      after.traced(stock, trace) == before.traced(stock, trace) + entry.units_received(stock)
    }
  }
}

spec fn moves_sold_units(before: Books, after: Books, entry: Entry) -> Bool {
  every stock: Stock {
    every id: Int {
      units_of_sale(after.sold(stock), id) - units_of_sale(before.sold(stock), id)
        == match entry.movement {
          :outside_sale(_) => if id == entry.id { entry.units_given(stock) } else { 0 }
          :outside_return(returned) => if id == returned.sale {
            -entry.units_received(stock)
          } else {
            0
          }
          else => 0
        }
    }
  }
}

spec fn keeps_traces(before: Books, after: Books) -> Bool {
  every stock: Stock {
    every trace: Trace {
      after.traced(stock, trace) + traced_sold(after.sold(stock), trace)
        == before.traced(stock, trace) + traced_sold(before.sold(stock), trace)
    }
  }
}
