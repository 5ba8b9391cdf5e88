// What each kind of entry does to the group's stock.
import json { Json }
import ./layer {
  Arrival, Layer, Measure, Money, Origin, Quantity, Trace, Value, cents_in, traced_in, units_in,
}
import ./movement {
  Assembly, Entry, Goods, OutsideReturn, Purchase, Return, Shipment, Stock, units_of,
}
import ./shelf { Draw, Shelf, Source, is_newest_part, keeps_its_share, units_from }
import ./sold {
  Sale, Sold, Wanted, cents_sold, traced_sold, units_of_sale, units_sold, units_wanted,
}

// The shelves and the sold goods that some entries need, and not always all of the group's.
pub type Books { shelves: Map<Stock, Shelf>, sales: Map<Stock, List<Sold>>, changes: List<Change> }

// A layer that's partly used is removed, and then added again with what's left.
pub type Change =
  | added(Stock, Layer)
  | removed(Arrival)
  | sold(Stock, List<Sold>)
  | recalled(Arrival)

// What an entry did.
pub data Effect {
  goods_out: Value,                // The goods that it took from its company's stock.
  markup_booked: Money = 0,        // By the seller in an internal sale.
  markup_reversed: Money = 0,      // For the seller, in an internal return.
  goods_back: Value? = none,       // What came back out of outside sales.
  goods_exchanged: Value? = none,  // What those sales took instead.
}

pub Effect is Json { is_saved = true }

// For an assembly, `part` is the position of the part that's short.
pub data NotEnough { entry: Int, needed: Int, available: Int, part: Int? = none }

pub fn Books.new() -> Books { Books { shelves: Map(), sales: Map(), changes: [] } }

// Puts back a layer that was saved.
pub fn Books.load(edit self, stock: Stock, take saved: Layer) {
  @shelves.get_or_insert(stock, Shelf()).put(saved)
}

pub fn Books.load_sold(edit self, stock: Stock, take saved: Sold) {
  @sales.get_or_insert(stock, []).push(saved)
}

// Returns what has to be saved since the last call, in order.
pub fn Books.take_changes(edit self) -> List<Change> { replace(edit @changes, []) }

// The total over all of the companies and items.
spec fn Books.cents(self, measure: Measure) -> Int {
  @shelves.values().sum(shelf => cents_in(shelf.layers, measure))
}

// The total over one company's items. For a markup, that's a line of the tax team's report.
spec fn Books.cents_at(self, holder: Str, measure: Measure) -> Int {
  @shelves.entry_list()
    .sum(each => if each.key.company == holder { cents_in(each.value.layers, measure) } else { 0 })
}

spec fn Books.layers(self, stock: Stock) -> [Layer] {
  shelf = @shelves.get(stock) else return []
  shelf.layers
}

spec fn Books.units(self, stock: Stock) -> Int { units_in(@layers(stock)) }

spec fn Books.traced(self, stock: Stock, trace: Trace) -> Int { traced_in(@layers(stock), trace) }

spec fn Books.sold(self, stock: Stock) -> [Sold] {
  goods = @sales.get(stock) else return []
  goods
}

// The total that outside customers hold.
spec fn Books.cents_outside(self, measure: Measure) -> Int {
  @sales.values().sum(goods => cents_sold(goods, measure))
}

// If this fails, part of the entry may have been applied, so the books have to be thrown away.
pub fn Books.post(edit self, entry: Entry) -> Effect {
  claim every measure: Measure {
    if succeeds {
      @cents(measure)
        == old @cents(measure) + change(entry, result, measure) + regained(result, measure)
    }
  }

  // Customers hold what sales have taken, less what has come back out of them.
  claim every measure: Measure {
    if succeeds {
      @cents_outside(measure)
        == old @cents_outside(measure)
          - regained(result, measure)
          + if entry.movement is :outside_sale(_) { result.goods_out.cents(measure) } else { 0 }
    }
  }

  // A company's markup booked, less that reversed, is in stock, with customers or written off.
  claim every company: Text {
    if succeeds { accounts_for_markup(old self, self, entry, result, company) }
  }

  // A sale keeps its number of units, even in an exchange, until its customer brings some back.
  claim if succeeds { moves_sold_units(old self, self, entry) }

  // Goods keep each shipment's markup and their place in the queue, while they're sold and after.
  claim if succeeds and entry.movement is :outside_sale(_) | :outside_return(_) {
    keeps_traces(old self, self)
  }

  // Goods only come out of a sale by a return, and are only exchanged once none are left in stock.
  claim if succeeds {
    (result.goods_exchanged is not none) == needs_exchange(old self, entry)
      and (result.goods_back is not none)
        == (needs_exchange(old self, entry) or entry.movement is :outside_return(_))
  }

  // Each stock gains and loses just the units that the entry names, and the others are left alone.
  claim if succeeds { moves_units(old self, self, entry) }
  claim every stock: Stock {
    if entry.units_received(stock) == 0 and entry.units_given(stock) == 0 {
      @layers(stock) == old @layers(stock)
    }
  }

  // The oldest units go first, unless they're being returned.
  claim if succeeds and entry.movement is not :internal_return(_) {
    takes_oldest(old self, self, entry)
  }

  // Goods that come in are as old as the entry, unless they're being returned.
  claim if succeeds and entry.movement is not :internal_return(_) | :outside_return(_) {
    queues_by_date(old self, self, entry)
  }

  // It's refused if it needs more than its company holds. Only a return can be refused otherwise.
  claim every stock: Stock {
    if entry.units_given(stock) > old @units(stock) { fails }
  }

  claim if fails and entry.movement is not :internal_return(_) | :outside_return(_) {
    any stock: Stock { entry.units_given(stock) > old @units(stock) }
  }

  // The goods' costs and markups leave the entry's company, and reach the one that gets the goods.
  claim every holder: Text {
    every measure: Measure {
      if succeeds {
        @cents_at(holder, measure)
          == old @cents_at(holder, measure) + change_at(holder, entry, result, measure)
      }
    }
  }

  // Only an outside sale or a write-off lets cost out of the group's stock, or touches the markup
  // of a company that isn't the seller. What comes out of a sale, or goes into it instead, counts
  // as that sale's.
  claim if succeeds
      and entry.movement is not :outside_sale(_) | :write_off(_)
      and result.goods_back is none {
    @cents(:original_cost) >= old @cents(:original_cost)
      and @cents(:added_cost) >= old @cents(:added_cost)
      and every company: Text {
        is_seller(company, entry) or @cents(:markup_by(company)) == old @cents(:markup_by(company))
      }
  }

  claim if succeeds and entry.movement is :internal_sale(shipment) {
    result.markup_booked == shipment.price - result.goods_out.book_value
  }

  // The buyer can then return all of the goods, with all of that markup.
  claim if succeeds
      and entry.movement is :internal_sale(shipment)
      and shipment.to != entry.company {
    is_shipped(old self, self, entry, shipment, result.markup_booked)
  }

  // An internal return is refused just if too few of its shipment's units are in stock or sold, or
  // the buyer holds too few in all.
  claim if entry.movement is :internal_return(sent_back) {
    fails == (returnable_units(old self, entry, sent_back) < sent_back.quantity)
  }

  // A customer's return is refused just if too few are still sold by that sale of the company's.
  claim if entry.movement is :outside_return(returned) {
    fails == (still_with_customer(old self, entry, returned) < returned.quantity)
  }

  claim if succeeds
      and entry.movement is :internal_return(sent_back)
      and sent_back.to != entry.company {
    is_returned(old self, self, entry, sent_back, result.markup_reversed)
  }

  match entry.movement {
    :purchase(purchase) => @buy(entry, purchase)
    :internal_sale(shipment) => @ship(entry, shipment)
    :internal_return(sent_back) => @take_back(entry, sent_back)
    :assembly(assembly) => @assemble(entry, assembly)
    :outside_sale(goods) => @sell(entry, goods)
    :write_off(goods) => @write_off(entry, goods)
    :outside_return(returned) => @restock(entry, returned)
  }
}

// Puts `others` in place of the books' shelves for those stocks, and leaves the books' in `others`.
pub fn Books.swap_shelves(edit self, edit others: Map<Stock, Shelf>) {
  for stock, edit other in others {
    swap(edit @shelves.get_or_insert(stock, Shelf()), edit other)
  }
}

spec fn moves_units(before: Books, after: Books, entry: Entry) -> Bool {
  every stock: Stock {
    after.units(stock)
      == before.units(stock) + entry.units_received(stock) - entry.units_given(stock)
  }
}

// An assembly may name a part twice, and so round twice.
spec fn takes_oldest(before: Books, after: Books, entry: Entry) -> Bool {
  every stock: Stock {
    if entry.units_received(stock) == 0 {
      is_newest_part(after.layers(stock), before.layers(stock))
        and (entry.movement is :assembly(_)
          or keeps_its_share(after.layers(stock), before.layers(stock)))
    }
  }
}

spec fn queues_by_date(before: Books, after: Books, entry: Entry) -> Bool {
  trace = Trace.units_queued(entry.date, entry.id)
  every stock: Stock {
    if entry.units_given(stock) == 0 {
      after.traced(stock, trace) == before.traced(stock, trace) + entry.units_received(stock)
    }
  }
}

spec fn returnable_units(books: Books, entry: Entry, sent_back: Return) -> Int {
  stock = Stock { company: entry.company, item: sent_back.item }
  trace = Trace.returnable_units(sent_back.shipment, sent_back.to)
  min(books.traced(stock, trace) + traced_sold(books.sold(stock), trace), books.units(stock))
}

spec fn needs_exchange(books: Books, entry: Entry) -> Bool {
  :internal_return(sent_back) = entry.movement else return false
  stock = Stock { company: entry.company, item: sent_back.item }
  books.traced(stock, :returnable_units(sent_back.shipment, sent_back.to)) < sent_back.quantity
}

spec fn still_with_customer(books: Books, entry: Entry, returned: OutsideReturn) -> Int {
  units_of_sale(books.sold(Stock { company: entry.company, item: returned.item }), returned.sale)
}

spec fn moves_sold_units(before: Books, after: Books, entry: Entry) -> Bool {
  every stock: Stock {
    every id: Int {
      units_of_sale(after.sold(stock), id) - units_of_sale(before.sold(stock), id)
        == match entry.movement {
          :outside_sale(_) => if id == entry.id { entry.units_given(stock) } else { 0 }
          :outside_return(returned) => if id == returned.sale {
            -entry.units_received(stock)
          } else {
            0
          }
          else => 0
        }
    }
  }
}

spec fn keeps_traces(before: Books, after: Books) -> Bool {
  every stock: Stock {
    every trace: Trace {
      after.traced(stock, trace) + traced_sold(after.sold(stock), trace)
        == before.traced(stock, trace) + traced_sold(before.sold(stock), trace)
    }
  }
}

spec fn accounts_for_markup(
  before: Books,
  after: Books,
  entry: Entry,
  effect: Effect,
  company: Text,
) -> Bool {
  markup = Measure.markup_by(company)
  booked = if is_seller(company, entry) {
    effect.markup_booked.units - effect.markup_reversed.units
  } else {
    0
  }

  written_off = if entry.movement is :write_off(_) { effect.goods_out.cents(markup) } else { 0 }
  after.cents(markup) + after.cents_outside(markup) + written_off
    == before.cents(markup) + before.cents_outside(markup) + booked
}

// What came back out of outside sales, less what they took instead.
spec fn regained(effect: Effect, measure: Measure) -> Int {
  (effect.goods_back?.cents(measure) else 0) - (effect.goods_exchanged?.cents(measure) else 0)
}

spec fn gain_outside(before: Books, after: Books, company: Text, item: Text, trace: Trace) -> Int {
  stock = Stock { company, item }
  traced_sold(after.sold(stock), trace) - traced_sold(before.sold(stock), trace)
}

spec fn gain(before: Books, after: Books, company: Text, item: Text, trace: Trace) -> Int {
  stock = Stock { company, item }
  after.traced(stock, trace) - before.traced(stock, trace)
}

spec fn is_shipped(
  before: Books,
  after: Books,
  entry: Entry,
  shipment: Shipment,
  booked: Money,
) -> Bool {
  (seller, buyer, item) = (entry.company, shipment.to, shipment.item)
  gain(before, after, buyer, item, :returnable_units(entry.id, seller)) == shipment.quantity
    and gain(before, after, buyer, item, :returnable_markup(entry.id, seller)) == booked.units
    and every id: Int {
      gain(before, after, seller, item, :markup_on(id))
          + gain(before, after, buyer, item, :markup_on(id))
        == if id == entry.id { booked.units } else { 0 }
    }
}

// The units that leave are that shipment's, and `reversed` is all of its markup on them. It's gone
// from the two companies' stock and the buyer's sales, and every other shipment's markup is still
// there. Those in stock go first, and the sales only change if there are too few of them.
spec fn is_returned(
  before: Books,
  after: Books,
  entry: Entry,
  sent_back: Return,
  reversed: Money,
) -> Bool {
  (seller, buyer, item) = (sent_back.to, entry.company, sent_back.item)
  units = Trace.returnable_units(sent_back.shipment, seller)
  markup = Trace.returnable_markup(sent_back.shipment, seller)
  stock = Stock { company: buyer, item }
  from_stock = min(sent_back.quantity, before.traced(stock, units))
  gain(before, after, buyer, item, units) == -from_stock
    and gain_outside(before, after, buyer, item, units) == from_stock - sent_back.quantity
    and (from_stock < sent_back.quantity or after.sold(stock) == before.sold(stock))
    and gain(before, after, buyer, item, markup) + gain_outside(before, after, buyer, item, markup)
      == -reversed.units
    and every id: Int {
      gain(before, after, seller, item, :markup_on(id))
          + gain(before, after, buyer, item, :markup_on(id))
          + gain_outside(before, after, buyer, item, :markup_on(id))
        == if id == sent_back.shipment { -reversed.units } else { 0 }
    }
}

spec fn is_seller(company: Str, entry: Entry) -> Bool {
  (entry.movement is :internal_sale(_) and company == entry.company)
    or (entry.movement is :internal_return(sent_back) and company == sent_back.to)
}

spec fn change_at(holder: Str, entry: Entry, effect: Effect, measure: Measure) -> Int {
  moved = effect.goods_out.cents(measure)
  given = if entry.company == holder { moved - regained(effect, measure) } else { 0 }
  received = if entry.receiver() == holder { moved + change(entry, effect, measure) } else { 0 }
  received - given
}

// The rules: all that an entry may do to the group's totals, apart from what it regains from sales.
spec fn change(entry: Entry, effect: Effect, measure: Measure) -> Int {
  match entry.movement {
    :purchase(purchase) => match measure {
      :original_cost => purchase.cost.units
      :added_cost => purchase.added_cost.units
      :book_value => purchase.cost.units + purchase.added_cost.units
      :markup_by(_) => 0
    }
    :internal_sale(shipment) => match measure {
      :original_cost => 0
      :added_cost => shipment.added_cost.units
      :book_value => effect.markup_booked.units + shipment.added_cost.units
      :markup_by(company) => if company == entry.company { effect.markup_booked.units } else { 0 }
    }
    :internal_return(sent_back) => match measure {
      :original_cost | :added_cost => 0
      :book_value => -effect.markup_reversed.units
      :markup_by(company) => if company == sent_back.to { -effect.markup_reversed.units } else { 0 }
    }
    :assembly(assembly) => match measure {
      :added_cost | :book_value => assembly.added_cost.units
      :original_cost | :markup_by(_) => 0
    }
    :outside_sale(_) | :write_off(_) => -effect.goods_out.cents(measure)
    :outside_return(_) => 0
  }
}

fn Books.buy(edit self, entry: Entry, purchase: Purchase) -> Effect {
  value = Value(purchase.cost, purchase.added_cost)
  @put(entry.company, purchase.item, [new_layer(entry, 0, purchase.quantity, value)])
  Effect { goods_out: Value(0, 0) }
}

fn Books.ship(edit self, entry: Entry, shipment: Shipment) -> Effect {
  claim if succeeds and shipment.to != entry.company {
    is_shipped(old self, self, entry, shipment, result.markup_booked)
  }

  goods = @draw(entry, shipment.item, shipment.quantity)
  @put(shipment.to, shipment.item, resell(goods, entry, shipment))
  goods_out = layer.combine(goods)
  Effect { goods_out, markup_booked: shipment.price - goods_out.book_value }
}

// Each layer that the seller draws on stays a layer of its own at the buyer, with the same price
// for each unit.
fn resell(goods: [Layer], entry: Entry, shipment: Shipment) -> List<Layer> {
  proved require units_in(goods) == shipment.quantity
  claim units_in(result) == shipment.quantity
  claim every measure: Measure {
    is_resale(result, goods, measure, entry.company, shipment.price, shipment.added_cost)
  }

  claim is_traced_resale(result, goods, entry, shipment.price)

  // The buyer's book values come from the shipment and the quantities, and from none of the
  // seller's costs.
  claim result.size == goods.size
  claim every at in 0..goods.size { is_priced(result[at], goods, at, shipment) }

  // They join the buyer's queue, and keep a note of their place in the seller's for a return.
  claim traced_in(result, :units_queued(entry.date, entry.id)) == shipment.quantity
  claim every at in 0..goods.size {
    result[at].value.markups.last()?.origin?.age == goods[at].age
  }

  // Rounding the running totals leaves no cent out.
  var received = List<Layer>(), units = 0, priced: Money = 0, added: Money = 0
  for part, sent in goods {
    invariant if units == shipment.quantity {
      priced == shipment.price and added == shipment.added_cost
    }

    invariant every measure: Measure {
      is_resale(received, goods[..part], measure, entry.company, priced, added)
    }

    invariant is_traced_resale(received, goods[..part], entry, priced)
    invariant received.size == part and units == units_in(goods[..part])
    invariant priced.units == layer.rounded(shipment.price, units, shipment.quantity)
    invariant added.units == layer.rounded(shipment.added_cost, units, shipment.quantity)
    invariant traced_in(received, :units_queued(entry.date, entry.id)) == units

    units += sent.quantity
    price = layer.share(shipment.price, units, shipment.quantity) - priced
    added_cost = layer.share(shipment.added_cost, units, shipment.quantity) - added
    priced += price
    added += added_cost

    origin = Origin { shipment: entry.id, age: sent.age }
    value = sent.value.resold(entry.company, origin, price, added_cost)
    arrived = new_layer(entry, part, sent.quantity, value)
    spec markup = price.units - sent.value.book_value.units
    prove every id: Int {
      arrived.traced(:markup_on(id))
        == sent.traced(:markup_on(id)) + if id == entry.id { markup } else { 0 }
    }

    received.push(arrived)
  }

  received
}

spec fn is_priced(received: Layer, sent: [Layer], at: Int, shipment: Shipment) -> Bool {
  0 <= at < sent.size
    and received.quantity == sent[at].quantity
    and received.value.book_value.units
      == paid_for(units_in(sent[..at]) + received.quantity, shipment)
        - paid_for(units_in(sent[..at]), shipment)
}

spec fn paid_for(units: Int, shipment: Shipment) -> Int {
  layer.rounded(shipment.price, units, shipment.quantity)
    + layer.rounded(shipment.added_cost, units, shipment.quantity)
}

spec fn is_resale(
  received: [Layer],
  sent: [Layer],
  measure: Measure,
  seller: Str,
  price: Money,
  added_cost: Money,
) -> Bool {
  markup = price.units - cents_in(sent, :book_value)
  cents_in(received, measure)
    == cents_in(sent, measure) + match measure {
      :original_cost => 0
      :added_cost => added_cost.units
      :book_value => markup + added_cost.units
      :markup_by(company) => if company == seller { markup } else { 0 }
    }
}

spec fn is_traced_resale(received: [Layer], sent: [Layer], entry: Entry, price: Money) -> Bool {
  markup = price.units - cents_in(sent, :book_value)
  traced_in(received, :returnable_units(entry.id, entry.company)) == units_in(sent)
    and traced_in(received, :returnable_markup(entry.id, entry.company)) == markup
    and every id: Int {
      traced_in(received, :markup_on(id))
        == traced_in(sent, :markup_on(id)) + if id == entry.id { markup } else { 0 }
    }
}

fn Books.take_back(edit self, entry: Entry, sent_back: Return) -> Effect {
  proved require entry.movement == :internal_return(sent_back)
  claim if succeeds {
    moves_units(old self, self, entry) and moves_sold_units(old self, self, entry)
  }

  claim fails == (returnable_units(old self, entry, sent_back) < sent_back.quantity)
  claim if succeeds and sent_back.to != entry.company {
    is_returned(old self, self, entry, sent_back, result.markup_reversed)
  }

  (goods, goods_back, goods_exchanged) = @gather(entry, sent_back)
  (restored, markup_reversed) = restore(goods, entry, sent_back)
  @put(sent_back.to, sent_back.item, restored)
  Effect { goods_out: layer.combine(goods), markup_reversed, goods_back, goods_exchanged }
}

// Takes a return's goods from stock, and any more by an exchange. It returns them all, and for an
// exchange, the value of those that came out of sales and of what went instead.
fn Books.gather(edit self, entry: Entry, sent_back: Return) -> (List<Layer>, Value?, Value?) {
  spec own = Stock { company: entry.company, item: sent_back.item }
  spec returnable = Trace.returnable_units(sent_back.shipment, sent_back.to)
  spec from_stock = min(sent_back.quantity, (old @traced(own, returnable)))
  claim fails == (returnable_units(old self, entry, sent_back) < sent_back.quantity)
  claim if succeeds {
    units_in(result.0) == sent_back.quantity
      and every held in result.0 { held.value.came_by(sent_back.shipment, sent_back.to) }
  }

  claim if succeeds {
    (result.1 is none) == (from_stock == sent_back.quantity)
      and (result.2 is none) == (from_stock == sent_back.quantity)
      and (from_stock < sent_back.quantity or @sold(own) == old @sold(own))
  }

  claim every measure: Measure {
    if succeeds {
      net = (result.1?.cents(measure) else 0) - (result.2?.cents(measure) else 0)
      @cents(measure) == old @cents(measure) - cents_in(result.0, measure) + net
        and @cents_outside(measure) == old @cents_outside(measure) - net
        and every holder: Text {
          @cents_at(holder, measure)
            == old @cents_at(holder, measure)
              - if holder == entry.company { cents_in(result.0, measure) - net } else { 0 }
        }
    }
  }

  claim every other: Stock {
    if other != own {
      @layers(other) == old @layers(other) and @sold(other) == old @sold(other)
    }
  }

  claim if succeeds { @units(own) == old @units(own) - sent_back.quantity }
  claim if succeeds {
    @traced(own, returnable) == old @traced(own, returnable) - from_stock
  }

  claim every id: Int {
    if succeeds {
      units_of_sale(@sold(own), id) == units_of_sale(old @sold(own), id)
    }
  }

  claim every trace: Trace {
    if succeeds {
      @traced(own, trace) + traced_sold(@sold(own), trace) + traced_in(result.0, trace)
        == old @traced(own, trace) + traced_sold(old @sold(own), trace)
    }
  }

  (item, quantity) = (sent_back.item, sent_back.quantity)
  stock = Stock { company: entry.company, item }
  source = Source.shipment(sent_back.shipment, sent_back.to)
  in_stock = @available(stock, source)
  prove in_stock == @traced(own, returnable) and in_stock <= @units(own)
  prove traced_sold(@sold(own), returnable) >= 0
  if in_stock >= quantity { return (@draw(entry, item, quantity, source), none, none) }

  wanted = Wanted.shipment(sent_back.shipment, sent_back.to)
  available = min(in_stock + @still_sold(stock, wanted), @available(stock, :any_layer))
  prove available == returnable_units(self, entry, sent_back)
  if available < quantity {
    fail NotEnough { entry: entry.id, needed: quantity, available }
  }

  goods = if in_stock > 0 { @draw(entry, item, in_stock, source) } else { List<Layer>() }
  prove traced_in(goods, returnable) == in_stock
  prove @traced(own, returnable) == 0
  (back, exchanged) = @exchange(entry, item, quantity - in_stock, wanted)
  prove traced_in(exchanged, returnable) >= 0 and @traced(own, returnable) >= 0
  (goods_back, goods_exchanged) = (layer.combine(back), layer.combine(exchanged))
  (goods + back, goods_back, goods_exchanged)
}

pub fn Books.available(self, stock: Stock, source: Source) -> Int {
  claim result == units_from(source, @layers(stock))

  @shelves.get(stock)?.available(source) else 0
}

fn Books.still_sold(self, stock: Stock, wanted: Wanted) -> Int {
  claim result == units_wanted(@sold(stock), wanted)

  goods = @sales.get(stock) else return 0
  sold.available(goods, wanted)
}

// Takes goods back out of outside sales, and has each of those take as many from stock. Returns
// what came back, and what went instead.
fn Books.exchange(
  edit self,
  entry: Entry,
  item: Str,
  quantity: Quantity,
  wanted: Wanted,
) -> (List<Layer>, List<Layer>) {
  spec own = Stock { company: entry.company, item }
  claim fails == (units_wanted(old @sold(own), wanted) < quantity)
  claim if succeeds { units_in(result.0) == quantity }
  claim if succeeds and wanted is :shipment(id, seller) {
    every back in result.0 { back.value.came_by(id, seller) }
  }

  claim every measure: Measure {
    if succeeds {
      @cents(measure) == old @cents(measure) - cents_in(result.1, measure)
        and @cents_outside(measure)
          == old @cents_outside(measure) - cents_in(result.0, measure) + cents_in(result.1, measure)
        and every holder: Text {
          @cents_at(holder, measure)
            == old @cents_at(holder, measure)
              - if holder == entry.company { cents_in(result.1, measure) } else { 0 }
        }
    }
  }

  claim every each: Stock {
    if each != own {
      @layers(each) == old @layers(each) and @sold(each) == old @sold(each)
    }
  }

  claim if succeeds {
    @units(own) == old @units(own) - quantity and is_newest_part(@layers(own), old @layers(own))
  }

  claim every id: Int {
    if succeeds {
      units_of_sale(@sold(own), id) == units_of_sale(old @sold(own), id)
    }
  }

  claim every trace: Trace {
    if succeeds {
      @traced(own, trace) == old @traced(own, trace) - traced_in(result.1, trace)
        and traced_sold(@sold(own), trace)
          == traced_sold(old @sold(own), trace)
            - traced_in(result.0, trace)
            + traced_in(result.1, trace)
    }
  }

  back = @recall(entry, item, quantity, wanted)
  gaps = sold.gaps(back)
  stock = Stock { company: entry.company, item }
  draws = @shelves.get_or_insert(stock, Shelf()).draw_in_turn(gaps.map(gap => gap.quantity))

  var instead = List<Sold>()
  for at, draw in draws {
    invariant every measure: Measure {
      cents_sold(instead, measure) == shelf.cents_drawn(draws[..at], measure)
    }

    invariant every trace: Trace {
      traced_sold(instead, trace) == shelf.traced_drawn(draws[..at], trace)
    }

    invariant every id: Int {
      units_of_sale(instead, id) == sold.units_missing(gaps[..at], id)
    }

    note_draw(edit @changes, stock, draw)
    instead.append(sold.by_sale(gaps[at].sale, draw.taken))
  }

  @hand_over(entry, item, instead)
  (back.map(each => each.layer), instead.map(each => each.layer))
}

// Returns the goods as the seller gets them back, and the markup that has come off them.
fn restore(goods: [Layer], entry: Entry, sent_back: Return) -> (List<Layer>, Money) {
  proved require every held in goods { held.value.came_by(sent_back.shipment, sent_back.to) }
  claim result.0.size == goods.size
  claim every at, held in goods { is_restored(result.0[at], held, sent_back.shipment) }
  claim every measure: Measure {
    is_reversal(result.0, goods, measure, sent_back.to, result.1)
  }

  claim is_traced_reversal(result.0, goods, sent_back, result.1)

  var restored = List<Layer>(), reversed: Money = 0
  for part, held in goods {
    invariant restored.size == part
    invariant every measure: Measure {
      is_reversal(restored, goods[..part], measure, sent_back.to, reversed)
    }

    invariant is_traced_reversal(restored, goods[..part], sent_back, reversed)

    var value = held.value
    markup = value.reverse_markup()
    origin = markup.origin else never
    restored.push(Layer { ..new_layer(entry, part, held.quantity, value), age: origin.age })
    reversed += markup.amount
  }

  (restored, reversed)
}

// The goods have lost that shipment's markup and nothing else, and have their old age back.
spec fn is_restored(restored: Layer, held: Layer, shipment: Int) -> Bool {
  latest = held.value.markups.last() else return false
  origin = latest.origin else return false
  origin.shipment == shipment
    and restored.value.markups + [latest] == held.value.markups
    and restored.value.original_cost == held.value.original_cost
    and restored.value.added_cost == held.value.added_cost
    and restored.quantity == held.quantity
    and restored.age == origin.age
}

spec fn is_reversal(
  restored: [Layer],
  held: [Layer],
  measure: Measure,
  seller: Str,
  reversed: Money,
) -> Bool {
  cents_in(restored, measure)
    == cents_in(held, measure) - match measure {
      :original_cost | :added_cost => 0
      :book_value => reversed.units
      :markup_by(company) => if company == seller { reversed.units } else { 0 }
    }
}

spec fn is_traced_reversal(
  restored: [Layer],
  held: [Layer],
  sent_back: Return,
  reversed: Money,
) -> Bool {
  traced_in(held, :returnable_units(sent_back.shipment, sent_back.to)) == units_in(held)
    and traced_in(held, :returnable_markup(sent_back.shipment, sent_back.to)) == reversed.units
    and every id: Int {
      traced_in(restored, :markup_on(id))
        == traced_in(held, :markup_on(id))
          - if id == sent_back.shipment { reversed.units } else { 0 }
    }
}

// The product is one layer, which has all of its parts' costs and markups.
fn Books.assemble(edit self, entry: Entry, assembly: Assembly) -> Effect {
  proved require entry.movement == :assembly(assembly)
  claim if succeeds {
    moves_units(old self, self, entry) and takes_oldest(old self, self, entry)
  }

  claim if succeeds { queues_by_date(old self, self, entry) }

  claim if fails {
    any stock: Stock { entry.units_given(stock) > old @units(stock) }
  }

  var used = List<Layer>()
  for at, part in assembly.parts {
    invariant every stock: Stock { is_newest_part(@layers(stock), old @layers(stock)) }
    invariant every stock: Stock {
      @units(stock)
        == old @units(stock)
          - if stock.company == entry.company {
            units_of(stock.item, assembly.parts[..at])
          } else {
            0
          }
    }

    invariant every stock: Stock {
      if stock.company != entry.company or units_of(stock.item, assembly.parts) == 0 {
        @layers(stock) == old @layers(stock)
      }
    }

    invariant every holder: Text {
      every measure: Measure {
        @cents_at(holder, measure)
          == old @cents_at(holder, measure)
            - if holder == entry.company { cents_in(used, measure) } else { 0 }
      }
    }

    invariant every measure: Measure {
      @cents(measure) + cents_in(used, measure) == old @cents(measure)
    }

    spec wanted = Stock { company: entry.company, item: part.item }
    prove entry.units_given(wanted) >= units_of(part.item, assembly.parts[..at]) + part.quantity
    goods = @draw(entry, part.item, part.quantity) catch short {
      fail NotEnough { ..short, part: at }
    }

    used.append(goods)
  }

  goods_out = layer.combine(used)
  var value = goods_out
  value.add_cost(assembly.added_cost)
  @put(entry.company, assembly.item, [new_layer(entry, 0, assembly.quantity, value)])
  Effect { goods_out }
}

fn Books.sell(edit self, entry: Entry, goods: Goods) -> Effect {
  proved require entry.movement == :outside_sale(goods)
  claim if succeeds {
    moves_units(old self, self, entry)
      and moves_sold_units(old self, self, entry)
      and keeps_traces(old self, self)
  }

  taken = @draw(entry, goods.item, goods.quantity)
  sale = Sale { date: entry.date, id: entry.id }
  goods_out = layer.combine(taken)
  @hand_over(entry, goods.item, sold.by_sale(sale, taken))
  Effect { goods_out }
}

// Records that sales have taken these goods, in this order, from the entry's company.
fn Books.hand_over(edit self, entry: Entry, item: Str, take goods: List<Sold>) {
  claim every measure: Measure {
    @cents_outside(measure) == old @cents_outside(measure) + cents_sold(old goods, measure)
  }

  claim every stock: Stock {
    if stock.company == entry.company and stock.item == item {
      sold.is_divided(@sold(stock), old @sold(stock), old goods)
    } else {
      @sold(stock) == old @sold(stock)
    }
  }

  stock = Stock { company: entry.company, item }
  for part in 0..goods.size {
    invariant goods.size == (old goods).size and sold.is_divided(old goods, goods, [])

    goods[part].layer.arrival = arrival(entry, part)
  }

  @changes.push(:sold(stock, goods))
  @sales.get_or_insert(stock, []).append(goods)
}

fn Books.restock(edit self, entry: Entry, returned: OutsideReturn) -> Effect {
  proved require entry.movement == :outside_return(returned)
  claim if succeeds {
    moves_units(old self, self, entry)
      and moves_sold_units(old self, self, entry)
      and keeps_traces(old self, self)
  }

  back = @recall(entry, returned.item, returned.quantity, :sale(returned.sale))
  goods =
    List.filled_by(back.size, part => Layer { ..back[part].layer, arrival: arrival(entry, part) })
  @put(entry.company, returned.item, goods)
  Effect { goods_out: Value(0, 0), goods_back: layer.combine(goods) }
}

// Takes goods back out of the outside sales of the entry's company.
fn Books.recall(
  edit self,
  entry: Entry,
  item: Str,
  quantity: Quantity,
  wanted: Wanted,
) -> List<Sold> {
  claim if succeeds {
    units_sold(result) == quantity and every back in result { wanted.includes(back) }
  }

  claim every measure: Measure {
    if succeeds {
      @cents_outside(measure) == old @cents_outside(measure) - cents_sold(result, measure)
    }
  }

  claim every stock: Stock {
    if stock.company == entry.company and stock.item == item {
      fails == (units_wanted(old @sold(stock), wanted) < quantity)
        and if succeeds { sold.is_divided(old @sold(stock), result, @sold(stock)) }
    } else {
      @sold(stock) == old @sold(stock)
    }
  }

  stock = Stock { company: entry.company, item }
  edit goods = @sales.get_or_insert(stock, [])
  recalled = sold.recall(edit goods, quantity, wanted) catch e {
    fail NotEnough { entry: entry.id, needed: quantity, available: e.available }
  }

  for back in recalled.taken { @changes.push(:recalled(back.layer.arrival)) }
  if recalled.rest is some(rest) { @changes.push(:sold(stock, [rest])) }
  recalled.taken
}

fn Books.write_off(edit self, entry: Entry, goods: Goods) -> Effect {
  Effect { goods_out: layer.combine(@draw(entry, goods.item, goods.quantity)) }
}

fn new_layer(entry: Entry, part: Int, quantity: Quantity, take value: Value) -> Layer {
  Layer { arrival: arrival(entry, part), age: arrival(entry, part), quantity, value }
}

fn arrival(entry: Entry, part: Int) -> Arrival {
  Arrival { date: entry.date, entry: entry.id, part }
}

fn Books.put(edit self, company: Str, item: Str, layers: [Layer]) {
  claim every measure: Measure {
    @cents(measure) == old @cents(measure) + cents_in(layers, measure)
  }

  claim every holder: Text {
    every measure: Measure {
      @cents_at(holder, measure)
        == old @cents_at(holder, measure)
          + if holder == company { cents_in(layers, measure) } else { 0 }
    }
  }

  claim every stock: Stock {
    if stock.company == company and stock.item == item {
      @units(stock) == old @units(stock) + units_in(layers) and every trace: Trace {
        @traced(stock, trace) == old @traced(stock, trace) + traced_in(layers, trace)
      }
    } else {
      @layers(stock) == old @layers(stock)
    }
  }

  stock = Stock { company, item }
  @shelves.get_or_insert(stock, Shelf()).put_all(layers)
  for new in layers { @changes.push(:added(stock, new)) }
}

// Takes goods from the stock of the entry's company.
fn Books.draw(
  edit self,
  entry: Entry,
  item: Str,
  quantity: Quantity,
  source: Source = :any_layer,
) -> List<Layer> {
  claim if succeeds {
    every gone in result { source.includes(gone) }
  }

  claim if succeeds { units_in(result) == quantity }
  claim every measure: Measure {
    if succeeds {
      @cents(measure) == old @cents(measure) - cents_in(result, measure)
    }
  }

  claim every holder: Text {
    every measure: Measure {
      if succeeds {
        @cents_at(holder, measure)
          == old @cents_at(holder, measure)
            - if holder == entry.company { cents_in(result, measure) } else { 0 }
      }
    }
  }

  claim every stock: Stock {
    if stock.company == entry.company and stock.item == item {
      fails == (units_from(source, old @layers(stock)) < quantity)
        and @units(stock) == old @units(stock) - if succeeds { quantity } else { 0 }
        and every trace: Trace {
          if succeeds {
            @traced(stock, trace) == old @traced(stock, trace) - traced_in(result, trace)
          }
        }
    } else {
      @layers(stock) == old @layers(stock)
    }
  }

  claim every stock: Stock {
    if succeeds and source is :any_layer {
      is_newest_part(@layers(stock), old @layers(stock))
        and keeps_its_share(@layers(stock), old @layers(stock))
    }
  }

  stock = Stock { company: entry.company, item }
  edit shelf = @shelves.get_or_insert(stock, Shelf())
  draw = shelf.draw(quantity, source) catch e {
    fail NotEnough { entry: entry.id, needed: quantity, available: e.available }
  }

  note_draw(edit @changes, stock, draw)
  draw.taken
}

fn note_draw(edit changes: List<Change>, stock: Stock, draw: Draw) {
  for gone in draw.taken { changes.push(:removed(gone.arrival)) }
  if draw.rest is some(rest) { changes.push(:added(stock, rest)) }
}
