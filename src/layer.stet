// A layer is a batch of identical units that came into a company's stock together. Only this module
// can change what a layer is worth.
import json { Json }
import time { Date }

pub type Money = Decimal(2)
pub type Quantity = Int where 1 <= it <= 1_000_000_000_000

// When goods came into stock. An entry that brings in several layers numbers them by `part`.
pub data Arrival { date: Date, entry: Int, part: Int }
pub Arrival is Ordered

// What a return has to know: the shipment, and how old the goods were when the seller had them.
pub data Origin { shipment: Int, age: Arrival }

// It's negative if the goods were sold below book value. It has no origin once they've been
// assembled into something else, since they can't be returned after that.
pub data Markup { seller: Text, amount: Money, origin: Origin? = none }

// Amounts are for the whole layer, and not for each unit. The latest markup is last.
pub type Value {
  pub readonly original_cost: Money,
  pub readonly added_cost: Money,
  pub readonly markups: List<Markup>,
  pub readonly book_value: Money,
}
  claim @book_value == @original_cost + @added_cost + @markups.sum(markup => markup.amount)

pub Value is Json

// No two layers in stock have the same `arrival`. A layer's `age` is its place in the queue, which
// is its arrival too, unless its goods were returned and got their old place back.
pub data Layer { arrival: Arrival, age: Arrival, quantity: Quantity, value: Value }

// The things that have to be accounted for as goods move.
pub type Measure = original_cost | added_cost | book_value | markup_by(Text)

pub spec fn booked_by(markups: [Markup], company: Str) -> Int {
  markups.sum(markup => if markup.seller == company { markup.amount.units } else { 0 })
}

pub spec fn Value.cents(self, measure: Measure) -> Int {
  match measure {
    :original_cost => @original_cost.units
    :added_cost => @added_cost.units
    :book_value => @book_value.units
    :markup_by(company) => booked_by(@markups, company)
  }
}

pub spec fn cents_in(layers: [Layer], measure: Measure) -> Int {
  layers.sum(layer => layer.value.cents(measure))
}

pub spec fn units_in(layers: [Layer]) -> Int { layers.sum(layer => layer.quantity) }

// What can be followed by shipment, until the goods are assembled. Goods are returnable while that
// seller's shipment is the latest that they came by. `units_queued` are those whose place in the
// queue is that date's and that entry's.
pub type Trace =
  | markup_on(shipment: Int)
  | returnable_markup(shipment: Int, seller: Text)
  | returnable_units(shipment: Int, seller: Text)
  | units_queued(date: Date, entry: Int)

pub spec fn booked_on(markups: [Markup], shipment: Int) -> Int {
  markups.sum(markup => if markup.origin?.shipment == shipment { markup.amount.units } else { 0 })
}

pub spec fn Layer.traced(self, trace: Trace) -> Int {
  match trace {
    :markup_on(shipment) => booked_on(@value.markups, shipment)
    :returnable_markup(shipment, seller) =>
      @value.latest_markup(shipment, seller)?.amount.units else 0
    :returnable_units(shipment, seller) => if @value.latest_markup(shipment, seller) is none {
      0
    } else {
      @quantity
    }
    :units_queued(date, entry) => if @age.date == date and @age.entry == entry {
      @quantity
    } else {
      0
    }
  }
}

spec fn Value.latest_markup(self, shipment: Int, seller: Str) -> Markup? {
  latest = try @markups.last()
  origin = try latest.origin
  if origin.shipment == shipment and latest.seller == seller { latest } else { none }
}

pub spec fn traced_in(layers: [Layer], trace: Trace) -> Int {
  layers.sum(layer => layer.traced(trace))
}

pub fn Value.new(
  original_cost: Money,
  added_cost: Money,
  take markups: List<Markup> = [],
) -> Value {
  book_value = original_cost + added_cost + markups.sum(markup => markup.amount)
  Value { original_cost, added_cost, markups, book_value }
}

pub fn Value.add_cost(edit self, amount: Money) {
  @added_cost += amount
  @book_value += amount
}

// Returns the value in the buyer's books, once `seller` has sold these goods for `price`.
pub fn Value.resold(self, seller: Str, origin: Origin, price: Money, added_cost: Money) -> Value {
  claim result.book_value == price + added_cost
  claim result.original_cost == @original_cost and result.added_cost == @added_cost + added_cost
  claim every company: Text {
    booked_by(result.markups, company)
      == booked_by(@markups, company)
        + if company == seller { (price - @book_value).units } else { 0 }
  }

  Value {
    original_cost: @original_cost,
    added_cost: @added_cost + added_cost,
    markups: @markups + [Markup { seller, amount: price - @book_value, origin }],
    book_value: price + added_cost,
  }
}

// Whether the latest markup on these goods is the one that `seller` booked on that shipment.
pub fn Value.came_by(self, shipment: Int, seller: Str) -> Bool {
  @markups.last() is some(latest)
    and latest.seller == seller
    and latest.origin?.shipment == shipment
}

// Takes off the latest markup, and returns it.
pub fn Value.reverse_markup(edit self) -> Markup {
  require not @markups.is_empty()
  claim old @markups == @markups + [result]
  claim @original_cost == old @original_cost and @added_cost == old @added_cost

  latest = @markups.remove(@markups.size - 1)
  @book_value -= latest.amount
  latest
}

// Whether `share` is within a cent of `part` out of `whole` of `amount`.
pub spec fn is_fair(share: Money, amount: Money, part: Int, whole: Int) -> Bool {
  -whole <= share.units * whole - amount.units * part <= whole
}

// Whether each of its costs and markups is a fair share of those in `all`.
pub spec fn Value.is_share_of(self, all: Value, part: Int, whole: Int) -> Bool {
  is_fair(@original_cost, all.original_cost, part, whole)
    and is_fair(@added_cost, all.added_cost, part, whole)
    and is_fair(@book_value, all.book_value, part, whole)
    and @markups.size == all.markups.size
    and every at, markup in all.markups { is_fair(@markups[at].amount, markup.amount, part, whole) }
}

// Whether it's within half a cent.
pub spec fn is_nearest(share: Money, amount: Money, part: Int, whole: Int) -> Bool {
  -whole <= 2 * (share.units * whole - amount.units * part) <= whole
}

// The share of an amount that isn't negative, with half a cent rounded up.
pub spec fn rounded(amount: Money, part: Int, whole: Int) -> Int {
  if whole > 0 { (2 * amount.units * part + whole) / (2 * whole) } else { 0 }
}

// Returns `part` out of `whole` of `amount`, to the nearest cent.
pub fn share(amount: Money, part: Int, whole: Int) -> Money {
  require 0 <= part <= whole, whole > 0
  claim is_nearest(result, amount, part, whole)
  claim if part == whole { result == amount }
  claim if amount >= 0 { result.units == rounded(amount, part, whole) }

  amount.mul_div(part, whole, :half_up) else panic("a share is no larger than the amount")
}

proof fn share_grows_with_amount(a: Money, b: Money, part: Int, whole: Int) {
  require 0 <= part <= whole, whole > 0
  claim if a <= b {
    0 <= share(b, part, whole).units - share(a, part, whole).units <= b.units - a.units
  }

  claim if b <= a {
    0 <= share(a, part, whole).units - share(b, part, whole).units <= a.units - b.units
  }
}

// Returns the value of `part` out of `whole` units, and the value of the others.
//
// It rounds the running total, and not each amount by itself. Otherwise a cost could round down
// while a loss rounds up, and leave goods with a book value below zero.
pub fn Value.split(self, part: Int, whole: Int) -> (Value, Value) {
  require 0 <= part <= whole, whole > 0

  // No cent is lost, made up, or moved to another heading or company.
  claim every measure: Measure {
    result.0.cents(measure) + result.1.cents(measure) == @cents(measure)
  }

  claim every shipment: Int {
    booked_on(result.0.markups, shipment) + booked_on(result.1.markups, shipment)
      == booked_on(@markups, shipment)
  }

  // Each amount is shared out in proportion to the units.
  claim is_fair(result.0.original_cost, @original_cost, part, whole)
  claim is_fair(result.0.added_cost, @added_cost, part, whole)
  claim is_fair(result.0.book_value, @book_value, part, whole)
  claim result.0.markups.size == result.1.markups.size == @markups.size
  claim every at, markup in @markups {
    is_fair(result.0.markups[at].amount, markup.amount, part, whole)
      and are_parts_of(result.0.markups[at], result.1.markups[at], markup)
  }

  claim result.1.is_share_of(self, whole - part, whole)

  // The book values, which the holder sees, don't depend on whose costs and markups are in them.
  claim result.0.book_value == share(@book_value, part, whole)

  // Rounding never turns a profit into a loss or the reverse, or makes goods worth less than
  // nothing.
  claim every at, markup in @markups { is_within(result.0.markups[at].amount, markup.amount) }
  claim if @book_value >= 0 { result.0.book_value >= 0 and result.1.book_value >= 0 }

  original_cost = share(@original_cost, part, whole)
  var total = @original_cost + @added_cost
  var book_value = share(total, part, whole)
  added_cost = book_value - original_cost

  var taken = List<Markup>(), left = List<Markup>()
  for at, markup in @markups {
    invariant total == @original_cost + @added_cost + @markups[..at].sum(each => each.amount)

    // Both sides add up, since each share is the step between two rounded running totals.
    invariant book_value == original_cost + added_cost + taken.sum(each => each.amount)
    invariant total - book_value
      == @original_cost + @added_cost - original_cost - added_cost + left.sum(each => each.amount)
    invariant book_value == share(total, part, whole)
    invariant taken.size == left.size == at

    invariant every company: Text {
      booked_by(taken, company) + booked_by(left, company) == booked_by(@markups[..at], company)
    }

    invariant every shipment: Int {
      booked_on(taken, shipment) + booked_on(left, shipment) == booked_on(@markups[..at], shipment)
    }

    spec before = total
    total += markup.amount
    proof share_grows_with_amount(before, total, part, whole)
    amount = share(total, part, whole) - book_value
    book_value += amount
    taken.push(Markup { ..markup, amount })
    left.push(Markup { ..markup, amount: markup.amount - amount })
  }

  rest = Value {
    original_cost: @original_cost - original_cost,
    added_cost: @added_cost - added_cost,
    markups: left,
    book_value: @book_value - book_value,
  }

  (Value { original_cost, added_cost, markups: taken, book_value }, rest)
}

// Returns `units` of the layer, and the others.
pub fn Layer.split(self, units: Quantity) -> (Layer, Layer) {
  require units < @quantity
  claim result.0.quantity == units and result.1.quantity == @quantity - units
  claim result.0.arrival == result.1.arrival == @arrival and result.0.age == result.1.age == @age
  claim every measure: Measure {
    result.0.value.cents(measure) + result.1.value.cents(measure) == @value.cents(measure)
  }

  claim every trace: Trace {
    result.0.traced(trace) + result.1.traced(trace) == @traced(trace)
  }

  (part, others) = @value.split(units, @quantity)
  (
    Layer { arrival: @arrival, age: @age, quantity: units, value: part },
    Layer { arrival: @arrival, age: @age, quantity: @quantity - units, value: others },
  )
}

spec fn is_within(share: Money, amount: Money) -> Bool {
  0 <= share <= amount or amount <= share <= 0
}

spec fn are_parts_of(a: Markup, b: Markup, markup: Markup) -> Bool {
  a.amount + b.amount == markup.amount
    and a.seller == b.seller == markup.seller
    and a.origin == b.origin == markup.origin
}

// Returns the value of all of the layers together, with one markup for each company.
pub fn combine(layers: [Layer]) -> Value {
  claim every measure: Measure { result.cents(measure) == cents_in(layers, measure) }

  var total = Value(0, 0)
  for layer in layers { total.absorb(layer.value) }
  total
}

// Returns one markup for each company.
pub fn by_company(markups: [Markup]) -> List<Markup> {
  claim every company: Text { booked_by(result, company) == booked_by(markups, company) }

  var totals = List<Markup>()
  add_by_company(edit totals, markups)
  totals
}

fn add_by_company(edit totals: List<Markup>, markups: [Markup]) {
  claim totals.sum(each => each.amount)
    == (old totals).sum(each => each.amount) + markups.sum(each => each.amount)
  claim every company: Text {
    booked_by(totals, company) == booked_by(old totals, company) + booked_by(markups, company)
  }

  for markup in markups {
    match totals.find_where(each => each.seller == markup.seller) {
      some(at) => totals[at].amount += markup.amount
      none => totals.push(Markup { seller: markup.seller, amount: markup.amount })
    }
  }
}

fn Value.absorb(edit self, other: Value) {
  claim every measure: Measure {
    @cents(measure) == old @cents(measure) + other.cents(measure)
  }

  add_by_company(edit @markups, other.markups)
  @original_cost += other.original_cost
  @added_cost += other.added_cost
  @book_value += other.book_value
}
