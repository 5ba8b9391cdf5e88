// The goods that outside customers hold, by the sale that took them.
import time { Date }
import ./layer { Layer, Measure, Quantity, Trace, cents_in, traced_in, units_in }
import ./shelf { Shortage, is_share }

// An outside sale. Sales are in the order that they took effect.
pub data Sale { date: Date, id: Int }
pub Sale is Ordered

// The layer's `arrival` is when the sale took it, and its `age` is the place that it had in the
// queue. No two sold layers have the same `arrival`.
pub data Sold { sale: Sale, layer: Layer }

pub spec fn cents_sold(goods: [Sold], measure: Measure) -> Int {
  goods.sum(each => each.layer.value.cents(measure))
}

pub spec fn traced_sold(goods: [Sold], trace: Trace) -> Int {
  goods.sum(each => each.layer.traced(trace))
}

pub spec fn units_sold(goods: [Sold]) -> Int { goods.sum(each => each.layer.quantity) }

pub spec fn units_of_sale(goods: [Sold], id: Int) -> Int {
  goods.sum(each => if each.sale.id == id { each.layer.quantity } else { 0 })
}

pub fn by_sale(sale: Sale, take layers: List<Layer>) -> List<Sold> {
  claim every measure: Measure { cents_sold(result, measure) == cents_in(old layers, measure) }
  claim every trace: Trace { traced_sold(result, trace) == traced_in(old layers, trace) }
  claim every id: Int {
    units_of_sale(result, id) == if id == sale.id { units_in(old layers) } else { 0 }
  }

  layers.map(layer => Sold { sale, layer })
}

// Which sold goods may come back: those of one sale, or those that came by one shipment.
pub type Wanted = sale(id: Int) | shipment(id: Int, seller: Text)

pub fn Wanted.includes(self, sold: Sold) -> Bool {
  match self {
    :sale(id) => sold.sale.id == id
    :shipment(id, seller) => sold.layer.value.came_by(id, seller)
  }
}

pub spec fn units_wanted(goods: [Sold], wanted: Wanted) -> Int {
  match wanted {
    :sale(id) => units_of_sale(goods, id)
    :shipment(id, seller) => traced_sold(goods, :returnable_units(id, seller))
  }
}

pub fn available(goods: [Sold], wanted: Wanted) -> Int {
  claim result == units_wanted(goods, wanted)

  goods.sum(each => if wanted.includes(each) { each.layer.quantity } else { 0 })
}

// Whether every unit and cent of `whole` is in just one of `a` and `b`.
pub spec fn is_divided(whole: [Sold], a: [Sold], b: [Sold]) -> Bool {
  (every measure: Measure {
    cents_sold(a, measure) + cents_sold(b, measure) == cents_sold(whole, measure)
  })
    and (every trace: Trace {
      traced_sold(a, trace) + traced_sold(b, trace) == traced_sold(whole, trace)
    })
    and every id: Int {
      units_of_sale(a, id) + units_of_sale(b, id) == units_of_sale(whole, id)
    }
}

// Whether it's all of `whole`, or some of its units with their share of each cost and markup.
spec fn Sold.is_part_of(self, whole: Sold) -> Bool {
  @sale == whole.sale
    and @layer.arrival == whole.layer.arrival
    and @layer.age == whole.layer.age
    and is_share(@layer, whole.layer)
}

spec fn Sold.is_no_later_than(self, other: Sold) -> Bool {
  (@sale, @layer.arrival) <= (other.sale, other.layer.arrival)
}

// `taken` has the last that was sold first. `rest` is what stays sold of the last layer in it, if
// only part of that was needed.
pub data Recall { taken: List<Sold>, rest: Sold? }

// Takes units back from the latest sale first, and within a sale the last taken first. `goods` may
// be in any order.
pub fn recall(edit goods: List<Sold>, quantity: Quantity, wanted: Wanted) -> Recall {
  claim fails == (units_wanted(old goods, wanted) < quantity)

  // What was sold has either come back or is still sold, and never both.
  claim if succeeds { units_sold(result.taken) == quantity }
  claim if succeeds { is_divided(old goods, result.taken, goods) }

  // Only goods that are wanted come back, and none of those while a later one stays.
  claim if succeeds {
    every back in result.taken { wanted.includes(back) }
  }

  claim if succeeds {
    every back in result.taken {
      every stays in goods {
        if wanted.includes(stays) { stays.is_no_later_than(back) }
      }
    }
  }

  claim if succeeds {
    every back in result.taken {
      any held in old goods { back.is_part_of(held) }
    }
  }

  units = available(goods, wanted)
  if units < quantity { fail Shortage { available: units } }

  var stack = List<Sold>()
  all = replace(edit goods, [])
  for at, each in take all {
    invariant is_divided((old goods)[..at], stack, goods)
    invariant units_sold(stack) == units_wanted((old goods)[..at], wanted)
    invariant every kept in stack { wanted.includes(kept) and (old goods).has(kept) }
    invariant every other in goods { not wanted.includes(other) }

    if wanted.includes(each) { stack.push(each) } else { goods.push(each) }
  }

  stack.sort_by(each => (each.sale, each.layer.arrival))
  var taken = List<Sold>(), rest: Sold? = none
  var needed: Int = quantity
  spec sorted = stack
  while needed > 0 {
    invariant needed >= 0 and units_sold(taken) + needed == quantity and units_sold(stack) >= needed
    invariant is_divided(sorted, taken, stack)
    invariant if needed > 0 { stack.size <= sorted.size and stack == sorted[..stack.size] }
    invariant every back in taken { wanted.includes(back) }
    invariant every back in taken {
      every stays in stack { stays.is_no_later_than(back) }
    }

    invariant every back in taken {
      any held in sorted { back.is_part_of(held) }
    }

    last = stack.pop() else never
    if last.layer.quantity <= needed {
      needed -= last.layer.quantity
      taken.push(last)
    } else {
      (part, others) = last.layer.split(needed)
      stays = Sold { sale: last.sale, layer: others }
      taken.push(Sold { sale: last.sale, layer: part })
      stack.push(stays)
      rest = stays
      needed = 0
    }
  }

  goods.append(stack)
  Recall { taken, rest }
}

pub data Gap { sale: Sale, quantity: Quantity }

pub spec fn units_missing(gaps: [Gap], id: Int) -> Int {
  gaps.sum(gap => if gap.sale.id == id { gap.quantity } else { 0 })
}

// How many units each sale has lost, in the order that they were taken back.
pub fn gaps(taken: [Sold]) -> List<Gap> {
  claim result.sum(gap => gap.quantity) == units_sold(taken)
  claim every id: Int { units_missing(result, id) == units_of_sale(taken, id) }

  var found = List<Gap>()
  for each in taken {
    if found.last()?.sale == each.sale {
      found[found.size - 1].quantity += each.layer.quantity
    } else {
      found.push(Gap { sale: each.sale, quantity: each.layer.quantity })
    }
  }

  found
}
