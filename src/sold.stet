// The goods that outside customers hold, by the sale that took them.
import time { Date }
import ./layer { Layer, Quantity }
import ./shelf { Shortage }

// An outside sale. Sales are in the order that they took effect.
pub data Sale { date: Date, id: Int }
pub Sale is Ordered

// The layer's `arrival` is when the sale took it, and its `age` is the place that it had in the
// queue. No two sold layers have the same `arrival`.
pub data Sold { sale: Sale, layer: Layer }

// Which sold goods may come back: those of one sale, or those that came by one shipment.
pub type Wanted = sale(id: Int) | shipment(id: Int, seller: Text)

pub fn Wanted.includes(self, sold: Sold) -> Bool {
  match self {
    :sale(id) => sold.sale.id == id
    :shipment(id, seller) => sold.layer.value.came_by(id, seller)
  }
}

pub fn available(goods: [Sold], wanted: Wanted) -> Int {
  goods.sum(each => if wanted.includes(each) { each.layer.quantity } else { 0 })
}

// `taken` has the last that was sold first. `rest` is what stays sold of the last layer in it, if
// only part of that was needed.
pub data Recall { taken: List<Sold>, rest: Sold? }

// Takes units back from the latest sale first, and within a sale the last taken first. `goods` may
// be in any order.
pub fn recall(edit goods: List<Sold>, quantity: Quantity, wanted: Wanted) -> Recall {
  units = available(goods, wanted)
  if units < quantity { fail Shortage { available: units } }

  var stack = List<Sold>()
  for each in replace(edit goods, []) {
    if wanted.includes(each) { stack.push(each) } else { goods.push(each) }
  }

  stack.sort_by(each => (each.sale, each.layer.arrival))
  var taken = List<Sold>(), rest: Sold? = none
  var needed: Int = quantity
  while needed > 0 {
    last = stack.pop() else never
    if last.layer.quantity <= needed {
      needed -= last.layer.quantity
      taken.push(last)
    } else {
      (part, others) = last.layer.split(needed)
      stays = Sold { sale: last.sale, layer: others }
      taken.push(Sold { sale: last.sale, layer: part })
      stack.push(stays)
      rest = stays
      needed = 0
    }
  }

  goods.append(stack)
  Recall { taken, rest }
}

pub data Gap { sale: Sale, quantity: Quantity }

// How many units each sale has lost, in the order that they were taken back.
pub fn gaps(taken: [Sold]) -> List<Gap> {
  var found = List<Gap>()
  for each in taken {
    if found.last()?.sale == each.sale {
      found[found.size - 1].quantity += each.layer.quantity
    } else {
      found.push(Gap { sale: each.sale, quantity: each.layer.quantity })
    }
  }

  found
}
