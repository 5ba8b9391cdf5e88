// The goods that outside customers hold, by the sale that took them.
import time { Date }
import ./layer { Layer, Quantity }
import ./shelf { Shortage }

// An outside sale. Sales are in the order that they took effect.
pub data Sale { date: Date, id: Int }
pub Sale is Ordered

// The layer's `arrival` is when the sale took it, and its `age` is the place that it had in the
// queue. No two sold layers have the same `arrival`.
pub data Sold { sale: Sale, layer: Layer }

// `taken` has the last that was sold first. `rest` is what stays sold of the last layer in it, if
// only part of that was needed.
pub data Recall { taken: List<Sold>, rest: Sold? }

// Takes back the last units that a sale took. `goods` may be in any order.
pub fn recall(edit goods: List<Sold>, quantity: Quantity, sale: Int) -> Recall {
  available = goods.sum(each => if each.sale.id == sale { each.layer.quantity } else { 0 })
  if available < quantity { fail Shortage { available } }

  var wanted = List<Sold>()
  for each in replace(edit goods, []) {
    if each.sale.id == sale { wanted.push(each) } else { goods.push(each) }
  }

  wanted.sort_by(each => (each.sale, each.layer.arrival))
  var taken = List<Sold>(), rest: Sold? = none
  var needed: Int = quantity
  while needed > 0 {
    last = wanted.pop() else never
    if last.layer.quantity <= needed {
      needed -= last.layer.quantity
      taken.push(last)
    } else {
      (part, others) = last.layer.split(needed)
      stays = Sold { sale: last.sale, layer: others }
      taken.push(Sold { sale: last.sale, layer: part })
      wanted.push(stays)
      rest = stays
      needed = 0
    }
  }

  goods.append(wanted)
  Recall { taken, rest }
}
