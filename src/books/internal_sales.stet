// An internal sale, or shipment, moves goods to another company, and books the seller's markup.
part of books

fn Books.ship(edit self, entry: Entry, shipment: Shipment) -> Effect {
  claim if succeeds and shipment.to != entry.company {
    is_shipped(old self, self, entry, shipment, result.markup_booked)
  }

  goods = @draw(entry, shipment.item, shipment.quantity)
  @put(shipment.to, shipment.item, resell(goods, entry, shipment))
  goods_out = layer.combine(goods)
  Effect { goods_out, markup_booked: shipment.price - goods_out.book_value }
}

// Each layer that the seller draws on stays a layer of its own at the buyer, with the same price
// for each unit.
fn resell(goods: [Layer], entry: Entry, shipment: Shipment) -> List<Layer> {
  proved require units_in(goods) == shipment.quantity
  claim units_in(result) == shipment.quantity
  claim every measure: Measure {
    is_resale(result, goods, measure, entry.company, shipment.price, shipment.added_cost)
  }

  claim is_traced_resale(result, goods, entry, shipment.price)

  // The buyer's book values come from the shipment and the quantities, and from none of the
  // seller's costs.
  claim result.size == goods.size
  claim every at in 0..goods.size { is_priced(result[at], goods, at, shipment) }

  // They join the buyer's queue, and keep a note of their place in the seller's for a return.
  claim traced_in(result, :units_queued(entry.date, entry.id)) == shipment.quantity
  claim every at in 0..goods.size {
    result[at].value.markups.last()?.origin?.age == goods[at].age
  }

  // Rounding the running totals leaves no cent out.
  var received = List<Layer>(), units = 0, priced: Money = 0, added: Money = 0
  for part, sent in goods {
    invariant if units == shipment.quantity {
      priced == shipment.price and added == shipment.added_cost
    }

    invariant every measure: Measure {
      is_resale(received, goods[..part], measure, entry.company, priced, added)
    }

    invariant is_traced_resale(received, goods[..part], entry, priced)
    invariant received.size == part and units == units_in(goods[..part])
    invariant priced.units == layer.rounded(shipment.price, units, shipment.quantity)
    invariant added.units == layer.rounded(shipment.added_cost, units, shipment.quantity)
    invariant traced_in(received, :units_queued(entry.date, entry.id)) == units

    units += sent.quantity
    price = layer.share(shipment.price, units, shipment.quantity) - priced
    added_cost = layer.share(shipment.added_cost, units, shipment.quantity) - added
    priced += price
    added += added_cost

    origin = Origin { shipment: entry.id, age: sent.age }
    value = sent.value.resold(entry.company, origin, price, added_cost)
    arrived = new_layer(entry, part, sent.quantity, value)
    spec markup = price.units - sent.value.book_value.units
    prove every id: Int {
      arrived.traced(:markup_on(id))
        == sent.traced(:markup_on(id)) + if id == entry.id { markup } else { 0 }
    }

    received.push(arrived)
  }

  received
}

// ## For claims

spec fn is_shipped(
  before: Books,
  after: Books,
  entry: Entry,
  shipment: Shipment,
  booked: Money,
) -> Bool {
  (seller, buyer, item) = (entry.company, shipment.to, shipment.item)
  gain(before, after, buyer, item, :returnable_units(entry.id, seller)) == shipment.quantity
    and gain(before, after, buyer, item, :returnable_markup(entry.id, seller)) == booked.units
    and every id: Int {
      gain(before, after, seller, item, :markup_on(id))
          + gain(before, after, buyer, item, :markup_on(id))
        == if id == entry.id { booked.units } else { 0 }
    }
}

spec fn is_priced(received: Layer, sent: [Layer], at: Int, shipment: Shipment) -> Bool {
  0 <= at < sent.size
    and received.quantity == sent[at].quantity
    and received.value.book_value.units
      == paid_for(units_in(sent[..at]) + received.quantity, shipment)
        - paid_for(units_in(sent[..at]), shipment)
}

spec fn paid_for(units: Int, shipment: Shipment) -> Int {
  layer.rounded(shipment.price, units, shipment.quantity)
    + layer.rounded(shipment.added_cost, units, shipment.quantity)
}

spec fn is_resale(
  received: [Layer],
  sent: [Layer],
  measure: Measure,
  seller: Str,
  price: Money,
  added_cost: Money,
) -> Bool {
  markup = price.units - cents_in(sent, :book_value)
  cents_in(received, measure)
    == cents_in(sent, measure) + match measure {
      :original_cost => 0
      :added_cost => added_cost.units
      :book_value => markup + added_cost.units
      :markup_by(company) => if company == seller { markup } else { 0 }
    }
}

spec fn is_traced_resale(received: [Layer], sent: [Layer], entry: Entry, price: Money) -> Bool {
  markup = price.units - cents_in(sent, :book_value)
  traced_in(received, :returnable_units(entry.id, entry.company)) == units_in(sent)
    and traced_in(received, :returnable_markup(entry.id, entry.company)) == markup
    and every id: Int {
      traced_in(received, :markup_on(id))
        == traced_in(sent, :markup_on(id)) + if id == entry.id { markup } else { 0 }
    }
}
