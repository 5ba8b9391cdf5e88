// What each kind of entry does to the group's stock. This file has the rules that they all keep, as
// the claims of `Books.post`, and books/ has the code for each kind.
part books/purchases, books/internal_sales, books/internal_returns, books/exchanges
part books/assemblies, books/disposals, books/outside_returns
part books/moves, books/saving, books/claim_terms

import json { Json }
import ./layer {
  Arrival, Layer, Measure, Money, Origin, Quantity, Trace, Value, cents_in, traced_in, units_in,
}
import ./movement {
  Assembly, Entry, Goods, OutsideReturn, Purchase, InternalReturn, Shipment, Stock, units_of,
}
import ./shelf { Draw, Shelf, Source, is_newest_part, keeps_its_share, units_from }
import ./sold {
  Sale, Sold, Wanted, cents_sold, traced_sold, units_of_sale, units_sold, units_wanted,
}

// The shelves and the sold goods that some entries need, and not always all of the group's.
pub type Books { shelves: Map<Stock, Shelf>, sales: Map<Stock, List<Sold>>, changes: List<Change> }

// What an entry did.
pub data Effect {
  goods_out: Value,                // The goods that it took from its company's stock.
  markup_booked: Money = 0,        // By the seller in an internal sale.
  markup_reversed: Money = 0,      // For the seller, in an internal return.
  goods_back: Value? = none,       // What came back out of outside sales.
  goods_exchanged: Value? = none,  // What those sales took instead.
}

pub Effect is Json { is_saved = true }

// For an assembly, `part` is the position of the part that's short.
pub data NotEnough { entry: Int, needed: Int, available: Int, part: Int? = none }

pub fn Books.new() -> Books { Books { shelves: Map(), sales: Map(), changes: [] } }

// If this fails, part of the entry may have been applied, so the books have to be thrown away.
pub fn Books.post(edit self, entry: Entry) -> Effect {
  claim every measure: Measure {
    if succeeds {
      @cents(measure)
        == old @cents(measure) + net_inflow(entry, result, measure) + regained(result, measure)
    }
  }

  // Customers hold what sales have taken, less what has come back out of them.
  claim every measure: Measure {
    if succeeds {
      @cents_outside(measure)
        == old @cents_outside(measure)
          - regained(result, measure)
          + if entry.movement is :outside_sale(_) { result.goods_out.cents(measure) } else { 0 }
    }
  }

  // A company's markup booked, less that reversed, is in stock, with customers or written off.
  claim every company: Text {
    if succeeds { accounts_for_markup(old self, self, entry, result, company) }
  }

  // A sale keeps its number of units, even in an exchange, until its customer brings some back.
  claim if succeeds { moves_sold_units(old self, self, entry) }

  // Goods keep each shipment's markup and their place in the queue, while they're sold and after.
  claim if succeeds and entry.movement is :outside_sale(_) | :outside_return(_) {
    keeps_traces(old self, self)
  }

  // Goods only come out of a sale by a return, and are only exchanged once none are left in stock.
  claim if succeeds {
    (result.goods_exchanged is not none) == needs_exchange(old self, entry)
      and (result.goods_back is not none)
        == (needs_exchange(old self, entry) or entry.movement is :outside_return(_))
  }

  // Each stock gains and loses just the units that the entry names, and the others are left alone.
  claim if succeeds { moves_units(old self, self, entry) }
  claim every stock: Stock {
    if entry.units_received(stock) == 0 and entry.units_given(stock) == 0 {
      @layers(stock) == old @layers(stock)
    }
  }

  // The oldest units go first, unless they're being returned.
  claim if succeeds and entry.movement is not :internal_return(_) {
    takes_oldest(old self, self, entry)
  }

  // Goods that come in are as old as the entry, unless they're being returned.
  claim if succeeds and entry.movement is not :internal_return(_) | :outside_return(_) {
    queues_by_date(old self, self, entry)
  }

  // It's refused if it needs more than its company holds. Only a return can be refused otherwise.
  claim every stock: Stock {
    if entry.units_given(stock) > old @units(stock) { fails }
  }

  claim if fails and entry.movement is not :internal_return(_) | :outside_return(_) {
    any stock: Stock { entry.units_given(stock) > old @units(stock) }
  }

  // The goods' costs and markups leave the entry's company, and reach the one that gets the goods.
  claim every holder: Text {
    every measure: Measure {
      if succeeds {
        @cents_at(holder, measure)
          == old @cents_at(holder, measure) + net_inflow_at(holder, entry, result, measure)
      }
    }
  }

  // Only an outside sale or a write-off lets cost out of the group's stock, or touches the markup
  // of a company that isn't the seller. What comes out of a sale, or goes into it instead, counts
  // as that sale's.
  claim if succeeds
      and entry.movement is not :outside_sale(_) | :write_off(_)
      and result.goods_back is none {
    @cents(:original_cost) >= old @cents(:original_cost)
      and @cents(:added_cost) >= old @cents(:added_cost)
      and every company: Text {
        is_seller(company, entry) or @cents(:markup_by(company)) == old @cents(:markup_by(company))
      }
  }

  claim if succeeds and entry.movement is :internal_sale(shipment) {
    result.markup_booked == shipment.price - result.goods_out.book_value
  }

  // The buyer can then return all of the goods, with all of that markup.
  claim if succeeds
      and entry.movement is :internal_sale(shipment)
      and shipment.to != entry.company {
    is_shipped(old self, self, entry, shipment, result.markup_booked)
  }

  // An internal return is refused just if too few of its shipment's units are in stock or sold, or
  // the buyer holds too few in all.
  claim if entry.movement is :internal_return(returned) {
    fails == (returnable_units(old self, entry, returned) < returned.quantity)
  }

  // An outside return is refused just if too few are still sold by that sale of the company's.
  claim if entry.movement is :outside_return(returned) {
    fails == (still_with_customer(old self, entry, returned) < returned.quantity)
  }

  claim if succeeds
      and entry.movement is :internal_return(returned)
      and returned.to != entry.company {
    is_returned(old self, self, entry, returned, result.markup_reversed)
  }

  match entry.movement {
    :purchase(purchase) => @buy(entry, purchase)
    :internal_sale(shipment) => @ship(entry, shipment)
    :internal_return(returned) => @internal_return(entry, returned)
    :assembly(assembly) => @assemble(entry, assembly)
    :outside_sale(goods) => @sell(entry, goods)
    :write_off(goods) => @write_off(entry, goods)
    :outside_return(returned) => @outside_return(entry, returned)
  }
}
