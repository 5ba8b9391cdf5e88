// An outside return brings goods back from a customer, out of the sale that took them.
part of books

fn Books.outside_return(edit self, entry: Entry, returned: OutsideReturn) -> Effect {
  proved require entry.movement == :outside_return(returned)
  claim if succeeds {
    moves_units(old self, self, entry)
      and moves_sold_units(old self, self, entry)
      and keeps_traces(old self, self)
  }

  back = @recall(entry, returned.item, returned.quantity, :sale(returned.sale))
  goods =
    List.filled_by(back.size, part => Layer { ..back[part].layer, arrival: arrival(entry, part) })
  @put(entry.company, returned.item, goods)
  Effect { goods_out: Value(0, 0), goods_back: layer.combine(goods) }
}

// ## For claims

spec fn still_with_customer(books: Books, entry: Entry, returned: OutsideReturn) -> Int {
  units_of_sale(books.sold(Stock { company: entry.company, item: returned.item }), returned.sale)
}
