// An outside sale and a write-off, which are the only entries that release markup.
part of books

fn Books.sell(edit self, entry: Entry, goods: Goods) -> Effect {
  proved require entry.movement == :outside_sale(goods)
  claim if succeeds {
    moves_units(old self, self, entry)
      and moves_sold_units(old self, self, entry)
      and keeps_traces(old self, self)
  }

  taken = @draw(entry, goods.item, goods.quantity)
  sale = Sale { date: entry.date, id: entry.id }
  goods_out = layer.combine(taken)
  @hand_over(entry, goods.item, sold.by_sale(sale, taken))
  Effect { goods_out }
}

fn Books.write_off(edit self, entry: Entry, goods: Goods) -> Effect {
  Effect { goods_out: layer.combine(@draw(entry, goods.item, goods.quantity)) }
}
