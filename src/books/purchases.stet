// A purchase brings in goods from outside the group.
part of books

fn Books.buy(edit self, entry: Entry, purchase: Purchase) -> Effect {
  value = Value(purchase.cost, purchase.added_cost)
  @put(entry.company, purchase.item, [new_layer(entry, 0, purchase.quantity, value)])
  Effect { goods_out: Value(0, 0) }
}
