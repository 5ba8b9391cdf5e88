// How layer_rows fills the books from the database, and finds out what to save.
part of books

// A layer that's partly used is removed, and then added again with what's left.
pub type Change =
  | added(Stock, Layer)
  | removed(Arrival)
  | sold(Stock, List<Sold>)
  | recalled(Arrival)

// Puts back a layer that was saved.
pub fn Books.load(edit self, stock: Stock, take saved: Layer) {
  @shelves.get_or_insert(stock, Shelf()).put(saved)
}

pub fn Books.load_sold(edit self, stock: Stock, take saved: Sold) {
  @sales.get_or_insert(stock, []).push(saved)
}

// Returns what has to be saved since the last call, in order.
pub fn Books.take_changes(edit self) -> List<Change> { replace(edit @changes, []) }

// Puts `others` in place of the books' shelves for those stocks, and leaves the books' in `others`.
pub fn Books.swap_shelves(edit self, edit others: Map<Stock, Shelf>) {
  for stock, edit other in others {
    swap(edit @shelves.get_or_insert(stock, Shelf()), edit other)
  }
}
