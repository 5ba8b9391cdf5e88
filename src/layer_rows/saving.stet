// Turns the books' changes into rows, and decides when to save them.
part of layer_rows

type RowWriter {
  // The row of each layer in the books, to be ended when that layer goes.
  current: Map<Arrival, LayerRow> = Map(),
  current_sold: Map<Arrival, SoldRow> = Map(),

  // Only a return ends a sold layer's row. So if the entries have none, new ones are left out of
  // `current_sold`, or a sale of a million layers wouldn't fit in a request's memory.
  keeps_new_sold_rows: Bool,
  unsaved: Unsaved = Unsaved {},
}

fn RowWriter.new(entries: [Entry]) -> RowWriter {
  RowWriter {
    keeps_new_sold_rows: entries.any(
      entry => entry.movement is :internal_return(_) | :outside_return(_)
    ),
  }
}

// Takes all of the changes that `entry` made. Some may stay unsaved until `save`.
fn RowWriter.write(edit self, edit tx: Tx, entry: Entry, take changes: List<Change>) {
  for change in changes {
    match change {
      :added(stock, layer) => @add_layer(entry, stock, layer)
      :removed(arrival) => @end_layer(entry, arrival)
      :sold(stock, goods) => for sold in goods {
        @add_sold(entry, stock, sold)
        @save_partway(edit tx, entry)
      }
      :recalled(arrival) => @end_sold(entry, arrival)
    }

    @save_partway(edit tx, entry)
  }

  @save_if_full(edit tx)
}

fn RowWriter.add_layer(edit self, entry: Entry, stock: Stock, layer: Layer) {
  row = LayerRow(stock, layer, from: entry)
  @current[layer.arrival] = row
  @unsaved.put(layer.arrival, row)
}

fn RowWriter.end_layer(edit self, entry: Entry, arrival: Arrival) {
  row = @current.swap_remove(arrival) else panic("a layer is loaded or added before it goes")
  @unsaved.put(arrival, row.ended_by(entry))
}

fn RowWriter.add_sold(edit self, entry: Entry, stock: Stock, sold: Sold) {
  row = SoldRow(stock, sold, from: entry)
  if @keeps_new_sold_rows { @current_sold[sold.layer.arrival] = row }
  @unsaved.put_sold(sold.layer.arrival, row)
}

fn RowWriter.end_sold(edit self, entry: Entry, arrival: Arrival) {
  row = @current_sold.swap_remove(arrival) else panic("a layer is sold before it comes back")
  @unsaved.put_sold(arrival, SoldRow { ..row, goods: row.goods.ended_by(entry) })
}

// ## When rows are saved

// One entry may write thousands of rows, or rows with hundreds of markups, so even a short run of
// entries could fill the memory.
const max_unsaved = 200_000

// An entry's rows usually wait for its end. An assembly or an exchange may draw on a layer twice,
// and so replace a row that it has just added, which can't be done once that row is saved. An
// outside sale never does, and its two rows for each layer may be too many to hold.
fn RowWriter.save_partway(edit self, edit tx: Tx, entry: Entry) {
  if entry.movement is :outside_sale(_) { @save_if_full(edit tx) }
}

fn RowWriter.save_if_full(edit self, edit tx: Tx) {
  if @unsaved.size > max_unsaved { @save(edit tx) }
}

fn RowWriter.save(edit self, edit tx: Tx) {
  _ = tx.insert_all(
    access.layers_for_posting(),
    @unsaved.rows.values(),
    on_conflict: "{end_saved_row}",
  )
  sold_rows.save(edit tx, @unsaved.sold.values())
  @unsaved = Unsaved {}
}

// Rows that have been added or ended, by their `arrival` and `from_entry`. `size` counts each of
// them, and each of their markups.
type Unsaved {
  rows: Map<(Arrival, Int), LayerRow> = Map(),
  sold: Map<(Arrival, Int), SoldRow> = Map(),
  size: Int = 0,
}

fn Unsaved.put(edit self, arrival: Arrival, take row: LayerRow) {
  key = (arrival, row.from_entry)
  if not @rows.has(key) { @size += 1 + row.markups.value.size() }
  @rows[key] = row
}

fn Unsaved.put_sold(edit self, arrival: Arrival, take row: SoldRow) {
  key = (arrival, row.goods.from_entry)
  if not @sold.has(key) { @size += 1 + row.goods.markups.value.size() }
  @sold[key] = row
}
