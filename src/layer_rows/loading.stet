// Loads the rows that a run of entries may draw on, into the books and into the writer that ends
// them. If two queries find the same row, it's only loaded once.
part of layer_rows

fn load_layers(
  edit tx: Tx,
  entries: [Entry],
  affected: Affected,
  edit books: Books,
  edit writer: RowWriter,
) {
  for row in oldest_layers(edit tx, entries, affected) + returnable_layers(edit tx, entries) {
    layer = row.layer()
    if writer.current.has(layer.arrival) { continue }
    writer.current[layer.arrival] = row
    books.load(row.stock(), layer)
  }
}

// Load the layers in stock first, since they decide whether an internal return needs an exchange.
fn load_sold_layers(edit tx: Tx, entries: [Entry], edit books: Books, edit writer: RowWriter) {
  for row in sold_rows.last_of_sales(edit tx, entries)
      + sold_rows.last_of_shipments(edit tx, entries, books) {
    sold = row.sold()
    if writer.current_sold.has(sold.layer.arrival) { continue }
    writer.current_sold[sold.layer.arrival] = row
    books.load_sold(row.goods.stock(), sold)
  }
}

// A queue may be long, so this returns only enough of its oldest layers to cover all that `entries`
// take from it. Whatever they add or return meanwhile, no draw can then get past those.
fn oldest_layers(edit tx: Tx, entries: [Entry], affected: Affected) -> List<LayerRow> {
  last = entries.last() else return []
  var needed = movement.units_out(entries)
  needed.retain((stock, _) => affected.has(stock, last))
  if needed.is_empty() { return [] }
  companies = needed.map((stock, _) => stock.company)
  items = needed.map((stock, _) => stock.item)

  // Each layer has at least one unit, so the limit only saves a scan of the rest of the queue.
  tx.all<LayerRow>("""
    select queue.*
    from unnest({companies}::text[], {items}::text[], {needed.values()}::bigint[])
      as needed (company, item, units)
    cross join lateral (
      select *, sum(quantity) over (order by {queue_order} rows unbounded preceding) as running
      from {access.layers_for_posting()}
      where until_entry is null and company = needed.company and item = needed.item
      order by {queue_order} limit needed.units) queue
    where queue.running - queue.quantity < needed.units
    order by {queue_order}
    """)
}

// A return takes its shipment's layers, wherever they are in the queue.
fn returnable_layers(edit tx: Tx, entries: [Entry]) -> List<LayerRow> {
  shipments = entries.filter_map(entry => {
    if entry.movement is :internal_return(returned) { returned.shipment } else { none }
  })

  if shipments.is_empty() { return [] }
  tx.all<LayerRow>("""
    select * from {access.layers_for_posting()}
    where until_entry is null and latest_shipment = any({shipments})
    order by {queue_order}
    """)
}
