// Keeps the sold layers in the database. A row is one as it stood from one entry until the next
// that took any of it back, so that those entries can be undone.
import sql { Row }
import time { Date }
import server/db { Tx }
import ./access
import ./books { Books }
import ./layer_rows { LayerRow, end_saved_row }
import ./movement { Entry, Stock }
import ./sold { Sale, Sold }

pub data SoldRow is Row { sale_date: Date, sale: Int, goods: LayerRow }

pub fn SoldRow.new(stock: Stock, sold: Sold, from: Entry) -> SoldRow {
  goods = LayerRow(stock, sold.layer, from)
  SoldRow { sale_date: sold.sale.date, sale: sold.sale.id, goods }
}

pub fn SoldRow.sold(self) -> Sold {
  Sold { sale: Sale { date: @sale_date, id: @sale }, layer: @goods.layer() }
}

pub fn save(edit tx: Tx, rows: [SoldRow]) {
  if rows.is_empty() { return }
  _ = tx.insert_all(access.sold_layers_for_posting(), rows, on_conflict: "{end_saved_row}")
}

// Unlike layers in stock, these need no limit to the affected stocks. Only an assembly is posted
// again to just some of its stocks, and it never touches sold goods.
pub fn unpost(edit tx: Tx, ids: [Int]) {
  layers = access.sold_layers_for_posting()
  tx.execute("delete from {layers} where from_entry = any({ids})")
  tx.execute(
    "update {layers} set until_date = null, until_entry = null where until_entry = any({ids})"
  )
}

// These have to agree with the order of `sold.recall`.
const last_taken_first: Sql = "arrival_date desc, arrival_entry desc, arrival_part desc"
const latest_sale_first: Sql = "sale_date desc, sale desc, {last_taken_first}"

// A sale may be large, so this returns only enough of its last layers to cover all that `entries`
// bring back from it.
pub fn last_of_sales(edit tx: Tx, entries: [Entry]) -> List<SoldRow> {
  var needed = Map<Int, Int>()
  for entry in entries {
    if entry.movement is :outside_return(returned) {
      needed.get_or_insert(returned.sale, 0) += returned.quantity
    }
  }

  if needed.is_empty() { return [] }
  tx.all<SoldRow>("""
    select sold.*
    from unnest({needed.keys()}::bigint[], {needed.values()}::bigint[]) as needed (sale, units)
    cross join lateral (
      select *, sum(quantity) over (order by {last_taken_first} rows unbounded preceding) as running
      from {access.sold_layers_for_posting()}
      where until_entry is null and sale = needed.sale
      order by {last_taken_first} limit needed.units) sold
    where sold.running - sold.quantity < needed.units
    """)
}

// Returns enough of each shipment's latest sold layers to cover the exchanges that `entries` make.
pub fn last_of_shipments(edit tx: Tx, entries: [Entry], books: Books) -> List<SoldRow> {
  needed = most_exchanged(entries, books)
  if needed.is_empty() { return [] }
  tx.all<SoldRow>("""
    select sold.*
    from unnest({needed.map(each => each.0)}::bigint[], {needed.map(each => each.1)}::bigint[])
      as needed (shipment, units)
    cross join lateral (
      select *, sum(quantity) over (order by {latest_sale_first} rows unbounded preceding) as running
      from {access.sold_layers_for_posting()}
      where until_entry is null and latest_shipment = needed.shipment
      order by {latest_sale_first} limit needed.units) sold
    where sold.running - sold.quantity < needed.units
    """)
}

// Each shipment that may need an exchange, and how far back among its sold units that could reach.
// `books` has to have the shipments' layers that are in stock.
fn most_exchanged(entries: [Entry], books: Books) -> List<(Int, Int)> {
  var sent = Map<(Stock, Int, Text), Int>(), from_customers = Map<Stock, Int>()
  for entry in entries {
    if entry.movement is :internal_return(returned) {
      stock = Stock { company: entry.company, item: returned.item }
      sent.get_or_insert((stock, returned.shipment, returned.to), 0) += returned.quantity
    } else if entry.movement is :outside_return(returned) {
      stock = Stock { company: entry.company, item: returned.item }
      from_customers.get_or_insert(stock, 0) += returned.quantity
    }
  }

  if sent.is_empty() { return [] }
  units_out = movement.units_out(entries)
  sent.filter_map(((stock, shipment, seller), units) => {
    // The shipment's units all leave the stock before any are exchanged, and then one other unit
    // leaves for each that is. Customers may have brought back the latest ones meanwhile.
    most = min(units, units_out[stock] - books.available(stock, :shipment(shipment, seller)))
    if most > 0 { (shipment, most + (from_customers.get(stock) else 0)) } else { none }
  })
}
