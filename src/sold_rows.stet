// Keeps the sold layers in the database. A row is one as it stood from one entry until the next
// that took any of it back, so that those entries can be undone.
import sql { Row }
import time { Date }
import server/db { Tx }
import ./access
import ./layer_rows { LayerRow }
import ./movement { Entry, Stock }
import ./sold { Sale, Sold }

pub data SoldRow is Row { sale_date: Date, sale: Int, goods: LayerRow }

pub fn SoldRow.new(stock: Stock, sold: Sold, from: Entry) -> SoldRow {
  goods = LayerRow(stock, sold.layer, from)
  SoldRow { sale_date: sold.sale.date, sale: sold.sale.id, goods }
}

pub fn SoldRow.sold(self) -> Sold {
  Sold { sale: Sale { date: @sale_date, id: @sale }, layer: @goods.layer() }
}

// A row that's there already can only be ended.
pub fn save(edit tx: Tx, rows: [SoldRow]) {
  if rows.is_empty() { return }
  _ = tx.insert_all(access.sold_layers_for_posting(), rows, on_conflict: """
    (arrival_entry, arrival_part, from_entry)
    do update set until_date = excluded.until_date, until_entry = excluded.until_entry
    """)
}

pub fn unpost(edit tx: Tx, ids: [Int]) {
  layers = access.sold_layers_for_posting()
  tx.execute("delete from {layers} where from_entry = any({ids})")
  tx.execute(
    "update {layers} set until_date = null, until_entry = null where until_entry = any({ids})"
  )
}

// This has to agree with the order of `sold.recall`.
const last_taken_first: Sql = "arrival_date desc, arrival_entry desc, arrival_part desc"

// A sale may be large, so this returns only enough of its last layers to cover all that `entries`
// bring back from it.
pub fn last_of_sales(edit tx: Tx, entries: [Entry]) -> List<SoldRow> {
  var needed = Map<Int, Int>()
  for entry in entries {
    if entry.movement is :outside_return(returned) {
      needed.get_or_insert(returned.sale, 0) += returned.quantity
    }
  }

  if needed.is_empty() { return [] }
  tx.all<SoldRow>("""
    select sold.*
    from unnest({needed.keys()}::bigint[], {needed.values()}::bigint[]) as needed (sale, units)
    cross join lateral (
      select *, sum(quantity) over (order by {last_taken_first} rows unbounded preceding) as running
      from {access.sold_layers_for_posting()}
      where until_entry is null and sale = needed.sale
      order by {last_taken_first} limit needed.units) sold
    where sold.running - sold.quantity < needed.units
    """)
}
